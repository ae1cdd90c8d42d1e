// One page's entry in the register.
import calls
import icons { Icon }
import router
import widgets/dialog
import widgets/menus
import ../../share/dates
import ../../src/appearances
import ../../src/facts { FactSummary }
import ../../src/pages { OpenPage }
import ../../src/teams
import ./appearance_forms { AddFactDialog }
import ./appearance_row { AppearanceRow }
import ./layout { Shell }
import ./offers { Offers }
import ./page_forms { EditPageDialog }
import ./page_history { PageHistory }
import ./page_links { SiteLink }
import ./team_marks { NobodyToTell }

view PageScreen(id: Text, edit before: Text = "") at "/pages/{id}" in Shell {
  live opened = await Server.pages.one(id)
  live on_page = await Server.appearances.on_page(id)
  live history = await Server.appearances.history(id, @before)
  live unreachable = await Server.teams.with_nobody_to_tell()
  var offers = Offers()
  var is_adding = false

  <title>{@opened.page.title}</title>
  <header>
    <hgroup>
      <h1>{@opened.page.title}</h1>
      <p>
        "Kept by {@opened.page.team} "
        if @unreachable.has(@opened.page.team_id) { <NobodyToTell/> " " }
        "· " <SiteLink address={@opened.page.address}/>
      </p>
    </hgroup>
    if @opened.may_change {
      <div class="row">
        <button class="primary" on.click={@is_adding = true}>"Add a fact"</button>
        <PageMenu opened={@opened}/>
      </div>
    }
  </header>
  <section>
    <h2>"Facts on this page"</h2>
    if @on_page.is_empty() {
      <p class="empty">
        "None are listed yet. Each fee, date or phone number that the page repeats belongs here."
      </p>
    }
    <ul class="list">
      for found in @on_page key found.fact.id {
        <AppearanceRow
          fact={found.fact}
          appearance={found.appearance}
          may_confirm={@opened.may_change}
          offers={edit @offers}
        >
          <a class="name" href="/facts/{found.fact.id}">{found.fact.name}</a>
          <small>{official_word(found.fact)}</small>
        </AppearanceRow>
      }
    </ul>
  </section>
  if not @history.confirmations.is_empty() {
    <PageHistory history={@history} cursor={edit @before}/>
  }
  if @is_adding {
    <AddFactDialog
      page_id={id}
      listed_ids={@on_page.map(it => it.fact.id)}
      on.close={@is_adding = false}
    />
  }
}

fn official_word(fact: FactSummary) -> Text {
  today = "{fact.office} says {fact.in_force.value}"
  next = fact.upcoming.first() else return today
  "{today}, and {next.value} from {dates.written(next.starts)}"
}

view PageMenu(opened: OpenPage) {
  live decision = calls.deciding_on(opened.page)
  var is_editing = false

  action remove() {
    skip if running

    question = "Remove “{opened.page.title}” from the register?"
    detail = "Do this once the page has been taken down. Its history goes with it."
    if await dialog.confirm(question, detail, accept: "Remove the page", is_destructive: true) {
      await Server.pages.remove(@decision.seen)
      router.push("/pages")
    }
  }

  <menus.Menu class="ghost icon" aria-label="More for this page">
    view label() { <Icon name={icons.ellipsis}/> }
    <menus.MenuItem on.click={@is_editing = true}>"Edit or hand over"</menus.MenuItem>
    <menus.MenuItem on.click={remove()}>"Remove"</menus.MenuItem>
  </menus.Menu>
  if @is_editing {
    <EditPageDialog opened={opened} on.close={@is_editing = false}/>
  }
}
