// One page's entry in the register.
import calls
import icons { Icon }
import router
import widgets/dialog
import widgets/menus
import ../../src/pages { OpenPage }
import ./layout { Shell }
import ./page_forms { EditPageDialog }
import ./page_links { SiteLink }

view PageScreen(id: Text) at "/pages/{id}" in Shell {
  live opened = await Server.pages.one(id)

  <title>{@opened.page.title}</title>
  <header>
    <hgroup>
      <h1>{@opened.page.title}</h1>
      <p>"Kept by {@opened.page.team} · " <SiteLink address={@opened.page.address}/></p>
    </hgroup>
    if @opened.may_change {
      <div class="row">
        <PageMenu opened={@opened}/>
      </div>
    }
  </header>
}

view PageMenu(opened: OpenPage) {
  live decision = calls.deciding_on(opened.page)
  var is_editing = false

  action remove() {
    skip if running

    question = "Remove “{opened.page.title}” from the register?"
    detail = "Do this once the page has been taken down. Its history goes with it."
    if await dialog.confirm(question, detail, accept: "Remove the page", is_destructive: true) {
      await Server.pages.remove(@decision.seen)
      router.push("/pages")
    }
  }

  <menus.Menu class="ghost icon" aria-label="More for this page">
    view label() { <Icon name={icons.ellipsis}/> }
    <menus.MenuItem on.click={@is_editing = true}>"Edit or hand over"</menus.MenuItem>
    <menus.MenuItem on.click={remove()}>"Remove"</menus.MenuItem>
  </menus.Menu>
  if @is_editing {
    <EditPageDialog opened={opened} on.close={@is_editing = false}/>
  }
}
