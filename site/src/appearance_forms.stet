// The forms with which editors say which facts are on a page.
import editing { Draft }
import text_search
import widgets/combobox { Combobox }
import ../../src/appearances { ListedAppearance }
import ../../src/facts { FactSummary }
import ../../src/overview
import ./forms { Field, FormButtons, FormDialog }
import ./shown_value { ShownValueFields }

pub view AddFactDialog(page_id: Str, listed_ids: List<Text>, on.close) {
  live all_facts = Server.overview.all_facts()
  var search = ""
  var picked: FactSummary? = none
  live options = (@all_facts else [])
    .map(it => it.fact)
    .filter(it => not it.is_retired and not listed_ids.has(it.id))
    .filter(it => text_search.contains("{it.name} {it.office} {it.in_force.value}", @search))

  <FormDialog title="Add a fact to this page" on.close={on.close()}>
    if @picked is some(fact) {
      // allow(unchecked-edit): Every field starts blank.
      <form
        on.submit={
          await Server.appearances.add(page_id, fact.id, form)
          on.close()
        }
      >
        <div class="row">
          <FactName fact={fact}/>
          <button type="button" class="link end" on.click={@picked = none}>"Choose another"</button>
        </div>
        <ShownValueFields fact={fact}/>
        <Field
          label="Where on the page (optional)"
          name="spot"
          placeholder="Such as “In the footer”"
        />
        <FormButtons submit="Add" on.cancel={on.close()}/>
      </form>
    } else {
      <div class="stack fact-picker">
        <Combobox
          aria-label="Find a fact"
          placeholder="Find a fact by its name, office or value"
          no_options="No fact matches. Only an office can add a new one."
          mode={:always_open}
          autofocus
          text={@search}
          options={@options}
          on.input={@search = value}
          on.pick={@picked = value}
        >
          view row(option) { <FactName fact={option}/> }
        </Combobox>
        <div class="row"><button class="end" on.click={on.close()}>"Cancel"</button></div>
      </div>
    }
  </FormDialog>
}

view FactName(fact: FactSummary) {
  <div class="two-lines"><b>{fact.name}</b> <small>{fact.office}</small></div>
}

pub view SpotDialog(fact: FactSummary, appearance: ListedAppearance, on.close) {
  var draft = Draft.of(appearance.spot)

  <FormDialog title="{fact.name} on “{appearance.page.title}”" on.close={on.close()}>
    <form
      edits={edit @draft}
      key={fact.id}
      on.submit={
        await Server.appearances.set_spot(appearance.page.id, fact.id, form)
        on.close()
      }
    >
      <Field label="Where on the page" value={edit @draft} autofocus/>
      <FormButtons submit="Save" on.cancel={on.close()}/>
    </form>
  </FormDialog>
}
