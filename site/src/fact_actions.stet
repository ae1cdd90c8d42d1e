// What a fact's own office can do to it.
import calls
import icons { Icon }
import time { Date }
import widgets/dialog
import widgets/menus
import widgets/toasts
import ../../share/dates
import ../../src/facts { DatedValue, OpenFact }
import ../../src/versions
import ./fact_forms { EditFactDialog }
import ./forms { Field, FormButtons, FormDialog, ValueField }

pub view FactActions(opened: OpenFact, today: Date) {
  live fact = opened.fact
  live decision = calls.deciding_on(@fact)
  var is_entering = false
  var is_editing = false

  action retire() {
    skip if running

    detail = "Editors will no longer be asked to keep it up to date. You can bring it back later."
    if await dialog.confirm("Retire {@fact.name}?", detail, accept: "Retire it") {
      await Server.facts.set_retired(@decision.seen, true)
    }
  }

  <div class="row">
    if @fact.is_retired {
      <button on.click={await Server.facts.set_retired(@decision.seen, false)}>
        "Bring it back"
      </button>
    } else {
      <button class="primary" on.click={@is_entering = true}>"Enter a new value"</button>
    }
    <menus.Menu class="ghost icon" aria-label="More for this fact">
      view label() { <Icon name={icons.ellipsis}/> }
      <menus.MenuItem on.click={@is_editing = true}>"Edit or hand over"</menus.MenuItem>
      if not @fact.is_retired {
        <menus.MenuItem on.click={retire()}>"Retire"</menus.MenuItem>
      }
    </menus.Menu>
  </div>
  if @is_editing {
    <EditFactDialog opened={opened} on.close={@is_editing = false}/>
  }
  if @is_entering {
    <FormDialog title="A new value for {@fact.name}" on.close={@is_entering = false}>
      // allow(unchecked-edit): This adds a value, and only suggests today's date.
      <form
        on.submit={
          await Server.versions.enter(@decision.seen, form)
          @is_entering = false
          toasts.show(
            "Saved. Each page that has to change is on its editors' list.",
            kind: :success,
          )
        }
      >
        <p class="muted">"Today it's {@fact.in_force.value}."</p>
        if not @fact.upcoming.is_empty() { <WaitingValues upcoming={@fact.upcoming}/> }
        <ValueField label="New value" kind={@fact.kind}/>
        <Field label="Starting on" name="starts" type="date" value="{today}" required/>
        <label>"Message for editors (optional)" <textarea name="note"></textarea></label>
        <FormButtons submit="Save the value" on.cancel={@is_entering = false}/>
      </form>
    </FormDialog>
  }
}

// A new value leaves these as they are, so they'll still replace one that starts sooner.
view WaitingValues(upcoming: List<DatedValue>) {
  <div class="note waiting">
    "Already waiting to start:"
    for next in upcoming key "{next.starts}" {
      <div><b>{next.value}</b> " on {dates.written(next.starts)}"</div>
    }
  </div>
}
