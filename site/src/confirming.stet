// The controls with which an editor confirms what a page shows.
import calls
import icons { Icon }
import widgets/dialog
import widgets/menus
import widgets/toasts
import ../../src/appearances { ListedAppearance, Receipt }
import ../../src/facts { FactSummary }
import ./appearance_forms { SpotDialog }
import ./forms { FormButtons, FormDialog }
import ./offers { Offers }
import ./shown_value { ShownValueFields }

// `offered` doesn't follow the server, and only moves on when the editor asks.
pub view ConfirmControls(fact: FactSummary, appearance: ListedAppearance, edit offers: Offers) {
  live offered = @offers.value(fact, appearance)

  task remember {
    restart on appearance.shown

    @offers.remember(fact, appearance)
  }

  <div class="row controls">
    if not fact.is_retired {
      <ConfirmButton fact={fact} appearance={appearance} value={@offered}/>
    }
    <AppearanceMenu fact={fact} appearance={appearance}/>
  </div>
  if @offered != fact.in_force.value and not fact.is_retired {
    <div class="alert warning moved-on" role="status">
      <p>
        "The official value changed from {@offered} to {fact.in_force.value} while this screen was open."
      </p>
      <button class="small" on.click={@offers.switch(fact, appearance)}>
        "Switch to {fact.in_force.value}"
      </button>
    </div>
  }
}

view ConfirmButton(fact: FactSummary, appearance: ListedAppearance, value: Text) {
  live words = if value == appearance.shown {
    "It still shows {value}"
  } else {
    "It now shows {value}"
  }

  <button
    aria-label="{@words}: {fact.name} on {appearance.page.title}"
    on.click={
      receipt = await Server.appearances.confirm(appearance.page.id, fact.id, value)
      report(receipt, appearance.page.title)
    }
  >
    <Icon name={icons.check}/>
    <span>{@words}</span>
  </button>
}

fn report(receipt: Receipt, title: Str) {
  recorded = "Recorded that “{title}” shows {receipt.recorded}."
  if receipt.recorded == receipt.in_force {
    toasts.show(recorded, kind: :success)
  } else {
    toasts.show("{recorded} It has to change to {receipt.in_force}.", kind: :warning, duration: 20s)
  }
}

view AppearanceMenu(fact: FactSummary, appearance: ListedAppearance) {
  live decision = calls.deciding_on(appearance.shown)
  var is_confirming = false
  var is_placing = false

  action remove() {
    skip if running

    question = "Has {fact.name} gone from “{appearance.page.title}”?"
    detail = "You'll no longer be asked to change it there."
    if await dialog.confirm(question, detail, accept: "Take it off") {
      await Server.appearances.remove(appearance.page.id, fact.id, @decision.seen)
    }
  }

  <menus.Menu class="ghost icon" aria-label="More for {fact.name} on {appearance.page.title}">
    view label() { <Icon name={icons.ellipsis}/> }
    if not fact.is_retired {
      <menus.MenuItem on.click={@is_confirming = true}>"It shows another value"</menus.MenuItem>
    }
    <menus.MenuItem on.click={@is_placing = true}>"Say where it is on the page"</menus.MenuItem>
    <menus.MenuItem on.click={remove()}>"It's no longer on the page"</menus.MenuItem>
  </menus.Menu>
  if @is_confirming {
    <OtherValueDialog fact={fact} appearance={appearance} on.close={@is_confirming = false}/>
  }
  if @is_placing {
    <SpotDialog fact={fact} appearance={appearance} on.close={@is_placing = false}/>
  }
}

view OtherValueDialog(fact: FactSummary, appearance: ListedAppearance, on.close) {
  <FormDialog title="{fact.name} on “{appearance.page.title}”" on.close={on.close()}>
    // allow(unchecked-edit): This starts blank, and a confirmation is added to the earlier ones.
    <form
      on.submit={
        receipt = await Server.appearances.confirm(appearance.page.id, fact.id, form)
        report(receipt, appearance.page.title)
        on.close()
      }
    >
      <ShownValueFields fact={fact}/>
      <FormButtons submit="Confirm" on.cancel={on.close()}/>
    </form>
  </FormDialog>
}
