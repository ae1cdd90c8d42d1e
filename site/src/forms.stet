// The pieces that the app's forms are made of.
import widgets/dialog
import ../../share/values { Kind }
import ../../src/teams { ListedTeam }

// An input and its label. If what's typed is refused, Stet puts the reason after the label, inside
// the div.
pub view Field(label: Str, ...input) {<div><label>{label} <input .../></label></div>}

pub view FormDialog(title: Str, on.close, children: view()) {
  <dialog.Dialog class="form-dialog" aria-label={title} on.close={on.close()}>
    <h2>{title}</h2>
    children()
  </dialog.Dialog>
}

pub view FormButtons(submit: Str, on.cancel) {
  <footer>
    <button type="button" on.click={on.cancel()}>"Cancel"</button>
    <button class="primary">{submit}</button>
  </footer>
}

pub view ValueField(label: Str, kind: Kind) {
  match kind {
    :date => <Field label={label} name="value" type="date" required/>
    :phone => <Field label={label} name="value" type="tel" autocomplete="off" required/>
    :fee | :other => <Field label={label} name="value" autocomplete="off" required/>
  }
}

pub view TeamOptions(choices: [ListedTeam]) {
  for team in choices { <option value={team.id}>{team.name}</option> }
}
