// The part of a form that asks what a page shows. It gives the form a field named "value".
import ../../share/dates
import ../../src/facts { FactSummary }
import ../../src/versions { ListedVersion }
import ./forms { ValueField }

type Choice = known(Text) | something_else

// Nothing is chosen at first, so that the editor has to look. What's kept is the value and not its
// place in the list, so their choice stands if the office enters another meanwhile.
pub view ShownValueFields(fact: FactSummary) {
  live history = Server.versions.history(fact.id)
  var chosen: Choice? = none

  <fieldset class="choices" data-never-store="">
    <legend>"What does the page show right now?"</legend>
    for version in likely_values(@history else []) key version.dated.value {
      <Radio choice={:known(version.dated.value)} chosen={edit @chosen}>
        <span><b>{version.dated.value}</b> <span class="muted">" {describe(version)}"</span></span>
      </Radio>
    }
    <Radio choice={:something_else} chosen={edit @chosen}>"Something else"</Radio>
  </fieldset>
  match @chosen {
    some(:known(value)) => <input type="hidden" name="value" value={value}/>
    some(:something_else) => <ValueField label="The value on the page" kind={fact.kind}/>
    none => {}
  }
}

view Radio(choice: Choice, edit chosen: Choice?, children: view()) {
  <label>
    <input
      type="radio"
      name="choice"
      required
      checked={@chosen == choice}
      on.change={@chosen = choice}
    />
    children()
  </label>
}

const most_choices = 6

// Gives each value once, with the one in force first.
fn likely_values(history: [ListedVersion]) -> List<ListedVersion> {
  var found = List<ListedVersion>()
  for version in history.sorted_by(it => (it.phase is not :in_force, it.phase is :withdrawn)) {
    if not found.any(it => it.dated.value == version.dated.value) { found.push(version) }
  }

  found.truncate(most_choices)
  found
}

fn describe(version: ListedVersion) -> Text {
  match version.phase {
    :in_force => "in force today"
    :upcoming => "starts on {dates.written(version.dated.starts)}"
    :replaced => "an earlier value"
    :withdrawn => "withdrawn"
  }
}
