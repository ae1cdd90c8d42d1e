// An admin's settings for the whole university.
import editing { Draft }
import text_search
import widgets/combobox { Option, SelectField }
import widgets/toasts
import ../../share/dates
import ../../src/university
import ./layout { Shell }

view SettingsScreen() at "/settings" in Shell {
  live zones = await Server.university.time_zones()
  live zone = await Server.university.time_zone()
  live today = await Server.university.today()
  var draft = Draft.of(some(@zone))
  var search = ""

  <title>"Settings"</title>
  <hgroup>
    <h1>"Settings"</h1>
    <p>"It's {dates.written(@today)} at the university."</p>
  </hgroup>
  <form
    class="card"
    edits={edit @draft}
    key="zone"
    on.submit={
      await Server.university.set_time_zone(form)
      toasts.show("The time zone is saved.", kind: :success)
    }
  >
    <div>
      <label>
        "Time zone"
        <SelectField
          value={edit @draft}
          saved={option(@zone)}
          options={@zones
            .map(it => option(it))
            .filter(it => text_search.contains(it.label, @search))}
          on.search={@search = value}
        />
      </label>
    </div>
    <p class="muted">"A new value comes into force at midnight in this zone."</p>
    <p class="alert warning">
      "Saving a zone where it's already tomorrow starts tomorrow's values for good. Changing the zone again won't turn the date back."
    </p>
    <footer><button class="primary">"Save"</button></footer>
  </form>
}

fn option(zone: Str) -> Option { Option { value: zone, label: zone.replace("_", " ") } }
