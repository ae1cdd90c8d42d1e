// The forms with which staff set up teams.
import editing { Draft }
import text_search
import widgets/combobox { MultiSelect, Option }
import ../../src/teams { ListedTeam }
import ./forms { Field, FormButtons, FormDialog }
import ./team_marks { AccountBadges }
import ../../src/people

pub view NewTeamDialog(on.close) {
  <FormDialog title="Add a team" on.close={on.close()}>
    <form
      on.submit={
        _ = await Server.teams.add(form)
        on.close()
      }
    >
      <Field label="Name" name="name" required autofocus/>
      <label>
        "Kind"
        <select name="kind" value="department">
          <option value="department">"A department, which keeps pages"</option>
          <option value="office">"An office, which keeps facts as well"</option>
        </select>
      </label>
      <FormButtons submit="Add" on.cancel={on.close()}/>
    </form>
  </FormDialog>
}

pub view RenameTeamDialog(team: ListedTeam, on.close) {
  var draft = Draft.of(team.name)

  <FormDialog title="Rename the team" on.close={on.close()}>
    <form
      edits={edit @draft}
      key={team.id}
      on.submit={
        await Server.teams.rename(team.id, form)
        on.close()
      }
    >
      <Field label="Name" value={edit @draft} required autofocus/>
      <FormButtons submit="Save" on.cancel={on.close()}/>
    </form>
  </FormDialog>
}

pub view MemberPicker(team: ListedTeam) {
  var search = ""
  live everyone = Server.people.list()
  live options = @everyone.map(people => {
    people
      .filter(it => not it.is_disabled)
      .map(it => Option { value: it.id, label: "{it.name} ({it.email})" })
      .filter(it => text_search.contains(it.label, @search))
  })

  // Only the difference is sent, so that this can't undo what someone else has just done.
  action save(before: List<Text>, after: List<Text>) {
    queue if running

    for id in after.filter(it => not before.has(it)) { await Server.teams.add_member(team.id, id) }
    for id in before.filter(it => not after.has(it)) {
      await Server.teams.remove_member(team.id, id)
    }
  }

  <MultiSelect
    aria-label="People in {team.name}"
    placeholder="Add someone"
    no_options="Nobody matches. Invite them under People."
    chosen={team.members.map(it => Option { value: it.id, label: it.name })}
    options={@options}
    on.search={@search = value}
    on.change={save(team.members.map(it => it.id), value.map(it => it.value))}
  >
    view chip(chosen) {
      {chosen.label}
      if @everyone?.first_where(it => it.id == chosen.value) is some(person) {
        " " <AccountBadges person={person}/>
      }
    }
  </MultiSelect>
}
