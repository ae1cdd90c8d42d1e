// The staff's list of accounts. For anyone else the query is refused, and they get the error page.
import fields
import icons { Icon }
import extra/data_table { DataTable, column }
import widgets/menus
import ../../src/account
import ../../src/people { Person }
import ../../src/roles { Role }
import ./forms { Field, FormButtons, FormDialog }
import ./layout { Shell }
import ./team_marks { AccountBadges }

view PeopleScreen() at "/people" in Shell {
  live everyone = await Server.people.list()
  live is_admin = await Server.account.is_admin()
  var is_inviting = false

  <title>"People"</title>
  <header>
    <hgroup>
      <h1>"People"</h1>
      <p>
        "A member sees nothing until they're added to one of the " <a href="/teams">"teams"</a> "."
      </p>
    </hgroup>
    <button class="primary" on.click={@is_inviting = true}>"Invite someone"</button>
  </header>
  <PeopleTable everyone={@everyone} is_admin={@is_admin}/>
  if @is_inviting {
    <InviteDialog is_admin={@is_admin} on.close={@is_inviting = false}/>
  }
}

// The table sorts and searches by these fields.
data Row { id: Text, name: Text, email: Text, teams: Text, role: Text }

Row is fields.Fields

fn Row.new(person: Person) -> Row {
  Person { id, name, email, team_names, role, .. } = person
  Row { id, name, email, teams: team_names.join(", "), role: role.name }
}

fn is_waiting(person: Person) -> Bool {
  person.team_names.is_empty() and person.role is :member and not person.is_disabled
}

view PeopleTable(everyone: List<Person>, is_admin: Bool) {
  live by_id = Map.of(everyone, it => (it.id, it))
  live rows = everyone.sorted_by(it => (not is_waiting(it), it.name[..])).map(it => Row(it))
  live columns = [
    column("name", "Name", also_shows: ["email"]),
    column("teams", "Teams", cell_class: "wrap"),
    column("role", "Role", filter: true),
    data_table.actions_column("Actions"),
  ]
  live table = data_table.table(@rows, row => row.id, @columns)

  <DataTable table={@table} label="People">
    view cell(row, field) {
      person = @by_id.get(row.id) else return
      match field {
        "name" => <div class="two-lines">{row.name} <small>{row.email}</small></div>
        "teams" if is_waiting(person) => <span class="badge warning">"Needs a team"</span>
        "teams" => "{row.teams}"
        "role" => <span class="row">
          {row.role}
          <AccountBadges person={person}/>
        </span>
        else => if person.may_change { <PersonMenu person={person} is_admin={is_admin}/> }
      }
    }
  </DataTable>
}

view PersonMenu(person: Person, is_admin: Bool) {
  <menus.Menu class="ghost icon" aria-label="More for {person.email}">
    view label() { <Icon name={icons.ellipsis}/> }
    for role in Role.all.filter(it => is_admin and it != person.role) key role {
      <menus.MenuItem on.click={await Server.people.set_role(person.id, role)}>
        "Make {role.name}"
      </menus.MenuItem>
    }
    <menus.MenuItem on.click={await Server.people.set_disabled(person.id, not person.is_disabled)}>
      if person.is_disabled { "Enable" } else { "Disable" }
    </menus.MenuItem>
    if person.is_invited {
      <menus.MenuItem on.click={await Server.people.withdraw(person.id)}>
        "Withdraw the invitation"
      </menus.MenuItem>
    }
  </menus.Menu>
}

view InviteDialog(is_admin: Bool, on.close) {
  <FormDialog title="Invite someone" on.close={on.close()}>
    <form
      on.submit={
        await Server.people.invite(form)
        on.close()
      }
    >
      <Field label="Their name" name="name" required autocomplete="off" autofocus/>
      <Field label="Their email" name="email" type="email" required autocomplete="off"/>
      <label hidden={not is_admin}>
        "Their role"
        <select name="role">
          for role in Role.all key role { <option value={role}>{role.name}</option> }
        </select>
        <small>
          "Editors and people in offices only need to be members. Staff set up the teams. An admin can also demote or disable any other admin, including you."
        </small>
      </label>
      <FormButtons submit="Invite" on.cancel={on.close()}/>
    </form>
  </FormDialog>
}
