// The university's offices and departments, and who is in each.
import calls { Edit, Seen }
import unicode
import server/backend { Now, Staff, Tx, User }
import server/members { Members }
import ./account
import ./rows { Name, Team, TeamKind }
import ./state { database, State }

pub data Colleague { key id: Text, name: Text }
pub data ListedTeam { key id: Text, name: Name, kind: TeamKind, members: List<Colleague> }

fn listed(db: State, id: Str, team: Team) -> ListedTeam {
  members = team.member_ids.map(it => Colleague { id: it, name: account.name_of(db, it) })
  ListedTeam { id, name: team.name, kind: team.kind, members }
}

export query list(user: User, db: State) -> List<ListedTeam> {
  db.all_teams(db.viewer(user))
    .map((id, team) => listed(db, id, team))
    .sorted_by(team => unicode.name_key(team.name))
}

export query mine(user: User, db: State) -> List<ListedTeam> {
  db.teams_of(db.viewer(user)).map((id, team) => listed(db, id, team))
}

// Gives the teams' ids. Only a query that doesn't take `db` can read people's accounts.
export query with_nobody_to_tell(user: User) -> List<Text> {
  unreachable(user, database.state(), database.members())
}

pub fn unreachable(user: User, db: State, accounts: Members) -> List<Text> {
  claim succeeds == db.is_reader(user.id, user.role)
  claim if succeeds {
    every id: Text {
      result.has(id) == (db.teams.row(id) is some(team) and has_nobody_to_tell(team, accounts))
    }
  }

  db.all_teams(db.viewer(user)).filter((_, team) => has_nobody_to_tell(team, accounts)).keys()
}

fn has_nobody_to_tell(team: Team, accounts: Members) -> Bool {
  claim result == every id in team.member_ids {
    if accounts.get(id) is some(member) { member.disabled or member.invited }
  }

  not team.member_ids.any(id => state.gets_mail(accounts, id))
}

pub fn names_for(db: State, person_id: Str) -> List<Text> {
  db.teams.all_with_key(it => it.member, person_id).map(row => Text(row.value().name))
}

export mutation add(_: Staff, edit db: State, edit tx: Tx, name: Name, kind: TeamKind) -> Text {
  id = tx.new_id()
  team = Team { name, kind }
  check_name(db, id, team)
  db.teams.insert(id, team)
  id
}

export mutation rename(_: Staff, edit db: State, id: Text, name: Edit<Name>) -> Name {
  var team = db.team(id)
  team.name = name.over(team.name)
  check_name(db, id, team)
  db.teams.put(id, team)
  team.name
}

fn check_name(db: State, id: Str, team: Team) {
  if db.teams.has_conflict(id, team) {
    fail calls.invalid("There's already a team with that name.", field: "name")
  }
}

export mutation remove(_: Staff, edit db: State, seen: Seen<ListedTeam>) {
  id = seen.value.id
  seen.check_unchanged(listed(db, id, db.team(id)))
  if db.facts.count_by(it => it.office, id) > 0 {
    fail calls.invalid("{seen.value.name} still keeps facts. It has to hand them over first.")
  }

  if db.pages.count_by(it => it.team, id) > 0 {
    fail calls.invalid("{seen.value.name} still keeps pages. It has to hand them over first.")
  }

  db.teams.remove(id)
}

export mutation add_member(_: Staff, edit db: State, now: Now, id: Text, person_id: Text) {
  var team = db.team(id)
  if not db.names.has(person_id) { fail calls.not_found("That person has no account.") }
  if team.member_ids.has(person_id) { return }
  team.member_ids.push(person_id)
  db.teams.put(id, team)
  db.note_joined(person_id, id, db.calendar.today(now))
}

export mutation remove_member(_: Staff, edit db: State, id: Text, person_id: Text) {
  take_out(edit db, id, person_id)
}

pub fn take_out_of_all(edit db: State, person_id: Str) {
  for id in db.teams.all_with_key(it => it.member, person_id).keys() {
    take_out(edit db, id, person_id)
  }
}

fn take_out(edit db: State, id: Str, person_id: Str) {
  var team = db.team(id)
  team.member_ids.retain(it => it != person_id)
  db.teams.put(id, team)
}
