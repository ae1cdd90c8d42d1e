// Who may see and do what. Queries and mutations get their rows from these functions, and don't
// test the caller themselves.
part of state

// Someone who may read the register. Only this module can make one, so a query can't skip the test.
pub check Viewer { pub readonly id: Text }

// Anyone can join, so an account alone opens nothing.
pub fn State.find_viewer(self, user: User) -> Viewer? {
  is_in_a_team = @teams.count_by(it => it.member, user.id) > 0
  if is_in_a_team or user.role >= Role.staff.rank() { Viewer { id: user.id } } else { none }
}

pub fn State.viewer(self, user: User) -> Viewer {
  @find_viewer(user) else fail calls.forbidden("You can see the register once you're in a team.")
}

// ## Teams

pub fn State.all_teams(self, _viewer: Viewer) -> Map<Text, Team> { @teams.all().to_map() }

pub fn State.team(self, id: Str) -> Team {
  @teams.get(id) else fail calls.not_found("That team has been removed.")
}
