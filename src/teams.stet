// The university's offices and departments, and who is in each.
import unicode
import server/backend { User }
import ./rows { Name, TeamKind }
import ./state { State }

pub data ListedTeam { key id: Text, name: Name, kind: TeamKind }

export query list(user: User, db: State) -> List<ListedTeam> {
  db.all_teams(db.viewer(user))
    .map((id, team) => ListedTeam { id, name: team.name, kind: team.kind })
    .sorted_by(team => unicode.name_key(team.name))
}
