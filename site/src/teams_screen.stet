// The offices and departments.
import ../../src/teams
import ./layout { Shell }

view TeamsScreen() at "/" in Shell {
  live all_teams = await Server.teams.list()

  <title>"Teams"</title>
  <h1>"Teams"</h1>
  if @all_teams.is_empty() { <p class="empty">"There are no teams yet."</p> }
  <ul class="list">
    for team in @all_teams { <li>{team.name}</li> }
  </ul>
}
