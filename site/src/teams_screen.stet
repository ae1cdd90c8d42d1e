// The offices and departments. Everyone can look up who is in one, and staff can change that.
import calls
import icons { Icon }
import widgets/dialog
import widgets/menus
import ../../src/teams { ListedTeam }
import ./layout { Shell }
import ./team_forms { MemberPicker, NewTeamDialog, RenameTeamDialog }
import ./team_marks { NobodyToTell }
import ../../src/account

view TeamsScreen() at "/teams" in Shell {
  live all_teams = await Server.teams.list()
  live unreachable = await Server.teams.with_nobody_to_tell()
  live is_staff = await Server.account.is_staff()
  var is_adding = false

  <title>"Teams"</title>
  <header>
    <hgroup>
      <h1>"Teams"</h1>
      <p>"Offices keep the official values. Offices and departments both keep pages."</p>
    </hgroup>
    if @is_staff {
      <button class="primary" on.click={@is_adding = true}>"Add a team"</button>
    }
  </header>
  <section class="offices">
    <h2>"Offices"</h2>
    <TeamList
      noun="offices"
      listed={@all_teams.filter(it => it.kind is :office)}
      unreachable={@unreachable}
      is_staff={@is_staff}
    />
  </section>
  <section>
    <h2>"Departments"</h2>
    <TeamList
      noun="departments"
      listed={@all_teams.filter(it => it.kind is :department)}
      unreachable={@unreachable}
      is_staff={@is_staff}
    />
  </section>
  if @is_adding { <NewTeamDialog on.close={@is_adding = false}/> }
}

view TeamList(noun: Str, listed: List<ListedTeam>, unreachable: List<Text>, is_staff: Bool) {
  if listed.is_empty() { <p class="empty">"There are no {noun} yet."</p> }
  <ul class="list teams">
    for team in listed {
      <li>
        <div class="row team-name">
          <h3>{team.name}</h3>
          if unreachable.has(team.id) { <NobodyToTell/> }
        </div>
        if is_staff {
          <div class="members"><MemberPicker team={team}/></div>
          <TeamMenu team={team}/>
        } else if team.members.is_empty() {
          <p class="members muted">"Nobody yet"</p>
        } else {
          <p class="members">{team.members.map(it => it.name).join(", ")}</p>
        }
      </li>
    }
  </ul>
}

view TeamMenu(team: ListedTeam) {
  live decision = calls.deciding_on(team)
  var is_renaming = false

  action remove() {
    skip if running

    if await dialog.confirm(
      "Remove {team.name}?",
      accept: "Remove the team",
      is_destructive: true,
    ) {
      await Server.teams.remove(@decision.seen)
    }
  }

  <menus.Menu class="ghost icon" aria-label="More for {team.name}">
    view label() { <Icon name={icons.ellipsis}/> }
    <menus.MenuItem on.click={@is_renaming = true}>"Rename"</menus.MenuItem>
    <menus.MenuItem on.click={remove()}>"Remove"</menus.MenuItem>
  </menus.Menu>
  if @is_renaming {
    <RenameTeamDialog team={team} on.close={@is_renaming = false}/>
  }
}
