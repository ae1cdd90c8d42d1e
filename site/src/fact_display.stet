// The values of one fact that are on display across the university, and the pages that show them.
import fields
import extra/data_table { DataTable, column }
import widgets/relative_time { RelativeTime }
import ../../src/appearances { ListedAppearance }
import ../../src/overview { Display }
import ./page_links { PageCell }
import ./standings { ShareBar, StandingBadge }
import ./team_marks { NobodyToTell }

pub view ValuesOnDisplay(display: Display) {
  <section class="on-display">
    <h2>"{display.values.size.with_noun("value", "different values")} on display"</h2>
    if display.values.is_empty() {
      <p class="empty">"No editor has listed this fact on a page yet."</p>
    } else {
      <ShareBar shown={display.values}/>
    }
    <ul class="list">
      for shown in display.values {
        <li>
          <div><b>{shown.value}</b> <small>{teams_showing(display, shown.value)}</small></div>
          <StandingBadge standing={shown.standing}/>
          <span class="number">{shown.page_count.with_noun("page", "pages")}</span>
        </li>
      }
    </ul>
  </section>
}

const most_teams_named = 5

fn teams_showing(display: Display, value: Str) -> Text {
  var names = List<Text>()
  for it in display.appearances {
    if it.shown == value and not names.has(it.page.team) { names.push(it.page.team) }
  }

  if names.size > most_teams_named { "{names.size} teams" } else { names.sorted().join(", ") }
}

// The table sorts and searches by these fields.
data Row { id: Text, title: Text, address: Text, team: Text, shown: Text, confirmed_at: Moment }

Row is fields.Fields

fn Row.new(listed: ListedAppearance) -> Row {
  ListedAppearance { page, shown, confirmed_at, .. } = listed
  Row {
    id: page.id,
    title: page.title,
    address: page.address,
    team: page.team,
    shown,
    confirmed_at,
  }
}

// `unreachable` has the ids of the teams that have nobody to tell.
pub view AppearanceTable(listed: List<ListedAppearance>, unreachable: List<Text>) {
  live by_id = Map.of(listed, it => (it.page.id, it))
  live rows = listed.sorted_by(it => (it.standing is :current, it.page.team[..])).map(it => Row(it))
  live columns = [
    column("title", "Page", cell_class: "wrap", also_shows: ["address"]),
    column("team", "Team", filter: true, cell_class: "wrap"),
    column("shown", "Shows", filter: true, cell_class: "wrap"),
    column("confirmed_at", "Confirmed"),
  ]
  live table = data_table.table(@rows, row => row.id, @columns)

  <section>
    <h2>"Where it appears"</h2>
    <DataTable table={@table} label="Pages">
      view cell(row, field) {
        found = @by_id.get(row.id) else return
        match field {
          "title" => <PageCell id={row.id} title={row.title} address={row.address}/>
          "team" => <span class="row">
            {row.team}
            if unreachable.has(found.page.team_id) { <NobodyToTell/> }
          </span>
          "shown" => <span class="row">{row.shown} <StandingBadge standing={found.standing}/></span>
          else => <div class="two-lines">
            <RelativeTime at={row.confirmed_at} is_past={true}/>
            <small>"by {found.confirmed_by}"</small>
          </div>
        }
      }
    </DataTable>
  </section>
}
