// Every registered page, and whether it's current.
import fields
import icons { Icon }
import extra/data_table { DataTable, FilterOption, column }
import widgets/tabs
import ../../src/download
import ../../src/overview { ListedPage }
import ../../src/teams
import ./layout { Shell }
import ./page_forms { NewPageDialog }
import ./page_links { PageCell }

table Scope  | label: Str {
  mine       | "My pages"
  university | "The whole university"
}

view PagesScreen(edit show: Scope = :mine) at "/pages" in Shell {
  live listed = await Server.overview.all_pages()
  live my_teams = await Server.teams.mine()
  var is_adding = false

  <title>"Pages"</title>
  <header>
    <hgroup>
      <h1>"Pages"</h1>
      <p>"The web pages that repeat an official fact."</p>
    </hgroup>
    <div class="row">
      <button on.click={await save_csv(@show is :mine and not @my_teams.is_empty())}>
        <Icon name={icons.download}/>"Download CSV"
      </button>
      if not @my_teams.is_empty() {
        <a class="button" href="/pages/import"><Icon name={icons.upload}/>"Import an audit"</a>
        <button class="primary" on.click={@is_adding = true}>"Register a page"</button>
      }
    </div>
  </header>
  if @my_teams.is_empty() {
    <PageTable listed={@listed}/>
  } else {
    <tabs.Tabs
      id="scope"
      aria-label="Whose pages"
      items={Scope.all}
      selected={@show}
      on.select={@show = value}
    >
      view label(scope) { {scope.label} }
    </tabs.Tabs>
    <tabs.Panel id="scope">
      <PageTable listed={@listed.filter(it => it.is_mine or @show is :university)}/>
    </tabs.Panel>
  }
  if @is_adding {
    <NewPageDialog my_teams={@my_teams} on.close={@is_adding = false}/>
  }
}

fn save_csv(only_mine: Bool) {
  text = await Server.download.sheet(only_mine)
  name = if only_mine { "my-pages.csv" } else { "university-pages.csv" }
  Files.download(Files.from_bytes(name, "text/csv", text.bytes))
}

type Status = to_change | no_facts | current

const status_options: List<FilterOption> = [
  FilterOption { value: "to_change", label: "To change" },
  FilterOption { value: "no_facts", label: "Nothing tracked" },
  FilterOption { value: "current", label: "Current" },
]

// The table sorts and searches by these fields.
data Row {
  id: Text,
  title: Text,
  address: Text,
  team: Text,
  facts: Int,
  to_change: Int,
  status: Status,
}

Row is fields.Fields

fn Row.new(listed: ListedPage) -> Row {
  claim (result.status is :current)
    == (not listed.standings.is_empty() and every it in listed.standings { it is :current })

  ListedPage { page, standings, .. } = listed
  (facts, to_change) = (standings.size, standings.count(it => it is not :current))
  status: Status = if to_change > 0 {
    :to_change
  } else if facts == 0 {
    :no_facts
  } else {
    :current
  }

  Row {
    id: page.id,
    title: page.title,
    address: page.address,
    team: page.team,
    facts,
    to_change,
    status,
  }
}

view PageTable(listed: List<ListedPage>) {
  live columns = [
    column("title", "Page", cell_class: "wrap", also_shows: ["address"]),
    column("team", "Team", filter: true, cell_class: "wrap"),
    column("status", "Status", options: status_options),
    column("facts", "Facts"),
  ]
  live rows = listed.map(it => Row(it))
  live table = data_table.table(@rows, row => row.id, @columns, default_sort: "status,title")

  <DataTable table={@table} label="Pages" empty="No pages have been registered here yet.">
    view cell(row, field) {
      match field {
        "title" => <PageCell id={row.id} title={row.title} address={row.address}/>
        "status" => match row.status {
          :to_change => <span class="badge danger">"{row.to_change} to change"</span>
          :no_facts => <span class="badge">"Nothing tracked"</span>
          :current => <span class="badge success">"Current"</span>
        }
        else => "{@table.cell_text(row, field)}"
      }
    }
  </DataTable>
}
