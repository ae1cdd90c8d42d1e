// Every fact, with its value and how many of its pages show that.
import fields
import extra/data_table { DataTable, column }
import widgets/tabs
import ../../share/dates
import ../../src/overview { ListedFact }
import ../../src/teams
import ./fact_forms { NewFactDialog }
import ./layout { Shell }
import ./standings { Progress, current_count, page_count }

table Scope | label: Str {
  tracked   | "All facts"
  mine      | "My office's"
  retired   | "Retired"
}

fn Scope.has(self, listed: ListedFact) -> Bool {
  match self {
    :tracked => not listed.fact.is_retired
    :mine => not listed.fact.is_retired and listed.is_mine
    :retired => listed.fact.is_retired
  }
}

view FactsScreen(edit show: Scope = :tracked) at "/facts" in Shell {
  live listed = await Server.overview.all_facts()
  live my_teams = await Server.teams.mine()
  live my_offices = @my_teams.filter(it => it.kind is :office)
  var is_adding = false

  <title>"Facts"</title>
  <header>
    <hgroup>
      <h1>"Facts"</h1>
      <p>"The official values, from the offices that keep them."</p>
    </hgroup>
    if not @my_offices.is_empty() {
      <button class="primary" on.click={@is_adding = true}>"Add a fact"</button>
    }
  </header>
  <tabs.Tabs
    id="scope"
    aria-label="Which facts"
    items={Scope.all.filter(it => it is not :mine or not @my_offices.is_empty())}
    selected={@show}
    on.select={@show = value}
  >
    view label(scope) { {scope.label} }
  </tabs.Tabs>
  <tabs.Panel id="scope"><FactTable listed={@listed.filter(it => @show.has(it))}/></tabs.Panel>
  if @is_adding {
    <NewFactDialog offices={@my_offices} on.close={@is_adding = false}/>
  }
}

// The table sorts and searches by these fields.
data Row { id: Text, name: Text, office: Text, value: Text, to_change: Int }

Row is fields.Fields

fn Row.new(listed: ListedFact) -> Row {
  ListedFact { fact, values, .. } = listed
  to_change = page_count(values) - current_count(values)
  Row { id: fact.id, name: fact.name, office: fact.office, value: fact.in_force.value, to_change }
}

view FactTable(listed: List<ListedFact>) {
  live by_id = Map.of(listed, it => (it.fact.id, it))
  live columns = [
    column("name", "Fact", cell_class: "wrap"),
    column("office", "Kept by", filter: true, cell_class: "wrap"),
    column("value", "In force", sortable: false, cell_class: "wrap"),
    column("to_change", "Pages", searchable: false),
  ]
  live table =
    data_table.table(listed.map(it => Row(it)), row => row.id, @columns, default_sort: "name")

  <DataTable table={@table} label="Facts" empty="There are no facts here yet.">
    view cell(row, field) {
      ListedFact { fact, values, .. } = @by_id.get(row.id) else return
      match field {
        "name" => <a class="row-link" href="/facts/{fact.id}">{fact.name}</a>
        "office" => "{fact.office}"
        "value" => <div class="two-lines">
          <b>{fact.in_force.value}</b>
          if fact.upcoming.first() is some(next) {
            <small>"{next.value} from {dates.written(next.starts)}"</small>
          }
        </div>
        else => <Progress shown={values}/>
      }
    }
  </DataTable>
}
