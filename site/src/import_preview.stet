// The table of what each row of a sheet would do.
import fields
import extra/data_table { DataTable, column }
import ../../src/import_plan { PlannedRow }
import ./page_links { without_scheme }
import ./standings { StandingBadge }

// The table searches and filters by these fields.
data Row {
  number: Text,
  title: Text,
  address: Text,
  team: Text,
  fact: Text,
  shows: Text,
  result: Text,
}

Row is fields.Fields

fn Row.new(planned: PlannedRow) -> Row {
  cells = planned.cells
  Row {
    number: "{cells.number}",
    title: cells.title,
    address: cells.address,
    team: cells.team,
    fact: cells.fact,
    shows: cells.shows,
    result: if planned.verdict is :accepted(entry, _) { entry.label.text } else { "Problem" },
  }
}

// It can't be sorted, so that the problems stay first.
pub view PreviewTable(planned: List<PlannedRow>) {
  live by_number = Map.of(planned, it => ("{it.cells.number}", it))
  live columns = [
    column("number", "Row", sortable: false),
    column("title", "Page", sortable: false, cell_class: "wrap", also_shows: ["address"]),
    column("team", "Team", sortable: false, cell_class: "wrap"),
    column("fact", "Fact", sortable: false, cell_class: "wrap"),
    column("shows", "Shows", sortable: false, cell_class: "wrap"),
    column("result", "Result", sortable: false, filter: true, cell_class: "wrap"),
  ]
  live table = data_table.table(planned.map(it => Row(it)), row => row.number, @columns)

  <DataTable table={@table} label="Rows of the sheet">
    view cell(row, field) {
      PlannedRow { cells, verdict } = @by_number.get(row.number) else return
      match field {
        "number" => <span><span class="narrow-only">"Row "</span> {row.number}</span>
        "title" => <div class="two-lines">
          {row.title} <small>{without_scheme(row.address)}</small>
        </div>
        "fact" => <div class="two-lines">{row.fact} <small>{cells.office}</small></div>
        "shows" => <div class="two-lines">
          <span class="row">
            <b>{row.shows}</b>
            if verdict is :accepted(_, standing) { <StandingBadge standing={standing}/> }
          </span>
          if cells.says_ok and verdict is :accepted(_, _) { <small>"The sheet said “ok”"</small> }
          if not cells.spot.is_empty() { <small class="spot">{cells.spot}</small> }
        </div>
        "result" => match verdict {
          :accepted(_, _) => "{row.result}"
          :refused(reason) => <span class="danger">{reason}</span>
        }
        else => "{@table.cell_text(row, field)}"
      }
    }
  </DataTable>
}
