// Reads an audit from pasted cells or a CSV file. This knows nothing of the register.
import calls
import csv { Separator }
import unicode
import ../share/sheet_size
import ../share/values
import ./grid { Grid }

const most_rows = 1_000

table Column | heading: Str | is_required: Bool {
  address    | "Address"    | true
  fact       | "Fact"       | true
  shows      | "Shows"      | true
  title      | "Title"      | false
  team       | "Team"       | false
  office     | "Office"     | false
  spot       | "Where"      | false
}

// `number` is the one that a spreadsheet shows beside the row. The cells have lost their outer
// spaces and protecting marks, and one that's missing is empty.
pub data Row {
  number: Int,
  address: Text,
  fact: Text,
  shows: Text,
  title: Text = "",
  team: Text = "",
  office: Text = "",
  spot: Text = "",
  overflows: Bool = false,  // It has text beyond the last column.
  meaning: Meaning = :as_written,
}

// What a row's Shows means. "ok" stands for the official value that the editor had before them.
pub type Meaning =
  | as_written
  | ok_beside(in_force: Text)  // The row says which that was.
  | bare_ok                    // Its In force is missing, or has nothing visible.

// `rows` has only those with something under Shows.
pub data Sheet { rows: List<Row>, skipped: Int }

pub fn read(text: Str) -> Sheet {
  sheet_size.check(text.size)
  separator = separator_of(text)
  strict = repaired(text, separator)
  var grid = Grid(strict, separator)
  (header, header_number) = (read_header(grid.cells()), grid.row_number())

  var rows = List<Row>(), last_number = header_number
  while grid.next() {
    last_number = grid.row_number()
    visible = values.tidy(header.cell(grid.cells(), :shows))
    if visible.is_empty() { continue }
    if rows.size == most_rows {
      fail calls.invalid("That sheet has over 1,000 rows with something under Shows. Split it.")
    }

    rows.push(header.read_row(grid, header.meaning(grid.cells(), visible)))
  }

  Sheet { skipped: last_number - header_number - rows.size, rows }
}

// ## Separators

// Pasted cells have tabs between them.
const separators: List<Separator> = [',', ';', '\t']

// Only the first row decides, since the others may well have commas and semicolons in their cells.
fn separator_of(text: Str) -> Separator {
  has_tab = text.cut('\n').0.has('\t')  // This decides if a stray quote has hidden every name.
  separators.max_by(it => (known_columns(text, it), has_tab and it == '\t'))
    else panic("there are separators")
}

fn known_columns(text: Str, separator: Separator) -> Int {
  strict = repaired(text, separator)
  var reader = csv.reader(strict, separator)
  _ = reader.next() catch _ { return 0 }
  reader.row.count(it => column_named(it) is not none)
}

// A spreadsheet doesn't escape the quotes in a cell that's copied, such as `"Apply" button`.
fn repaired(text: Str, separator: Separator) -> Text {
  csv.repair(text, separator, csv.Leniency { quotes: :allow_stray })
}

// ## Columns

// A download's In force isn't a Column, since it only matters beside "ok", and may be repeated.
data Header { positions: Map<Column, Size>, in_force_at: Size? }

fn column_named(name: Str) -> Column? {
  key = unicode.name_key(name)
  Column.all.first_where(it => it.heading.lower_ascii() == key)
}

fn read_header(names: [Text]) -> Header {
  var positions = Map<Column, Size>()
  for at, name in names {
    column = column_named(name) else continue
    if positions.has(column) {
      fail calls.invalid("That sheet has more than one {column.heading} column.")
    }

    positions[column] = at
  }

  if Column.all.first_where(it => it.is_required and not positions.has(it)) is some(missing) {
    needed = "Its first row has to name Address, Fact and Shows."
    fail calls.invalid("That sheet has no {missing.heading} column. {needed}")
  }

  in_force_at = names.find_where(it => unicode.name_key(it) == "in force")
  Header { positions, in_force_at }
}

fn Header.cell(self, cells: [Text], column: Column) -> Text {
  cell_at(cells, @positions.get(column))
}

fn cell_at(cells: [Text], position: Size?) -> Text {
  at = position else return ""
  unicode.trim(csv.unescape_formula(cells.get(at) else ""))
}

fn Header.meaning(self, cells: [Text], visible_shows: Str) -> Meaning {
  if not visible_shows.equals_no_case_ascii("ok") { return :as_written }
  in_force = values.tidy(cell_at(cells, @in_force_at))
  if in_force.is_empty() { :bare_ok } else { :ok_beside(in_force) }
}

fn Header.read_row(self, grid: Grid, meaning: Meaning) -> Row {
  cells = grid.cells()
  Row {
    number: grid.row_number(),
    address: @cell(cells, :address),
    fact: @cell(cells, :fact),
    shows: @cell(cells, :shows),
    title: @cell(cells, :title),
    team: @cell(cells, :team),
    office: @cell(cells, :office),
    spot: @cell(cells, :spot),
    overflows: grid.overflows(),
    meaning,
  }
}
