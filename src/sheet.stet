// Reads an audit from pasted cells or a CSV file. This knows nothing of the register.
import calls
import csv { Reader, Separator }
import unicode
import ../share/sheet_size
import ../share/values

const most_rows = 1_000

table Column | heading: Str | is_required: Bool {
  address    | "Address"    | true
  fact       | "Fact"       | true
  shows      | "Shows"      | true
  title      | "Title"      | false
  team       | "Team"       | false
  office     | "Office"     | false
  spot       | "Where"      | false
}

// `number` is the one that a spreadsheet shows beside the row. The cells have lost their outer
// spaces and protecting marks, and one that's missing is empty.
pub data Row {
  number: Int,
  address: Text,
  fact: Text,
  shows: Text,
  title: Text = "",
  team: Text = "",
  office: Text = "",
  spot: Text = "",
  overflows: Bool = false,  // It has text beyond the last column.
  says_ok: Bool = false,    // Shows is "ok", which stands for the official value.
  // Beside "ok", the official value that the editor had before them, if the sheet says.
  in_force: Text = "",
  previewed_as: Text = "",  // When the row is being saved, the value that its preview showed.
}

// `rows` has only those with something under Shows.
pub data Sheet { rows: List<Row>, skipped: Int }

pub fn read(text: Str) -> Sheet {
  sheet_size.check(text.size)
  separator = separator_of(text)
  (strict, is_pasted) = (repaired(text, separator), separator == '\t')
  if is_pasted { check_no_quoted_tab(strict) }
  var reader = csv.reader(strict, separator)
  if not advance(edit reader) { fail calls.invalid("That sheet is empty.") }
  (header, header_number) = (read_header(reader.row), Int(reader.row_number))

  var rows = List<Row>(), last_number = header_number
  while advance(edit reader) {
    last_number = reader.row_number
    if is_pasted and header.joins_rows(reader.row) { fail stray_quote(reader.line) }
    visible = values.tidy(header.cell(reader.row, :shows))
    if visible.is_empty() { continue }
    if rows.size == most_rows {
      fail calls.invalid("That sheet has over 1,000 rows with something under Shows. Split it.")
    }

    rows.push(header.read_row(last_number, reader.row, visible.equals_no_case_ascii("ok")))
  }

  Sheet { skipped: last_number - header_number - rows.size, rows }
}

// ## Cells

// Pasted cells have tabs between them.
const separators: List<Separator> = [',', ';', '\t']

// Only the first row decides, since the others may well have commas and semicolons in their cells.
fn separator_of(text: Str) -> Separator {
  has_tab = text.cut('\n').0.has('\t')  // This decides if a stray quote has hidden every name.
  separators.max_by(it => (known_columns(text, it), has_tab and it == '\t'))
    else panic("there are separators")
}

fn known_columns(text: Str, separator: Separator) -> Int {
  strict = repaired(text, separator)
  var reader = csv.reader(strict, separator)
  _ = reader.next() catch _ { return 0 }
  reader.row.count(it => column_named(it) is not none)
}

// A spreadsheet doesn't escape the quotes in a cell that's copied, such as `"Apply" button`.
fn repaired(text: Str, separator: Separator) -> Text {
  csv.repair(text, separator, csv.Leniency { quotes: :allow_stray })
}

fn advance(edit reader: Reader) -> Bool {
  reader.next() catch e {
    fail calls.invalid("That sheet can't be read. On line {e.line}, {e.kind.message()}.")
  }
}

// ## Stray quotes in pasted cells

// Two of them, such as ditto marks, would make one cell of all that's between them.
fn check_no_quoted_tab(strict: Str) {
  var line = 1, opened_on = 1, is_quoted = false, has_tab = false
  for at, byte in strict.bytes {
    match byte {
      '\n' => line += 1
      '\t' if is_quoted => has_tab = true
      '"' => {
        if has_tab { fail stray_quote(opened_on) }
        is_doubled = at > 0 and strict[at - 1] == '"'
        if not is_quoted and not is_doubled { opened_on = line }
        is_quoted = not is_quoted
      }
      else => {}
    }
  }
}

// A quote that ends one row and another that begins the next enclose no tab, but leave too many
// cells for a note of several lines.
fn Header.joins_rows(self, cells: [Text]) -> Bool {
  @overflows(cells) and cells.any(it => it.has('\n') or it.has('\r'))
}

fn stray_quote(line: Int) -> calls.CallError {
  advice = "Remove it, and write out any ditto marks."
  calls.invalid(
    "That sheet can't be read. On line {line}, a quote opens that runs into another cell. {advice}"
  )
}

// ## Columns

// A download's In force isn't a Column, since it only matters beside "ok", and may be repeated.
data Header { positions: Map<Column, Size>, in_force_at: Size?, width: Size }

fn column_named(name: Str) -> Column? {
  key = unicode.name_key(name)
  Column.all.first_where(it => it.heading.lower_ascii() == key)
}

fn read_header(names: [Text]) -> Header {
  var positions = Map<Column, Size>()
  for at, name in names {
    column = column_named(name) else continue
    if positions.has(column) {
      fail calls.invalid("That sheet has more than one {column.heading} column.")
    }

    positions[column] = at
  }

  if Column.all.first_where(it => it.is_required and not positions.has(it)) is some(missing) {
    needed = "Its first row has to name Address, Fact and Shows."
    fail calls.invalid("That sheet has no {missing.heading} column. {needed}")
  }

  in_force_at = names.find_where(it => unicode.name_key(it) == "in force")
  Header { positions, in_force_at, width: names.size }
}

fn Header.cell(self, cells: [Text], column: Column) -> Text {
  cell_at(cells, @positions.get(column))
}

fn cell_at(cells: [Text], position: Size?) -> Text {
  at = position else return ""
  unicode.trim(csv.unescape_formula(cells.get(at) else ""))
}

fn Header.overflows(self, cells: [Text]) -> Bool {
  cells.size > @width and cells[@width..].any(it => not it.is_blank())
}

fn Header.read_row(self, number: Int, cells: [Text], says_ok: Bool) -> Row {
  Row {
    number,
    address: @cell(cells, :address),
    fact: @cell(cells, :fact),
    shows: @cell(cells, :shows),
    title: @cell(cells, :title),
    team: @cell(cells, :team),
    office: @cell(cells, :office),
    spot: @cell(cells, :spot),
    overflows: @overflows(cells),
    says_ok,
    in_force: if says_ok { values.tidy(cell_at(cells, @in_force_at)) } else { "" },
  }
}
