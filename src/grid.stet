// Goes through a sheet's rows of cells, and refuses one whose quotes have run its cells together.
// What the cells mean is left to sheet.stet.
import calls
import csv { Reader, Separator }

// `width` is the number of cells in the first row, which names the columns.
pub type Grid { reader: Reader, width: Size, is_pasted: Bool }

// Starts at the first row. `strict` has been through `csv.repair`.
pub fn Grid.new(strict: Str, separator: Separator) -> Grid {
  is_pasted = separator == '\t'
  if is_pasted { check_no_quoted_tab(strict) }
  var reader = csv.reader(strict, separator)
  if not advance(edit reader) { fail calls.invalid("That sheet is empty.") }
  Grid { width: reader.row.size, reader, is_pasted }
}

// Moves to the next row, if there is one.
pub fn Grid.next(edit self) -> Bool {
  if not advance(edit @reader) { return false }
  if @is_pasted { @check_no_joined_rows() }
  true
}

pub fn Grid.cells(self) -> [Text] { @reader.row }

// The one that a spreadsheet shows beside the row.
pub fn Grid.row_number(self) -> Int { @reader.row_number }

// The row has text beyond the last column.
pub fn Grid.overflows(self) -> Bool {
  @cells().size > @width and @cells()[@width..].any(it => not it.is_blank())
}

fn advance(edit reader: Reader) -> Bool {
  reader.next() catch e { fail unreadable(e.line, e.kind.message().text()) }
}

fn unreadable(line: Int, reason: Str) -> calls.CallError {
  calls.invalid("That sheet can't be read. On line {line}, {reason}.")
}

// ## Stray quotes in pasted cells

// Two of them, such as ditto marks, would make one cell of all that's between them.
const stray_quote =
  "a quote opens that runs into another cell. Remove it, and write out any ditto marks"

// This looks at the text, since the cells no longer say on which line a quote opened.
fn check_no_quoted_tab(strict: Str) {
  var line = 1, opened_on = 1, is_quoted = false, has_tab = false
  for at, byte in strict.bytes {
    match byte {
      '\n' => line += 1
      '\t' if is_quoted => has_tab = true
      '"' => {
        if has_tab { fail unreadable(opened_on, stray_quote) }
        is_doubled = at > 0 and strict[at - 1] == '"'
        if not is_quoted and not is_doubled { opened_on = line }
        is_quoted = not is_quoted
      }
      else => {}
    }
  }
}

// A quote that ends one row and another that begins the next enclose no tab, but leave too many
// cells for a note of several lines.
fn Grid.check_no_joined_rows(self) {
  if @overflows() and @cells().any(it => it.has('\n') or it.has('\r')) {
    fail unreadable(@reader.line, stray_quote)
  }
}
