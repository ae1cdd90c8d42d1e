import ./audits { ditto_audits, first_audit, first_audit_with, pasted }

fn refusal(text: Str) -> Text {
  _ = read(text) catch e { return e.message }
  "accepted"
}

test "the same cells are read alike from commas, semicolons or a paste" {
  rows: List<Row> = [
    Row {
      number: 2,
      address: "uni.example/costs",
      title: "Costs",
      fact: "fee",
      shows: "£9,250",
      spot: "Top table",
    },
    Row {
      number: 3,
      address: "http://www.uni.example/costs/",
      fact: "Deadline",
      shows: "2027-06-30",
    },
    Row {
      number: 4,
      address: "uni.example/apply",
      title: "Another title",
      fact: "Fee",
      shows: "£25",
    },
  ]

  expect read(first_audit) == Sheet { rows, skipped: 1 }
  expect read("\u{feff}" + first_audit_with(";", "\r\n")) == read(first_audit)
  expect read(first_audit_with("\t", each("\n", "\r\n", "\r"))) == read(first_audit)
}

test "columns come in any order, case and spacing, and unknown ones may repeat" {
  expect read(
    " SHOWS ;x, y, z, w;office;\u{a0}Fact;x, y, z, w;;;team;address\n1;;2;3;;;;4; 5 "
  ).rows == [Row { number: 2, shows: "1", office: "2", fact: "3", team: "4", address: "5" }]
}

test "a row has the number that a spreadsheet gives it, and each that's passed over is counted" {
  sheet =
    read("Address,Fact,Shows\na,\"two\nlines\",1\n\n,,\nb\nc,d, \u{a0}\u{200b},e,f\ng,h,2\n\n")
  expect sheet.rows.map(it => it.number) == [2, 7] and sheet.skipped == 4
}

fn says_ok(shows: Str) -> Bool {
  read("Address,Fact,Shows\na,b,{shows}").rows[0].meaning is :bare_ok
}

test "ok is the whole cell, whatever its case, outer spaces and invisible characters" {
  expect says_ok(each("ok", "OK", "oK", `" Ok "`, "\u{a0}ok\t", "\u{200b} o\u{ad}k \u{feff}"))
  expect not says_ok(each("okay", "yes", "ok £25", "o k", "ok.", "ok ok", "not ok", "'ok"))
}

test "ok in another column doesn't stand for anything" {
  sheet = read("Address,Fact,Shows,Where\nok,ok,£25,ok\nok,ok,,ok")
  expect sheet.rows.map(it => it.meaning) == [:as_written] and sheet.skipped == 1
}

test "In force is only read beside ok, and only the first such column" {
  rows = read("Address,Fact, IN FORCE ,Shows,In force\na,b,'0111,ok,0222\na,b,'0111,0333,0222").rows
  expect rows.map(it => it.meaning) == [:ok_beside("0111"), :as_written]
}

test "a comma that wasn't quoted is noticed" {
  rows = read("Address,Fact,Shows\na,Fee,£9,250\na,Fee,£9,, \n").rows
  expect rows.map(it => it.overflows) == [true, false]
}

test "a pasted cell may have quotes in it" {
  row = read("Address\tFact\tShows\tWhere\na\tSize\t12\" wide\t\"Apply\" button").rows[0]
  expect (row.shows, row.spot) == (`12" wide`, `"Apply" button`)
}

test "whatever a download wrote in a cell is read back" (cells: [Text; 2], is_code: Bool) {
  format: csv.ColumnFormat = if is_code { :codes } else { :words }
  var writer = csv.Writer.for_people(',', [format, format, format])
  writer.write_row(["Address", "Fact", "Shows"])
  writer.write_row([cells[0], cells[1], "0111"])
  (address, fact) = (unicode.trim(cells[0]), unicode.trim(cells[1]))
  expect read(writer.take_text()).rows == [Row { number: 2, address, fact, shows: "0111" }]
}

test "only a protecting mark is dropped" {
  rows = read("Address,Fact,Shows\n,,'0111\n,,'=1+1\n,,'tis\n,,''0111").rows
  expect rows.map(it => it.shows) == ["0111", "=1+1", "'tis", "'0111"]
}

test "a sheet that can't be read, or has the wrong columns, is refused whole" {
  expect refusal(each("", "\u{feff}\r\n")) == "That sheet is empty."
  expect refusal(each("Address,Fact,Listed as\na,b,c", "Address;Fact", "Address\tFact"))
    == "That sheet has no Shows column. Its first row has to name Address, Fact and Shows."
  expect refusal("Address,Fact,Shows, fact") == "That sheet has more than one Fact column."
  expect refusal("Where;Address;Fact;Shows;WHERE") == "That sheet has more than one Where column."
  expect refusal("Address,Fact,Shows\na,b,c\nd,e,\"f\ng,h,i\n".replace(",", each(",", ";", "\t")))
    == "That sheet can't be read. On line 3, a quote isn't closed."

  // The second quote mustn't close the first, and hide a row.
  expect refusal("Address,Fact,Shows\na,b,\"c\nd,e,\"f\"\n")
    .starts_with("That sheet can't be read.")
}

test "a sheet may have 1,000 rows that aren't skipped, and 2 MB" {
  full = "Address,Fact,Shows\n" + "a,b,c\na,b,\n".repeat(1_000)
  expect read(full).rows.size == 1_000 and read(full).skipped == 1_000
  expect refusal("{full}a,b,c")
    == "That sheet has over 1,000 rows with something under Shows. Split it."

  largest = full + "x".repeat(2_000_000 - full.size)
  expect refusal(largest) == "accepted"
  expect refusal("{largest}x").starts_with("That sheet is over 2 MB.")
}

// ## Stray quotes in pasted cells

fn runs_on_from(line: Int) -> Text {
  "That sheet can't be read. On line {line}, a quote opens that runs into another cell. Remove it, and write out any ditto marks."
}

test "pasted cells are refused if quotes enclose a tab" {
  expect refusal(each(ditto_audits).replace("\n", each("\n", "\r\n", "\r"))) == runs_on_from(3)
}

test "the refusal names the line on which that quote opens, whatever closes it" {
  start = "Address⇥Fact⇥Shows⇥Notes⇥More\na⇥b⇥c⇥\"two\nlines\"⇥"
  rest = each(
    "\"\nd⇥e⇥f⇥\"Apply\" button",
    "\"Apply now box\nd⇥e⇥f⇥poster is 12\"",
    "\"\nd⇥e⇥f⇥\"⇥\"",
    "\"a\n\"\"b\"\"⇥c\"",
    "\"a⇥b\" c",
  )
  expect refusal(pasted(start + rest)) == runs_on_from(3)
  expect refusal(pasted("\"⇥Address⇥Fact⇥Shows\n\"⇥a⇥b⇥c")) == runs_on_from(1)
}

test "ditto marks that end one row and begin the next have no tab between them, but are refused" {
  rows = "Physics⇥a⇥Fee⇥{each("", "ok")}⇥\"\n\"⇥b⇥Fee⇥£20⇥Sam"
  expect refusal(pasted("Team⇥Address⇥Fact⇥Shows⇥Checked by\n{rows}")) == runs_on_from(2)
}

test "a pasted note of several lines is one cell" {
  audit = pasted("""
    Address⇥Fact⇥Shows⇥Notes
    uni.example/apply⇥Fee⇥ok⇥"In the footer,
    and in the side bar"
    uni.example/visit⇥Fee⇥ok⇥"Apply" button
    uni.example/costs⇥Fee⇥£20⇥12" poster
    """)

  expect read(audit).rows.map(it => "{it.number} {it.address} {it.shows}")
    == ["2 uni.example/apply ok", "3 uni.example/visit ok", "4 uni.example/costs £20"]
}

test "between commas or semicolons, quotes may enclose a tab or a separator" {
  separator = each(",", ";")
  text = "Address,Fact,Shows,Where\na,b,c,\"d\te,\nf\"".replace(",", separator)
  expect read(text).rows.map(it => it.spot) == ["d\te{separator}\nf"]
}

// `typed` is what's pasted, and `meant` is what its author takes the cell to hold.
table Cell    | typed: Str       | meant: Str       | opens_quote: Bool {
  blank       | ""               | ""               | false
  plain       | "£20"            | "£20"            | false
  inches      | `12"`            | `12"`            | false
  button      | `"Apply" button` | `"Apply" button` | false
  long_note   | "\"Top,\nleft\"" | "Top,\nleft"     | false
  ditto       | `"`              | `"`              | true
  half_quoted | `"Apply now`     | `"Apply now`     | true
}

const pasted_columns: List<Text> = ["Address", "Fact", "Shows", "Where"]

// A row's address is its number. `turn` moves each column to the start, and to the end.
fn check_paste(rows: [[Cell; 3]], turn: Size) {
  var lines: List<List<Text>> = [pasted_columns], meant = List<Row>()
  for at, [fact, shows, spot] in rows {
    number = at + 2
    lines.push(["{number}", fact.typed, shows.typed, spot.typed])
    if shows is :blank { continue }
    meant.push(Row {
      number,
      address: "{number}",
      fact: fact.meant,
      shows: shows.meant,
      spot: spot.meant,
    })
  }

  text = lines.map(cells => (cells[turn..] + cells[..turn]).join("\t")).join("\n")
  sheet = read(text) catch _ {
    expect rows.any(row => row.any(it => it.opens_quote))
    return
  }

  expect sheet == Sheet { skipped: rows.size - meant.size, rows: meant }
}

test "each pasted row is read with its own cells or skipped, or a stray quote has it all refused" (
  rows: List<[Cell; 3]>,
) {
  for turn in 0..4 { check_paste(rows, turn) }
}

// A longer sheet nearly always has a quote that's refused, which would hide the others.
test "so is each row of any sheet with just two odd cells" {
  (first, second) = (each(Cell.all), each(Cell.all))
  for at in 0..9 {
    for later in at + 1..9 {
      var rows = List.filled(3, [Cell.plain; 3])
      rows[at / 3][at % 3] = first
      rows[later / 3][later % 3] = second
      for turn in 0..4 { check_paste(rows, turn) }
    }
  }
}
