// Reading a download, and filling one in.
import csv
import ./campus { Actor }
import ./download

// Gives each row without its protecting marks, and with commas between its cells.
pub fn unmarked(file: Str) -> List<Text> {
  csv.rows(file, ',').map(row => row.map(it => csv.unescape_formula(it)).join(","))
}

// The whole of `audited_campus`, as `unmarked` gives it.
pub const audited_download: List<Text> = [
  "Address,Title,Team,Office,Fact,Where,Listed as,Confirmed on,In force,Standing,Shows",
  "https://uni.example/courses,Courses,History,Admissions,Fee,,£20,1 March 2027,£25,Not official,",
  "https://uni.example/apply,Apply,Physics,Admissions,Fee,In the footer,£25,1 March 2027,£25,Current,",
]

// Gives the address, title, team, fact, note, value and standing of each line of a download.
pub fn register_of(actor: Actor) -> List<Text> {
  rows = csv.rows(actor.client.send(Server.download.sheet(false)), ',')
  rows[1..].map(row => [0, 1, 2, 4, 5, 6, 9].map(at => csv.unescape_formula(row[at])).join("|"))
}

// Fills in Shows for the rows whose `column` has this text.
pub fn filled_in(file: Str, column: Size, text: Str, shows: fn([Text]) -> Text) -> Text {
  var writer = csv.Writer.for_programs(',')
  for row in csv.rows(file, ',') {
    writer.write_row(if row[column] == text { row[..10] + [shows(row)] } else { row })
  }

  writer.take_text()
}
