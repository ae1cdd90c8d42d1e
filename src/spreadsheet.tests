// Reading a download, and filling one in.
import csv
import ./campus { Actor }

// Gives each row without its protecting marks, and with commas between its cells.
pub fn unmarked(file: Str) -> List<Text> {
  csv.rows(file, ',').map(row => row.map(it => csv.unescape_formula(it)).join(","))
}

// The whole of `audited_campus`, as `unmarked` gives it.
pub const audited_download: List<Text> = [
  "Address,Title,Team,Office,Fact,Where,Listed as,Confirmed on,In force,Standing,Shows",
  "https://uni.example/courses,Courses,History,Admissions,Fee,,£20,1 March 2027,£25,Not official,",
  "https://uni.example/apply,Apply,Physics,Admissions,Fee,In the footer,£25,1 March 2027,£25,Current,",
]

fn position_of(heading: Str, header: [Text]) -> Size {
  header.find(heading) else panic("a download has no such column")
}

// Gives the cells under these headings, for each row below them, without their protecting marks.
pub fn columns_of(file: Str, headings: [Str]) -> List<List<Text>> {
  rows = csv.rows(file, ',')
  positions = headings.map(it => position_of(it, rows[0]))
  rows[1..].map(row => positions.map(at => Text(csv.unescape_formula(row[at]))))
}

// Gives a line for each fact on each of the university's pages.
pub fn register_of(actor: Actor) -> List<Text> {
  headings: [Str] = ["Address", "Title", "Team", "Fact", "Where", "Listed as", "Standing"]
  columns_of(actor.download(only_mine: false), headings).map(it => it.join("|"))
}

// What an auditor puts under Shows. A cell that's copied keeps its protecting mark.
pub type Filling = typed(Text) | copied_from(heading: Text)

// Fills in Shows for the rows that have this text under `heading`.
pub fn filled_in(file: Str, heading: Str, text: Str, filling: Filling) -> Text {
  var rows = csv.rows(file, ','), writer = csv.Writer.for_programs(',')
  header = copy rows[0]
  for edit row in rows {
    if row[position_of(heading, header)] == text {
      row[position_of("Shows", header)] = match filling {
        :typed(shows) => shows
        :copied_from(source) => row[position_of(source, header)]
      }
    }

    writer.write_row(row)
  }

  writer.take_text()
}
