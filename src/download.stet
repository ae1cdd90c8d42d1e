// The register as a spreadsheet, which an auditor can fill in and import again.
import csv { ColumnFormat }
import time { Date }
import unicode
import server/backend { Now, User }
import ../share/dates
import ./appearances { FactOnPage }
import ./calendar { Calendar }
import ./facts
import ./pages { PageSummary }
import ./schedule { Schedule, Standing }
import ./state { State, Viewer }

// :codes stops a spreadsheet from rewriting a cell that has a digit, as it would "0111" or
// "05 May". Those cells have to come back as they went.
table Column   | heading: Str   | format: ColumnFormat {
  address      | "Address"      | :words
  title        | "Title"        | :codes
  team         | "Team"         | :codes
  office       | "Office"       | :codes
  fact         | "Fact"         | :codes
  spot         | "Where"        | :codes
  listed_as    | "Listed as"    | :codes
  confirmed_on | "Confirmed on" | :words
  in_force     | "In force"     | :codes
  standing     | "Standing"     | :words
  shows        | "Shows"        | :words
}

// `found` is none for a page that has no tracked fact.
data Line { page: PageSummary, found: FactOnPage? }

export query sheet(user: User, db: State, now: Now, only_mine: Bool) -> Text {
  var writer = csv.Writer.for_people(',', Column.all.map(it => it.format))
  writer.write_row(Column.all.map(it => Text(it.heading)))
  for line in lines(db, db.viewer(user), only_mine, db.calendar.today(now)) {
    // A spreadsheet that trims cells as it opens them would run " =1+1", which isn't marked.
    writer.write_row(Column.all.map(it => Text(unicode.trim(line.cell(it, db.calendar)))))
  }

  "\u{feff}{writer.take_text()}"  // Without this mark, Excel wouldn't read it as UTF-8.
}

fn lines(db: State, viewer: Viewer, only_mine: Bool, today: Date) -> List<Line> {
  schedules = db.tracked_schedules(viewer, today)
  var all = List<Line>()
  for page_id, page in db.all_pages(viewer) {
    if only_mine and not db.is_in_team(viewer.id, page.team_id) { continue }
    all.append(lines_of_page(db, viewer, page_id, schedules))
  }

  all.sorted_by(it => it.sort_key())
}

fn lines_of_page(
  db: State,
  viewer: Viewer,
  page_id: Str,
  schedules: Map<Text, Schedule>,
) -> List<Line> {
  page = pages.summary(db, page_id)
  var all = List<Line>()
  for fact_id, saved in db.facts_on(viewer, page_id) {
    schedule = schedules.get(fact_id) else continue
    fact = facts.summary(db, fact_id, schedule)
    appearance = appearances.listed(db, page_id, saved, schedule)
    all.push(Line { page, found: FactOnPage { fact, appearance } })
  }

  if all.is_empty() { all.push(Line { page, found: none }) }
  all
}

fn Line.sort_key(self) -> (Text, Text, Text) {
  fact = @found?.fact.name else ""
  (unicode.name_key(@page.team), unicode.name_key(@page.title), unicode.name_key(fact))
}

fn Line.cell(self, column: Column, calendar: Calendar) -> Text {
  match (column, @found) {
    (:address, _) => @page.address
    (:title, _) => @page.title
    (:team, _) => @page.team
    (:shows, _) | (_, none) => ""
    (:office, some(it)) => it.fact.office
    (:fact, some(it)) => it.fact.name
    (:spot, some(it)) => it.appearance.spot
    (:listed_as, some(it)) => it.appearance.shown
    (:confirmed_on, some(it)) => dates.written(calendar.day_of(it.appearance.confirmed_at))
    (:in_force, some(it)) => it.fact.in_force.value
    (:standing, some(it)) => standing_label(it.appearance.standing)
  }
}

table standing_label(standing: Standing) -> Str {
  :current    => "Current"
  :outdated   => "Out of date"
  :early      => "Too early"
  :unofficial => "Not official"
}
