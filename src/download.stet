// The register as a spreadsheet, which an auditor can fill in and import again.
import csv { ColumnFormat }
import time { Date }
import unicode
import server/backend { Now, User }
import ../share/dates
import ./appearances { FactOnPage }
import ./calendar { Calendar }
import ./facts
import ./pages { PageSummary }
import ./rows { Appearance }
import ./schedule { Schedule }
import ./state { State, Viewer }

// :codes stops a spreadsheet from rewriting a cell that has a digit, as it would "0111" or
// "05 May". Those cells have to come back as they went.
table Column   | heading: Str   | format: ColumnFormat {
  address      | "Address"      | :words
  title        | "Title"        | :codes
  team         | "Team"         | :codes
  office       | "Office"       | :codes
  fact         | "Fact"         | :codes
  spot         | "Where"        | :codes
  listed_as    | "Listed as"    | :codes
  confirmed_on | "Confirmed on" | :words
  in_force     | "In force"     | :codes
  standing     | "Standing"     | :words
  shows        | "Shows"        | :words
}

// `found` is none for a page that has no tracked fact.
data Line { page: PageSummary, found: FactOnPage? }

spec fn Line.ids(self) -> (Text, Text?) { (@page.id, @found?.fact.id) }

spec fn Line.is_true_to(self, db: State, today: Date) -> Bool {
  if @found is some(it) { it.is_true_to(db, @page.id, today) }
}

spec fn is_wanted(db: State, viewer_id: Text, only_mine: Bool, page_id: Text) -> Bool {
  db.pages.row(page_id) is not none and (db.edits(viewer_id, page_id) or not only_mine)
}

// A page has a line for each tracked fact on it, or else one with no fact.
spec fn has_line(db: State, page_id: Text, fact_id: Text?) -> Bool {
  match fact_id {
    some(id) => is_tracked_on(db, page_id, id)
    none => every id: Text { not is_tracked_on(db, page_id, id) }
  }
}

spec fn is_tracked_on(db: State, page_id: Text, fact_id: Text) -> Bool {
  db.is_tracked(fact_id) and db.appearance(page_id, fact_id) is not none
}

export query sheet(user: User, db: State, now: Now, only_mine: Bool) -> Text {
  viewer = db.viewer(user)
  lines = lines_of(db, viewer, wanted_page_ids(db, viewer, only_mine), db.calendar.today(now))
  var writer = csv.Writer.for_people(',', Column.all.map(it => it.format))
  writer.write_row(Column.all.map(it => Text(it.heading)))
  for line in lines {
    // A spreadsheet that trims cells as it opens them would run " =1+1", which isn't marked.
    writer.write_row(Column.all.map(it => Text(unicode.trim(line.cell(it, db.calendar)))))
  }

  "\u{feff}{writer.take_text()}"  // Without this mark, Excel wouldn't read it as UTF-8.
}

// Each line that's called for is there once, with what's saved, and no other is.
spec fn are_lines_of(lines: [Line], db: State, page_ids: [Text], today: Date) -> Bool {
  are_right = every it in lines {
    page_ids.has(it.page.id) and has_line(db, it.page.id, it.ids().1) and it.is_true_to(db, today)
  }

  misses_none = every page_id in page_ids {
    every fact_id: Text? {
      if has_line(db, page_id, fact_id) {
        any it in lines { it.ids() == (page_id, fact_id) }
      }
    }
  }

  are_right and misses_none and lines.all_distinct(it => it.ids())
}

fn wanted_page_ids(db: State, viewer: Viewer, only_mine: Bool) -> List<Text> {
  claim result.all_distinct(it => it)
  claim every id: Text { result.has(id) == is_wanted(db, viewer.id, only_mine, id) }

  db.all_pages(viewer)
    .filter((_, page) => not only_mine or db.is_in_team(viewer.id, page.team_id))
    .keys()
}

fn lines_of(db: State, viewer: Viewer, page_ids: [Text], today: Date) -> List<Line> {
  proved require page_ids.all_distinct(it => it)
  claim if succeeds { are_lines_of(result, db, page_ids, today) }

  schedules = db.tracked_schedules(viewer, today)
  var lines = List<Line>()
  for done, page_id in page_ids {
    invariant are_lines_of(lines, db, page_ids[..done], today)

    lines.append(lines_of_page(db, viewer, page_id, schedules))
  }

  lines.sorted_by(it => it.sort_key())
}

fn lines_of_page(
  db: State,
  viewer: Viewer,
  page_id: Text,
  schedules: Map<Text, Schedule>,
) -> List<Line> {
  claim every today: Date {
    if succeeds and db.are_tracked(schedules, today) { are_lines_of(result, db, [page_id], today) }
  }

  page = pages.summary(db, page_id)
  tracked = db.facts_on(viewer, page_id).filter((fact_id, _) => schedules.has(fact_id))
  if tracked.is_empty() { return [Line { page, found: none }] }
  lines = tracked.map((fact_id, saved) => line_for(db, page, fact_id, saved, schedules[fact_id]))
  prove every fact_id, _ in tracked {
    any it in lines { it.ids() == (page_id, some(fact_id)) }
  }

  lines
}

fn line_for(
  db: State,
  page: PageSummary,
  fact_id: Text,
  saved: Appearance,
  schedule: Schedule,
) -> Line {
  claim if succeeds { result.ids() == (page.id, some(fact_id)) }
  claim every today: Date {
    if succeeds
        and db.appearance(page.id, fact_id) == saved
        and db.saved_schedule(fact_id, today) == schedule {
      result.is_true_to(db, today)
    }
  }

  fact = facts.summary(db, fact_id, schedule)
  Line {
    page,
    found: FactOnPage { fact, appearance: appearances.listed(db, page.id, saved, schedule) },
  }
}

fn Line.sort_key(self) -> (Text, Text, Text) {
  fact = @found?.fact.name else ""
  (unicode.name_key(@page.team), unicode.name_key(@page.title), unicode.name_key(fact))
}

fn Line.cell(self, column: Column, calendar: Calendar) -> Text {
  match (column, @found) {
    (:address, _) => @page.address
    (:title, _) => @page.title
    (:team, _) => @page.team
    (:shows, _) | (_, none) => ""
    (:office, some(it)) => it.fact.office
    (:fact, some(it)) => it.fact.name
    (:spot, some(it)) => it.appearance.spot
    (:listed_as, some(it)) => it.appearance.shown
    (:confirmed_on, some(it)) => dates.written(calendar.day_of(it.appearance.confirmed_at))
    (:in_force, some(it)) => it.fact.in_force.value
    (:standing, some(it)) => it.appearance.standing.label
  }
}
