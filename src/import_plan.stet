// Works out what each row of a sheet would do to the register, or why it can't. This saves nothing.
import calls
import time { Date }
import unicode
import ../share/import_labels { Label }
import ../share/standing { Standing }
import ../share/values { Kind, Value }
import ./addresses
import ./pages
import ./rows { Address, Name, Note }
import ./schedule { Schedule }
import ./sheet { Row }
import ./state { State, Viewer }

pub data NewPage { title: Name, address: Address, team_id: Text }

pub type Place = registered(id: Text, team_id: Text) | unregistered(NewPage)

pub fn Place.team_id(self) -> Text {
  match self {
    :registered(_, team_id) => team_id
    :unregistered(details) => details.team_id
  }
}

// What saving one row does. It leaves out whatever may change after the preview without stopping
// the save, such as a name or the official value. An empty `spot` keeps the old one.
pub data Entry { number: Int, label: Label, place: Place, fact_id: Text, value: Value, spot: Note }

pub type Verdict = accepted(entry: Entry, standing: Standing) | refused(reason: Text)

// What the preview shows of a row. It has the register's own words in place of the sheet's, as far
// as the row could be followed.
pub data Cells {
  number: Int,
  address: Text,
  fact: Text,
  shows: Text,
  title: Text = "",
  team: Text = "",
  office: Text = "",
  spot: Text = "",
  says_ok: Bool = false,
}

fn Cells.new(row: Row) -> Cells {
  Row { number, address, fact, shows, title, team, office, spot, .. } = row
  says_ok = row.meaning is not :as_written
  Cells { number, address, fact, shows, title, team, office, spot, says_ok }
}

pub data PlannedRow { cells: Cells, verdict: Verdict }

pub fn PlannedRow.entry(self) -> Entry? {
  if @verdict is :accepted(entry, _) { entry } else { none }
}

// ## What a plan has to come to

// It has the row's own Shows and Where, for a fact that isn't retired, on a page of the editor's.
// "ok" never puts a value on display that's only waiting, was withdrawn or wasn't the office's,
// and never vouches for another than the one under its In force.
pub spec fn Entry.is_allowed(self, db: State, editor_id: Text, today: Date, row: Row) -> Bool {
  kind = db.facts.row(@fact_id)?.kind
  has_been_in_force =
    db.saved_schedule(@fact_id, today)?.true_standing(@value) is some(:current | :outdated)
  has_value = match row.meaning {
    :as_written => kind?.parse(row.shows) == @value
    :ok_beside(in_force) => has_been_in_force and kind?.parse(in_force) == @value
    :bare_ok => has_been_in_force
  }

  (@number, @spot) == (row.number, row.spot)
    and db.is_tracked(@fact_id)
    and has_value
    and match @place {
      :registered(id, _) => db.edits(editor_id, id)
      :unregistered(page) => db.is_member(editor_id, page.team_id)
    }
}

// With no In force, "ok" is today's value, or the previewed one if that's since been replaced.
spec fn Entry.is_meant_by_bare_ok(self, db: State, today: Date, previewed: Text?) -> Bool {
  schedule = db.saved_schedule(@fact_id, today) else return false
  seen = previewed else return schedule.has_in_force(@value)
  match db.facts.row(@fact_id)?.kind.parse(seen) {
    some(value) if schedule.true_standing(value) is :outdated => @value == value
    else => schedule.has_in_force(@value)
  }
}

// If it's accepted, it's shown with the value and the note that it would save, and today's
// standing.
spec fn PlannedRow.is_true_to(
  self,
  db: State,
  editor_id: Text,
  today: Date,
  row: Row,
  previewed: Text?,
) -> Bool {
  :accepted(entry, standing) = @verdict else return true
  is_listed = entry.place is :registered(id, _) and db.appearance(id, entry.fact_id) is not none
  entry.is_allowed(db, editor_id, today, row)
    and (row.meaning is not :bare_ok or entry.is_meant_by_bare_ok(db, today, previewed))
    and @cells.says_ok == (row.meaning is not :as_written)
    and (@cells.number, @cells.shows, @cells.spot) == (entry.number, entry.value, entry.spot)
    and db.saved_schedule(entry.fact_id, today)?.true_standing(entry.value) == standing
    and (entry.label is :confirmation) == is_listed
}

// ## Planning

// When a sheet is being saved, `previewed` has the value that each row was shown with, by number.
pub fn plan(
  db: State,
  editor: Viewer,
  today: Date,
  rows: [Row],
  previewed: Map<Int, Text> = Map(),
) -> List<PlannedRow> {
  claim if succeeds {
    result.size == rows.size and every at, it in result {
      it.is_true_to(db, editor.id, today, rows[at], previewed.get(rows[at].number))
    }
  }

  var planner = Planner(db, editor, today)
  var planned = List<PlannedRow>()
  for row in rows {
    invariant db.are_tracked(planner.schedules, today) and planner.has_own_teams(db, editor.id)

    planned.push(planner.plan_row(db, editor, row, previewed.get(row.number)))
  }

  planned
}

// `details` is none if that row's title or team was refused.
data FirstRow { number: Int, details: NewPage? = none }

data Planner {
  schedules: Map<Text, Schedule>,
  fact_ids: Map<Text, List<Text>>,               // By name. Some may be retired.
  first_rows: Map<Text, FirstRow> = Map(),       // Of unregistered pages, by their address's key.
  row_numbers: Map<(Place, Text), Int> = Map(),  // By page and fact.
}

spec fn Planner.has_own_teams(self, db: State, editor_id: Text) -> Bool {
  every _, first in @first_rows {
    if first.details is some(page) { db.is_member(editor_id, page.team_id) }
  }
}

fn Planner.new(db: State, editor: Viewer, today: Date) -> Planner {
  var fact_ids = Map<Text, List<Text>>()
  for id in db.fact_ids(editor) {
    fact_ids.get_or_insert(unicode.name_key(db.fact(id).name), []).push(id)
  }

  Planner { schedules: db.tracked_schedules(editor, today), fact_ids }
}

// The first step that fails gives the row its problem, and the cells stay as they were by then.
fn Planner.plan_row(
  edit self,
  db: State,
  editor: Viewer,
  row: Row,
  previewed: Text?,
) -> PlannedRow {
  claim @schedules == old @schedules
  claim if (old self).has_own_teams(db, editor.id) { @has_own_teams(db, editor.id) }
  claim every today: Date {
    if db.are_tracked(old @schedules, today) and (old self).has_own_teams(db, editor.id) {
      result.is_true_to(db, editor.id, today, row, previewed)
    }
  }

  var cells = Cells(row)
  verdict = {
    check_no_overflow(row)
    page = @find_page(db, editor, row)
    (cells.title, cells.address, cells.team) = (page.title, page.address, page.team)
    check_is_own(db, editor, page)

    fact_id = @find_fact(db, row)
    fact = db.fact(fact_id)
    (cells.fact, cells.office) = (fact.name, db.team(fact.office_id).name)
    @reserve(page.place, fact_id, row.number)

    schedule = @schedules[fact_id]
    value = value_of(row, fact.kind, schedule, previewed)
    cells.shows = value

    spot = Note.of(row.spot) else fail calls.invalid("Keep Where to 500 characters.")
    label = label_for(db, editor, page, fact_id)
    entry = Entry { number: row.number, label, place: page.place, fact_id, value, spot }
    Verdict.accepted(entry, schedule.standing(value))
  } catch e {
    Verdict.refused(e.message)
  }

  PlannedRow { cells, verdict }
}

fn check_no_overflow(row: Row) {
  if row.overflows {
    fail calls.invalid(
      "This has more cells than there are columns. Put quotes around a cell that has a comma or a semicolon."
    )
  }
}

// Only the first row for a page and a fact may have them.
fn Planner.reserve(edit self, place: Place, fact_id: Text, number: Int) {
  if @row_numbers.get((place, fact_id)) is some(earlier) {
    fail calls.invalid("Row {earlier} already has this page and fact.")
  }

  @row_numbers[(place, fact_id)] = number
}

fn label_for(db: State, editor: Viewer, page: FoundPage, fact_id: Str) -> Label {
  match page.place {
    :registered(id, _) if db.facts_on(editor, id).has(fact_id) => :confirmation
    :unregistered(_) if page.is_new => :new_page
    else => :new_on_page
  }
}

// ## The page

// `is_new` is only true for the row that registers it.
data FoundPage { place: Place, title: Text, address: Text, team: Text, is_new: Bool = false }

fn Planner.find_page(edit self, db: State, editor: Viewer, row: Row) -> FoundPage {
  address = pages.read_address(row.address)
  if registered_id(db, address) is some(id) {
    page = pages.summary(db, id)
    place = Place.registered(id, page.team_id)
    return FoundPage { place, title: page.title, address: page.address, team: page.team }
  }

  key = addresses.key(address)
  is_new = not @first_rows.has(key)
  edit first = @first_rows.get_or_insert(key, FirstRow { number: row.number })
  if is_new { first.details = new_page(db, editor, row, address) }
  page = first.details
    else fail calls.invalid("This page can't be registered until row {first.number} is corrected.")

  team = db.team(page.team_id).name
  FoundPage { place: :unregistered(page), title: page.title, address: page.address, team, is_new }
}

// A new page can only be given one of the editor's teams.
fn check_is_own(db: State, editor: Viewer, page: FoundPage) {
  if page.place is :registered(_, team_id) and not db.is_in_team(editor.id, team_id) {
    fail calls.invalid("This page is {page.team}'s, so only they can say what it shows.")
  }
}

// An earlier release may have let one page in twice, and then only its spelling tells them apart.
fn registered_id(db: State, address: Str) -> Text? {
  var ids = db.pages.all_with_key(it => it.address, addresses.key(address)).keys()
  if ids.size <= 1 { return ids.pop() }
  [id] = ids.filter(it => db.pages.get(it)?.address == address) else fail calls.invalid(
    "Several registered pages have this address. Write it as a download does."
  )

  id
}

fn new_page(db: State, editor: Viewer, row: Row, address: Address) -> NewPage {
  claim if succeeds { db.is_member(editor.id, result.team_id) }

  title =
    Name.of(row.title) else fail calls.invalid("A new page needs a Title, of up to 120 characters.")

  named = db.teams_of(editor).filter((_, team) => matches(row.team, team.name))
  if named.is_empty() { fail calls.invalid("You aren't in a team with that name.") }
  [team_id] = named.keys() else {
    names = listed(named.map((_, team) => Text(team.name)))
    fail calls.invalid("You're in {names}, so a new page needs a Team.")
  }

  NewPage { title, address, team_id }
}

// ## The fact and its value

fn Planner.find_fact(self, db: State, row: Row) -> Text {
  with_name = @fact_ids.get(unicode.name_key(row.fact))
    else fail calls.invalid("There's no fact with that name.")

  named = with_name.filter(id => matches(row.office, office_of(db, id)))
  if named.is_empty() {
    fail calls.invalid("That office has no fact with that name.")
  }

  tracked = named.filter(id => @schedules.has(id))
  if tracked.is_empty() { fail calls.invalid("Its office has retired that fact.") }
  [id] = tracked else {
    offices = listed(tracked.map(it => office_of(db, it)))
    fail calls.invalid("{offices} each have a fact with that name, so this needs an Office.")
  }

  id
}

fn office_of(db: State, fact_id: Str) -> Text { db.team(db.fact(fact_id).office_id).name }

// If the office has replaced the value that the editor saw, "ok" doesn't vouch for the new one.
fn value_of(row: Row, kind: Kind, schedule: Schedule, previewed: Text?) -> Value {
  match row.meaning {
    :as_written => read_value(kind, row.shows)
    :ok_beside(in_force) => official_value(kind, schedule, in_force) else fail calls.invalid(
      "In force isn't a value that this fact has had. Write out what the page shows, in place of “ok”."
    )
    :bare_ok if previewed is some(seen) and official_value(kind, schedule, seen) is some(value) =>
      value
    :bare_ok => schedule.in_force().value
  }
}

// This is none unless it's in force, or once was.
fn official_value(kind: Kind, schedule: Schedule, text: Str) -> Value? {
  value = try kind.parse(text)
  if schedule.standing(value) is :current | :outdated { value } else { none }
}

fn read_value(kind: Kind, shows: Str) -> Value {
  if kind.parse(shows) is some(value) and (kind is not :date or is_plain_date(shows)) {
    return value
  }

  if kind is :date {
    fail calls.invalid("That isn't a date like 15 January 2027 or 2027-01-15.")
  }

  fail calls.invalid(kind.problem)
}

// A form has a date field, but a sheet may have "15 January 27", which would be read as AD 27.
fn is_plain_date(shows: Str) -> Bool {
  [day, _, year] = values.tidy(shows).split(' ').map(it => Text(it)) else return true
  day.size <= 2 and year.size == 4 and "{day}{year}".bytes.all(it => it.is_digit())
}

// ## Names

// An empty cell matches any name.
fn matches(cell: Str, name: Str) -> Bool {
  cell.is_empty() or unicode.name_key(cell) == unicode.name_key(name)
}

fn listed(names: [Text]) -> Text {
  sorted = names.sorted()
  "{sorted[..sorted.size - 1].join(", ")} and {sorted[sorted.size - 1]}"
}
