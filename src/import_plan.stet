// Works out what each row of a sheet would do to the register, or why it can't. This saves nothing.
import calls
import time { Date }
import unicode
import ../share/import_labels { Label }
import ../share/values { Kind, Value }
import ./addresses
import ./pages
import ./rows { Address, Name, Note }
import ./schedule { Schedule, Standing }
import ./sheet { Row }
import ./state { State, Viewer }

pub data NewPage { title: Name, address: Address, team_id: Text }

pub type Place = registered(id: Text, team_id: Text) | unregistered(NewPage)

pub fn Place.team_id(self) -> Text {
  match self {
    :registered(_, team_id) => team_id
    :unregistered(details) => details.team_id
  }
}

// What saving one row does. It leaves out whatever may change after the preview without stopping
// the save, such as a name or the official value. An empty `spot` keeps the old one.
pub data Entry { number: Int, label: Label, place: Place, fact_id: Text, value: Value, spot: Note }

pub type Verdict = accepted(entry: Entry, standing: Standing) | refused(reason: Text)

// `cells` has the register's own words in place of the sheet's, as far as those could be found.
pub data PlannedRow { cells: Row, verdict: Verdict }

pub fn PlannedRow.entry(self) -> Entry? {
  if @verdict is :accepted(entry, _) { entry } else { none }
}

// It has the row's own Shows and Where, for a fact that isn't retired, on a page of the editor's.
// "ok" never puts a value on display that's only waiting, was withdrawn or wasn't the office's,
// and never vouches for another than the one under its In force.
pub spec fn Entry.is_allowed(self, db: State, editor_id: Text, today: Date, row: Row) -> Bool {
  has_value = if row.says_ok {
    db.saved_schedule(@fact_id, today)?.true_standing(@value) is some(:current | :outdated)
      and (row.in_force.is_empty() or db.facts.row(@fact_id)?.kind.parse(row.in_force) == @value)
  } else {
    db.facts.row(@fact_id)?.kind.parse(row.shows) == @value
  }

  (@number, @spot) == (row.number, row.spot)
    and db.is_tracked(@fact_id)
    and has_value
    and match @place {
      :registered(id, _) => db.edits(editor_id, id)
      :unregistered(page) => db.is_member(editor_id, page.team_id)
    }
}

// With no In force, "ok" is today's value, or the previewed one if that's since been replaced.
spec fn Entry.is_meant_by_bare_ok(self, db: State, today: Date, previewed: Text) -> Bool {
  schedule = db.saved_schedule(@fact_id, today) else return false
  match db.facts.row(@fact_id)?.kind.parse(previewed) {
    some(value) if schedule.true_standing(value) is :outdated => @value == value
    else => schedule.has_in_force(@value)
  }
}

// If it's accepted, it's shown with the value and the note that it would save, and today's
// standing.
spec fn PlannedRow.is_true_to(self, db: State, editor_id: Text, today: Date, row: Row) -> Bool {
  :accepted(entry, standing) = @verdict else return true
  is_listed = entry.place is :registered(id, _) and db.appearance(id, entry.fact_id) is not none
  is_bare_ok = row.says_ok and row.in_force.is_empty()
  entry.is_allowed(db, editor_id, today, row)
    and (not is_bare_ok or entry.is_meant_by_bare_ok(db, today, row.previewed_as))
    and @cells.says_ok == row.says_ok
    and (@cells.number, @cells.shows, @cells.spot) == (entry.number, entry.value, entry.spot)
    and db.saved_schedule(entry.fact_id, today)?.true_standing(entry.value) == standing
    and (entry.label is :confirmation) == is_listed
}

pub fn plan(db: State, editor: Viewer, today: Date, rows: [Row]) -> List<PlannedRow> {
  claim if succeeds {
    result.size == rows.size
      and every at, it in result { it.is_true_to(db, editor.id, today, rows[at]) }
  }

  var planner = Planner(db, editor, today)
  var planned = List<PlannedRow>()
  for row in rows {
    invariant db.are_tracked(planner.schedules, today) and planner.has_own_teams(db, editor.id)

    var cells = copy row
    verdict = planner.accept(db, editor, row, edit cells) catch e { Verdict.refused(e.message) }
    planned.push(PlannedRow { cells, verdict })
  }

  planned
}

// `details` is none if that row's title or team was refused.
data FirstRow { number: Int, details: NewPage? = none }

data Planner {
  schedules: Map<Text, Schedule>,
  fact_ids: Map<Text, List<Text>>,               // By name. Some may be retired.
  first_rows: Map<Text, FirstRow> = Map(),       // Of unregistered pages, by their address's key.
  row_numbers: Map<(Place, Text), Int> = Map(),  // By page and fact.
}

spec fn Planner.has_own_teams(self, db: State, editor_id: Text) -> Bool {
  every _, first in @first_rows {
    if first.details is some(page) { db.is_member(editor_id, page.team_id) }
  }
}

fn Planner.new(db: State, editor: Viewer, today: Date) -> Planner {
  var fact_ids = Map<Text, List<Text>>()
  for id in db.fact_ids(editor) {
    fact_ids.get_or_insert(unicode.name_key(db.fact(id).name), []).push(id)
  }

  Planner { schedules: db.tracked_schedules(editor, today), fact_ids }
}

// Fails with the row's problem, if it has one.
fn Planner.accept(edit self, db: State, editor: Viewer, row: Row, edit cells: Row) -> Verdict {
  claim @schedules == old @schedules
  claim if (old self).has_own_teams(db, editor.id) { @has_own_teams(db, editor.id) }
  claim every today: Date {
    if succeeds
        and db.are_tracked(old @schedules, today)
        and (old self).has_own_teams(db, editor.id)
        and old cells == row {
      PlannedRow { cells, verdict: result }.is_true_to(db, editor.id, today, row)
    }
  }

  if row.overflows {
    fail calls.invalid(
      "This has more cells than there are columns. Put quotes around a cell that has a comma or a semicolon."
    )
  }

  (place, is_new_page) = @find_place(db, editor, row, edit cells)
  fact_id = @find_fact(db, row)
  fact = db.fact(fact_id)
  (cells.fact, cells.office) = (fact.name, db.team(fact.office_id).name)
  if @row_numbers.get((place, fact_id)) is some(earlier) {
    fail calls.invalid("Row {earlier} already has this page and fact.")
  }

  @row_numbers[(place, fact_id)] = row.number
  schedule = @schedules[fact_id]
  value = if row.says_ok {
    meant_by_ok(fact.kind, schedule, row)
  } else {
    read_value(fact.kind, row.shows)
  }

  cells.shows = value
  spot = Note.of(row.spot) else fail calls.invalid("Keep Where to 500 characters.")
  label: Label = match place {
    :registered(id, _) if db.facts_on(editor, id).has(fact_id) => :confirmation
    :unregistered(_) if is_new_page => :new_page
    else => :new_on_page
  }

  entry = Entry { number: row.number, label, place, fact_id, value, spot }
  :accepted(entry, schedule.standing(value))
}

// ## The page

// Also says whether this is the row that registers it.
fn Planner.find_place(
  edit self,
  db: State,
  editor: Viewer,
  row: Row,
  edit cells: Row,
) -> (Place, Bool) {
  address = pages.read_address(row.address)
  if registered_id(db, address) is some(id) {
    page = pages.summary(db, id)
    (cells.title, cells.address, cells.team) = (page.title, page.address, page.team)
    if not db.is_in_team(editor.id, page.team_id) {
      fail calls.invalid("This page is {page.team}'s, so only they can say what it shows.")
    }

    return (:registered(id, page.team_id), false)
  }

  key = addresses.key(address)
  is_first = not @first_rows.has(key)
  edit first = @first_rows.get_or_insert(key, FirstRow { number: row.number })
  if is_first { first.details = new_page(db, editor, row, address) }
  details = first.details
    else fail calls.invalid("This page can't be registered until row {first.number} is corrected.")

  (cells.title, cells.address) = (details.title, details.address)
  cells.team = db.team(details.team_id).name
  (:unregistered(details), is_first)
}

// An earlier release may have let one page in twice, and then only its spelling tells them apart.
fn registered_id(db: State, address: Str) -> Text? {
  var ids = db.pages.all_with_key(it => it.address, addresses.key(address)).keys()
  if ids.size <= 1 { return ids.pop() }
  [id] = ids.filter(it => db.pages.get(it)?.address == address) else fail calls.invalid(
    "Several registered pages have this address. Write it as a download does."
  )

  id
}

fn new_page(db: State, editor: Viewer, row: Row, address: Address) -> NewPage {
  claim if succeeds { db.is_member(editor.id, result.team_id) }

  title =
    Name.of(row.title) else fail calls.invalid("A new page needs a Title, of up to 120 characters.")

  named = db.teams_of(editor).filter((_, team) => matches(row.team, team.name))
  if named.is_empty() { fail calls.invalid("You aren't in a team with that name.") }
  [team_id] = named.keys() else {
    names = listed(named.map((_, team) => Text(team.name)))
    fail calls.invalid("You're in {names}, so a new page needs a Team.")
  }

  NewPage { title, address, team_id }
}

// ## The fact and its value

fn Planner.find_fact(self, db: State, row: Row) -> Text {
  with_name = @fact_ids.get(unicode.name_key(row.fact))
    else fail calls.invalid("There's no fact with that name.")

  named = with_name.filter(id => matches(row.office, office_of(db, id)))
  if named.is_empty() {
    fail calls.invalid("That office has no fact with that name.")
  }

  tracked = named.filter(id => @schedules.has(id))
  if tracked.is_empty() { fail calls.invalid("Its office has retired that fact.") }
  [id] = tracked else {
    offices = listed(tracked.map(it => office_of(db, it)))
    fail calls.invalid("{offices} each have a fact with that name, so this needs an Office.")
  }

  id
}

fn office_of(db: State, fact_id: Str) -> Text { db.team(db.fact(fact_id).office_id).name }

// If the office has replaced the value that the editor saw, "ok" doesn't vouch for the new one.
fn meant_by_ok(kind: Kind, schedule: Schedule, row: Row) -> Value {
  seen = if row.in_force.is_empty() { row.previewed_as } else { row.in_force }
  if kind.parse(seen) is some(value) and schedule.standing(value) is :current | :outdated {
    return value
  }

  if not row.in_force.is_empty() {
    fail calls.invalid(
      "In force isn't a value that this fact has had. Write out what the page shows, in place of “ok”."
    )
  }

  schedule.in_force().value
}

fn read_value(kind: Kind, shows: Str) -> Value {
  if kind.parse(shows) is some(value) and (kind is not :date or is_plain_date(shows)) {
    return value
  }

  if kind is :date {
    fail calls.invalid("That isn't a date like 15 January 2027 or 2027-01-15.")
  }

  fail calls.invalid(kind.problem)
}

// A form has a date field, but a sheet may have "15 January 27", which would be read as AD 27.
fn is_plain_date(shows: Str) -> Bool {
  [day, _, year] = values.tidy(shows).split(' ').map(it => Text(it)) else return true
  day.size <= 2 and year.size == 4 and "{day}{year}".bytes.all(it => it.is_digit())
}

// ## Names

// An empty cell matches any name.
fn matches(cell: Str, name: Str) -> Bool {
  cell.is_empty() or unicode.name_key(cell) == unicode.name_key(name)
}

fn listed(names: [Text]) -> Text {
  sorted = names.sorted()
  "{sorted[..sorted.size - 1].join(", ")} and {sorted[sorted.size - 1]}"
}
