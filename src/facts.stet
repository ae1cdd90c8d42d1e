// The facts that offices keep. versions.stet has their values.
import calls { Edit, Seen }
import time { Date }
import server/backend { Now, Tx, User }
import ../share/values { Kind, Value }
import ./rows { Fact, Name, Note, Version }
import ./schedule { Schedule }
import ./state { State }

pub data DatedValue { value: Text, starts: Date, note: Text }

// A fact as it stands today.
pub data FactSummary {
  key id: Text,
  name: Text,
  kind: Kind,
  office: Text,
  guidance: Text,
  is_retired: Bool,
  in_force: DatedValue,
  upcoming: List<DatedValue>,
}

pub fn summary(db: State, id: Str, schedule: Schedule) -> FactSummary {
  claim if succeeds {
    result.id == id and schedule.has_in_force(result.in_force.value)
  }

  fact = db.fact(id)
  FactSummary {
    id,
    name: fact.name,
    kind: fact.kind,
    office: db.team(fact.office_id).name,
    guidance: fact.note,
    is_retired: fact.is_retired,
    in_force: dated(schedule.in_force()),
    upcoming: schedule.upcoming().map(it => dated(it)),
  }
}

pub fn dated(version: Version) -> DatedValue {
  DatedValue { value: version.value, starts: version.starts, note: version.note }
}

pub fn read_value(kind: Kind, typed: Str) -> Value {
  kind.parse(typed) else fail calls.invalid(kind.problem, field: "value")
}

// What the caller sent has been saved as an official value in their name, once it's been tidied.
pub spec fn is_entered(
  before: State,
  after: State,
  tx: Tx,
  id: Text,
  sent: Text,
  starts: Date,
  note: Note,
) -> Bool {
  fact = after.facts.row(id) else return false
  value = fact.kind.parse(sent) else return false
  version = Version { value, starts, note, entered_by: tx.user_id, entered_at: tx.now }
  after.has_entered(before, id, version)
}

// What its office can edit. Choosing another office hands the fact over.
pub data FactDetails { name: Name, note: Note, office_id: Text }

fn details_of(fact: Fact) -> FactDetails {
  FactDetails { name: fact.name, note: fact.note, office_id: fact.office_id }
}

pub data OpenFact { fact: FactSummary, details: FactDetails, may_change: Bool }

export query one(user: User, db: State, now: Now, id: Text) -> OpenFact {
  claim if succeeds {
    db.has_in_force(id, result.fact.in_force.value, db.calendar.today(now))
  }

  viewer = db.viewer(user)
  fact = db.fact(id)
  OpenFact {
    fact: summary(db, id, db.schedule(viewer, id, db.calendar.today(now))),
    details: details_of(fact),
    may_change: db.is_in_team(viewer.id, fact.office_id),
  }
}

pub data NewFact { name: Name, kind: Kind, office_id: Text, value: Text, note: Note = "" }

export mutation add(edit db: State, edit tx: Tx, new: NewFact) -> Text {
  claim if succeeds {
    db.facts.row(result)
      == Fact { office_id: new.office_id, name: new.name, kind: new.kind, note: new.note }
  }

  claim if succeeds {
    is_entered(old db, db, tx, result, new.value, db.calendar.today(tx.now), "")
  }

  NewFact { name, kind, office_id, value, note } = new
  db.check_in_team(db.author(tx), office_id)
  id = tx.new_id()
  fact = Fact { office_id, name, kind, note }
  check_fits(db, id, fact)
  db.facts.insert(id, fact)
  today = db.calendar.today(tx.now)
  db.add_version(edit tx, id, read_value(kind, value), today, "")
  id
}

export mutation update(
  edit db: State,
  edit tx: Tx,
  id: Text,
  change: Edit<FactDetails>,
) -> FactDetails {
  fact = db.fact_to_change(db.author(tx), id)
  details = change.over(details_of(fact))
  edited = Fact { ..fact, name: details.name, note: details.note, office_id: details.office_id }
  check_fits(db, id, edited)
  db.facts.put(id, edited)
  details
}

fn check_fits(db: State, id: Str, fact: Fact) {
  office = db.team(fact.office_id)
  if office.kind is not :office { fail calls.forbidden("Only an office can keep a fact.") }
  if db.facts.has_conflict(id, fact) {
    fail calls.invalid("{office.name} already has a fact with that name.", field: "name")
  }
}

export mutation set_retired(
  edit db: State,
  edit tx: Tx,
  seen: Seen<FactSummary>,
  is_retired: Bool,
) {
  fact = to_decide_on(db, tx, seen)
  db.facts.put(seen.value.id, Fact { ..fact, is_retired })
  if fact.is_retired and not is_retired {
    db.note_brought_back(seen.value.id, db.calendar.today(tx.now))
  }
}

// Returns the fact if it's the caller's to change, and no colleague has changed it behind them.
pub fn to_decide_on(db: State, tx: Tx, seen: Seen<FactSummary>) -> Fact {
  (author, id) = (db.author(tx), seen.value.id)
  fact = db.fact_to_change(author, id)
  seen.check_unchanged(summary(db, id, db.schedule(author, id, db.calendar.today(tx.now))))
  fact
}
