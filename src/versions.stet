// A fact's official values: entering one, withdrawing one, and their history.
import calls { Seen }
import time { Date }
import server/backend { Now, Tx, User }
import ../share/dates
import ./account
import ./facts { DatedValue, FactSummary }
import ./rows { Note }
import ./schedule { Phase, Schedule }
import ./state { State }

pub data ListedVersion {
  key id: Text,
  dated: DatedValue,
  phase: Phase,
  entered_by: Text,
  entered_at: Moment,
}

// Gives the latest start first.
export query history(user: User, db: State, now: Now, id: Text) -> List<ListedVersion> {
  viewer = db.viewer(user)
  schedule = db.schedule(viewer, id, db.calendar.today(now))
  var listed = List<ListedVersion>()
  for at, version_id in db.version_ids(viewer, id) {
    version = schedule.versions[at]
    listed.push(ListedVersion {
      id: version_id,
      dated: facts.dated(version),
      phase: schedule.phase(at),
      entered_by: account.name_of(db, version.entered_by),
      entered_at: version.entered_at,
    })
  }

  listed.sorted_by(it => it.dated.starts).reversed()
}

pub data NewValue { value: Text, starts: Date, note: Note = "" }

export mutation enter(edit db: State, edit tx: Tx, seen: Seen<FactSummary>, new: NewValue) {
  claim if succeeds {
    facts.is_entered(old db, db, tx, seen.value.id, new.value, new.starts, new.note)
  }

  (id, fact) = (seen.value.id, facts.to_decide_on(db, tx, seen))
  if fact.is_retired {
    fail calls.invalid("This fact is retired. Bring it back first.")
  }

  value = facts.read_value(fact.kind, new.value)
  check_fits(db.schedule(db.author(tx), id, db.calendar.today(tx.now)), value, new.starts)
  db.add_version(edit tx, id, value, new.starts, new.note)
}

fn check_fits(schedule: Schedule, value: Str, starts: Date) {
  if starts < schedule.today {
    today = dates.written(schedule.today)
    fail calls.invalid("That date has passed. Choose {today} or later.", field: "starts")
  }

  if schedule.upcoming().first_where(it => it.starts == starts) is some(other) {
    fail calls.invalid("{other.value} already starts that day. Withdraw it first.", field: "starts")
  }

  on_that_day = Schedule { ..schedule, today: starts }
  if on_that_day.in_force().value == value {
    fail calls.invalid("That's already the value for that day.", field: "value")
  }
}

// A value is never edited, so its id is enough to say what the person saw.
export mutation withdraw(edit db: State, edit tx: Tx, id: Text, version_id: Text) {
  // Asking twice is harmless, even after the day that the value would have started.
  claim succeeds
    == ((old db).keeps(tx.user_id, id)
      and (old db).version(id, version_id) is some(saved)
      and (saved.is_withdrawn or saved.starts > db.calendar.today(tx.now)))
  claim if succeeds { db.version(id, version_id)?.is_withdrawn == true }

  version = db.version_to_change(db.author(tx), id, version_id)
  if version.is_withdrawn { return }
  if version.starts <= db.calendar.today(tx.now) {
    fail calls.invalid("That value has already come into force. Enter a new one to replace it.")
  }

  db.withdraw_version(id, version_id)
}
