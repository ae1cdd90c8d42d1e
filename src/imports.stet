// Bringing an audit in from a spreadsheet.
import calls
import time { Date }
import server/backend { Now, Tx, User }
import ./import_plan { Entry, PlannedRow }
import ./import_save
import ./sheet { Row }
import ./state { State }

// The rows that have problems come first.
pub data Preview { rows: List<PlannedRow>, skipped: Int }

export query preview(user: User, db: State, now: Now, text: Text) -> Preview {
  editor = db.viewer(user)
  db.check_in_any_team(editor)
  read = sheet.read(text)
  planned = import_plan.plan(db, editor, db.calendar.today(now), read.rows)
  Preview { rows: planned.sorted_by(it => it.verdict is :accepted(_, _)), skipped: read.skipped }
}

pub data Outcome { pages_registered: Int, values_recorded: Int, to_change_now: Int }

// `previewed` is what the editor was shown. The sheet is planned again, and has to come to the
// same.
export mutation save(edit db: State, edit tx: Tx, text: Text, previewed: List<Entry>) -> Outcome {
  claim if succeeds { import_save.is_saved_exactly(old db, db, tx, previewed) }
  claim if succeeds {
    are_allowed(
      previewed,
      old db,
      tx.user_id,
      (old db).calendar.today(tx.now),
      sheet.read(text).rows,
    )
  }

  editor = db.author(tx)
  db.check_in_any_team(editor)
  rows = sheet.read(text).rows

  // An "ok" keeps the value that it was previewed with, even if another has started since.
  seen = Map.of(previewed, it => (it.number, Text(it.value)))
  planned = import_plan.plan(db, editor, db.calendar.today(tx.now), rows, previewed: seen)
  check_unchanged(planned, previewed)
  import_save.carry_out(edit db, edit tx, previewed)
  Outcome {
    pages_registered: previewed.count(it => it.label is :new_page),
    values_recorded: previewed.size,
    to_change_now: planned.count(it => it.verdict is not :accepted(_, :current)),
  }
}

spec fn are_allowed(
  entries: [Entry],
  db: State,
  editor_id: Text,
  today: Date,
  rows: [Row],
) -> Bool {
  entries.size == rows.size
    and every at, it in entries { it.is_allowed(db, editor_id, today, rows[at]) }
}

// ## Comparing with the preview

const most_reasons = 5

fn check_unchanged(rows: [PlannedRow], previewed: [Entry]) {
  claim succeeds
    == (0 < rows.size == previewed.size
      and every at, it in previewed { rows[at].verdict is :accepted(entry, _) and entry == it })

  if rows.is_empty() { fail calls.invalid("There's nothing to save.") }
  if rows.map(it => it.entry()) == previewed.map(it => some(it)) { return }

  by_number = Map.of(previewed, it => (it.number, it))
  var reasons = rows.filter_map(it => difference(it, by_number.get(it.cells.number)))
  if reasons.is_empty() { reasons.push("The preview was of another sheet.") }
  if reasons.size > most_reasons {
    others = (reasons.size - most_reasons).with_noun("other row has", "other rows have")
    reasons = reasons[..most_reasons] + ["{others} changed too."]
  }

  fail calls.invalid("Nothing was saved. {reasons.join(" ")}").with_code("preview_again")
}

fn difference(row: PlannedRow, previewed: Entry?) -> Text? {
  start = "Row {row.cells.number}"
  entry = match row.verdict {
    :accepted(it, _) => it
    :refused(reason) => return "{start}: {reason}"
  }

  was = previewed else return "{start} wasn't in the preview."
  if entry == was { return none }
  if entry.label != was.label {
    return "{start} was “{was.label.text}”, and is now “{entry.label.text}”."
  }

  if entry.fact_id != was.fact_id { return "{start} now reaches another fact with that name." }
  if entry.place.team_id() != was.place.team_id() {
    return "{start} now reaches another team, {row.cells.team}."
  }

  if entry.place != was.place { return "{start} now reaches another page at that address." }
  "{start} isn't as it was previewed."
}
