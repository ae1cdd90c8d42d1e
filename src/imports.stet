// Bringing an audit in from a spreadsheet.
import calls
import server/backend { Now, Tx, User }
import ./appearances
import ./import_plan { Entry, Place, PlannedRow }
import ./pages { PageDetails }
import ./sheet
import ./state { State }

// The rows that have problems come first.
pub data Preview { rows: List<PlannedRow>, skipped: Int }

export query preview(user: User, db: State, now: Now, text: Text) -> Preview {
  editor = db.viewer(user)
  db.check_in_any_team(editor)
  read = sheet.read(text)
  rows = import_plan.plan(db, editor, db.calendar.today(now), read.rows)
  Preview { rows: rows.sorted_by(it => it.verdict is :accepted(_, _)), skipped: read.skipped }
}

pub data Outcome { pages_registered: Int, values_recorded: Int, to_change_now: Int }

// `previewed` is what the editor was shown. The sheet is planned again, and has to come to the
// same.
export mutation save(edit db: State, edit tx: Tx, text: Text, previewed: List<Entry>) -> Outcome {
  editor = db.author(tx)
  db.check_in_any_team(editor)
  rows = import_plan.plan(db, editor, db.calendar.today(tx.now), sheet.read(text).rows)
  check_unchanged(rows, previewed)
  carry_out(edit db, edit tx, previewed)
  Outcome {
    pages_registered: previewed.count(it => it.label is :new_page),
    values_recorded: previewed.size,
    to_change_now: rows.count(it => it.verdict is not :accepted(_, :current)),
  }
}

// ## Comparing with the preview

const most_reasons = 5

fn check_unchanged(rows: [PlannedRow], previewed: [Entry]) {
  if rows.is_empty() { fail calls.invalid("There's nothing to save.") }
  if rows.map(it => it.entry()) == previewed.map(it => some(it)) { return }

  by_number = Map.of(previewed, it => (it.number, it))
  var reasons = rows.filter_map(it => difference(it, by_number.get(it.cells.number)))
  if reasons.is_empty() { reasons.push("The preview was of another sheet.") }
  if reasons.size > most_reasons {
    others = (reasons.size - most_reasons).with_noun("other row has", "other rows have")
    reasons = reasons[..most_reasons] + ["{others} changed too."]
  }

  fail calls.invalid("Nothing was saved. {reasons.join(" ")}").with_code("preview_again")
}

fn difference(row: PlannedRow, previewed: Entry?) -> Text? {
  start = "Row {row.cells.number}"
  entry = match row.verdict {
    :accepted(it, _) => it
    :refused(reason) => return "{start}: {reason}"
  }

  was = previewed else return "{start} wasn't in the preview."
  if entry == was { return none }
  if entry.label != was.label {
    return "{start} was “{was.label.text}”, and is now “{entry.label.text}”."
  }

  if entry.fact_id != was.fact_id { return "{start} now reaches another fact with that name." }
  if entry.place.team_id() != was.place.team_id() {
    return "{start} now reaches another team, {row.cells.team}."
  }

  if entry.place != was.place { return "{start} now reaches another page at that address." }
  "{start} isn't as it was previewed."
}

// ## Saving

// This calls what the forms call, so it can do no more than the editor could by hand.
fn carry_out(edit db: State, edit tx: Tx, entries: [Entry]) {
  var new_ids = Map<PageDetails, Text>()
  for entry in entries {
    page_id = match entry.place {
      :registered(id, _) => copy id
      :unregistered(details) => {
        if not new_ids.has(details) { new_ids[details] = pages.register(edit db, edit tx, details) }
        copy new_ids[details]
      }
    }

    if entry.label is :confirmation {
      _ = appearances.confirm(edit db, edit tx, page_id, entry.fact_id, entry.value)
      if not entry.spot.is_empty() { db.set_spot(page_id, entry.fact_id, entry.spot) }
    } else {
      appearances.add(edit db, edit tx, page_id, entry.fact_id, entry.value, entry.spot)
    }
  }
}
