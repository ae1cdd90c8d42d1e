// Bringing an audit in from a spreadsheet.
import server/backend { Now, User }
import ./import_plan { PlannedRow }
import ./sheet
import ./state { State }

// The rows that have problems come first.
pub data Preview { rows: List<PlannedRow>, skipped: Int }

export query preview(user: User, db: State, now: Now, text: Text) -> Preview {
  editor = db.viewer(user)
  db.check_in_any_team(editor)
  read = sheet.read(text)
  rows = import_plan.plan(db, editor, db.calendar.today(now), read.rows)
  Preview { rows: rows.sorted_by(it => it.verdict is :accepted(_, _)), skipped: read.skipped }
}
