// These tests break each rule in rules.stet on purpose. The mutations never do, so nothing else
// would notice if a rule were weakened or removed.
import time

// Ann is in Admissions, Fay in Finance, Ed in Physics and Hal in History.
fn sample_state() -> State {
  var db = State {}
  db.teams.put("admissions", Team { name: "Admissions", kind: :office, member_ids: ["ann"] })
  db.teams.put("finance", Team { name: "Finance", kind: :office, member_ids: ["fay"] })
  db.teams.put("physics", Team { name: "Physics", kind: :department, member_ids: ["ed"] })
  db.teams.put("history", Team { name: "History", kind: :department, member_ids: ["hal"] })
  db
}

const now = time.parse("2027-03-01T09:00:00Z") else panic("that's a valid time")

// The users "staff" and "admin" have those roles, and are in no team.
fn is_allowed(user_id: Str, make_edit: fn(edit State)) -> Bool {
  before = sample_state()
  role = Role.from_name(user_id) else :member
  var after = copy before, tx = saved_state.fake_tx(user_id, now, role.rank())
  make_edit(edit after)
  saved_state.run_rules(before, after, edit tx)
  tx.broken_rule is none
}

test "only staff can set someone else's name" {
  expect is_allowed(each("ann", "staff"), db => db.names.put("ann", "Ann"))
  expect not is_allowed("ed", db => db.names.put("ann", "Ann"))
}

test "only staff set up teams and say who is in them" {
  with_ed = Team { name: "Admissions", kind: :office, member_ids: ["ann", "ed"] }
  expect is_allowed("staff", db => db.teams.put("admissions", with_ed))
  expect not is_allowed(each("ann", "ed", ""), db => db.teams.put("admissions", with_ed))
  expect not is_allowed("hal", db => db.teams.remove("history"))
}

test "only an admin sets the time zone" {
  expect is_allowed("admin", db => { db.calendar.zone = "Asia/Tokyo" })
  expect not is_allowed(each("staff", "ann"), db => { db.calendar.zone = "Asia/Tokyo" })
}
