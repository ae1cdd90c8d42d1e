// These tests break each rule in rules.stet on purpose. The mutations never do, so nothing else
// would notice if a rule were weakened or removed.
import time
import ../share/dates { march }
import ./pages

pub fn empty() -> State { State {} }

// Ann is in Admissions, Fay in Finance, Ed in Physics and Hal in History.
fn sample_state() -> State {
  var db = State {}
  db.teams.put("admissions", Team { name: "Admissions", kind: :office, member_ids: ["ann"] })
  db.teams.put("finance", Team { name: "Finance", kind: :office, member_ids: ["fay"] })
  db.teams.put("physics", Team { name: "Physics", kind: :department, member_ids: ["ed"] })
  db.teams.put("history", Team { name: "History", kind: :department, member_ids: ["hal"] })
  db.facts.put("fee", fee_fact)
  db.versions.put(("fee", "today"), version("ann", march(9)))
  db.versions.put(("fee", "tomorrow"), version("ann", march(10)))
  db.facts.put("deposit", Fact { ..fee_fact, name: "Deposit" })
  db.versions.put(("deposit", "today"), version("ann", march(9)))
  db.pages.put("apply", how_to_apply)
  confirm(edit db, "first", confirmation("ed", at: now - 1h))
  db
}

const now = time.parse("2027-03-09T09:00:00Z") else panic("that's a valid time")

// The users "staff" and "admin" have those roles, and are in no team.
fn is_allowed(user_id: Str, make_edit: fn(edit State)) -> Bool {
  before = sample_state()
  role = Role.from_name(user_id) else :member
  var after = copy before, tx = saved_state.fake_tx(user_id, now, role.rank())
  make_edit(edit after)
  saved_state.run_rules(before, after, edit tx)
  tx.broken_rule is none
}

test "only staff can set someone else's name" {
  expect is_allowed(each("ann", "staff"), db => db.names.put("ann", "Ann"))
  expect not is_allowed("ed", db => db.names.put("ann", "Ann"))
}

test "only staff set up teams and say who is in them" {
  with_ed = Team { name: "Admissions", kind: :office, member_ids: ["ann", "ed"] }
  expect is_allowed("staff", db => db.teams.put("admissions", with_ed))
  expect not is_allowed(each("ann", "ed", ""), db => db.teams.put("admissions", with_ed))
  expect not is_allowed("hal", db => db.teams.remove("history"))
}

test "only an admin sets the time zone" {
  expect is_allowed("admin", db => { db.calendar.zone = "Asia/Tokyo" })
  expect not is_allowed(each("staff", "ann"), db => { db.calendar.zone = "Asia/Tokyo" })
}

// ## Facts

const fee_fact = Fact { office_id: "admissions", name: "Fee", kind: :fee }

fn version(by_id: Str, starts: Date) -> Version {
  Version { value: "£25", starts, entered_by: by_id, entered_at: now }
}

test "only the office that owns a fact can change it" {
  handed_over = Fact { ..fee_fact, office_id: "finance" }
  expect is_allowed("ann", db => db.facts.put("fee", handed_over))
  expect not is_allowed(each("fay", "ed", "admin", ""), db => db.facts.put("fee", handed_over))
}

test "only the office that owns a fact can change its values" {
  user = each("ann", "fay", "ed", "admin", "")
  expect is_allowed(user, db => db.versions.put(("fee", "new"), version(user, march(9))))
    == (user == "ann")
}

test "a value is never backdated or edited, or withdrawn once it has started" {
  expect not is_allowed("ann", db => db.versions.put(("fee", "new"), version("ann", march(8))))

  key: (Text, Text) = ("fee", each("today", "tomorrow"))
  expect not is_allowed("ann", db => db.versions.remove(key))
  expect not is_allowed("ann", db => {
    _ = db.versions.update(key, it => { it.value = "£1" })
  })

  expect is_allowed("ann", db => {
    _ = db.versions.update(key, it => { it.is_withdrawn = true })
  }) == (key.1 == "tomorrow")
}

test "a new fact has a value that starts that day" {
  (day, is_withdrawn) = (each(9, 10), each(false, true))
  expect is_allowed("ann", db => {
    db.facts.put("rent", Fact { ..fee_fact, name: "Rent" })
    db.versions.put(("rent", "first"), Version { ..version("ann", march(day)), is_withdrawn })
  }) == (day == 9 and not is_withdrawn)
}

test "a fact keeps its kind" {
  expect not is_allowed("ann", db => db.facts.put("fee", Fact { ..fee_fact, kind: :date }))
}

test "a value says who entered it, and when" {
  forged =
    each(version("fay", march(9)), Version { ..version("ann", march(9)), entered_at: now - 1h })
  expect not is_allowed("ann", db => db.versions.put(("fee", "new"), forged))
}

test "a fact always has an office and a value" {
  expect not is_allowed("ann", db => db.facts.put("fee", Fact { ..fee_fact, office_id: "physics" }))
  expect not is_allowed("ann", db => db.facts.put("rent", Fact { ..fee_fact, name: "Rent" }))
  expect not is_allowed("ann", db => db.facts.remove("deposit"))
  expect not is_allowed("staff", db => {
    _ = db.teams.update("admissions", it => { it.kind = :department })
  })

  expect not is_allowed("staff", db => db.teams.remove("admissions"))
  expect is_allowed("staff", db => db.teams.remove("finance"))
}

// ## Pages

const how_to_apply = Page { team_id: "physics", title: "Apply", address: "https://uni.example/a" }

test "only a page's editors can change it" {
  handed_over = Page { ..how_to_apply, team_id: "history" }
  expect is_allowed("ed", db => db.pages.put("apply", handed_over))
  expect not is_allowed(each("hal", "ann", "admin", ""), db => db.pages.put("apply", handed_over))
}

test "a page always has a team" {
  expect not is_allowed("ed", db => db.pages.put("apply", Page { ..how_to_apply, team_id: "law" }))
  expect not is_allowed("staff", db => db.teams.remove("physics"))
}

test "no page is registered twice" {
  (same, other) = ("http://www.uni.example/a/", "https://uni.example/b")
  expect is_allowed("ed", db => db.pages.put("new", Page { ..how_to_apply, address: other }))
  expect is_allowed("ed", db => db.pages.put("apply", Page { ..how_to_apply, address: same }))
  expect not is_allowed("ed", db => db.pages.put("new", Page { ..how_to_apply, address: same }))
}

test "a page that an earlier release let in twice can still be edited" {
  var before = sample_state(), tx = saved_state.fake_tx("ed", now)
  before.pages.put("twin", how_to_apply)
  var after = copy before
  details = pages.PageDetails { title: "Apply", address: how_to_apply.address, team_id: "physics" }
  change = calls.Edit.of(details, pages.PageDetails { ..details, team_id: "history" })
  _ = pages.update(edit after, edit tx, each("apply", "twin"), change)
  saved_state.run_rules(before, after, edit tx)
  expect tx.broken_rule is none
}

// ## What pages show

fn confirmation(editor_id: Str, at: Moment = now) -> Confirmation {
  Confirmation { fact_id: "fee", value: "£25", editor_id, at }
}

fn confirm(edit db: State, id: Str, latest: Confirmation) {
  db.appearances.put(("apply", latest.fact_id), Appearance { latest })
  db.confirmations.put(("apply", id), latest)
}

test "only a page's editors can say what it shows" {
  user = each("ed", "hal", "ann", "admin", "")
  expect is_allowed(user, db => confirm(edit db, "new", confirmation(user))) == (user == "ed")
  expect is_allowed(user, db => db.appearances.remove(("apply", "fee"))) == (user == "ed")
}

test "a page can be registered with its facts in one change, but only by its editors" {
  user = each("ed", "hal", "admin", "")
  is_accepted = is_allowed(user, db => {
    db.pages.put("new", Page { ..how_to_apply, address: "https://uni.example/b" })
    db.appearances.put(("new", "fee"), Appearance { latest: confirmation(user) })
    db.confirmations.put(("new", "first"), confirmation(user))
  })

  expect is_accepted == (user == "ed")
}

test "nobody can take a page in order to say what it shows" {
  var after = sample_state()
  after.pages.put("apply", Page { ..how_to_apply, team_id: "history" })
  expect not may_speak_for(sample_state(), after, "hal", each("apply", "missing"))
}

test "a confirmation says who made it, and when" {
  forged = each(confirmation("hal"), confirmation("ed", at: now + 1h))
  expect not is_allowed("ed", db => confirm(edit db, "new", forged))
}

test "each confirmation goes into its page's history, and stays there" {
  unrecorded = Appearance { latest: confirmation("ed") }
  expect not is_allowed("ed", db => db.appearances.put(("apply", "fee"), unrecorded))
  expect not is_allowed("ed", db => db.confirmations.put(("apply", "first"), confirmation("ed")))
  expect not is_allowed("ed", db => db.confirmations.remove(("apply", "first")))
}

test "the history gets the fact and the value that were confirmed, and no others" {
  seen = confirmation("ed")
  wrong = each(Confirmation { ..seen, value: "£1" }, Confirmation { ..seen, fact_id: "deposit" })
  expect not is_allowed("ed", db => {
    db.appearances.put(("apply", "fee"), Appearance { latest: seen })
    db.confirmations.put(("apply", "new"), wrong)
  })

  expect not is_allowed("ed", db => db.confirmations.put(("apply", "new"), wrong))
}

test "one fact's entry in the history doesn't stand for another's" {
  deposit = Confirmation { ..confirmation("ed"), fact_id: "deposit" }
  expect is_allowed("ed", db => confirm(edit db, "new", deposit))
  expect not is_allowed("ed", db => {
    confirm(edit db, "new", deposit)
    db.appearances.put(("apply", "fee"), Appearance { latest: confirmation("ed") })
  })
}

test "only a real fact appears on a page, and a page takes its rows with it" {
  made_up = Confirmation { ..confirmation("ed"), fact_id: "rent" }
  expect not is_allowed("ed", db => confirm(edit db, "new", made_up))
  expect not is_allowed("ed", db => db.pages.remove("apply"))
  expect is_allowed("ed", db => db.remove_page("apply"))
}

test "what an earlier release mailed is taken back if it's withdrawn, but not if it's put off" {
  key = AskKey(rows.with_last_day(("apply", "fee", "£30")) else panic("every old key is kept"))
  (ask, is_withdrawn) = (Ask { was_on_time: true, editor_ids: ["ed"] }, each(false, true))
  today = time.date(Clock.now())
  first = Version { value: "£25", starts: today, entered_by: "ann", entered_at: Clock.now() }
  next = Version { ..first, value: "£30", starts: time.date(Clock.now() + 240h), is_withdrawn }
  expect is_taken_back(key, ask, "£25", Schedule { versions: [first, next], today }) == is_withdrawn
}
