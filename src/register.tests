// Compares the register with the plain one in model.tests, over random steps by several people.
// This calls the exports themselves, and runs the rules on each change, but needs no server.
import calls { Edit, Seen }
import time
import server/backend { Now, Tx }
import server/saved_state
import ../share/dates { march }
import ./appearances
import ./download
import ./facts { FactDetails, NewFact }
import ./imports
import ./model {
  FactStep, Model, PageStep, SheetRow, Small, Step, department, fact_numbers, numbers,
}
import ./overview
import ./pages { PageDetails }
import ./roles { Role }
import ./rows { Team }
import ./spreadsheet { columns_of }
import ./state { State }
import ./todo { Task }
import ./versions { NewValue }

// A person's id and a team's are their numbers. "founder" is in every team, and reads for the test.
data Real {
  db: State = state.empty(),
  now: Now = march(1).start_of_day(),
  fact_ids: List<Text> = [],
  page_ids: List<Text> = [],
}

fn founder() -> backend.User { backend.fake_user("founder") }

fn Real.new() -> Real {
  var real = Real {}
  var tx = saved_state.fake_tx("founder", real.now)
  for n in numbers {
    kind: rows.TeamKind = if n == department { :department } else { :office }
    real.db.names.put("{n}", "Person {n}")
    real.db.teams.put("{n}", Team { name: "Team {n}", kind, member_ids: ["founder"] })
    details = PageDetails { title: "Page {n}", address: "uni.example/{n}", team_id: "{n}" }
    real.page_ids.push(pages.register(edit real.db, edit tx, details))
  }

  for n in fact_numbers {
    new = NewFact { name: "Fact {n}", kind: :fee, office_id: "{n}", value: "£0" }
    real.fact_ids.push(facts.add(edit real.db, edit tx, new))
  }

  real
}

// ## Steps

// Returns false if the step is refused.
fn Real.apply(edit self, step: Step) -> Bool {
  @now += 1s
  before = copy @db
  var tx = match step {
    :on_fact(person, _, _)
      | :on_page(person, _, _)
      | :audit(person, _)
      | :audit_afresh(person, _, _) => saved_state.fake_tx("{person}", @now)
    else => saved_state.fake_tx("staff", @now, Role.staff.rank())
  }

  @call(edit tx, step) catch _ {
    @db = before
    return false
  }

  saved_state.run_rules(before, @db, edit tx)
  expect tx.broken_rule is none
  true
}

fn Real.call(edit self, edit tx: Tx, step: Step) {
  match step {
    :on_fact(_, fact, change) => @change_fact(edit tx, fact, change)
    :on_page(_, page, change) => @change_page(edit tx, page, change)
    :audit(_, rows) => @audit(edit tx, rows)
    :audit_afresh(_, page, prices) => @audit_afresh(edit tx, page, prices)
    :join(person, team) => @set_member("{team}", "{person}", true)
    :leave(person, team) => @set_member("{team}", "{person}", false)
    :next_day => @now += 24h
  }
}

// A test can't make the Staff that the exports for this take. teams.tests calls those.
fn Real.set_member(edit self, team_id: Str, person_id: Str, is_member: Bool) {
  _ = @db.teams.update(team_id, team => {
    team.member_ids.retain(it => it != person_id)
    if is_member { team.member_ids.push(person_id) }
  })
}

fn Real.change_fact(edit self, edit tx: Tx, number: Int, step: FactStep) {
  id = copy @fact_ids[number]
  facts.OpenFact { fact, details, .. } = facts.one(founder(), @db, @now, id)
  match step {
    :enter(price, days_ahead) => {
      new = NewValue { value: "£{price}", starts: time.date(@now + 24h * days_ahead) }
      versions.enter(edit @db, edit tx, Seen.of(fact), new)
    }
    :withdraw(days_ahead) => {
      starts = time.date(@now + 24h * days_ahead)
      history = versions.history(founder(), @db, @now, id)
      found = history.first_where(it => it.dated.starts == starts and it.phase is not :withdrawn)
      versions.withdraw(edit @db, edit tx, id, found?.id else "")
    }
    :set_retired(is_retired) => facts.set_retired(edit @db, edit tx, Seen.of(fact), is_retired)
    :hand_over(team) => {
      change = Edit.of(details, FactDetails { ..details, office_id: "{team}" })
      _ = facts.update(edit @db, edit tx, id, change)
    }
  }
}

fn Real.change_page(edit self, edit tx: Tx, number: Int, step: PageStep) {
  id = copy @page_ids[number]
  pages.OpenPage { page, details, .. } = pages.one(founder(), @db, id)
  match step {
    :list(fact, price) => appearances.add(edit @db, edit tx, id, @fact_ids[fact], "£{price}")
    :confirm(fact, price) =>
      _ = appearances.confirm(edit @db, edit tx, id, @fact_ids[fact], "£{price}")
    :unlist(fact) => {
      on_page = appearances.on_page(founder(), @db, @now, id)
      shown = on_page.first_where(it => it.fact.id == @fact_ids[fact])?.appearance.shown else ""
      appearances.remove(edit @db, edit tx, id, @fact_ids[fact], Seen.of(Text(shown)))
    }
    :hand_over(team) => {
      change = Edit.of(details, PageDetails { ..details, team_id: "{team}" })
      _ = pages.update(edit @db, edit tx, id, change)
    }
    :start_again => {
      pages.remove(edit @db, edit tx, Seen.of(page))
      @page_ids[number] = pages.register(edit @db, edit tx, details)
    }
  }
}

// `team` is only for a page that isn't registered.
fn Real.audit(edit self, edit tx: Tx, sheet_rows: [SheetRow], team: Str = "") {
  var text = "Address,Title,Team,Fact,In force,Shows\n"
  for row in sheet_rows {
    in_force = if row.in_force is some(price) { "£{price}" } else { "" }
    shows = match row.shows {
      :blank => ""
      :price(price) => "£{price}"
      :ok => "ok"
    }

    text += "uni.example/{row.page},Page {row.page},{team},Fact {row.fact},{in_force},{shows}\n"
  }

  preview = imports.preview(backend.fake_user(tx.user_id), @db, @now, text)
  _ = imports.save(edit @db, edit tx, text, preview.rows.filter_map(it => it.entry()))
}

fn Real.audit_afresh(edit self, edit tx: Tx, number: Small, prices: [Small]) {
  page = pages.one(founder(), @db, @page_ids[number]).page
  pages.remove(edit @db, edit tx, Seen.of(page))
  @audit(edit tx, model.rows_for(number, prices), page.team)
  listed = overview.all_pages(founder(), @db, @now)
  @page_ids[number] = listed.first_where(it => it.page.title == page.title)?.page.id else ""
}

// ## What people see

fn lines(when: Str, tasks: [Task]) -> List<Text> {
  tasks.flat_map(task => {
    task.appearances.map(it => "{when}: {task.fact.name} on {it.page.title} to {task.target.value}")
  })
}

fn check_first_screens(real: Real, plain: Model) {
  for person in numbers {
    sent = todo.home(backend.fake_user("{person}"), real.db, real.now)
    expect (sent is not none) == plain.may_read(person)
    home = sent else continue
    expect (lines("Now", home.todo.due) + lines("Later", home.todo.upcoming)).sorted()
      == plain.todo(person)
    expect home.page_count == plain.page_count(person)
    expect home.lagging.map(it => it.fact.name).sorted() == plain.lagging(person)
  }
}

fn check_facts(real: Real, plain: Model) {
  for number, id in real.fact_ids {
    values = overview.of_fact(founder(), real.db, real.now, id).values
    expect values.map(it => "{it.value} {it.standing.name} {it.page_count}").sorted()
      == plain.on_display(number)
  }
}

fn check_pages(real: Real, plain: Model) {
  listed = overview.all_pages(founder(), real.db, real.now).sorted_by(it => it.page.title[..])
  expect listed.map(it => it.page.id) == real.page_ids
  for number, id in real.page_ids {
    expect listed[number].standings.map(it => Text(it.name)).sorted() == plain.standings(number)
    on_page = appearances.on_page(founder(), real.db, real.now, id)
    expect on_page.map(it => "{it.fact.name} {it.appearance.shown}")
      == plain.pages[number].shown.map((fact, value) => "Fact {fact} {value}").sorted()
    expect real.whole_history(id) == plain.pages[number].history.reversed()
  }
}

fn check_downloads(real: Real, plain: Model) {
  expect real.downloaded("founder", false) == plain.download(none)
  for person in numbers.filter(it => plain.may_read(it)) {
    expect real.downloaded("{person}", true) == plain.download(person)
  }
}

fn Real.downloaded(self, user_id: Str, only_mine: Bool) -> List<Text> {
  file = download.sheet(backend.fake_user(user_id), @db, @now, only_mine)
  columns_of(file, ["Team", "Title", "Fact", "Listed as", "In force"]).map(it => it.join(","))
}

fn Real.whole_history(self, page_id: Str) -> List<Text> {
  var entries = List<Text>(), cursor = ""
  loop {
    history = appearances.history(founder(), @db, page_id, cursor)
    entries.append(history.confirmations.map(it => "{it.editor} saw {it.fact} as {it.value}"))
    cursor = history.older else return entries
  }
}

// ## The comparison

// Everyone starts in two teams, and every page with both facts, so that most steps are accepted.
fn opening_steps() -> List<Step> {
  var steps = List<Step>()
  for n in numbers {
    steps.append([:join(n, n), :join(n, (n + 1) % 3)])
    for fact in fact_numbers { steps.push(:on_page(n, n, :list(fact, 0))) }
  }

  steps
}

fn compare(steps: [Step]) {
  var real = Real(), plain = Model {}
  for step in opening_steps() { expect real.apply(step) and plain.apply(step) }
  for step in steps {
    expect real.apply(step) == plain.apply(step)
    check_first_screens(real, plain)
    check_facts(real, plain)
    check_pages(real, plain)
    check_downloads(real, plain)
  }
}

// A short run is easy to read when it fails.
test "the register agrees with a plain model" (steps: List<Step>) { compare(steps) }

// It takes a long one to have several values waiting, or a fact brought back after days away.
test "the register agrees with a plain model over a long run" (steps: [Step; 80]) {
  set_time_limit(2m)
  compare(steps)
}
