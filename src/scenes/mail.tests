// Compares the mail that the server sends with the plain model in mail_model.tests, over random
// changes, outages and restarts.
import calls { Seen }
import server/scenarios { Checkpoint, checkpoint, kill, set_peer, start, wait }
import ../account { signed_in }
import ../appearances
import ../campus { Actor }
import ../mail_model { Change, MailModel }
import ../mailbox { inbox }
import ../main { play }
import ../model { fact_numbers, numbers }
import ../people { invited }
import ../teams

with scenarios

// The admin makes every change, and is only in the departments meanwhile. It's always half past.
data Real {
  admin: Actor,
  person_ids: List<Text>,
  team_ids: List<Text>,
  fact_ids: List<Text>,
  page_ids: List<Text> = [],
  hour: Int = 9,
  is_relay_up: Bool = true,
  is_importing: Bool = false,  // The model isn't told, since that has to make no difference.
  writes_ok: Bool = false,     // Nor does writing "ok" in place of the official value.
}

fn Real.new() -> Real {
  client = signed_in("admin")
  office_id = client.send(Server.teams.add("Admissions", :office))
  admin = Actor { client: copy client, id: people.id_of(client, "admin"), team_id: office_id }
  client.send(Server.teams.add_member(admin.team_id, admin.id))
  var real = Real {
    admin: copy admin,
    person_ids: numbers.map(n => invited("p{n}").1),
    team_ids: [0, 1].map(n => client.send(Server.teams.add("Team {n}", :department))),
    fact_ids: fact_numbers.map(n => admin.add_fact("Fact {n}", "£0")),
  }

  for n, team_id in copy real.team_ids {
    real.set_member(admin.id, team_id, true)
    real.page_ids.push(Actor { ..admin, team_id }.add_page("Page {n}"))
  }

  wait(30m)
  real
}

fn Real.set_member(self, person_id: Str, team_id: Str, is_member: Bool) {
  if is_member {
    @admin.client.send(Server.teams.add_member(team_id, person_id))
  } else {
    @admin.client.send(Server.teams.remove_member(team_id, person_id))
  }
}

// `plain` is as it was before the change.
fn Real.apply(self, change: Change, plain: MailModel) {
  client = @admin.client
  match change {
    :enter(fact, price, days_ahead) =>
      @admin.enter(@fact_ids[fact], "£{price}", on_march: 1 + plain.day + days_ahead)
    :withdraw(fact) =>
      @admin.withdraw(@fact_ids[fact], @admin.fact(@fact_ids[fact]).upcoming[0].starts.day)
    :confirm(page, fact, price) if @is_importing and not plain.facts[fact].is_retired => {
      shows = if @writes_ok and plain.facts[fact].official == "£{price}" {
        "ok"
      } else {
        "£{price}"
      }

      _ = @admin.import_sheet("Address,Fact,Shows\nuni.example/page-{page},Fact {fact},{shows}")
    }
    :confirm(page, fact, price) if plain.shown.has((page, fact)) =>
      @admin.confirm(@page_ids[page], @fact_ids[fact], "£{price}")
    :confirm(page, fact, price) =>
      client.send(Server.appearances.add(@page_ids[page], @fact_ids[fact], "£{price}"))
    :other(:set_retired(fact, is_retired)) => @admin.set_retired(@fact_ids[fact], is_retired)
    :other(:unlist(page, fact)) => {
      shown = Seen.of(plain.shown[(page, fact)])
      client.send(Server.appearances.remove(@page_ids[page], @fact_ids[fact], shown))
    }
    :other(:hand_over(page, team)) => @admin.hand_over(@page_ids[page], @team_ids[team])
    :other(:set_member(person, team, is_member)) =>
      @set_member(@person_ids[person], @team_ids[team], is_member)
    :other(:set_disabled(person, is_disabled)) =>
      client.send(Server.people.set_disabled(@person_ids[person], is_disabled))
  }
}

// register.tests compares which changes are refused, so this only makes the others.
fn make_changes(real: Real, edit plain: MailModel, changes: [Change]) {
  for team_id in real.team_ids { real.set_member(real.admin.id, team_id, true) }
  for change in changes {
    before = copy plain
    if plain.apply(change) { real.apply(change, before) }
  }

  for team_id in real.team_ids { real.set_member(real.admin.id, team_id, false) }
}

// Writes a mail as the model does.
fn lines_of(mail: Str) -> List<Text> {
  var lines = List<Text>(), heading = ""
  for line in mail.lines() {
    if line.strip_prefix("- ") is some(page) {
      lines.push("{heading} {page.cut(':').0}")
    } else {
      heading = line
    }
  }

  [Text(mail.lines()[0])] + lines.sorted()
}

fn pass_hours(edit real: Real, edit plain: MailModel, hours: Int) {
  var expected = List<(Int, List<Text>)>()
  for _ in 0..hours {
    real.hour = (real.hour + 1) % 24
    expected.append(plain.strike(real.hour == 0, real.is_relay_up))
  }

  since = checkpoint()
  wait(1h * hours)
  for person in numbers {
    expect inbox("p{person}", since).map(it => lines_of(it))
      == expected.filter(it => it.0 == person).map(it => it.1)
  }
}

type Trouble = no_trouble | restart | relay_down

// Some changes are made at once, and then a few hours pass, or the night does.
data Spell {
  changes: [Change; 3],
  trouble: Trouble,
  is_overnight: Bool,
  is_importing: Bool,
  writes_ok: Bool,
}

fn live_through(edit real: Real, edit plain: MailModel, spell: Spell) {
  (real.is_importing, real.writes_ok) = (spell.is_importing, spell.writes_ok)
  make_changes(real, edit plain, spell.changes)
  if spell.trouble is :restart {
    kill()
    start([])
  }

  // The relay only comes back between two quiet hours, so that it's plain which try gets through.
  if spell.trouble is :relay_down { set_relay(edit real, false) }
  pass_hours(edit real, edit plain, 1)
  if spell.trouble is not :relay_down { set_relay(edit real, true) }
  hours = if spell.is_overnight or real.hour >= 18 { 26 - real.hour } else { 2 }
  pass_hours(edit real, edit plain, hours)
}

fn set_relay(edit real: Real, is_up: Bool) {
  set_peer("smtp", if is_up { :ok } else { :down }, optional: true)
  real.is_relay_up = is_up
}

// Each page starts with both facts, and with two editors, of whom they share one.
const opening: List<Change> = [
  :other(:set_member(0, 0, true)),
  :other(:set_member(1, 0, true)),
  :other(:set_member(1, 1, true)),
  :other(:set_member(2, 1, true)),
  :confirm(0, 0, 0),
  :confirm(0, 1, 0),
  :confirm(1, 0, 0),
  :confirm(1, 1, 0),
]

test "everyone gets just the mails that a plain model sends" (spells: [Spell; 20]) {
  set_time_limit(5m)
  play(() => {
    var real = Real(), plain = MailModel {}
    make_changes(real, edit plain, opening)
    pass_hours(edit real, edit plain, 1)
    for spell in spells { live_through(edit real, edit plain, spell) }
  })
}
