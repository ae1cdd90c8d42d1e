import calls { Seen }
import server/scenarios { Checkpoint, checkpoint, kill, set_peer, start, wait }
import ./account { signed_in }
import ./campus { OnePage, busy_campus, move_to, one_page }
import ./mailbox { inbox }
import ./main { play }
import ./people { id_of }
import ./teams
import ./university
import ./versions { NewValue }
import ../share/dates

with scenarios

fn last_mail_to(name: Str, since: Checkpoint) -> Text {
  inbox(name, since).last() else panic("there's been no mail")
}

test "each editor who is affected gets one mail, with their own pages" {
  play(() => {
    (_, since) = (busy_campus(), checkpoint())
    wait(3h)
    expect ["ed", "hal", "ann"].map(name => inbox(name, since).size) == [1, 1, 0]
    expect last_mail_to("ed", since) == """
      Pages to change now
      Now, change Fee to £30 on:
      - Apply, which shows £25: https://uni.example/apply
      - Welcome, which shows £35: https://uni.example/welcome

      Now, change Helpline to 0222 on:
      - Apply, which shows 0111: https://uni.example/apply

      On 10 March 2027, change Fee to £35 on:
      - Apply, which shows £25: https://uni.example/apply
      - Costs, which shows £30: https://uni.example/costs
      """
  })
}

test "a second mail comes when the value starts, even if the server was down then" {
  play(() => {
    OnePage { ann, fee, .. } = one_page()
    since = checkpoint()
    ann.enter(fee, "£30", on_march: 2)
    wait(14h)
    expect inbox("ed", since).size == 1
    kill()
    wait(3h)
    start([])
    wait(2h)
    expect inbox("ed", since).size == 2
    wait(24h)
    expect inbox("ed", since).size == 2
  })
}

test "nobody is mailed about a value that was withdrawn at once" {
  play(() => {
    OnePage { ann, ed, fee, apply } = one_page()
    ed.confirm(apply, fee, each("£25", "£20"))
    wait(1h)
    since = checkpoint()
    ann.enter(fee, "£300", on_march: 2)
    ann.withdraw(fee, 2)
    wait(2h)
    expect inbox("ed", since).size == 0
  })
}

test "someone whose account is disabled gets no mail" {
  play(() => {
    OnePage { ann, ed, fee, .. } = one_page()
    (leaver, since) = (ed.colleague("lee"), checkpoint())
    signed_in("admin").send(Server.people.set_disabled(leaver.id, true))
    ann.enter(fee, "£30")
    wait(2h)
    expect ["ed", "lee"].map(name => inbox(name, since).size) == [1, 0]
  })
}

// The address may have been mistyped, and a mail can hold a fee that hasn't been announced.
test "someone who hasn't accepted their invitation gets no list" {
  play(() => {
    (OnePage { ann, ed, fee, .. }, admin) = (one_page(), signed_in("admin"))
    admin.send(Server.people.invite("Ivy", "ivy@example.com", :member))
    admin.send(Server.teams.add_member(ed.team_id, id_of(admin, "ivy")))
    since = checkpoint()
    ann.enter(fee, "31,415", on_march: 20)
    wait(2h)
    expect since.places_reached("31,415") == [:mail("ed@example.com")]
  })
}

test "the mail goes by the university's date, and has the office's message" {
  play(() => {
    _ = signed_in("admin").send(move_to("Pacific/Auckland"))  // It's 22:00 on 1 March there.
    OnePage { ann, fee, .. } = one_page()
    since = checkpoint()
    new = NewValue { value: "£30", starts: dates.march(2), note: "Say that it's per year." }
    ann.client.send(Server.versions.enter(Seen.of(ann.fact(fee)), new))
    wait(90m)
    expect last_mail_to("ed", since).lines()[0] == "Changes coming to your pages"
    expect last_mail_to("ed", since).contains("Admissions says: Say that it's per year.")
    wait(1h)
    expect last_mail_to("ed", since).lines()[0] == "Pages to change now"
  })
}

test "an editor who has caught up by the time that mail is back gets none" {
  play(() => {
    OnePage { ann, ed, fee, apply } = one_page()
    set_peer("smtp", :down)
    ann.enter(fee, "£30")
    wait(65m)
    ed.confirm(apply, fee, "£30")
    since = checkpoint()
    set_peer("smtp", :ok)
    wait(2h)
    expect inbox("ed", since).size == 0
  })
}

test "after mail has been down, an editor gets the latest list once, and a leaver gets none" {
  play(() => {
    OnePage { ann, ed, fee, .. } = one_page()
    leaver = ed.colleague("lee")
    set_peer("smtp", :down)
    for value in ["£30", "£35"] {
      ann.enter(fee, value)
      wait(65m)
    }

    signed_in("admin").send(Server.teams.remove_member(leaver.team_id, leaver.id))
    since = checkpoint()
    set_peer("smtp", :ok)
    wait(2h)
    expect ["ed", "lee"].map(name => inbox(name, since).size) == [1, 0]
    expect last_mail_to("ed", since).contains("Now, change Fee to £35 on:")
  })
}

test "a restart just before the hour doesn't bring two mails within minutes" {
  play(() => {
    OnePage { ann, fee, .. } = one_page()
    since = checkpoint()
    ann.enter(fee, "£30")
    kill()
    wait(110m)
    start([])  // It's 10:50, and the round at 10:00 was missed.
    wait(5m)
    expect inbox("ed", since).size == 1
    ann.enter(fee, "£35")
    wait(50m)
    expect inbox("ed", since).size == 1
    wait(1h)
    expect inbox("ed", since).size == 2
    expect last_mail_to("ed", since).contains("Now, change Fee to £35 on:")
  })
}

test "a mail that was held up until just before the hour isn't followed by another within minutes" {
  play(() => {
    OnePage { ann, fee, .. } = one_page()
    set_peer("smtp", :down)
    ann.enter(fee, "£30")
    wait(105m)
    ann.enter(fee, "£35")
    since = checkpoint()
    set_peer("smtp", :ok)
    wait(30m)
    expect inbox("ed", since).size <= 1
    wait(1h)
    expect last_mail_to("ed", since).contains("Now, change Fee to £35 on:")
  })
}

type Minutes = Int where 0 <= it <= 70
type Trouble = no_trouble | relay_down | server_down

// The office enters a value, and then this much time passes.
data Spell { trouble: Trouble, minutes: Minutes }

test "whatever goes down, an editor's mails are an hour apart, and the last is up to date" (
  spells: [Spell; 20],
) {
  set_time_limit(5m)
  play(() => {
    OnePage { ann, fee, .. } = one_page()
    since = checkpoint()
    for number, spell in spells {
      ann.enter(fee, "£{100 + number}", on_march: ann.client.send(Server.university.today()).day)
      set_peer("smtp", if spell.trouble is :relay_down { :down } else { :ok }, optional: true)
      if spell.trouble is :server_down { kill() }
      wait(1m * spell.minutes)
      if spell.trouble is :server_down { start([]) }
    }

    set_peer("smtp", :ok, optional: true)
    wait(150m)
    expect last_mail_to("ed", since).contains("Now, change Fee to £119 on:")

    // The relay takes a moment over each, so this goes by the nearest minute.
    times = since.outgoing_calls("MAIL ed@example.com").map(it => Duration.from_ms(it.at))
    for i in 1..times.size { expect times[i] - times[i - 1] >= 59m + 30s }
  })
}

test "a mail still arrives after the relay has been down for days" {
  set_time_limit(2m)
  play(() => {
    OnePage { ann, fee, .. } = one_page()
    set_peer("smtp", :down)
    ann.enter(fee, "£30")
    wait(each(70h, 80h, 200h))
    since = checkpoint()
    set_peer("smtp", :ok)
    wait(2h)
    expect inbox("ed", since).size == 1
  })
}

test "an editor who has to wait their hour doesn't hold up another's mail" {
  play(() => {
    OnePage { ann, ed, fee, .. } = one_page()
    ann.enter(fee, "£30")
    kill()
    wait(115m)
    start([])  // It's 10:55, and Ed is mailed.
    wait(1m)
    (_, since) = (["eve", "lee", "max"].map(name => ed.colleague(name)), checkpoint())
    ann.enter(fee, "£35")
    wait(5m)
    expect ["ed", "eve", "lee", "max"].map(name => inbox(name, since).size) == [0, 1, 1, 1]
  })
}
