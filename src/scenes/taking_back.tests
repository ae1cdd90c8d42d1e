// The mail that says that an office has taken a value back.
import calls { Seen }
import server/scenarios { becomes_true, checkpoint, kill, set_peer, start, wait }
import ../account { signed_in }
import ../appearances
import ../campus { AuditedCampus, OnePage, audited_campus, in_department, one_page }
import ../facts { FactDetails }
import ../mailbox { asked_for, inbox, inbox_after }
import ../main { play }
import ../pages
import ../people

with scenarios

const check_apply = """
  Pages to check
  Admissions no longer wants £300 for Fee. Check that these pages show £25:
  - Apply: https://uni.example/apply
  """

test "an editor is told once that a value is withdrawn, and the page stays current" {
  play(() => {
    OnePage { ann, ed, fee, apply } = asked_for("£300", on_march: 10)
    ann.withdraw(fee, 10)
    expect inbox_after(2h, "ed") == [check_apply]
    expect inbox_after(48h, "ed").is_empty()
    expect ed.client.send(Server.appearances.on_page(apply))[0].appearance.standing is :current
  })
}

test "an editor is told when the office goes back to what the page is listed with" {
  play(() => {
    OnePage { ann, fee, .. } = asked_for("£300")
    ann.enter(fee, "£25")
    expect inbox_after(2h, "ed") == [check_apply]
  })
}

test "a value that's replaced by a third isn't taken back" {
  play(() => {
    OnePage { ann, fee, .. } = asked_for("£300")
    ann.enter(fee, "£30")
    expect inbox_after(2h, "ed") == [
      """
        Pages to change now
        Now, change Fee to £30 on:
        - Apply, which shows £25: https://uni.example/apply
        """,
    ]
  })
}

test "an editor who has already changed the page is told, and then gets their list" {
  play(() => {
    OnePage { ann, ed, fee, apply } = asked_for("£300", on_march: 10)
    ed.confirm(apply, fee, "£300")
    wait(2h)
    ann.withdraw(fee, 10)
    expect inbox_after(48h, "ed") == [
      """
        Pages to change now
        Admissions no longer wants £300 for Fee. Check that these pages show £25:
        - Apply: https://uni.example/apply

        Now, change Fee to £25 on:
        - Apply, which shows £300: https://uni.example/apply
        """,
    ]
  })
}

test "nobody is told about a page that's been confirmed since" {
  play(() => {
    OnePage { ann, ed, fee, apply } = asked_for("£300", on_march: 10)
    ann.withdraw(fee, 10)
    ed.confirm(apply, fee, each("£25", "£300", "£20"))
    expect inbox_after(48h, "ed").is_empty()
  })
}

test "after an outage and a restart, it's the page's present editors who are told" {
  play(() => {
    (hal, OnePage { ann, ed, fee, apply }) =
      (in_department("hal", "History"), asked_for("£300", on_march: 10))
    since = checkpoint()
    set_peer("smtp", :down)
    wait(2h)
    ann.withdraw(fee, 10)
    wait(2h)
    kill()
    start([])
    wait(2h)
    ed.hand_over(apply, hal.team_id)
    wait(2h)
    set_peer("smtp", :ok)
    wait(2h)
    expect inbox("hal", since) == [check_apply]
    wait(48h)
    expect inbox("hal", since) == [check_apply] and inbox("ed", since).is_empty()
  })
}

test "each fact and value has its paragraph, ahead of what's coming up" {
  play(() => {
    OnePage { ann, ed, fee, apply } = one_page()
    deposit = ann.add_fact("Deposit", "£50")
    ed.client.send(Server.appearances.add(apply, deposit, "£50"))
    _ = ed.add_page_showing("Costs", fee, "£25")
    ann.enter(fee, "£300", on_march: 10)
    ann.enter(deposit, "£500")
    wait(2h)
    _ = ed.add_page_showing("Visit", fee, "£25")  // No mail has asked for anything here.
    ann.withdraw(fee, 10)
    ann.enter(deposit, "£50")
    ann.enter(deposit, "£55", on_march: 20)
    expect inbox_after(48h, "ed") == [
      """
        Pages to check
        Admissions no longer wants £500 for Deposit. Check that these pages show £50:
        - Apply: https://uni.example/apply

        Admissions no longer wants £300 for Fee. Check that these pages show £25:
        - Apply: https://uni.example/apply
        - Costs: https://uni.example/costs

        On 20 March 2027, change Deposit to £55 on:
        - Apply, which shows £50: https://uni.example/apply
        """,
    ]
  })
}

test "the mail has the fact's present name and office, though those changes cause none" {
  play(() => {
    AuditedCampus { ann, fay, ed, deadline, apply, .. } = audited_campus()
    ed.client.send(Server.appearances.add(apply, deadline, "2027-06-30"))
    ann.enter(deadline, "2027-07-31", on_march: 10)
    expect inbox_after(2h, "ed").size == 1
    ann.edit_fact(deadline, it => FactDetails {
      ..it,
      name: "Closing date",
      office_id: fay.team_id,
    })

    expect inbox_after(2h, "ed").is_empty()
    fay.withdraw(deadline, 10)
    expect inbox_after(48h, "ed") == [
      """
        Pages to check
        Finance no longer wants 31 July 2027 for Closing date. Check that these pages show 30 June 2027:
        - Apply: https://uni.example/apply
        """,
    ]
  })
}

test "a page is named once, though it was given two days for the value" {
  play(() => {
    AuditedCampus { ann, fee, .. } = audited_campus()
    for day in [20, 5] {
      ann.enter(fee, "£30", on_march: day)
      expect inbox_after(2h, "ed").size == 1
    }

    for day in [20, 5] { ann.withdraw(fee, day) }
    expect inbox_after(48h, "ed") == [
      """
        Pages to check
        Admissions no longer wants £30 for Fee. Check that these pages show £25:
        - Apply: https://uni.example/apply
        """,
    ]
  })
}

// ## What counts as taken back

test "a page that became current while the server was down counts, even if it no longer is" {
  play(() => {
    OnePage { ann, fee, .. } = asked_for("£300")
    ann.enter(fee, "£25", on_march: 2)
    ann.enter(fee, "£30", on_march: 3)
    kill()
    wait(48h)
    since = checkpoint()
    start([])
    wait(3h)
    expect inbox("ed", since) == [
      """
        Pages to change now
        Admissions no longer wants £300 for Fee. Check that these pages show £30:
        - Apply: https://uni.example/apply

        Now, change Fee to £30 on:
        - Apply, which shows £25: https://uni.example/apply
        """,
    ]
  })
}

test "a confirmation before the taking back doesn't count as one since" {
  play(() => {
    on_march = each(1, 10)
    OnePage { ann, ed, fee, apply } = asked_for("£300", on_march: on_march)
    ed.confirm(apply, fee, "£25")
    if on_march == 1 { ann.enter(fee, "£25") } else { ann.withdraw(fee, 10) }
    expect inbox_after(48h, "ed") == [check_apply]
  })
}

test "an editor who keeps a day ahead isn't told that last year's value was taken back" {
  play(() => {
    OnePage { ann, ed, fee, apply } = asked_for("£300", on_march: 2)
    ed.confirm(apply, fee, "£300")
    wait(24h)
    ann.enter(fee, "£310", on_march: 3)
    wait(2h)
    ed.confirm(apply, fee, "£310")
    expect inbox_after(48h, "ed").is_empty()
  })
}

test "a value isn't taken back from someone whom the mail never reached" {
  play(() => {
    OnePage { ann, ed, fee, .. } = one_page()
    _ = ed.colleague("lee")
    set_peer("smtp", :down)
    ann.enter(fee, "£300", on_march: 10)
    wait(3h)
    ann.withdraw(fee, 10)
    since = checkpoint()
    set_peer("smtp", :ok)
    wait(48h)
    expect inbox("ed", since).is_empty() and inbox("lee", since).is_empty()
  })
}

test "a mail that's left with no news isn't sent, though the editor still has a list" {
  play(() => {
    OnePage { ann, ed, fee, apply } = asked_for("£300", on_march: 10)
    _ = ed.add_page_showing("Costs", fee, "£20")
    set_peer("smtp", :down)
    ann.withdraw(fee, 10)
    wait(2h)
    match each("confirmed", "unlisted", "removed", "retired") {
      "confirmed" => ed.confirm(apply, fee, "£25")
      "unlisted" => ed.client.send(Server.appearances.remove(apply, fee, Seen.of("£25")))
      "removed" => {
        ed.client.send(Server.pages.remove(Seen.of(ed.client.send(Server.pages.one(apply)).page)))
        expect scenarios.stored_rows("asks").is_empty()
      }
      else => ann.set_retired(fee, true)
    }

    set_peer("smtp", :ok)
    expect inbox_after(48h, "ed").is_empty()
  })
}

test "what was taken back from a retired fact is told once it's brought back" {
  play(() => {
    OnePage { ann, fee, .. } = asked_for("£300", on_march: 10)
    ann.set_retired(fee, true)
    ann.withdraw(fee, 10)
    expect inbox_after(2h, "ed").is_empty()
    ann.set_retired(fee, false)
    expect inbox_after(48h, "ed") == [check_apply]
  })
}

// ## A value that's put off

const not_until_20th = """
  Pages to check
  Admissions doesn't want £300 for Fee until 20 March 2027. Check that these pages show £25:
  - Apply: https://uni.example/apply
  """

fn change_on(march: Int, value: Str = "£300") -> Text {
  "On {march} March 2027, change Fee to {value} on:\n- Apply, which shows £25: https://uni.example/apply"
}

fn put_off_to_20th() -> Text { "{not_until_20th}\n\n{change_on(20)}" }

fn OnePage.move_300(self, from: Int, to: Int) {
  @ann.withdraw(@fee, from)
  @ann.enter(@fee, "£300", on_march: to)
}

test "an editor is told when a value that was brought forward goes back to its later day" {
  set_time_limit(2m)
  play(() => {
    OnePage { ann, ed, fee, apply } = asked_for("£300", on_march: 20)
    ann.enter(fee, "£300", on_march: 5)
    expect inbox_after(2h, "ed") == ["Changes coming to your pages\n{change_on(5)}"]
    ann.withdraw(fee, 5)
    expect inbox_after(2h, "ed") == [put_off_to_20th()]
    expect inbox_after(24h * 18 + 8h, "ed").is_empty()  // It's then 23:00 on the 19th.
    expect ed.client.send(Server.appearances.on_page(apply))[0].appearance.standing is :current
  })
}

test "an editor is told to undo a value that was started too soon" {
  play(() => {
    OnePage { ann, fee, .. } = asked_for("£300")
    ann.enter(fee, "£25")
    ann.enter(fee, "£300", on_march: 20)
    expect inbox_after(48h, "ed") == [put_off_to_20th()]
  })
}

test "each editor is told once that a value is put off, even after an outage" {
  is_relay_down = each(false, true)
  play(() => {
    campus = asked_for("£300", on_march: 10)
    (_, since) = (campus.ed.colleague("lee"), checkpoint())
    if is_relay_down { set_peer("smtp", :down) }
    campus.move_300(10, 20)
    wait(3h)
    if is_relay_down { set_peer("smtp", :ok) }
    wait(48h)
    expect inbox("ed", since) == [put_off_to_20th()] and inbox("lee", since) == [put_off_to_20th()]
  })
}

test "a value that's entered again for the same day or an earlier one isn't taken back" {
  day = each(10, 8)
  play(() => {
    asked_for("£300", on_march: 10).move_300(10, day)
    expect inbox_after(48h, "ed") == ["Changes coming to your pages\n{change_on(day)}"]
  })
}

test "once an editor has been told the later day, that's the one to keep to" {
  play(() => {
    campus = asked_for("£300", on_march: 10)
    campus.move_300(10, 20)
    wait(2h)
    campus.move_300(20, 15)
    expect inbox_after(2h, "ed") == ["Changes coming to your pages\n{change_on(15)}"]
    campus.ann.withdraw(campus.fee, 15)
    expect inbox_after(48h, "ed") == [check_apply]
  })
}

test "an editor is told each time that a value is put off" {
  play(() => {
    AuditedCampus { ann, fee, .. } = audited_campus()
    ann.enter(fee, "£30", on_march: 10)
    wait(2h)
    for (from, to) in [(10, 20), (20, 25)] {
      ann.withdraw(fee, from)
      ann.enter(fee, "£30", on_march: to)
      expect inbox_after(2h, "ed") == [
        """
          Pages to check
          Admissions doesn't want £30 for Fee until {to} March 2027. Check that these pages show £25:
          - Apply: https://uni.example/apply

          On {to} March 2027, change Fee to £30 on:
          - Apply, which shows £25: https://uni.example/apply
          """,
      ]
    }
  })
}

test "the later day is given, and kept to, though another value comes first" {
  play(() => {
    OnePage { ann, fee, .. } = one_page()
    for (value, day) in [("£300", 5), ("£35", 10), ("£300", 20)] {
      ann.enter(fee, value, on_march: day)
    }

    wait(2h)
    ann.withdraw(fee, 5)
    expect inbox_after(48h, "ed") == ["{not_until_20th}\n\n{change_on(10, "£35")}"]
    ann.withdraw(fee, 20)
    expect inbox_after(48h, "ed") == ["{check_apply}\n\n{change_on(10, "£35")}"]
  })
}

test "a page that's confirmed after a value is put off is left out, until that's withdrawn too" {
  is_withdrawn = each(false, true)
  play(() => {
    campus = asked_for("£300", on_march: 10)
    campus.move_300(10, 20)
    campus.ed.confirm(campus.apply, campus.fee, "£25")
    if is_withdrawn { campus.ann.withdraw(campus.fee, 20) }
    expect inbox_after(48h, "ed")
      == [if is_withdrawn { check_apply } else { "Changes coming to your pages\n{change_on(20)}" }]
  })
}

test "a value that started on its day isn't put off because it's to come round again" {
  play(() => {
    OnePage { ann, ed, fee, apply } = asked_for("£300", on_march: 2)
    ann.enter(fee, "£35", on_march: 3)
    ann.enter(fee, "£300", on_march: 20)
    wait(24h)
    if each(false, true) { ed.confirm(apply, fee, each("£25", "£300")) }
    expect inbox_after(48h, "ed").map(it => it.contains("Check that these")) == [false]
  })
}

// ## Who is told

test "each present editor is told once, and someone who joins afterwards isn't" {
  play(() => {
    OnePage { ann, ed, fee, .. } = asked_for("£300", on_march: 10)
    ann.withdraw(fee, 10)
    _ = ed.colleague("lee")
    since = checkpoint()
    wait(2h)
    expect inbox("ed", since) == [check_apply] and inbox("lee", since) == [check_apply]
    _ = ed.colleague("max")
    expect inbox_after(48h, "max").is_empty()
    expect inbox("ed", since).size == 1 and inbox("lee", since).size == 1
  })
}

test "an editor who was disabled at the time is told once they're enabled" {
  play(() => {
    (OnePage { ann, ed, fee, .. }, admin) = (asked_for("£300", on_march: 10), signed_in("admin"))
    if each(false, true) { _ = ed.colleague("lee") }
    admin.send(Server.people.set_disabled(ed.id, true))
    ann.withdraw(fee, 10)
    expect inbox_after(48h, "ed").is_empty()
    admin.send(Server.people.set_disabled(ed.id, false))
    expect inbox_after(48h, "ed") == [check_apply]
  })
}

// ## Trouble with a mail

test "an editor is told though the server never learned that its first mail had arrived" {
  play(() => {
    OnePage { ann, fee, .. } = one_page()
    since = checkpoint()
    ann.enter(fee, "£300", on_march: 10)
    wait(59m)
    set_peer("smtp", each(:stall, :drop))
    expect becomes_true(2m, () => inbox("ed", since).size == 1)
    if each(false, true) {
      kill()
      start([])
    }

    ann.withdraw(fee, 10)
    set_peer("smtp", :ok)
    expect inbox_after(48h, "ed") == [check_apply]
  })
}

test "a mail that the relay refuses for good isn't tried again" {
  play(() => {
    OnePage { ann, fee, .. } = asked_for("£300", on_march: 10)
    set_peer("smtp", :status(550))
    ann.withdraw(fee, 10)
    wait(2h)
    set_peer("smtp", :ok)
    expect inbox_after(48h, "ed").is_empty()
  })
}

// Mail goes out on the hour, so the faults are kept for the seconds around that.
fn pass_the_hour_with_faults() {
  wait(Duration.from_ms(1h.ms() - Clock.now().ms() % 1h.ms()) - 1s)
  simulate(() => wait(4s))
}

test "whatever fails around either mail, an editor who was asked is told" {
  set_time_limit(5m)
  play(() => {
    OnePage { ann, fee, .. } = one_page()
    since = checkpoint()
    ann.enter(fee, "£300", on_march: 10)
    pass_the_hour_with_faults()
    ann.withdraw(fee, 10)
    pass_the_hour_with_faults()
    wait(4h)
    if inbox("ed", since).last() is some(last) { expect last == check_apply }
  })
}
