// The mail that says that an office has taken a value back.
import server/scenarios { checkpoint, kill, set_peer, start, wait }
import ../appearances { OnePage, one_page }
import ../campus { in_department }
import ../main { play }
import ../reminders { inbox, inbox_after }

with scenarios

const check_apply = """
  Pages to check
  Admissions no longer wants £300 for Fee. Check that these pages show £25:
  - Apply: https://uni.example/apply
  """

// Ed has been mailed to change Apply from £25 to £300.
fn asked_for_300(on_march: Int = 10) -> OnePage {
  campus = one_page()
  campus.ann.enter(campus.fee, "£300", on_march: on_march)
  expect inbox_after(2h, "ed").size == 1
  campus
}

test "an editor is told once that a value is withdrawn, and the page stays current" {
  play(() => {
    OnePage { ann, ed, fee, apply } = asked_for_300()
    ann.withdraw(fee, 10)
    expect inbox_after(2h, "ed") == [check_apply]
    expect inbox_after(48h, "ed").is_empty()
    expect ed.client.send(Server.appearances.on_page(apply))[0].appearance.standing is :current
  })
}

test "an editor is told when the office goes back to what the page is listed with" {
  play(() => {
    OnePage { ann, fee, .. } = asked_for_300(on_march: 1)
    ann.enter(fee, "£25")
    expect inbox_after(2h, "ed") == [check_apply]
  })
}

test "a value that's replaced by a third isn't taken back" {
  play(() => {
    OnePage { ann, fee, .. } = asked_for_300(on_march: 1)
    ann.enter(fee, "£30")
    expect inbox_after(2h, "ed") == [
      """
        Pages to change now
        Now, change Fee to £30 on:
        - Apply, which shows £25: https://uni.example/apply
        """,
    ]
  })
}

test "an editor who has already changed the page is told, and then gets their list" {
  play(() => {
    OnePage { ann, ed, fee, apply } = asked_for_300()
    ed.confirm(apply, fee, "£300")
    wait(2h)
    ann.withdraw(fee, 10)
    expect inbox_after(48h, "ed") == [
      """
        Pages to change now
        Admissions no longer wants £300 for Fee. Check that these pages show £25:
        - Apply: https://uni.example/apply

        Now, change Fee to £25 on:
        - Apply, which shows £300: https://uni.example/apply
        """,
    ]
  })
}

test "nobody is told about a page that's been confirmed since" {
  play(() => {
    OnePage { ann, ed, fee, apply } = asked_for_300()
    ann.withdraw(fee, 10)
    ed.confirm(apply, fee, each("£25", "£300", "£20"))
    expect inbox_after(48h, "ed").is_empty()
  })
}

test "a value that's only put off isn't taken back" {
  play(() => {
    OnePage { ann, fee, .. } = asked_for_300()
    ann.withdraw(fee, 10)
    ann.enter(fee, "£300", on_march: 12)
    expect inbox_after(48h, "ed") == [
      """
        Changes coming to your pages
        On 12 March 2027, change Fee to £300 on:
        - Apply, which shows £25: https://uni.example/apply
        """,
    ]
  })
}

test "after an outage and a restart, it's the page's present editors who are told" {
  play(() => {
    (hal, OnePage { ann, ed, fee, apply }) = (in_department("hal", "History"), asked_for_300())
    since = checkpoint()
    set_peer("smtp", :down)
    wait(2h)
    ann.withdraw(fee, 10)
    wait(2h)
    kill()
    start([])
    wait(2h)
    ed.hand_over(apply, hal.team_id)
    wait(2h)
    set_peer("smtp", :ok)
    wait(2h)
    expect inbox("hal", since) == [check_apply]
    wait(48h)
    expect inbox("hal", since) == [check_apply] and inbox("ed", since).is_empty()
  })
}
