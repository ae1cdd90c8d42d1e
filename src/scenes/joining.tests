// The mail that an editor gets when a page joins their list with no new value.
import tasks
import server/scenarios { anonymous, checkpoint, set_peer, wait }
import ../account { mailed_code, signed_in }
import ../campus { OnePage, in_department, one_page }
import ../mailbox { asked_for, inbox, inbox_after }
import ../main { play }
import ../people { id_of, invited }
import ../reset
import ../teams
import ../todo

with scenarios

const change_apply = """
  Pages to change now
  Now, change Fee to £30 on:
  - Apply, which shows £25: https://uni.example/apply
  """

// Lets two hours pass, and gives who was mailed about Apply, once for each mail.
fn mailed_next() -> List<Text> {
  since = checkpoint()
  wait(2h)
  ["ed", "lee", "hal"].flat_map(name => {
    expect inbox(name, since).all(it => it == change_apply)
    inbox(name, since).map(_ => Text(name))
  })
}

test "joining a team, bringing a fact back and handing over each mail those who gain the page" {
  play(() => {
    (hal, OnePage { ann, ed, fee, apply }) = (in_department("hal", "History"), asked_for("£30"))
    _ = ed.colleague("lee")
    expect mailed_next() == ["lee"]
    ann.set_retired(fee, true)
    expect mailed_next().is_empty()
    ann.set_retired(fee, false)
    expect mailed_next() == ["ed", "lee"]
    ed.hand_over(apply, hal.team_id)
    expect mailed_next() == ["hal"]
    expect mailed_next().is_empty()
  })
}

test "a current page that's handed over causes no mail, even if it's then confirmed as wrong" {
  play(() => {
    (hal, OnePage { ed, fee, apply, .. }) = (in_department("hal", "History"), one_page())
    wait(2h)
    ed.hand_over(apply, hal.team_id)
    if each(true, false) { expect mailed_next().is_empty() }
    hal.confirm(apply, fee, "£20")
    expect hal.client.send(Server.todo.home())?.todo.due.size == 1
    expect mailed_next().is_empty()
  })
}

test "accepting an invitation counts as joining the team" {
  play(() => {
    (OnePage { ann, ed, fee, .. }, admin, since) = (one_page(), signed_in("admin"), checkpoint())
    admin.send(Server.people.invite("Ivy", "ivy@example.com", :member))
    admin.send(Server.teams.add_member(ed.team_id, id_of(admin, "ivy")))
    code = mailed_code("ivy", since)
    ann.enter(fee, "£30")
    expect inbox_after(2h, "ivy").is_empty()
    anonymous().send(Server.reset.set_password(code, "a-password"))
    expect inbox_after(48h, "ivy") == [change_apply]
  })
}

test "being enabled again counts as joining the team" {
  play(() => {
    (OnePage { ed, .. }, admin) = (asked_for("£30"), signed_in("admin"))
    admin.send(Server.people.set_disabled(ed.id, true))
    expect mailed_next().is_empty()
    admin.send(Server.people.set_disabled(ed.id, false))
    expect mailed_next() == ["ed"]
  })
}

test "a page that's only coming up is mailed too" {
  play(() => {
    (hal, OnePage { ann, ed, fee, apply }) = (in_department("hal", "History"), one_page())
    ann.enter(fee, "£30", on_march: 10)
    wait(2h)
    ed.hand_over(apply, hal.team_id)
    expect inbox_after(48h, "hal") == [
      """
        Changes coming to your pages
        On 10 March 2027, change Fee to £30 on:
        - Apply, which shows £25: https://uni.example/apply
        """,
    ]
  })
}

test "nobody is mailed about a page that they already had" {
  play(() => {
    (hal, OnePage { ann, ed, fee, apply }) = (in_department("hal", "History"), asked_for("£30"))
    admin = signed_in("admin")
    admin.send(Server.teams.add_member(ed.team_id, ed.id))
    admin.send(Server.people.set_disabled(ed.id, false))
    ann.set_retired(fee, false)
    ed.hand_over(apply, ed.team_id)
    expect mailed_next().is_empty()

    admin.send(Server.teams.add_member(hal.team_id, ed.id))
    ed.hand_over(apply, hal.team_id)
    expect mailed_next() == ["hal"]
  })
}

test "resetting a forgotten password isn't accepting an invitation" {
  play(() => {
    (_, since) = (asked_for("£30"), checkpoint())
    anonymous().send(Server.reset.send_link("ed@example.com"))
    anonymous().send(Server.reset.set_password(mailed_code("ed", since), "another-password"))
    expect mailed_next().is_empty()
  })
}

test "a page that has left the list by the time that mail is back causes none" {
  play(() => {
    (hal, OnePage { ed, fee, apply, .. }) = (in_department("hal", "History"), asked_for("£30"))
    _ = hal.add_page_showing("Courses", fee, "£20")
    set_peer("smtp", :down)
    ed.hand_over(apply, hal.team_id)
    wait(2h)
    hal.confirm(apply, fee, "£30")
    if each(false, true) { hal.confirm(apply, fee, "£20") }
    set_peer("smtp", :ok)
    expect inbox_after(48h, "hal").is_empty()
  })
}

test "someone who joins as a page is handed over gets one mail, whichever comes first" {
  play(() => {
    (hal, OnePage { ed, apply, .. }) = (in_department("hal", "History"), asked_for("£30"))
    (admin, (_, lee_id)) = (signed_in("admin"), invited("lee"))
    simulate(only: [], () => {
      _ = tasks.map_index(2, i => {
        if i == 0 {
          ed.hand_over(apply, hal.team_id)
        } else {
          admin.send(Server.teams.add_member(hal.team_id, lee_id))
        }
      })
    })

    expect mailed_next() == ["lee", "hal"]
  })
}
