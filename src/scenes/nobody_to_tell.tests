// The mark on a team none of whose people would be mailed.
import test_tabs { css }
import server/scenarios { anonymous, becomes_true, checkpoint, wait }
import ../account { mailed_code, signed_in }
import ../campus { OnePage, in_department, one_page }
import ../mailbox { inbox_after }
import ../main { play }
import ../people { id_of }
import ../reset
import ../teams

with scenarios, test_tabs

// What's marked under Teams, on the fact's screen and on the page's.
fn marked(campus: OnePage) -> List<Text> {
  tab = campus.ann.client.open_tab("/teams")
  var found = tab.texts(css(".teams li:has(.nobody) h3"))
  tab.visit("/facts/{campus.fee}")
  found.append(tab.texts(css("tbody tr:has(.nobody) a")))
  tab.visit("/pages/{campus.apply}")
  found.append(tab.texts(css("main hgroup .nobody")))
  tab.close()
  found
}

const physics_and_apply: List<Text> = ["Physics", "Apply", "Nobody to tell"]

test "a team is marked while its people are disabled or only invited, and staff see which" {
  play(() => {
    (campus, hal, admin) = (one_page(), in_department("hal", "History"), signed_in("admin"))
    _ = hal.add_page_showing("Courses", campus.fee, "£25")
    campus.ann.enter(campus.fee, "£30")
    wait(2h)
    expect marked(campus).is_empty()
    admin.send(Server.people.set_disabled(campus.ed.id, true))
    expect marked(campus) == physics_and_apply

    since = checkpoint()
    admin.send(Server.people.invite("Ivy", "ivy@example.com", :member))
    admin.send(Server.teams.add_member(campus.ed.team_id, id_of(admin, "ivy")))
    code = mailed_code("ivy", since)
    wait(2h)
    expect marked(campus) == physics_and_apply
    staffs_tab = admin.open_tab("/teams")
    expect staffs_tab.texts(css(".chip")) == ["ann ×", "hal ×", "ed Disabled ×", "Ivy Invited ×"]
    staffs_tab.close()

    tab = campus.ann.client.open_tab("/teams")
    expect tab.texts(css(".members")) == ["ann", "hal", "ed, Ivy"]
    expect tab.is_visible("Nobody to tell")
    anonymous().send(Server.reset.set_password(code, "a-password"))
    expect becomes_true(5s, () => not tab.is_visible("Nobody to tell"))
    tab.close()
    expect marked(campus).is_empty()
    expect inbox_after(48h, "ivy").map(it => it.contains("- Apply")) == [true]
  })
}

type Status = absent | active | disabled | enabled_again | invited | invited_and_disabled | removed

fn add_person(name: Str, team_id: Str, status: Status) {
  if status is :absent { return }
  admin = signed_in("admin")
  if status is :invited | :invited_and_disabled {
    admin.send(Server.people.invite(name, "{name}@example.com", :member))
  } else {
    _ = people.invited(name)
  }

  id = id_of(admin, name)
  admin.send(Server.teams.add_member(team_id, id))
  if status is :disabled | :enabled_again | :invited_and_disabled {
    admin.send(Server.people.set_disabled(id, true))
  }

  if status is :enabled_again { admin.send(Server.people.set_disabled(id, false)) }
  if status is :removed { admin.send(Server.teams.remove_member(team_id, id)) }
}

test "a team is marked exactly when a new value for its page is mailed to nobody" {
  set_time_limit(2m)
  play(() => {
    campus = one_page()
    signed_in("admin").send(Server.teams.remove_member(campus.ed.team_id, campus.ed.id))
    for name in ["lee", "max"] { add_person(name, campus.ed.team_id, each(Status.all)) }
    since = checkpoint()
    campus.ann.enter(campus.fee, "31,415")
    wait(2h)
    is_mailed = since.outgoing_calls("MAIL").any(it => it.contains("31,415"))
    expect marked(campus) == if is_mailed { List<Text>() } else { physics_and_apply }
  })
}
