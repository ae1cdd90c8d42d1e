// The mark on a team none of whose people would be mailed.
import test_tabs { css }
import server/scenarios { anonymous, becomes_true, checkpoint, wait }
import ../account { mailed_code, signed_in }
import ../appearances { OnePage, one_page }
import ../campus { in_department }
import ../main { play }
import ../people { id_of }
import ../reminders { inbox_after }
import ../reset
import ../teams

with scenarios, test_tabs

// What's marked under Teams, on the fact's screen and on the page's.
fn marked(campus: OnePage) -> List<Text> {
  tab = campus.ann.client.open_tab("/teams")
  var found = tab.texts(css(".teams li:has(.nobody) h3"))
  tab.visit("/facts/{campus.fee}")
  found.append(tab.texts(css("tbody tr:has(.nobody) a")))
  tab.visit("/pages/{campus.apply}")
  found.append(tab.texts(css("main hgroup .nobody")))
  tab.close()
  found
}

const physics_and_apply: List<Text> = ["Physics", "Apply", "Nobody to tell"]

test "a team is marked while its people are disabled or only invited, and staff see which" {
  play(() => {
    (campus, hal, admin) = (one_page(), in_department("hal", "History"), signed_in("admin"))
    _ = hal.add_page_showing("Courses", campus.fee, "£25")
    campus.ann.enter(campus.fee, "£30")
    wait(2h)
    expect marked(campus).is_empty()
    admin.send(Server.people.set_disabled(campus.ed.id, true))
    expect marked(campus) == physics_and_apply

    since = checkpoint()
    admin.send(Server.people.invite("Ivy", "ivy@example.com", :member))
    admin.send(Server.teams.add_member(campus.ed.team_id, id_of(admin, "ivy")))
    code = mailed_code("ivy", since)
    wait(2h)
    expect marked(campus) == physics_and_apply
    staffs_tab = admin.open_tab("/teams")
    expect staffs_tab.texts(css(".chip")) == ["ann", "hal", "ed Disabled", "Ivy Invited"]
    staffs_tab.close()

    tab = campus.ann.client.open_tab("/teams")
    expect tab.texts(css(".members")) == ["ann", "hal", "ed, Ivy"]
    expect tab.is_visible("Nobody to tell")
    anonymous().send(Server.reset.set_password(code, "a-password"))
    expect becomes_true(5s, () => not tab.is_visible("Nobody to tell"))
    tab.close()
    expect marked(campus).is_empty()
    expect inbox_after(48h, "ivy").map(it => it.contains("- Apply")) == [true]
  })
}
