import test_tabs { css, role }
import server/scenarios { becomes_true, wait }
import ../share/dates { march }
import ./account { signed_in }
import ./appearances
import ./campus { OnePage, move_to, one_page }
import ./main { play }
import ./overview
import ./people { invited }
import ./todo
import ./versions

with scenarios

test "the day turns at midnight in the zone that the admin chose" with test_tabs {
  play(() => {
    tab = signed_in("admin").open_tab("/settings")
    tab.type("Time zone", "auck")
    tab.click(role(:option, "Pacific/Auckland"))
    tab.click("Save")
    expect tab.is_visible("It's 1 March 2027 at the university.")
    wait(2h)  // A scene starts at 22:00 there.
    expect becomes_true(5s, () => tab.is_visible("It's 2 March 2027 at the university."))
  })
}

test "moving west doesn't turn the date back" {
  play(() => {
    admin = signed_in("admin")
    _ = admin.send(move_to("Pacific/Honolulu"))  // It's still February there.
    expect admin.send(Server.university.today()) == march(1)
    wait(24h)
    expect admin.send(Server.university.today()) == march(1)
    wait(1h)
    expect admin.send(Server.university.today()) == march(2)
  })
}

test "Settings warns that moving east starts tomorrow's values for good, as it does"
    with test_tabs {
  play(() => {
    (OnePage { ann, fee, .. }, admin) = (one_page(), signed_in("admin"))
    ann.enter(fee, "£30", on_march: 2)
    wait(3h)  // It's now 2 March in Auckland.
    warning = "Saving a zone where it's already tomorrow starts tomorrow's values for good."
    expect admin.open_tab("/settings").has_text(css("form"), warning)
    _ = admin.send(move_to("Pacific/Auckland"))
    _ = admin.send(Server.university.set_time_zone(Edit<Text?>.of("Pacific/Auckland", "UTC")))
    expect ann.fact(fee).in_force.value == "£30"
  })
}

test "only an admin sets the zone, and only to one that exists" {
  play(() => {
    expect invited("sam", :staff).0.send(move_to("Asia/Tokyo")) fails e and e.kind is :forbidden
    expect signed_in("admin").send(move_to("Atlantis")) fails e
      and e.message == "Choose a time zone from the list."
  })
}

test "everything goes by the university's date, and not by UTC's" {
  play(() => {
    _ = signed_in("admin").send(move_to("Pacific/Auckland"))
    OnePage { ann, ed, fee, apply } = one_page()
    ann.enter(fee, "£30", on_march: 2)
    wait(2h)  // It's now 2 March there, and 11:00 on 1 March in UTC.
    client = ed.client
    expect ed.fact(fee).in_force.value == "£30"
    expect client.send(Server.versions.history(fee))[0].phase is :in_force
    expect client.send(Server.appearances.on_page(apply))[0].appearance.standing is :outdated
    expect client.send(Server.overview.of_fact(fee)).values[0].standing is :outdated
    expect client.send(Server.overview.all_facts())[0].values[0].standing is :outdated
    expect client.send(Server.overview.all_pages())[0].standings == [:outdated]
    expect client.send(Server.todo.home())?.todo.due.size == 1
    expect client.send(Server.appearances.confirm(apply, fee, "£25")).in_force == "£30"
  })
}
