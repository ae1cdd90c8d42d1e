import test_tabs { css, role }
import server/scenarios
import ./account { joined, signed_in }
import ./campus { in_department, in_office }
import ./main { play }
import ./people { id_of, invited }

with scenarios

test "a new server has no teams, and shows a newcomer nothing" with test_tabs {
  play(() => {
    expect signed_in("admin").open_tab("/teams").is_visible("There are no offices yet.")
    expect joined("ann").send(Server.teams.list()) fails e and e.kind is :forbidden
  })
}

test "staff add a team, put someone in it, rename it and remove it" with test_tabs {
  play(() => {
    (ann, tab) = (joined("ann"), invited("sam", :staff).0.open_tab("/teams"))
    tab.click("Add a team")
    tab.type("Name", "Admisions")
    tab.type("Kind", "office")
    tab.click("Add")
    tab.type("People in Admisions", "ann")
    tab.click(role(:option, "ann (ann@example.com)"))

    tab.click("More for Admisions")
    tab.click("Rename")
    tab.type("Name", "Admissions")
    tab.click("Save")
    anns_tab = ann.open_tab("/teams")
    expect anns_tab.texts(css(".offices h3")) == ["Admissions"]
    expect anns_tab.texts(css(".offices .members")) == ["ann"]
    expect not anns_tab.is_visible("Add a team")

    tab.click(css(".chip-remove"))
    expect ann.send(Server.teams.list()) fails e and e.kind is :forbidden

    tab.click("More for Admissions")
    tab.click("Remove")
    tab.click("Remove the team")
    expect tab.is_visible("There are no offices yet.")
  })
}

test "two teams can't share a name" {
  play(() => {
    (admin, _, ed) =
      (signed_in("admin"), in_office("ann", "Admissions"), in_department("ed", "Physics"))
    taken = "There's already a team with that name."
    expect admin.send(Server.teams.add(" admissions", :department)) fails e and e.message == taken
    expect admin.send(Server.teams.rename(ed.team_id, Edit.of("Physics", "ADMISSIONS"))) fails e
      and e.message == taken
  })
}

test "an editor can't put themselves in an office" {
  play(() => {
    (ann, ed) = (in_office("ann", "Admissions"), in_department("ed", "Physics"))
    expect ed.client.send(Server.teams.add_member(ann.team_id, ed.id)) fails e
      and e.kind is :forbidden
  })
}

test "someone is in a team once, and leaves it if their invitation is withdrawn" {
  play(() => {
    (admin, ann) = (signed_in("admin"), in_office("ann", "Admissions"))
    admin.send(Server.people.invite("bo", "bo@example.com", :member))
    bo_id = id_of(admin, "bo")
    for _ in 0..2 { admin.send(Server.teams.add_member(ann.team_id, bo_id)) }
    expect admin.send(Server.teams.list())[0].members.map(it => it.name) == ["ann", "bo"]

    admin.send(Server.people.withdraw(bo_id))
    expect admin.send(Server.teams.list())[0].members.map(it => it.name) == ["ann"]
    expect admin.send(Server.teams.add_member(ann.team_id, bo_id)) fails e and e.kind is :not_found
  })
}
