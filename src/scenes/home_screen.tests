// The list of pages to change, through the page.
import calls { Seen }
import test_tabs { css, open_tab }
import server/scenarios { becomes_true, wait }
import ../../share/dates { march }
import ../account { join_by_form, signed_in }
import ../appearances
import ../campus { OnePage, busy_campus, history_of, one_page }
import ../facts { NewFact }
import ../main { play }
import ../people { id_of }
import ../teams
import ../versions { NewValue }
import ./screens { readings }

with scenarios, test_tabs

test "an editor sees their own team's pages to change, now and later" {
  play(() => {
    tab = busy_campus().ed.client.open_tab("/")
    expect tab.texts(css(".stats div")) == ["To change now 2", "Coming up 2", "Your pages 4"]
    expect tab.texts(css(".task header")) == [
      "Fee Admissions · Started today, 1 March 2027 Change to £30",
      "Helpline Finance · Started today, 1 March 2027 Change to 0222",
      "Fee Admissions · Starts in 9 days, 10 March 2027 Change to £35",
    ]
    expect tab.texts(css(".due .appearance .name")) == ["Apply", "Welcome", "Apply"]
    expect readings(tab)
      == ["Shows £25 Out of date", "Shows £35 Too early", "Shows 0111 Out of date"]
    expect tab.texts(css(".upcoming li")) == ["Apply", "Costs"]
    expect tab.count(css(".lagging")) == 0
    tab.click("Copy 0222")
    expect tab.copied() == "0222"
  })
}

test "an editor sees the office's guidance and its message beside the value" {
  play(() => {
    OnePage { ann, ed, .. } = one_page()
    fact = NewFact {
      name: "Rent",
      kind: :fee,
      office_id: ann.team_id,
      value: "£90",
      note: "Say “a week”.",
    }

    rent = ann.client.send(Server.facts.add(fact))
    _ = ed.add_page_showing("Rooms", rent, "£90")
    new = NewValue { value: "£95", starts: march(1), note: "It now includes heating." }
    ann.client.send(Server.versions.enter(Seen.of(ann.fact(rent)), new))
    expect ed.client.open_tab("/").texts(css(".task .note")) == [fact.note, new.note]
  })
}

test "both lists are in the order that their values start" {
  play(() => {
    campus = busy_campus()
    wait(24h)
    campus.ann.enter(campus.fee, "£31", on_march: 2)
    rent = campus.fay.add_fact("Rent", "£90")
    _ = campus.ed.add_page_showing("Rooms", rent, "£90")
    campus.fay.enter(rent, "£95", on_march: 3)
    expect campus.ed.client.open_tab("/").texts(css(".task hgroup")) == [
      "Helpline Finance · Started yesterday, 1 March 2027",
      "Fee Admissions · Started today, 2 March 2027",
      "Rent Finance · Starts tomorrow, 3 March 2027",
      "Fee Admissions · Starts in 8 days, 10 March 2027",
    ]
  })
}

test "someone in two teams gets the pages of both" {
  play(() => {
    campus = busy_campus()
    signed_in("admin").send(Server.teams.add_member(campus.hal.team_id, campus.ed.id))
    tab = campus.ed.client.open_tab("/")
    expect tab.texts(css(".stats dd")) == ["4", "4", "6"]
  })
}

test "an office sees which of its facts are still wrong somewhere" {
  play(() => {
    tab = busy_campus().ann.client.open_tab("/")
    expect tab.texts(css(".lagging li")) == ["Fee On display: £30 · £25 · £35 · £52 1 of 5 current"]
  })
}

test "a new value reaches each of a page's editors, and one of them clears it for both" {
  play(() => {
    OnePage { ann, ed, fee, .. } = one_page()
    (eds, eves) = (ed.client.open_tab("/"), ed.colleague("eve").client.open_tab("/"))
    expect eves.is_visible("There's nothing to change today.")
    ann.enter(fee, "£30")
    expect becomes_true(5s, () => [eds, eves].all(it => readings(it) == ["Shows £25 Out of date"]))
    wait(1s)
    eds.click("It now shows £30: Fee on Apply")
    expect eds.is_visible("Recorded that “Apply” shows £30.")
    expect becomes_true(5s, () => eves.is_visible("There's nothing to change today."))
  })
}

test "a page stays on the list if it was changed to a value that has since been corrected" {
  play(() => {
    OnePage { ann, ed, fee, .. } = one_page()
    ann.enter(fee, "£300")
    tab = ed.client.open_tab("/")
    ann.enter(fee, "£30")
    expect becomes_true(5s, () => tab.is_visible("Switch to £30"))
    wait(1s)
    tab.click("It now shows £300: Fee on Apply")
    expect readings(tab) == ["Shows £300 Out of date"]
  })
}

test "one button switches all of a card's rows, and no other fact's, and confirms nothing" {
  play(() => {
    campus = busy_campus()
    tab = campus.ed.client.open_tab("/")
    expect tab.count(css(".switch-all")) == 0
    campus.ann.enter(campus.fee, "£31")
    helpline = campus.ed.client.send(Server.appearances.on_page(campus.apply))[2].fact.id
    campus.fay.enter(helpline, "0333")
    wait(5s)
    expect tab.texts(css(".switch-all")) == ["Switch all to £31", "Switch all to 0333"]

    tab.click("Switch all to £31: Fee")
    offered: List<Text> = [
      "It now shows £31", "It now shows £31", "It now shows £31", "It now shows 0222",
    ]
    expect tab.texts(css(".controls > button:not(.icon)")) == offered
    expect tab.texts(css(".switch-all")) == ["Switch all to 0333"]
    expect history_of(campus.ed, campus.apply).size == 3

    // The rows keep that value in turn.
    campus.ann.enter(campus.fee, "£32")
    wait(5s)
    expect tab.texts(css(".controls > button:not(.icon)")) == offered
    expect tab.texts(css(".switch-all")) == ["Switch all to £32", "Switch all to 0333"]
  })
}

test "a page that left the list for a moment still offers the value that the editor read" {
  play(() => {
    OnePage { ann, ed, fee, .. } = one_page()
    ann.enter(fee, "£300")
    tab = ed.client.open_tab("/")
    for value in ["£25", "£30"] {
      ann.enter(fee, value)
      wait(5s)
    }

    tab.click("It now shows £300: Fee on Apply")
    expect readings(tab) == ["Shows £300 Out of date"]
  })
}

test "an editor can confirm the value that they read, after the office has gone back on it" {
  play(() => {
    OnePage { ann, ed, fee, .. } = one_page()
    ann.enter(fee, "£300")
    tab = ed.client.open_tab("/")
    ann.enter(fee, "£25")
    wait(5s)
    expect not tab.is_visible("There's nothing to change today.")
    expect tab.is_visible("The official value changed from £300 to £25 while this screen was open.")
    tab.click("It now shows £300: Fee on Apply")
    expect readings(tab) == ["Shows £300 Out of date"]
  })
}

test "an editor who hadn't changed their page yet clears it by switching to the value that's back" {
  play(() => {
    OnePage { ann, ed, fee, apply } = one_page()
    ann.enter(fee, "£300")
    tab = ed.client.open_tab("/")
    ann.enter(fee, "£25")
    wait(5s)
    expect readings(tab) == ["Shows £25 Current"]
    tab.click("Switch to £25")
    expect tab.is_visible("There's nothing to change today.")
    expect history_of(ed, apply) == ["ed £25"]
  })
}

test "a page that a colleague has brought up to date leaves the list, whatever it first offered" {
  play(() => {
    OnePage { ann, ed, fee, apply } = one_page()
    ann.enter(fee, "£300")
    tab = ed.client.open_tab("/")
    ann.enter(fee, "£30")
    ed.colleague("eve").confirm(apply, fee, "£30")
    expect becomes_true(5s, () => tab.is_visible("There's nothing to change today."))
  })
}

test "each row's age keeps up with the clock, and with a new confirmation" {
  play(() => {
    OnePage { ann, ed, fee, apply } = one_page()
    wait(5m)
    _ = ed.add_page_showing("Costs", fee, "£25")
    ann.enter(fee, "£30")
    tab = ed.client.open_tab("/")
    expect tab.texts(css(".appearance time")) == ["5 minutes ago", "now"]
    wait(135s)
    expect tab.texts(css(".appearance time")) == ["7 minutes ago", "2 minutes ago"]
    ed.confirm(apply, fee, "£20")
    wait(3s)
    expect tab.texts(css(".appearance time")) == ["now", "2 minutes ago"]
  })
}

test "a newcomer waits, and gets their list when they're put in a team" {
  play(() => {
    (ed, tab, admin) = (one_page().ed, open_tab("/"), signed_in("admin"))
    join_by_form(tab, "neo")
    expect tab.is_visible("Welcome") and not tab.is_visible("Facts")
    admin.send(Server.teams.add_member(ed.team_id, id_of(admin, "neo")))
    expect becomes_true(5s, () => tab.is_visible("Pages to change") and tab.is_visible("Facts"))
  })
}

test "a new server tells its admin how to begin" {
  play(() => {
    tab = signed_in("admin").open_tab("/")
    tab.click("Go to Teams")
    expect tab.is_visible("Add a team")
  })
}

test "a visitor is told what the app is, and a wrong address leads back to the start" {
  play(() => {
    visitor = open_tab(each("/", "/facts", "/forgot-password"), browser: "visitor")
    expect visitor.has_text(css("main"), "The register of which web pages repeat")
    tab = signed_in("admin").open_tab("/facts/nonsense")
    expect tab.is_visible("There's no such fact.") and tab.is_visible("Go to the start")
  })
}
