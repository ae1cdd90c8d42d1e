// One fact's screen, through the page.
import test_tabs { css }
import server/scenarios { becomes_true, wait }
import ../appearances
import ../campus {
  AuditedCampus, OnePage, audited_campus, busy_campus, in_department, in_office, one_page,
}
import ../main { play }

with scenarios, test_tabs

test "an office sees each value on display, who shows it and on which pages" {
  set_time_limit(2m)  // Reading the bar's style takes Chromium.
  play(() => {
    campus = busy_campus()
    tab = campus.ann.client.open_tab("/facts/{campus.fee}")
    expect tab.texts(css(".stats dd"))
      == ["£30", "Since 1 March 2027", "£35", "From 10 March 2027, in 9 days", "1 of 5"]
    expect tab.is_visible("4 different values on display")
    expect tab.texts(css(".on-display li")) == [
      "£30 Physics Current 1 page",
      "£25 History, Physics Out of date 2 pages",
      "£35 Physics Too early 1 page",
      "£52 History Not official 1 page",
    ]
    expect tab.count(css(".share-bar > span")) == 4
    expect tab.attribute(css(".share-bar .is-outdated"), "style")?.contains("flex-grow: 2") == true
    expect tab.texts(css("tbody a")) == ["Courses", "Funding", "Apply", "Welcome", "Costs"]
    expect tab.texts(css("tbody td:nth-child(3)"))
      == ["£25 Out of date", "£52 Not official", "£25 Out of date", "£35 Too early", "£30 Current"]
    expect tab.texts(css("tbody td:nth-child(4) small"))
      == ["by hal", "by hal", "by ed", "by ed", "by ed"]
  })
}

test "up to five teams are named under a value, and any more are counted" {
  play(() => {
    AuditedCampus { ann, fee, .. } = audited_campus()
    for team in ["Art", "Law", "Maths", "Music"] {
      _ = in_department(team.lower_ascii(), team).add_page_showing(team, fee, "£25")
    }

    tab = ann.client.open_tab("/facts/{fee}")
    expect tab.texts(css(".on-display li"))
      == ["£25 Art, Law, Maths, Music, Physics Current 5 pages", "£20 History Not official 1 page"]
    _ = in_department("zoe", "Zoology").add_page_showing("Zoology", fee, "£25")
    wait(5s)
    expect tab.texts(css(".on-display li"))
      == ["£25 6 teams Current 6 pages", "£20 History Not official 1 page"]
  })
}

test "the screen follows editors' confirmations, and the date" {
  play(() => {
    campus = busy_campus()
    wait(8 * 24h + 14h + 59m)  // It's now a minute before £35 starts.
    tab = campus.ann.client.open_tab("/facts/{campus.fee}")
    campus.ed.confirm(campus.apply, campus.fee, "£30")
    expect becomes_true(5s, () => tab.is_visible("2 of 5"))

    wait(2m)
    expect tab.texts(css(".stats dd")) == ["£35", "Since 10 March 2027", "1 of 5"]
    expect tab.texts(css(".on-display li"))[..2]
      == ["£35 Physics Current 1 page", "£30 Physics Out of date 2 pages"]
  })
}

test "a fact that's on no page says so" {
  play(() => {
    ann = in_office("ann", "Admissions")
    tab = ann.client.open_tab("/facts/{ann.add_fact("Fee", "£25")}")
    expect tab.is_visible("No editor has listed this fact on a page yet.")
  })
}

// ## What its office does

test "an office enters a value, corrects a date that has passed, and withdraws the value" {
  play(() => {
    OnePage { ann, fee, .. } = one_page()
    tab = ann.client.open_tab("/facts/{fee}")
    tab.click("Enter a new value")
    expect tab.value("Starting on") == "2027-03-01"
    tab.type("New value", "£30")
    tab.type("Starting on", "2026-09-01")
    tab.type("Message for editors (optional)", "Agreed by Council.")
    tab.click("Save the value")
    expect tab.is_visible("That date has passed. Choose 1 March 2027 or later.")
    tab.type("Starting on", "2027-09-01")
    tab.click("Save the value")
    expect tab.texts(css(".timeline .row")) == ["£30 Upcoming Withdraw", "£25 In force"]
    expect tab.texts(css(".timeline p"))
      == ["From 1 September 2027", "Agreed by Council.", "From 1 March 2027"]

    tab.click("Withdraw £30")
    tab.click("Withdraw it")
    expect tab.texts(css(".timeline .row")) == ["£30 Withdrawn", "£25 In force"]
  })
}

test "the form for a new value names those that are waiting to start, soonest first" {
  play(() => {
    OnePage { ann, fee, .. } = one_page()
    tab = ann.client.open_tab("/facts/{fee}")
    tab.click("Enter a new value")
    expect tab.count(css(".waiting")) == 0
    for (value, day) in [("£40", 20), ("£35", 15), ("£30", 10)] {
      ann.enter(fee, value, on_march: day)
    }

    ann.withdraw(fee, 15)
    wait(5s)
    expect tab.texts(css("dialog .waiting div")) == ["£30 on 10 March 2027", "£40 on 20 March 2027"]
  })
}

test "someone who is typing a value is told of their colleague's, before theirs replaces it" {
  play(() => {
    OnePage { ann, fee, .. } = one_page()
    tab = ann.colleague("bo").client.open_tab("/facts/{fee}")
    tab.click("Enter a new value")
    tab.type("New value", "£31")
    ann.enter(fee, "£30")
    expect becomes_true(5s, () => tab.is_visible("Today it's £30."))
    wait(1s)
    tab.click("Save the value")
    expect tab.has_text(css("body"), "has changed since") and ann.fact(fee).in_force.value == "£30"
    tab.click("Save the value")
    expect ann.fact(fee).in_force.value == "£31"
  })
}

test "an office retires a fact, brings it back and hands it over" {
  play(() => {
    campus = busy_campus()
    tab = campus.ann.client.open_tab("/facts/{campus.fee}")
    tab.click("More for this fact")
    tab.click("Retire")
    tab.click("Retire it")
    expect not tab.is_visible("Enter a new value")
    tab.click("Bring it back")
    expect tab.is_visible("Enter a new value") and tab.is_visible("Withdraw £35")

    tab.click("More for this fact")
    tab.click("Edit or hand over")
    tab.type("Name", "Application fee")
    tab.type("Kept by", "Finance")
    tab.click("Save")
    expect tab.texts(css("main hgroup")) == ["Application fee Kept by Finance"]
    expect not tab.is_visible("Enter a new value") and not tab.is_visible("Withdraw £35")
  })
}
