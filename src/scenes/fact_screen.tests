// One fact's screen, through the page.
import test_tabs { css }
import server/scenarios { becomes_true, wait }
import ../appearances
import ../campus { busy_campus, in_office }
import ../main { play }

with scenarios, test_tabs

test "an office sees each value on display, who shows it and on which pages" {
  play(() => {
    campus = busy_campus()
    tab = campus.ann.client.open_tab("/facts/{campus.fee}")
    expect tab.texts(css(".stats dd"))
      == ["£30", "Since 1 March 2027", "£35", "From 10 March 2027, in 9 days", "1 of 5"]
    expect tab.is_visible("4 different values on display")
    expect tab.texts(css(".on-display li")) == [
      "£30 Physics Current 1 page",
      "£25 History, Physics Out of date 2 pages",
      "£35 Physics Too early 1 page",
      "£52 History Not official 1 page",
    ]
    expect tab.count(css(".share-bar > span")) == 4
    expect tab.attribute(css(".share-bar .is-outdated"), "style")?.contains("flex-grow: 2") == true
    expect tab.texts(css("tbody a")) == ["Courses", "Funding", "Apply", "Welcome", "Costs"]
    expect tab.texts(css("tbody td:nth-child(3)"))
      == ["£25 Out of date", "£52 Not official", "£25 Out of date", "£35 Too early", "£30 Current"]
    expect tab.texts(css("tbody td:nth-child(4) small"))
      == ["by hal", "by hal", "by ed", "by ed", "by ed"]
  })
}

test "the screen follows editors' confirmations, and the date" {
  play(() => {
    campus = busy_campus()
    wait(8 * 24h + 14h + 59m)  // It's now a minute before £35 starts.
    tab = campus.ann.client.open_tab("/facts/{campus.fee}")
    _ = campus.ed.client.send(Server.appearances.confirm(campus.apply, campus.fee, "£30"))
    expect becomes_true(5s, () => tab.is_visible("2 of 5"))

    wait(2m)
    expect tab.texts(css(".stats dd")) == ["£35", "Since 10 March 2027", "1 of 5"]
    expect tab.texts(css(".on-display li"))[..2]
      == ["£35 Physics Current 1 page", "£30 Physics Out of date 2 pages"]
  })
}

test "a fact that's on no page says so" {
  play(() => {
    ann = in_office("ann", "Admissions")
    tab = ann.client.open_tab("/facts/{ann.add_fact("Fee", "£25")}")
    expect tab.is_visible("No editor has listed this fact on a page yet.")
  })
}
