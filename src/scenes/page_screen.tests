// The facts on one page, through the page.
import test_tabs { css, role }
import server/scenarios { becomes_true, wait }
import ../campus { AuditedCampus, audited_campus, busy_campus }
import ../main { play }
import ./screens { readings }

with scenarios, test_tabs

test "a page lists what it shows for each fact, beside the official value" {
  play(() => {
    campus = busy_campus()
    tab = campus.ann.client.open_tab("/pages/{campus.apply}")
    expect tab.texts(css(".appearance .subject")) == [
      "Deadline Admissions says 30 June 2027",
      "Fee Admissions says £30, and £35 from 10 March 2027",
      "Helpline Finance says 0222 In the footer",
    ]
    expect readings(tab)
      == ["Shows 30 June 2027 Current", "Shows £25 Out of date", "Shows 0111 Out of date"]
    expect tab.count(css("main button")) == 0  // It isn't Ann's page.
  })
}

test "an editor adds facts to a page, and has to say what it shows for each" {
  play(() => {
    ed = busy_campus().ed
    tab = ed.client.open_tab("/pages/{ed.add_page("Questions")}")
    tab.click("Add a fact")
    expect tab.texts(css("[role=option] b")) == ["Deadline", "Fee", "Helpline"]
    tab.click(role(:option, "Fee Admissions"))
    expect tab.texts(css(".choices label")) == [
      "£30 in force today",
      "£35 starts on 10 March 2027",
      "£25 an earlier value",
      "Something else",
    ]
    tab.click("Add")
    expect readings(tab).is_empty()
    tab.click("£25 an earlier value")
    tab.click("Add")

    tab.click("Add a fact")
    tab.type("Find a fact", "admissions")
    expect tab.texts(css("[role=option] b")) == ["Deadline"]
    tab.press("enter")
    tab.click("Something else")
    tab.type("The value on the page", "2027-06-30")
    tab.click("Add")
    expect readings(tab) == ["Shows 30 June 2027 Current", "Shows £25 Out of date"]
  })
}

test "the values to choose from have today's first, and one that's withdrawn last" {
  play(() => {
    AuditedCampus { ann, ed, fee, apply, .. } = audited_campus()
    for (value, day) in [("£30", 1), ("£35", 10), ("£40", 11)] {
      ann.enter(fee, value, on_march: day)
    }

    ann.withdraw(fee, 11)
    tab = ed.client.open_tab("/pages/{apply}")
    tab.click("More for Fee on Apply")
    tab.click("It shows another value")
    expect tab.texts(css(".choices label")) == [
      "£30 in force today",
      "£35 starts on 10 March 2027",
      "£25 an earlier value",
      "£40 withdrawn",
      "Something else",
    ]
  })
}

test "the value that an editor chose stands if the office changes it while the form is open" {
  play(() => {
    campus = busy_campus()
    tab = campus.ed.client.open_tab("/pages/{campus.ed.add_page("Questions")}")
    tab.click("Add a fact")
    tab.click(role(:option, "Fee Admissions"))
    tab.click("£30 in force today")
    campus.ann.enter(campus.fee, "£31")
    expect becomes_true(5s, () => tab.is_visible("£31 in force today"))
    wait(1s)
    tab.click("Add")
    expect readings(tab) == ["Shows £30 Out of date"]
  })
}
