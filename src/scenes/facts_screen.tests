// The list of facts, through the page.
import test_tabs { css }
import server/scenarios
import ../campus { busy_campus, in_office }
import ../main { play }

with scenarios, test_tabs

test "each fact is listed with its value, its next one and how many pages are current" {
  play(() => {
    tab = busy_campus().fay.client.open_tab("/facts")
    expect tab.texts(css("tbody tr")) == [
      "Deadline Admissions 30 June 2027 2 of 2 current",
      "Fee Admissions £30 £35 from 10 March 2027 1 of 5 current",
      "Helpline Finance 0222 0 of 1 current",
    ]
    tab.click("My office's")
    expect tab.texts(css("tbody a")) == ["Helpline"]
    tab.click("Retired")
    expect tab.texts(css("tbody a")) == ["Open day"]
  })
}

test "an office adds its first fact" {
  play(() => {
    tab = in_office("ann", "Admissions").client.open_tab("/facts")
    expect tab.is_visible("There are no facts here yet.")
    tab.click("Add a fact")
    tab.type("Name", "Deadline")
    tab.type("Kind", "date")
    tab.type("Value in force today", "2027-06-30")
    tab.click("Add")
    tab.visit("/facts")
    expect tab.texts(css("tbody tr")) == ["Deadline Admissions 30 June 2027 On no pages"]
  })
}

test "a department isn't offered a way to add one" {
  play(() => {
    expect not busy_campus().ed.client.open_tab("/facts").is_visible("Add a fact")
  })
}
