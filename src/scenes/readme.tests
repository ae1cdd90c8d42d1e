// The example in README.md, step by step. Change the two together.
import test_tabs { css, role }
import server/scenarios
import ../account { signed_in }
import ../main { play }
import ./screens { readings }

with scenarios, test_tabs

test "a newcomer follows the example, from an empty server to a confirmed page" {
  play(() => {
    tab = signed_in("admin").open_tab("/")
    tab.click("Teams")
    tab.click("Add a team")
    tab.type("Name", "Admissions")
    tab.type("Kind", "An office, which keeps facts as well")
    tab.click("Add")
    tab.type("People in Admissions", "admin")
    tab.click(role(:option, "Admin (admin@example.com)"))

    tab.click("Facts")
    tab.click("Add a fact")
    tab.type("Name", "Application fee")
    tab.type("Value in force today", "£25")
    tab.click("Add")

    tab.click("Pages")
    tab.click("Register a page")
    tab.type("Title", "How to apply")
    tab.type("Web address", "uni.example/apply")
    tab.click("Register")
    tab.click("Add a fact")
    tab.click(role(:option, "Application fee Admissions"))
    tab.click("£25 in force today")
    tab.click("Add")
    expect readings(tab) == ["Shows £25 Current"]

    tab.click("Facts")
    tab.click("Application fee")
    tab.click("Enter a new value")
    tab.type("New value", "£30")
    tab.click("Save the value")
    expect tab.texts(css(".on-display li")) == ["£25 Admissions Out of date 1 page"]

    tab.click("To change")
    expect tab.texts(css(".due .task .name")) == ["Application fee", "How to apply"]
    expect readings(tab) == ["Shows £25 Out of date"]

    tab.click("It now shows £30: Application fee on How to apply")
    expect tab.is_visible("There's nothing to change today.")
    tab.click("Facts")
    tab.click("Application fee")
    expect tab.texts(css(".on-display li")) == ["£30 Admissions Current 1 page"]
  })
}
