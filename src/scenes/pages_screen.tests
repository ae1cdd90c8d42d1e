// Listing, registering and removing pages, through the page.
import test_tabs { css }
import server/scenarios
import ../account { signed_in }
import ../campus { audited_campus, busy_campus, in_department }
import ../main { play }
import ../spreadsheet { audited_download, unmarked }

with scenarios, test_tabs

test "a page is listed as current only if all of its facts are" {
  play(() => {
    tab = busy_campus().hal.client.open_tab("/pages")
    expect tab.texts(css("tbody a")) == ["Courses", "Funding"]
    tab.click("The whole university")
    expect tab.texts(css("tbody tr")) == [
      "Apply uni.example/apply Physics 2 to change 3",
      "Courses uni.example/courses History 1 to change 2",
      "Funding uni.example/funding History 1 to change 1",
      "Welcome uni.example/welcome Physics 1 to change 1",
      "Visit uni.example/visit Physics Nothing tracked 0",
      "Costs uni.example/costs Physics Current 1",
    ]
  })
}

test "an editor registers a page, and follows it to a new address" {
  play(() => {
    tab = in_department("ed", "Physics").client.open_tab("/pages")
    expect tab.is_visible("No pages have been registered here yet.")
    tab.click("Register a page")
    tab.type("Title", "Apply")
    tab.type("Web address", "the apply page")
    tab.click("Register")
    expect tab.is_visible("Enter the page's web address.")
    tab.type("Web address", "uni.example/apply")
    tab.click("Register")
    expect tab.texts(css("main hgroup")) == ["Apply Kept by Physics · uni.example/apply"]

    tab.click("More for this page")
    tab.click("Edit or hand over")
    tab.type("Web address", "uni.example/join")
    tab.click("Save")
    expect tab.attribute(css(".site-link"), "href") == "https://uni.example/join"
  })
}

test "a page that's removed no longer counts for its facts" {
  play(() => {
    campus = busy_campus()
    tab = campus.ed.client.open_tab("/pages/{campus.apply}")
    tab.click("More for this page")
    tab.click("Remove")
    tab.click("Remove the page")
    expect tab.texts(css("tbody a")) == ["Welcome", "Visit", "Costs"]
    tab.visit("/facts/{campus.fee}")
    expect tab.is_visible("1 of 4")
  })
}

test "the download has the open tab's pages, whatever the search" {
  play(() => {
    tab = audited_campus().ed.client.open_tab("/pages")
    tab.click("Download CSV")
    tab.click("The whole university")
    tab.type("Search", "Courses")
    expect tab.texts(css("tbody a")) == ["Courses"]
    tab.click("Download CSV")
    expect tab.downloads().map(it => it.name) == ["my-pages.csv", "university-pages.csv"]
    expect tab.downloads().map(it => unmarked(it.text()))
      == [[audited_download[0], audited_download[2]], audited_download]
    expect tab.downloads()[0].body.starts_with("\u{feff}")
  })
}

test "an admin who is in no team, and so has no tabs, downloads the whole university" {
  play(() => {
    _ = audited_campus()
    tab = signed_in("admin").open_tab("/pages")
    tab.click("Download CSV")
    expect tab.downloads().map(it => unmarked(it.text())) == [audited_download]
  })
}
