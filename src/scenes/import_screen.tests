// Importing an audit, through the page.
import test_tabs { BrowserTab, css, role }
import server/scenarios { becomes_true, wait }
import ../account { signed_in }
import ../audits {
  Meanwhile, after_first_audit, ditto_audits, faulty_audit, first_audit, first_audit_with,
  unknown_in_force,
}
import ../campus { Actor, AuditedCampus, audited_campus, history_of }
import ../main { play }
import ../overview
import ../spreadsheet { filled_in, register_of }
import ./screens { cells_field, preview_pasted, readings }

with scenarios, test_tabs

const saved_first_audit = "Saved: 1 page registered, 3 values recorded, 1 to change now."

fn open_import(editor: Actor) -> BrowserTab {
  tab = editor.client.open_tab("/pages")
  tab.click("Import an audit")
  tab
}

fn preview_file(tab: BrowserTab, bytes: [u8]) {
  tab.add_file("audit.csv", "text/csv", bytes)
  tab.type(css("input[type=file]"), "audit.csv")
  wait(1s)
}

fn summary(tab: BrowserTab) -> Text { tab.texts(css(".import-preview hgroup p")).join("") }
fn alert(tab: BrowserTab) -> Text { tab.texts(css("main .alert")).join("") }
fn offers_save(tab: BrowserTab) -> Bool { tab.is_visible(role(:button, "Save")) }

test "an editor previews a file or pasted cells, and saves them" {
  (is_pasted, text) = each(
    (false, Text(first_audit)),
    (false, "\u{feff}" + first_audit_with(";", "\r\n")),
    (true, first_audit_with("\t", "\n")),
  )

  play(() => {
    ed = audited_campus().ed
    (tab, before) = (open_import(ed), register_of(ed))
    if is_pasted { preview_pasted(tab, text) } else { preview_file(tab, text) }
    expect tab.texts(css("tbody tr")) == [
      "2 Costs uni.example/costs Physics Fee Admissions £9,250 Not official Top table New page",
      "3 Costs uni.example/costs Physics Deadline Admissions 30 June 2027 Current New on page",
      "4 Apply uni.example/apply Physics Fee Admissions £25 Current Confirmation",
    ]
    expect summary(tab)
      == "3 rows are ready, and 1 isn't current. Nothing is saved yet. 1 row is skipped."
    expect register_of(ed) == before

    tab.click("Save")
    expect alert(tab) == saved_first_audit and not offers_save(tab)
    expect register_of(ed) == after_first_audit
    tab.click("See what to change")
    expect tab.texts(css(".task .name")) == ["Fee", "Costs"]
  })
}

test "problems come first, and Save is offered once the sheet has been corrected" {
  play(() => {
    tab = open_import(audited_campus().ed)
    preview_file(tab, faulty_audit)
    expect tab.texts(css("tbody tr")) == [
      "3 Courses uni.example/courses History Fee £25 This page is History's, so only they can say what it shows.",
      "4 Apply uni.example/apply Physics Fees £25 There's no fact with that name.",
      "5 Apply uni.example/apply Physics Deadline Admissions 03/04/2027 That isn't a date like 15 January 2027 or 2027-01-15.",
      "6 Costs uni.example/costs Physics Fee Admissions £25 Row 2 already has this page and fact.",
      "7 uni.example/new Fee £25 A new page needs a Title, of up to 120 characters.",
      "2 Costs uni.example/costs Physics Fee Admissions £25 Current New page",
    ]
    expect summary(tab) == "5 rows have problems. Correct the sheet, and try again."
    expect not offers_save(tab)
    preview_file(tab, first_audit)
    expect offers_save(tab)
  })
}

test "the line above a preview counts every row that isn't current, but only beside Save" {
  play(() => {
    AuditedCampus { ann, ed, fee, .. } = audited_campus()
    ann.enter(fee, "£30")
    ann.enter(fee, "£35", on_march: 10)
    var text = "Address,Title,Fact,Shows\nuni.example/apply,,Fee,£30\n"
    tab = open_import(ed)
    preview_pasted(tab, text)
    expect summary(tab) == "1 row is ready. Nothing is saved yet."

    for price in [25, 35, 52] { text += "uni.example/{price},Costs,Fee,£{price}\n" }
    preview_pasted(tab, text)
    expect tab.texts(css("tbody .badge")) == ["Current", "Out of date", "Too early", "Not official"]
    expect summary(tab) == "4 rows are ready, and 3 aren't current. Nothing is saved yet."

    preview_pasted(tab, "{text}uni.example/apply,,Fees,£30\nuni.example/apply,,Deadline,")
    expect summary(tab)
      == "1 row has a problem. Correct the sheet, and try again. 1 row is skipped."
  })
}

test "an untouched download has nothing to save" {
  play(() => {
    tab = audited_campus().ed.client.open_tab("/pages?show=university")
    tab.click("Download CSV")
    tab.click("Import an audit")
    preview_file(tab, tab.downloads()[0].body)
    expect summary(tab) == "There's nothing to save. 2 rows are skipped."
    expect not offers_save(tab)
  })
}

test "a sheet of 1,000 rows is previewed a page at a time, and saved whole" {
  set_time_limit(3m)
  play(() => {
    AuditedCampus { ann, ed, .. } = audited_campus()
    _ = ann.add_fact("Deposit", "£5")
    var text = "Address,Title,Fact,Shows\n"
    for n in 0..250 {
      for cells in ["Fee,£25", "Deposit,£4", "Deadline,2027-06-30", "Helpline,0111"] {
        text += "uni.example/{n},Page {n},{cells}\n"
      }
    }

    tab = open_import(ed)
    preview_file(tab, text.replace("249,Helpline", "249,Hotline"))
    expect tab.texts(css("tbody td:first-child"))[..3] == ["1001", "2", "3"]
    preview_file(tab, text)
    expect summary(tab) == "1,000 rows are ready, and 250 aren't current. Nothing is saved yet."
    tab.click("Save")
    expect alert(tab) == "Saved: 250 pages registered, 1,000 values recorded, 250 to change now."
  })
}

test "a preview goes as soon as the cells are edited" {
  play(() => {
    tab = open_import(audited_campus().ed)
    preview_pasted(tab, first_audit)
    expect offers_save(tab)
    tab.type(cells_field, first_audit.replace("£25", "£20"))
    expect not offers_save(tab) and summary(tab) == ""
  })
}

test "a sheet that's refused whole says why, and takes the last one's preview away" {
  set_time_limit(2m)
  play(() => {
    tab = open_import(audited_campus().ed)
    header = "Address,Fact,Shows\n"
    cases: List<(List<u8>, Text)> = [
      (concat([header, "a,b,c\n".repeat(1_001)]), "That sheet has over 1,000 rows"),
      (concat(["Address,Fact\n"]), "That sheet has no Shows column."),
      (concat(["Address,Fact,Shows,Fact\n"]), "That sheet has more than one Fact column."),
      (concat([header, "a,b,\"c\n"]), "That sheet can't be read. On line 2, a quote isn't closed."),
      (
        concat([header, "a,b,", [u8(0xa3)], "25"]),
        "That file can't be read. Save it as “CSV UTF-8”",
      ),
      (concat([header, "x".repeat(2_000_000)]), "That sheet is over 2 MB."),
    ]

    for (bytes, reason) in cases {
      preview_file(tab, first_audit)
      expect offers_save(tab) and alert(tab) == ""
      preview_file(tab, bytes)
      expect alert(tab).starts_with(reason) and not offers_save(tab)
    }
  })
}

test "if the register has changed, the editor is told why, and sees a new preview" {
  set_time_limit(2m)
  change = each(Meanwhile.all)
  play(() => {
    campus = audited_campus()
    tab = open_import(campus.ed)
    preview_pasted(tab, first_audit)
    previewed = tab.texts(css("tbody tr"))
    change.happen(campus)
    wait(5s)
    expect tab.texts(css("tbody tr")) == previewed

    before = register_of(campus.ed)
    tab.click("Save")
    expect alert(tab).starts_with("Nothing was saved. {change.reason}")
    expect register_of(campus.ed) == before and tab.count(css("tbody tr")) == 3
    if change is :costs_registered | :apply_handed_over | :deadline_retired {
      expect summary(tab).contains("Correct the sheet") and not offers_save(tab)
    } else {
      wait(1s)
      tab.click("Save")
      expect alert(tab) == saved_first_audit
    }
  })
}

test "an import is saved once, whatever the network does" {
  set_time_limit(2m)

  // Nothing in the register would stop the second of these from being saved again.
  text = each(first_audit, "Address,Fact,Shows\nuni.example/apply,Fee,£25")
  play(() => {
    AuditedCampus { ed, apply, .. } = audited_campus()
    tab = open_import(ed)
    preview_pasted(tab, text)
    tab.set_network(each(:lost_request(1), :lost_reply(1), :late_request(5s), :repeat(5s)))
    tab.double_click("Save")
    wait(45s)
    expect alert(tab).starts_with("Saved: ") and history_of(ed, apply) == ["ed £25", "ed £25"]
  })
}

test "an editor who presses Save again after a long outage saves once" {
  play(() => {
    AuditedCampus { ed, apply, .. } = audited_campus()
    tab = open_import(ed)
    preview_pasted(tab, "Address,Fact,Shows\nuni.example/apply,Fee,£25")
    tab.set_network(each(:offline, :lost_reply(1_000)))
    tab.click("Save")
    wait(2m)
    tab.set_network(:ok)
    wait(1m)
    if offers_save(tab) { tab.click("Save") }
    expect alert(tab).starts_with("Saved: ") and history_of(ed, apply) == ["ed £25", "ed £25"]
  })
}

test "an admin who is in no team isn't offered an import" {
  play(() => {
    tab = signed_in("admin").open_tab("/pages")
    expect tab.is_visible("Download CSV") and not tab.is_visible("Import an audit")
    tab.visit("/pages/import")
    expect tab.is_visible("You aren't in a team, so you have no pages to import.")
  })
}

test "pasted cells with ditto marks are refused whole, with the line to correct" {
  play(() => {
    tab = open_import(audited_campus().ed)
    for audit in ditto_audits {
      preview_pasted(tab, audit)
      expect alert(tab).starts_with("That sheet can't be read. On line 3, a quote opens")
      expect tab.count(css(".import-preview")) == 0
    }
  })
}

// ## "ok"

test "an editor writes ok in their download, and their page leaves their list" {
  play(() => {
    AuditedCampus { ann, hal, fee, .. } = audited_campus()
    tab = hal.client.open_tab("/")
    expect tab.texts(css(".task .name")) == ["Fee", "Courses"]
    tab.visit("/pages")
    tab.click("Download CSV")
    tab.click("Import an audit")
    expect tab.screen().contains("just write ok under Shows")
    preview_file(
      tab,
      filled_in(tab.downloads()[0].body.utf8_lossy(), "Title", "Courses", :typed("ok")),
    )
    expect tab.texts(css("tbody tr")) == [
      "2 Courses uni.example/courses History Fee Admissions £25 Current The sheet said “ok” Confirmation",
    ]
    expect summary(tab) == "1 row is ready. Nothing is saved yet."

    tab.click("Save")
    expect alert(tab) == "Saved: 0 pages registered, 1 value recorded, 0 to change now."
    tab.visit("/")
    expect tab.count(css(".task")) == 0
    tab.visit("/pages")
    tab.click("Courses")
    expect tab.texts(css(".history li div")) == ["hal saw £25 for Fee", "hal saw £20 for Fee"]
    on_display = ann.client.send(Server.overview.of_fact(fee)).values
    expect on_display.map(it => "{it.value} on {it.page_count}") == ["£25 on 2"]
  })
}

test "ok is previewed as its value with a note, and only the value is saved" {
  audit = """
    Address,Title,Fact,Shows
    uni.example/costs,Costs,Helpline,OK
    uni.example/costs,,Deadline," Ok "
    uni.example/apply,,Fee,ok
    uni.example/costs,,Fee,£20
    """

  play(() => {
    ed = audited_campus().ed
    tab = open_import(ed)
    preview_file(tab, audit)
    expect tab.texts(css("tbody tr")) == [
      "2 Costs uni.example/costs Physics Helpline Finance 0111 Current The sheet said “ok” New page",
      "3 Costs uni.example/costs Physics Deadline Admissions 30 June 2027 Current The sheet said “ok” New on page",
      "4 Apply uni.example/apply Physics Fee Admissions £25 Current The sheet said “ok” Confirmation",
      "5 Costs uni.example/costs Physics Fee Admissions £20 Not official New on page",
    ]
    expect summary(tab) == "4 rows are ready, and 1 isn't current. Nothing is saved yet."

    tab.click("Save")
    expect alert(tab) == "Saved: 1 page registered, 4 values recorded, 1 to change now."
    expect register_of(ed)[1..] == [
      "https://uni.example/apply|Apply|Physics|Fee|In the footer|£25|Current",
      "https://uni.example/costs|Costs|Physics|Deadline||30 June 2027|Current",
      "https://uni.example/costs|Costs|Physics|Fee||£20|Not official",
      "https://uni.example/costs|Costs|Physics|Helpline||0111|Current",
    ]
    expect not ed.download().lower_ascii().contains("ok")
  })
}

test "a row with ok has the same problems as any other" {
  audit = """
    Address,Fact,Shows
    uni.example/apply,Fee,ok
    uni.example/apply/,Fee,£25
    uni.example/courses,Fee,ok
    uni.example/apply,Fees,ok
    uni.example/apply,Deadline,okay
    """

  play(() => {
    tab = open_import(audited_campus().ed)
    preview_file(tab, audit)
    expect tab.texts(css("tbody tr")) == [
      "3 Apply uni.example/apply Physics Fee Admissions £25 Row 2 already has this page and fact.",
      "4 Courses uni.example/courses History Fee ok This page is History's, so only they can say what it shows.",
      "5 Apply uni.example/apply Physics Fees ok There's no fact with that name.",
      "6 Apply uni.example/apply Physics Deadline Admissions okay That isn't a date like 15 January 2027 or 2027-01-15.",
      "2 Apply uni.example/apply Physics Fee Admissions £25 Current The sheet said “ok” Confirmation",
    ]
    expect not offers_save(tab)
  })
}

test "ok is a problem where a spreadsheet has rewritten In force" {
  audit = """
    Address,Title,Fact,In force,Shows
    uni.example/apply,,Fee,£25.00,ok
    uni.example/apply,,Helpline,111,ok
    uni.example/apply,,Deadline,2027-06-30,ok
    uni.example/costs,Costs,Fee,£25.00,£25
    uni.example/costs,,Helpline,,ok
    """

  play(() => {
    AuditedCampus { ann, fay, ed, fee, deadline, helpline, .. } = audited_campus()
    ann.enter(fee, "£30")
    ann.enter(deadline, "2027-07-31")
    fay.enter(helpline, "0222")
    tab = open_import(ed)
    preview_file(tab, audit)
    expect tab.texts(css("tbody tr")) == [
      "2 Apply uni.example/apply Physics Fee Admissions ok {unknown_in_force}",
      "3 Apply uni.example/apply Physics Helpline Finance ok {unknown_in_force}",
      "4 Apply uni.example/apply Physics Deadline Admissions 30 June 2027 Out of date The sheet said “ok” New on page",
      "5 Costs uni.example/costs Physics Fee Admissions £25 Out of date New page",
      "6 Costs uni.example/costs Physics Helpline Finance 0222 Current The sheet said “ok” New on page",
    ]
    expect not offers_save(tab)
  })
}

test "ok is just a word in a longer cell, under Where, or in a form" {
  play(() => {
    AuditedCampus { ed, apply, .. } = audited_campus()
    tab = open_import(ed)
    preview_pasted(
      tab,
      "Address,Fact,Shows,Where\nuni.example/apply,Fee,ok £25,\nuni.example/apply,Fee,,ok",
    )
    expect tab.texts(css("tbody tr"))
      == ["2 Apply uni.example/apply Physics Fee Admissions ok £25 Not official Confirmation"]
    expect summary(tab).ends_with("1 row is skipped.")

    tab.visit("/pages/{apply}")
    tab.click("More for Fee on Apply")
    tab.click("It shows another value")
    tab.click("Something else")
    tab.type("The value on the page", "ok")
    tab.click("Confirm")
    expect readings(tab) == ["Shows ok Not official"]
  })
}

test "Save records the value that's shown for ok, though the office has just replaced it" {
  play(() => {
    AuditedCampus { ann, ed, fee, apply, .. } = audited_campus()
    tab = open_import(ed)
    preview_pasted(tab, "Address,Fact,Shows\nuni.example/apply,Fee,ok")
    ann.enter(fee, "£30")
    wait(5s)
    expect tab.texts(css("tbody b")) == ["£25"]
    tab.click("Save")
    expect alert(tab) == "Saved: 0 pages registered, 1 value recorded, 1 to change now."
    expect history_of(ed, apply) == ["ed £25", "ed £25"]
  })
}
