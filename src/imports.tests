import calls { Edit }
import tasks
import server/scenarios { anonymous, checkpoint, wait }
import ../share/values
import ./account { joined, signed_in }
import ./appearances
import ./audits {
  Meanwhile, after_first_audit, faulty_audit, first_audit, first_audit_with, unknown_in_force,
}
import ./campus { Actor, AuditedCampus, audited_campus, history_of, move_to }
import ./mailbox { inbox, inbox_after }
import ./main { play }
import ./pages { PageDetails }
import ./spreadsheet { columns_of, filled_in, register_of }
import ./todo

with scenarios

const apply_shows_25 = "Address,Fact,Shows\nuni.example/apply,Fee,£25"

fn outcome(pages_registered: Int, values_recorded: Int, to_change_now: Int) -> Outcome {
  Outcome { pages_registered, values_recorded, to_change_now }
}

test "an import registers, lists and confirms in the editor's name, and mails nobody" {
  audit =
    each(first_audit, first_audit_with("\t", "\n"), "\u{feff}" + first_audit_with(";", "\r\n"))
  play(() => {
    (AuditedCampus { ed, apply, .. }, since) = (audited_campus(), checkpoint())
    expect ed.import_sheet(audit) == outcome(1, 3, 1)
    expect register_of(ed) == after_first_audit
    expect history_of(ed, apply) == ["ed £25", "ed £25"]
    due = ed.client.send(Server.todo.home())?.todo.due else []
    expect due.flat_map(task => task.appearances.map(it => "{task.fact.name} on {it.page.title}"))
      == ["Fee on Costs"]
    wait(48h)
    expect ["ann", "fay", "ed", "hal"].all(name => inbox(name, since).is_empty())
  })
}

test "a Where replaces the old note" {
  play(() => {
    ed = audited_campus().ed
    _ = ed.import_sheet("Address,Fact,Shows,Where\nuni.example/apply,Fee,£25,Sidebar")
    expect register_of(ed)[1] == "https://uni.example/apply|Apply|Physics|Fee|Sidebar|£25|Current"
  })
}

test "a sheet with a problem isn't saved, even in part, if it's sent without the screen" {
  play(() => {
    ed = audited_campus().ed
    before = register_of(ed)
    for entries in [ed.entries(faulty_audit), []] {
      expect ed.client.send(Server.imports.save(faulty_audit, entries)) fails e
        and e.message.contains("Row 3: This page is History's")
    }

    expect register_of(ed) == before
  })
}

test "only what's in both the sheet and the preview can be saved" {
  play(() => {
    ed = audited_campus().ed
    (before, entries) = (register_of(ed), ed.entries(first_audit))
    altered = entries[..2] + [Entry { ..entries[2], value: "£1" }]
    for forged in [altered, entries[..2], entries + [entries[2]], entries.reversed()] {
      expect ed.client.send(Server.imports.save(first_audit, forged)) fails e
        and e.code == "preview_again"
    }

    expect ed.client.send(Server.imports.save("Address,Fact,Shows", entries)) fails e
      and e.message == "There's nothing to save."
    expect register_of(ed) == before
  })
}

test "nobody can save another editor's preview" {
  play(() => {
    AuditedCampus { ed, hal, .. } = audited_campus()
    statuses = [hal.client, signed_in("admin"), joined("mal"), anonymous()].map(it => {
      it.post_call(Server.imports.save(first_audit, ed.entries(first_audit))).status()
    })

    expect statuses == [400, 403, 403, 401]
  })
}

// ## A download that comes back

test "a download confirms only what's been written under Shows" {
  play(() => {
    AuditedCampus { ed, apply, .. } = audited_campus()
    file = ed.download(only_mine: false)
    expect ed.preview(file) == Preview { rows: [], skipped: 2 }
    expect ed.import_sheet(filled_in(file, "Title", "Apply", :typed("£20"))) == outcome(0, 1, 1)
    expect history_of(ed, apply) == ["ed £20", "ed £25"]
  })
}

test "a cell that's copied into Shows loses its mark, and so does its note" {
  play(() => {
    AuditedCampus { ed, apply, helpline, .. } = audited_campus()
    ed.client.send(Server.appearances.add(apply, helpline, "0111", "=1+1"))
    _ = ed.add_page("Visit")
    (before, file) = (register_of(ed), ed.download())
    expect ed.import_sheet(filled_in(file, "Fact", "Helpline", :copied_from("Listed as")))
      == outcome(0, 1, 0)
    expect history_of(ed, apply) == ["ed 0111", "ed 0111", "ed £25"]
    expect register_of(ed) == before
    expect before[2] == "https://uni.example/apply|Apply|Physics|Helpline|=1+1|0111|Current"
  })
}

// ## Changes since the preview

test "a new official value doesn't stop a save, which records what was previewed" {
  play(() => {
    AuditedCampus { ann, ed, fee, .. } = audited_campus()
    entries = ed.entries(apply_shows_25)
    ann.enter(fee, "£30")
    expect ed.client.send(Server.imports.save(apply_shows_25, entries)) == outcome(0, 1, 1)
    expect register_of(ed)[1].ends_with("|£25|Out of date")
  })
}

test "nor does a new title, or a colleague's confirmation and note" {
  play(() => {
    AuditedCampus { ed, fee, apply, .. } = audited_campus()
    (entries, eve) = (ed.entries(apply_shows_25), ed.colleague("eve"))
    eve.edit_page(apply, it => PageDetails { ..it, title: "Join" })
    eve.confirm(apply, fee, "£20")
    _ = eve.client.send(Server.appearances.set_spot(apply, fee, Edit.of("In the footer", "Top")))
    expect ed.client.send(Server.imports.save(apply_shows_25, entries)) == outcome(0, 1, 0)
    expect register_of(ed)[1] == "https://uni.example/apply|Join|Physics|Fee|Top|£25|Current"
  })
}

test "an import answers a value that was taken back, so no second mail is sent" {
  play(() => {
    AuditedCampus { ann, ed, fee, .. } = audited_campus()
    ann.enter(fee, "£300", on_march: 10)
    expect inbox_after(2h, "ed").size == 1
    ann.withdraw(fee, 10)
    _ = ed.import_sheet(apply_shows_25)
    expect inbox_after(48h, "ed").is_empty()
  })
}

test "nothing is saved if a row would be refused, get another label, or reach something else" {
  change = each(Meanwhile.all)
  play(() => {
    campus = audited_campus()
    entries = campus.ed.entries(first_audit)
    change.happen(campus)
    before = register_of(campus.ed)
    expect campus.ed.client.send(Server.imports.save(first_audit, entries)) fails e
      and e.message.starts_with("Nothing was saved. {change.reason}")
    expect register_of(campus.ed) == before
  })
}

test "a long list of changes is cut short" {
  rows = [2, 3, 4, 5, 6, 7, 8].map(number => PlannedRow {
    cells: import_plan.Cells { number, address: "", fact: "", shows: "" },
    verdict: :refused("No."),
  })

  expect check_unchanged(rows, []) fails e
    and e.message.ends_with("Row 5: No. Row 6: No. 2 other rows have changed too.")
}

// ## "ok"

const apply_is_ok = "Address,Fact,Shows\nuni.example/apply,Fee,ok"

// Gives the value and the standing of each row that's ready.
fn previewed(actor: Actor, text: Str) -> List<Text> {
  actor.preview(text).rows.filter_map(row => {
    :accepted(entry, standing) = row.verdict else return none
    "{entry.number}: {entry.value} {standing.name}"
  })
}

test "ok confirms today's value, and the page still has to change to the next one" {
  play(() => {
    AuditedCampus { ann, ed, fee, apply, .. } = audited_campus()
    ann.enter(fee, "£30", on_march: 10)
    file = ed.download()
    expect ed.import_sheet(filled_in(file, "Title", "Apply", :typed("ok"))) == outcome(0, 1, 0)
    expect history_of(ed, apply) == ["ed £25", "ed £25"]
    expect register_of(ed)[1].ends_with("|£25|Current")
    upcoming = ed.client.send(Server.todo.home())?.todo.upcoming else []
    expect upcoming.flat_map(
      task => task.appearances.map(it => "{it.page.title} to {task.target.value}")
    ) == ["Apply to £30"]
  })
}

test "ok is saved as it was previewed, even if another value has started since" {
  is_overnight = each(false, true)
  play(() => {
    AuditedCampus { ann, ed, fee, apply, .. } = audited_campus()
    entries = ed.entries(apply_is_ok)
    expect entries == ed.entries(apply_shows_25)
    ann.enter(fee, "£30", on_march: if is_overnight { 2 } else { 1 })
    if is_overnight { wait(14h) }
    expect ed.client.send(Server.imports.save(apply_is_ok, entries)) == outcome(0, 1, 1)
    expect history_of(ed, apply) == ["ed £25", "ed £25"]
    expect register_of(ed)[1].ends_with("|£25|Out of date")
  })
}

test "so is an ok that's saved just as the office enters another value" {
  set_time_limit(2m)
  play(() => {
    AuditedCampus { ann, ed, fee, .. } = audited_campus()
    entries = ed.entries(apply_is_ok)
    simulate(only: [], () => {
      _ = tasks.map_index(2, i => {
        if i == 0 {
          ann.enter(fee, "£30")
        } else {
          _ = ed.client.send(Server.imports.save(apply_is_ok, entries))
        }

        i
      })

      expect register_of(ed)[1].ends_with("|£25|Out of date")
    })
  })
}

test "ok in an old download is the value that it gave, so the page still has to change" {
  play(() => {
    AuditedCampus { ann, ed, fay, fee, helpline, apply, .. } = audited_campus()
    ed.client.send(Server.appearances.add(apply, helpline, "0999"))
    ann.enter(fee, "£30", on_march: 2)
    file = ed.download()
    fay.enter(helpline, "0222")
    wait(24h)
    expect ed.import_sheet(filled_in(file, "Title", "Apply", :typed("ok"))) == outcome(0, 2, 2)
    expect register_of(ed)[1..] == [
      "https://uni.example/apply|Apply|Physics|Fee|In the footer|£25|Out of date",
      "https://uni.example/apply|Apply|Physics|Helpline||0111|Out of date",
    ]
  })
}

test "a download, a preview and a save all go by the university's date" {
  play(() => {
    AuditedCampus { ann, ed, fee, .. } = audited_campus()
    ann.enter(fee, "£30", on_march: 2)
    ok_beside_30 = "Address,Fact,Shows,In force\nuni.example/apply,Fee,ok,£30"
    expect ed.preview(ok_beside_30).rows.map(it => it.verdict) == [:refused(unknown_in_force)]

    _ = signed_in("admin").send(move_to("Pacific/Auckland"))  // It's already 2 March there.
    expect columns_of(ed.download(), ["In force", "Standing"]) == [["£30", "Out of date"]]
    expect previewed(ed, ok_beside_30) == ["2: £30 current"]
    expect previewed(ed, apply_is_ok) == ["2: £30 current"]
    expect ed.import_sheet(apply_is_ok) == outcome(0, 1, 0)
    expect columns_of(ed.download(), ["Confirmed on"]) == [["2 March 2027"]]
  })
}

test "each ok keeps its previewed value when the office goes back, and is counted as it then stands" {
  audit = """
    Address,Title,Fact,In force,Shows
    uni.example/apply,,Fee,,ok
    uni.example/costs,Costs,Fee,£25,ok
    """

  play(() => {
    AuditedCampus { ann, ed, fee, .. } = audited_campus()
    ann.enter(fee, "£30")
    expect previewed(ed, audit) == ["2: £30 current", "3: £25 outdated"]
    entries = ed.entries(audit)
    ann.enter(fee, "£25")
    expect ed.client.send(Server.imports.save(audit, entries)) == outcome(1, 2, 1)
    expect columns_of(ed.download(), ["Title", "Listed as", "Standing"])
      == [["Apply", "£30", "Out of date"], ["Costs", "£25", "Current"]]
  })
}

test "ok can't be saved as a value that has never been in force" {
  play(() => {
    AuditedCampus { ann, ed, fee, apply, .. } = audited_campus()
    ann.enter(fee, "£30", on_march: 10)
    ann.enter(fee, "£35", on_march: 11)
    ann.withdraw(fee, 11)
    entry = ed.entries(apply_is_ok)[0]
    forged: List<values.Value> = ["ok", "£1", "£30", "£35"]
    for value in forged {
      expect ed.client.send(Server.imports.save(apply_is_ok, [Entry { ..entry, value }])) fails e
        and e.message == "Nothing was saved. Row 2 isn't as it was previewed."
    }

    expect history_of(ed, apply) == ["ed £25"]
  })
}

test "ok can't be saved as another value than its In force, whichever preview is sent" {
  (in_force, previewed) = each(("£25", "£30"), ("£30", "£25"), ("£25.00", "£30"), ("£25.00", "£25"))
  play(() => {
    AuditedCampus { ann, ed, fee, apply, .. } = audited_campus()
    ann.enter(fee, "£30")
    start = "Address,Fact,Shows,In force\nuni.example/apply,Fee,ok"
    entries = ed.entries("{start},{previewed}")
    expect ed.client.send(Server.imports.save("{start},{in_force}", entries)) fails e
      and e.code == "preview_again"
    expect history_of(ed, apply) == ["ed £25"]
  })
}

test "1,000 rows with ok are saved and mail nobody, and 1,001 are refused" {
  set_time_limit(3m)
  play(() => {
    (ed, since) = (audited_campus().ed, checkpoint())
    var text = "Address,Title,Fact,Shows\n"
    for n in 0..500 {
      text += "uni.example/{n},Page {n},Fee,ok\nuni.example/{n},,Helpline,ok\n"
    }

    expect ed.entries("{text}uni.example/500,Page 500,Fee,ok") fails e
      and e.message.starts_with("That sheet has over 1,000 rows")
    expect ed.import_sheet(text) == outcome(500, 1_000, 0)
    wait(48h)
    expect ["ann", "fay", "ed", "hal"].all(name => inbox(name, since).is_empty())
  })
}

// ## Crashes and races

test "an import is saved whole and once, even if the server crashes or its disk fails" {
  set_time_limit(3m)
  play(() => {
    AuditedCampus { ed, apply, .. } = audited_campus()
    (before, entries) = (register_of(ed), ed.entries(first_audit))
    same_call = ed.client.with_header("idempotency-key", "first")
    _ = simulate(() => same_call.post_call(Server.imports.save(first_audit, entries)))
    expect [before, after_first_audit].has(register_of(ed))
    expect same_call.send(Server.imports.save(first_audit, entries)) == outcome(1, 3, 1)
    expect register_of(ed) == after_first_audit and history_of(ed, apply).size == 2
  })
}

test "of two colleagues who save the same new page at once, just one does" {
  set_time_limit(2m)
  play(() => {
    AuditedCampus { ed, apply, .. } = audited_campus()
    (editors, entries) = ([copy ed, ed.colleague("eve")], ed.entries(first_audit))
    simulate(only: [], () => {
      statuses = tasks.map_index(
        2,
        i => editors[i].client.post_call(Server.imports.save(first_audit, entries)).status(),
      )
      expect statuses.sorted() == [200, 400]
      expect register_of(ed) == after_first_audit and history_of(ed, apply).size == 2
    })
  })
}
