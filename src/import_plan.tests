import server/scenarios { anonymous }
import ./account { joined, signed_in }
import ./audits { faulty_audit, first_audit, unknown_in_force }
import ./campus { Actor, audited_campus }
import ./imports { Preview }
import ./main { play }
import ./teams

with scenarios

fn outcome(row: PlannedRow) -> Text {
  match row.verdict {
    :accepted(entry, standing) => "{entry.label.text}, {entry.value}, {standing.name}"
    :refused(reason) => reason
  }
}

fn outcomes(actor: Actor, text: Str) -> List<Text> {
  actor.preview(text).rows.map(it => "{it.cells.number}: {outcome(it)}")
}

// What a sheet with just this row would do.
fn alone(actor: Actor, row: Str) -> Text {
  outcome(actor.preview("Address,Title,Team,Fact,Office,Shows,Where\n{row}").rows[0])
}

test "a preview has each row's page, team, fact and tidied value, and saves nothing" {
  play(() => {
    ed = audited_campus().ed
    before = ed.download(only_mine: false)
    expect outcomes(ed, first_audit) == [
      "2: New page, £9,250, unofficial",
      "3: New on page, 30 June 2027, current",
      "4: Confirmation, £25, current",
    ]

    Preview { rows, skipped } = ed.preview(first_audit)
    expect rows
        .map(it => it.cells)
        .map(it => "{it.title} {it.address} {it.team} {it.fact} {it.shows}")
      == [
        "Costs https://uni.example/costs Physics Fee £9,250",
        "Costs https://uni.example/costs Physics Deadline 30 June 2027",
        "Apply https://uni.example/apply Physics Fee £25",
      ]
    expect skipped == 1 and ed.download(only_mine: false) == before
  })
}

test "every row that has a problem comes first, with its reason" {
  play(() => {
    expect outcomes(audited_campus().ed, faulty_audit) == [
      "3: This page is History's, so only they can say what it shows.",
      "4: There's no fact with that name.",
      "5: That isn't a date like 15 January 2027 or 2027-01-15.",
      "6: Row 2 already has this page and fact.",
      "7: A new page needs a Title, of up to 120 characters.",
      "2: New page, £25, current",
    ]
  })
}

test "an office is needed only while several have a fact with that name" {
  play(() => {
    campus.AuditedCampus { ed, fay, .. } = audited_campus()
    (without, with_office) =
      ("uni.example/apply,,,Fee,,£25", "uni.example/apply,,, FEE , finance ,£25")
    expect alone(ed, with_office) == "That office has no fact with that name."
    second_fee = fay.add_fact("Fee", "£5")
    expect alone(ed, without)
      == "Admissions and Finance each have a fact with that name, so this needs an Office."
    expect alone(ed, with_office) == "New on page, £25, unofficial"
    fay.set_retired(second_fee, true)
    expect alone(ed, with_office) == "Its office has retired that fact."
    expect alone(ed, without) == "Confirmation, £25, current"
  })
}

test "a new page's team has to be the editor's, and is needed only if they have several" {
  play(() => {
    campus.AuditedCampus { ed, hal, .. } = audited_campus()
    in_history = "uni.example/new,New, history ,Fee,,£25"
    expect alone(ed, in_history) == "You aren't in a team with that name."
    expect alone(ed, "uni.example/apply,,History,Fee,,£25") == "Confirmation, £25, current"
    signed_in("admin").send(Server.teams.add_member(hal.team_id, ed.id))
    expect alone(ed, in_history) == "New page, £25, current"
    expect alone(ed, "uni.example/new,New,,Fee,,£25")
      == "You're in History and Physics, so a new page needs a Team."
  })
}

test "only a new page's first unskipped row gives its title and team" {
  play(() => {
    ed = audited_campus().ed
    audit = """
      Address,Title,Team,Fact,Shows
      uni.example/a,Skipped,History,Fee,
      uni.example/a,First,,Fee,£25
      uni.example/a,Second,History,Helpline,0111
      uni.example/b,,,Fee,£25
      uni.example/b,Too late,,Helpline,0111
      """

    expect outcomes(ed, audit) == [
      "5: A new page needs a Title, of up to 120 characters.",
      "6: This page can't be registered until row 5 is corrected.",
      "3: New page, £25, current",
      "4: New on page, 0111, current",
    ]
    expect ed.preview(audit).rows[2..]
      .all(it => (it.cells.title, it.cells.team) == ("First", "Physics"))
  })
}

test "a row is refused for whatever the forms would refuse, or for a cell too many" {
  play(() => {
    ed = audited_campus().ed
    for address in ["", "the apply page", "ftp://uni.example", "uni.example/{"a".repeat(2_000)}"] {
      expect alone(ed, "{address},New,,Fee,,£25") == "Enter the page's web address."
    }

    expect alone(ed, "uni.example/new,{"é".repeat(121)},,Fee,,£25").starts_with("A new page needs")
    apply = "uni.example/apply,,"
    expect alone(ed, "{apply},,,£25") == "There's no fact with that name."
    expect alone(ed, "{apply},Helpline,,ask") == "Enter a phone number."
    expect alone(ed, "{apply},Fee,,{"9".repeat(201)}") == "Enter the fee, in up to 200 characters."
    expect alone(ed, "{apply},Fee,,£25,{"é".repeat(501)}") == "Keep Where to 500 characters."
    expect alone(ed, "{apply},Fee,,£25,{"é".repeat(500)}") == "Confirmation, £25, current"
    expect alone(ed, "{apply},Fee,,£9,250,Footer").starts_with("This has more cells than")
  })
}

test "a row with a problem has the register's words as far as it could be followed" {
  audit = """
    Address,Title,Fact,Shows,Where
    www.uni.example/apply,Mine,fee,OK,,a cell too many
    www.uni.example/courses,Mine,fee,OK,
    www.uni.example/apply,Mine,fees,OK,
    www.uni.example/apply,Mine,fee,OK,{"x".repeat(501)}
    www.uni.example/apply,Mine,fee,OK,
    """

  play(() => {
    rows = audited_campus().ed.preview(audit).rows
    expect rows.all(it => it.verdict is :refused(_))
    expect rows.map(it => "{it.cells.title}|{it.cells.team}|{it.cells.fact}|{it.cells.shows}") == [
      "Mine||fee|OK", "Courses|History|fee|OK", "Apply|Physics|fees|OK", "Apply|Physics|Fee|£25",
      "Apply|Physics|Fee|OK",
    ]
  })
}

test "ok is the value in force, of any kind, and not the page's or one that's waiting" {
  play(() => {
    campus.AuditedCampus { ann, ed, fee, .. } = audited_campus()
    _ = ann.add_fact("Venue", "Main hall", :other)
    ann.enter(fee, "£30")
    ann.enter(fee, "£35", on_march: 10)
    expect alone(ed, "uni.example/apply,,,Fee,,ok") == "Confirmation, £30, current"
    expect alone(ed, "uni.example/apply,,,Deadline,,ok") == "New on page, 30 June 2027, current"
    expect alone(ed, "uni.example/apply,,,Venue,,ok") == "New on page, Main hall, current"
    expect alone(ed, "uni.example/new,New,,Helpline,,ok") == "New page, 0111, current"
    expect alone(ed, "uni.example/apply,,,Fee,,ok £25") == "Confirmation, ok £25, unofficial"
  })
}

test "ok is the value under In force, which has to be blank or one that has been in force" {
  play(() => {
    campus.AuditedCampus { ann, ed, fee, deadline, .. } = audited_campus()
    ann.enter(fee, "£30")
    ann.enter(fee, "£35", on_march: 10)
    ann.enter(fee, "£40", on_march: 11)
    ann.withdraw(fee, 11)
    ann.enter(deadline, "2027-07-31")
    start = "Address,Fact,Shows,In force\nuni.example/apply"
    expect outcomes(ed, "{start},Fee,ok,£25") == ["2: Confirmation, £25, outdated"]
    expect outcomes(ed, "{start},Deadline,ok,2027-06-30")
      == ["2: New on page, 30 June 2027, outdated"]
    expect outcomes(ed, "{start},Fee,£30,£25") == ["2: Confirmation, £30, current"]
    for in_force in ["", " \u{200b}", "£30"] {
      expect outcomes(ed, "{start},Fee,ok,{in_force}") == ["2: Confirmation, £30, current"]
    }

    for in_force in ["£35", "£40", "yes", "£30.00", "9".repeat(201)] {
      expect outcomes(ed, "{start},Fee,ok,{in_force}") == ["2: {unknown_in_force}"]
    }

    expect outcomes(ed, "{start},Deadline,ok,30/06/2027") == ["2: {unknown_in_force}"]
  })
}

test "a date has to be written in one of two ways" {
  expect read_value(:date, each("5 May 2027", "05 May 2027", "2027-05-05", "5\u{a0}May  2027"))
    == "5 May 2027"
  shows =
    each("5 May 27", "5 May +027", "+5 May 2027", "05/05/2027", "5-May-27", "May 5 2027", "46512")
  expect read_value(:date, shows) fails _
}

test "of two pages that an earlier release let in, a row reaches only the one that it spells" {
  var db = state.empty()
  for (id, address) in [("a", "https://uni.example/x"), ("b", "https://www.uni.example/x")] {
    db.pages.put(id, rows.Page { team_id: "physics", title: "X", address })
  }

  expect registered_id(db, "https://www.uni.example/x") == "b"
  expect registered_id(db, "https://uni.example/x") == "a"
  expect registered_id(db, "http://uni.example/x") fails _
}

test "only someone in a team gets a preview" {
  play(() => {
    _ = audited_campus()
    statuses = [signed_in("admin"), joined("mal"), anonymous()].map(it => {
      it.post_call(Server.imports.preview(first_audit)).status()
    })

    expect statuses == [403, 403, 401]
  })
}
