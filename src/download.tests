import server/scenarios { anonymous, wait }
import ./account { joined, signed_in }
import ./campus { audited_campus, busy_campus, move_to }
import ./main { play }
import ./spreadsheet { audited_download, columns_of, unmarked }

with scenarios

test "a download has the whole university's pages, or just the editor's" {
  play(() => {
    ed = audited_campus().ed
    expect unmarked(ed.download(only_mine: false)) == audited_download
    expect unmarked(ed.download()) == [audited_download[0], audited_download[2]]
    expect ed.download().starts_with("\u{feff}Address,")
  })
}

test "a download is in order, and leaves out a retired fact but not its page" {
  play(() => {
    campus = busy_campus()
    _ = campus.ed.add_page("bursaries")
    rows = unmarked(campus.fay.download(only_mine: false))
    expect rows[1..].map(it => Text(it.cut(',').1 else "")) == [
      "Courses,History,Admissions,Deadline,,30 June 2027,1 March 2027,30 June 2027,Current,",
      "Courses,History,Admissions,Fee,,£25,1 March 2027,£30,Out of date,",
      "Funding,History,Admissions,Fee,,£52,1 March 2027,£30,Not official,",
      "Apply,Physics,Admissions,Deadline,,30 June 2027,1 March 2027,30 June 2027,Current,",
      "Apply,Physics,Admissions,Fee,,£25,1 March 2027,£30,Out of date,",
      "Apply,Physics,Finance,Helpline,In the footer,0111,1 March 2027,0222,Out of date,",
      "bursaries,Physics,,,,,,,,",
      "Costs,Physics,Admissions,Fee,,£30,1 March 2027,£30,Current,",
      "Visit,Physics,,,,,,,,",
      "Welcome,Physics,Admissions,Fee,,£35,1 March 2027,£30,Too early,",
    ]
  })
}

test "no cell is left for a spreadsheet to convert or run" {
  play(() => {
    campus = audited_campus()
    campus.ed.client.send(Server.appearances.add(campus.apply, campus.helpline, "0111", "=1+1"))
    for title in ["Visit", "007", "05 May", " @sum"] { _ = campus.ed.add_page(title) }
    rows = csv.rows(campus.ed.download(), ',')
    expect rows.map(it => it[1]) == ["Title", "'007", "'05 May", "'@sum", "Apply", "Apply", "Visit"]
    expect rows[5][4..] == ["Helpline", "'=1+1", "'0111", "1 March 2027", "'0111", "Current", ""]
    expect rows[6].join(",") == "https://uni.example/visit,Visit,Physics,,,,,,,,"
  })
}

test "a confirmation is dated in the university's zone, even if that was set later" {
  play(() => {
    ed = audited_campus().ed
    wait(72h)
    _ = signed_in("admin").send(move_to("Pacific/Honolulu"))
    expect columns_of(ed.download(), ["Confirmed on"]) == [["28 February 2027"]]
  })
}

test "staff who are in no team get a download, but a visitor or a member in no team doesn't" {
  play(() => {
    _ = audited_campus()
    expect unmarked(signed_in("admin").send(Server.download.sheet(false))) == audited_download
    expect anonymous().post_call(Server.download.sheet(false)).status() == 401
    expect joined("mal").post_call(Server.download.sheet(false)).status() == 403
  })
}
