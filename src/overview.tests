import server/scenarios
import ./campus { busy_campus }
import ./main { play }

with scenarios

test "each value on display is counted, with the official one first" {
  play(() => {
    campus = busy_campus()
    display = campus.ann.client.send(Server.overview.of_fact(campus.fee))
    expect display.values.map(it => "{it.value} {it.standing.name} {it.page_count}")
      == ["£30 current 1", "£25 outdated 2", "£35 early 1", "£52 unofficial 1"]
    expect display.appearances.size == 5

    listed = campus.ann.client.send(Server.overview.all_facts())
    expect listed.map(it => "{it.fact.name} {it.values.size} {it.is_mine}")
      == ["Deadline 1 true", "Fee 4 true", "Helpline 1 false", "Open day 1 true"]
  })
}

test "each page is judged on every fact that isn't retired" {
  play(() => {
    listed = busy_campus().ed.client.send(Server.overview.all_pages())
    expect listed.map(it => "{it.page.title}: {it.standings.map(one => one.name).join(" ")}") == [
      "Apply: outdated current outdated",
      "Costs: current",
      "Welcome: early",
      "Visit: ",
      "Courses: outdated current",
      "Funding: unofficial",
    ]
    expect listed.filter(it => it.is_mine).map(it => it.page.title)
      == ["Apply", "Costs", "Welcome", "Visit"]
  })
}
