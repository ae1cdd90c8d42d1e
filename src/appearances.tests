import tasks
import server/scenarios { kill, start, wait }
import ./account { signed_in }
import ./campus { Actor, OnePage, history_of, one_page }
import ./main { play }
import ./teams

with scenarios

fn first_on(actor: Actor, page_id: Str) -> Text {
  found = actor.client.send(Server.appearances.on_page(page_id))[0].appearance
  "{found.shown} {found.standing.name}"
}

test "a page stops being current at midnight, though nothing was saved" {
  play(() => {
    OnePage { ann, ed, fee, apply } = one_page()
    ann.enter(fee, "£30", on_march: 2)
    wait(14h + 58m)
    expect first_on(ed, apply) == "£25 current"
    wait(2m)
    expect first_on(ed, apply) == "£25 outdated"
  })
}

test "a value that's no longer in force is recorded as the editor saw it" {
  play(() => {
    OnePage { ann, ed, fee, apply } = one_page()
    for value in ["£30", "£35"] { ann.enter(fee, value) }
    expect ed.client.send(Server.appearances.confirm(apply, fee, "£30"))
      == Receipt { recorded: "£30", in_force: "£35" }
    kill()
    start([])
    expect first_on(ann, apply) == "£30 outdated"
  })
}

test "colleagues who confirm at the same moment are both in the history" {
  play(() => {
    OnePage { ed, fee, apply, .. } = one_page()
    editors = [copy ed, ed.colleague("eve")]
    simulate(only: [], () => {
      _ = tasks.map_index(2, i => editors[i].confirm(apply, fee, "£{i}"))
      expect (first_on(ed, apply), history_of(ed, apply).join(", ")) is (
        "£0 unofficial",
        "ed £0, eve £1, ed £25",
      ) | ("£1 unofficial", "eve £1, ed £0, ed £25")
    })
  })
}

test "a confirmation is saved once, even if the server crashes or its disk fails" {
  set_time_limit(2m)
  play(() => {
    OnePage { ed, fee, apply, .. } = one_page()
    same_call = ed.client.with_header("idempotency-key", "first")
    _ = simulate(() => same_call.post_call(Server.appearances.confirm(apply, fee, "£20")))
    _ = same_call.send(Server.appearances.confirm(apply, fee, "£20"))
    expect history_of(ed, apply) == ["ed £20", "ed £25"]
  })
}

test "nobody but its editors can say what a page shows, not even the fact's office" {
  play(() => {
    OnePage { ann, ed, fee, apply } = one_page()
    (deposit, leaver, admin) =
      (ann.add_fact("Deposit", "£9"), ed.colleague("lee"), signed_in("admin"))
    admin.send(Server.teams.remove_member(leaver.team_id, leaver.id))
    for outsider in [ann.client, leaver.client, admin] {
      replies = [
        outsider.post_call(Server.appearances.add(apply, deposit, "£9")),
        outsider.post_call(Server.appearances.confirm(apply, fee, "£1")),
        outsider.post_call(Server.appearances.set_spot(apply, fee, Edit.of("", "Footer"))),
        outsider.post_call(Server.appearances.remove(apply, fee, Seen.of(Text("£25")))),
      ]
      expect replies.all(it => it.status() == 403)
    }
  })
}

test "a fact is listed on a page once, and an old screen can't bring it back" {
  play(() => {
    OnePage { ann, ed, fee, apply } = one_page()
    expect ed.client.send(Server.appearances.add(apply, fee, "£20")) fails e
      and e.message == "That fact is already listed on this page."
    ed.client.send(Server.appearances.remove(apply, fee, Seen.of(Text("£25"))))
    expect ed.confirm(apply, fee, "£25") fails e
      and e.message == "That fact is no longer listed on this page."

    ann.set_retired(fee, true)
    expect ed.client.send(Server.appearances.add(apply, fee, "£25")) fails e
      and e.message == "Its office has retired that fact."
  })
}

test "a fact isn't taken off a page on which a colleague has just seen another value" {
  play(() => {
    OnePage { ed, fee, apply, .. } = one_page()
    ed.colleague("eve").confirm(apply, fee, "£20")
    expect ed.client.send(Server.appearances.remove(apply, fee, Seen.of(Text("£25")))) fails e
      and e.code == "changed_elsewhere"
  })
}
