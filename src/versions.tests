import calls { ExportCall }
import tasks
import server/scenarios { wait }
import ../share/dates { march }
import ./account { signed_in }
import ./campus { Actor, in_department, in_office }
import ./main { play }

with scenarios

fn phases(actor: Actor, id: Str) -> List<Text> {
  actor.client.send(Server.versions.history(id)).map(it => "{it.dated.value} {it.phase.name}")
}

fn withdraw_latest(actor: Actor, id: Str) -> ExportCall<()> {
  Server.versions.withdraw(id, actor.client.send(Server.versions.history(id))[0].id)
}

test "a value comes into force on its day, and can only be withdrawn before that" {
  play(() => {
    ann = in_office("ann", "Admissions")
    fee = ann.add_fact("Fee", "£25")
    ann.enter(fee, "£300", on_march: 2)
    ann.client.send(withdraw_latest(ann, fee))
    ann.enter(fee, "£30", on_march: 2)
    expect phases(ann, fee) == ["£30 upcoming", "£300 withdrawn", "£25 in_force"]

    wait(15h)
    expect phases(ann, fee) == ["£30 in_force", "£300 withdrawn", "£25 replaced"]
    expect ann.client.send(withdraw_latest(ann, fee)) fails e
      and e.message.starts_with("That value has already come into force.")
  })
}

test "each mistake in a new value is explained" {
  play(() => {
    ann = in_office("ann", "Admissions")
    fee = ann.add_fact("Fee", "£25")
    ann.enter(fee, "£30", on_march: 10)
    wait(24h)
    (value, day, message) = each(
      ("£28", 1, "That date has passed. Choose 2 March 2027 or later."),
      ("£28", 10, "£30 already starts that day. Withdraw it first."),
      ("£25", 9, "That's already the value for that day."),
      ("£30", 11, "That's already the value for that day."),
      (" ", 11, "Enter the fee, in up to 200 characters."),
    )
    expect ann.enter(fee, value, on_march: day) fails e and e.message == message
  })
}

test "a retired fact takes no values until it's brought back" {
  play(() => {
    ann = in_office("ann", "Admissions")
    fee = ann.add_fact("Fee", "£25")
    ann.set_retired(fee, true)
    expect ann.enter(fee, "£30") fails e and e.message.starts_with("This fact is retired.")
    ann.set_retired(fee, false)
    ann.enter(fee, "£30")
    expect phases(ann, fee) == ["£30 in_force", "£25 replaced"]
  })
}

test "nobody outside its office can enter or withdraw a value, not even an admin" {
  play(() => {
    ann = in_office("ann", "Admissions")
    fee = ann.add_fact("Fee", "£25")
    ann.enter(fee, "£30", on_march: 10)
    entry =
      Server.versions.enter(Seen.of(ann.fact(fee)), NewValue { value: "£1", starts: march(1) })
    (fay, ed) = (in_office("fay", "Finance"), in_department("ed", "Physics"))
    for outsider in [fay.client, ed.client, signed_in("admin")] {
      expect outsider.send(entry) fails e and e.kind is :forbidden
      expect outsider.send(withdraw_latest(ann, fee)) fails e and e.kind is :forbidden
    }
  })
}

test "of colleagues who enter values at the same moment, just one succeeds" {
  play(() => {
    ann = in_office("ann", "Admissions")
    fee = ann.add_fact("Fee", "£25")
    (seen, office) = (Seen.of(ann.fact(fee)), ["bo", "cy", "di"].map(it => ann.colleague(it)))
    simulate(only: [], () => {
      replies = tasks.map_index(office.size, i => {
        new = NewValue { value: "£3{i}", starts: march(1) }
        office[i].client.post_call(Server.versions.enter(seen, new))
      })

      winner = replies.find_where(it => it.status() == 200) else panic("nobody succeeded")
      expect replies.count(it => it.contains("changed_elsewhere")) == 2
      expect phases(ann, fee) == ["£3{winner} in_force", "£25 replaced"]
    })
  })
}
