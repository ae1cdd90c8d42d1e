import server/scenarios
import ../share/dates { march }
import ./account { signed_in }
import ./campus { in_department, in_office }
import ./main { play }
import ./teams

with scenarios

test "a new fact's first value is in force at once, for everyone to see" {
  play(() => {
    (ann, ed) = (in_office("ann", "Admissions"), in_department("ed", "Physics"))
    deadline = ed.fact(ann.add_fact("Deadline", "2027-06-30", :date))
    expect deadline.office == "Admissions"
    expect deadline.in_force == DatedValue { value: "30 June 2027", starts: march(1), note: "" }
  })
}

test "a fact needs an office, a value of its kind and a name of its own" {
  play(() => {
    (ann, ed) = (in_office("ann", "Admissions"), in_department("ed", "Physics"))
    expect ed.add_fact("Fee", "£25") fails e and e.message == "Only an office can keep a fact."
    expect ann.add_fact("Fee", "soon", :date) fails e and e.message == "Enter a date."
    _ = ann.add_fact("Fee", "£25")
    expect ann.add_fact("fee ", "£30") fails e
      and e.message == "Admissions already has a fact with that name."
    _ = in_office("fay", "Finance").add_fact("Fee", "£30")
  })
}

test "nobody outside its office can add, edit or retire a fact, not even an admin" {
  play(() => {
    (ann, fay) = (in_office("ann", "Admissions"), in_office("fay", "Finance"))
    fee = ann.add_fact("Fee", "£25")
    refusal = "Only the office that keeps this fact can change it."
    for outsider in [fay.client, in_department("ed", "Physics").client, signed_in("admin")] {
      OpenFact { fact, details, may_change } = outsider.send(Server.facts.one(fee))
      expect not may_change
      taking = Edit.of(details, FactDetails { ..details, office_id: fay.team_id })
      expect outsider.send(Server.facts.update(fee, taking)) fails e and e.message == refusal
      expect outsider.send(Server.facts.set_retired(Seen.of(fact), true)) fails e
        and e.message == refusal
      planted = NewFact { name: "Deposit", kind: :fee, office_id: ann.team_id, value: "£1" }
      expect outsider.send(Server.facts.add(planted)) fails e
        and e.message == "You aren't in that team."
    }
  })
}

test "an office can't be removed until it has handed its facts over" {
  play(() => {
    (ann, fay, admin) =
      (in_office("ann", "Admissions"), in_office("fay", "Finance"), signed_in("admin"))
    fee = ann.add_fact("Fee", "£25")
    removal = Server.teams.remove(Seen.of(admin.send(Server.teams.list())[0]))
    expect admin.send(removal) fails e and e.message.contains("Admissions still keeps facts")

    ann.edit_fact(fee, it => FactDetails { ..it, office_id: fay.team_id })
    expect [ann, fay].map(it => it.client.send(Server.facts.one(fee)).may_change) == [false, true]
    admin.send(removal)
  })
}
