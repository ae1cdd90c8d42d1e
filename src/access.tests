import calls { Seen }
import server/access_test { Customer }
import server/scenarios { TestClient, anonymous }
import server/two_worlds
import ../share/dates { march }
import ./account { joined, signed_in }
import ./appearances
import ./campus { Actor, OnePage, in_office, move_to, one_page }
import ./download
import ./facts { FactSummary, NewFact }
import ./imports
import ./main { play }
import ./overview
import ./pages
import ./people { invited }
import ./teams
import ./todo
import ./versions { NewValue }

// This fails if a user can see or change what's another's, or use what's only for staff. It finds
// each export by itself. Everyone in a team may read the register, so its queries are listed.
test "each route keeps users apart" with scenarios {
  set_time_limit(5m)
  access_test.run(play, set_up_users, [
    :shared("/_calls/account/join"),
    :shared("/_calls/reset/*"),
    :shared("/_calls/teams/list"),
    :shared("/_calls/teams/with_nobody_to_tell"),
    :shared("/_calls/download/sheet"),
    :shared("/_calls/facts/one"),
    :shared("/_calls/overview/*"),
    :shared("/_calls/appearances/on_page"),
    :shared("/_calls/appearances/history"),
    :shared("/_calls/pages/one"),
    :shared("/_calls/versions/history"),
    // Any page may repeat any office's fact.
    :shared_input("/_calls/appearances/add", "fact_id"),
    // These say which team has registered an address, which the caller could look up anyway.
    :shared_reply("/_calls/pages/register"),
    :shared_reply("/_calls/pages/update"),
  ])
}

// The test above lets a `:shared` route send anything. This one plays a scene twice, changing only
// a secret, and fails if any route then sends an outsider something different.
test "only staff can tell what a member's email address is" with scenarios {
  set_time_limit(5m)
  two_worlds.run(play, worlds => {
    (admin, bo) = (signed_in("admin"), in_office("bo", "Finance"))
    fee = bo.fact(bo.add_fact("Fee", "£25"))
    _ = worlds.secretly_either(
      owner: admin,
      outsiders: [bo.client, anonymous()],
      () => admin.post_call(Server.people.invite("Ann", "ann@example.com", :member)),
      () => admin.post_call(Server.people.invite("Ann", "amy@example.com", :member)),
    )

    try_other_writes(bo.client, bo, fee)
  })
}

test "someone who is in no team can't tell what next year's fee will be" with scenarios {
  set_time_limit(5m)
  two_worlds.run(play, worlds => {
    (ann, stranger) = (in_office("ann", "Admissions"), joined("mal"))
    fee = ann.add_fact("Fee", "£25")
    _ = ann.add_page_showing("Apply", fee, "£25")
    (seen, starts) = (Seen.of(ann.fact(fee)), march(20))
    _ = worlds.secretly_either(
      owner: ann.client,
      outsiders: [stranger, anonymous()],
      () => ann.client.post_call(Server.versions.enter(seen, NewValue { value: "£30", starts })),
      () => ann.client.post_call(Server.versions.enter(seen, NewValue { value: "£40", starts })),
    )

    try_other_writes(stranger, ann, seen.value)
  })
}

// privacy.stet proves this of the exports that it lists. This also finds one that's added later.
test "someone who is in no team can't tell what's in the register" with scenarios {
  set_time_limit(5m)
  two_worlds.run(play, worlds => {
    (ann, stranger) = (in_office("ann", "Admissions"), joined("mal"))
    fee = ann.fact(ann.add_fact("Fee", "£25"))
    _ = worlds.secretly_either(
      owner: ann.client,
      outsiders: [stranger],
      () => fill_register(ann, "Rent", "£30"),
      () => fill_register(ann, "Fine", "£40"),
    )

    try_other_writes(stranger, ann, fee)
  })
}

fn fill_register(ann: Actor, name: Str, value: Str) -> scenarios.Reply {
  page = ann.add_page_showing(name, ann.add_fact(name, value), value)
  ann.client.post_call(Server.appearances.on_page(page))
}

// These are the writes for which two_worlds can't make up arguments.
fn try_other_writes(outsider: TestClient, insider: Actor, fact: FactSummary) {
  new_fact = NewFact { name: "Deposit", kind: :fee, office_id: insider.team_id, value: "£30" }
  guess = NewValue { value: "£30", starts: march(20) }
  team = insider.client.send(Server.teams.list())[0]
  audit = "Address,Title,Fact,Shows\nuni.example/audit,Audit,{fact.name},£30"
  _ = outsider.post_call(Server.imports.preview(audit))
  _ = outsider.post_call(Server.imports.save(audit, insider.entries(audit)))
  _ = outsider.post_call(Server.facts.add(new_fact))
  _ = outsider.post_call(Server.versions.enter(Seen.of(fact), guess))
  _ = outsider.post_call(Server.facts.set_retired(Seen.of(fact), true))
  _ = outsider.post_call(Server.teams.remove(Seen.of(team)))
  _ = outsider.post_call(move_to("Asia/Tokyo"))
}

test "no query shows the register to someone who is in no team, or has left theirs" with scenarios {
  play(() => {
    OnePage { ed, fee, apply, .. } = one_page()
    signed_in("admin").send(Server.teams.remove_member(ed.team_id, ed.id))
    for outsider in [joined("mal"), ed.client] {
      replies = [
        outsider.post_call(Server.teams.list()),
        outsider.post_call(Server.teams.with_nobody_to_tell()),
        outsider.post_call(Server.facts.one(fee)),
        outsider.post_call(Server.versions.history(fee)),
        outsider.post_call(Server.pages.one(apply)),
        outsider.post_call(Server.appearances.on_page(apply)),
        outsider.post_call(Server.appearances.history(apply)),
        outsider.post_call(Server.overview.of_fact(fee)),
        outsider.post_call(Server.overview.all_facts()),
        outsider.post_call(Server.overview.all_pages()),
        outsider.post_call(Server.download.sheet(false)),
        outsider.post_call(Server.imports.preview("Address,Fact,Shows")),
      ]
      expect replies.all(it => it.contains("You can use the register once you're in a team."))
      expect outsider.send(Server.todo.home()) is none
    }
  })
}

// List what a lower role may use after `except`, so that a route that's added later is refused too.
const only_for_admins = """
  /_calls/people/* except /_calls/people/list /_calls/people/invite /_calls/people/withdraw
  /_calls/people/set_disabled
  """

const admin_settings =
  "/_calls/university/* except /_calls/university/today /_calls/university/time_zone"

// This is called for each of two users, on one server. If the test can't make an export work, it
// prints a line to add here, and a release waits for that.
fn set_up_users(name: Str) -> Customer {
  (user, signed_out, admin) =
    (in_office(name, "Office of {name}"), joined("old-{name}"), signed_in("admin"))
  expect signed_out.post("/_calls/sign_out", "").status() == 204
  ((clerk, _), (leaver, leaver_id)) =
    (invited("clerk-{name}", :staff), invited("left-{name}", :staff))
  fee = user.add_fact("Fee of {name}", "£25")
  user.enter(fee, "£30", on_march: 20)
  _ = user.add_fact("Deadline of {name}", "2027-06-30", :date)
  _ = user.add_page_showing("Page of {name}", fee, "£20")
  audit = "Address,Title,Fact,Shows\nuni.example/{name},Audit of {name},Fee of {name},£25"
  _ = user.import_sheet(audit)
  spare = user.client.send(Server.pages.one(user.add_page("Spare of {name}"))).page
  user.client.send(Server.pages.remove(Seen.of(spare)))
  Customer {
    people: [user.client],
    staff: [copy admin, copy clerk],  // They may see every user's data.
    staff_only: [
      "/_calls/people/*",
      "/_calls/teams/* except /_calls/teams/list /_calls/teams/mine /_calls/teams/with_nobody_to_tell",
      admin_settings,
    ],
    refused: [
      (signed_out, "/_calls/account/my_name"),
      (copy clerk, only_for_admins),
      (clerk, admin_settings),
    ],
    leavers: [(leaver, admin.new_call(Server.people.set_disabled(leaver_id, true)))],
  }
}
