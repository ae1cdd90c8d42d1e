import calls { Seen }
import server/access_test { Customer }
import server/scenarios { anonymous }
import server/two_worlds
import ./account { joined, signed_in }
import ./campus { in_office }
import ./main { play }
import ./people { invited }
import ./teams
import ./pages

// This fails if a user can see or change what's another's, or use what's only for staff. It finds
// each export by itself. Everyone in a team may read the register, so its queries are listed.
test "each route keeps users apart" with scenarios {
  set_time_limit(5m)
  access_test.run(play, set_up_users, [
    :shared("/_calls/account/join"),
    :shared("/_calls/reset/*"),
    :shared("/_calls/teams/list"),
    :shared("/_calls/facts/one"),
    :shared("/_calls/overview/*"),
    :shared("/_calls/appearances/on_page"),
    :shared("/_calls/appearances/history"),
    :shared("/_calls/pages/one"),
    :shared("/_calls/versions/history"),
    // Any page may repeat any office's fact.
    :shared_input("/_calls/appearances/add", "fact_id"),
    // These say which team has registered an address, which the caller could look up anyway.
    :shared_reply("/_calls/pages/register"),
    :shared_reply("/_calls/pages/update"),
  ])
}

// The test above lets a `:shared` route send anything. This one plays a scene twice, changing only
// a secret, and fails if any route then sends an outsider something different.
test "only staff can tell what a member's email address is" with scenarios {
  set_time_limit(5m)
  two_worlds.run(play, worlds => {
    (admin, bo) = (signed_in("admin"), in_office("bo", "Finance").client)
    _ = worlds.secretly_either(
      owner: admin,
      outsiders: [bo, anonymous()],
      () => admin.post_call(Server.people.invite("Ann", "ann@example.com", :member)),
      () => admin.post_call(Server.people.invite("Ann", "amy@example.com", :member)),
    )

    _ = bo.post_call(Server.teams.remove(Seen.of(bo.send(Server.teams.list())[0])))
  })
}

// List what a lower role may use after `except`, so that a route that's added later is refused too.
const only_for_admins = """
  /_calls/people/* except /_calls/people/list /_calls/people/invite /_calls/people/withdraw
  /_calls/people/set_disabled
  """

const admin_settings =
  "/_calls/university/* except /_calls/university/today /_calls/university/time_zone"

// This is called for each of two users, on one server. If the test can't make an export work, it
// prints a line to add here, and a release waits for that.
fn set_up_users(name: Str) -> Customer {
  (user, signed_out, admin) =
    (in_office(name, "Office of {name}"), joined("old-{name}"), signed_in("admin"))
  expect signed_out.post("/_calls/sign_out", "").status() == 204
  ((clerk, _), (leaver, leaver_id)) =
    (invited("clerk-{name}", :staff), invited("left-{name}", :staff))
  fee = user.add_fact("Fee of {name}", "£25")
  user.enter(fee, "£30", on_march: 20)
  _ = user.add_fact("Deadline of {name}", "2027-06-30", :date)
  _ = user.add_page_showing("Page of {name}", fee, "£20")
  spare = user.client.send(Server.pages.one(user.add_page("Spare of {name}"))).page
  user.client.send(Server.pages.remove(Seen.of(spare)))
  Customer {
    people: [user.client],
    staff: [copy admin, copy clerk],  // They may see every user's data.
    staff_only: [
      "/_calls/people/*",
      "/_calls/teams/* except /_calls/teams/list /_calls/teams/mine",
      admin_settings,
    ],
    refused: [
      (signed_out, "/_calls/account/my_name"),
      (copy clerk, only_for_admins),
      (clerk, admin_settings),
    ],
    leavers: [(leaver, admin.new_call(Server.people.set_disabled(leaver_id, true)))],
  }
}
