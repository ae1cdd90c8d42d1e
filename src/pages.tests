import tasks
import server/scenarios
import ./account { signed_in }
import ./campus { audited_campus, in_department }
import ./main { play }
import ./teams

with scenarios

test "a page needs a web address that nobody has registered" {
  play(() => {
    (ed, hal) = (in_department("ed", "Physics"), in_department("hal", "History"))
    _ = ed.add_page("Apply")
    (address, message) = each(
      ("http://www.uni.example/apply/", "Physics has already registered that, as “Apply”."),
      ("our home page", "Enter the page's web address."),
    )
    details = PageDetails { title: "Ours", address, team_id: hal.team_id }
    expect hal.client.send(Server.pages.register(details)) fails e and e.message == message
  })
}

// Each has two addresses under uni.example/, and whether they're one page.
const address_pairs: List<(Text, Text, Bool)> = [
  ("king's", "king%27s", true),
  ("s?q=king's", "s?q=king%27s", true),
  ("fees_(home)", "fees_%28home%29", true),
  ("a,b", "a%2Cb", true),
  ("x[1]", "x%5B1%5D", true),
  ("r", "x/../r", true),
  ("t", "./t", true),
  ("q", "q?", true),
  ("app#/fees", "app#/fees:~:text=fee", true),
  ("p", "p\u{200b}", true),
  ("a/b", "a%2Fb", false),
  ("k?x=1&y=2", "k?x=1%26y=2", false),
  ("m?x=a+b", "m?x=a%2Bb", false),
  ("u", "u?utm_source=x", false),
]

test "another spelling of a page reaches it in a sheet and is refused in a form" {
  play(() => {
    ed = audited_campus().ed
    for (first, second, is_same) in address_pairs {
      details = PageDetails { title: "First", address: "uni.example/{first}", team_id: ed.team_id }
      id = ed.client.send(Server.pages.register(details))
      row = ed.entries("Address;Title;Fact;Shows\nuni.example/{second};Second;Fee;ok")[0]
      expect (row.place == :registered(id, ed.team_id)) == is_same

      again = PageDetails { ..details, address: "uni.example/{second}" }
      reply = ed.client.post_call(Server.pages.register(again))
      expect if is_same { reply.contains("already registered") } else { reply.status() == 200 }
    }
  })
}

test "a page can't move to another's address, but can respell its own" {
  play(() => {
    ed = in_department("ed", "Physics")
    (_, costs) = (ed.add_page("Apply"), ed.add_page("Costs"))
    details = ed.client.send(Server.pages.one(costs)).details
    taking = Edit.of(details, PageDetails { ..details, address: "www.uni.example/apply/" })
    expect ed.client.send(Server.pages.update(costs, taking)) fails e
      and e.message == "Physics has already registered that, as “Apply”."

    respelling = Edit.of(details, PageDetails { ..details, address: "www.uni.example/costs/" })
    expect ed.client.send(Server.pages.update(costs, respelling)).address
      == "https://www.uni.example/costs/"
  })
}

test "of two teams that register a page at the same moment, one gets it" {
  play(() => {
    editors = [in_department("ed", "Physics"), in_department("hal", "History")]
    simulate(only: [], () => {
      replies = tasks.map_index(2, i => {
        details = PageDetails {
          title: "Apply",
          address: "uni.example",
          team_id: editors[i].team_id,
        }

        editors[i].client.post_call(Server.pages.register(details))
      })

      expect replies.count(it => it.status() == 200) == 1
      expect replies.count(it => it.contains("has already registered that")) == 1
    })
  })
}

test "nobody outside its team can register, edit or remove a page, not even an admin" {
  play(() => {
    (ed, hal) = (in_department("ed", "Physics"), in_department("hal", "History"))
    apply = ed.add_page("Apply")
    for outsider in [hal.client, signed_in("admin")] {
      OpenPage { page, details, may_change } = outsider.send(Server.pages.one(apply))
      expect not may_change
      taking = Edit.of(details, PageDetails { ..details, team_id: hal.team_id })
      expect outsider.send(Server.pages.update(apply, taking)) fails e and e.kind is :forbidden
      expect outsider.send(Server.pages.remove(Seen.of(page))) fails e and e.kind is :forbidden
      planted = PageDetails { ..details, address: "uni.example/other" }
      expect outsider.send(Server.pages.register(planted)) fails e and e.kind is :forbidden
    }
  })
}

test "a team can't be removed until it has handed its pages over" {
  play(() => {
    (ed, hal, admin) =
      (in_department("ed", "Physics"), in_department("hal", "History"), signed_in("admin"))
    apply = hal.add_page("Apply")
    removal = Server.teams.remove(Seen.of(admin.send(Server.teams.list())[0]))
    expect admin.send(removal) fails e and e.message.starts_with("History still keeps pages.")

    hal.hand_over(apply, ed.team_id)
    admin.send(removal)
    expect ed.client.send(Server.pages.one(apply)).may_change
  })
}
