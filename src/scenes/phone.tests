// This needs layout, so it runs in Chromium.
import test_tabs { css }
import server/scenarios
import ../account { signed_in }
import ../audits { faulty_audit }
import ../campus { busy_campus }
import ../main { play }
import ../people
import ./screens { preview_pasted }

test "each screen fits a phone" with scenarios, test_tabs {
  set_time_limit(2m)
  play(() => {
    campus = busy_campus()
    campus.ann.enter(campus.fee, "£30 for one course, or £45 for two or more, unless it's waived")
    signed_in("admin").send(Server.people.set_disabled(campus.hal.id, true))
    tab = campus.ed.client.open_tab("/")
    tab.resize(360, 780)
    for address in [
      "/",
      "/facts",
      "/facts/{campus.fee}",
      "/pages",
      "/pages/{campus.apply}",
      "/teams",
    ] {
      tab.visit(address)
      expect not tab.overflows_horizontally(css("html"))
    }

    tab.visit("/pages/import")
    preview_pasted(tab, "{faulty_audit}\nuni.example/{"a".repeat(200)},Long,Fee,£25")
    expect tab.count(css("tbody tr")) == 7 and not tab.overflows_horizontally(css("html"))
  })
}

test "the first screen's three counts share one row on a phone" with scenarios, test_tabs {
  set_time_limit(2m)
  play(() => {
    tab = busy_campus().ed.client.open_tab("/")
    for width in [320, 390] {
      tab.resize(width, 780)
      tops = [1, 2, 3].map(n => tab.bounding_box(css(".stats > :nth-child({n}) dd")).y)
      expect tops == [tops[0], tops[0], tops[0]]
      expect not tab.overflows_horizontally(css("html"))
    }
  })
}
