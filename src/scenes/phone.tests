// This needs layout, so it runs in Chromium.
import test_tabs { css }
import server/scenarios
import ../account { signed_in }
import ../campus { busy_campus }
import ../main { play }
import ../people

test "each screen fits a phone" with scenarios, test_tabs {
  set_time_limit(2m)
  play(() => {
    campus = busy_campus()
    campus.ann.enter(campus.fee, "£30 for one course, or £45 for two or more, unless it's waived")
    signed_in("admin").send(Server.people.set_disabled(campus.hal.id, true))
    tab = campus.ed.client.open_tab("/")
    tab.resize(360, 780)
    for address in [
      "/",
      "/facts",
      "/facts/{campus.fee}",
      "/pages",
      "/pages/{campus.apply}",
      "/teams",
    ] {
      tab.visit(address)
      expect not tab.overflows_horizontally(css("html"))
    }
  })
}
