import test_tabs
import server/scenarios
import ./account { joined, signed_in }
import ./main { play }

with scenarios

test "a new server has no teams, and shows a newcomer nothing" with test_tabs {
  play(() => {
    expect signed_in("admin").open_tab("/").is_visible("There are no teams yet.")
    expect joined("ann").send(Server.teams.list()) fails e and e.kind is :forbidden
  })
}
