import test_tabs
import server/scenarios { anonymous }
import ./account { joined }
import ./main { play }

with scenarios

test "a new server has no strips, and a visitor can't ask for them" with test_tabs {
  play(() => {
    expect joined("ann").open_tab("/").is_visible("There are no strips yet.")
    expect anonymous().send(Server.shelves.list(none)) fails e and e.kind is :signed_out
  })
}
