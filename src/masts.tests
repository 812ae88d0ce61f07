import test_tabs
import server/scenarios { anonymous }
import ./account { joined }
import ./main { play }

with scenarios

test "a new register has no masts, and a visitor can't read it" with test_tabs {
  play(() => {
    expect joined("ann").open_tab("/").is_visible("No masts are listed yet.")
    expect anonymous().send(Server.masts.list()) fails e and e.kind is :signed_out
  })
}
