import test_tabs
import server/scenarios { anonymous }
import ./account { joined }
import ./main { play }

test "a new binder is empty, and nobody reads it without signing in" with scenarios, test_tabs {
  play(() => {
    expect joined("ann").open_tab("/systems").is_visible("No systems have been recorded yet.")
    expect anonymous().send(Server.binder.contents()) fails e and e.kind is :signed_out
  })
}
