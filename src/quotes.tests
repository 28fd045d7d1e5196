import test_tabs { open_tab }
import server/scenarios
import ./account { joined }
import ./main { play }

test "a new agent has no quotes, and a visitor is asked to sign in" with scenarios, test_tabs {
  play(() => {
    expect joined("ann").open_tab("/").is_visible("No quotes yet")
    expect open_tab("/", browser: "library").is_visible("Sign in")
  })
}
