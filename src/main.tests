// Scenes run the real main on a simulated network, disk and clock.
import test_tabs { css, open_tab }
import server/scenarios
import ./support/accounts { joined }  // so that stet eval has it

// Starts the server and runs a scene. Put any settings that the server needs here, as in "LIMIT=5".
pub fn play(scene: fn()) {
  settings: [Str] = [
    "ADMIN_EMAIL=admin@example.com",
    "ADMIN_PASSWORD=a-password",
    "SMTP={scenarios.mail_relay_address("smtp")}",
    "MAIL_FROM=app@example.com",
    "SITE_URL=https://app.example",
  ]

  scenarios.run(main, settings: settings, scene)
}

test "with no settings the server starts, and its page says how to add the first lead"
    with scenarios, test_tabs {
  scenarios.run(main, () => {
    expect open_tab("/").has_text(css(".alert"), "start it with ADMIN_EMAIL and ADMIN_PASSWORD")
  })
}

test "a visitor is only asked to sign in, whichever screen they open" with scenarios, test_tabs {
  play(() => {
    tab = open_tab(each("/", "/try", "/notes", "/notes/new", "/form", "/people"))
    expect tab.is_visible("Sign in") and tab.count(css(".alert, nav")) == 0
  })
}
