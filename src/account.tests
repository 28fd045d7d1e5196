import test_tabs { css, open_tab }
import server/scenarios { anonymous, checkpoint, wait }
import ./main { play }
import ./support/accounts { joined, sign_in_by_form, signed_in }

test "signing in takes the right password, which its owner can change" with scenarios, test_tabs {
  play(() => {
    (_, tab) = (joined("ann"), open_tab("/"))
    sign_in_by_form(tab, "ann", "a-wrong-one")
    expect tab.is_visible("Those details don't match an account.")
    sign_in_by_form(tab, "ann", "a-password")
    tab.visit("/account")
    tab.type("Current password", "a-password")
    tab.type("New password", "another-password")
    tab.click("Change password")
    expect tab.is_visible("Your password has been changed.")
  })
}

test "a visitor is told to ask for an invitation, and a request to join is refused"
    with scenarios, test_tabs {
  play(() => {
    (tab, since) = (open_tab("/"), checkpoint())
    expect tab.texts(css("button, a")) == ["Sign in", "Forgot your password?"]
    expect tab.is_visible("No account? Ask an underwriter to invite you.")

    // This is spelled out, since `Server.account.join` would follow a parameter's new name.
    fields = `"name":"bo","email":"bo@example.com","password":"a-password"`
    code = each("", `,"code":""`, `,"code":"k7qm-2x9d-ht4b"`)
    reply = anonymous().post("/_calls/account/join", "\{{fields}{code}}")
    expect reply.status() == 403 and reply.contains("You need an invitation to join.")
    wait(1m)
    expect since.outgoing_calls("MAIL bo@example.com").is_empty()
    expect anonymous().send(Server.account.sign_in("bo@example.com", "a-password")) fails _
  })
}

test "the first lead gives themselves a name" with scenarios, test_tabs {
  play(() => {
    lead = signed_in("admin")
    tab = lead.open_tab("/account")
    tab.type("Your name", "Lena Ortiz")
    tab.click("Change name")
    expect lead.send(Server.account.me()).name == "Lena Ortiz"
  })
}
