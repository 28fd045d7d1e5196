import test_tabs { css, open_tab }
import server/scenarios { Reply, anonymous, checkpoint, wait }
import ./main { play }
import ./support/accounts { joined, mailed_code, sign_in_by_form, signed_in }

fn post_join(name: Str, code: Text?) -> Reply {
  anonymous().post_call(Server.account.join(name, "{name}@example.com", "a-password", code))
}

test "signing in takes the right password, which its owner can change" with scenarios, test_tabs {
  play(() => {
    (_, tab) = (joined("ann"), open_tab("/"))
    sign_in_by_form(tab, "ann", "a-wrong-one")
    expect tab.is_visible("Those details don't match an account.")
    sign_in_by_form(tab, "ann", "a-password")
    tab.visit("/account")
    tab.type("Current password", "a-password")
    tab.type("New password", "another-password")
    tab.click("Change password")
    expect tab.is_visible("Your password has been changed.")
  })
}

test "nobody joins without the code that was mailed to their address" with scenarios {
  play(() => {
    since = checkpoint()
    _ = post_join("ann", none)
    code = if anyone_may_join { mailed_code("ann", since) } else { "" }
    refusal = if anyone_may_join { "That code is wrong" } else { "You need an invitation" }
    expect post_join("bo", code).contains(refusal)
    expect anonymous().send(Server.account.sign_in("bo@example.com", "a-password")) fails _
  })
}

test "a visitor is told to ask for an invitation, and a request to join is refused"
    with scenarios, test_tabs {
  play(() => {
    (tab, since) = (open_tab("/"), checkpoint())
    expect tab.texts(css("button, a")) == ["Sign in", "Forgot your password?"]
    expect tab.is_visible("No account? Ask an underwriter to invite you.")

    code: Text? = each(none, some("k7qm-2x9d-ht4b"))
    reply = anonymous().post_call(Server.account.join("bo", "bo@example.com", "a-password", code))
    expect reply.status() == 403 and reply.contains("You need an invitation to join.")
    wait(1m)
    expect since.outgoing_calls("MAIL bo@example.com").is_empty()
    expect anonymous().send(Server.account.sign_in("bo@example.com", "a-password")) fails _
  })
}

test "the first lead gives themselves a name" with scenarios, test_tabs {
  play(() => {
    lead = signed_in("admin")
    tab = lead.open_tab("/account")
    tab.type("Your name", "Lena Ortiz")
    tab.click("Change name")
    expect lead.send(Server.account.me()).name == "Lena Ortiz"
  })
}
