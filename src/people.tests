import test_tabs { css }
import server/scenarios { anonymous, checkpoint }
import ./main { play }
import ./people
import ./reset
import ./support/accounts { account_id, invited, mailed_code, signed_in }

test "a lead invites an underwriter, demotes them, and disables them" with scenarios, test_tabs {
  play(() => {
    (office, since) = (signed_in("admin").open_tab("/account"), checkpoint())
    office.click("People")
    office.click("Invite someone")
    office.type("Their name", "ann")
    office.type("Their email", "ann@example.com")
    office.type("Their role", "Underwriter")
    office.click("Invite")
    anonymous().send(Server.reset.set_password(mailed_code("ann", since), "a-password"))

    ann = signed_in("ann")
    expect ann.send(Server.people.list()).size == 2
    office.click("Change ann@example.com")
    office.click("Make agent")
    expect ann.send(Server.people.list()) fails e and e.kind is :forbidden
    office.click("Change ann@example.com")
    office.click("Disable")
    expect ann.send(Server.people.list()) fails e and e.kind is :signed_out
    expect office.texts(css("tbody tr:first-child > *"))[..4]
      == ["ann", "ann@example.com", "Agent", "Disabled"]
  })
}

test "underwriters can't give a role, or change their equals or a lead" with scenarios {
  play(() => {
    ((ann, _), _) = (invited("ann", :underwriter), invited("bo", :underwriter))
    inviting = Server.people.invite("cy", "cy@example.com", :underwriter)
    expect ann.send(inviting) fails e and e.kind is :forbidden
    for person in ann.send(Server.people.list()) {
      expect ann.send(Server.people.set_disabled(person.id, true)) fails e and e.kind is :forbidden
    }
  })
}

test "a lead can disable another, even the first, but not themselves" with scenarios {
  play(() => {
    ((ann, ann_id), first) = (invited("ann", :lead), signed_in("admin"))
    ann.send(Server.people.set_disabled(account_id(ann, "admin"), true))
    expect first.send(Server.people.list()) fails e and e.kind is :signed_out
    expect ann.send(Server.people.set_disabled(ann_id, true)) fails e and e.kind is :forbidden
  })
}

test "an invitation that's over a week old doesn't let anyone in" with scenarios {
  play(() => {
    (lead, since) = (signed_in("admin"), checkpoint())
    lead.send(Server.people.invite("ann", "ann@example.com", :agent))
    code = mailed_code("ann", since)
    scenarios.wait(24h * 8)
    expect anonymous().send(Server.reset.set_password(code, "a-password")) fails e
      and e.kind is :invalid
  })
}
