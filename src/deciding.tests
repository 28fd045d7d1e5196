// Underwriters decide referrals, through the page.
import test_tabs { BrowserTab, css }
import server/scenarios { becomes_true, wait }
import ./main { play }
import ./quotes
import ./support/accounts { joined, signed_in }
import ./support/agents { refer, start_quote }
import ./support/homeowners { start_pat, with_sample }
import ./support/screens { expect_pats_copy, shows_status }
import ./support/underwriters { approve }

with scenarios, test_tabs

fn waiting(tab: BrowserTab) -> List<Text> { tab.texts(css("nav .waiting-count")) }

test "a referral is counted and listed without a reload, and is approved with no comment" {
  play(() => {
    (tab, ann) = (with_sample().open_tab("/referrals"), joined("ann"))
    expect tab.is_visible("Nothing is waiting.") and waiting(tab) == []
    id = start_pat(ann)
    _ = refer(ann, id, message: "Treated in May")
    expect becomes_true(15s, () => waiting(tab) == ["1 waiting"])
    wait(1s)
    tab.click("Pat Jones")
    expect_pats_copy(tab, "Treated in May")
    tab.set_network(each(:ok, :lost_reply(1)))
    tab.click("Approve")
    wait(40s)
    expect tab.is_visible("Nothing is waiting.") and waiting(tab) == []
    tab.click("Decided")
    cells = tab.texts(css("tbody tr > *"))
    expect [cells[1], cells[3], cells[4]] == ["ann", "Copy approved", "uma"]

    agent = ann.open_tab("/quotes/{id}")
    expect shows_status(agent, "Approved") and agent.count(css("nav [href='/referrals']")) == 0
    agent.visit("/referrals?decided=true")
    expect not agent.screen().contains("Pat")
  })
}

test "Ask for more needs a comment, which reaches the agent" {
  play(() => {
    (uma, ann) = (with_sample(), joined("ann"))
    id = start_pat(ann)
    (tab, agent) = (uma.open_tab("/referrals/{refer(ann, id)}"), ann.open_tab("/quotes/{id}"))
    tab.click("Ask for more")
    expect tab.is_visible("Add a comment to decline or to ask for more.")
    tab.type(css("textarea"), "x".repeat(2_001))
    tab.click("Ask for more")
    expect tab.is_visible("Keep it to 2,000 characters.")
    tab.type(css("textarea"), "Send proof of treatment")
    tab.click("Ask for more")
    expect shows_status(agent, "More needed") and agent.is_visible("“Send proof of treatment”")
  })
}

test "an Approve that arrives just after a colleague's Decline is refused with the reason" {
  play(() => {
    (uma, ann) = (with_sample(), joined("ann"))
    address = "/referrals/{refer(ann, start_pat(ann))}"
    (first, second) = (uma.open_tab(address), signed_in("admin").open_tab(address))
    first.type(css("textarea"), "Untreated")
    second.set_network(:late_request(5s))
    second.click("Approve")
    second.set_network(:ok)
    first.click(css("button", text: "Decline"))
    why = "uma has already declined this referral, and the first decision is final."
    wait(10s)
    expect second.screen().contains(why) and second.count(css("textarea")) == 0
    expect second.texts(css(".outcome .badge, .outcome .comment")) == ["Copy declined", "Untreated"]
  })
}

test "an underwriter isn't offered their own to decide, and a withdrawn one leaves the screen" {
  play(() => {
    (uma, lead) = (with_sample(), signed_in("admin"))
    id = start_pat(lead)
    sent = refer(lead, id)
    (own, other) = (lead.open_tab("/referrals/{sent}"), uma.open_tab("/referrals/{sent}"))
    expect not own.is_visible("Approve") and other.is_visible("Approve")
    lead.send(Server.quotes.withdraw(id, sent))
    expect becomes_true(15s, () => other.is_visible("That referral has been withdrawn."))
    expect not other.screen().contains("Pat")
  })
}

test "decided ones come in pages, and a search finds one on any page" {
  play(() => {
    (lead, ann) = (signed_in("admin"), joined("ann"))
    for n in 0..27 {
      approve(lead, refer(ann, start_quote(ann, if n == 0 { "Pat Jones" } else { "Sam {n}" })))
    }

    tab = lead.open_tab("/referrals?decided=true")
    expect tab.count(css("tbody a")) == 25 and tab.texts(css("tbody a"))[0] == "Sam 26"
    tab.type("Find a customer", "pat")
    wait(1s)
    expect tab.texts(css("tbody a")) == ["Pat Jones"]
    tab.type("Find a customer", "")
    wait(1s)
    tab.click("Next page")
    expect tab.texts(css("tbody a")) == ["Sam 1", "Pat Jones"]
  })
}

// Checks that the controls are below the answers and the standing notes, and above all the others.
fn expect_before_undecided(tab: BrowserTab, controls: [Text], undecided: Int) {
  above = tab.bounding_boxes(css(".copy .answers, .copy [aria-label='Standing notes']"))
  below = tab.bounding_boxes(css(".copy [aria-label='Undecided notes'] h3"))
  expect above.size == 2 and below.size == undecided and below.all(it => it.height > 0.0)
  for control in controls {
    box = tab.bounding_box(control)
    expect above.all(it => it.y + it.height <= box.y)
      and below.all(it => box.y + box.height <= it.y)
  }

  expect not tab.overflows_horizontally(css("main"))
}

test "Send and the decisions come before the undecided notes, on a phone and on a desktop" {
  play(() => {
    (uma, ann) = (with_sample(), joined("ann"))
    (id, undecided) = if each(true, false) {
      (start_quote(ann, "Pat"), 13)
    } else {
      (start_pat(ann), 1)
    }

    width = each(390, 1280)
    agent = ann.open_tab("/quotes/{id}/refer")
    agent.resize(width, 800)
    expect_before_undecided(agent, [css("textarea"), "Send this copy"], undecided)
    agent.click("Send this copy")

    tab = uma.open_tab("/referrals/{ann.send(Server.quotes.history(id)).entries[0].id}")
    tab.resize(width, 800)
    decline = css("button", text: "Decline")
    expect_before_undecided(tab, [css("textarea"), "Ask for more", decline, "Approve"], undecided)
  })
}
