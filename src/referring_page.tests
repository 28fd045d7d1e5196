// An agent refers a quote and follows it, through the page. The form is that in sample.stet.
import test_tabs { css }
import server/scenarios { becomes_true, wait }
import ../share/advice { Level }
import ../share/questions { Answer }
import ./main { play }
import ./questionnaire { Pick }
import ./quotes { Status }
import ./referrals
import ./support/accounts { joined }
import ./support/agents { answer, expect_status, newest, refer, set_customer, start_quote }
import ./support/homeowners {
  endorsement, id_of, inspection, liability, pool, rental_answers, roof_age, start_pat, unfenced,
  with_sample, worn_out,
}
import ./support/screens { choose, copied, enter, expect_pats_copy, reasons, shows_status }
import ./support/underwriters { approve, change, customers, edit_note }

with scenarios, test_tabs

test "an agent sees the copy with their message, and sends it once whatever the network does" {
  play(() => {
    (uma, ann) = (with_sample(), joined("ann"))
    id = start_pat(ann)
    tab = ann.open_tab("/quotes/{id}/refer")
    expect_pats_copy(tab, "None")
    tab.type("Message (optional)", "x".repeat(2_001))
    tab.click("Send this copy")
    expect tab.is_visible("Keep it to 2,000 characters.")
    tab.type("Message (optional)", "Treated in May")
    expect_pats_copy(tab, "Treated in May")

    tab.set_network(each(:ok, :lost_reply(1), :lost_request(1)))
    tab.click("Send this copy")
    wait(40s)
    expect tab.address() == "/quotes/{id}" and customers(uma, false) == ["Pat Jones"]
    expect ann.send(Server.quotes.history(id)).entries[0].message == "Treated in May"
  })
}

test "a change from another device stops the sending, whether or not the page has had it" {
  play(() => {
    (uma, ann) = (with_sample(), joined("ann"))
    id = start_pat(ann)
    tab = ann.open_tab("/quotes/{id}/refer")
    tab.type("Message (optional)", "Please look")
    if each(true, false) {
      tab.set_network(:late_request(2s))
      tab.click("Send this copy")
      answer(ann, id, roof_age, Answer.number(20))
      tab.set_network(:ok)
    } else {
      answer(ann, id, roof_age, Answer.number(20))
      wait(5s)
      tab.click("Send this copy")
    }

    wait(5s)
    expect tab.has_text(css(".form-error"), "changed")
    expect uma.send(Server.referrals.waiting_count()) == 0
    expect copied(tab, "Standing").has(inspection)
    tab.click("Send this copy")
    expect ann.send(Server.quotes.history(id)).entries.map(it => copy it.message) == ["Please look"]
  })
}

test "a Refer note prompts a referral, and the quote and the list follow it without a reload" {
  play(() => {
    (uma, ann) = (with_sample(), joined("ann"))
    id = start_pat(ann)
    (tab, list) = (ann.open_tab("/quotes/{id}"), ann.open_tab("/", browser: "phone"))
    expect list.texts(css("tbody tr > *"))[1..7]
      == ["Not referred", "Refer", "3", "1 Decline", "Fenced yard", "7 of 9"]
    expect shows_status(tab, "Not referred")
    expect tab.is_visible("A Refer note stands, so send this quote to the underwriters.")
    tab.click("Refer this quote")
    tab.click("Send this copy")
    expect shows_status(tab, "Waiting") and not tab.is_visible("Refer again")
    expect becomes_true(15s, () => list.is_visible("Waiting"))

    wait(5m)
    approve(uma, ann.send(Server.quotes.history(id)).entries[0].id)
    expect shows_status(tab, "Approved") and becomes_true(15s, () => list.is_visible("Approved"))
    expect tab.texts(css(".outcome .row > *"))
      == ["Copy approved", "uma, Mar 1, 2027, 9:05 AM", "Sent Mar 1, 2027, 9:00 AM"]
    enter(tab, "Roof age", "11")
    tab.click("Show the copy")
    expect_pats_copy(tab, "None")
  })
}

test "a quote says each reason that its approval is out of date" {
  play(() => {
    (uma, ann) = (with_sample(), joined("ann"))
    id = start_pat(ann)
    approve(uma, refer(ann, id))
    tab = ann.open_tab("/quotes/{id}")
    choose(tab, "Fenced yard", "No")
    expect shows_status(tab, "Out of date") and not tab.screen().contains("Approved")
    expect reasons(tab) == ["“{unfenced}” now stands at Decline."]
    tab.click("Clear Fenced yard")
    expect shows_status(tab, "Approved") and reasons(tab) == []

    enter(tab, "Roof age", "11")
    tab.click("Clear Rebuild cost")
    change(uma, pool, Pick.new_meaning, it => { it.prompt = "A hot tub?" })
    set_customer(ann, id, "Sam", "14 Elm St")
    expect becomes_true(
      15s,
      () => reasons(tab) == [
        "The customer's name differs from the copy's.",
        "The address differs from the copy's.",
        "“Rebuild cost” has no answer that counts.",
        "“Roof age” has a different answer.",
        "“Pool” has a new meaning.",
      ],
    )
  })
}

test "a note's new level only spoils an approval if it rises to Refer or above" {
  play(() => {
    (uma, ann) = (with_sample(), joined("ann"))
    id = start_quote(ann, "Pat", rental_answers)
    approve(uma, refer(ann, id))
    for (headline, level) in [(worn_out, Level.refer), (liability, Level.act)] {
      edit_note(uma, id_of(headline), it => { it.level = level })
      expect_status(ann, Status.approved)
      expect newest(ann).level == :refer
    }

    edit_note(uma, id_of(endorsement), it => { it.level = :refer })
    tab = ann.open_tab("/quotes/{id}")
    expect shows_status(tab, "Out of date")
      and not tab.is_visible("Go back to the approved answers")
    expect reasons(tab) == ["“{endorsement}” now stands at Refer."]
  })
}

test "a quote doesn't say Approved beside an answer that the server hasn't had" {
  play(() => {
    (uma, ann) = (with_sample(), joined("ann"))
    id = start_pat(ann)
    approve(uma, refer(ann, id))
    tab = ann.open_tab("/quotes/{id}")
    tab.set_network(each(:late_request(2s), :lost_reply(1)))
    choose(tab, "Fenced yard", "No")
    for _ in 0..80 {
      expect not tab.is_visible("Approved")
      wait(100ms)
    }

    expect shows_status(tab, "Out of date")
  })
}

test "a quote can be referred with no form at all, and withdrawn" {
  play(() => {
    ann = joined("ann")
    tab = ann.open_tab("/quotes/{start_quote(ann, "Pat")}")
    tab.click("Refer this quote")
    tab.click("Send this copy")
    expect shows_status(tab, "Waiting")
    tab.click("Show the copy")
    tab.click("Withdraw referral")
    tab.click("Withdraw")
    expect tab.count(css(".quote-status .badge, .referrals")) == 0
    expect tab.is_visible("Refer this quote") and not tab.screen().contains("isn't yours")
  })
}

test "a late withdrawal is refused, and deleting the quote first says what the underwriters keep" {
  play(() => {
    (uma, ann) = (with_sample(), joined("ann"))
    id = start_pat(ann)
    first = refer(ann, id)
    tab = ann.open_tab("/quotes/{id}")
    tab.click("Withdraw referral")
    tab.set_network(:late_request(2s))
    tab.click("Withdraw")
    uma.send(Server.referrals.decide(first, :decline, "Untreated"))
    tab.set_network(:ok)
    why = "uma has already declined this referral, so it can't be withdrawn."
    expect becomes_true(15s, () => tab.screen().contains(why)) and shows_status(tab, "Declined")

    tab.click("Refer again")
    tab.click("Send this copy")
    expect tab.texts(css(".outcome .badge, .outcome .comment"))
      == ["Not decided", "Copy declined", "Untreated"]
    tab.click("More for this quote")
    tab.click("Delete quote")
    expect tab.has_text(css("dialog"), "Its waiting referral will be withdrawn.")
    expect tab.has_text(css("dialog"), "The underwriters will keep its 1 decided referral.")
    tab.click("Delete")
    expect customers(uma, false) == [] and customers(uma, true, search: "Pat") == ["Pat Jones"]
  })
}
