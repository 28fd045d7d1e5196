// An agent goes back to the approved answers, through the page. The form is that in sample.stet.
import test_tabs { BrowserTab, css }
import server/scenarios { becomes_true, wait }
import ../share/questions { Answer, no }
import ./main { play }
import ./questionnaire { Pick }
import ./quotes
import ./referrals
import ./support/agents { answer, newest, refer, saved_answer, set_customer }
import ./support/homeowners {
  authority, claims, cost, fence, home_use, inspection, metal, pool, roof, roof_age, unfenced,
  with_pat_approved, wood_shake,
}
import ./support/screens { choose, enter, field, reasons, shows_status }
import ./support/underwriters { change, change_kind, number }

with scenarios, test_tabs

const button = "Go back to the approved answers"
const confirm = "Make these changes"

fn listed(tab: BrowserTab) -> List<Text> { tab.texts(css("dialog li")) }

test "the agent sees what will change, and cancels or confirms, whatever the network does" {
  play(() => {
    (_, ann, id) = with_pat_approved()
    (tab, list) = (ann.open_tab("/quotes/{id}"), ann.open_tab("/", browser: "phone"))
    approved_notes = tab.texts(css(".standing h3"))
    expect shows_status(tab, "Approved") and not tab.is_visible(button)
    enter(tab, "Roof age", "20")
    enter(tab, "Rebuild cost", "2000000")
    tab.click(button)
    expect listed(tab)
      == ["Rebuild cost from $2,000,000 to $400,000", "Roof age from 20 years to 10 years"]
    before = ann.send(Server.quotes.list())
    tab.click("Cancel")
    expect tab.count(css("dialog")) == 0 and ann.send(Server.quotes.list()) == before
    expect tab.texts(css(".standing h3")).has(inspection)
    expect tab.texts(css(".standing h3")).has(authority)
    expect becomes_true(15s, () => list.is_visible("Out of date"))

    tab.click(button)
    tab.set_network(each(:ok, :lost_reply(1), :lost_request(1)))
    tab.click(confirm)
    wait(40s)
    expect shows_status(tab, "Approved") and list.is_visible("Approved")
    expect tab.count(css("dialog")) == 0 and not tab.is_visible(button)
    expect tab.texts(css(".standing h3")) == approved_notes
    expect tab.value(field("Roof age")) == "10" and tab.value(field("Rebuild cost")) == "400,000"
    expect tab.count(css(".referrals article")) == 1
  })
}

test "on a phone, the address and a cleared answer come back, and a tick and a new answer stay" {
  play(() => {
    (_, ann, id) = with_pat_approved()
    tab = ann.open_tab("/quotes/{id}")
    tab.click("Read: {wood_shake}")
    tab.click("Clear Pool")
    enter(tab, "Weekly clients", "2")
    set_customer(ann, id, "Pat Jones", "14 Elm St")
    tab.resize(390, 800)
    wait(5s)
    tab.click(button)
    expect listed(tab)
      == ["Address from “14 Elm St” to “12 Elm St”", "Pool from Not answered to Yes"]
    expect not tab.overflows_horizontally(css("dialog"))
    tab.click(confirm)
    expect shows_status(tab, "Approved") and tab.is_visible("12 Elm St")
    expect tab.is_checked("Read: {wood_shake}")
    expect newest(ann).unread == 2 and newest(ann).ask_next == "Fenced yard"
    expect tab.has_text(css(".ask-next h2"), "Is the yard fenced")
    tab.click("Whole form")
    expect tab.is_visible("8 of 9 answered") and tab.value(field("Weekly clients")) == "2"
  })
}

test "an answer that was learned since stays, even if it keeps the approval out of date" {
  play(() => {
    (_, ann, id) = with_pat_approved()
    tab = ann.open_tab("/quotes/{id}")
    choose(tab, "Fenced yard", "No")
    expect shows_status(tab, "Out of date") and not tab.is_visible(button)
    enter(tab, "Roof age", "11")
    tab.click(button)
    expect listed(tab) == ["Roof age from 11 years to 10 years"]
    tab.click(confirm)
    expect shows_status(tab, "Out of date") and not tab.is_visible(button)
    expect reasons(tab) == ["“{unfenced}” now stands at Decline."]
    expect tab.value(field("Roof age")) == "10" and saved_answer(ann, id, fence) == :choice(no)
  })
}

test "a change from another device stops the confirmation, whether or not the page has had it" {
  play(() => {
    (_, ann, id) = with_pat_approved()
    tab = ann.open_tab("/quotes/{id}")
    enter(tab, "Roof age", "11")
    tab.click(button)
    if each(true, false) {
      tab.set_network(:late_request(2s))
      tab.click(confirm)
      answer(ann, id, roof, Answer.choice(metal))
      tab.set_network(:ok)
    } else {
      answer(ann, id, roof, Answer.choice(metal))
      wait(5s)
      tab.click(confirm)
    }

    wait(5s)
    expect tab.has_text(css("dialog .form-error"), "changed")
    expect saved_answer(ann, id, roof_age) == :number(11)
    expect saved_answer(ann, id, roof) == :choice(metal)
    expect listed(tab)
      == ["Roof age from 11 years to 10 years", "Roof material from Metal to Wood shake"]
    tab.click(confirm)
    expect shows_status(tab, "Approved")
  })
}

test "once the quote is referred again, an open list empties, and a decline brings no button" {
  play(() => {
    (uma, ann, id) = with_pat_approved()
    tab = ann.open_tab("/quotes/{id}")
    enter(tab, "Rebuild cost", "2000000")
    tab.click(button)
    second = refer(ann, id)
    answer(ann, id, cost, Answer.number(3_000_000))
    wait(5s)
    expect tab.is_visible("There's nothing to put back now.") and tab.is_disabled(confirm)
    tab.click("Cancel")
    expect shows_status(tab, "Waiting") and not tab.is_visible(button)
    uma.send(Server.referrals.decide(second, :decline, "Too much"))
    expect shows_status(tab, "Declined") and not tab.is_visible(button)
  })
}

test "the agent is told which questions can't be put back, and those alone bring no button" {
  play(() => {
    (uma, ann, id) = with_pat_approved()
    change(uma, pool, Pick.new_meaning, it => { it.prompt = "A hot tub?" })
    change_kind(uma, roof_age, number(11, 150))
    set_customer(ann, id, "Sam", "")
    tab = ann.open_tab("/quotes/{id}")
    tab.click(button)
    expect listed(tab)
      == ["Customer's name from “Sam” to “Pat Jones”", "Address from None to “12 Elm St”"]
    expect tab.texts(css("dialog .warning")) == [
      "“Roof age” can't be put back, since the form no longer offers the approved answer.",
      "“Pool” can't be put back, since it has a new meaning.",
    ]

    tab.click(confirm)
    expect shows_status(tab, "Out of date") and not tab.is_visible(button)
    expect reasons(tab) == ["“Roof age” has no answer that counts.", "“Pool” has a new meaning."]
    expect tab.is_visible("5 of 9 answered")
  })
}

test "a number that wasn't entered is dropped only if its question is put back" {
  play(() => {
    (_, ann, id) = with_pat_approved()
    tab = ann.open_tab("/quotes/{id}")
    enter(tab, "Roof age", "11")
    for label in ["Roof age", "Weekly clients"] { enter(tab, label, "999") }
    tab.click(button)
    tab.click(confirm)
    expect tab.value(field("Roof age")) == "10" and tab.value(field("Weekly clients")) == "999"
  })
}

test "an answer that's still on its way is never undone unseen" {
  play(() => {
    (_, ann, id) = with_pat_approved()
    tab = ann.open_tab("/quotes/{id}")
    enter(tab, "Roof age", "11")
    tab.set_network(:late_request(5s))
    choose(tab, "Roof material", "Metal")
    tab.set_network(:ok)
    tab.click(button)
    expect listed(tab) == ["Roof age from 11 years to 10 years"]
    tab.click(confirm)
    wait(15s)
    expect saved_answer(ann, id, roof) == :choice(metal)
    expect saved_answer(ann, id, roof_age) == :number(11) and listed(tab).size == 2
  })
}

test "a list that's longer than the screen opens at its top" {
  play(() => {
    (_, ann, id) = with_pat_approved()
    for question_id in home_use..=claims { answer(ann, id, question_id, none) }
    tab = ann.open_tab("/quotes/{id}")
    tab.resize(390, 400)
    tab.click(button)
    expect listed(tab).size == 7 and tab.bounding_box(css("dialog h2")).y > 0.0
    tab.click(confirm)
    expect shows_status(tab, "Approved")
  })
}
