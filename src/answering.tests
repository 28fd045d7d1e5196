// An agent fills in the form, through the page. The questions are those in sample.stet.
import test_tabs { css }
import server/scenarios { TestClient, becomes_true, wait }
import ../share/conditions { Condition }
import ./main { play }
import ./questionnaire
import ./quotes
import ./support/accounts { joined }
import ./support/agents { start_quote }
import ./support/homeowners { home_use, primary_home, roof_age, with_sample }
import ./support/roof_form { aged, made_of, with_roof_form }
import ./support/screens { choose, chosen, enter, field, open_quote }
import ./support/underwriters { add_region, change_kind, number, post_note }

with scenarios, test_tabs

test "nothing is chosen at first, and a partly completed form is there after a restart" {
  play(() => {
    _ = with_sample()
    tab = open_quote(joined("ann"))
    expect tab.is_visible("0 of 9 answered") and chosen(tab).is_empty()
    choose(tab, "Pool", "No")
    enter(tab, "Recent claims", "0")
    tab.type(field("Rebuild cost"), "$450,000")
    choose(tab, "Roof material", "Metal")
    expect tab.is_visible("Saved")

    scenarios.kill()
    scenarios.start([])
    tab.reload()
    expect tab.is_visible("4 of 9 answered") and chosen(tab) == ["Metal", "No"]
    expect tab.value(field("Rebuild cost")) == "450,000"
      and tab.value(field("Recent claims")) == "0"

    tab.click("Clear Pool")
    enter(tab, "Recent claims", "")
    expect tab.is_visible("2 of 9 answered") and chosen(tab) == ["Metal"]
  })
}

test "a number that doesn't fit is explained, and isn't saved" {
  play(() => {
    _ = with_sample()
    tab = open_quote(joined("ann"))
    enter(tab, "Roof age", each("151", "-1", "2.5", "old"))
    expect tab.is_visible("That wasn't used. Enter a whole number from 0 to 150 years.")
    expect tab.is_visible("0 of 9 answered")
    enter(tab, "Roof age", "150")
    expect tab.is_visible("1 of 9 answered") and tab.count(css(".field-error")) == 0
    enter(tab, "Roof age", "200")
    expect tab.is_visible("The answer is still 150. Enter a whole number from 0 to 150 years.")
    tab.click("Clear Roof age")
    expect tab.value(field("Roof age")) == "" and tab.count(css(".field-error")) == 0
    tab.type(field("Roof age"), "7")
    expect tab.is_visible("Press Enter to use it") and tab.is_visible("0 of 9 answered")
  })
}

test "a number that's still in its field isn't dropped by Back, or called saved" {
  play(() => {
    agent = with_sample()
    id = start_quote(agent, "Pat")
    tab = agent.open_tab("/")
    tab.click("Pat")
    tab.type(field("Roof age"), "30")
    tab.back()
    expect tab.address() == "/quotes/{id}" and tab.value(field("Roof age")) == "30"
    expect not tab.is_visible("Saved")
    tab.press_in(field("Roof age"), "enter")
    expect tab.is_visible("Saved")
    tab.back()
    expect tab.is_visible("1 of 9")
  })
}

type Entry = in_form | under_ask_next | menu_under_ask_next | out_of_range
type Interruption = back | link | other_answer | skip | new_note

test "whatever interrupts an answer, it's saved, or else the agent is asked before it's lost" {
  set_time_limit(2m)
  play(() => {
    (entry, interruption) = (Entry.all[each(0..4)], Interruption.all[each(0..5)])
    uma = with_roof_form()
    _ = add_region(uma)
    asked = if entry is :menu_under_ask_next {
      Condition { question: 3, test: :one_of([7]) }
    } else {
      aged(20)
    }

    _ = post_note(uma, "Refer it", [asked, made_of([1])])
    _ = post_note(uma, "Inspect it", [asked, made_of([1, 3])])
    uma.send(Server.questionnaire.move(2, none))
    id = start_quote(uma, "Pat")
    tab = uma.open_tab("/")
    tab.click("Pat")

    match entry {
      :in_form => tab.type(field("Roof age"), "30")
      :under_ask_next => tab.type(css(".ask-next input"), "30")
      :menu_under_ask_next => tab.type(css(".ask-next select"), "G")
      :out_of_range => enter(tab, "Roof age", "300")
    }

    // The last three each put something else under Ask next.
    match interruption {
      :back => tab.back()
      :link => tab.click("Notes")
      :other_answer => choose(tab, "Material", "Metal")
      :skip => tab.click("Skip for now")
      :new_note => _ = post_note(uma, "Check it", [made_of([3])])
    }

    wait(2s)
    if not is_answered(uma, id, asked.question) { expect tab.is_visible("Not all saved") }

    // A click takes the focus from a field in the form, which saves it. A test's tab says no when
    // it's asked whether to leave.
    tab.click("What if")
    expect (tab.address() == "/try") == is_answered(uma, id, asked.question)
  })
}

fn is_answered(agent: TestClient, id: Str, question_id: Int) -> Bool {
  agent.send(Server.quotes.one(id)).saved.answers.has(question_id)
}

test "what was left under Ask next can be finished in the form, or go with its quote" {
  play(() => {
    uma = with_sample()
    region = add_region(uma)
    _ = post_note(uma, "Wind", [Condition { question: region, test: :one_of([7]) }])
    tab = open_quote(uma, [(home_use, :choice(primary_home))])
    tab.type(css(".ask-next input"), "30")
    while tab.count(css(".ask-next select")) == 0 { tab.click("Skip for now") }
    tab.type(css(".ask-next select"), "G")
    tab.click("Skip for now")
    expect tab.is_visible("1 of 10 answered")
    tab.click("Use it")
    tab.press_in(field("Roof age"), "enter")
    expect tab.is_visible("3 of 10 answered") and tab.is_visible("Saved")
    expect tab.value(field("Roof age")) == "30" and tab.value(field("Region")) == "7"

    enter(tab, "Roof age", "300")
    tab.click("More for this quote")
    tab.click("Delete quote")
    tab.click("Delete")
    expect tab.is_visible("No quotes yet")
  })
}

test "an answer shows at once, and is taken back if it can't be saved" {
  play(() => {
    _ = with_sample()
    tab = open_quote(joined("ann"))
    tab.set_network(:offline)
    choose(tab, "Pool", "Yes")
    enter(tab, "Roof age", "12")
    expect chosen(tab) == ["Yes"] and tab.is_visible("Saving…")
    wait(1m)
    expect chosen(tab).is_empty() and tab.value(field("Roof age")) == ""
    expect tab.has_text(css("body"), "The server can't be reached")
  })
}

test "a late or repeated request doesn't undo the answer that followed it" {
  play(() => {
    _ = with_sample()
    tab = open_quote(joined("ann"))
    tab.set_network(each(:late_request(5s), :lost_reply(1), :repeat(5s)))
    choose(tab, "Pool", "Yes")
    tab.set_network(:ok)
    choose(tab, "Pool", "No")
    wait(45s)
    tab.reload()
    expect chosen(tab) == ["No"]
  })
}

test "an open quote follows the form, and says when a saved answer no longer fits" {
  play(() => {
    uma = with_sample()
    tab = open_quote(joined("ann"), [(roof_age, :number(120))])
    change_kind(uma, roof_age, number(0, 100))
    _ = add_region(uma)
    expect becomes_true(15s, () => tab.is_visible("0 of 10 answered"))
    expect tab.is_visible("The form no longer offers the answer that was saved. Ask again.")
    tab.type(field("Region"), "G")
    expect tab.is_visible("1 of 10 answered")
    tab.type(field("Region"), "Not answered")
    expect tab.is_visible("0 of 10 answered")
  })
}
