// What an agent reads beside the form. The notes are those in sample.stet.
import calls { Seen }
import test_tabs { BrowserTab, css }
import server/scenarios { becomes_true }
import ../share/conditions { Condition, Range }
import ../share/questions { Answer, no, yes }
import ./main { play }
import ./notes
import ./questionnaire
import ./quotes
import ./support/accounts { joined, signed_in }
import ./support/agents { start_quote }
import ./support/homeowners {
  authority, claims, endorsement, fence, home_use, id_of, inspection, landlord, liability, metal,
  no_inspection, pool, primary_home, rental_answers, roof, roof_age, shingle, shut_off, unfenced,
  with_sample, wood_shake, worn_out,
}
import ./support/roof_form { aged, with_roof_form }
import ./support/screens {
  answer_next_question, choose, copied, enter, field, open_quote, standing,
}
import ./support/underwriters { add_region, asking, number, post_note, retitle }

with scenarios, test_tabs

fn undecided(tab: BrowserTab) -> List<Text> { tab.texts(css(".undecided h3")) }
fn ask_next(tab: BrowserTab) -> List<Text> { tab.texts(css(".ask-next h2, .ask-next .reason")) }

test "a blank leaves a note undecided, where a no brings it in and a yes rules it out" {
  play(() => {
    _ = with_sample()
    tab = open_quote(joined("ann"))
    expect standing(tab).is_empty() and undecided(tab).size == 13
    choose(tab, "Pool", "Yes")
    expect standing(tab) == [liability] and undecided(tab).has(unfenced)
    expect tab.is_visible("Could still be overridden by “{unfenced}”.")
    expect tab.texts(css(".undecided .met")) == ["Pool: Yes"]

    choose(tab, "Fenced yard", "No")
    expect standing(tab) == [unfenced] and tab.is_visible("Overrides “{liability}”")
    choose(tab, "Fenced yard", "Yes")
    tab.click(css(".ruled-out summary"))
    expect standing(tab) == [liability] and tab.texts(css(".ruled-out h3")) == [unfenced]
    expect tab.texts(css(".failed")) == ["Fenced yard: No"]
    expect tab.texts(css(".count")) == ["1", "11", "1"]
    tab.click("Clear Fenced yard")
    expect undecided(tab).has(unfenced)
  })
}

test "a narrower note overrides, and one that only overlaps stands beside the other" {
  play(() => {
    _ = with_sample()
    tab = open_quote(joined("ann"), [(roof_age, :number(25))])
    expect tab.is_visible("Could still be overridden by “{no_inspection}” or “{worn_out}”.")
    choose(tab, "Roof material", "Metal")
    expect standing(tab) == [no_inspection]
    choose(tab, "Roof material", "Asphalt shingle")
    expect standing(tab) == [worn_out]
    tab.click("Overrides “{inspection}”")
    expect tab.texts(css(".overridden h3")) == [inspection]
    enter(tab, "Roof age", "24")
    expect standing(tab) == [inspection] and tab.count(css(".relation, .overridden")) == 0
    choose(tab, "Roof material", "Wood shake")
    expect standing(tab) == [wood_shake, inspection]
    expect tab.is_visible("Applies together with “{inspection}”, since neither is narrower.")
  })
}

test "an agent who follows Ask next decides every note without a needless question" {
  play(() => {
    _ = with_sample()
    tab = open_quote(joined("ann"))
    expect tab.texts(css(".waiting")).map(text => text.cut(' ').0).join("") == "313321212"
    expect ask_next(tab) == ["How is the home used?", "3 of the 13 undecided notes depend on this."]
    tab.double_click(css(".ask-next button", text: "Second home"))
    expect ask_next(tab) == ["How old is the roof?", "3 of the 10 undecided notes depend on this."]
    expect tab.texts(css(".question.next h3")) == ["How old is the roof?"]
    expect tab.is_focused(css(".ask-next input"))

    interview = [
      ("How old is the roof?", "3"),
      ("Is a business run from the home?", "No"),
      ("Is there a swimming pool?", "No"),
      ("What would it cost to rebuild?", "300000"),
      ("What is the roof made of?", "Metal"),
      ("How many claims in the last five years?", "1"),
    ]

    for (prompt, answer) in interview {
      expect ask_next(tab)[0] == prompt
      answer_next_question(tab, answer)
    }

    expect ask_next(tab) == ["Every note is decided"] and tab.is_visible("7 of 9 answered")
    expect standing(tab) == [shut_off]
  })
}

test "digits meant for one question don't answer the one that a new note puts in its place" {
  play(() => {
    uma = with_sample()
    tab = open_quote(joined("ann"), [(home_use, :choice(primary_home))])
    tab.type(css(".ask-next input"), "1")
    for title in ["One", "Two"] {
      _ = post_note(uma, title, [Condition { question: claims, test: :range(Range { low: 3 }) }])
    }

    expect becomes_true(15s, () => ask_next(tab)[0] == "How many claims in the last five years?")
    expect not tab.is_focused(css(".ask-next input"))
  })
}

type Cause = own_answer | own_skip | other_device | moved_question | withdrawn_note

test "the cursor goes on to the next question only when the agent has answered" {
  play(() => {
    uma = with_roof_form()
    dogs = uma.send(Server.questionnaire.add(asking("Dogs", number(0, 9))))
    note_id = post_note(uma, "Old roof", [aged(20)])
    _ = post_note(uma, "A pack", [Condition { ..aged(3), question: dogs }])
    id = start_quote(uma, "Pat")
    tab = uma.open_tab("/quotes/{id}")
    tab.type(css(".ask-next input"), each("", "1"))

    cause = Cause.all[each(0..5)]
    match cause {
      :own_answer => {
        tab.type(css(".ask-next input"), "12")
        tab.press("enter")
      }
      :own_skip => tab.click("Skip for now")
      :other_device => uma.send(Server.quotes.set_answer(id, 1, 0, none, Answer.number(12)))
      :moved_question => uma.send(Server.questionnaire.move(1, none))
      :withdrawn_note => uma.send(Server.notes.set_withdrawn(note_id, Seen.of(1), true))
    }

    expect becomes_true(15s, () => ask_next(tab)[0] == "Dogs?")
    expect tab.is_focused(css(".ask-next input")) == (cause is :own_answer)
  })
}

test "a skipped question stays unanswered, and the next best is offered" {
  play(() => {
    _ = with_sample()
    tab = open_quote(joined("ann"))
    tab.click("Skip for now")
    expect ask_next(tab)[0] == "How old is the roof?"
    for _ in 0..8 { tab.click("Skip for now") }
    expect ask_next(tab) == ["The questions that are left were skipped"]
      and undecided(tab).size == 13
    tab.click("Ask them again")
    expect ask_next(tab)[0] == "How is the home used?"
  })
}

test "an open quote follows the notes, and one that changes has to be read again" {
  play(() => {
    uma = with_sample()
    tab = open_quote(joined("ann"), [(roof_age, :number(30)), (roof, :choice(shingle))])
    tab.click("Read: {worn_out}")
    tab.reload()
    expect tab.is_checked("Read: {worn_out}")
    retitle(uma, id_of(worn_out), "Shingle is paused")
    expect becomes_true(15s, () => tab.is_visible("Changed"))
    expect not tab.is_checked("Read: Shingle is paused")
    uma.send(Server.notes.set_withdrawn(id_of(worn_out), Seen.of(2), true))
    expect becomes_true(15s, () => standing(tab) == [inspection])
  })
}

test "What if gives the same advice, and saves nothing" {
  play(() => {
    ann = joined("ann")
    tab = ann.open_tab("/try")
    expect tab.is_visible("The underwriters haven't set up the form yet.")
    _ = with_sample()
    expect becomes_true(15s, () => tab.is_visible("0 of 9 answered"))
    choose(tab, "Pool", "Yes")
    tab.click("My quotes")
    expect tab.is_visible("No quotes yet")
    tab.click("What if")
    expect standing(tab) == [liability]
    tab.click("Start over")
    expect standing(tab).is_empty()
  })
}

test "Start over asks the best question again, even if it was skipped" {
  play(() => {
    tab = with_sample().open_tab("/try")
    tab.click("Skip for now")
    choose(tab, "Pool", "Yes")
    tab.click("Start over")
    expect ask_next(tab)[0] == "How is the home used?"
  })
}

test "after any two steps, Start over leaves What if just as it began" {
  play(() => {
    tab = with_sample().open_tab("/try")
    fresh = tab.screen()
    for step in [each(0..4), each(0..4)] {
      match step {
        0 => tab.click("Skip for now")
        1 => choose(tab, "Pool", "Yes")
        2 => enter(tab, "Roof age", "300")
        else => tab.type(field("Rebuild cost"), "300000")
      }
    }

    expect tab.is_enabled("Start over")
    tab.click("Start over")
    expect tab.screen() == fresh
  })
}

test "a menu under Ask next waits for its button" {
  play(() => {
    uma = with_roof_form()
    _ = add_region(uma)
    _ = post_note(uma, "Wind", [Condition { question: 3, test: :one_of([7]) }])
    tab = open_quote(joined("ann"))
    tab.type(css(".ask-next select"), "G")
    expect ask_next(tab) == ["Region?", "The last undecided note depends on this."]
    tab.click("Answer")
    expect standing(tab) == ["Wind"]
  })
}

test "a quote, its copy and its row all put the most serious advice first" {
  play(() => {
    _ = with_sample()
    tab = open_quote(joined("ann"), rental_answers)
    in_order: List<Text> = [worn_out, authority, landlord, endorsement, liability]
    expect standing(tab) == in_order
    tab.click("Refer this quote")
    expect copied(tab, "Standing") == in_order
    tab.click("My quotes")
    expect tab.texts(css("tbody tr > *"))[1..7]
      == ["Not referred", "Decline", "5", "0", "Nothing", "9 of 9"]
  })
}

test "a note only speaks of the others on its own subject" {
  play(() => {
    _ = with_sample()
    answers: List<(Int, Answer)> = [
      (roof_age, :number(30)),
      (roof, :choice(metal)),
      (pool, :choice(yes)),
      (fence, :choice(no)),
    ]
    tab = open_quote(joined("ann"), answers)
    expect standing(tab) == [unfenced, no_inspection] and tab.count(css(".relation")) == 0
    expect tab.texts(css(".overridden summary"))
      == ["Overrides “{liability}”", "Overrides “{inspection}”"]
  })
}

test "a double click doesn't also answer the question that appears under it" {
  play(() => {
    lead = signed_in("admin")
    for label in ["Pool", "Dog"] {
      id = lead.send(Server.questionnaire.add(asking(label)))
      _ = post_note(lead, label, [Condition { question: id, test: :one_of([1]) }])
    }

    tab = open_quote(lead)
    tab.double_click(css(".ask-next button", text: "No"))
    expect ask_next(tab)[0] == "Dog?" and tab.is_visible("1 of 2 answered")
  })
}
