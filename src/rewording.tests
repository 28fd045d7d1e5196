// An underwriter rewords a question that customers have answered. The form is that in sample.stet.
import calls { Seen }
import tasks
import test_tabs { BrowserTab, css }
import server/scenarios { TestClient, becomes_true, kill }
import ../share/questions { Answer, no, yes }
import ./main { play }
import ./notes
import ./questionnaire { Pick }
import ./quotes { Summary }
import ./support/accounts { joined }
import ./support/agents { newest, start_quote }
import ./support/homeowners {
  fence, home_use, id_of, inspection, liability, metal, pool, primary_home, roof, roof_age, shingle,
  unfenced, with_sample,
}
import ./support/screens { choose, enter, field, open_quote, standing }
import ./support/underwriters { change, change_kind, one_of, question }

with scenarios, test_tabs

const hot_tub = "Is there a swimming pool or a hot tub?"
const same_meaning = "Same meaning: keep saved answers"
const new_meaning = "New meaning: agents ask again"
const no_pick = "Say whether the new wording has the same meaning."
const ask_again = "This has a new meaning, so the earlier answer doesn't count. Ask again."

const pats_answers: List<(Int, Answer)> = [(pool, :choice(no)), (fence, :choice(no))]

fn old_roof(material: Int) -> List<(Int, Answer)> {
  [(roof_age, :number(27)), (roof, :choice(material))]
}

fn warnings(tab: BrowserTab) -> List<Text> { tab.texts(css(".question .warning, .alert")) }
fn asks_for_pick(tab: BrowserTab) -> Bool { tab.is_visible(same_meaning) }

fn add_hot_tub(underwriter: TestClient) {
  change(underwriter, pool, Pick.new_meaning, it => { it.prompt = hot_tub })
}

test "a rewording alone doesn't leave a customer with an answer that they never gave" {
  play(() => {
    tab = with_sample().open_tab("/form")
    agent = open_quote(joined("ann"), [(roof, :choice(metal)), (pool, :choice(no))])
    (label, input, text) =
      each(("Pool", "Question", hot_tub), ("Roof material", "Choice 2", "Thatch"))
    tab.click("Edit {label}")
    tab.type(input, text)
    tab.click("Save")
    agent.reload()
    expect agent.texts(css(".answered h3, .answered [aria-pressed=true]"))
      == ["What is the roof made of?", "Metal", "Is there a swimming pool?", "No"]
  })
}

test "with a new meaning, the editor lists the notes and the question is unanswered" {
  play(() => {
    (uma, ann) = (with_sample(), joined("ann"))
    agent = open_quote(ann, pats_answers)
    expect newest(ann) is Summary { answered: 2, undecided: 11, .. }
    tab = uma.open_tab("/form")
    tab.click("Edit Pool")
    tab.type("Question", hot_tub)
    expect not tab.is_checked(same_meaning) and not tab.is_checked(new_meaning)
    tab.click(new_meaning)
    expect tab.texts(css(".affected li")) == [liability, unfenced]
    tab.click("Save")

    expect newest(ann) is Summary { answered: 1, undecided: 13, .. }
    expect becomes_true(15s, () => agent.is_visible("1 of 9 answered"))
    expect agent.texts(css(".count")) == ["0", "13"]
      and agent.texts(css(".question h3"))[6] == hot_tub
    expect warnings(agent) == [ask_again, "“Pool” has a new meaning. Ask again: {hot_tub}"]
    choose(agent, "Pool", "Yes")
    expect standing(agent) == [unfenced] and newest(ann).level == :decline
    expect warnings(agent).is_empty()
  })
}

test "a rewording is refused with no pick, and keeps the answers with the same meaning" {
  play(() => {
    (uma, ann) = (with_sample(), joined("ann"))
    _ = start_quote(ann, "Pat", pats_answers)
    book = ann.send(Server.notes.guidebook())
    tab = uma.open_tab("/form")
    tab.click("Edit Pool")
    tab.type("Question", "Does the home have a swimming pool?")
    tab.click("Save")
    expect tab.is_visible(no_pick) and ann.send(Server.notes.guidebook()) == book
    tab.click(same_meaning)
    tab.click("Save")
    expect question(ann, pool).prompt == "Does the home have a swimming pool?"
    expect newest(ann) is Summary { answered: 2, undecided: 11, .. }
    expect ann.send(Server.notes.guidebook()).notes == book.notes

    tab.click("Edit Roof age")
    tab.type("Highest", "120")
    expect not asks_for_pick(tab)
    tab.click("Save")
    expect tab.is_visible("Roof age · 0 to 120 years")
  })
}

test "the editor and the server both ask for a pick for each kind of rewording" {
  play(() => {
    tab = with_sample().open_tab("/form")
    (label, input, text) = each(
      ("Pool", "Short name", "pool"),
      ("Pool", "Hint for agents (optional)", "Count hot tubs."),
      ("Pool", "Hint for agents (optional)", " "),
      ("Roof age", "Hint for agents (optional)", ""),
      ("Roof material", "Choice 4", "Cedar shake"),
    )
    tab.click("Edit {label}")
    expect not asks_for_pick(tab)
    was = tab.value(input)
    tab.type(input, text)
    tab.click("Save")
    expect asks_for_pick(tab) and tab.is_visible(no_pick)

    // Taking the rewording back takes back its pick.
    tab.click(new_meaning)
    tab.type(input, was)
    expect not asks_for_pick(tab)
    tab.type(input, text)
    expect not tab.is_checked(new_meaning)
  })
}

test "no later edit or restart brings back the answers to an old meaning" {
  play(() => {
    (uma, ann) = (with_sample(), joined("ann"))
    tabs = [open_quote(ann, old_roof(metal)), open_quote(ann, old_roof(shingle))]
    for (name, pick) in [("Thatch", Pick.new_meaning), ("Metal", Pick.same_meaning)] {
      roofs = one_of(["Asphalt shingle", name, "Tile or slate", "Wood shake"])
      change_kind(uma, roof, roofs, pick: pick)
      kill()
      scenarios.start([])
      for tab in tabs {
        tab.reload()
        expect tab.texts(css(".answered h3")) == ["How old is the roof?"]
        expect standing(tab) == [inspection]
      }
    }
  })
}

test "a new meaning makes just its own notes unread, and lists a withdrawn one too" {
  play(() => {
    (uma, ann) = (with_sample(), joined("ann"))
    id = start_quote(ann, "Pat", [(roof_age, :number(27)), (pool, :choice(yes))])
    for it in [inspection, liability] { ann.send(Server.quotes.set_read(id, id_of(it), 1, true)) }
    uma.send(Server.notes.set_withdrawn(id_of(unfenced), Seen.of(1), true))
    tab = uma.open_tab("/form")
    tab.click("Edit Pool")
    tab.type("Question", hot_tub)
    tab.click(new_meaning)
    expect tab.texts(css(".affected li")) == [liability, "{unfenced} (withdrawn)"]
    tab.click("Save")

    agent = ann.open_tab("/quotes/{id}")
    choose(agent, "Pool", "Yes")
    expect agent.is_checked("Read: {inspection}")
    expect not agent.is_checked("Read: {liability}") and newest(ann).unread == 1
  })
}

test "a pick is asked for again if a colleague rewords the question meanwhile" {
  play(() => {
    uma = with_sample()
    tab = uma.open_tab("/form")
    tab.click("Edit Pool")
    tab.type("Question", "Does the home have a swimming pool?")
    tab.click(same_meaning)
    add_hot_tub(uma)
    scenarios.wait(5s)
    tab.click("Save")
    tab.click("Keep mine")
    tab.click("Save")
    expect tab.is_visible(no_pick) and question(uma, pool).prompt == hot_tub
  })
}

test "no pick lets one choice's name pass to another" {
  play(() => {
    swapped = one_of(["Metal", "Asphalt shingle", "Tile or slate", "Wood shake"])
    pick = each(Pick.same_meaning, Pick.new_meaning)
    expect change_kind(with_sample(), roof, swapped, pick: pick) fails e
      and e.message.contains("has to stay in its own row")
  })
}

// ## An agent who is at work as the meaning changes

test "a click that arrives just after a new meaning isn't saved, and a second one is" {
  play(() => {
    (uma, ann) = (with_sample(), joined("ann"))
    agent = open_quote(ann, old_roof(metal))
    agent.set_network(:late_request(1s))
    choose(agent, "Pool", "No")
    add_hot_tub(uma)
    agent.set_network(:ok)
    why = "“Pool” has a new meaning, so that wasn't saved. Ask again: {hot_tub}"
    expect becomes_true(15s, () => agent.has_text(css("#notices"), why))
    expect agent.texts(css(".question h3"))[6] == hot_tub and agent.is_visible("2 of 9 answered")
    expect newest(ann).answered == 2

    choose(agent, "Pool", "No")
    expect agent.is_visible("3 of 9 answered") and newest(ann).answered == 3
  })
}

test "a Clear from an old screen leaves the answer that another device gave to the new meaning" {
  play(() => {
    (uma, ann) = (with_sample(), joined("ann"))
    id = start_quote(ann, "Pat", pats_answers)
    add_hot_tub(uma)
    ann.send(Server.quotes.set_answer(id, pool, 1, none, Answer.choice(no)))
    expect ann.send(Server.quotes.set_answer(id, pool, 0, Answer.choice(no), none)) fails e
      and e.message.contains("has a new meaning")
    expect newest(ann).answered == 2
  })
}

test "of an answer and a new meaning that are sent at once, the answer never counts" {
  play(() => {
    (uma, ann) = (with_sample(), joined("ann"))
    id = start_quote(ann, "Pat")
    simulate(only: [], () => {
      _ = tasks.map_index(2, i => if i == 0 {
        add_hot_tub(uma)
      } else {
        _ = ann.post_call(Server.quotes.set_answer(id, pool, 0, none, Answer.choice(no)))
      })

      expect newest(ann) is Summary { answered: 0, undecided: 13, .. }
    })
  })
}

test "a number that was being typed for the old meaning doesn't answer the new one" {
  play(() => {
    (uma, ann) = (with_sample(), joined("ann"))
    agent = open_quote(ann, [(home_use, :choice(primary_home))])
    input = each(field("Roof age"), css(".ask-next input"))
    agent.type(input, "2")
    change(uma, roof_age, Pick.new_meaning, it => { it.prompt = "How old is the oldest roof?" })
    expect becomes_true(15s, () => agent.is_visible(ask_again))
    expect agent.value(input) == "" and not agent.is_focused(input)
    agent.press("enter")
    agent.click("Skip for now")
    expect newest(ann).answered == 1 and agent.is_visible("Not all saved")

    enter(agent, "Roof age", "40")
    expect newest(ann).answered == 2 and agent.is_visible("Saved") and warnings(agent).is_empty()
  })
}

test "What if drops an answer to an old meaning too" {
  play(() => {
    uma = with_sample()
    tab = uma.open_tab("/try")
    choose(tab, "Pool", "Yes")
    add_hot_tub(uma)
    expect becomes_true(15s, () => tab.is_visible(ask_again))
    expect standing(tab).is_empty() and tab.is_visible("0 of 9 answered")
  })
}
