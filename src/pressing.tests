// An agent types a number, and presses something else without Enter. The form is that in
// sample.stet.
import test_tabs { BrowserTab, css, open_blank_tab }
import server/scenarios { TestClient, wait }
import ../share/questions { Answer, no }
import ./main { play }
import ./quotes
import ./support/accounts { joined, signed_in }
import ./support/agents { answer, refer, saved_answer, start_quote }
import ./support/homeowners {
  business, cost, home_use, id_of, inspection, metal, pool, roof, roof_age, second_home, shingle,
  with_pat_approved, with_sample, worn_out,
}
import ./support/screens { field, standing }
import ./support/underwriters { approve }

with scenarios, test_tabs

// A window under 900 px has a touch screen.
fn open_form(agent: TestClient, id: Str, width: Int) -> BrowserTab {
  agent.open_tab("/account", browser: "device").close()  // This signs that browser in.
  tab = open_blank_tab(browser: "device")
  if width < 900 { tab.add_touch_screen() }
  tab.resize(width, 800)
  tab.visit("/quotes/{id}")
  if width < 900 { tab.tap("Whole form") }
  tab
}

test "the press that follows a typed number picks its choice, at any width" {
  set_time_limit(5m)
  play(() => {
    (_, ann) = (with_sample(), joined("ann"))
    id = start_quote(ann, "Pat")
    answer(ann, id, roof, each(some(Answer.choice(metal)), none))
    width = each(360, 375, 390, 430, 900, 1_000, 1_280)
    tab = open_form(ann, id, width)
    tab.type(field("Roof age"), "30")
    button = css(".form-panel button", text: "Asphalt shingle")
    if width < 900 { tab.tap(button) } else { tab.click(button) }
    wait(1s)
    expect saved_answer(ann, id, roof_age) == :number(30)
      and saved_answer(ann, id, roof) == :choice(shingle)
    if width < 900 { tab.tap("Advice") }
    expect standing(tab) == [worn_out] and tab.is_visible("Saved")
  })
}

test "the click that follows a typed number opens the way back, which lists that number" {
  play(() => {
    (uma, ann) = (with_sample(), joined("ann"))
    id = start_quote(ann, "Pat", [(cost, :number(400_000)), (roof_age, :number(10))])
    approve(uma, refer(ann, id))
    answer(ann, id, roof_age, Answer.number(20))
    tab = open_form(ann, id, 1_280)
    tab.type(field("Rebuild cost"), "2000000")
    tab.hover("Go back to the approved answers")
    tab.pointer_down()
    wait(200ms)
    tab.pointer_up()
    wait(1s)
    expect tab.texts(css("dialog li"))
      == ["Rebuild cost from $2,000,000 to $400,000", "Roof age from 20 years to 10 years"]
    tab.click("Make these changes")
    expect saved_answer(ann, id, cost) == :number(400_000)
      and tab.texts(css(".quote-status")) == ["Approved"]
  })
}

// ## Any control, after any entry

test "nothing moves while a press is held, whatever leaving a number's field will change" {
  set_time_limit(5m)
  play(() => {
    (_, ann, id) = with_pat_approved()
    answer(ann, id, roof_age, Answer.number(11))
    tab = open_form(ann, id, each(390, 900, 1_280))

    // The pressed button itself shrinks a little, as every button does.
    pressed = ".form-panel [aria-label='Roof material'] > :last-child"
    controls = css("main :is(button, a, input, summary):not({pressed})")

    // These bring a note, take one away, clear an answer, bring an error and take the error away.
    entries = [
      ("Rebuild cost", "2000000"), ("Rebuild cost", "400000"), ("Roof age", ""),
      ("Roof age", "999"), ("Roof age", "10"),
    ]
    for (label, text) in entries {
      tab.type(field(label), text)
      tab.hover(css(pressed))
      before = tab.bounding_boxes(controls)
      tab.pointer_down()
      wait(2s)
      expect tab.bounding_boxes(controls) == before
      tab.pointer_up()
      wait(1s)
      expect tab.is_visible(if text == "999" { "Not all saved" } else { "Saved" })
    }

    expect tab.texts(css(".quote-status")) == ["Approved"]
  })
}

type Control =
  | next_choice
  | next_number
  | skip
  | tick
  | clear_other
  | clear_same
  | field
  | refer
  | notes
  | sign_out

// The Roof age takes away the note to tick, and puts another question under Ask next.
test "the number is saved, and the press does the job that it had as it began" {
  set_time_limit(5m)
  play(() => {
    (_, ann) = (with_sample(), joined("ann"))
    control = Control.all[each(0..Control.all.size)]
    id = start_quote(ann, "Pat", [
      (home_use, :choice(second_home)),
      (business, :choice(no)),
      (pool, :choice(no)),
      (roof_age, :number(20)),
    ])
    if control is :next_number { answer(ann, id, roof, Answer.choice(shingle)) }
    tab = open_form(ann, id, 1_280)
    if control is :next_number { tab.type(css(".ask-next input"), "300000") }
    tab.type(field("Roof age"), "5")
    tab.click(match control {
      :next_choice => css(".ask-next button", text: "Metal")
      :next_number => css(".ask-next button", text: "Answer")
      :skip => "Skip for now"
      :tick => "Read: {inspection}"
      :clear_other => "Clear Pool"
      :clear_same => "Clear Roof age"
      :field => field("Recent claims")
      :refer => "Refer this quote"
      :notes => "Notes"
      :sign_out => "Sign out"
    })

    wait(2s)
    quote = signed_in("ann").send(Server.quotes.one(id))
    answers = quote.saved.answers
    expect answers.get(roof_age)
      == if control is :clear_same { none } else { some(Answer.number(5)) }
    expect match control {
      :next_choice => answers.get(roof) == :choice(metal)
      :next_number => answers.get(cost) == :number(300_000)
      :skip => tab.texts(css(".ask-next h2")) == ["What would it cost to rebuild?"]
      :tick => quote.read_revisions.has(id_of(inspection))
      :clear_other => not answers.has(pool)
      :clear_same =>
        tab.value(field("Roof age")) == "" and not tab.has_text(css("body"), "wasn't saved")
      :field => tab.is_focused(field("Recent claims"))
      :refer => tab.address().ends_with("/refer") and tab.is_visible("5 years")
      :notes => tab.address() == "/notes"
      :sign_out => tab.is_visible("Sign in")
    }
  })
}
