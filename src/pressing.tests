// An agent types a number, and presses something else without Enter. The form is that in
// sample.stet.
import test_tabs { BrowserTab, css, open_blank_tab }
import server/scenarios { TestClient, wait }
import ../share/questions { Answer }
import ./account { joined }
import ./advising { standing, worn_out }
import ./answering { field }
import ./main { play }
import ./quotes { start_quote }
import ./referrals { approve }
import ./restoring { saved_answer }
import ./sample { with_sample }
import ./sending { answer, cost, refer, roof, roof_age }

with scenarios, test_tabs

// A window under 900 px has a touch screen.
fn open_form(agent: TestClient, id: Str, width: Int) -> BrowserTab {
  agent.open_tab("/account", browser: "device").close()  // This signs that browser in.
  tab = open_blank_tab(browser: "device")
  if width < 900 { tab.add_touch_screen() }
  tab.resize(width, 800)
  tab.visit("/quotes/{id}")
  if width < 900 { tab.tap("Whole form") }
  tab
}

test "the press that follows a typed number picks its choice, at any width" {
  set_time_limit(5m)
  play(() => {
    (_, ann) = (with_sample(), joined("ann"))
    id = start_quote(ann, "Pat")
    answer(ann, id, roof, each(some(Answer.choice(2)), none))
    width = each(360, 375, 390, 430, 900, 1_000, 1_280)
    tab = open_form(ann, id, width)
    tab.type(field("Roof age"), "30")
    shingle = css(".form-panel button", text: "Asphalt shingle")
    if width < 900 { tab.tap(shingle) } else { tab.click(shingle) }
    wait(1s)
    expect saved_answer(ann, id, roof_age) == :number(30)
      and saved_answer(ann, id, roof) == :choice(1)
    if width < 900 { tab.tap("Advice") }
    expect standing(tab) == [worn_out] and tab.is_visible("Saved")
  })
}

test "the click that follows a typed number opens the way back, which lists that number" {
  play(() => {
    (uma, ann) = (with_sample(), joined("ann"))
    id = start_quote(ann, "Pat", [(cost, :number(400_000)), (roof_age, :number(10))])
    approve(uma, refer(ann, id))
    answer(ann, id, roof_age, Answer.number(20))
    tab = open_form(ann, id, 1_280)
    tab.type(field("Rebuild cost"), "2000000")
    tab.hover("Go back to the approved answers")
    tab.pointer_down()
    wait(200ms)
    tab.pointer_up()
    wait(1s)
    expect tab.texts(css("dialog li"))
      == ["Rebuild cost from $2,000,000 to $400,000", "Roof age from 20 years to 10 years"]
    tab.click("Make these changes")
    expect saved_answer(ann, id, cost) == :number(400_000)
      and tab.texts(css(".quote-status")) == ["Approved"]
  })
}
