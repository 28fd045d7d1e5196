// An agent has one quote open on a phone and on a desktop. The form is that in sample.stet.
import test_tabs { BrowserTab, css }
import server/scenarios { TestClient, wait }
import ../share/questions { Answer }
import ./main { play }
import ./support/accounts { joined }
import ./support/agents { answer, saved_answer, start_quote }
import ./support/homeowners { no_inspection, roof, roof_age, shingle, with_sample, worn_out }
import ./support/screens { choose, chosen, enter, field, standing }
import ./support/underwriters { add_region }

with scenarios, test_tabs

data Scene { ann: TestClient, id: Text, phone: BrowserTab, desktop: BrowserTab }

// The quote has just a Roof age of 30.
fn open_on_both() -> Scene {
  (_, ann) = (with_sample(), joined("ann"))
  id = start_quote(ann, "Pat", [(roof_age, :number(30))])
  (phone, desktop) = (ann.open_tab("/quotes/{id}", browser: "phone"), ann.open_tab("/quotes/{id}"))
  Scene { ann, id, phone, desktop }
}

fn reconnect(phone: BrowserTab) {
  wait(3s)
  phone.set_network(:ok)
  wait(10s)
}

fn says(tab: BrowserTab, text: Str) -> Bool { tab.has_text(css("body"), text) }

test "a phone that reconnects doesn't undo a correction, and says what wasn't saved" {
  play(() => {
    Scene { phone, desktop, .. } = open_on_both()
    phone.set_network(:offline)
    choose(phone, "Roof material", "Metal")
    choose(phone, "Pool", "Yes")
    wait(5s)
    choose(desktop, "Roof material", "Asphalt shingle")
    reconnect(phone)
    for tab in [phone, desktop] {
      expect chosen(tab) == ["Asphalt shingle", "Yes"] and standing(tab).has(worn_out)
    }

    expect says(phone, "Metal wasn't saved for “Roof material”")
      and not says(desktop, "wasn't saved")

    choose(phone, "Roof material", "Metal")
    wait(2s)
    for tab in [phone, desktop] {
      expect standing(tab).has(no_inspection) and not standing(tab).has(worn_out)
      expect not says(tab, "wasn't saved")
    }
  })
}

test "a phone that has left the quote still says what wasn't saved" {
  play(() => {
    Scene { ann, id, phone, desktop } = open_on_both()
    phone.set_network(:offline)
    choose(phone, "Roof material", "Metal")
    choose(desktop, "Roof material", "Asphalt shingle")
    phone.click("Notes")
    reconnect(phone)
    expect saved_answer(ann, id, roof) == :choice(shingle) and phone.texts(css("h1")) == ["Notes"]
    expect says(phone, "Metal wasn't saved for “Roof material”")
  })
}

test "a screen's own earlier answer, or the same one from elsewhere, is no reason to refuse" {
  play(() => {
    Scene { phone, desktop, .. } = open_on_both()
    phone.set_network(:offline)
    choose(phone, "Roof material", "Metal")
    (second, pick) = each((phone, "Tile or slate"), (desktop, "Metal"))
    choose(second, "Roof material", pick)
    reconnect(phone)
    for tab in [phone, desktop] {
      expect chosen(tab) == [pick] and not says(tab, "wasn't saved")
    }
  })
}

test "a Clear doesn't remove a number that its screen hadn't shown" {
  play(() => {
    Scene { ann, id, phone, desktop } = open_on_both()
    phone.set_network(:offline)
    phone.click("Clear Roof age")
    enter(desktop, "Roof age", "31")
    reconnect(phone)
    expect saved_answer(ann, id, roof_age) == :number(31) and phone.value(field("Roof age")) == "31"
    expect says(phone, "The Clear wasn't saved for “Roof age”")
  })
}

test "nor does a later tap replace an answer that its screen hadn't shown" {
  play(() => {
    Scene { ann, id, phone, desktop } = open_on_both()
    phone.set_network(:offline)
    choose(desktop, "Roof material", "Asphalt shingle")
    wait(2s)
    choose(phone, "Roof material", "Metal")
    reconnect(phone)
    expect saved_answer(ann, id, roof) == :choice(shingle) and chosen(phone) == ["Asphalt shingle"]
    expect says(phone, "Metal wasn't saved for “Roof material”")
  })
}

test "a pick from a menu replaces only the answer that the menu showed as it opened" {
  play(() => {
    (uma, ann) = (with_sample(), joined("ann"))
    region = add_region(uma)
    id = start_quote(ann, "Pat", [(region, :choice(1))])
    tab = ann.open_tab("/quotes/{id}")
    tab.click(field("Region"))
    answer(ann, id, region, Answer.choice(2))
    wait(2s)
    tab.type(field("Region"), "C")
    expect says(tab, "C wasn't saved for “Region”") and tab.value(field("Region")) == "2"
    tab.type(field("Region"), "C")
    expect saved_answer(ann, id, region) == :choice(3) and not says(tab, "wasn't saved")
  })
}

test "a number can replace an answer that only the message about a mistake has shown" {
  play(() => {
    Scene { ann, id, phone, desktop } = open_on_both()
    phone.type(field("Roof age"), "400")
    enter(desktop, "Roof age", "31")
    wait(2s)
    phone.press_in(field("Roof age"), "enter")
    expect says(phone, "The answer is still 31.")
    phone.press_in(field("Roof age"), "backspace")
    phone.press("enter")
    expect saved_answer(ann, id, roof_age) == :number(40)
  })
}

// ## Any mix of steps on the two

type Small = u8 where it < 3
type Step = pick(Small) | type_age(Small) | enter_age | clear_roof | clear_age | switch_signal

const labels: List<Text> = ["Roof age", "Roof material"]
const roofs: List<Text> = ["Asphalt shingle", "Metal", "Tile or slate"]

// An answer is the text that a screen shows for it, or "". `at` is the question's place in
// `labels`.
data Given { at: Int, shown: Text, answer: Text }

// `typed` is a number that hides its field's answer, and `told` has the questions that the screen
// has to report.
data Screen {
  shows: List<Text> = ["30", ""],
  typed: Given? = none,
  unsent: List<Given> = [],
  is_online: Bool = true,
  told: Set<Int> = Set(),
}

fn Screen.give(edit self, given: Given) {
  @shows[given.at] = given.answer
  _ = @told.swap_remove(given.at)
  @unsent.push(given)
}

// The rule in NOTES.md, for each answer that reaches the server.
fn Screen.catch_up(edit self, edit saved: List<Text>) {
  if not @is_online { return }
  for given in replace(edit @unsent, []) {
    if saved[given.at] == given.shown {
      saved[given.at] = given.answer
    } else if saved[given.at] != given.answer {
      _ = @told.add(given.at)
    }
  }

  @shows = saved
}

fn take_step(tab: BrowserTab, edit screen: Screen, step: Step) {
  match step {
    :pick(n) => {
      choose(tab, "Roof material", roofs[n])
      screen.give(Given { at: 1, shown: screen.shows[1], answer: roofs[n] })
    }
    :type_age(n) if screen.typed is none and screen.shows[0] != "4{n}" => {
      tab.type(field("Roof age"), "4{n}")
      screen.typed = Given { at: 0, shown: screen.shows[0], answer: "4{n}" }
    }
    :enter_age => {
      typed = screen.typed.take() else return
      tab.press_in(field("Roof age"), "enter")
      screen.give(typed)
    }
    :clear_age | :clear_roof => {
      at = if step is :clear_age { 0 } else { 1 }
      if screen.shows[at].is_empty() { return }
      tab.click("Clear {labels[at]}")
      screen.give(Given { at, shown: screen.shows[at], answer: "" })
    }
    :switch_signal => {
      screen.is_online = not screen.is_online
      if screen.is_online { reconnect(tab) } else { tab.set_network(:offline) }
    }
    else => {}
  }
}

fn play_steps(steps: [(Bool, Step)]) {
  Scene { phone, desktop, .. } = open_on_both()
  var saved: List<Text> = ["30", ""], screens = [Screen {}, Screen {}]
  tabs = [phone, desktop]

  // Only the phone loses its signal. In the end it has one, and all that was typed is entered.
  var left = steps.filter(it => it != (false, :switch_signal)).reversed()
  while true {
    (is_phone, step) = left.pop() else {
      if screens[0].is_online and screens.all(it => it.typed is none) { break }
      left.push(
        if screens[0].is_online {
          (screens[0].typed is not none, :enter_age)
        } else {
          (true, :switch_signal)
        }
      )
      continue
    }

    on = if is_phone { 0 } else { 1 }
    if step is :pick(_) | :clear_roof | :clear_age and screens[on].typed is not none {
      left.extend([(is_phone, step), (is_phone, Step.enter_age)])  // Its number is entered first.
      continue
    }

    take_step(tabs[on], edit screens[on], step)
    for at in [on, 1 - on] { screens[at].catch_up(edit saved) }
    wait(1s)
    for at, screen in screens {
      expect tabs[at].value(field("Roof age")) == (screen.typed?.answer else screen.shows[0])
      expect chosen(tabs[at]).join("") == screen.shows[1]
      for asked, label in labels {
        expect says(tabs[at], "wasn't saved for “{label}”") == screen.told.has(asked)
      }
    }
  }
}

test "an answer is saved just if its screen showed what it replaces, or else the screen says so" (
  steps: List<(Bool, Step)>,
  starts_offline: Bool,
) {
  set_time_limit(10m)
  first: List<(Bool, Step)> = if starts_offline { [(true, :switch_signal)] } else { [] }
  play(() => play_steps(first + steps.first_items(10)))
}

const awkward_runs: List<List<(Bool, Step)>> = [
  // Two questions are refused at once.
  [
    (true, :switch_signal), (true, :pick(1)), (true, :clear_age), (false, :type_age(1)),
    (false, :pick(0)),
  ],
  // One question is refused twice.
  [(true, :switch_signal), (true, :pick(1)), (true, :pick(2)), (false, :pick(0))],
  // The agent goes on to another question after a refusal.
  [
    (true, :switch_signal), (true, :pick(1)), (false, :pick(0)), (true, :switch_signal),
    (true, :clear_age),
  ],
  // A refusal leaves nothing to clear.
  [(false, :type_age(0)), (true, :clear_age), (false, :clear_age)],
  // Typing hides a change from a screen that's online.
  [(true, :type_age(1)), (false, :type_age(2)), (false, :enter_age), (true, :enter_age)],
]

test "each refused answer is reported, even if another follows it or typing hid the change" {
  set_time_limit(2m)
  play(() => play_steps(awkward_runs[each(0..awkward_runs.size)]))
}
