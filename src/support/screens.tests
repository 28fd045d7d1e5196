// How a scene works a quote's screen, and reads it back.
import test_tabs { BrowserTab, css }
import server/scenarios { TestClient, becomes_true }
import ../../share/questions { Answer }
import ./agents { start_quote }
import ./homeowners { discount, liability, unfenced, wood_shake }

pub fn open_quote(agent: TestClient, answers: [(Int, Answer)] = []) -> BrowserTab {
  agent.open_tab("/quotes/{start_quote(agent, "Pat", answers)}")
}

pub fn field(label: Str) -> Text { css(".form-panel [aria-label='{label}']") }

pub fn choose(tab: BrowserTab, label: Str, choice: Str) {
  tab.click(css(".form-panel [aria-label='{label}'] button", text: choice))
}

pub fn enter(tab: BrowserTab, label: Str, text: Str) {
  tab.type(field(label), text)
  tab.press_in(field(label), "enter")
}

// Answers the question that's under Ask next, with a number or a choice.
pub fn answer_next_question(tab: BrowserTab, given: Str) {
  is_number = given.to_int() is not none
  if is_number { tab.type(css(".ask-next input"), given) }
  tab.click(css(".ask-next button", text: if is_number { "Answer" } else { given }))
}

pub fn chosen(tab: BrowserTab) -> List<Text> { tab.texts(css(".form-panel [aria-pressed=true]")) }

pub fn standing(tab: BrowserTab) -> List<Text> { tab.texts(css(".standing > .note > h3")) }

pub fn shows_status(tab: BrowserTab, status: Text) -> Bool {
  becomes_true(15s, () => tab.texts(css(".quote-status .badge")) == [status])
}

pub fn reasons(tab: BrowserTab) -> List<Text> { tab.texts(css(".referral-prompt li")) }

// Checks that the tab shows the copy of `start_pat`'s quote.
pub fn expect_pats_copy(tab: BrowserTab, message: Str) {
  expect tab.texts(css(".copy .heading dd")) == ["ann", message, "Pat Jones", "12 Elm St"]
  expect tab.texts(css(".copy .answers dt"))[6] == "Is there a swimming pool?"
  expect tab.texts(css(".copy .answers dd")) == [
    "Primary home", "$400,000", "10 years", "Wood shake", "No", "Not answered", "Yes",
    "Not answered", "0",
  ]

  expect copied(tab, "Standing") == [wood_shake, discount, liability]
  expect copied(tab, "Undecided") == [unfenced]
}

pub fn copied(tab: BrowserTab, which: Str) -> List<Text> {
  tab.texts(css(".copy [aria-label='{which} notes'] h3"))
}
