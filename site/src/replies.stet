// An answer on its way from a field to the server, and why it never replaces one unseen.
//
// Each reply says which answer its field had shown, and `quotes.set_answer` only saves it if the
// question still has that one. A field usually shows the present answer. But typing, or an open
// menu, hides any that arrives later, so the answer from before that is kept as `shown`.
import ../../share/questions { Answer, Question }

// `meaning` and `shown` are the question's meaning and answer as its field showed them. An `answer`
// of none clears the question.
pub data Reply { question_id: Int, meaning: Int, shown: Answer?, answer: Answer? }

// By question id, what has been typed or picked but isn't an answer yet. The screen keeps it, since
// a field can go at any time, as when Ask next moves on.
pub type Unentered = Map<Int, Typed>

// `meaning` and `shown` are as they were when the typing began.
pub data Typed { meaning: Int, shown: Answer?, text: Text }

// This is the only way that a Reply is made. It takes the place of whatever was typed.
pub fn give(
  edit unentered: Unentered,
  question: Question,
  present: Answer?,
  answer: Answer?,
) -> Reply {
  shown = shown_for(unentered, question, present)
  _ = unentered.swap_remove(question.id)
  Reply { question_id: question.id, meaning: question.meaning, shown, answer }
}

// `saved` is the field's text for the present answer. Going back to that leaves nothing to hold.
pub fn hold(
  edit unentered: Unentered,
  question: Question,
  text: Str,
  saved: Str,
  present: Answer?,
) {
  if text == saved {
    _ = unentered.swap_remove(question.id)
  } else {
    shown = shown_for(unentered, question, present)
    unentered[question.id] = Typed { meaning: question.meaning, shown, text }
  }
}

// What was typed for an old meaning can't become an answer to the new one.
pub fn held(unentered: Unentered, question: Question) -> Typed? {
  typed = try unentered.get(question.id)
  if typed.meaning == question.meaning { typed } else { none }
}

// For when a message names the present answer, while what's typed still hides it in the field.
pub fn mark_shown(edit unentered: Unentered, question: Question, present: Answer?) {
  if edit unentered.get(question.id) is some(typed) { typed.shown = present }
}

fn shown_for(unentered: Unentered, question: Question, present: Answer?) -> Answer? {
  if held(unentered, question) is some(typed) { typed.shown } else { present }
}
