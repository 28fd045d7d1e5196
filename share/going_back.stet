// What it takes to put a quote back as it was in a copy.
import ./copies { QuoteCopy }
import ./questions
import ./questions { Answer, Answers, Question, SavedAnswers }

pub data TextChange { from: Text, to: Text }

// The question is as it is today. `from` is none if it has no answer that counts.
pub data AnswerChange { question: Question, from: Answer?, to: Answer }

// Each thing that will change. The answers are in the form's order.
pub data WayBack {
  name: TextChange? = none,
  address: TextChange? = none,
  answers: List<AnswerChange> = [],
}

pub fn WayBack.is_empty(self) -> Bool { @name is none and @address is none and @answers.is_empty() }

// `answers` are the quote's that count under today's `form`.
pub fn way_back(
  sent: QuoteCopy,
  customer_name: Str,
  address: Str,
  form: [Question],
  answers: Answers,
) -> WayBack {
  WayBack {
    name: text_change(customer_name, sent.customer_name),
    address: text_change(address, sent.address),
    answers: form.filter_map(question => answer_change(sent, question, answers)),
  }
}

fn text_change(from: Str, to: Str) -> TextChange? {
  if from == to { none } else { TextChange { from, to } }
}

// The customer gave the copy's answer to the question as it was meant then, so it's no answer to a
// new meaning. Nor is one put back that the agent couldn't give today.
fn answer_change(sent: QuoteCopy, question: Question, answers: Answers) -> AnswerChange? {
  (from, to) = (answers.get(question.id), try sent.answers.get(question.id))
  means_the_same = questions.find(sent.form, question.id)?.meaning == question.meaning
  if from == to or not means_the_same or not question.kind.accepts(to) { return none }
  AnswerChange { question, from, to }
}

pub fn with_changes(take saved: SavedAnswers, changes: [AnswerChange]) -> SavedAnswers {
  for change in changes {
    saved.set(change.question.id, change.question.meaning, change.to)
  }

  saved
}
