// What it takes to put a quote back as it was in a copy.
import ./copies { QuoteCopy, QuoteNow }
import ./questions
import ./questions { Answer, Answers, Question, SavedAnswers }

pub data TextChange { from: Text, to: Text }

// The question is as it is today. `from` is none if it has no answer that counts.
pub data AnswerChange { question: Question, from: Answer?, to: Answer }

// Each thing that will change. The answers are in the form's order.
pub data WayBack {
  name: TextChange? = none,
  address: TextChange? = none,
  answers: List<AnswerChange> = [],
}

pub fn WayBack.is_empty(self) -> Bool {
  claim result == (self == WayBack {})

  @name is none and @address is none and @answers.is_empty()
}

pub fn way_back(sent: QuoteCopy, now: QuoteNow) -> WayBack {
  claim is_change(result.name, now.customer_name, sent.customer_name)
  claim is_change(result.address, now.address, sent.address)
  claim result.answers.map(it => it.question)
    == now.form.filter(it => comes_back(sent, it, now.answers))
  claim if now.form.all_distinct(it => it.id) { result.answers.all_distinct(it => it.question.id) }
  claim every it in result.answers {
    it.from == now.answers.get(it.question.id) and sent.answers.get(it.question.id) == it.to
  }

  WayBack {
    name: text_change(now.customer_name, sent.customer_name),
    address: text_change(now.address, sent.address),
    answers: now.form.filter_map(question => answer_change(sent, question, now.answers)),
  }
}

spec fn is_change(change: TextChange?, now: Str, approved: Str) -> Bool {
  if change is some(it) {
    it.from == now and it.to == approved and now != approved
  } else {
    now == approved
  }
}

spec fn comes_back(sent: QuoteCopy, question: Question, answers: Answers) -> Bool {
  sent.answers.get(question.id) is some(approved)
    and answers.get(question.id) != approved
    and question.kind.accepts(approved)
    and questions.find(sent.form, question.id) is some(asked)
    and asked.meaning == question.meaning
}

fn text_change(from: Str, to: Str) -> TextChange? {
  if from == to { none } else { TextChange { from, to } }
}

// The customer gave the copy's answer to the question as it was meant then, so it's no answer to a
// new meaning. Nor is one put back that the agent couldn't give today.
fn answer_change(sent: QuoteCopy, question: Question, answers: Answers) -> AnswerChange? {
  (from, to) = (answers.get(question.id), try sent.answers.get(question.id))
  means_the_same = questions.find(sent.form, question.id)?.meaning == question.meaning
  if from == to or not means_the_same or not question.kind.accepts(to) { return none }
  AnswerChange { question, from, to }
}

pub fn with_changes(take saved: SavedAnswers, changes: [AnswerChange]) -> SavedAnswers {
  claim makes_just(changes, old saved, result)

  for change in changes {
    saved.set(change.question.id, change.question.meaning, change.to)
  }

  saved
}

// Whether each listed question has its listed answer, under its listed meaning, and no other
// differs.
pub spec fn makes_just(changes: [AnswerChange], was: SavedAnswers, now: SavedAnswers) -> Bool {
  (every id: Int {
    if every it in changes { it.question.id != id } {
      now.answers.get(id) == was.answers.get(id) and now.meaning_of(id) == was.meaning_of(id)
    }
  })
    and if changes.all_distinct(it => it.question.id) {
      every it in changes {
        now.answers.get(it.question.id) == it.to
          and now.meaning_of(it.question.id) == it.question.meaning
      }
    }
}

// The harm, said without the rule: no question is left without an answer that it had, and what the
// customer said to one meaning never counts for another. Nor is anything left to put back.
pub proof fn does_no_harm(sent: QuoteCopy, form: [Question], saved: SavedAnswers) {
  require form.all_distinct(question => question.id)

  spec was = questions.accepted(form, saved)
  spec changes =
    way_back(sent, QuoteNow { customer_name: "", address: "", form, answers: was }).answers
  spec now = questions.accepted(form, with_changes(saved, changes))
  claim every question in form {
    now.get(question.id) == was.get(question.id)
      or (now.has(question.id)
        and now.get(question.id) == sent.answers.get(question.id)
        and questions.find(sent.form, question.id)?.meaning == question.meaning)
  }

  claim every question in form { not comes_back(sent, question, now) }
}
