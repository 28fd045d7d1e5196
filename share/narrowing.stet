// When one note's conditions are narrower than another's. That goes by which customers meet them,
// and not by how they're written, so "at most 9" and "0 to 9" are the same if 0 is the lowest
// answer.
import ./conditions
import ./conditions { Condition, Test, verdict }
import ./questions
import ./questions { Answer, Answers, Question, with_answer }

pub fn is_narrower(form: [Question], narrow: [Condition], wide: [Condition]) -> Bool {
  // The lemmas below say what `is_within` means for customers, and this ties "narrower" to them.
  claim result == (is_within(form, narrow, wide) and not is_within(form, wide, narrow))

  is_within(form, narrow, wide) and not is_within(form, wide, narrow)
}

// Whether everyone who meets `inner` meets `outer` too.
pub fn is_within(form: [Question], inner: [Condition], outer: [Condition]) -> Bool {
  outer.all(condition => follows_from(form, inner, condition))
}

fn follows_from(form: [Question], given: [Condition], condition: Condition) -> Bool {
  question = questions.find(form, condition.question) else return false
  conditions.implies(question.kind, test_on(given, question), condition.test)
}

// Whether some customer could meet both.
pub fn can_overlap(form: [Question], first: [Condition], second: [Condition]) -> Bool {
  first.all(condition => {
    question = questions.find(form, condition.question) else return false
    conditions.share_an_answer(question.kind, condition.test, test_on(second, question))
  })
}

fn test_on(given: [Condition], question: Question) -> Test {
  given.first_where(it => it.question == question.id)?.test else conditions.anything(question.kind)
}

// ## What "within" means
// A customer is a form with every question answered.

spec fn is_customer(form: [Question], answers: Answers) -> Bool {
  every id: Int {
    if questions.find(form, id) is some(question) {
      answers.get(id) is some(answer) and question.kind.accepts(answer)
    }
  }
}

// If `inner` is within `outer`, every customer who meets it meets `outer` too.
pub proof fn within_has_no_exception(
  form: [Question],
  inner: [Condition],
  outer: [Condition],
  customer: Answers,
) {
  require is_within(form, inner, outer)
  require is_customer(form, customer) and verdict(inner, customer) is :met
  claim verdict(outer, customer) is :met
}

// If it isn't, some answer slips past `inner` and fails one of `outer`'s conditions.
pub proof fn not_within_lets_an_answer_slip(
  form: [Question],
  inner: [Condition],
  outer: [Condition],
) {
  require not is_within(form, inner, outer)
  require conditions.fit(form, inner) and conditions.fit(form, outer)
  claim any it in outer {
    any answer: Answer { slips_past(form, inner, it, answer) }
  }
}

// Give that answer to any customer who meets `inner`, and they still do, but fail the condition.
pub proof fn a_slip_is_an_exception(
  form: [Question],
  inner: [Condition],
  condition: Condition,
  answer: Answer,
  customer: Answers,
) {
  require slips_past(form, inner, condition, answer)
  require is_customer(form, customer) and verdict(inner, customer) is :met

  spec changed = with_answer(customer, condition.question, answer)
  claim is_customer(form, changed) and verdict(inner, changed) is :met
  claim condition.verdict(changed) is :ruled_out
}

// Whether the form and `given` both allow this answer, though it fails `condition`.
spec fn slips_past(
  form: [Question],
  given: [Condition],
  condition: Condition,
  answer: Answer,
) -> Bool {
  questions.find(form, condition.question) is some(question)
    and question.kind.accepts(answer)
    and not condition.test.passes(answer)
    and every other in given {
      other.question != condition.question or other.test.passes(answer)
    }
}

pub proof fn within_is_transitive(
  form: [Question],
  a: [Condition],
  b: [Condition],
  c: [Condition],
) {
  require is_within(form, a, b) and is_within(form, b, c)
  claim is_within(form, a, c)
}
