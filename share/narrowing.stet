// When one note's conditions are narrower than another's. That goes by which customers meet them,
// and not by how they're written, so "at most 9" and "0 to 9" are the same if 0 is the lowest
// answer.
import ./conditions
import ./conditions { Condition, Test, verdict }
import ./questions
import ./questions { Answer, Answers, Question, with_answer }

pub fn is_narrower(form: [Question], narrow: [Condition], wide: [Condition]) -> Bool {
  // The lemmas below say what `is_within` means for customers, and this ties "narrower" to them.
  claim result == (is_within(form, narrow, wide) and not is_within(form, wide, narrow))

  is_within(form, narrow, wide) and not is_within(form, wide, narrow)
}

// Whether everyone who meets `inner` meets `outer` too.
pub fn is_within(form: [Question], inner: [Condition], outer: [Condition]) -> Bool {
  outer.all(condition => follows_from(form, inner, condition))
}

fn follows_from(form: [Question], given: [Condition], condition: Condition) -> Bool {
  question = questions.find(form, condition.question) else return false
  conditions.implies(question.kind, test_on(given, question), condition.test)
}

// Whether some customer could meet both.
pub fn can_overlap(form: [Question], first: [Condition], second: [Condition]) -> Bool {
  first.all(condition => {
    question = questions.find(form, condition.question) else return false
    conditions.share_an_answer(question.kind, condition.test, test_on(second, question))
  })
}

fn test_on(given: [Condition], question: Question) -> Test {
  given.first_where(it => it.question == question.id)?.test else conditions.anything(question.kind)
}

// ## What "within" means
// A customer is a form with every question answered.

spec fn is_customer(form: [Question], answers: Answers) -> Bool {
  every id: Int {
    if questions.find(form, id) is some(question) {
      answers.get(id) is some(answer) and question.kind.accepts(answer)
    }
  }
}

// "Narrower" is what the spec means by it, for any conditions that can be saved.
pub proof fn narrower_goes_by_customers(form: [Question], narrow: [Condition], wide: [Condition]) {
  require questions.is_sound(form) and conditions.fit(form, narrow) and conditions.fit(form, wide)

  spec has_no_exception = every customer: Answers { not meets_only(form, customer, narrow, wide) }
  spec leaves_someone_out = any customer: Answers { meets_only(form, customer, wide, narrow) }
  claim is_narrower(form, narrow, wide) == (has_no_exception and leaves_someone_out)

  within_goes_by_customers(form, narrow, wide)
  within_goes_by_customers(form, wide, narrow)  // This finds the customer who is left out.
}

spec fn meets_only(
  form: [Question],
  customer: Answers,
  met: [Condition],
  other: [Condition],
) -> Bool {
  is_customer(form, customer)
    and verdict(met, customer) is :met
    and verdict(other, customer) is not :met
}

// One exception is enough to show that `inner` isn't within `outer`. It's made by taking any
// customer who meets `inner`, and changing one answer.
proof fn within_goes_by_customers(form: [Question], inner: [Condition], outer: [Condition]) {
  require questions.is_sound(form) and conditions.fit(form, inner) and conditions.fit(form, outer)
  claim is_within(form, inner, outer)
    == every customer: Answers { not meets_only(form, customer, inner, outer) }

  if is_within(form, inner, outer) {
    prove every customer: Answers { not meets_only(form, customer, inner, outer) } by {
      if is_customer(form, customer) and verdict(inner, customer) is :met {
        within_has_no_exception(form, inner, outer, customer)
      }
    }
  } else {
    not_within_lets_an_answer_slip(form, inner, outer)
    someone_meets(form, inner)
    prove every it in outer {
      every answer: Answer {
        if slips_past(form, inner, it, answer) {
          any customer: Answers { meets_only(form, customer, inner, outer) }
        }
      }
    } by {
      a_slip_is_an_exception(form, inner, it, answer, example(form, inner))

      // This customer is the exception.
      prove meets_only(form, with_answer(example(form, inner), it.question, answer), inner, outer)
    }
  }
}

// No note that can be saved is for nobody.
pub proof fn someone_meets(form: [Question], given: [Condition]) {
  require questions.is_sound(form) and conditions.fit(form, given)
  claim is_customer(form, example(form, given)) and verdict(given, example(form, given)) is :met
  claim any customer: Answers {
    is_customer(form, customer) and verdict(given, customer) is :met
  }
}

// Only the proofs call this. It can't panic, so the customer really exists.
fn example(form: [Question], given: [Condition]) -> Answers {
  require form.size <= questions.max_questions and form.all(it => it.kind.is_sound())
  claim never panics
  claim result.size <= form.size

  Map.of(form, question => (question.id, example_answer(given, question)))
}

fn example_answer(given: [Condition], question: Question) -> Answer {
  // In a sound form, there's always a first.
  conditions.telling_answers(question.kind, test_on(given, question)).first() else :number(0)
}

// If `inner` is within `outer`, every customer who meets it meets `outer` too.
pub proof fn within_has_no_exception(
  form: [Question],
  inner: [Condition],
  outer: [Condition],
  customer: Answers,
) {
  require is_within(form, inner, outer)
  require is_customer(form, customer) and verdict(inner, customer) is :met
  claim verdict(outer, customer) is :met
}

// If it isn't, some answer slips past `inner` and fails one of `outer`'s conditions.
pub proof fn not_within_lets_an_answer_slip(
  form: [Question],
  inner: [Condition],
  outer: [Condition],
) {
  require not is_within(form, inner, outer)
  require conditions.fit(form, inner) and conditions.fit(form, outer)
  claim any it in outer {
    any answer: Answer { slips_past(form, inner, it, answer) }
  }
}

// Give that answer to any customer who meets `inner`, and they still do, but fail the condition.
pub proof fn a_slip_is_an_exception(
  form: [Question],
  inner: [Condition],
  condition: Condition,
  answer: Answer,
  customer: Answers,
) {
  require slips_past(form, inner, condition, answer)
  require is_customer(form, customer) and verdict(inner, customer) is :met

  spec changed = with_answer(customer, condition.question, answer)
  claim is_customer(form, changed) and verdict(inner, changed) is :met
  claim condition.verdict(changed) is :ruled_out
}

// Whether the form and `given` both allow this answer, though it fails `condition`.
spec fn slips_past(
  form: [Question],
  given: [Condition],
  condition: Condition,
  answer: Answer,
) -> Bool {
  questions.find(form, condition.question) is some(question)
    and question.kind.accepts(answer)
    and not condition.test.passes(answer)
    and every other in given {
      other.question != condition.question or other.test.passes(answer)
    }
}

pub proof fn within_is_transitive(
  form: [Question],
  a: [Condition],
  b: [Condition],
  c: [Condition],
) {
  require is_within(form, a, b) and is_within(form, b, c)
  claim is_within(form, a, c)
}
