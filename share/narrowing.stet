// When one note's conditions are narrower than another's. That goes by which customers meet them,
// and not by how they're written, so "at most 9" and "0 to 9" are the same if 0 is the lowest
// answer.
import ./conditions
import ./conditions { Condition, Test, verdict }
import ./questions
import ./questions { Answer, Answers, Kind, Question }

pub fn is_narrower(form: [Question], narrow: [Condition], wide: [Condition]) -> Bool {
  is_within(form, narrow, wide) and not is_within(form, wide, narrow)
}

// Whether everyone who meets `inner` meets `outer` too.
pub fn is_within(form: [Question], inner: [Condition], outer: [Condition]) -> Bool {
  outer.all(condition => follows_from(form, inner, condition))
}

fn follows_from(form: [Question], given: [Condition], condition: Condition) -> Bool {
  question = questions.find(form, condition.question) else return false
  conditions.implies(question.kind, test_on(given, question), condition.test)
}

// Whether some customer could meet both.
pub fn can_overlap(form: [Question], first: [Condition], second: [Condition]) -> Bool {
  first.all(condition => {
    question = questions.find(form, condition.question) else return false
    conditions.share_an_answer(question.kind, condition.test, test_on(second, question))
  })
}

fn test_on(given: [Condition], question: Question) -> Test {
  given.first_where(it => it.question == question.id)?.test else conditions.anything(question.kind)
}

// ## What "strictly narrower" means

spec fn is_complete(form: [Question], answers: Answers) -> Bool {
  every question in form {
    answers.get(question.id) is some(answer) and question.kind.accepts(answer)
  }
}

// Every customer who meets the narrower conditions meets the wider ones.
pub proof fn wider_covers_narrower(
  form: [Question],
  narrow: [Condition],
  wide: [Condition],
  answers: Answers,
) {
  require is_narrower(form, narrow, wide) and is_complete(form, answers)
  require verdict(narrow, answers) is :met
  claim verdict(wide, answers) is :met
}

// And some customer meets only the wider ones, since there's an answer that those allow and the
// narrower ones don't.
pub proof fn wider_covers_more(form: [Question], narrow: [Condition], wide: [Condition]) {
  require is_narrower(form, narrow, wide)
    and conditions.fit(form, narrow)
    and conditions.fit(form, wide)
  claim any it in narrow {
    any answer: Answer {
      questions.find(form, it.question) is some(question)
        and question.kind.accepts(answer)
        and not it.test.passes(answer)
        and every other in wide { other.question != it.question or other.test.passes(answer) }
    }
  }
}

pub proof fn within_is_transitive(
  form: [Question],
  a: [Condition],
  b: [Condition],
  c: [Condition],
) {
  require is_within(form, a, b) and is_within(form, b, c)
  claim is_within(form, a, c)
}
