// A note's conditions, and what a customer's answers so far make of them.
import ./questions
import ./questions { Amount, Answer, Answers, Kind, Question }

// Both ends are included, and one that's left out sets no limit.
pub data Range { low: Amount? = none, high: Amount? = none }

pub type Test = range(Range) | one_of(List<Int>)

pub data Condition { key question: Int, test: Test }

pub type Verdict = met | undecided | ruled_out

pub fn Test.passes(self, answer: Answer) -> Bool {
  // The other claims all call this, so only these would notice a mistake in it.
  claim if self is :one_of(ids) {
    result == any id in ids { answer == :choice(id) }
  }

  claim if self is :range(range) {
    result
      == (answer is :number(number)
        and not (range.low is some(low) and number < low)
        and not (range.high is some(high) and number > high))
  }

  match (self, answer) {
    (:range(range), :number(number)) =>
      (range.low else number) <= number <= (range.high else number)
    (:one_of(ids), :choice(id)) => ids.has(id)
    else => false
  }
}

pub fn Condition.verdict(self, answers: Answers) -> Verdict {
  answer = answers.get(@question) else return :undecided
  if @test.passes(answer) { :met } else { :ruled_out }
}

pub fn verdict(conditions: [Condition], answers: Answers) -> Verdict {
  // Only an answer that was given can meet a condition or fail it.
  claim (result is :met) == every it in conditions {
    answers.get(it.question) is some(answer) and it.test.passes(answer)
  }

  claim (result is :ruled_out) == any it in conditions {
    answers.get(it.question) is some(answer) and not it.test.passes(answer)
  }

  if conditions.any(it => it.verdict(answers) is :ruled_out) { return :ruled_out }
  if conditions.all(it => it.verdict(answers) is :met) { :met } else { :undecided }
}

// If a blank were taken for a no, or for anything else, filling it in could overturn a verdict.
pub proof fn more_answers_never_overturn(conditions: [Condition], now: Answers, later: Answers) {
  require every id, answer in now { later.get(id) == answer }
  claim verdict(conditions, now) is :undecided
    or verdict(conditions, later) == verdict(conditions, now)
}

// ## Comparing tests

// The test that every answer to a question passes, which is what having no condition amounts to.
pub fn anything(kind: Kind) -> Test {
  claim every answer: Answer {
    if kind.accepts(answer) { result.passes(answer) }
  }

  if kind is :number(_) { :range(Range {}) } else { :one_of(kind.choices().map(it => it.id)) }
}

// Whether each answer that the question accepts, and that passes `first`, passes `second` too.
pub fn implies(kind: Kind, first: Test, second: Test) -> Bool {
  claim result == every answer: Answer {
    if kind.accepts(answer) and first.passes(answer) { second.passes(answer) }
  }

  telling_answers(kind, first).all(answer => second.passes(answer))
}

pub fn share_an_answer(kind: Kind, first: Test, second: Test) -> Bool {
  claim result == any answer: Answer {
    kind.accepts(answer) and first.passes(answer) and second.passes(answer)
  }

  telling_answers(kind, first).any(answer => second.passes(answer))
    or telling_answers(kind, second).any(answer => first.passes(answer))
}

// The choices that pass a test, or the lowest and highest numbers that do. A range has no gaps, so
// one that has those two has all the rest.
pub fn telling_answers(kind: Kind, test: Test) -> List<Answer> {
  candidates: List<Answer> = match (kind, test) {
    (:number(scale), :range(range)) => [
      :number(max(scale.least, range.low else scale.least)),
      :number(min(scale.most, range.high else scale.most)),
    ]
    else => kind.choices().map(choice => Answer.choice(choice.id))
  }

  candidates.filter(answer => kind.accepts(answer) and test.passes(answer))
}

// ## Fitting the form

pub type Flaw = no_such_question | repeated | not_offered | too_long | never_met | always_met

table Flaw.explain(self, label: Str) -> Text {
  :no_such_question | _ => "A condition's question has been removed from the form."
  :repeated         | _ => "A note can have only one condition on “{label}”."
  :not_offered      | _ => "The condition on “{label}” names an answer that the form doesn't offer."
  :too_long         | _ => "The condition on “{label}” lists too many choices."
  :never_met        | _ => "No answer to “{label}” meets this condition."
  :always_met       | _ => "Every answer to “{label}” meets this condition. Narrow it, or remove it."
}

// A condition that every answer meets is refused too, since it would leave its note undecided over
// a question that makes no difference.
pub fn Condition.flaw(self, form: [Question], conditions: [Condition]) -> Flaw? {
  kind = (questions.find(form, @question) else return :no_such_question).kind
  if conditions.count(other => other.question == @question) > 1 { return :repeated }
  if not @test.named_answers().all(answer => kind.accepts(answer)) { return :not_offered }
  if @test is :one_of(ids) and ids.size > questions.max_choices { return :too_long }
  if telling_answers(kind, @test).is_empty() { return :never_met }
  if implies(kind, anything(kind), @test) { return :always_met }
  none
}

pub fn fit(form: [Question], conditions: [Condition]) -> Bool {
  claim result
    == (conditions.all_distinct(it => it.question) and every it in conditions {
      questions.find(form, it.question) is some(question) and suits(question.kind, it.test)
    })

  conditions.all(condition => condition.flaw(form, conditions) is none)
}

// Whether a test names only answers that are offered, and tells some of those from the others.
spec fn suits(kind: Kind, test: Test) -> Bool {
  names_only_offered = match test {
    :range(range) => (if range.low is some(low) { kind.accepts(:number(low)) } else { true })
      and (if range.high is some(high) { kind.accepts(:number(high)) } else { true })
    // Every agent's list goes through each note for each quote, so repeats can't go on for ever.
    :one_of(ids) => ids.size <= questions.max_choices
      and every id in ids { kind.accepts(:choice(id)) }
  }

  names_only_offered
    and (any answer: Answer { kind.accepts(answer) and test.passes(answer) })
    and (any answer: Answer { kind.accepts(answer) and not test.passes(answer) })
}

// Moving a question breaks no note.
pub proof fn fit_ignores_order(form: [Question], moved: [Question]) {
  require is_permutation(moved, form)
  claim if questions.is_sound(form) {
    every given: List<Condition> { fit(moved, given) == fit(form, given) }
  }

  if questions.is_sound(form) {
    prove every id: Int {
      identical(questions.find(moved, id), questions.find(form, id))
    }
  }
}

// Says in words why the conditions don't fit, if they don't.
pub fn first_problem(form: [Question], conditions: [Condition]) -> Text? {
  claim (result is none) == fit(form, conditions)

  for condition in conditions {
    flaw = condition.flaw(form, conditions) else continue
    return flaw.explain(questions.find(form, condition.question)?.label else "")
  }

  none
}

fn Test.named_answers(self) -> List<Answer> {
  match self {
    :range(range) => [range.low, range.high].filter_map(end => end.map(n => Answer.number(n)))
    :one_of(ids) => ids.map(id => Answer.choice(id))
  }
}
