import ./advice { Advice }
import ./conditions { Condition, aged, made_of, pool }
import ./narrowing { DrawnConditions, SmallAge, is_narrower_by_trying }
import ./questions {
  Answer, age, has_pool, material, metal, no, saved_as, shingle, slate, small_form, yes,
}

fn note(id: Int, subject: Str, asks: [Condition]) -> Note {
  Note { id, revision: 1, advice: Advice { subject, title: "Note {id}", conditions: asks } }
}

fn ids(notes: [Note]) -> List<Int> { notes.map(it => it.id) }

fn roof_notes() -> List<Note> {
  [
    note(1, "Roof", [aged(2, none)]),
    note(2, "Roof", [aged(4, none)]),
    note(3, "Roof", [aged(4, none), made_of([slate])]),
    note(4, "Roof", [made_of([metal, slate])]),
    note(5, "Pool", [aged(5, 5), made_of([slate]), pool(yes)]),
  ]
}

fn for_roof(given: [(Int, Answer)]) -> Guidance {
  advise(small_form(), roof_notes(), saved_as(given))
}

test "a narrower note overrides nothing while it's undecided" {
  guidance = for_roof([(age, :number(4))])
  expect ids(guidance.standing) == [2] and ids(guidance.overridden) == [1]
  expect ids(guidance.undecided) == [3, 4] and ids(guidance.ruled_out) == [5]
}

test "two notes that only overlap both stand" {
  expect ids(for_roof([(age, :number(4)), (material, :choice(metal))]).standing) == [2, 4]
}

test "a narrower note on another subject overrides nothing" {
  guidance = for_roof([(age, :number(5)), (material, :choice(slate)), (has_pool, :choice(yes))])
  expect ids(guidance.standing) == [3, 5] and ids(guidance.overridden) == [1, 2, 4]
  expect guidance.next is none
}

test "two notes with the same conditions both stand" {
  twins = [note(1, "Roof", [aged(0, 3)]), note(2, "Roof", [aged(none, 3)])]
  expect ids(advise(small_form(), twins, saved_as([(age, :number(1))])).standing) == [1, 2]
}

test "the next question counts only undecided notes, and a tie goes to the earlier" {
  notes = [
    note(1, "A", [aged(2, none), made_of([shingle])]),
    note(2, "B", [aged(3, none), made_of([shingle])]),
    note(3, "C", [pool(no)]),
  ]

  expect advise(small_form(), notes, saved_as([])).next?.id == age
  expect advise(small_form().reversed(), notes, saved_as([])).next?.id == material
  expect advise(small_form(), notes, saved_as([(age, :number(0))])).next?.id == has_pool
  expect advise(small_form(), [], saved_as([])).next is none
}

test "an answer that the form no longer offers is asked for again" {
  guidance = for_roof([(age, :number(9))])
  expect guidance.next?.id == age and guidance.undecided.size == 5
}

// This model fills in the blanks in every possible way, and sees which customers each note is for.
test "the guidance is what trying every customer gives" (
  drawn: List<(Bool, DrawnConditions)>,
  years: SmallAge?,
  is_metal: Bool?,
  had_pool: Bool?,
) {
  var answers: Answers = Map()
  if years is some(n) { answers[age] = :number(n) }
  if is_metal is some(it) {
    answers[material] = :choice(if it { metal } else { slate })
  }

  notes = List.filled_by(min(drawn.size, 8), i => note(i, "{drawn[i].0}", drawn[i].1.list()))
  possible =
    narrowing.every_customer().filter(it => answers.all((id, answer) => it.get(id) == answer))

  certain = notes.filter(it => possible.all(customer => is_for(it, customer)))
  impossible = notes.filter(it => not possible.any(customer => is_for(it, customer)))
  beaten = certain.filter(wide => certain.any(narrow => {
    narrow.advice.subject == wide.advice.subject
      and is_narrower_by_trying(narrow.advice.conditions, wide.advice.conditions)
  }))

  // The pool was answered before it got a new meaning, so to the model it's a blank.
  var form = small_form(), saved = SavedAnswers { answers }
  form[2].meaning = 1
  saved.set(has_pool, 0, had_pool.map(it => Answer.choice(if it { yes } else { no })))

  guidance = advise(form, notes, saved)
  expect guidance.overridden == beaten and guidance.ruled_out == impossible
  expect guidance.standing == certain.filter(it => not beaten.has(it))
  expect guidance.undecided == notes.filter(it => not certain.has(it) and not impossible.has(it))

  outlook = Adviser(form, notes).outlook(saved)
  expect outlook.standing == guidance.standing and outlook.next == guidance.next
  expect outlook.undecided_levels.size == guidance.undecided.size
}

fn is_for(drawn: Note, customer: Answers) -> Bool {
  drawn.advice.conditions.all(
    it => it.test.passes(customer.get(it.question) else panic("all are answered"))
  )
}
