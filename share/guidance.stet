// Sorts the notes by what a customer's answers make of them, and picks the question to ask next.
// The page runs `advise` after each answer, and the server uses an Adviser for the list of quotes.
import ./advice { Level, Note }
import ./conditions { Condition, Verdict }
import ./narrowing
import ./questions { Answer, Answers, Question, SavedAnswers }

// Each note is in just one of the lists.
pub data Guidance {
  answers: Answers,      // Those that the form still accepts.
  standing: List<Note>,  // These apply, and nothing overrides them.
  overridden: List<Note>,
  undecided: List<Note>,
  ruled_out: List<Note>,
  next: Question?,
}

pub fn advise(form: [Question], notes: [Note], saved: SavedAnswers) -> Guidance {
  spec given = result.answers
  claim every note: Note {
    result.standing.has(note)
      == (notes.has(note) and applies(note, given) and not is_overridden(form, notes, given, note))
  }

  claim every note: Note {
    result.overridden.has(note)
      == (notes.has(note) and applies(note, given) and is_overridden(form, notes, given, note))
  }

  claim if notes.all_distinct(note => note.id) { result.standing.all_distinct(note => note.id) }
  claim result.undecided == notes.filter(note => verdict(note, given) is :undecided)
  claim result.ruled_out == notes.filter(note => verdict(note, given) is :ruled_out)
  claim given == questions.accepted(form, saved)
  claim result.next == next_question(form, result.undecided, given)

  answers = questions.accepted(form, saved)
  applying = notes.filter(note => verdict(note, answers) is :met)
  undecided = notes.filter(note => verdict(note, answers) is :undecided)
  Guidance {
    standing: applying.filter(note => not applying.any(other => overrides(form, other, note))),
    overridden: applying.filter(note => applying.any(other => overrides(form, other, note))),
    ruled_out: notes.filter(note => verdict(note, answers) is :ruled_out),
    next: next_question(form, undecided, answers),
    undecided,
    answers,
  }
}

fn verdict(note: Note, answers: Answers) -> Verdict {
  conditions.verdict(note.advice.conditions, answers)
}

spec fn applies(note: Note, answers: Answers) -> Bool {
  conditions.verdict(note.advice.conditions, answers) is :met
}

spec fn is_overridden(form: [Question], notes: [Note], answers: Answers, note: Note) -> Bool {
  any other in notes {
    applies(other, answers)
      and other.advice.subject == note.advice.subject
      and narrowing.is_narrower(form, other.advice.conditions, note.advice.conditions)
  }
}

// Whether `narrow` takes the place of `wide` for a customer to whom both apply.
pub fn overrides(form: [Question], narrow: Note, wide: Note) -> Bool {
  narrow.advice.subject == wide.advice.subject
    and narrowing.is_narrower(form, narrow.advice.conditions, wide.advice.conditions)
}

// ## The question to ask next

pub fn count_waiting_on(undecided: [Note], question_id: Int) -> Int {
  claim result
    == undecided.count(note => any it in note.advice.conditions { it.question == question_id })

  undecided.count(note => note.advice.conditions.any(it => it.question == question_id))
}

pub fn next_question(form: [Question], undecided: [Note], answers: Answers) -> Question? {
  claim if result is some(next) {
    form.has(next) and not answers.has(next.id) and count_waiting_on(undecided, next.id) > 0
  }

  claim every other in form {
    answers.has(other.id)
      or count_waiting_on(undecided, other.id)
        <= (if result is some(next) { count_waiting_on(undecided, next.id) } else { 0 })
  }

  // A tie goes to the earlier on the form, so each open question above it has fewer.
  claim if result is some(next) {
    any at in 0..form.size {
      form[at] == next and every earlier in form[..at] {
        answers.has(earlier.id)
          or count_waiting_on(undecided, earlier.id) < count_waiting_on(undecided, next.id)
      }
    }
  }

  waiting = form.map(it => if answers.has(it.id) { 0 } else { count_waiting_on(undecided, it.id) })
  most_waited_on(form, waiting)
}

// `waiting` has a count for each question.
fn most_waited_on(form: [Question], waiting: [Int]) -> Question? {
  best = try waiting.find_min_by(count => -count)
  if waiting[best] > 0 { form[best] } else { none }
}

// ## Many customers at once
// Whether one note overrides another is the same for every customer, and costs far more to find out
// than whether it applies. So for a list of quotes, that's found out just once.

pub type Adviser {
  pub readonly form: [Question],
  pub readonly notes: [Note],
  overriders: List<List<Int>>,  // for each note, the positions of those that override it
}
  claim @overriders.size == @notes.size
  claim every wide in 0..@notes.size {
    every narrow: Int {
      @overriders[wide].has(narrow)
        == (0 <= narrow < @notes.size and overrides(@form, @notes[narrow], @notes[wide]))
    }
  }

pub fn Adviser.new(form: [Question], notes: [Note]) -> Adviser {
  claim identical(result.form, form) and identical(result.notes, notes)

  positions = List.filled_by(notes.size, at => at)
  overriders = notes.map(wide => positions.filter(at => overrides(form, notes[at], wide)))
  Adviser { form, notes, overriders }
}

// The parts of a Guidance that a list needs. It's made without copying every note.
pub data Outlook {
  answers: Answers,
  standing: List<Note>,
  undecided_levels: List<Level>,
  next: Question?,
}

pub fn Adviser.outlook(self, saved: SavedAnswers) -> Outlook {
  spec guidance = advise(@form, @notes, saved)
  claim identical(result.answers, guidance.answers) and result.standing == guidance.standing
  claim result.undecided_levels == guidance.undecided.map(note => note.advice.level)
  claim result.next == guidance.next

  answers = questions.accepted(@form, saved)
  verdicts = @notes.map(note => verdict(note, answers))
  var standing = List<Note>(), undecided = List<read Note>()
  spec applying = @notes.filter(it => verdict(it, answers) is :met)
  for at, note in @notes {
    invariant standing == @notes[..at]
      .filter(it => verdict(it, answers) is :met)
      .filter(it => not applying.any(other => overrides(@form, other, it)))
    invariant undecided == @notes[..at].filter(it => verdict(it, answers) is :undecided)

    prove @overriders[at].any(other => verdicts[other] is :met)
      == applying.any(other => overrides(@form, other, note))
    if verdicts[at] is :undecided {
      undecided.push(note)
    } else if verdicts[at] is :met and not @overriders[at].any(other => verdicts[other] is :met) {
      standing.push(note)
    }
  }

  waiting = @form.map(question => {
    if answers.has(question.id) { return 0 }
    undecided.count(note => note.advice.depends_on(question.id))
  })

  // These are the counts that `next_question` makes.
  prove identical(waiting, @form.map(it => if answers.has(it.id) {
    0
  } else {
    count_waiting_on(guidance.undecided, it.id)
  }))

  Outlook {
    answers,
    standing,
    undecided_levels: undecided.map(note => note.advice.level),
    next: most_waited_on(@form, waiting),
  }
}

// ## What must never happen

// A note isn't decided by an answer to something that its question used to mean. It can't apply,
// and only an answer to another question can rule it out.
pub proof fn old_meanings_decide_nothing(
  form: [Question],
  notes: [Note],
  saved: SavedAnswers,
  note: Note,
  id: Int,
) {
  spec guidance = advise(form, notes, saved)

  require questions.find(form, id) is some(question) and saved.meaning_of(id) < question.meaning
  require any it in note.advice.conditions { it.question == id }

  claim not guidance.standing.has(note) and not guidance.overridden.has(note)
  claim if guidance.ruled_out.has(note) {
    any it in note.advice.conditions {
      it.question != id
        and saved.answers.get(it.question) is some(answer)
        and not it.test.passes(answer)
    }
  }
}

// Notes can't override each other in a circle, and leave an agent with nothing on their subject.
pub proof fn advice_never_vanishes(
  form: [Question],
  notes: [Note],
  saved: SavedAnswers,
  note: Note,
) {
  spec guidance = advise(form, notes, saved)

  require notes.has(note) and applies(note, guidance.answers)

  claim any shown in guidance.standing { shown == note or overrides(form, shown, note) }

  applying = notes.filter(other => applies(other, guidance.answers))
  narrowest_is_unbeaten(form, applying, note)
  prove guidance.standing.has(narrowest(form, applying, note))
}

// Starts from `note`, and moves on to each of `others` that overrides the one that it has.
spec fn narrowest(form: [Question], others: [Note], note: Note) -> Note {
  last = others.last() else return note
  so_far = narrowest(form, others[..others.size - 1], note)
  if overrides(form, last, so_far) { last } else { so_far }
}

proof fn narrowest_is_unbeaten(form: [Question], others: [Note], note: Note) {
  spec found = narrowest(form, others, note)
  claim found == note or (others.has(found) and overrides(form, found, note))
  claim every other in others { not overrides(form, other, found) }

  if others.last() is some(last) {
    earlier = others[..others.size - 1]
    so_far = narrowest(form, earlier, note)
    narrowest_is_unbeaten(form, earlier, note)
    overriding_is_transitive(form, last, so_far, note)

    // An earlier note that overrode the last would have overridden `so_far` too.
    prove every other in earlier { not overrides(form, other, found) } by {
      overriding_is_transitive(form, other, last, so_far)
    }
  }
}

proof fn overriding_is_transitive(form: [Question], a: Note, b: Note, c: Note) {
  claim if overrides(form, a, b) and overrides(form, b, c) { overrides(form, a, c) }

  (first, second, third) = (a.advice.conditions, b.advice.conditions, c.advice.conditions)
  if overrides(form, a, b) and overrides(form, b, c) {
    narrowing.within_is_transitive(form, first, second, third)

    // If the widest were within the narrowest, it would be within the middle one too.
    if narrowing.is_within(form, third, first) {
      narrowing.within_is_transitive(form, third, first, second)
    }
  }
}

// An agent is never told that there's nothing left to ask while a note is undecided.
pub proof fn never_stops_asking_early(form: [Question], notes: [Note], saved: SavedAnswers) {
  spec guidance = advise(form, notes, saved)

  require every note in notes { conditions.fit(form, note.advice.conditions) }

  claim (guidance.next is none) == guidance.undecided.is_empty()

  if guidance.undecided.first() is some(note) {
    prove notes.has(note) and verdict(note, guidance.answers) is :undecided
    if note.advice.conditions.first_where(it => not guidance.answers.has(it.question))
        is some(open) {
      prove count_waiting_on(guidance.undecided, open.question) > 0
      prove questions.find(form, open.question) is some(question) and form.has(question)
    }
  }
}

// Moving choices changes nobody's answers or advice.
pub proof fn choice_order_changes_nothing(
  form: [Question],
  moved: [Question],
  notes: [Note],
  saved: SavedAnswers,
) {
  spec was = advise(form, notes, saved)
  spec now = advise(moved, notes, saved)

  require moved.size == form.size
  require every at in 0..form.size { has_moved_choices(moved[at], form[at]) }

  claim every id: Int { now.answers.get(id) == was.answers.get(id) }
  claim every note: Note {
    now.standing.has(note) == was.standing.has(note)
      and now.overridden.has(note) == was.overridden.has(note)
      and now.undecided.has(note) == was.undecided.has(note)
      and now.ruled_out.has(note) == was.ruled_out.has(note)
  }

  prove every id: Int { offers_the_same(moved, form, id) } by { finds_the_same(form, moved, id) }
  prove every id: Int { now.answers.get(id) == was.answers.get(id) }
  prove every it: Note { verdict(it, now.answers) == verdict(it, was.answers) }
  prove every inner: List<Condition> {
    every outer: List<Condition> {
      narrowing.is_within(moved, inner, outer) == narrowing.is_within(form, inner, outer)
    }
  }
}

spec fn has_moved_choices(now: Question, was: Question) -> Bool {
  now == Question { ..was, kind: now.kind }
    and (now.kind == was.kind
      or (now.kind is :choice(later)
        and was.kind is :choice(earlier)
        and is_permutation(later, earlier)))
}

spec fn offers_the_same(moved: [Question], form: [Question], id: Int) -> Bool {
  match (questions.find(moved, id), questions.find(form, id)) {
    (some(now), some(was)) => now.meaning == was.meaning
      and every answer: Answer { now.kind.accepts(answer) == was.kind.accepts(answer) }
    (none, none) => true
    else => false
  }
}

proof fn finds_the_same(form: [Question], moved: [Question], id: Int) {
  require moved.size == form.size
  require every at in 0..form.size { has_moved_choices(moved[at], form[at]) }
  claim offers_the_same(moved, form, id)

  prove moved.find_where(it => it.id == id) == form.find_where(it => it.id == id)
}
