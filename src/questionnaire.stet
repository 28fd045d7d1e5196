// Changes to the form, which `Staff` limits to underwriters. It's read with the notes, in
// notes.stet.
import calls { Edit, Seen }
import server/backend { Staff }
import server/store
import ../share/conditions
import ../share/names
import ../share/questions
import ../share/questions {
  Choice, Hint, Kind, Label, Prompt, Question, SavedAnswers, max_choices, max_questions,
}
import ./state { PostedNote, State }

// All of a question but its id and the number of its meaning.
pub data QuestionFields { label: Label, prompt: Prompt, hint: Hint = "", kind: Kind = :yes_no }

pub fn QuestionFields.new(question: Question) -> QuestionFields {
  Question { label, prompt, hint, kind, .. } = question
  QuestionFields { label, prompt, hint, kind }
}

fn QuestionFields.to_question(self, id: Int, meaning: Int) -> Question {
  Question { id, label: @label, prompt: @prompt, hint: @hint, kind: @kind, meaning }
}

export mutation add(_: Staff, edit db: State, fields: QuestionFields) -> Int {
  append(edit db, fields)
}

// Adds a question at the end of the form, and returns its id.
pub fn append(edit db: State, fields: QuestionFields) -> Int {
  if db.form.size >= max_questions {
    fail calls.invalid("The form is full at {max_questions} questions. Remove one first.")
  }

  question = fields.to_question(db.last_question_id + 1, 0)
  check_question(db, question)
  db.last_question_id = question.id
  db.form.push(question)
  db.last_question_id
}

// What an underwriter says of an edit that rewords a question.
pub type Pick = same_meaning | new_meaning

// An edit that rewords nothing ignores `pick`.
export mutation update(
  _: Staff,
  edit db: State,
  id: Int,
  change: Edit<QuestionFields>,
  pick: Pick?,
) -> QuestionFields {
  // An answer only goes on counting under other words if the underwriter says that it may.
  claim if succeeds and (old db).is_valid() and pick != Pick.same_meaning {
    every saved: SavedAnswers { keeps_its_words(old db.form, db.form, saved, id) }
  }

  // The question keeps its place, and the others stay as they were.
  claim if succeeds {
    db.form.size == (old db).form.size and every at, was in (old db).form {
      db.form[at].id == was.id and if was.id != id { db.form[at] == was } else { true }
    }
  }

  // A rewording with New meaning takes back answers and ticks, and no other edit does.
  claim if succeeds {
    questions.find(old db.form, id) is some(was)
      and questions.find(db.form, id) is some(now)
      and if pick == Pick.new_meaning and not has_words_of(now, was) {
        now.meaning > was.meaning and has_unread(db.notes, old db.notes, id)
      } else {
        now.meaning == was.meaning and identical(db.notes, old db.notes)
      }
  }

  at = position_of(db, id)
  fields = change.over(QuestionFields(db.form[at]))
  if not fields.kind.keeps_meaning_of(db.form[at].kind) {
    fail calls.invalid(
      "A new type or unit would change what saved answers mean. Add a new question."
    )
  }

  var question = fields.to_question(id, db.form[at].meaning)
  check_question(db, question)
  if question.kind.choice_with_taken_name(db.form[at].kind) is some(choice) {
    fail calls.invalid(
      "“{choice.label}” has to stay in its own row, since saved answers and notes go by the row."
    )
  }

  if question.is_rewording_of(db.form[at]) {
    if pick is none {
      fail calls.invalid("Say whether the new wording has the same meaning.", field: "pick")
    }

    if pick == Pick.new_meaning {
      question.meaning += 1
      make_unread(edit db.notes, id)
    }
  }

  list_as_removed(
    edit db.removed_choices,
    id,
    db.form[at].kind.choices().filter(it => not question.kind.accepts(:choice(it.id))),
  )
  db.form[at] = question
  check_notes_still_fit(db)
  fields
}

spec fn keeps_its_words(
  before: [Question],
  after: [Question],
  saved: SavedAnswers,
  id: Int,
) -> Bool {
  if questions.accepted(before, saved).has(id) and questions.accepted(after, saved).has(id) {
    questions.find(before, id) is some(was)
      and questions.find(after, id) is some(now)
      and has_words_of(now, was)
  } else {
    true
  }
}

spec fn has_words_of(now: Question, was: Question) -> Bool {
  now.prompt == was.prompt
    and now.label == was.label
    and now.hint == was.hint
    and every earlier in was.kind.choices() {
      every later in now.kind.choices() { later.id != earlier.id or later.label == earlier.label }
    }
}

// Agents' ticks are for a revision, so raising it takes them back without touching any quote.
fn make_unread(edit notes: store.Table<Int, PostedNote>, question_id: Int) {
  claim notes.has_same_origin(old notes)
  claim has_unread(notes, old notes, question_id)

  for (id, note) in notes.all().to_list() {
    if note.advice.depends_on(question_id) {
      notes.put(id, PostedNote { ..note, revision: note.revision + 1 })
    }
  }
}

// Whether the notes on the question have a later revision, and nothing else has changed.
spec fn has_unread(
  after: store.Table<Int, PostedNote>,
  before: store.Table<Int, PostedNote>,
  question_id: Int,
) -> Bool {
  every id: Int {
    if before.row(id) is some(was)
        and any it in was.advice.conditions { it.question == question_id } {
      after.row(id) is some(now)
        and now.revision > was.revision
        and now == PostedNote { ..was, revision: now.revision }
    } else {
      after.row(id) == before.row(id)
    }
  }
}

fn list_as_removed(
  edit removed: store.Table<(Int, Int), Label>,
  question_id: Int,
  choices: [Choice],
) {
  claim removed.has_same_origin(old removed)
  claim every key: (Int, Int) {
    (removed.row(key) is not none)
      == ((old removed).row(key) is not none
        or (key.0 == question_id and any it in choices { it.id == key.1 }))
  }

  for choice in choices { removed.put((question_id, choice.id), choice.label) }
}

// Puts a question just before another, or last.
export mutation move(_: Staff, edit db: State, id: Int, before: Int?) {
  claim if succeeds { is_permutation(db.form, old db.form) }

  if before == id { return }
  spec was = db.form
  question = db.form.remove(position_of(db, id))
  at = if before is some(next_id) { position_of(db, next_id) } else { db.form.size }
  db.form.insert(at, question)

  // Unlike the other changes, this needs no check of the notes.
  proof conditions.fit_ignores_order(was, db.form)
}

// allow(mass-assignment): The question that was seen is only compared.
export mutation remove(_: Staff, edit db: State, seen: Seen<Question>) {
  at = position_of(db, seen.value.id)
  seen.check_unchanged(db.form[at])
  _ = db.form.remove(at)
  check_notes_still_fit(db)
}

// Withdrawn notes count too, so that any of them can be reinstated.
fn check_notes_still_fit(db: State) {
  broken =
    db.notes.all().values().filter(note => not conditions.fit(db.form, note.advice.conditions))
  first = broken.first() else return
  others = if broken.size > 1 {
    " and {(broken.size - 1).with_noun("other note", "other notes")}"
  } else {
    ""
  }

  fail calls.invalid("That would break “{first.advice.title}”{others}. Change the advice first.")
}

fn position_of(db: State, id: Int) -> Size {
  db.form.find_where(question => question.id == id)
    else fail calls.not_found("That question has been removed from the form.")
}

fn check_question(db: State, question: Question) {
  claim if succeeds {
    question.kind.is_sound() and every it in question.kind.choices() {
      db.removed_choices.row((question.id, it.id)) is none
    }
  }

  if db.form.any(other => other.id != question.id and names.are_same(other.label, question.label)) {
    fail calls.invalid("Another question has that name.", field: "label")
  }

  match question.kind {
    :yes_no => {}
    :choice(choices) => check_choices(choices)
    :number(scale) => if scale.least >= scale.most {
      fail calls.invalid("The highest answer has to be above the lowest.")
    }
  }

  // Quotes may still hold a removed choice's id, and would take whatever has it for their answer.
  for choice in question.kind.choices() {
    label = db.removed_choices.get((question.id, choice.id)) else continue
    fail calls.invalid(
      "“{label}” was removed from this question. To offer it again, add it as a new choice."
    )
  }
}

fn check_choices(choices: [Choice]) {
  if not (2 <= choices.size <= max_choices) {
    fail calls.invalid("Offer from 2 to {max_choices} choices.")
  }

  ids = Set.of(choices.map(choice => choice.id))
  keys = Set.of(choices.map(choice => names.key(choice.label)))
  if ids.size < choices.size or keys.size < choices.size {
    fail calls.invalid("Two of the choices are the same.")
  }
}
