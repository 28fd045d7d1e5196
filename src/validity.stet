// The terms that State's rules and invariants are written in.
part of state

// What's always true of the saved data. The proofs in share/ rely on it.
pub spec fn State.is_valid(self) -> Bool {
  @has_valid_form() and every id: Int {
    if @notes.row(id) is some(note) { conditions.fit(@form, note.advice.conditions) }
  }
}

// This is always true too. So comparing subjects exactly, as the guidance does, is the same as
// comparing how they read.
pub spec fn State.spells_subjects_one_way(self) -> Bool {
  every first: Int {
    every second: Int {
      if @notes.row(first) is some(a) and @notes.row(second) is some(b) {
        not subjects.clash(a.advice.subject, b.advice.subject)
      }
    }
  }
}

pub proof fn new_state_is_valid() {
  claim State {}.is_valid() and State {}.spells_subjects_one_way()
}

// ## Testing that at run time

fn State.has_form_of(self, before: State) -> Bool {
  @form == before.form
    and @last_question_id == before.last_question_id
    and @removed_choices.all_changes(before.removed_choices, (_, _, _) => false)
}

// It's sound, each question's id has been given out, and no removed choice is offered.
fn State.has_valid_form(self) -> Bool {
  claim result
    == (questions.is_sound(@form) and every question in @form {
      question.id <= @last_question_id and every it in question.kind.choices() {
        @removed_choices.row((question.id, it.id)) is none
      }
    })

  questions.is_sound(@form) and @form.all(question => {
    question.id <= @last_question_id
      and question.kind.choices().all(it => not @removed_choices.has((question.id, it.id)))
  })
}

fn State.all_notes_fit(self) -> Bool {
  claim result == every id: Int {
    if @notes.row(id) is some(note) { conditions.fit(@form, note.advice.conditions) }
  }

  @notes.all().values().all(note => conditions.fit(@form, note.advice.conditions))
}

fn State.all_spellings_agree(self) -> Bool {
  claim result == @spells_subjects_one_way()

  rows = @notes.all().to_list()
  spellings = rows.map(row => row.1.advice.subject)
  prove every row in rows { @notes.row(row.0) == row.1 }

  prove if @spells_subjects_one_way() {
    every a in spellings {
      every b in spellings { not subjects.clash(a, b) }
    }
  }

  subjects.agree(spellings)
}

// ## Saved answers keep their meaning

fn State.is_new_or_means_the_same(self, question: Question) -> Bool {
  earlier = questions.find(@form, question.id) else return question.id > @last_question_id
  question.kind.keeps_meaning_of(earlier.kind)
    and question.kind.choice_with_taken_name(earlier.kind) is none
    and question.meaning >= earlier.meaning
}

// Whether each of `earlier`'s choices is still offered or is listed as removed, unless the whole
// question has gone.
fn State.keeps_track_of_choices(self, earlier: Question) -> Bool {
  question = questions.find(@form, earlier.id) else return true
  earlier.kind.choices()
    .all(it => question.kind.accepts(:choice(it.id)) or @removed_choices.has((earlier.id, it.id)))
}

// A choice that stops being offered is used up, and one that's used up stays so and isn't offered.
spec fn State.revives_no_answer(self, before: State) -> Bool {
  every question_id: Int {
    every id: Int {
      (if before.offers(question_id, id) {
        @offers(question_id, id) or @has_used_up(question_id, id)
      })
        and (if before.has_used_up(question_id, id) {
          @has_used_up(question_id, id) and not @offers(question_id, id)
        })
    }
  }
}

spec fn State.offers(self, question_id: Int, choice_id: Int) -> Bool {
  questions.find(@form, question_id) is some(question) and question.kind.accepts(:choice(choice_id))
}

spec fn State.has_used_up(self, question_id: Int, choice_id: Int) -> Bool {
  @removed_choices.row((question_id, choice_id)) is not none
    or (question_id <= @last_question_id and questions.find(@form, question_id) is none)
}
