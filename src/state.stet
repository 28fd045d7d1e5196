// What the server saves, and the rules that it follows. Rows are held in memory, and each change is
// synced to a log on disk before the reply is sent.
part quote_rows

import server/backend { User }
import server/members
import server/private_rows { Private }
import server/saved_state
import server/store
import ../share/advice { Advice }
import ../share/conditions
import ../share/questions { Answers, Label, Question }
import ../share/subjects
import ./roles { Role }

// A form shows the message that follows each `where`.
pub type UserName = Text
  where not it.is_blank() and it.char_count() <= 100, "Enter a name of up to 100 characters."

pub type CustomerName = Text
  where not it.is_blank() and it.char_count() <= 100, "Enter a name of up to 100 characters."

pub type Address = Text where it.char_count() <= 200, "Keep the address to 200 characters."

// One customer's copy of the form.
pub data Quote {
  customer_name: CustomerName,
  address: Address = "",
  answers: Answers = Map(),
  read_revisions: Map<Int, Int> = Map(),  // by note id
  updated_at: Moment,
}

// `revision` goes up with each change, and the editor is whoever made the latest.
pub data PostedNote {
  advice: Advice,
  revision: Int = 1,
  is_withdrawn: Bool = false,
  editor_id: Text,
  edited_at: Moment,
}

pub type State {
  // By user id. Show these to others, and not email addresses.
  pub names: store.Table<Text, UserName> = store.Table(),

  pub form: List<Question> = [],
  pub notes: store.Table<Int, PostedNote> = store.Table(),  // by id

  // Ids aren't used again, since a quote may still refer to what was removed.
  pub last_question_id: Int = 0,
  pub last_note_id: Int = 0,

  // A choice's id comes from the page, so the used-up ones are listed, each with its last label.
  pub removed_choices: store.Table<(Int, Int), Label> = store.Table(),  // by question and choice

  // By the agent's id and then the quote's. It's private, so that no export can count or search it.
  // quote_rows.stet finds one user's rows, and only access.stet can look inside those.
  quotes: store.Table<(Text, Text), Private<Quote>> = store.Table(),
}

pub State is store.Tables

pub const database = saved_state.Database<State>.new()

// Users sign in with an email address that they've shown is theirs. Their session is in a cookie.
pub const store_options: saved_state.Options = saved_state.Options {
  members: members.Options {
    token_transport: :cookie,
    names: :confirmed_emails,
    // So that a lead who leaves can be removed by another.
    top_role: Role.lead.rank(),
  },
}

pub State is saved_state.Stored {
  keeps_members = true
  keeps_jobs = true
  staff_role = Role.underwriter.rank()  // The lowest rank for an export that takes `Staff`.

  // This runs after every change, whichever mutation, job or sign-up made it. If a rule is broken,
  // nothing is saved. `stet prove` shows that no mutation breaks one that has a `proved require`.
  fn rules(before: State, after: State, edit tx: saved_state.Tx) {
    State { names, form, notes, last_question_id, last_note_id, removed_choices, quotes } = after
    is_underwriter = tx.role >= Role.underwriter.rank()

    only_own_name = names.all_changes(before.names, (member_id, _, _) => member_id == tx.user_id)
    tx.guard_rule("only underwriters can set someone else's name", only_own_name or is_underwriter)

    only_own_quotes = quotes.all_changes(before.quotes, (key, _, quote) => {
      key.0 == tx.user_id and (quote is none or quote?.owner == tx.user_id)
    })

    kept_own_quotes = tx.keeps_rule("nobody can change someone else's quotes", only_own_quotes)
    proved require kept_own_quotes

    same_form = after.has_form_of(before)
    kept_form = tx.keeps_rule("only underwriters can change the form", is_underwriter or same_form)
    proved require kept_form

    same_notes =
      notes.all_changes(before.notes, (_, _, _) => false) and last_note_id == before.last_note_id
    kept_notes =
      tx.keeps_rule("only underwriters can change the notes", is_underwriter or same_notes)
    proved require kept_notes

    // An agent's tick is saved as a note's id and revision, so that pair can't get other advice.
    ticks_stay_true = last_note_id >= before.last_note_id
      and notes.all_changes(before.notes, (id, was, now) => match (was, now) {
        (none, _) => before.last_note_id < id <= last_note_id
        (some(earlier), some(later)) => later.revision > earlier.revision
        (some(_), none) => true
      })

    kept_ticks = tx.keeps_rule("a note that's new or changed is unread", ticks_stay_true)
    proved require kept_ticks

    was_withdrawn =
      notes.all_changes(before.notes, (_, was, now) => now is not none or was?.is_withdrawn == true)
    kept_until_withdrawn = tx.keeps_rule("only a withdrawn note can be deleted", was_withdrawn)
    proved require kept_until_withdrawn

    same_meanings = same_form
      or (last_question_id >= before.last_question_id
        and form.all(question => before.is_new_or_means_the_same(question))
        and before.form.all(question => after.keeps_track_of_choices(question))
        and removed_choices.all_changes(before.removed_choices, (_, _, label) => label is not none))
    tx.guard_rule("a saved answer never comes to mean something else", same_meanings)

    if not tx.skips_proof {
      proved require if before.is_valid() { same_meanings }

      // The harm, said without the rule: no change brings a lost answer back as something else.
      proved require if before.is_valid() { after.revives_no_answer(before) }

      // So no mutation is ever stopped by one of the invariants below.
      proved require if before.is_valid() { after.is_valid() }
      proved require if before.spells_subjects_one_way() { after.spells_subjects_one_way() }
    }
  }

  // This is checked after every change too, and on the saved rows when a new release starts.
  fn invariants(before: State, after: State, edit checks: saved_state.Checks) {
    State { form, notes, .. } = after

    // Most changes leave the form alone, and needn't test it all again. A start has none before it.
    same_form = not before.form.is_empty() and after.has_form_of(before)
    checks.guard_rule("the form is valid", same_form or after.has_valid_form())

    notes_fit = if same_form {
      notes.all_new_values(
        before.notes,
        note => note.advice.conditions,
        it => conditions.fit(form, it),
      )
    } else {
      after.all_notes_fit()
    }

    checks.guard_rule("every note's conditions fit the form", notes_fit)

    no_new_subject = before.notes.size() > 0
      and notes.all_new_values(before.notes, note => note.advice.subject, _ => false)
    one_spelling = no_new_subject or after.all_spellings_agree()
    checks.guard_rule("no two subjects differ only in case or spacing", one_spelling)

    // So the rows that a release starts on are valid too, whichever release saved them.
    proved require if before.is_valid() and checks.have_passed() { after.is_valid() }
    proved require if before.spells_subjects_one_way() and checks.have_passed() {
      after.spells_subjects_one_way()
    }
  }
}

// What's always true of the saved data. The proofs in share/ rely on it.
pub spec fn State.is_valid(self) -> Bool {
  @has_valid_form() and every id: Int {
    if @notes.row(id) is some(note) { conditions.fit(@form, note.advice.conditions) }
  }
}

// This is always true too. So comparing subjects exactly, as the guidance does, is the same as
// ignoring their case and spacing.
pub spec fn State.spells_subjects_one_way(self) -> Bool {
  every first: Int {
    every second: Int {
      if @notes.row(first) is some(a) and @notes.row(second) is some(b) {
        not subjects.clash(a.advice.subject, b.advice.subject)
      }
    }
  }
}

fn State.has_form_of(self, before: State) -> Bool {
  @form == before.form
    and @last_question_id == before.last_question_id
    and @removed_choices.all_changes(before.removed_choices, (_, _, _) => false)
}

// It's sound, each question's id has been given out, and no removed choice is offered.
fn State.has_valid_form(self) -> Bool {
  claim result
    == (questions.is_sound(@form) and every question in @form {
      question.id <= @last_question_id and every it in question.kind.choices() {
        @removed_choices.row((question.id, it.id)) is none
      }
    })

  questions.is_sound(@form) and @form.all(question => {
    question.id <= @last_question_id
      and question.kind.choices().all(it => not @removed_choices.has((question.id, it.id)))
  })
}

fn State.all_notes_fit(self) -> Bool {
  claim result == every id: Int {
    if @notes.row(id) is some(note) { conditions.fit(@form, note.advice.conditions) }
  }

  @notes.all().values().all(note => conditions.fit(@form, note.advice.conditions))
}

fn State.all_spellings_agree(self) -> Bool {
  claim result == @spells_subjects_one_way()

  rows = @notes.all().to_list()
  spellings = rows.map(row => row.1.advice.subject)
  prove every row in rows { @notes.row(row.0) == row.1 }
  prove if @spells_subjects_one_way() {
    every a in rows {
      every b in rows { not subjects.clash(a.1.advice.subject, b.1.advice.subject) }
    }
  }

  prove if @spells_subjects_one_way() {
    every a in spellings {
      every b in spellings { not subjects.clash(a, b) }
    }
  }

  subjects.agree(spellings)
}

pub proof fn new_state_is_valid() {
  claim State {}.is_valid() and State {}.spells_subjects_one_way()
}

fn State.is_new_or_means_the_same(self, question: Question) -> Bool {
  earlier = questions.find(@form, question.id) else return question.id > @last_question_id
  question.kind.keeps_meaning_of(earlier.kind)
}

// Whether each of `earlier`'s choices is still offered or is listed as removed, unless the whole
// question has gone.
fn State.keeps_track_of_choices(self, earlier: Question) -> Bool {
  question = questions.find(@form, earlier.id) else return true
  earlier.kind.choices()
    .all(it => question.kind.accepts(:choice(it.id)) or @removed_choices.has((earlier.id, it.id)))
}

// A choice that stops being offered is used up, and one that's used up stays so and isn't offered.
spec fn State.revives_no_answer(self, before: State) -> Bool {
  every question_id: Int {
    every id: Int {
      (if before.offers(question_id, id) {
        @offers(question_id, id) or @has_used_up(question_id, id)
      })
        and (if before.has_used_up(question_id, id) {
          @has_used_up(question_id, id) and not @offers(question_id, id)
        })
    }
  }
}

spec fn State.offers(self, question_id: Int, choice_id: Int) -> Bool {
  questions.find(@form, question_id) is some(question) and question.kind.accepts(:choice(choice_id))
}

spec fn State.has_used_up(self, question_id: Int, choice_id: Int) -> Bool {
  @removed_choices.row((question_id, choice_id)) is not none
    or (question_id <= @last_question_id and questions.find(@form, question_id) is none)
}
