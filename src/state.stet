// What the server saves, and the rules that it follows. Rows are held in memory, and each change is
// synced to a log on disk before the reply is sent.
part quote_rows
part referral_rows
part validity

import server/backend { Staff, User }
import server/members
import server/private_rows { Private }
import server/saved_state
import server/store
import ../share/advice { Advice }
import ../share/conditions
import ../share/copies { QuoteCopy }
import ../share/questions { Answers, Label, Question, SavedAnswers }
import ../share/subjects
import ./roles { Role }

// A form shows the message that follows each `where`.
pub type UserName = Text
  where not it.is_blank() and it.char_count() <= 100, "Enter a name of up to 100 characters."

pub type CustomerName = Text
  where not it.is_blank() and it.char_count() <= 100, "Enter a name of up to 100 characters."

pub type Address = Text where it.char_count() <= 200, "Keep the address to 200 characters."

// So that one account can't fill the server.
pub const max_quotes = 10_000

// One customer's copy of the form.
pub data Quote {
  customer_name: CustomerName,
  address: Address = "",
  answers: Answers = Map(),
  meanings: Map<Int, Int> = Map(),        // as in SavedAnswers
  read_revisions: Map<Int, Int> = Map(),  // by note id
  updated_at: Moment,
  referral_ids: List<Text> = [],  // oldest first
}

pub fn Quote.saved_answers(self) -> SavedAnswers {
  SavedAnswers { answers: @answers, meanings: @meanings }
}

// `revision` goes up with each change, and the editor is whoever made the latest. It also goes up
// when a condition's question gets a new meaning.
pub data PostedNote {
  advice: Advice,
  revision: Int = 1,
  is_withdrawn: Bool = false,
  editor_id: Text,
  edited_at: Moment,
}

pub type State {
  // By user id. Show these to others, and not email addresses.
  pub names: store.Table<Text, UserName> = store.Table(),

  pub form: List<Question> = [],
  pub notes: store.Table<Int, PostedNote> = store.Table(),  // by id

  // Ids aren't used again, since a quote may still refer to what was removed.
  pub last_question_id: Int = 0,
  pub last_note_id: Int = 0,

  // A choice's id comes from the page, so the used-up ones are listed, each with its last label.
  pub removed_choices: store.Table<(Int, Int), Label> = store.Table(),  // by question and choice

  // By the agent's id and then the quote's. It's private, so that no export can count or search it.
  // quote_rows.stet finds one user's rows, and only access.stet can look inside those.
  quotes: store.Table<(Text, Text), Private<Quote>> = store.Table(),

  // By id. It's private too, and referral_rows.stet has the ways to it.
  referrals: store.Table<Text, Referral, store.InMemory, ReferralIndexes> = store.Table(),
}

pub State is store.Tables

pub const database = saved_state.Database<State>.new()

// Users sign in with an email address that they've shown is theirs. Their session is in a cookie.
pub const store_options: saved_state.Options = saved_state.Options {
  members: members.Options {
    token_transport: :cookie,
    names: :confirmed_emails,
    // So that a lead who leaves can be removed by another.
    top_role: Role.lead.rank(),
  },
}

pub State is saved_state.Stored {
  keeps_members = true
  keeps_jobs = true
  staff_role = Role.underwriter.rank()  // The lowest rank for an export that takes `Staff`.

  // This runs after every change, whichever mutation, job or sign-up made it. If a rule is broken,
  // nothing is saved. `stet prove` shows that no mutation breaks one that has a `proved require`.
  fn rules(before: State, after: State, edit tx: saved_state.Tx) {
    State {
      names,
      form,
      notes,
      last_question_id,
      last_note_id,
      removed_choices,
      quotes,
      referrals,
    } = after

    is_underwriter = tx.role >= Role.underwriter.rank()

    only_own_name = names.all_changes(before.names, (member_id, _, _) => member_id == tx.user_id)
    tx.guard_rule("only underwriters can set someone else's name", only_own_name or is_underwriter)

    only_own_quotes = quotes.all_changes(before.quotes, (key, _, quote) => {
      key.0 == tx.user_id and (quote is none or quote?.owner == tx.user_id)
    })

    kept_own_quotes = tx.keeps_rule("nobody can change someone else's quotes", only_own_quotes)
    proved require kept_own_quotes

    // This isn't an invariant, since an account may have had more before there was a limit.
    has_room = quotes.all_changes(before.quotes, (key, was, now) => {
      was is not none or now is none or quotes.count_under(key.0) <= max_quotes
    })

    kept_limit = tx.keeps_rule("no new quote takes an account over its limit", has_room)
    proved require kept_limit

    only_own_referrals = referrals.all_changes(before.referrals, (_, was, now) => match (was, now) {
      (none, some(it)) | (some(it), none) => it.sender_id == tx.user_id
      else => true
    })

    kept_own_referrals =
      tx.keeps_rule("only its sender can send or withdraw a referral", only_own_referrals)
    proved require kept_own_referrals

    stay_as_sent = referrals.all_changes(before.referrals, (_, was, now) => {
      earlier = was else return true
      later = now else return earlier.decision is none
      earlier == Referral { ..later, decision: none }
    })

    kept_as_sent =
      tx.keeps_rule("a copy never changes, and a decided referral is final", stay_as_sent)
    proved require kept_as_sent

    decided_by_another = referrals.all_changes(before.referrals, (_, _, now) => {
      decision = now?.decision else return true
      is_underwriter and decision.decider_id == tx.user_id and now?.sender_id != tx.user_id
    })

    kept_deciders =
      tx.keeps_rule("only an underwriter who didn't send a referral decides it", decided_by_another)
    proved require kept_deciders

    has_room_to_wait = referrals.all_new_values(
      before.referrals,
      referral => referral.sender_id,
      sender_id => referrals.count_by(it => it.waiting_from, sender_id) <= max_waiting,
    )

    kept_waiting_limit =
      tx.keeps_rule("no account has too many referrals waiting", has_room_to_wait)
    proved require kept_waiting_limit

    same_form = after.has_form_of(before)
    kept_form = tx.keeps_rule("only underwriters can change the form", is_underwriter or same_form)
    proved require kept_form

    same_notes =
      notes.all_changes(before.notes, (_, _, _) => false) and last_note_id == before.last_note_id
    kept_notes =
      tx.keeps_rule("only underwriters can change the notes", is_underwriter or same_notes)
    proved require kept_notes

    // An agent's tick is saved as a note's id and revision, so that pair can't get other advice.
    ticks_stay_true = last_note_id >= before.last_note_id
      and notes.all_changes(before.notes, (id, was, now) => match (was, now) {
        (none, _) => before.last_note_id < id <= last_note_id
        (some(earlier), some(later)) => later.revision > earlier.revision
        (some(_), none) => true
      })

    kept_ticks = tx.keeps_rule("a note that's new or changed is unread", ticks_stay_true)
    proved require kept_ticks

    was_withdrawn =
      notes.all_changes(before.notes, (_, was, now) => now is not none or was?.is_withdrawn == true)
    kept_until_withdrawn = tx.keeps_rule("only a withdrawn note can be deleted", was_withdrawn)
    proved require kept_until_withdrawn

    same_meanings = same_form
      or (last_question_id >= before.last_question_id
        and form.all(question => before.is_new_or_means_the_same(question))
        and before.form.all(question => after.keeps_track_of_choices(question))
        and removed_choices.all_changes(before.removed_choices, (_, _, label) => label is not none))
    tx.guard_rule("a saved answer never comes to mean something else", same_meanings)

    if not tx.skips_proof {
      proved require if before.is_valid() { same_meanings }

      // The harm, said without the rule: no change brings a lost answer back as something else.
      proved require if before.is_valid() { after.revives_no_answer(before) }

      // So no mutation is ever stopped by one of the invariants below.
      proved require if before.is_valid() { after.is_valid() }
      proved require if before.spells_subjects_one_way() { after.spells_subjects_one_way() }
    }
  }

  // This is checked after every change too, and on the saved rows when a new release starts.
  fn invariants(before: State, after: State, edit checks: saved_state.Checks) {
    State { form, notes, .. } = after

    // Most changes leave the form alone, and needn't test it all again. A start has none before it.
    same_form = not before.form.is_empty() and after.has_form_of(before)
    form_is_valid = same_form or after.has_valid_form()
    checks.guard_rule("the form is valid", form_is_valid)

    notes_fit = if same_form {
      notes.all_new_values(
        before.notes,
        note => note.advice.conditions,
        it => conditions.fit(form, it),
      )
    } else {
      after.all_notes_fit()
    }

    checks.guard_rule("every note's conditions fit the form", notes_fit)

    no_new_subject = before.notes.size() > 0
      and notes.all_new_values(before.notes, note => note.advice.subject, _ => false)
    one_spelling = no_new_subject or after.all_spellings_agree()
    checks.guard_rule("no two subjects read the same", one_spelling)

    // The proof for a start needs these steps.
    prove if before.is_valid() and form_is_valid { after.has_valid_form() }
    prove if not same_form and form_is_valid and notes_fit { after.is_valid() }
    prove if not no_new_subject and one_spelling { after.spells_subjects_one_way() }

    // So the rows that a release starts on are valid too, whichever release saved them.
    proved require if before.is_valid() and checks.have_passed() { after.is_valid() }
    proved require if before.spells_subjects_one_way() and checks.have_passed() {
      after.spells_subjects_one_way()
    }
  }
}
