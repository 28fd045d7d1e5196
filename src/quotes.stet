// Starting, answering and deleting a quote. The rest of an agent's work is in the parts. Each
// export gets its rows from access.stet, which finds only their own.
part quotes/list
part quotes/referring
part quotes/status
part quotes/going_back

import calls { Edit, Seen }
import fields
import json
import xxh
import server/backend { Tx, User }
import ../share/advice { Level, Note }
import ../share/conditions
import ../share/copies { Changes, Outline, QuoteCopy, QuoteNow }
import ../share/going_back
import ../share/going_back { WayBack }
import ../share/guidance
import ../share/guidance { Adviser }
import ../share/questions
import ../share/questions { Answer, Answers, Question, SavedAnswers }
import ../share/wording
import ./access
import ./account
import ./notes
import ./referrals
import ./state { Quote, Referral, State, max_quotes, max_waiting }

pub data Customer { name: state.CustomerName, address: state.Address = "" }

// `read_revisions` has the revision of each note that the agent has marked as read, by its id.
pub data OpenQuote {
  customer: Customer,
  saved: SavedAnswers,
  read_revisions: Map<Int, Int>,

  // The agent is told of these before deleting the quote.
  has_waiting_referral: Bool,
  decided_referrals: Int,
}

export query one(user: User, db: State, id: Text) -> OpenQuote {
  // The page works out its advice from this.
  claim succeeds == (access.saved_quote(db, user, id) is not none)
  claim if succeeds {
    access.saved_quote(db, user, id) is some(saved)
      and result.customer == Customer { name: saved.customer_name, address: saved.address }
      and identical(result.saved.answers, saved.answers)
      and identical(result.saved.meanings, saved.meanings)
      and identical(result.read_revisions, saved.read_revisions)
  }

  opened(db, user, access.quote(db, user, id))
}

export mutation start(user: User, edit db: State, edit tx: Tx, customer: Customer) -> Text {
  claim succeeds == ((old db).quote_count((old tx).user_id) < 10_000)
  claim if succeeds { leaves_the_rest(old db, db, user, result) }

  // Nothing is answered for the agent.
  claim if succeeds and tx.user_id == user.id {
    access.saved_answers(db, user, result) is some(saved) and saved.answers.size == 0
  }

  claim if succeeds and tx.user_id == user.id {
    access.saved_referral_ids(db, user, result)?.size == 0
  }

  if db.quote_count(tx.user_id) >= max_quotes {
    fail calls.invalid(
      "An account can have up to {max_quotes.with_commas()} quotes. Delete some first."
    )
  }

  id = new_private_id(edit tx)
  save(edit db, tx, id, Quote {
    customer_name: customer.name,
    address: customer.address,
    updated_at: tx.now,
  })

  id
}

// The first 14 digits of `tx.new_id()` are the time in microseconds, plus a count of the ids that
// anyone has been given in that millisecond. This leaves out the count, and keeps the random rest.
fn new_private_id(edit tx: Tx) -> Text {
  unique_id = tx.new_id()
  "{(tx.now.ms() * 1_000).hex(14)}{unique_id[14..]}"
}

// Each answer is saved by itself, so two devices can't undo each other's. None clears it.
// `meaning` and `shown` are the question's meaning and answer on the agent's screen.
// allow(mass-assignment): An answer is only a number or a choice, and it's checked below.
export mutation set_answer(
  user: User,
  edit db: State,
  edit tx: Tx,
  id: Text,
  question_id: Int,
  meaning: Int,
  shown: Answer?,
  answer: Answer?,
) {
  // An answer that the form offers is saved, and the quote's other answers stay as they were.
  spec is_offered = if answer is some(given) {
    questions.find(old db.form, question_id) is some(question) and question.kind.accepts(given)
  }

  // But nothing is taken from a screen that shows another meaning.
  spec is_current = if questions.find(old db.form, question_id) is some(question) {
    question.meaning == meaning
  }

  // Or from one that shows another answer. The form may have stopped offering the one it shows.
  spec was = access.saved_answers(old db, user, id) else SavedAnswers {}
  spec counted = counting(old db, user, id).get(question_id)
  spec is_as_shown = shown == counted or shown == was.answers.get(question_id)

  claim leaves_the_rest(old db, db, user, id)
  claim if tx.user_id == user.id { keeps_referrals(old db, db, user, id) }
  claim succeeds
    == (access.saved_answers(old db, user, id) is not none
      and is_offered
      and is_current
      and (is_as_shown or answer == counted))
  claim if fails or not is_as_shown { identical(db, old db) }
  claim if succeeds and is_as_shown and tx.user_id == user.id {
    access.saved_answers(db, user, id) is some(now) and every other: Int {
      if other == question_id {
        now.answers.get(other) == answer and (answer is none or now.meaning_of(other) == meaning)
      } else {
        now.answers.get(other) == was.answers.get(other)
          and now.meaning_of(other) == was.meaning_of(other)
      }
    }
  }

  // The harms, said without the rule: an answer is lost in silence, or one that counted is replaced
  // unseen.
  claim if succeeds and tx.user_id == user.id { counting(db, user, id).get(question_id) == answer }
  claim if tx.user_id == user.id {
    every asked, earlier in counting(old db, user, id) {
      counting(db, user, id).get(asked) == earlier or (asked == question_id and shown == earlier)
    }
  }

  quote = access.quote(db, user, id)
  check_meaning(db.form, question_id, meaning)
  if answer is some(given) { check_answer(db.form, question_id, given) }
  var saved = quote.saved_answers()
  current = questions.accepted(db.form, saved).get(question_id)
  if shown != current and shown != saved.answers.get(question_id) {
    if answer == current { return }
    fail calls.invalid(why_not_saved(db.form, question_id, answer)).with_code("answer_changed")
  }

  saved.set(question_id, meaning, answer)
  save(edit db, tx, id, Quote { ..quote, answers: saved.answers, meanings: saved.meanings })
}

spec fn counting(db: State, user: User, id: Str) -> Answers {
  questions.accepted(db.form, access.saved_answers(db, user, id) else SavedAnswers {})
}

fn why_not_saved(form: [Question], question_id: Int, answer: Answer?) -> Text {
  question =
    questions.find(form, question_id) else panic("a removed question has no answer to keep")
  given = answer.map(it => wording.answer(question, it)) else "The Clear"
  "{given} wasn't saved for “{question.label}”, since the saved answer isn't the one that this screen showed."
}

fn check_meaning(form: [Question], question_id: Int, meaning: Int) {
  if questions.find(form, question_id) is some(question) and question.meaning != meaning {
    fail calls.invalid(
      "“{question.label}” has a new meaning, so that wasn't saved. Ask again: {question.prompt}"
    )
  }
}

fn check_answer(form: [Question], question_id: Int, answer: Answer) {
  question = questions.find(form, question_id)
    else fail calls.invalid("That question has been removed from the form.")
  if not question.kind.accepts(answer) {
    fail calls.invalid(
      "The form doesn't offer that answer for “{question.label}”, so it wasn't saved."
    )
  }
}

// `revision` is the one that was on the screen, so a newer one can't be ticked off unread.
export mutation set_read(
  user: User,
  edit db: State,
  edit tx: Tx,
  id: Text,
  note_id: Int,
  revision: Int,
  is_read: Bool,
) {
  claim leaves_the_rest(old db, db, user, id)
  claim if tx.user_id == user.id { keeps_referrals(old db, db, user, id) }
  claim if tx.user_id == user.id {
    identical(access.saved_answers(db, user, id), access.saved_answers(old db, user, id))
  }

  var quote = access.quote(db, user, id)
  if not is_read {
    _ = quote.read_revisions.swap_remove(note_id)
  } else if db.notes.get(note_id) is some(note)
      and not note.is_withdrawn
      and note.revision == revision {
    quote.read_revisions[note_id] = revision
  } else {
    fail calls.invalid("An underwriter has just changed that note. Check the advice again.")
  }

  save(edit db, tx, id, quote)
}

export mutation set_customer(
  user: User,
  edit db: State,
  edit tx: Tx,
  id: Text,
  change: Edit<Customer>,
) -> Customer {
  claim leaves_the_rest(old db, db, user, id)
  claim if tx.user_id == user.id { keeps_referrals(old db, db, user, id) }
  claim if tx.user_id == user.id {
    identical(access.saved_answers(db, user, id), access.saved_answers(old db, user, id))
  }

  quote = access.quote(db, user, id)
  customer = change.over(customer_of(quote))
  save(edit db, tx, id, Quote { ..quote, customer_name: customer.name, address: customer.address })
  customer
}

// allow(mass-assignment): The quote that was seen is only compared.
export mutation delete(user: User, edit db: State, edit tx: Tx, id: Text, seen: Seen<OpenQuote>) {
  claim leaves_the_rest(old db, db, user, id)

  quote = access.quote(db, user, id)
  seen.check_unchanged(opened(db, user, quote))
  if waiting_id(db, user, quote) is some(referral_id) { db.remove_referral(tx, referral_id) }
  db.remove_quote(tx, id)
}

// Whether the user's other quotes are just as they were.
spec fn leaves_the_rest(before: State, after: State, user: User, id: Str) -> Bool {
  every other: Text {
    other == id or identical(after.quote_row(user, other), before.quote_row(user, other))
  }
}

spec fn keeps_referrals(before: State, after: State, user: User, id: Str) -> Bool {
  identical(access.saved_referral_ids(after, user, id), access.saved_referral_ids(before, user, id))
}

fn customer_of(quote: Quote) -> Customer {
  Customer { name: quote.customer_name, address: quote.address }
}

fn opened(db: State, user: User, quote: Quote) -> OpenQuote {
  has_waiting_referral = waiting_id(db, user, quote) is not none
  OpenQuote {
    customer: customer_of(quote),
    saved: quote.saved_answers(),
    read_revisions: quote.read_revisions,
    has_waiting_referral,
    decided_referrals: quote.referral_ids.size - (if has_waiting_referral { 1 } else { 0 }),
  }
}

fn save(edit db: State, tx: Tx, id: Str, quote: Quote) {
  db.put_quote(tx, id, Quote { ..quote, updated_at: tx.now })
}
