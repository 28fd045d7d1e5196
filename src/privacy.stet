// Proves that nobody learns anything of someone else's quotes, whatever their role, apart from the
// copies that underwriters are sent. Nothing calls this code. It covers each export in quotes.stet,
// as privacy.tests checks. main.stet claims that no other export can read a quote, and that only
// those in referrals.stet, which are for underwriters, can read someone else's referral.
//
// Take two servers that differ only in other people's quotes and referrals. The user gets the same
// reply or refusal from both, and the two still differ in nothing else afterward, whoever has made
// the call. So that holds for any number of calls.
import calls { CallError, Edit, Seen }
import error
import server/backend { Tx, User }
import ../share/copies { Outline }
import ../share/going_back { WayBack }
import ../share/questions { Answer }
import ./access
import ./notes
import ./quotes
import ./quotes { Customer, OpenQuote, QuoteList }
import ./state { Referral, State }

type Outcome<T> = replied(T) | refused(CallError) | failed(error.Error)

fn outcome<T>(call: fn() -> T fails CallError | error.Error) -> Outcome<T> {
  :replied(call() catch failure {
    return match failure {
      CallError(refusal) => :refused(refusal)
      error.Error(fault) => :failed(fault)
    }
  })
}

pub fn list_tells_nothing(user: User, db: State, other: State) -> ProofOnly<Bool> fails nothing {
  claim result

  (first, second) = (outcome(() => quotes.list(user, db)), outcome(() => quotes.list(user, other)))
  proof {
    if db.is_the_same_for(other, user.id) {
      // Both lists have the same rows, in the order of their ids.
      same_members_sorted(db.quote_rows(user), other.quote_rows(user), (a, b) => a.0 > b.0)
      unfold access.quotes
    }
  }

  proof_only(if db.is_the_same_for(other, user.id) { identical(first, second) })
}

pub fn list_stamp_tells_nothing(user: User, db: State, other: State) -> ProofOnly<Bool>
    fails nothing {
  claim result

  first = outcome(() => quotes.list_stamp(user, db))
  second = outcome(() => quotes.list_stamp(user, other))
  proof {
    if db.is_the_same_for(other, user.id) {
      same_members_sorted(db.quote_rows(user), other.quote_rows(user), (a, b) => a.0 > b.0)
      unfold access.quotes
    }
  }

  proof_only(if db.is_the_same_for(other, user.id) { identical(first, second) })
}

pub fn one_tells_nothing(user: User, db: State, other: State, id: Text) -> ProofOnly<Bool>
    fails nothing {
  claim result

  (first, second) =
    (outcome(() => quotes.one(user, db, id)), outcome(() => quotes.one(user, other, id)))
  proof_only(if db.is_the_same_for(other, user.id) { identical(first, second) })
}

pub fn copy_to_send_tells_nothing(user: User, db: State, other: State, id: Text) -> ProofOnly<Bool>
    fails nothing {
  claim result

  first = outcome(() => quotes.copy_to_send(user, db, id))
  second = outcome(() => quotes.copy_to_send(user, other, id))
  proof_only(if db.is_the_same_for(other, user.id) { identical(first, second) })
}

pub fn sent_copy_tells_nothing(user: User, db: State, other: State, id: Text) -> ProofOnly<Bool>
    fails nothing {
  claim result

  first = outcome(() => quotes.sent_copy(user, db, id))
  second = outcome(() => quotes.sent_copy(user, other, id))
  proof_only(if db.is_the_same_for(other, user.id) { identical(first, second) })
}

pub fn history_tells_nothing(user: User, db: State, other: State, id: Text) -> ProofOnly<Bool>
    fails nothing {
  claim result

  first = outcome(() => quotes.history(user, db, id))
  second = outcome(() => quotes.history(user, other, id))
  proof {
    if db.is_the_same_for(other, user.id) and (first, second) is (:replied(a), :replied(b)) {
      prove identical(notes.in_force(db), notes.in_force(other))
      prove a.entries.size == b.entries.size
      prove every at in 0..a.entries.size { identical(a.entries[at], b.entries[at]) }
      prove identical(a.entries, b.entries)
      prove identical(a.changes, b.changes)
      prove a.status == b.status
    }
  }

  proof_only(if db.is_the_same_for(other, user.id) { identical(first, second) })
}

// Each mutation in quotes.stet, with its arguments.
pub type Write =
  | start(Customer)
  | set_answer(id: Text, question_id: Int, meaning: Int, shown: Answer?, answer: Answer?)
  | set_read(id: Text, note_id: Int, revision: Int, is_read: Bool)
  | set_customer(id: Text, change: Edit<Customer>)
  | delete(id: Text, seen: Seen<OpenQuote>)
  | refer(id: Text, seen: Seen<Outline>, message: state.Remark)
  | withdraw(id: Text, referral_id: Text)
  | go_back(id: Text, seen: Seen<WayBack>)

spec fn Write.quote_id(self) -> Text {
  match self {
    :start(_) => ""
    :set_answer(id, _, _, _, _) | :set_read(id, _, _, _) | :set_customer(id, _) | :delete(id, _) =>
      id
    :refer(id, _, _) | :withdraw(id, _) | :go_back(id, _) => id
  }
}

type Reply = done | started(Text) | saved(Customer) | referred(Text)

fn send(user: User, edit db: State, edit tx: Tx, write: Write) -> Reply {
  match write {
    :start(customer) => return :started(quotes.start(user, edit db, edit tx, customer))
    :set_answer(id, question_id, meaning, shown, answer) =>
      quotes.set_answer(user, edit db, edit tx, id, question_id, meaning, shown, answer)
    :set_read(id, note_id, revision, is_read) =>
      quotes.set_read(user, edit db, edit tx, id, note_id, revision, is_read)
    :set_customer(id, change) =>
      return :saved(quotes.set_customer(user, edit db, edit tx, id, change))
    :delete(id, seen) => quotes.delete(user, edit db, edit tx, id, seen)
    :refer(id, seen, message) =>
      return :referred(quotes.refer(user, edit db, edit tx, id, seen, message))
    :withdraw(id, referral_id) => quotes.withdraw(user, edit db, edit tx, id, referral_id)
    :go_back(id, seen) => quotes.go_back(user, edit db, edit tx, id, seen)
  }

  :done
}

pub fn writes_tell_nothing(
  user: User,
  edit tx: Tx,
  edit db: State,
  edit other_tx: Tx,
  edit other: State,
  write: Write,
) -> ProofOnly<Bool> fails nothing {
  claim result

  spec starts_alike =
    db.is_the_same_for(other, user.id) and identical(tx, other_tx) and tx.user_id == user.id

  // Both have the same rows for this user, so each limit treats them alike.
  (rows, other_rows) = (db.quote_rows(user), other.quote_rows(user))
  proof {
    if starts_alike {
      same_members_sorted(rows, other_rows, (a, b) => a.0 > b.0)
      prove rows.size == other_rows.size
      state.counts_only_own(db, other, user)
    }
  }

  first = outcome(() => send(user, edit db, edit tx, write))
  second = outcome(() => send(user, edit other, edit other_tx, write))
  proof {
    if starts_alike {
      prove identical(first, second)
      prove db.has_shared_data_of(other)

      // Only the quote that was started or named can have changed.
      spec changed = if first is :replied(:started(id)) { id } else { write.quote_id() }
      spec is_alike = identical(db.quote_row(user, changed), other.quote_row(user, changed))
      if first is :replied(:referred(_))
          and access.saved_quote(db, user, changed) is some(a)
          and access.saved_quote(other, user, changed) is some(b) {
        prove identical(a.referral_ids, b.referral_ids)
        prove identical(a, b)
        prove is_alike
      }

      // A case at a time, since the search is slow and unsteady if it takes them together.
      prove if first is :replied(:referred(_)) { is_alike }
      prove if first is not :replied(_) { is_alike }
      prove if write is :refer(_, _, _) { is_alike }
      prove if write is :withdraw(_, _) { is_alike }
      prove if write is :delete(_, _) { is_alike }
      prove if write is :start(_) { is_alike }
      prove if write is :set_answer(_, _, _, _, _) { is_alike }
      prove if write is :set_read(_, _, _, _) { is_alike }
      prove if write is :set_customer(_, _) { is_alike }
      prove if write is :go_back(_, _) { is_alike }
      prove is_alike
      prove every id: Text { identical(db.quote_row(user, id), other.quote_row(user, id)) }
      spec has_same_referrals = db.has_own_referrals_of(other, user.id)
      prove if write is :refer(_, _, _) { has_same_referrals }
      prove if write is :withdraw(_, _) { has_same_referrals }
      prove if write is :delete(_, _) { has_same_referrals }
      prove if write is :go_back(_, _) { has_same_referrals }
      prove has_same_referrals by { cases write }
    }
  }

  proof_only(
    if starts_alike {
      identical(first, second) and db.is_the_same_for(other, user.id)
    }
  )
}

// Working on a quote puts nothing of it, not even a count, where someone else could read it by
// these exports.
pub fn writes_leave_no_trace(
  user: User,
  edit tx: Tx,
  edit db: State,
  write: Write,
  outsider_id: Str,
) -> ProofOnly<Bool> fails nothing {
  claim result

  spec before = db
  _ = outcome(() => send(user, edit db, edit tx, write))
  proof {
    if outsider_id != tx.user_id {
      prove db.has_shared_data_of(before)
      prove db.has_own_referrals_of(before, outsider_id) by { cases write }
    }
  }

  proof_only(outsider_id == (old tx).user_id or db.is_the_same_for(before, outsider_id))
}

// Underwriters can read every referral, so this says all that a write does to those. Deleting a
// quote does either nothing, or just what withdrawing does.
pub fn underwriters_get_only_what_is_sent(
  user: User,
  edit tx: Tx,
  edit db: State,
  write: Write,
) -> ProofOnly<Bool> fails nothing {
  claim result

  spec before = db
  spec quote = access.saved_quote(db, user, write.quote_id())
  reply = outcome(() => send(user, edit db, edit tx, write))
  proof_only(
    db.has_shared_data_of(before) and match (write, reply) {
      (:refer(_, _, message), :replied(:referred(id))) => db.has_other_referrals_of(before, id)
        and quote is some(referred)
        and db.referral_row(id) == Referral {
          sender_id: tx.user_id,
          sent_at: tx.now,
          message,
          sent: Frozen.of(quotes.copy_of(before, user, referred)),
        }
      (:withdraw(_, _) | :delete(_, _), :replied(_))
        if quote is some(it) and quotes.waiting_id(before, user, it) is some(id) =>
          db.has_other_referrals_of(before, id) and db.referral_row(id) is none
      else => db.has_all_but_quotes_of(before)
    }
  )
}
