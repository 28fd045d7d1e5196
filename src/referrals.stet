// The underwriters' side of referrals. Nothing here can read a quote, as main.stet claims.
import calls
import fields
import text_search
import extra/data_table { Query, ServerPage }
import server/backend { Staff, Tx }
import ../share/copies { QuoteCopy }
import ../share/names
import ./account
import ./state { Decision, Referral, State }

pub type Remark = state.Remark
pub type Ruling = state.Ruling

// A referral without its copy, as both its sender and the underwriters see it.
pub data Entry { key id: Text, sent_at: Moment, message: Text, decision: Decided? }
pub data Decided { ruling: Ruling, comment: Text, decider: Text, at: Moment }

pub fn entry(id: Str, referral: Referral) -> Entry {
  decision = referral.decision.map(it => Decided {
    ruling: it.ruling,
    comment: it.comment,
    decider: it.decider,
    at: it.at,
  })

  Entry { id, sent_at: referral.sent_at, message: referral.message, decision }
}

export query waiting_count(staff: Staff, db: State) -> Int { db.waiting_count(staff) }

pub data Row {
  key id: Text,
  customer: Text,
  address: Text,
  sender: Text,
  sent_at: Moment,
  ruling: Ruling?,
  decider: Text?,
  decided_at: Moment?,
}

pub Row is fields.Fields

// Decided ones are kept for good, so this sends a page at a time.
export query list(staff: Staff, db: State, is_decided: Bool, query: Query) -> ServerPage<Row> {
  words = query.search_words()
  ids = if is_decided { db.decided_ids(staff) } else { db.waiting_ids(staff) }
  page = query.page_of(ids.filter(id => words.is_empty() or listed(staff, db, id).matches(words)))
  ServerPage { rows: page.rows.map(id => listed(staff, db, id)), total: page.total, query }
}

fn listed(staff: Staff, db: State, id: Str) -> Row {
  referral = db.any_referral(staff, id) else panic("it was just listed")
  Row {
    id,
    customer: referral.sent.customer_name,
    address: referral.sent.address,
    sender: referral.sent.sender,
    sent_at: referral.sent_at,
    ruling: referral.decision?.ruling,
    decider: referral.decision?.decider,
    decided_at: referral.decision?.at,
  }
}

fn Row.matches(self, words: [Text]) -> Bool {
  customer = "{@customer} {@address}"
  words.all(word => text_search.contains(customer, word))
}

pub data OpenReferral { entry: Entry, sent: QuoteCopy, is_own: Bool }

export query one(staff: Staff, db: State, id: Text) -> OpenReferral {
  referral = find(staff, db, id)
  is_own = referral.sender_id == staff.id
  OpenReferral { entry: entry(id, referral), sent: referral.sent, is_own }
}

// The id is enough to say what the underwriter saw, since a copy never changes.
export mutation decide(
  staff: Staff,
  edit db: State,
  edit tx: Tx,
  id: Text,
  ruling: Ruling,
  comment: Remark,
) {
  claim succeeds
    == ((old db).referral_row(id) is some(was)
      and was.decision is none
      and was.sender_id != tx.user_id
      and (ruling is :approve or not names.tidy(comment).is_empty()))
  claim if succeeds {
    db.referral_row(id)?.decision is some(saved)
      and saved.ruling == ruling
      and saved.comment == comment
  }

  // It changes no answer, advice or tick.
  claim db.has_all_but_referrals_of(old db) and db.has_other_referrals_of(old db, id)

  referral = find(staff, db, id)
  if referral.decision is some(first) {
    fail calls.invalid("{first.as_reason()}, and the first decision is final.")
  }

  if referral.sender_id == tx.user_id {
    fail calls.forbidden("You sent this referral, so another underwriter has to decide it.")
  }

  if ruling is not :approve and names.tidy(comment).is_empty() {
    fail calls.invalid("Add a comment to decline or to ask for more.", field: "comment")
  }

  decider = account.name_of(db, tx.user_id)
  db.set_decision(id, Decision { ruling, comment, decider_id: tx.user_id, decider, at: tx.now })
}

fn find(staff: Staff, db: State, id: Str) -> Referral {
  db.any_referral(staff, id) else fail calls.not_found("That referral has been withdrawn.")
}
