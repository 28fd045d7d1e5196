// A saved referral, and the only ways to their table. Each way to read it reaches just one user's
// own, or else takes `Staff`.
part of state

pub const max_waiting = 100

pub type Remark = Text where it.char_count() <= 2_000, "Keep it to 2,000 characters."
pub type Ruling = approve | decline | ask_for_more

// `decider` is their name as it was then.
pub data Decision { ruling: Ruling, comment: Remark, decider_id: Text, decider: Text, at: Moment }

// Why nothing more can be done to its referral.
pub fn Decision.as_reason(self) -> Text {
  match @ruling {
    :approve => "{@decider} has already approved this referral"
    :decline => "{@decider} has already declined this referral"
    :ask_for_more => "{@decider} has already asked for more on this referral"
  }
}

// Underwriters may read all of this, so nothing in it leads back to the quote. The copy is frozen
// so that reading a row doesn't duplicate it.
pub data Referral {
  sender_id: Text,
  sent_at: Moment,
  message: Remark,
  sent: Frozen<QuoteCopy>,
  decision: Decision? = none,
}

pub fn Referral.is_waiting(self) -> Bool { @decision is none }

data ReferralIndexes {
  waiting_from: store.Index<Text>,
  waiting_since: store.Index<Moment>,
  decided_at: store.Index<Moment>,
}

ReferralIndexes is store.Indexes<Text, Referral> {
  fn add_keys(edit self, _id: Text, referral: Referral) {
    if referral.decision is some(decision) {
      @decided_at.add(decision.at)
    } else {
      @waiting_from.add(referral.sender_id)
      @waiting_since.add(referral.sent_at)
    }
  }
}

// ## For its sender

pub fn State.own_referral(self, user_id: Str, id: Str) -> Referral? {
  referral = try @referrals.get(id)
  if referral.sender_id == user_id { referral } else { none }
}

pub fn State.own_waiting_count(self, user_id: Str) -> Int {
  @referrals.count_by(it => it.waiting_from, user_id)
}

// ## For underwriters

pub fn State.any_referral(self, _: Staff, id: Str) -> Referral? { @referrals.get(id) }

pub fn State.waiting_count(self, _: Staff) -> Int {
  @referrals.all_by(it => it.waiting_since).count()
}

// Oldest first.
pub fn State.waiting_ids(self, _: Staff) -> List<Text> {
  @referrals.all_by(it => it.waiting_since).keys()
}

// Latest decision first.
pub fn State.decided_ids(self, _: Staff) -> List<Text> {
  @referrals.all_by(it => it.decided_at).reversed().keys()
}

// ## Changes, which `State.rules` checks

pub fn State.add_referral(edit self, id: Str, referral: Referral) {
  @referrals.insert(id, referral)
}

pub fn State.remove_referral(edit self, tx: saved_state.Tx, id: Str) {
  if @own_referral(tx.user_id, id)?.is_waiting() != true { panic("the caller can't withdraw it") }
  @referrals.remove(id)
}

pub fn State.set_decision(edit self, id: Str, decision: Decision) {
  _ = @referrals.update(id, referral => { referral.decision = decision })
}

// ## For claims

pub spec fn State.referral_row(self, id: Str) -> Referral? { @referrals.row(id) }

spec fn State.row_from(self, user_id: Str, id: Str) -> Referral? {
  if @referrals.row(id)?.sender_id == user_id { @referrals.row(id) } else { none }
}

pub spec fn State.has_own_referrals_of(self, other: State, user_id: Str) -> Bool {
  every id: Text {
    identical(@row_from(user_id, id), other.row_from(user_id, id))
  }
}

// Nobody else's referrals count toward a user's limit.
pub proof fn counts_only_own(db: State, other: State, user: User) {
  require db.has_own_referrals_of(other, user.id)

  claim db.own_waiting_count(user.id) == other.own_waiting_count(user.id)

  rows = db.referrals.rows_with(it => it.waiting_from, user.id)
  other_rows = other.referrals.rows_with(it => it.waiting_from, user.id)
  prove every id: Text { identical(rows.get(id), other_rows.get(id)) } by {
    prove identical(db.row_from(user.id, id), other.row_from(user.id, id))
  }

  prove rows.size() == other_rows.size()
}

pub spec fn State.has_all_but_referrals_of(self, other: State) -> Bool {
  identical(self, State { ..other, referrals: @referrals })
}

pub spec fn State.has_other_referrals_of(self, other: State, id: Str) -> Bool {
  every other_id: Text {
    other_id == id or identical(@referrals.row(other_id), other.referrals.row(other_id))
  }
}
