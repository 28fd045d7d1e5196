// How an agent refers a quote to the underwriters. Their side of it is in src/referrals.stet.
part of quotes

// What would be sent now, apart from the message.
export query copy_to_send(user: User, db: State, id: Text) -> QuoteCopy {
  // No answer that has stopped counting goes with it.
  claim if succeeds {
    access.saved_quote(db, user, id) is some(saved)
      and identical(result, copy_of(db, user, saved))
      and result.answers == questions.accepted(db.form, saved.saved_answers())
  }

  copy_of(db, user, access.quote(db, user, id))
}

pub fn copy_of(db: State, user: User, quote: Quote) -> QuoteCopy {
  advised = guidance.advise(db.form, notes.in_force(db), quote.saved_answers())
  QuoteCopy {
    sender: account.name_of(db, user.id),
    customer_name: quote.customer_name,
    address: quote.address,
    form: db.form,
    answers: advised.answers,
    standing: advised.standing,
    undecided: advised.undecided,
  }
}

// Returns the referral's id.
// allow(mass-assignment): The copy that was seen is only compared.
export mutation refer(
  user: User,
  edit db: State,
  edit tx: Tx,
  id: Text,
  seen: Seen<Outline>,
  message: state.Remark,
) -> Text {
  claim leaves_the_rest(old db, db, user, id)

  // Only the copy that was seen is sent, and only if the latest referral isn't waiting.
  claim if succeeds {
    access.saved_quote(old db, user, id) is some(was)
      and seen.value == copy_of(old db, user, was).outline()
      and latest_referral(old db, user, was)?.is_waiting() != true
  }

  // It becomes the quote's latest, and the quote is otherwise as it was.
  claim if succeeds and tx.user_id == user.id {
    access.saved_quote(old db, user, id) is some(was)
      and access.saved_quote(db, user, id) is some(now)
      and now.referral_ids == was.referral_ids + [result]
      and identical(now, Quote { ..was, updated_at: tx.now, referral_ids: now.referral_ids })
  }

  var quote = access.quote(db, user, id)
  if waiting_id(db, user, quote) is not none {
    fail calls.invalid("This quote already has a referral waiting.")
  }

  if db.own_waiting_count(tx.user_id) >= max_waiting {
    fail calls.invalid(
      "An account can have up to {max_waiting} referrals waiting. Withdraw one, or wait for a decision."
    )
  }

  sent = copy_of(db, user, quote)
  seen.check_unchanged(
    sent.outline(),
    message: "The copy has just changed, so it wasn't sent. Look at it again.",
  )

  referral_id = new_private_id(edit tx)
  db.add_referral(referral_id, Referral {
    sender_id: tx.user_id,
    sent_at: tx.now,
    message,
    sent: Frozen.of(sent),
  })

  quote.referral_ids.push(referral_id)
  save(edit db, tx, id, quote)
  referral_id
}

// It names the referral, so that a late call can't withdraw a newer one.
export mutation withdraw(user: User, edit db: State, edit tx: Tx, id: Text, referral_id: Text) {
  claim leaves_the_rest(old db, db, user, id)

  // An agent can't bring back an old approval by dropping a later decision.
  claim if succeeds and tx.user_id == user.id {
    access.saved_referral_ids(old db, user, id) is some(was)
      and access.saved_referral_ids(db, user, id) is some(now)
      and was.last() == referral_id
      and now == was[..was.size - 1]
      and (old db).referral_row(referral_id)?.decision is none
  }

  var quote = access.quote(db, user, id)
  if access.referral(db, user, referral_id).decision is some(decision) {
    fail calls.invalid("{decision.as_reason()}, so it can't be withdrawn.")
  }

  if quote.referral_ids.pop() != referral_id { fail access.no_such_referral() }
  db.remove_referral(tx, referral_id)
  save(edit db, tx, id, quote)
}

export query sent_copy(user: User, db: State, referral_id: Text) -> QuoteCopy {
  access.referral(db, user, referral_id).sent
}

// Only the latest can be waiting, since no other is sent until it has been decided.
pub fn waiting_id(db: State, user: User, quote: Quote) -> Text? {
  id = try quote.referral_ids.last()
  if (try db.own_referral(user.id, id)).is_waiting() { id } else { none }
}
