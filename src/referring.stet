// How an agent refers a quote to the underwriters. Their side of it is in referrals.stet.
part of quotes

// What would be sent now, apart from the message.
export query copy_to_send(user: User, db: State, id: Text) -> QuoteCopy {
  // No answer that has stopped counting goes with it.
  claim if succeeds {
    access.saved_quote(db, user, id) is some(saved)
      and identical(result, copy_of(db, user, saved))
      and result.answers == questions.accepted(db.form, saved.saved_answers())
  }

  copy_of(db, user, access.quote(db, user, id))
}

pub fn copy_of(db: State, user: User, quote: Quote) -> QuoteCopy {
  advised = guidance.advise(db.form, notes.in_force(db), quote.saved_answers())
  QuoteCopy {
    sender: account.name_of(db, user.id),
    customer_name: quote.customer_name,
    address: quote.address,
    form: db.form,
    answers: advised.answers,
    standing: advised.standing,
    undecided: advised.undecided,
  }
}

// Returns the referral's id.
// allow(mass-assignment): The copy that was seen is only compared.
export mutation refer(
  user: User,
  edit db: State,
  edit tx: Tx,
  id: Text,
  seen: Seen<Outline>,
  message: state.Remark,
) -> Text {
  claim leaves_the_rest(old db, db, user, id)

  // Only the copy that was seen is sent, and only if the latest referral isn't waiting.
  claim if succeeds {
    access.saved_quote(old db, user, id) is some(was)
      and seen.value == copy_of(old db, user, was).outline()
      and latest_referral(old db, user, was)?.is_waiting() != true
  }

  // It becomes the quote's latest, and the quote is otherwise as it was.
  claim if succeeds and tx.user_id == user.id {
    access.saved_quote(old db, user, id) is some(was)
      and access.saved_quote(db, user, id) is some(now)
      and now.referral_ids == was.referral_ids + [result]
      and identical(now, Quote { ..was, updated_at: tx.now, referral_ids: now.referral_ids })
  }

  var quote = access.quote(db, user, id)
  if waiting_id(db, user, quote) is not none {
    fail calls.invalid("This quote already has a referral waiting.")
  }

  if db.own_waiting_count(tx.user_id) >= max_waiting {
    fail calls.invalid(
      "An account can have up to {max_waiting} referrals waiting. Withdraw one, or wait for a decision."
    )
  }

  sent = copy_of(db, user, quote)
  seen.check_unchanged(
    sent.outline(),
    message: "The copy has just changed, so it wasn't sent. Look at it again.",
  )

  referral_id = new_private_id(edit tx)
  db.add_referral(referral_id, Referral {
    sender_id: tx.user_id,
    sent_at: tx.now,
    message,
    sent: Frozen.of(sent),
  })

  quote.referral_ids.push(referral_id)
  save(edit db, tx, id, quote)
  referral_id
}

// It names the referral, so that a late call can't withdraw a newer one.
export mutation withdraw(user: User, edit db: State, edit tx: Tx, id: Text, referral_id: Text) {
  claim leaves_the_rest(old db, db, user, id)

  // An agent can't bring back an old approval by dropping a later decision.
  claim if succeeds and tx.user_id == user.id {
    access.saved_referral_ids(old db, user, id) is some(was)
      and access.saved_referral_ids(db, user, id) is some(now)
      and was.last() == referral_id
      and now == was[..was.size - 1]
      and (old db).referral_row(referral_id)?.decision is none
  }

  var quote = access.quote(db, user, id)
  if access.referral(db, user, referral_id).decision is some(decision) {
    fail calls.invalid("{decision.as_reason()}, so it can't be withdrawn.")
  }

  if quote.referral_ids.pop() != referral_id { fail access.no_such_referral() }
  db.remove_referral(tx, referral_id)
  save(edit db, tx, id, quote)
}

export query sent_copy(user: User, db: State, referral_id: Text) -> QuoteCopy {
  access.referral(db, user, referral_id).sent
}

// Only the latest can be waiting, since no other is sent until it has been decided.
pub fn waiting_id(db: State, user: User, quote: Quote) -> Text? {
  id = try quote.referral_ids.last()
  if (try db.own_referral(user.id, id)).is_waiting() { id } else { none }
}

// ## Where a quote stands

pub type Status = not_referred | waiting | approved | declined | more_needed | out_of_date

// `changes` says why it's out of date, `way_back` is what `go_back` would do about that, and
// `entries` has the oldest first.
pub data History {
  status: Status?,
  changes: Changes,
  way_back: WayBack,
  entries: List<referrals.Entry>,
}

export query history(user: User, db: State, id: Text) -> History {
  claim if succeeds {
    access.saved_quote(db, user, id) is some(saved)
      and is_right_status(
        result.status,
        db.form,
        notes.in_force(db),
        saved,
        latest_referral(db, user, saved),
      )
  }

  claim if succeeds {
    access.saved_quote(db, user, id) is some(saved) and result.way_back == offered(db, user, saved)
  }

  // The page shows its button whenever this isn't empty.
  claim if succeeds and not result.way_back.is_empty() { result.status == :out_of_date }

  quote = access.quote(db, user, id)
  advised = guidance.advise(db.form, notes.in_force(db), quote.saved_answers())
  (status, changes) =
    status_of(db.form, advised.answers, advised.standing, quote, latest_referral(db, user, quote))
  History {
    status,
    changes,
    way_back: way_back_of(db, user, quote),
    entries: quote.referral_ids.map(it => entry_of(db, user, it)),
  }
}

fn entry_of(db: State, user: User, referral_id: Str) -> referrals.Entry {
  referral =
    db.own_referral(user.id, referral_id) else panic("a quote lists only its own referrals")
  referrals.entry(referral_id, referral)
}

fn latest_referral(db: State, user: User, quote: Quote) -> Referral? {
  claim if quote.referral_ids.last() is some(id) and db.referral_row(id)?.sender_id == user.id {
    identical(result, db.referral_row(id))
  } else {
    result is none
  }

  db.own_referral(user.id, try quote.referral_ids.last())
}

fn status_of(
  form: [Question],
  answers: Answers,
  standing: [Note],
  quote: Quote,
  latest: Referral?,
) -> (Status?, Changes) {
  referral = latest else {
    is_due = standing.any(note => note.advice.level is :refer)
    return (if is_due { some(:not_referred) } else { none }, Changes {})
  }

  match referral.decision?.ruling {
    none => (some(:waiting), Changes {})
    some(:decline) => (some(:declined), Changes {})
    some(:ask_for_more) => (some(:more_needed), Changes {})
    some(:approve) => {
      changes = referral.sent.changes(quote.customer_name, quote.address, form, answers, standing)
      (some(if changes.is_empty() { :approved } else { :out_of_date }), changes)
    }
  }
}

// Just one status is right for any quote.
spec fn is_right_status(
  status: Status?,
  form: [Question],
  in_force: [Note],
  quote: Quote,
  latest: Referral?,
) -> Bool {
  advised = guidance.advise(form, in_force, quote.saved_answers())
  referral = latest else {
    is_due = any note in advised.standing { note.advice.level is :refer }
    return if is_due { status == :not_referred } else { status is none }
  }

  ruling = referral.decision?.ruling
  fits = referral.sent.still_fits(
    quote.customer_name, quote.address, form, advised.answers, advised.standing,
  )
  match status {
    some(:approved) => ruling == :approve and fits
    some(:out_of_date) => ruling == :approve and not fits
    some(:declined) => ruling == :decline
    some(:more_needed) => ruling == :ask_for_more
    some(:waiting) => ruling is none
    some(:not_referred) | none => false
  }
}

// ## Going back to the approved answers

// allow(mass-assignment): The list that was seen is only compared.
export mutation go_back(user: User, edit db: State, edit tx: Tx, id: Text, seen: Seen<WayBack>) {
  claim leaves_the_rest(old db, db, user, id)
  claim if fails { identical(db, old db) }
  claim succeeds
    == (access.saved_quote(old db, user, id) is some(was)
      and seen.value == offered(old db, user, was)
      and not seen.value.is_empty())

  // The changes are those that were seen, and the ticks and the referrals stay.
  claim if succeeds and tx.user_id == user.id {
    access.saved_quote(old db, user, id) is some(was)
      and access.saved_quote(db, user, id) is some(now)
      and now.customer_name == (seen.value.name?.to else was.customer_name)
      and now.address == (seen.value.address?.to else was.address)
      and going_back.makes_just(seen.value.answers, was.saved_answers(), now.saved_answers())
      and identical(now.read_revisions, was.read_revisions)
      and now.referral_ids == was.referral_ids
      and now.updated_at == tx.now
  }

  quote = access.quote(db, user, id)
  way = way_back_of(db, user, quote)
  if way.is_empty() {
    fail calls.invalid("This quote has no approved answers to go back to now.")
  }

  seen.check_unchanged(
    way,
    message: "The list has just changed, so nothing was put back. Look at it again.",
  )

  saved = going_back.with_changes(quote.saved_answers(), way.answers)
  save(edit db, tx, id, Quote {
    ..quote,
    customer_name: way.name?.to else quote.customer_name,
    address: way.address?.to else quote.address,
    answers: saved.answers,
    meanings: saved.meanings,
  })
}

// This is empty unless the quote is Out of date, since one that's Approved fits its copy already.
fn way_back_of(db: State, user: User, quote: Quote) -> WayBack {
  claim result == offered(db, user, quote)

  referral = latest_referral(db, user, quote) else return WayBack {}
  if referral.decision?.ruling != :approve { return WayBack {} }
  answers = questions.accepted(db.form, quote.saved_answers())
  going_back.way_back(referral.sent, quote.customer_name, quote.address, db.form, answers)
}

// An Out of date quote is offered the way back to its latest referral's copy, and no other is.
spec fn offered(db: State, user: User, quote: Quote) -> WayBack {
  latest = latest_referral(db, user, quote)
  if latest is some(referral)
      and is_right_status(some(:out_of_date), db.form, notes.in_force(db), quote, latest) {
    answers = questions.accepted(db.form, quote.saved_answers())
    going_back.way_back(referral.sent, quote.customer_name, quote.address, db.form, answers)
  } else {
    WayBack {}
  }
}
