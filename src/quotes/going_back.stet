// How an agent takes an Out of date quote back to its approved answers.
part of quotes

// allow(mass-assignment): The list that was seen is only compared.
export mutation go_back(user: User, edit db: State, edit tx: Tx, id: Text, seen: Seen<WayBack>) {
  claim leaves_the_rest(old db, db, user, id)
  claim if fails { identical(db, old db) }
  claim succeeds
    == (access.saved_quote(old db, user, id) is some(was)
      and seen.value == offered(old db, user, was)
      and not seen.value.is_empty())

  // The changes are those that were seen, and the ticks and the referrals stay.
  claim if succeeds and tx.user_id == user.id {
    access.saved_quote(old db, user, id) is some(was)
      and access.saved_quote(db, user, id) is some(now)
      and now.customer_name == (seen.value.name?.to else was.customer_name)
      and now.address == (seen.value.address?.to else was.address)
      and going_back.makes_just(seen.value.answers, was.saved_answers(), now.saved_answers())
      and identical(now.read_revisions, was.read_revisions)
      and now.referral_ids == was.referral_ids
      and now.updated_at == tx.now
  }

  quote = access.quote(db, user, id)
  way = way_back_of(db, user, quote)
  if way.is_empty() {
    fail calls.invalid("This quote has no approved answers to go back to now.")
  }

  seen.check_unchanged(
    way,
    message: "The list has just changed, so nothing was put back. Look at it again.",
  )

  saved = going_back.with_changes(quote.saved_answers(), way.answers)
  save(edit db, tx, id, Quote {
    ..quote,
    customer_name: way.name?.to else quote.customer_name,
    address: way.address?.to else quote.address,
    answers: saved.answers,
    meanings: saved.meanings,
  })
}

// This is empty unless the quote is Out of date, since one that's Approved fits its copy already.
fn way_back_of(db: State, user: User, quote: Quote) -> WayBack {
  claim result == offered(db, user, quote)

  referral = latest_referral(db, user, quote) else return WayBack {}
  if referral.decision?.ruling != :approve { return WayBack {} }
  answers = questions.accepted(db.form, quote.saved_answers())
  going_back.way_back(referral.sent, as_it_is_now(quote, db.form, answers))
}

// An Out of date quote is offered the way back to its latest referral's copy, and no other is.
spec fn offered(db: State, user: User, quote: Quote) -> WayBack {
  latest = latest_referral(db, user, quote)
  if latest is some(referral)
      and is_right_status(some(:out_of_date), db.form, notes.in_force(db), quote, latest) {
    answers = questions.accepted(db.form, quote.saved_answers())
    now = QuoteNow {
      customer_name: quote.customer_name,
      address: quote.address,
      form: db.form,
      answers,
    }

    going_back.way_back(referral.sent, now)
  } else {
    WayBack {}
  }
}
