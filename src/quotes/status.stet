// Where a quote stands with the underwriters.
part of quotes

pub type Status = not_referred | waiting | approved | declined | more_needed | out_of_date

// `changes` says why it's out of date, `way_back` is what `go_back` would do about that, and
// `entries` has the oldest first.
pub data History {
  status: Status?,
  changes: Changes,
  way_back: WayBack,
  entries: List<referrals.Entry>,
}

export query history(user: User, db: State, id: Text) -> History {
  claim if succeeds {
    access.saved_quote(db, user, id) is some(saved)
      and is_right_status(
        result.status,
        db.form,
        notes.in_force(db),
        saved,
        latest_referral(db, user, saved),
      )
  }

  claim if succeeds {
    access.saved_quote(db, user, id) is some(saved) and result.way_back == offered(db, user, saved)
  }

  // The page shows its button whenever this isn't empty.
  claim if succeeds and not result.way_back.is_empty() { result.status == :out_of_date }

  quote = access.quote(db, user, id)
  advised = guidance.advise(db.form, notes.in_force(db), quote.saved_answers())
  now = as_it_is_now(quote, db.form, advised.answers)
  (status, changes) = status_of(now, advised.standing, latest_referral(db, user, quote))
  History {
    status,
    changes,
    way_back: way_back_of(db, user, quote),
    entries: quote.referral_ids.map(it => entry_of(db, user, it)),
  }
}

fn entry_of(db: State, user: User, referral_id: Str) -> referrals.Entry {
  referral =
    db.own_referral(user.id, referral_id) else panic("a quote lists only its own referrals")
  referrals.entry(referral_id, referral)
}

fn latest_referral(db: State, user: User, quote: Quote) -> Referral? {
  claim if quote.referral_ids.last() is some(id) and db.referral_row(id)?.sender_id == user.id {
    identical(result, db.referral_row(id))
  } else {
    result is none
  }

  db.own_referral(user.id, try quote.referral_ids.last())
}

// `answers` are the quote's that count. The spec functions don't call this, so they'd notice a
// slip.
fn as_it_is_now(quote: Quote, form: [Question], answers: Answers) -> QuoteNow {
  QuoteNow { customer_name: quote.customer_name, address: quote.address, form, answers }
}

fn status_of(now: QuoteNow, standing: [Note], latest: Referral?) -> (Status?, Changes) {
  referral = latest else {
    is_due = standing.any(note => note.advice.level is :refer)
    return (if is_due { some(:not_referred) } else { none }, Changes {})
  }

  match referral.decision?.ruling {
    none => (some(:waiting), Changes {})
    some(:decline) => (some(:declined), Changes {})
    some(:ask_for_more) => (some(:more_needed), Changes {})
    some(:approve) => {
      changes = referral.sent.changes(now, standing)
      (some(if changes.is_empty() { :approved } else { :out_of_date }), changes)
    }
  }
}

// Just one status is right for any quote.
spec fn is_right_status(
  status: Status?,
  form: [Question],
  in_force: [Note],
  quote: Quote,
  latest: Referral?,
) -> Bool {
  advised = guidance.advise(form, in_force, quote.saved_answers())
  referral = latest else {
    is_due = any note in advised.standing { note.advice.level is :refer }
    return if is_due { status == :not_referred } else { status is none }
  }

  ruling = referral.decision?.ruling
  now = QuoteNow {
    customer_name: quote.customer_name,
    address: quote.address,
    form,
    answers: advised.answers,
  }

  fits = referral.sent.still_fits(now, advised.standing)
  match status {
    some(:approved) => ruling == :approve and fits
    some(:out_of_date) => ruling == :approve and not fits
    some(:declined) => ruling == :decline
    some(:more_needed) => ruling == :ask_for_more
    some(:waiting) => ruling is none
    some(:not_referred) | none => false
  }
}
