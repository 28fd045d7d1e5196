// The only ways to the table of quotes. Each reaches just the rows under one user's id.
part of state

pub fn State.quote_row(self, user: User, id: Str) -> Private<Quote>? { @quotes.get((user.id, id)) }

// Newest first, to the millisecond.
pub fn State.quote_rows(self, user: User) -> List<(Text, Private<Quote>)> {
  claim every (id, stored) in result { identical(@quotes.row((user.id, id)), some(stored)) }
  claim every id: Text {
    if @quotes.row((user.id, id)) is not none {
      any row in result { row.0 == id }
    }
  }

  claim result.strictly_sorted((a, b) => a.0 > b.0)
  claim result.size == @quotes.count_in(:under(user.id))

  @quotes.keys_in(:under(user.id))
    .reversed()
    .map(key => (copy key.1, @quotes.get(key) else panic("it was just listed")))
}

pub fn State.quote_count(self, user_id: Str) -> Int { @quotes.count_under(user_id) }

pub fn State.put_quote(edit self, tx: saved_state.Tx, id: Str, take quote: Quote) {
  @quotes.put((tx.user_id, id), Private(tx.user_id, quote))
}

pub fn State.remove_quote(edit self, tx: saved_state.Tx, id: Str) {
  @quotes.remove((tx.user_id, id))
}

// Whether the two differ in nothing but other people's quotes and referrals: how many there are, or
// what's in them.
pub spec fn State.is_the_same_for(self, other: State, user_id: Str) -> Bool {
  @has_shared_data_of(other) and @has_own_referrals_of(other, user_id) and every id: Text {
    identical(@quotes.row((user_id, id)), other.quotes.row((user_id, id)))
  }
}

pub spec fn State.has_shared_data_of(self, other: State) -> Bool {
  identical(self, State { ..other, quotes: @quotes, referrals: @referrals })
}

pub spec fn State.has_all_but_quotes_of(self, other: State) -> Bool {
  identical(self, State { ..other, quotes: @quotes })
}
