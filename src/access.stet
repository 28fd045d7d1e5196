// Who may see what. Queries and mutations get their quotes from these functions, and don't test the
// user themselves.
import calls
import server/backend { User }
import server/private_rows { Private }
import ../share/questions { SavedAnswers }
import ./roles { Role }
import ./state { PostedNote, Quote, Referral, State }

// Returns none if the quote is someone else's, whatever the user's role.
pub fn own(user: User, stored: Private<Quote>) -> read Quote? {
  from stored

  claim (result is not none) == (stored.owner == user.id)

  stored.read(private_rows.read_as(user.id))
}

// Someone else's quote gets the same refusal as one that doesn't exist.
pub fn quote(db: State, user: User, id: Str) -> Quote {
  if db.quote_row(user, id) is some(stored) and own(user, stored) is some(found) { return found }

  fail calls.not_found("That quote has been deleted, or isn't yours.")
}

pub spec fn saved_quote(db: State, user: User, id: Str) -> Quote? {
  copy try own(user, try db.quote_row(user, id))
}

pub spec fn saved_answers(db: State, user: User, id: Str) -> SavedAnswers? {
  quote = try own(user, try db.quote_row(user, id))
  SavedAnswers { answers: quote.answers, meanings: quote.meanings }
}

pub spec fn saved_referral_ids(db: State, user: User, id: Str) -> List<Text>? {
  saved_quote(db, user, id)?.referral_ids
}

// The user's quotes and their ids, newest first.
pub fn quotes(db: State, user: User) -> List<(Text, Quote)> {
  claim every (id, found) in result {
    db.quote_row(user, id) is some(stored) and own(user, stored) == found
  }

  claim every id: Text {
    if db.quote_row(user, id)?.owner == user.id {
      any it in result { it.0 == id }
    }
  }

  own_among(user, db.quote_rows(user))
}

fn own_among(user: User, rows: [(Text, Private<Quote>)]) -> List<(Text, Quote)> {
  rows.filter_map(((id, stored)) => (copy id, copy try own(user, stored)))
}

// Someone else's referral gets the same refusal as one that doesn't exist.
pub fn referral(db: State, user: User, id: Str) -> Referral {
  db.own_referral(user.id, id) else fail no_such_referral()
}

pub fn no_such_referral() -> calls.CallError {
  calls.not_found("That referral has been withdrawn, or isn't yours.")
}

pub fn is_underwriter(user: User) -> Bool { user.role >= Role.underwriter.rank() }

// The notes and their ids. Only underwriters see those that have been withdrawn.
pub fn notes(db: State, user: User) -> List<(Int, PostedNote)> {
  db.notes.all().to_list().filter(((_, note)) => is_underwriter(user) or not note.is_withdrawn)
}
