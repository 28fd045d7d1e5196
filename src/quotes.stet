// An agent's saved quotes.
import server/backend { User }
import ./access
import ./state { State }

pub data Summary { key id: Text, customer: state.Customer, updated_at: Moment }

export query list(user: User, db: State) -> List<Summary> {
  access.quotes(db, user)
    .map(((id, quote)) => Summary { id, customer: quote.customer, updated_at: quote.updated_at })
}
