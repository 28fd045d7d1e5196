// An agent's saved quotes.
import ../../src/quotes
import ./layout { Shell }

view QuotesScreen() at "/" in Shell {
  live summaries = await Server.quotes.list()

  <title>"My quotes"</title>
  <h1>"My quotes"</h1>
  if @summaries.is_empty() { <p class="empty">"No quotes yet"</p> }
  for summary in @summaries { <p>{summary.customer.name}</p> }
}
