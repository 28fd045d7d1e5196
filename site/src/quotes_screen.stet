// An agent's saved quotes.
import ../../src/quotes
import ./layout { Shell }

view QuotesScreen() at "/" in Shell {
  live list = await Server.quotes.list()
  live summaries = @list.quotes

  <title>"My quotes"</title>
  <h1>"My quotes"</h1>
  if @summaries.is_empty() { <p class="empty">"No quotes yet"</p> }
  for summary in @summaries { <p>{summary.customer}</p> }
}
