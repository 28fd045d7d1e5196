// One customer's quote.
import calls
import icons { Icon }
import router
import widgets/dialog
import widgets/menus
import widgets/toasts
import ../../src/quotes { OpenQuote }
import ./customer_forms { CustomerDialog }
import ./layout { Shell }

view QuoteScreen(id: Text) at "/quotes/{id}" in Shell {
  live quote = await Server.quotes.one(id)

  <title>{@quote.customer.name}</title>
  <header>
    <hgroup><h1>{@quote.customer.name}</h1><p>{@quote.customer.address}</p></hgroup>
    <QuoteMenu id={id} quote={@quote}/>
  </header>
}

view QuoteMenu(id: Text, quote: OpenQuote) {
  live decision = calls.deciding_on(quote)
  var is_editing = false

  action delete() {
    skip if running

    question = "Delete the quote for {quote.customer.name}?"
    if await dialog.confirm(
      question,
      detail: "Its answers can't be brought back.",
      accept: "Delete",
      is_destructive: true,
    ) {
      await Server.quotes.delete(id, @decision.seen)
      toasts.show("The quote has been deleted.")
      router.replace("/")
    }
  }

  <menus.Menu aria-label="More for this quote" class="icon">
    view label() { <Icon name={icons.ellipsis}/> }
    <menus.MenuItem on.click={@is_editing = true}>"Edit customer"</menus.MenuItem>
    <menus.MenuItem on.click={Window.print()}>"Print"</menus.MenuItem>
    <menus.MenuItem on.click={delete()}>"Delete quote"</menus.MenuItem>
  </menus.Menu>
  if @is_editing {
    <CustomerDialog id={id} customer={quote.customer} on.close={@is_editing = false}/>
  }
}
