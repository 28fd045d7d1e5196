// The dialogs that start a quote and change whom it's for.
import editing { Draft }
import router
import widgets/dialog
import ../../src/quotes { Customer }
import ./layout { Field }

pub view NewQuoteDialog(on.close) {
  var draft = Draft<Customer>.blank()

  <dialog.Dialog aria-label="New quote" on.close={on.close()}>
    <form
      edits={edit @draft}
      key={1}
      on.submit={
        id = await Server.quotes.start(form)
        router.push("/quotes/{id}")
      }
    >
      <h2>"New quote"</h2>
      <CustomerFields customer={edit @draft}/>
      <footer>
        <button type="button" on.click={on.close()}>"Cancel"</button>
        <button class="primary">"Start"</button>
      </footer>
    </form>
  </dialog.Dialog>
}

pub view CustomerDialog(id: Str, customer: Customer, on.close) {
  var draft = Draft.of(customer)

  <dialog.Dialog aria-label="Edit customer" on.close={on.close()}>
    <form
      edits={edit @draft}
      key={id}
      on.submit={
        await Server.quotes.set_customer(id, form)
        on.close()
      }
    >
      <h2>"Edit customer"</h2>
      <CustomerFields customer={edit @draft}/>
      <footer>
        <button type="button" on.click={on.close()}>"Cancel"</button>
        <button class="primary">"Save"</button>
      </footer>
    </form>
  </dialog.Dialog>
}

view CustomerFields(edit customer: Draft<Customer>) {
  <Field label="Customer's name" value={edit @customer.name} required autofocus autocomplete="off"/>
  <Field label="Address (optional)" value={edit @customer.address} autocomplete="off"/>
}
