// The dialogs that start a quote and change whom it's for.
import editing { Draft }
import router
import widgets/dialog
import ../../src/quotes { Customer }
import ./layout { Field }

pub view NewQuoteDialog(on.close) {
  var draft = Draft<Customer>.blank()

  <CustomerEditor
    draft={edit @draft}
    heading="New quote"
    button="Start"
    on.close={on.close()}
    edits={edit @draft}
    key={1}
    on.submit={
      id = await Server.quotes.start(form)
      router.push("/quotes/{id}")
    }
  />
}

pub view CustomerDialog(id: Str, customer: Customer, on.close) {
  var draft = Draft.of(customer)

  <CustomerEditor
    draft={edit @draft}
    heading="Edit customer"
    button="Save"
    on.close={on.close()}
    edits={edit @draft}
    key={id}
    on.submit={
      await Server.quotes.set_customer(id, form)
      on.close()
    }
  />
}

// The view that declares the draft has to pass the form's `edits`, `key` and `on.submit`.
view CustomerEditor(edit draft: Draft<Customer>, heading: Str, button: Str, on.close, ...form) {
  <dialog.Dialog aria-label={heading} on.close={on.close()}>
    <form ...>
      <h2>{heading}</h2>
      <Field
        label="Customer's name"
        value={edit @draft.name}
        required
        autofocus
        autocomplete="off"
      />
      <Field label="Address (optional)" value={edit @draft.address} autocomplete="off"/>
      <footer>
        <button type="button" on.click={on.close()}>"Cancel"</button>
        <button class="primary">{button}</button>
      </footer>
    </form>
  </dialog.Dialog>
}
