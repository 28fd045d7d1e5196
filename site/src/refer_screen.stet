// Where an agent looks at a quote's copy, and sends it.
import calls
import editing { Draft }
import router
import widgets/toasts
import ../../src/quotes
import ../../src/referrals { Remark }
import ./copy_card { CopyCard }
import ./layout { Shell }

view ReferScreen(id: Text) at "/quotes/{id}/refer" in Shell {
  live shown = await Server.quotes.copy_to_send(id)
  live decision = calls.deciding_on(@shown.outline())
  var message = Draft<Remark>.blank()

  <title>"Refer {@shown.customer_name}"</title>
  <hgroup>
    <h1>"Refer this quote"</h1>
    <p>
      "The underwriters get just this copy, which never changes. They can't see the quote itself."
    </p>
  </hgroup>
  <CopyCard sent={@shown} message={@message.text()} has_form={true}>
    <form
      edits={edit @message}
      key={id}
      on.submit={
        _ = await Server.quotes.refer(id, @decision.seen, form)
        form.reset()
        toasts.show("Sent to the underwriters.", kind: :success)
        router.replace("/quotes/{id}")
      }
    >
      <div><label>"Message (optional)" <textarea value={edit @message}></textarea></label></div>
      <footer>
        <button
          type="button"
          on.click={
            form.reset()
            router.push("/quotes/{id}")
          }
        >
          "Cancel"
        </button>
        <button class="primary">"Send this copy"</button>
      </footer>
    </form>
  </CopyCard>
}
