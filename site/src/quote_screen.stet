// One customer's quote.
import calls
import icons { Icon }
import router
import widgets/dialog
import widgets/menus
import widgets/toasts
import ../../share/advice { Note }
import ../../src/notes
import ../../src/quotes { OpenQuote }
import ./badges { StatusBadge }
import ./customer_forms { CustomerDialog }
import ./go_back_dialog { GoBackDialog }
import ./layout { Shell }
import ./referral_panel { ReferralHistory, ReferralPrompt }
import ./replies { Reply, Unentered }
import ./workbench { Workbench }

view QuoteScreen(id: Text) at "/quotes/{id}" in Shell {
  live quote = await Server.quotes.one(id)
  live book = await Server.notes.guidebook()
  live history = await Server.quotes.history(id)

  // An answer counts at once. If it can't be saved, it's taken back and the agent is told.
  live unsaved = Server.quotes.set_answer.pending.filter(call => call.args.id == id)
  live answers = {
    var saved = copy @quote.saved
    for call in @unsaved {
      saved.set(call.args.question_id, call.args.meaning, call.args.answer)
    }

    saved
  }

  var unentered: Unentered = Map()
  live unfinished = @book.form.first_where(question => @unentered.has(question.id))?.label
  var is_going_back = false

  action save(reply: Reply) {
    overlap if running

    Reply { question_id, meaning, shown, answer } = reply
    report.stop_for((id, question_id))
    await Server.quotes.set_answer(id, question_id, meaning, shown, answer) catch refusal {
      if refusal.code != "answer_changed" { fail refusal }
      report((id, question_id), refusal.message)
    }
  }

  task keep_unentered {
    run while @unfinished is not none
    restart on @unfinished

    await router.ask_before_leaving("Leave without saving the answer for “{@unfinished else ""}”?")
  }

  <title>{@quote.customer.name}</title>
  <header class="quote-header">
    <hgroup>
      <h1>{@quote.customer.name}</h1>
      <p>{@quote.customer.address}</p>
    </hgroup>
    <div class="quote-status" role="status">
      // The status is that of the saved answers, and the form may be ahead of those.
      if @history.status == :approved and not @unsaved.is_empty() {
        <span class="badge">"Checking…"</span>
      } else if @history.status is some(status) {
        <StatusBadge status={status}/>
      }
    </div>
    <div class="row">
      <span class="muted" role="status">
        if not @unsaved.is_empty() {
          "Saving…"
        } else if @unfinished is not none {
          "Not all saved"
        } else {
          "Saved"
        }
      </span>
      <QuoteMenu id={id} quote={@quote}/>
    </div>
  </header>
  <Workbench book={@book} saved={@answers} unentered={edit @unentered} on.reply={save(value)}>
    view tick(note) {
      <ReadTick id={id} note={note} read_revision={@quote.read_revisions.get(note.id)}/>
    }
    <ReferralPrompt id={id} history={@history} on.go_back={@is_going_back = true}/>
  </Workbench>
  if @is_going_back {
    <GoBackDialog
      id={id}
      history={@history}
      on.done={
        for question_id in value { _ = @unentered.swap_remove(question_id) }
        @is_going_back = false
      }
      on.close={@is_going_back = false}
    />
  }
  if not @history.entries.is_empty() { <ReferralHistory entries={@history.entries}/> }
}

// The page's own notice would go at the next press, and an agent may be working on through the
// form. This stays until it's dismissed, or that quote's question is answered again.
action report(about: (Text, Int), message: Text) {
  overlap if running for about

  _ = await toasts.show_with_button(message, "OK", kind: :error, duration: 0s)
}

view ReadTick(id: Text, note: Note, read_revision: Int?) {
  live unsaved = Server.quotes.set_read.pending.last_where(
    call => call.args.id == id and call.args.note_id == note.id
  )
  live is_read = @unsaved?.args.is_read else (read_revision == note.revision)

  if read_revision is not none and read_revision != note.revision and not @is_read {
    <span class="badge warning">"Changed"</span>
  }
  <label class="tick">
    <input
      type="checkbox"
      aria-label="Read: {note.advice.title}"
      checked={@is_read}
      on.change={Server.quotes.set_read(id, note.id, note.revision, checked)}
    />
    "Read"
  </label>
}

view QuoteMenu(id: Text, quote: OpenQuote) {
  live decision = calls.deciding_on(quote)
  var is_editing = false

  action delete() {
    skip if running

    question = "Delete the quote for {quote.customer.name}?"
    if await dialog.confirm(
      question,
      detail: what_deleting_does(quote),
      accept: "Delete",
      is_destructive: true,
    ) {
      await Server.quotes.delete(id, @decision.seen)
      toasts.show("The quote has been deleted.")
      router.replace("/")
    }
  }

  <menus.Menu aria-label="More for this quote" class="icon">
    view label() { <Icon name={icons.ellipsis}/> }
    <menus.MenuItem on.click={@is_editing = true}>"Edit customer"</menus.MenuItem>
    <menus.MenuItem on.click={Window.print()}>"Print"</menus.MenuItem>
    <menus.MenuItem on.click={delete()}>"Delete quote"</menus.MenuItem>
  </menus.Menu>
  if @is_editing {
    <CustomerDialog id={id} customer={quote.customer} on.close={@is_editing = false}/>
  }
}

fn what_deleting_does(quote: OpenQuote) -> Text {
  var detail = "Its answers can't be brought back."
  if quote.has_waiting_referral { detail += " Its waiting referral will be withdrawn." }
  if quote.decided_referrals > 0 {
    kept = quote.decided_referrals.with_noun("decided referral", "decided referrals")
    detail += " The underwriters will keep its {kept}."
  }

  detail
}
