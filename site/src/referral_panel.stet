// What a quote shows of its referrals.
import icons { Icon }
import locale
import widgets/dialog
import widgets/toasts
import ../../share/copies { Changes }
import ../../src/quotes { History, Status }
import ../../src/referrals { Entry }
import ./badges { RulingBadge }
import ./copy_card { CopyCard }
import ./presses

// Where the quote stands, and what the agent can do about it.
pub view ReferralPrompt(id: Text, history: History, on.go_back) {
  fn withdraw() {
    referral_id = copy (history.entries.last() else return).id
    if await dialog.confirm(
      "Withdraw this referral?",
      detail: "Its copy and its message will be erased.",
      accept: "Withdraw",
      is_destructive: true,
    ) {
      await Server.quotes.withdraw(id, referral_id)
      toasts.show("The referral has been withdrawn.")
    }
  }

  <div
    class="referral-prompt"
    class.is-due={history.status is some(:not_referred | :more_needed | :out_of_date)}
  >
    <div role="status">
      <p class.muted={history.status is none}>{explanation(history.status)}</p>
      if not history.changes.is_empty() {
        <Reasons changes={history.changes}/>
      } else if history.entries.last()?.decision is some(decision)
          and not decision.comment.is_blank() {
        <p class="comment">"“{decision.comment}”"</p>
      }
    </div>
    if not history.way_back.is_empty() {
      <button class="small" on.click={on.go_back()}>"Go back to the approved answers"</button>
    }
    if history.status == :waiting {
      <button class="small" on.click={await withdraw()}>"Withdraw referral"</button>
    } else {
      // If this press has just left a number's field, that number is waiting for it to end. Ending
      // it now enters the number, so the link doesn't ask about leaving, and the copy has it.
      <a class="button small" href="/quotes/{id}/refer" on.click={presses.end()}>
        <Icon name={icons.send}/>
        if history.entries.is_empty() { "Refer this quote" } else { "Refer again" }
      </a>
    }
  </div>
}

table explanation(status: Status?) -> Str {
  none                => "No Refer note stands, but you can still ask an underwriter."
  some(:not_referred) => "A Refer note stands, so send this quote to the underwriters."
  some(:waiting)      => "The underwriters have your copy, and haven't decided yet."
  some(:approved)     => "An underwriter approved the latest copy."
  some(:declined)     => "An underwriter declined the latest copy."
  some(:more_needed)  => "An underwriter needs more. To reply, refer the quote again."
  some(:out_of_date)  => "The approval is out of date:"
}

view Reasons(changes: Changes) {
  <ul>
    if changes.name { <li>"The customer's name differs from the copy's."</li> }
    if changes.address { <li>"The address differs from the copy's."</li> }
    for changed in changes.questions key changed.question.id {
      label = changed.question.label
      <li>
        match changed.how {
          :new_meaning => "“{label}” has a new meaning."
          :no_answer => "“{label}” has no answer that counts."
          :other_answer => "“{label}” has a different answer."
        }
      </li>
    }
    for note in changes.notes {
      <li>"“{note.advice.title}” now stands at {note.advice.level.label}."</li>
    }
  </ul>
}

pub view ReferralHistory(entries: [Entry]) {
  <section class="referrals" aria-label="Referrals">
    <h2>"Referrals"</h2>
    for entry in entries.reversed() { <PastReferral entry={entry}/> }
  </section>
}

// A copy can be long, so it's only fetched once it's opened.
view PastReferral(entry: Entry) {
  var is_open = false

  <article class="card stack">
    <Outcome entry={entry}/>
    <div>
      <button class="link" aria-expanded={@is_open} on.click={@is_open = not @is_open}>
        if @is_open { "Hide the copy" } else { "Show the copy" }
      </button>
    </div>
    if @is_open { <SentCopy entry={entry}/> }
  </article>
}

view SentCopy(entry: Entry) {
  live sent = Server.quotes.sent_copy(entry.id)

  if @sent is some(sent) {
    <CopyCard sent={sent} message={entry.message}/>
  } else {
    <p class="muted">{@sent.failure?.message else "Fetching the copy…"}</p>
  }
}

// When a referral was sent, and what has been decided.
pub view Outcome(entry: Entry) {
  <div class="outcome">
    <div class="row">
      <RulingBadge ruling={entry.decision?.ruling}/>
      if entry.decision is some(decision) {
        <span class="decider">"{decision.decider}, {locale.date_time(decision.at)}"</span>
      }
      <small class="muted">"Sent {locale.date_time(entry.sent_at)}"</small>
    </div>
    if entry.decision is some(decision) and not decision.comment.is_blank() {
      <p class="comment">{decision.comment}</p>
    }
  </div>
}
