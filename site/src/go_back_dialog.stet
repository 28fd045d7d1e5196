// Where an agent sees what going back to the approved answers will change, and confirms it.
import calls
import widgets/dialog
import widgets/toasts
import ../../share/going_back { TextChange }
import ../../share/wording
import ../../src/quotes { History }

// `on.done` gets the ids of the questions that were put back.
pub view GoBackDialog(id: Text, history: History, on.done: List<Int>, on.close) {
  live way = history.way_back
  live decision = calls.deciding_on(@way)
  live listed = @way.answers.map(it => it.question.id)
  live left = history.changes.questions.filter(it => not @listed.has(it.question.id))

  <dialog.Dialog aria-label="Go back to the approved answers" on.close={on.close()}>
    <form
      on.submit={
        put_back = copy @listed
        await Server.quotes.go_back(id, @decision.seen)
        toasts.show("The changes have been made.", kind: :success)
        await on.done(put_back)
      }
    >
      // With the focus on Cancel, a long list would open at its end.
      <h2 tabindex="-1" autofocus>"Go back to the approved answers?"</h2>
      if @way.is_empty() {
        <p>"There's nothing to put back now."</p>
      } else {
        <ul class="list">
          <CustomerLine label="Customer's name" change={@way.name}/>
          <CustomerLine label="Address" change={@way.address}/>
          for change in @way.answers key change.question.id {
            <Line
              label={change.question.label}
              from={change.from.map(it => wording.answer(change.question, it)) else "Not answered"}
              to={wording.answer(change.question, change.to)}
            />
          }
        </ul>
        for changed in @left key changed.question.id {
          <p class="warning">
            "“{changed.question.label}” can't be put back, since "
            if changed.how is :new_meaning {
              "it has a new meaning."
            } else {
              "the form no longer offers the approved answer."
            }
          </p>
        }
        <p class="muted">"Your other answers stay as they are."</p>
      }
      <footer>
        <button type="button" on.click={on.close()}>"Cancel"</button>
        <button class="primary" disabled={@way.is_empty()}>"Make these changes"</button>
      </footer>
    </form>
  </dialog.Dialog>
}

view CustomerLine(label: Str, change: TextChange?) {
  if change is some(it) {
    <Line label={label} from={quoted(it.from)} to={quoted(it.to)}/>
  }
}

fn quoted(text: Str) -> Text {
  if text.is_empty() { "None" } else { "“{text}”" }
}

view Line(label: Str, from: Str, to: Str) {
  <li>
    <div>{label} <span class="second-line">" from " <b>{from}</b> " to " <b>{to}</b></span></div>
  </li>
}
