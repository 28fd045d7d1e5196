// The question to ask next, which can be answered in place.
import icons { Icon }
import ../../share/guidance
import ../../share/guidance { Guidance }
import ../../share/questions { Question }
import ./answer_fields { AnswerField }
import ./replies { Reply, Unentered }

// `next` is none if nothing is undecided, or if each question that would help has been skipped.
pub view AskNext(
  next: Question?,
  advised: Guidance,
  edit unentered: Unentered,
  on.reply: Reply,
  on.skip: Int,
  on.unskip,
) {
  // The question that had the focus, until the agent answers it here.
  var working_on: (Int, Int)? = none

  // With a new meaning, it counts as another question.
  live asked = next.map(question => (question.id, question.meaning))

  // When a question goes, the focus falls from its control to the section. After the agent's own
  // answer, that passes it to a number's field, but never to a choice, which a second Enter would
  // pick. After any other change it stays, since the agent may still be typing for the last one.
  <section
    class="ask-next"
    class.done={advised.undecided.is_empty()}
    aria-label="Ask next"
    tabindex="-1"
    on.focus={
      was_replaced = @working_on is not none and @working_on != @asked
      if next?.kind is some(:number(_)) and not was_replaced { Window.focus("next-number") }
    }
    on.focusin={@working_on = @asked}
  >
    if next is some(question) {
      waiting = guidance.count_waiting_on(advised.undecided, question.id)
      <header>
        <span class="eyebrow">"Ask next"</span>
        <button class="link" on.click={on.skip(question.id)}>"Skip for now"</button>
      </header>
      <h2 aria-live="polite">{question.prompt}</h2>
      if not question.hint.is_blank() { <p class="muted">{question.hint}</p> }
      <AnswerField
        key={(question.id, question.meaning)}
        question={question}
        answer={none}
        unentered={edit @unentered}
        has_button={true}
        on.reply={
          @working_on = none
          on.reply(value)
        }
      />
      <p class="reason">{reason(waiting, advised.undecided.size)}</p>
    } else if advised.undecided.is_empty() {
      <h2><Icon name={icons.circle_check}/>"Every note is decided"</h2>
      <p class="muted">"No other question can change the advice below."</p>
    } else {
      <h2>"The questions that are left were skipped"</h2>
      <p class="muted">"A blank isn't a no, so the notes that depend on them might still apply."</p>
      <div><button on.click={on.unskip()}>"Ask them again"</button></div>
    }
  </section>
}

table reason(waiting: Int, undecided: Int) -> Text {
  _ | 1 => "The last undecided note depends on this."
  1 | _ => "1 of the {undecided} undecided notes depends on this."
  _ | _ => "{waiting} of the {undecided} undecided notes depend on this."
}
