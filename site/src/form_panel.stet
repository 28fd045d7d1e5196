// The form as an agent fills it in.
import ../../share/guidance
import ../../share/guidance { Guidance }
import ../../share/questions { Question, SavedAnswers }
import ./answer_fields { AnswerField }
import ./replies
import ./replies { Reply, Unentered }

pub view FormPanel(
  form_questions: [Question],
  saved: SavedAnswers,
  advised: Guidance,
  next_id: Int?,
  to_ask_again: [Question],
  edit unentered: Unentered,
  on.reply: Reply,
) {
  <section class="form-panel" aria-label="The form">
    <header>
      <h2>"The form"</h2>
      <span class="muted">"{advised.answers.size} of {form_questions.size} answered"</span>
    </header>
    <ol>
      // A new meaning starts a row afresh, so that the cursor doesn't stay in mid-number.
      for question in form_questions key (question.id, question.meaning) {
        <QuestionRow
          question={question}
          advised={advised}
          is_next={question.id == next_id}
          was_answered={saved.answers.has(question.id)}
          has_new_meaning={to_ask_again.any(it => it.id == question.id)}
          unentered={edit @unentered}
          on.reply={on.reply(value)}
        />
      }
    </ol>
  </section>
}

view QuestionRow(
  question: Question,
  advised: Guidance,
  is_next: Bool,
  was_answered: Bool,
  has_new_meaning: Bool,
  edit unentered: Unentered,
  on.reply: Reply,
) {
  live answer = advised.answers.get(question.id)
  live waiting = guidance.count_waiting_on(advised.undecided, question.id)

  fn clear() {
    on.reply(replies.give(edit @unentered, question, @answer, none))
  }

  <li class="question" class.answered={@answer is not none} class.next={is_next} tabindex="-1">
    <header>
      <h3>{question.prompt}</h3>
      if @answer is not none {
        <button class="link" aria-label="Clear {question.label}" on.click={clear()}>"Clear"</button>
      } else if @waiting > 0 {
        <span class="waiting">"{@waiting.with_noun("note", "notes")} waiting"</span>
      }
    </header>
    if not question.hint.is_blank() { <small class="muted">{question.hint}</small> }
    <AnswerField
      question={question}
      answer={@answer}
      unentered={edit @unentered}
      on.reply={on.reply(value)}
    />
    if has_new_meaning {
      <small class="warning">
        "This has a new meaning, so the earlier answer doesn't count. Ask again."
      </small>
    } else if was_answered and @answer is none {
      <small class="warning">
        "The form no longer offers the answer that was saved. Ask again."
      </small>
    }
  </li>
}
