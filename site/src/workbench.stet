// The form, with the advice beside it. On a phone, the agent switches between the two.
import ../../share/advice { Note }
import ../../share/guidance
import ../../share/questions { SavedAnswers }
import ../../src/notes { Guidebook }
import ./advice_panel { AdvicePanel }
import ./ask_next { AskNext }
import ./form_panel { FormPanel }
import ./replies { Reply, Unentered }

// `children` is drawn above the notes.
pub view Workbench(
  book: Guidebook,
  saved: SavedAnswers,
  edit unentered: Unentered,
  tick: view(Note),
  children: view(),
  on.reply: Reply,
) {
  // The questions that the customer can't answer yet. They stay unanswered.
  var skipped = List<Int>()
  var shows_form = false

  live advised = guidance.advise(book.form, book.notes, saved)
  live askable = book.form.filter(question => not @skipped.has(question.id))
  live next = guidance.next_question(@askable, @advised.undecided, @advised.answers)
  live to_ask_again = book.form.filter(question => {
    (saved.answers.has(question.id) and saved.meaning_of(question.id) != question.meaning)
      or (@unentered.get(question.id) is some(typed) and typed.meaning != question.meaning)
  })

  if book.form.is_empty() and book.notes.is_empty() {
    <p class="empty">"The underwriters haven't set up the form yet."</p>
    children()
  } else {
    <div class="workbench" class.shows-form={@shows_form}>
      <div class="segmented switcher" role="group" aria-label="Show">
        <button aria-pressed={not @shows_form} on.click={@shows_form = false}>"Advice"</button>
        <button aria-pressed={@shows_form} on.click={@shows_form = true}>"Whole form"</button>
      </div>
      <div class="form-side">
        <FormPanel
          form_questions={book.form}
          saved={saved}
          advised={@advised}
          next_id={@next?.id}
          to_ask_again={@to_ask_again}
          unentered={edit @unentered}
          on.reply={on.reply(value)}
        />
      </div>
      <div class="advice-side">
        <AskNext
          next={@next}
          advised={@advised}
          unentered={edit @unentered}
          on.reply={on.reply(value)}
          on.skip={@skipped.push(value)}
          on.unskip={@skipped.clear()}
        />
        // The form says so too, but its row may be out of sight.
        for question in @to_ask_again {
          <div class="alert warning" role="status">
            "“{question.label}” has a new meaning. Ask again: {question.prompt}"
          </div>
        }
        children()
        <AdvicePanel form_questions={book.form} advised={@advised} tick={tick}/>
      </div>
    </div>
  }
}
