// The form, with the advice beside it.
import ../../share/guidance
import ../../share/questions { Answers }
import ../../src/notes { Guidebook }
import ./form_panel { FormPanel, Reply }

pub view Workbench(book: Guidebook, answers: Answers, on.reply: Reply) {
  live advised = guidance.advise(book.form, book.notes, answers)

  if book.form.is_empty() and book.notes.is_empty() {
    <p class="empty">"The underwriters haven't set up the form yet."</p>
  } else {
    <div class="workbench">
      <FormPanel
        form_questions={book.form}
        saved={answers}
        advised={@advised}
        on.reply={on.reply(value)}
      />
    </div>
  }
}
