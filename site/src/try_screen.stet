// The form with no customer, for a quick question or for checking a new note. Nothing is saved.
import ../../share/questions { SavedAnswers }
import ../../src/notes
import ./layout { Shell }
import ./replies { Unentered }
import ./workbench { Workbench }

// These outlast a visit to another screen, so that an underwriter can edit a note and come back.
var answers = SavedAnswers {}

view TryScreen() at "/try" in Shell {
  live book = await Server.notes.guidebook()
  var unentered: Unentered = Map()
  var customer_number = 1

  fn start_over() {
    (@answers, @unentered) = (SavedAnswers {}, Map())
    @customer_number += 1  // The workbench then starts afresh, with nothing skipped.
  }

  <title>"What if"</title>
  <header>
    <hgroup>
      <h1>"What if"</h1><p>"Try any answers, and see the advice. Nothing here is saved."</p>
    </hgroup>
    <button on.click={start_over()}>"Start over"</button>
  </header>
  <Workbench
    key={@customer_number}
    book={@book}
    saved={@answers}
    unentered={edit @unentered}
    on.reply={@answers.set(value.question_id, value.meaning, value.answer)}
  />
}
