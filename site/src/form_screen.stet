// Where underwriters set up the form.
import calls
import icons { Icon }
import extra/sortable { Sortable }
import widgets/dialog
import ../../share/questions
import ../../share/questions { Question }
import ../../share/wording
import ../../src/questionnaire
import ../../src/notes { Entry }
import ../../src/sample
import ./layout { UnderwriterShell }
import ./question_editor { EditQuestionDialog, NewQuestionDialog }

view FormScreen() at "/form" in UnderwriterShell {
  live library = await Server.notes.library()
  var is_adding = false
  var editing_id: Int? = none

  // A question stays where it was dropped while the move is being saved.
  live ordered = with_moves(
    @library.form,
    Server.questionnaire.move.pending.map(call => (call.args.id, call.args.before)),
  )

  <title>"The form"</title>
  <header>
    <hgroup>
      <h1>"The form"</h1>
      <p>
        "Agents see the questions in this order, which also settles a tie for what to ask next."
      </p>
    </hgroup>
    <button class="primary" on.click={@is_adding = true}>
      <Icon name={icons.plus}/>"Add a question"
    </button>
  </header>
  if @ordered.is_empty() {
    <div class="empty">
      <Icon name={icons.list_checks}/>
      <h2>"No questions yet"</h2>
      <p>"Add the few that your advice depends on, or start from a made-up homeowners form."</p>
      if @library.entries.is_empty() {
        <button on.click={await Server.sample.load()}>"Load the sample"</button>
      }
    </div>
  } else {
    <Sortable
      items={@ordered}
      id={it => it.id}
      name={it => Text(it.label)}
      label="Questions"
      by_handle_only
      on.move={Server.questionnaire.move(value.id, value.before)}
    >
      view row(question) {
        <QuestionRow
          question={question}
          entries={@library.entries}
          on.change={@editing_id = question.id}
        />
      }
    </Sortable>
  }
  if @is_adding { <NewQuestionDialog on.close={@is_adding = false}/> }
  if @editing_id is some(id) and questions.find(@ordered, id) is some(question) {
    <EditQuestionDialog
      question={question}
      entries={@library.entries}
      on.close={@editing_id = none}
    />
  }
}

fn with_moves(take ordered: List<Question>, moves: [(Int, Int?)]) -> List<Question> {
  for (id, before) in moves {
    moved = ordered.remove(ordered.find_where(it => it.id == id) else continue)
    ordered.insert(ordered.find_where(it => it.id == before) else ordered.size, moved)
  }

  ordered
}

view QuestionRow(question: Question, entries: [Entry], on.change) {
  live decision = calls.deciding_on(question)
  live users = entries.count(entry => entry.note.advice.depends_on(question.id))

  action remove() {
    skip if running

    detail = "Agents will no longer see the answers that they've saved to it."
    if await dialog.confirm(
      "Remove “{question.label}”?",
      detail: detail,
      accept: "Remove",
      is_destructive: true,
    ) {
      await Server.questionnaire.remove(@decision.seen)
    }
  }

  <div class="question-row">
    <div>
      <h2>{question.prompt}</h2>
      <p class="muted">"{question.label} · {offered(question)}"</p>
    </div>
    <div class="row">
      if @users > 0 {
        <span class="badge">"In {@users.with_noun("note", "notes")}"</span>
      } else {
        <button class="ghost" aria-label="Remove {question.label}" on.click={remove()}>
          "Remove"
        </button>
      }
      <button aria-label="Edit {question.label}" on.click={on.change()}>"Edit"</button>
    </div>
  </div>
}

fn offered(question: Question) -> Text {
  if question.kind is :number(scale) { return wording.span(scale.unit, scale.least, scale.most) }
  question.kind.choices().map(choice => Text(choice.label)).join(", ")
}
