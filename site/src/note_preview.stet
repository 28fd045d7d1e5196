// What a note will look like and what it will override, while it's being written.
import editing { Draft }
import ../../share/advice { Advice, Note }
import ../../share/conditions
import ../../share/narrowing
import ../../share/questions { Question }
import ../../share/subjects
import ./note_card { NoteCard }
import ./relations { Relations }

// `others` are the other notes in force, on any subject.
pub view NotePreview(draft: Draft<Advice>, form_questions: [Question], others: [Note]) {
  live subject = subjects.usual_spelling(draft.subject.text(), others.map(it => it.advice.subject))
  live rivals = others.filter(it => it.advice.subject == @subject)
  live entered = draft.conditions.filter_map(row => row.value())
  live usable = @entered.filter(it => it.flaw(form_questions, @entered) is none)
  live advice = Advice {
    subject: @subject else "Subject",
    level: draft.level.value() else :inform,
    title: draft.title.value() else "Your headline",
    body: draft.body.value() else "",
    source: draft.source.value() else "",
    conditions: @usable,
  }

  live softens = @rivals.any(it => {
    it.advice.level.is_more_serious_than(@advice.level)
      and narrowing.is_narrower(form_questions, @usable, it.advice.conditions)
  })

  <aside class="preview stack" aria-label="Preview">
    <h2>"What agents will see"</h2>
    <NoteCard advice={@advice} form_questions={form_questions}/>
    <h2>"Against the other notes"</h2>
    if @usable.size < draft.conditions.size {
      <p class="relation warning">
        {conditions.first_problem(form_questions, @entered) else "A range needs whole numbers."}
      </p>
    } else if @rivals.is_empty() {
      <p class="relation">"No other note is on this subject, so nothing is overridden."</p>
    } else if not @rivals.any(
      it => narrowing.can_overlap(form_questions, @usable, it.advice.conditions)
    ) {
      <p class="relation">"No customer can get both this and another note on its subject."</p>
    } else {
      <Relations form_questions={form_questions} mine={@usable} rivals={@rivals}/>
      if @softens {
        <p class="relation warning">
          "This overrides a more serious note, so agents will take it as an exception to that one."
        </p>
      }
    }
  </aside>
}
