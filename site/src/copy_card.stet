// A quote's copy, which reads the same to the agent who sends it and to the underwriters.
import ../../share/advice { Note }
import ../../share/copies { QuoteCopy }
import ../../share/wording
import ./advice_panel { most_serious_first }
import ./note_card { NoteCard }

// With `has_form`, `children` is drawn before the undecided notes, since there may be hundreds.
pub view CopyCard(sent: QuoteCopy, message: Str, has_form: Bool = false, children: view()) {
  <div class="copy">
    <div>
      <dl class="heading">
        <Line label="From" text={sent.sender}/>
        <Line label="Message" text={message}/>
        <Line label="Customer" text={sent.customer_name}/>
        <Line label="Address" text={sent.address}/>
      </dl>
      <dl class="answers">
        for question in sent.form {
          <div>
            <dt>
              {question.prompt}
              if not question.hint.is_blank() { <small class="second-line">{question.hint}</small> }
            </dt>
            if sent.answers.get(question.id) is some(answer) {
              <dd><b>{wording.answer(question, answer)}</b></dd>
            } else {
              <dd class="muted">"Not answered"</dd>
            }
          </div>
        }
      </dl>
    </div>
    <div>
      <CopiedNotes label="Standing notes" notes={sent.standing} sent={sent} is_quiet={false}/>
      if not has_form { <UndecidedNotes sent={sent}/> }
    </div>
    if has_form {
      <div class="below">children()<UndecidedNotes sent={sent}/></div>
    }
  </div>
}

view UndecidedNotes(sent: QuoteCopy) {
  <CopiedNotes label="Undecided notes" notes={sent.undecided} sent={sent} is_quiet={true}/>
}

view Line(label: Str, text: Str) {
  <div>
    <dt>{label}</dt>
    if text.is_blank() { <dd class="muted">"None"</dd> } else { <dd>{text}</dd> }
  </div>
}

view CopiedNotes(label: Str, notes: [Note], sent: QuoteCopy, is_quiet: Bool) {
  <div class="stack" role="group" aria-label={label}>
    <h2>"{label} ({notes.size})"</h2>
    for note in most_serious_first(notes) {
      <NoteCard
        class.quiet={is_quiet}
        advice={note.advice}
        form_questions={sent.form}
        answers={sent.answers}
      />
    }
  </div>
}
