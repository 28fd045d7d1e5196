// The notes that apply to a customer, those that still might, and those that are ruled out.
import icons { Icon }
import ../../share/advice { Note }
import ../../share/guidance
import ../../share/guidance { Guidance }
import ../../share/questions { Question }
import ../../share/wording
import ./note_card { NoteCard }

// `tick` is drawn in the corner of each note that stands.
pub view AdvicePanel(form_questions: [Question], advised: Guidance, tick: view(Note)) {
  <section class="standing" aria-label="Applies now">
    <h2>"Applies now " <span class="count">"{advised.standing.size}"</span></h2>
    if advised.standing.is_empty() {
      <p class="muted">
        if advised.undecided.is_empty() {
          "No note applies to these answers."
        } else {
          "Nothing yet, but it's too early to call this clear."
        }
      </p>
    }
    for note in most_serious_first(advised.standing) {
      <NoteCard advice={note.advice} form_questions={form_questions} answers={advised.answers}>
        view corner() { tick(note) }
        <Rivals note={note} form_questions={form_questions} advised={advised}/>
      </NoteCard>
    }
  </section>
  if not advised.undecided.is_empty() {
    <section class="undecided" aria-label="Might apply">
      <h2>"Might apply " <span class="count">"{advised.undecided.size}"</span></h2>
      <Notes notes={advised.undecided} form_questions={form_questions} advised={advised}/>
    </section>
  }
  if not advised.ruled_out.is_empty() {
    <details class="ruled-out">
      <summary>"Ruled out " <span class="count">"{advised.ruled_out.size}"</span></summary>
      <Notes notes={advised.ruled_out} form_questions={form_questions} advised={advised}/>
    </details>
  }
}

view Notes(notes: [Note], form_questions: [Question], advised: Guidance) {
  <div class="notes">
    for note in most_serious_first(notes) {
      <NoteCard
        class="quiet"
        advice={note.advice}
        form_questions={form_questions}
        answers={advised.answers}
      />
    }
  </div>
}

// How a note that stands relates to the others on its subject.
view Rivals(note: Note, form_questions: [Question], advised: Guidance) {
  live alongside =
    advised.standing.filter(it => it.id != note.id and it.advice.subject == note.advice.subject)
  live threats = advised.undecided.filter(it => guidance.overrides(form_questions, it, note))
  live beaten = advised.overridden.filter(it => guidance.overrides(form_questions, note, it))

  if not @alongside.is_empty() {
    <p class="relation">
      <Icon name={icons.layers}/>
      "Applies together with {wording.titles(@alongside, "and")}, since neither is narrower."
    </p>
  }
  if not @threats.is_empty() {
    <p class="relation warning">
      <Icon name={icons.hourglass}/>"Could still be overridden by {wording.titles(@threats, "or")}."
    </p>
  }
  if not @beaten.is_empty() {
    <details class="overridden">
      <summary>"Overrides {wording.titles(@beaten, "and")}"</summary>
      <Notes notes={@beaten} form_questions={form_questions} advised={advised}/>
    </details>
  }
}

pub fn most_serious_first(notes: [Note]) -> List<Note> {
  notes.sorted_by(note => (-note.advice.level.seriousness(), note.advice.subject[..]))
}
