// Where an underwriter writes a note.
import drafts
import editing
import editing { Draft }
import router
import text_search
import widgets/combobox
import widgets/toasts
import ../../share/advice { Advice, Level, Note, Subject }
import ../../share/questions { Question }
import ../../src/notes
import ./badges { LevelBadge }
import ./condition_inputs { ConditionInputs }
import ./layout { Field, UnderwriterShell }
import ./meanings
import ./meanings { meaning_watch }
import ./note_preview { NotePreview }

view NewNoteScreen() at "/notes/new" in UnderwriterShell {
  live book = await Server.notes.guidebook()
  live watch = meaning_watch(@book.form)
  var draft = Draft<Advice>.blank()

  <title>"Post a note"</title>
  <h1>"Post a note"</h1>
  <NoteEditor
    draft={edit @draft}
    watch={@watch}
    form_questions={@book.form}
    others={@book.notes}
    button="Post"
    edits={edit @draft}
    key={1}
    on.submit={
      sent = Sent { advice: @draft.value(), warned_of: @watch.changed }
      _ = await Server.notes.post(form)
      form.reset()
      finish(sent, @watch.changed, "Posted. Agents can see it now.")
    }
  >
    <drafts.Autosave name="note"/>
  </NoteEditor>
}

view EditNoteScreen(id: Int) at "/notes/{id}/edit" in UnderwriterShell {
  live book = await Server.notes.guidebook()
  live entry = await Server.notes.one(id)
  live others = @book.notes.filter(note => note.id != id)
  live watch = meaning_watch(@book.form)
  var draft = Draft.of(@entry.note.advice)

  <title>"Edit a note"</title>
  <hgroup>
    <h1>"Edit a note"</h1>
    <p>
      if @entry.is_withdrawn {
        "It's withdrawn, and stays so until it's reinstated."
      } else {
        "Agents who have read it will be asked to read it again."
      }
    </p>
  </hgroup>
  <NoteEditor
    draft={edit @draft}
    watch={@watch}
    form_questions={@book.form}
    others={@others}
    button="Save"
    edits={edit @draft}
    key={id}
    on.submit={
      sent = Sent { advice: @draft.value(), warned_of: @watch.changed }
      await Server.notes.update(id, form)
      finish(sent, @watch.changed, "The note has been saved.")
    }
  >
    <drafts.Autosave name="note"/>
  </NoteEditor>
}

// A note as it was sent, and the new meanings that its writer had been warned of by then.
data Sent { advice: Advice?, warned_of: List<Question> }

fn finish(sent: Sent, changed: [Question], message: Str) {
  // A new meaning may only reach the page with the reply to a save, as the editor closes.
  for question in changed {
    if sent.advice?.depends_on(question.id) == true and not sent.warned_of.has(question) {
      toasts.show(meanings.warning(question), kind: :warning, duration: 0s)
    }
  }

  toasts.show(message, kind: :success)
  router.push("/notes")
}

// Each screen declares its own draft, since one draft of an optional would skip a blank note's
// messages. So the screen also has to pass the form's `edits`, `key`, `on.submit` and Autosave.
view NoteEditor(
  edit draft: Draft<Advice>,
  watch: meaning_watch,
  form_questions: [Question],
  others: [Note],
  button: Str,
  children: view(),
  ...form,
) {
  <div class="editor">
    <form class="card" ...>
      <AdviceInputs
        draft={edit @draft}
        watch={watch}
        form_questions={form_questions}
        others={others}
      />
      children()
      <footer>
        <button
          type="button"
          on.click={
            form.reset()
            router.push("/notes")
          }
        >
          "Cancel"
        </button>
        <button class="primary">{button}</button>
      </footer>
    </form>
    <NotePreview draft={@draft} form_questions={form_questions} others={others}/>
  </div>
}

view AdviceInputs(
  edit draft: Draft<Advice>,
  watch: meaning_watch,
  form_questions: [Question],
  others: [Note],
) {
  <div class="pair">
    <SubjectInput subject={edit @draft.subject} others={others}/>
    <Field label="Source (optional)" placeholder="Memo 27-01" value={edit @draft.source}/>
  </div>
  <Field label="Headline" value={edit @draft.title} required autocomplete="off"/>
  <div><label>"Details (optional)" <textarea value={edit @draft.body}></textarea></label></div>
  <div class="row" role="radiogroup" aria-label="How serious is it?">
    for level in Level.all {
      <label>
        <input type="radio" value={level.name} checked={edit @draft.level}/>
        <LevelBadge level={level}/>
      </label>
    }
  </div>
  <ConditionInputs rows={edit @draft.conditions} watch={watch} form_questions={form_questions}/>
}

// Offers the subjects in use, since a note that's under another name for one can't override.
view SubjectInput(edit subject: Draft<Subject>, others: [Note]) {
  live known = Set.of(others.map(note => Text(note.advice.subject)).sorted())
  live offered = @known.keys().filter(name => text_search.contains(name, @subject.text().trim()))

  <div>
    <label>
      "Subject"
      <combobox.Combobox
        text={@subject.text()}
        options={@offered}
        no_options=""
        form-part={edit @subject}
        on.input={editing.enter(edit @subject, value)}
        on.pick={editing.enter(edit @subject, value)}
      >
        view row(name) { {name} }
      </combobox.Combobox>
    </label>
  </div>
}
