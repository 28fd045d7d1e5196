// All the notes, by subject. Underwriters also withdraw and reinstate them here.
import calls
import icons { Icon }
import text_search
import widgets/dialog
import widgets/relative_time { RelativeTime }
import widgets/tabs
import widgets/toasts
import ../../share/advice { Advice }
import ../../src/account
import ../../src/notes { Entry, Library }
import ./layout { Shell }
import ./note_card { NoteCard }
import ./relations { Relations }

view LibraryScreen(edit search: Text = "", edit withdrawn: Bool = false) at "/notes" in Shell {
  live me = await Server.account.me()
  live library = await Server.notes.library()
  live shown = @library.entries.filter(
    it => it.is_withdrawn == @withdrawn and matches(it.note.advice, @search)
  )

  <title>"Notes"</title>
  <header>
    <hgroup>
      <h1>"Notes"</h1>
      <p>
        "On each subject, a note overrides another only if its conditions are strictly narrower."
      </p>
    </hgroup>
    if @me.is_underwriter {
      <a class="button primary" href="/notes/new"><Icon name={icons.plus}/>"Post a note"</a>
    }
  </header>
  <div class="row">
    if @me.is_underwriter {
      <tabs.Tabs
        id="notes"
        aria-label="Notes"
        items={[false, true]}
        selected={@withdrawn}
        on.select={@withdrawn = value}
      >
        view label(is_withdrawn) {
          "{if is_withdrawn { "Withdrawn" } else { "In force" }} ({@library.entries.count(it => it.is_withdrawn == is_withdrawn)})"
        }
      </tabs.Tabs>
    }
    <input
      class="search"
      class.end={@me.is_underwriter}
      type="search"
      aria-label="Search the notes"
      placeholder="Search the notes"
      value={edit @search}
    />
  </div>
  if @me.is_underwriter {
    <tabs.Panel id="notes">
      <Subjects shown={@shown} library={@library} may_change={true} search={@search}/>
    </tabs.Panel>
  } else {
    <Subjects shown={@shown} library={@library} may_change={false} search={@search}/>
  }
}

fn matches(advice: Advice, search: Str) -> Bool {
  text = "{advice.subject} {advice.title} {advice.body} {advice.source}"
  search.words().list().all(word => text_search.contains(text, word))
}

view Subjects(shown: [Entry], library: Library, may_change: Bool, search: Str) {
  live subjects =
    Set.of(shown.map(it => Text(it.note.advice.subject)).sorted_by(it => text_search.fold(it)))

  if shown.is_empty() {
    <p class="empty">
      if search.is_blank() {
        "There are no notes here yet."
      } else {
        "No note matches that search."
      }
    </p>
  }
  for subject in @subjects {
    <section class="subject">
      <h2>{subject}</h2>
      <div class="cards">
        for entry in shown if entry.note.advice.subject == subject key entry.note.id {
          <EntryCard entry={entry} library={library} may_change={may_change}/>
        }
      </div>
    </section>
  }
}

view EntryCard(entry: Entry, library: Library, may_change: Bool) {
  live note = entry.note
  live rivals = library.entries
    .filter(
      it => not it.is_withdrawn
        and it.note.id != @note.id
        and it.note.advice.subject == @note.advice.subject
    )
    .map(it => it.note)

  <NoteCard advice={@note.advice} form_questions={library.form} class.quiet={entry.is_withdrawn}>
    if not entry.is_withdrawn {
      <Relations form_questions={library.form} mine={@note.advice.conditions} rivals={@rivals}/>
    }
    <footer class="row">
      <small class="muted">
        "{entry.editor}, " <RelativeTime at={entry.edited_at} is_past={true}/>
      </small>
      if may_change { <EntryButtons entry={entry}/> }
    </footer>
  </NoteCard>
}

view EntryButtons(entry: Entry) {
  live title = entry.note.advice.title
  live decision = calls.deciding_on(entry.note.revision)

  fn set_withdrawn(is_withdrawn: Bool) {
    await Server.notes.set_withdrawn(entry.note.id, @decision.seen, is_withdrawn)
    toasts.show(
      if is_withdrawn { "Withdrawn. Agents no longer see it." } else { "It's in force again." }
    )
  }

  fn delete() {
    if await dialog.confirm("Delete “{@title}” for good?", accept: "Delete", is_destructive: true) {
      await Server.notes.delete(entry.note.id, @decision.seen)
    }
  }

  <div class="row end">
    if entry.is_withdrawn {
      <button class="ghost small" aria-label="Delete {@title}" on.click={await delete()}>
        "Delete"
      </button>
      <button
        class="ghost small"
        aria-label="Reinstate {@title}"
        on.click={await set_withdrawn(false)}
      >
        "Reinstate"
      </button>
    } else {
      <button
        class="ghost small"
        aria-label="Withdraw {@title}"
        on.click={await set_withdrawn(true)}
      >
        "Withdraw"
      </button>
    }
    <a class="button small" href="/notes/{entry.note.id}/edit" aria-label="Edit {@title}">"Edit"</a>
  </div>
}
