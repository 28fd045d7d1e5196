// The notes. Everyone who is signed in reads those that are in force, and `Staff` limits each
// change to underwriters.
import calls { Edit, Seen }
import server/backend { Staff, Tx, User }
import ../share/advice { Advice, Note }
import ../share/conditions
import ../share/questions
import ../share/questions { Question }
import ../share/subjects
import ./access
import ./account
import ./roles { Role }
import ./state { PostedNote, State }

pub data Entry { note: Note, is_withdrawn: Bool, editor: Text, edited_at: Moment }

// The form comes with the notes, so that a screen never has one from before a change and the other
// from after it.
pub data Guidebook { form: List<Question>, notes: List<Note> }
pub data Library { form: List<Question>, entries: List<Entry> }

export query guidebook(_user: User, db: State) -> Guidebook {
  claim succeeds and identical(result.form, db.form) and identical(result.notes, in_force(db))

  // This is what the proofs in share/ ask of the form and the notes.
  claim if db.is_valid() {
    succeeds
      and questions.is_sound(result.form)
      and every note in result.notes { conditions.fit(result.form, note.advice.conditions) }
  }

  Guidebook { form: db.form, notes: in_force(db) }
}

pub fn in_force(db: State) -> List<Note> {
  // It has each note that isn't withdrawn, once and as it was saved, and no others.
  claim every note in result {
    db.notes.row(note.id) is some(posted)
      and not posted.is_withdrawn
      and note.revision == posted.revision
      and note.advice == posted.advice
  }

  claim every id: Int {
    if db.notes.row(id) is some(posted) and not posted.is_withdrawn {
      any note in result { note.id == id }
    }
  }

  claim result.all_distinct(note => note.id)

  db.notes.all()
    .to_list()
    .filter(((_, posted)) => not posted.is_withdrawn)
    .map(((id, posted)) => shown(id, posted))
}

export query library(user: User, db: State) -> Library {
  // Only underwriters see withdrawn notes.
  claim succeeds and every id: Int {
    (any it in result.entries { it.note.id == id })
      == (db.notes.row(id) is some(posted)
        and (not posted.is_withdrawn or user.role >= Role.underwriter.rank()))
  }

  entries = access.notes(db, user).map(((id, posted)) => entry(db, id, posted))
  Library { form: db.form, entries }
}

export query one(_: Staff, db: State, id: Int) -> Entry { entry(db, id, find(db, id)) }

// allow(mass-assignment): An underwriter sets all of a note's advice.
export mutation post(_: Staff, edit db: State, edit tx: Tx, advice: Advice) -> Int {
  claim if conditions.fit(old db.form, advice.conditions) and subjects.is_usable(advice.subject) {
    succeeds and db.notes.row(result) is not none
  }

  add(edit db, tx, advice)
}

pub fn add(edit db: State, tx: Tx, advice: Advice) -> Int {
  // A note that fits is accepted, and only the spelling of its subject may change.
  claim if conditions.fit(old db.form, advice.conditions) and subjects.is_usable(advice.subject) {
    succeeds
  }

  claim if succeeds {
    db.notes.row(result) is some(posted)
      and not posted.is_withdrawn
      and posted.advice == Advice { ..advice, subject: posted.advice.subject }
  }

  id = db.last_note_id + 1
  db.notes.insert(id, PostedNote {
    advice: checked(db, id, advice),
    editor_id: tx.user_id,
    edited_at: tx.now,
  })

  db.last_note_id = id
  id
}

// allow(mass-assignment): An underwriter sets all of a note's advice.
export mutation update(
  _: Staff,
  edit db: State,
  edit tx: Tx,
  id: Int,
  change: Edit<Advice>,
) -> Advice {
  // An edit never withdraws a note or reinstates one.
  claim if succeeds {
    db.notes.row(id) is some(now)
      and (old db).notes.row(id) is some(was)
      and now.is_withdrawn == was.is_withdrawn
      and now.advice == result
  }

  saved = find(db, id)
  advice = checked(db, id, change.over(saved.advice))

  // Agents are asked to read each revision, so saving a note as it was mustn't make one.
  if advice != saved.advice { revise(edit db, tx, id, PostedNote { ..saved, advice }) }
  advice
}

export mutation set_withdrawn(
  _: Staff,
  edit db: State,
  edit tx: Tx,
  id: Int,
  revision: Seen<Int>,
  is_withdrawn: Bool,
) {
  // A note that's reinstated says what it said before.
  claim if succeeds {
    db.notes.row(id) is some(now)
      and (old db).notes.row(id) is some(was)
      and now.is_withdrawn == is_withdrawn
      and now.advice == was.advice
  }

  saved = find(db, id)
  revision.check_unchanged(saved.revision)
  if is_withdrawn != saved.is_withdrawn {
    revise(edit db, tx, id, PostedNote { ..saved, is_withdrawn })
  }
}

export mutation delete(_: Staff, edit db: State, id: Int, revision: Seen<Int>) {
  saved = find(db, id)
  revision.check_unchanged(saved.revision)
  if not saved.is_withdrawn {
    fail calls.invalid("Withdraw the note before you delete it.")
  }

  db.notes.remove(id)
}

fn find(db: State, id: Int) -> PostedNote {
  db.notes.get(id) else fail calls.not_found("That note has been deleted.")
}

fn shown(id: Int, posted: PostedNote) -> Note {
  Note { id, revision: posted.revision, advice: posted.advice }
}

fn entry(db: State, id: Int, posted: PostedNote) -> Entry {
  Entry {
    note: shown(id, posted),
    is_withdrawn: posted.is_withdrawn,
    editor: account.name_of(db, posted.editor_id),
    edited_at: posted.edited_at,
  }
}

fn revise(edit db: State, tx: Tx, id: Int, changed: PostedNote) {
  db.notes.put(id, PostedNote {
    ..changed,
    revision: changed.revision + 1,
    editor_id: tx.user_id,
    edited_at: tx.now,
  })
}

// Returns the advice as it's to be saved, or refuses it if a condition doesn't fit the form.
fn checked(db: State, id: Int, advice: Advice) -> Advice {
  claim if succeeds { conditions.fit(db.form, result.conditions) }
  claim if succeeds and db.spells_subjects_one_way() {
    every other: Int {
      if other != id and db.notes.row(other) is some(note) {
        not subjects.clash(note.advice.subject, result.subject)
      }
    }
  }

  if conditions.first_problem(db.form, advice.conditions) is some(problem) {
    fail calls.invalid(problem)
  }

  rows = db.notes.all().to_list().filter(row => row.0 != id)
  others = rows.map(row => row.1.advice.subject)

  // `others` has every other note's subject, and nothing else.
  prove every other: Int {
    if other != id and db.notes.row(other) is some(note) { others.has(note.advice.subject) }
  }

  prove every row in rows { db.notes.row(row.0) == row.1 }

  subject = subjects.usual_spelling(advice.subject, others)
    else fail calls.invalid("Enter a subject.", field: "subject")
  Advice { ..advice, subject }
}
