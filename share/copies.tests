import ./advice { Advice }
import ./conditions { Condition, aged, pool }
import ./guidance
import ./questions {
  SavedAnswers, Scale, age, has_pool, material, metal, no, saved_as, small_form, yes,
}

fn note(id: Int, level: Level, asks: [Condition], subject: Str = "Roof") -> Note {
  Note { id, revision: 1, advice: Advice { subject, level, title: "Note {id}", conditions: asks } }
}

data Today {
  name: Text,
  address: Text,
  form: List<Question>,
  notes: List<Note>,
  saved: SavedAnswers,
}

// Copies a quote, makes an edit, and names what has changed. In the copy the pool is blank, note 1
// stands, note 2 is undecided, and note 3 is overridden by note 1.
fn after(make_edit: fn(edit Today), first_level: Level = :refer) -> List<Text> {
  var today = Today {
    name: "Pat",
    address: "12 Elm St",
    form: small_form(),
    notes: [
      note(1, first_level, [aged(3, none)]),
      note(2, :decline, [pool(yes)], subject: "Pool"),
      note(3, :refer, [aged(1, none)]),
    ],
    saved: saved_as([(age, :number(4)), (material, :choice(metal))]),
  }

  advised = guidance.advise(today.form, today.notes, today.saved)
  sent = QuoteCopy {
    sender: "Ann",
    customer_name: today.name,
    address: today.address,
    form: today.form,
    answers: advised.answers,
    standing: advised.standing,
    undecided: advised.undecided,
  }

  make_edit(edit today)
  later = guidance.advise(today.form, today.notes, today.saved)
  now = QuoteNow {
    customer_name: today.name,
    address: today.address,
    form: today.form,
    answers: later.answers,
  }

  changes = sent.changes(now, later.standing)
  var named = changes.questions.map(it => Text(it.question.label))
    + changes.notes.map(it => Text(it.advice.title))
  if changes.name { named.push("name") }
  if changes.address { named.push("address") }
  expect changes.is_empty() == named.is_empty()
  named
}

test "any difference in the customer is a change" {
  expect after(_ => {}) == []
  expect after(it => { it.name = "pat" }) == ["name"]
  expect after(it => { it.address = "" }) == ["address"]
}

test "an answer that's different, cleared or no longer offered is a change" {
  expect after(it => it.saved.set(age, 0, some(:number(5)))) == ["Age"]
  expect after(it => it.saved.set(material, 0, none)) == ["Material"]
  expect after(it => {
    it.form[0].kind = :number(Scale { unit: :years, least: 0, most: 3 })
  }) == ["Age"]
}

test "a new meaning is a change even once it's answered alike, unless the copy left it blank" {
  expect after(it => {
    it.form[1].meaning = 1
    it.saved.set(material, 1, some(:choice(metal)))
  }) == ["Material"]

  expect after(it => { it.form[2].meaning = 1 }) == []
}

test "removing, moving or rewording a question is no change" {
  expect after(it => { _ = it.form.remove(1) }) == []
  expect after(it => it.form.reverse()) == []
  expect after(it => { it.form[0].prompt = "Its age?" }) == []
}

test "filling in a blank is only a change if it brings in a serious note" {
  expect after(it => it.saved.set(has_pool, 0, some(:choice(no)))) == []
  expect after(it => it.saved.set(has_pool, 0, some(:choice(yes)))) == ["Note 2"]
}

test "a Refer note that's no longer overridden is a change, though another stood in its place" {
  expect after(it => { _ = it.notes.remove(0) }) == ["Note 3"]
  expect after(it => it.notes.clear()) == []
}

test "a note's new level is a change just when it rises to Refer or Decline" (
  was: Level,
  now: Level,
) {
  has_risen = (was, now) is (:inform | :act, :refer) | (:inform | :act | :refer, :decline)
  expect after(it => { it.notes[0].advice.level = now }, first_level: was).has("Note 1")
    == has_risen
}
