// These tests break each rule in `State.rules` on purpose. The mutations never do, so nothing else
// would notice if a rule were weakened or removed.
import ../share/conditions { Condition, aged }
import ../share/questions { Choice, material, small_form }

const straw = 40
const withdrawn_id = 2
const deleted_id = 3
const new_id = 4

pub fn empty_state() -> State { State {} }

fn quote_of(owner: Str) -> Private<Quote> {
  Private(owner, Quote { customer_name: "Pat", updated_at: Moment.epoch() })
}

fn referral_from(sender_id: Str, customer_name: Str = "Pat") -> Referral {
  sent = QuoteCopy {
    sender: sender_id,
    customer_name,
    address: "",
    form: [],
    answers: Map(),
    standing: [],
    undecided: [],
  }

  Referral { sender_id, sent_at: Moment.epoch(), message: "", sent: Frozen.of(sent) }
}

fn approval_by(decider_id: Str) -> Decision {
  Decision { ruling: :approve, comment: "", decider_id, decider: decider_id, at: Moment.epoch() }
}

fn note_for(condition: Condition) -> PostedNote {
  advice = Advice { subject: "Roof", title: "Inspect it", conditions: [condition] }
  PostedNote { advice, editor_id: "uma", edited_at: Moment.epoch() }
}

// Adds or revises a note, as the mutations do.
fn save_note(edit db: State, id: Int, note: PostedNote) {
  db.notes.put(id, PostedNote { ..note, revision: (db.notes.get(id)?.revision else 0) + 1 })
  db.last_note_id = max(db.last_note_id, id)
}

// Returns whether the rules let `user_id` make this edit, starting from a small form that used to
// offer straw, a note in force, a withdrawn one, and Ann's quote and two referrals.
fn is_allowed(user_id: Str, role: Role, make_edit: fn(edit State)) -> Bool {
  var before = State { form: small_form(), last_question_id: 4, last_note_id: deleted_id }
  before.form[2].meaning = 1
  before.removed_choices.insert((material, straw), "Straw")
  before.notes.insert(1, note_for(aged(2, none)))
  before.notes.insert(withdrawn_id, PostedNote { ..note_for(aged(2, none)), is_withdrawn: true })
  before.quotes.insert(("ann", "1"), quote_of("ann"))
  before.add_referral("waiting", referral_from("ann"))
  before.add_referral("decided", Referral { ..referral_from("ann"), decision: approval_by("uma") })
  var after = copy before, tx = saved_state.fake_tx(user_id, Moment.epoch(), role.rank())
  make_edit(edit after)
  saved_state.run_rules(before, after, edit tx)
  tx.broken_rule is none
}

test "only underwriters can set someone else's name" {
  expect is_allowed("ann", :agent, db => db.names.put("ann", "Ann"))
  expect not is_allowed("bo", :agent, db => db.names.put("ann", "Ann"))
  expect is_allowed("bo", :underwriter, db => db.names.put("ann", "Ann"))
}

test "nobody can change someone else's quotes" {
  expect is_allowed("ann", :agent, db => db.quotes.remove(("ann", "1")))
  expect is_allowed("bo", :agent, db => db.quotes.put(("bo", "2"), quote_of("bo")))

  role = each(Role.agent, Role.underwriter, Role.lead)
  expect not is_allowed("bo", role, db => db.quotes.remove(("ann", "1")))
  expect not is_allowed("bo", role, db => db.quotes.put(("ann", "1"), quote_of("bo")))
  expect not is_allowed("bo", role, db => db.quotes.put(("bo", "2"), quote_of("ann")))
}

fn give_quotes(edit db: State, owner: Str, count: Int) {
  for n in 0..count { db.quotes.put((owner, "more {n}"), quote_of(owner)) }
}

test "no new quote takes an account over its limit" {
  expect is_allowed("bo", :agent, db => give_quotes(edit db, "bo", 10_000))
  expect not is_allowed("ann", :agent, db => give_quotes(edit db, "ann", 10_000))
}

test "an account that's already over the limit can edit and delete its quotes" {
  var before = State {}
  give_quotes(edit before, "ann", 10_005)
  var after = copy before, tx = saved_state.fake_tx("ann", Moment.epoch(), Role.agent.rank())
  after.put_quote(tx, "more 1", Quote { customer_name: "Lee", updated_at: Moment.epoch() })
  after.remove_quote(tx, "more 2")
  saved_state.run_rules(before, after, edit tx)
  expect tx.broken_rule is none
}

test "only its sender can send or withdraw a referral" {
  expect is_allowed("ann", :agent, db => db.add_referral("new", referral_from("ann")))
  expect is_allowed("ann", :agent, db => db.referrals.remove("waiting"))

  role = each(Role.agent, Role.underwriter, Role.lead)
  expect not is_allowed("bo", role, db => db.add_referral("new", referral_from("ann")))
  expect not is_allowed("bo", role, db => db.referrals.remove("waiting"))
}

test "a copy never changes, and a decided referral is final" {
  expect not is_allowed("ann", :lead, db => db.referrals.remove("decided"))
  expect not is_allowed("bo", :lead, db => db.set_decision("decided", approval_by("bo")))
  expect not is_allowed("uma", :lead, db => db.referrals.put("decided", referral_from("ann")))

  altered = each(referral_from("ann", "Sam"), Referral { ..referral_from("ann"), message: "Hi" })
  expect not is_allowed("ann", :agent, db => db.referrals.put("waiting", altered))
  approved = Referral { ..altered, decision: approval_by("uma") }
  expect not is_allowed("uma", :lead, db => db.referrals.put("waiting", approved))
}

test "only an underwriter who didn't send a referral decides it" {
  expect is_allowed("uma", :underwriter, db => db.set_decision("waiting", approval_by("uma")))
  expect not is_allowed("bo", :agent, db => db.set_decision("waiting", approval_by("bo")))
  expect not is_allowed("bo", :lead, db => db.set_decision("waiting", approval_by("uma")))

  decision = approval_by(each("ann", "uma"))
  expect not is_allowed("ann", :lead, db => db.set_decision("waiting", decision))
  approved = Referral { ..referral_from("ann"), decision }
  expect not is_allowed("ann", :lead, db => db.add_referral("new", approved))
}

fn send_referrals(edit db: State, sender_id: Str, count: Int) {
  for n in 0..count { db.add_referral("more {n}", referral_from(sender_id)) }
}

test "no account has too many referrals waiting" {
  expect is_allowed("bo", :agent, db => send_referrals(edit db, "bo", 100))
  expect is_allowed("ann", :agent, db => send_referrals(edit db, "ann", 99))
  expect not is_allowed("ann", :agent, db => send_referrals(edit db, "ann", 100))
}

test "only underwriters can change the form" {
  expect is_allowed("uma", :underwriter, db => db.form.reverse())
  expect not is_allowed("ann", :agent, db => db.form.reverse())
  expect not is_allowed("ann", :agent, db => db.removed_choices.put((material, 50), "Tin"))
}

test "a saved answer never comes to mean something else" {
  expect not is_allowed("uma", :underwriter, db => { db.form[1].kind = :yes_no })
  expect not is_allowed("uma", :underwriter, db => { db.form[1].id = 4 })
  expect not is_allowed("uma", :underwriter, db => { db.last_question_id = 3 })
}

test "a question never goes back to an earlier meaning" {
  expect is_allowed("uma", :underwriter, db => { db.form[2].meaning = 2 })
  expect not is_allowed("uma", :underwriter, db => { db.form[2].meaning = 0 })
  expect not is_allowed("ann", :agent, db => { db.form[2].meaning = 2 })
}

fn offer_materials(edit db: State, ids: [Int]) {
  db.form[1].kind = :choice(ids.map(id => Choice { id, label: "Material {id}" }))
}

test "a removed choice is listed, stays listed and isn't offered again" {
  expect is_allowed("uma", :underwriter, db => offer_materials(edit db, [10, 20, 30, 50]))
  expect not is_allowed("uma", :underwriter, db => offer_materials(edit db, [10, 20, 30, straw]))
  expect not is_allowed("uma", :underwriter, db => db.removed_choices.remove((material, straw)))
  expect not is_allowed("uma", :underwriter, db => offer_materials(edit db, [10, 20]))
  expect is_allowed("uma", :underwriter, db => {
    offer_materials(edit db, [10, 20])
    db.removed_choices.put((material, 30), "Slate")
  })
}

test "a choice can be reworded or moved, but its name can't pass to another" {
  expect is_allowed("uma", :underwriter, db => rename_materials(edit db, [
    "SHINGLE", "Tin", "Slate",
  ]))
  expect is_allowed("uma", :underwriter, db => {
    db.form[1].kind = :choice(db.form[1].kind.choices().reversed())
  })

  labels =
    each("Metal Shingle Slate", "Shingle slate Tin", "Shingle Metal Tin Slate").words().list()
  expect not is_allowed("uma", :underwriter, db => rename_materials(edit db, labels))
}

// The first three keep their ids.
fn rename_materials(edit db: State, labels: [Str]) {
  ids = [10, 20, 30, 50]
  db.form[1].kind =
    :choice(List.filled_by(labels.size, i => Choice { id: ids[i], label: labels[i] }))
}

test "only underwriters can change the notes" {
  id = each(1, new_id)
  expect is_allowed("uma", :underwriter, db => save_note(edit db, id, note_for(aged(3, none))))
  expect not is_allowed("ann", :agent, db => save_note(edit db, id, note_for(aged(3, none))))
  expect not is_allowed("ann", :agent, db => db.notes.remove(withdrawn_id))
}

test "a note that's new or changed is unread" {
  expect not is_allowed("uma", :underwriter, db => db.notes.put(1, note_for(aged(3, none))))
  id = each(deleted_id, new_id)  // The second hasn't been given out.
  expect not is_allowed("uma", :underwriter, db => db.notes.put(id, note_for(aged(3, none))))
  expect not is_allowed("uma", :underwriter, db => { db.last_note_id = 2 })
}

test "only a withdrawn note can be deleted" {
  expect is_allowed("uma", :underwriter, db => db.notes.remove(withdrawn_id))
  expect not is_allowed("uma", :underwriter, db => db.notes.remove(1))
}

test "every note's conditions fit the form" {
  expect not is_allowed(
    "uma",
    :underwriter,
    db => save_note(edit db, new_id, note_for(aged(9, none))),
  )
  expect not is_allowed("uma", :underwriter, db => { _ = db.form.remove(0) })
  expect is_allowed("uma", :underwriter, db => { _ = db.form.remove(1) })
}

test "the form is sound, and each question's id has been given out" {
  pets = Question { id: 5, label: "Pets", prompt: "Any pets?", kind: :yes_no }
  expect is_allowed("uma", :underwriter, db => {
    db.form.push(pets)
    db.last_question_id = 5
  })

  expect not is_allowed("uma", :underwriter, db => db.form.push(pets))
  expect not is_allowed("uma", :underwriter, db => db.form.push(copy db.form[2]))
  expect not is_allowed("uma", :underwriter, db => offer_materials(edit db, [10, 20, 30, 30]))
}

test "no two subjects read the same" {
  var note = note_for(aged(3, none))
  note.advice.subject = "Roofs"
  expect is_allowed("uma", :underwriter, db => save_note(edit db, new_id, note))
  note.advice.subject = each("roof", "Roof ", "\u{a0}Roof", "Ro\u{ad}of")
  expect not is_allowed("uma", :underwriter, db => save_note(edit db, new_id, note))
}
