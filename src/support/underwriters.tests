// What an underwriter does to the form, the notes and the referrals, by calling the server.
import calls { Edit }
import extra/data_table { Query }
import server/scenarios { TestClient }
import ../../share/advice { Advice }
import ../../share/conditions { Condition }
import ../../share/questions
import ../../share/questions { Choice, Kind, Label, Question, Scale, Unit }
import ../notes
import ../questionnaire { Pick, QuestionFields }
import ../referrals

// ## The form

pub fn asking(label: Label, kind: Kind = :yes_no) -> QuestionFields {
  QuestionFields { label, prompt: "{label}?", kind }
}

pub fn number(least: Int, most: Int, unit: Unit = :years) -> Kind {
  :number(Scale { unit, least, most })
}

// The choices' ids count from 1.
pub fn one_of(labels: [Str]) -> Kind {
  :choice(List.filled_by(labels.size, i => Choice { id: i + 1, label: labels[i] }))
}

// Adds a question with so many choices that they go in a menu, and returns its id.
pub fn add_region(underwriter: TestClient) -> Int {
  regions = one_of(["A", "B", "C", "D", "E", "F", "G"])
  underwriter.send(Server.questionnaire.add(asking("Region", regions)))
}

pub fn question(client: TestClient, id: Int) -> Question {
  copy (questions.find(client.send(Server.notes.guidebook()).form, id)
    else panic("it isn't on the form"))
}

pub fn change(client: TestClient, id: Int, pick: Pick?, make_edit: fn(edit QuestionFields)) {
  was = QuestionFields(question(client, id))
  var now = copy was
  make_edit(edit now)
  _ = client.send(Server.questionnaire.update(id, Edit.of(was, now), pick))
}

pub fn change_kind(client: TestClient, id: Int, kind: Kind, pick: Pick? = none) {
  change(client, id, pick, it => { it.kind = kind })
}

// ## The notes

pub fn post_note(client: TestClient, title: Str, asks: [Condition], subject: Str = "Roof") -> Int {
  client.send(Server.notes.post(Advice { subject, title, conditions: asks }))
}

pub fn edit_note(underwriter: TestClient, id: Int, make_edit: fn(edit Advice)) {
  was = underwriter.send(Server.notes.one(id)).note.advice
  var now = copy was
  make_edit(edit now)
  _ = underwriter.send(Server.notes.update(id, Edit.of(was, now)))
}

pub fn retitle(underwriter: TestClient, id: Int, title: Str) {
  edit_note(underwriter, id, it => { it.title = title })
}

// ## Referrals

pub fn approve(underwriter: TestClient, id: Str) {
  underwriter.send(Server.referrals.decide(id, :approve, ""))
}

pub fn customers(underwriter: TestClient, is_decided: Bool, search: Str = "") -> List<Text> {
  underwriter.send(Server.referrals.list(is_decided, Query { search })).rows
    .map(it => copy it.customer)
}
