// What an agent does to their quotes, by calling the server.
import calls { Seen }
import server/scenarios { TestClient }
import ../../share/advice { Note }
import ../../share/copies { Outline }
import ../../share/going_back { WayBack }
import ../../share/questions { Answer }
import ../quotes { Customer, Status, Summary }

pub fn start_quote(agent: TestClient, name: Str, answers: [(Int, Answer)] = []) -> Text {
  id = agent.send(Server.quotes.start(Customer { name }))
  for (question_id, answer) in answers {
    agent.send(Server.quotes.set_answer(id, question_id, 0, none, answer))
  }

  id
}

pub fn answer(agent: TestClient, id: Str, question_id: Int, given: Answer?) {
  shown = agent.send(Server.quotes.one(id)).saved.answers.get(question_id)
  agent.send(Server.quotes.set_answer(id, question_id, 0, shown, given))
}

pub fn saved_answer(agent: TestClient, id: Str, question_id: Int) -> Answer? {
  agent.send(Server.quotes.one(id)).saved.answers.get(question_id)
}

pub fn set_customer(agent: TestClient, id: Str, name: Str, address: Str) {
  was = agent.send(Server.quotes.one(id)).customer
  _ = agent.send(Server.quotes.set_customer(id, calls.Edit.of(was, Customer { name, address })))
}

pub fn newest(agent: TestClient) -> Summary { copy agent.send(Server.quotes.list()).quotes[0] }

// ## Referrals

pub fn look(agent: TestClient, id: Str) -> Seen<Outline> {
  Seen.of(agent.send(Server.quotes.copy_to_send(id)).outline())
}

pub fn refer(agent: TestClient, id: Str, message: Str = "") -> Text {
  agent.send(Server.quotes.refer(id, look(agent, id), message))
}

// Checks the agent's only quote, both by itself and in the list.
pub fn expect_status(agent: TestClient, status: Status?, naming: [Str] = []) {
  listed = newest(agent)
  history = agent.send(Server.quotes.history(listed.id))
  changes = history.changes
  var named = changes.questions.map(it => Text(it.question.label)) + titles(changes.notes)
  if changes.name { named.push("name") }
  if changes.address { named.push("address") }
  expect listed.status == status and history.status == status
  expect named.join(", ") == naming.join(", ")
}

pub fn titles(among: [Note]) -> List<Text> { among.map(it => Text(it.advice.title)) }

pub fn look_back(agent: TestClient, id: Str) -> Seen<WayBack> {
  Seen.of(agent.send(Server.quotes.history(id)).way_back)
}

pub fn go_back(agent: TestClient, id: Str) {
  agent.send(Server.quotes.go_back(id, look_back(agent, id)))
}
