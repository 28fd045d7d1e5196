import tasks
import test_tabs { open_tab }
import server/scenarios { TestClient, kill }
import ./account { joined, signed_in }
import ./form { change_kind, number }
import ./main { play }
import ./notes { aged, made_of, post_note, retitle, with_roof_form }

with scenarios

pub fn start_quote(agent: TestClient, name: Str, answers: [(Int, Answer)] = []) -> Text {
  id = agent.send(Server.quotes.start(Customer { name }))
  for (question_id, answer) in answers {
    agent.send(Server.quotes.set_answer(id, question_id, answer))
  }

  id
}

fn newest(agent: TestClient) -> Summary { copy agent.send(Server.quotes.list()).quotes[0] }

test "a new agent has no quotes, and a visitor is asked to sign in" with test_tabs {
  play(() => {
    expect joined("ann").open_tab("/").is_visible("No quotes yet")
    expect open_tab("/", browser: "library").is_visible("Sign in")
  })
}

test "nobody else can see or change a quote, whatever their role" {
  play(() => {
    (uma, ann) = (with_roof_form(), joined("ann"))
    note_id = post_note(uma, "Inspect it", [])
    id = start_quote(ann, "Pat", [(1, :number(20))])
    saved = ann.send(Server.quotes.one(id))
    renaming = Edit.of(saved.customer, Customer { name: "Mine" })
    for other in [joined("bo"), uma, signed_in("admin")] {
      expect other.send(Server.quotes.list()).quotes.is_empty()
      expect other.send(Server.quotes.one(id)) fails e and e.kind is :not_found
      expect other.send(Server.quotes.set_answer(id, 1, none)) fails e and e.kind is :not_found
      expect other.send(Server.quotes.set_read(id, note_id, 1, true)) fails e
        and e.kind is :not_found
      expect other.send(Server.quotes.set_customer(id, renaming)) fails e and e.kind is :not_found
      expect other.send(Server.quotes.delete(id, Seen.of(saved))) fails e and e.kind is :not_found
    }

    expect ann.send(Server.quotes.one(id)) == saved
  })
}

test "an answer that the form doesn't offer is refused, and the old one stays" {
  play(() => {
    (_, ann) = (with_roof_form(), joined("ann"))
    id = start_quote(ann, "Pat", [(1, :number(100))])
    for answer in [Answer.number(101), Answer.number(-1), Answer.choice(1)] {
      expect ann.send(Server.quotes.set_answer(id, 1, answer)) fails e
        and e.message.contains("“Roof age”")
    }

    expect ann.send(Server.quotes.set_answer(id, 9, Answer.choice(1))) fails e
      and e.message.contains("removed")
    expect ann.send(Server.quotes.one(id)).answers.values() == [:number(100)]
  })
}

test "an answer that the form stops offering is unanswered, and rules nothing out" {
  play(() => {
    (uma, ann) = (with_roof_form(), joined("ann"))
    _ = post_note(uma, "New roof discount", [aged(none, high: 5)])
    _ = start_quote(ann, "Pat", [(1, :number(90))])
    expect newest(ann) is Summary { answered: 1, undecided: 0, .. }
    change_kind(uma, 1, number(0, 80))
    expect newest(ann) is Summary { answered: 0, undecided: 1, ask_next: "Roof age", .. }
  })
}

test "a note that has changed is unread again, and can't be ticked off from an old screen" {
  play(() => {
    (uma, ann) = (with_roof_form(), joined("ann"))
    note_id = post_note(uma, "Inspect it", [made_of([1])])
    id = start_quote(ann, "Pat", [(2, :choice(1))])
    ann.send(Server.quotes.set_read(id, note_id, 1, true))
    retitle(uma, note_id, "Inspect it")
    expect newest(ann).unread == 0
    retitle(uma, note_id, "Replace it")
    expect newest(ann).unread == 1
    expect ann.send(Server.quotes.set_read(id, note_id, 1, true)) fails e
      and e.message.contains("just changed")
    ann.send(Server.quotes.set_read(id, note_id, 2, true))
    expect newest(ann).unread == 0
  })
}

test "a quote isn't deleted if it has been worked on since it was seen" {
  play(() => {
    (_, ann) = (with_roof_form(), joined("ann"))
    id = start_quote(ann, "Pat")
    seen = Seen.of(ann.send(Server.quotes.one(id)))
    ann.send(Server.quotes.set_answer(id, 1, Answer.number(7)))
    expect ann.send(Server.quotes.delete(id, seen)) fails e and e.code == "changed_elsewhere"
    ann.send(Server.quotes.delete(id, Seen.of(ann.send(Server.quotes.one(id)))))
    expect ann.send(Server.quotes.set_answer(id, 1, none)) fails e and e.kind is :not_found
  })
}

test "answers from two devices at once are both kept, through a restart" {
  play(() => {
    simulate(only: [], () => {
      (_, ann) = (with_roof_form(), joined("ann"))
      id = start_quote(ann, "Pat")
      given = [Answer.number(20), Answer.choice(3)]
      _ = tasks.map_index(2, i => ann.post_call(Server.quotes.set_answer(id, i + 1, given[i])))
      kill()
      scenarios.start([])
      answers = ann.send(Server.quotes.one(id)).answers
      expect answers.get(1) == given[0] and answers.get(2) == given[1]
    })
  })
}

test "a quote is started once, even if the server crashes or its disk fails" {
  play(() => {
    ann = joined("ann")
    same_call = ann.with_header("idempotency-key", "first-quote")
    starting = Server.quotes.start(Customer { name: "Pat" })
    _ = simulate(() => same_call.post_call(starting))
    _ = same_call.send(starting)
    expect ann.send(Server.quotes.list()).quotes.size == 1
  })
}
