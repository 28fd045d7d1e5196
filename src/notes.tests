import tasks
import server/scenarios { TestClient, anonymous }
import ../share/conditions { Condition }
import ./main { play }
import ./questionnaire { Pick }
import ./quotes
import ./support/accounts { joined, signed_in }
import ./support/agents { start_quote }
import ./support/roof_form { aged, made_of, with_roof_form }
import ./support/underwriters { change_kind, number, one_of, post_note, question }

with scenarios

fn notes_for(client: TestClient) -> List<Note> { client.send(Server.notes.guidebook()).notes }

test "only an underwriter can post, edit, withdraw or delete a note" {
  play(() => {
    id = post_note(with_roof_form(), "Inspect it", [aged(20)])
    ann = joined("ann")
    saved = copy notes_for(ann)[0]
    change = Edit.of(saved.advice, Advice { ..saved.advice, title: "Anything goes" })
    for (client, refusal) in [
      (copy ann, calls.CallErrorKind.forbidden),
      (anonymous(), calls.CallErrorKind.signed_out),
    ] {
      expect post_note(client, "Anything goes", []) fails e and e.kind == refusal
      expect client.send(Server.notes.update(id, change)) fails e and e.kind == refusal
      expect client.send(Server.notes.set_withdrawn(id, Seen.of(1), true)) fails e
        and e.kind == refusal
      expect client.send(Server.notes.delete(id, Seen.of(1))) fails e and e.kind == refusal
    }

    expect notes_for(ann) == [saved]
    expect notes_for(anonymous()) fails e and e.kind is :signed_out
  })
}

test "a condition that doesn't fit the form is refused, with the reason" {
  play(() => {
    uma = with_roof_form()
    expect post_note(uma, "No", [aged(30, 20)]) fails e
      and e.message.contains("No answer to “Roof age”")
    expect post_note(uma, "No", [made_of([1, 2, 3])]) fails e
      and e.message.contains("Every answer to “Material”")
    expect post_note(uma, "No", [made_of([4])]) fails e and e.message.contains("doesn't offer")
    expect post_note(uma, "No", [aged(1), aged(2)]) fails e
      and e.message.contains("only one condition")
    expect post_note(uma, "No", [Condition { ..aged(1), question: 9 }]) fails e
      and e.message.contains("has been removed")
    expect notes_for(uma).is_empty()
  })
}

test "a note can't be made huge by listing one choice over and over" {
  play(() => {
    uma = with_roof_form()
    expect post_note(uma, "No", [made_of(List.filled(10_000, 1))]) fails e
      and e.message.contains("lists too many choices")
  })
}

test "a subject takes the spelling that other notes have" {
  play(() => {
    uma = with_roof_form()
    for subject in ["Old roofs", " old  ROOFS", "Old\u{a0}roofs"] {
      _ = post_note(uma, "Inspect it", [], subject: subject)
    }

    expect notes_for(uma).map(it => it.advice.subject) == ["Old roofs", "Old roofs", "Old roofs"]
  })
}

test "a narrower note overrides, even if its subject was pasted from a memo" {
  play(() => {
    uma = with_roof_form()
    pasted = each("Owner’s roof", "Owner's roof\u{200b}", "Own\u{ad}er's roof")
    _ = post_note(uma, "Inspect it", [aged(20)], subject: "Owner's roof")
    _ = post_note(uma, "Replace it", [aged(40)], subject: pasted)
    _ = start_quote(uma, "Pat", [(1, :number(50))])
    expect uma.send(Server.quotes.list()).quotes[0].unread == 1
  })
}

test "a withdrawn note keeps its subject's spelling in use, and a subject's only note can change it" {
  play(() => {
    uma = with_roof_form()
    id = post_note(uma, "Inspect it", [], subject: "old roofs")
    was = uma.send(Server.notes.one(id)).note.advice
    _ = uma.send(Server.notes.update(id, Edit.of(was, Advice { ..was, subject: "Old roofs" })))
    uma.send(Server.notes.set_withdrawn(id, Seen.of(2), true))
    _ = post_note(uma, "Refer it", [], subject: "OLD ROOFS")
    expect notes_for(uma).map(it => it.advice.subject) == ["Old roofs"]
  })
}

test "a withdrawn note is hidden from agents until it's reinstated, and only then can be deleted" {
  play(() => {
    (uma, ann) = (with_roof_form(), joined("ann"))
    id = post_note(uma, "Inspect it", [aged(20)])
    expect uma.send(Server.notes.delete(id, Seen.of(1))) fails e and e.message.contains("Withdraw")
    uma.send(Server.notes.set_withdrawn(id, Seen.of(1), true))
    expect notes_for(ann).is_empty() and ann.send(Server.notes.library()).entries.is_empty()
    expect uma.send(Server.notes.library()).entries[0].is_withdrawn

    uma.send(Server.notes.set_withdrawn(id, Seen.of(2), false))
    expect notes_for(ann).size == 1
    expect uma.send(Server.notes.set_withdrawn(id, Seen.of(1), true)) fails e
      and e.code == "changed_elsewhere"
    uma.send(Server.notes.set_withdrawn(id, Seen.of(3), true))
    uma.send(Server.notes.delete(id, Seen.of(4)))
    expect post_note(uma, "Another", []) != id
  })
}

test "the form can't change in a way that would break a note" {
  play(() => {
    uma = with_roof_form()
    _ = post_note(uma, "Slate", [aged(20), made_of([3])])
    _ = post_note(uma, "Not metal", [made_of([1, 3])])
    expect uma.send(Server.questionnaire.remove(Seen.of(question(uma, 1)))) fails e
      and e.message.contains("“Slate”")
    expect change_kind(uma, 1, number(0, 19)) fails e and e.message.contains("“Slate”")
    expect change_kind(uma, 1, number(20, 100)) fails e and e.message.contains("“Slate”")
    expect change_kind(uma, 2, one_of(["Shingle", "Metal"])) fails e
      and e.message.contains("“Slate” and 1 other note")
    change_kind(uma, 2, one_of(["Asphalt", "Metal", "Slate", "Thatch"]), pick: Pick.same_meaning)
  })
}

test "of a note and the removal of its question, sent at once, just one is saved" {
  play(() => {
    simulate(only: [], () => {
      (uma, lead) = (with_roof_form(), signed_in("admin"))
      removing = Server.questionnaire.remove(Seen.of(question(uma, 1)))
      posting = Server.notes.post(Advice { subject: "Roof", title: "Old", conditions: [aged(20)] })
      replies = tasks.map_index(2, i => if i == 0 {
        uma.post_call(posting)
      } else {
        lead.post_call(removing)
      })

      expect replies.count(reply => reply.status() == 200) == 1
      book = uma.send(Server.notes.guidebook())
      expect book.form.size == book.notes.size + 1
    })
  })
}
