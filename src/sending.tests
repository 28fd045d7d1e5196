// An agent refers a quote. The form and the notes are sample.stet's.
import calls { Seen }
import tasks
import server/scenarios
import ../share/questions { Answer }
import ./account
import ./main { play }
import ./notes
import ./questionnaire { Pick }
import ./quotes
import ./support/accounts { joined, signed_in }
import ./support/agents { answer, look, refer, set_customer, start_quote, titles }
import ./support/homeowners {
  clients, discount, fence, id_of, inspection, liability, pool, roof_age, start_pat, unfenced,
  with_sample, wood_shake,
}
import ./support/underwriters { change, retitle }

with scenarios

test "the copy has the answers and the advice, and a second referral is refused" {
  play(() => {
    (_, ann) = (with_sample(), joined("ann"))
    id = start_pat(ann)
    shown = ann.send(Server.quotes.copy_to_send(id))
    sent = ann.send(Server.quotes.sent_copy(refer(ann, id)))
    expect sent == shown and sent.answers.size == 7 and sent.form.size == 9
    expect [sent.sender, sent.customer_name, sent.address] == ["ann", "Pat Jones", "12 Elm St"]
    expect titles(sent.standing) == [wood_shake, liability, discount]
    expect titles(sent.undecided) == [unfenced]
    expect refer(ann, id) fails e and e.message == "This quote already has a referral waiting."
  })
}

test "a saved answer that no longer counts isn't sent" {
  play(() => {
    (uma, ann) = (with_sample(), joined("ann"))
    id = start_pat(ann)
    change(uma, pool, Pick.new_meaning, it => { it.prompt = "A hot tub?" })
    expect not ann.send(Server.quotes.sent_copy(refer(ann, id))).answers.has(pool)
  })
}

test "sending is refused if any part of the copy has changed since it was seen" {
  play(() => {
    (uma, ann) = (with_sample(), joined("ann"))
    id = start_pat(ann)
    for step in 0..9 {
      seen = look(ann, id)
      match step {
        0 => {
          _ = ann.send(Server.account.rename(calls.Edit.of("ann", "Ann Lee")))
        }
        1 => set_customer(ann, id, "Pat Li", "12 Elm St")
        2 => set_customer(ann, id, "Pat Li", "14 Elm St")
        3 => answer(ann, id, roof_age, Answer.number(11))
        4 => answer(ann, id, clients, Answer.number(0))
        5 => change(uma, fence, Pick.same_meaning, it => { it.prompt = "Is it fenced?" })
        6 => retitle(uma, id_of(wood_shake), "Refer wood shakes")
        7 => retitle(uma, id_of(unfenced), "No unfenced pools")
        else => uma.send(Server.notes.set_withdrawn(id_of(liability), Seen.of(1), true))
      }

      expect ann.send(Server.quotes.refer(id, seen, "")) fails e and e.code == "changed_elsewhere"
    }

    // A tick and a note that's ruled out aren't in the copy.
    last_seen = look(ann, id)
    ann.send(Server.quotes.set_read(id, id_of(discount), 1, true))
    retitle(uma, id_of(inspection), "Inspect it")
    _ = ann.send(Server.quotes.refer(id, last_seen, ""))
  })
}

test "withdrawing a referral or deleting its quote erases it" {
  play(() => {
    ann = joined("ann")
    (id, other) = (start_quote(ann, "Pat"), start_quote(ann, "Sam"))
    (first, kept) = (refer(ann, id), refer(ann, other))
    ann.send(Server.quotes.withdraw(id, first))
    second = refer(ann, id)
    for wrong in [first, kept] {
      expect ann.send(Server.quotes.withdraw(id, wrong)) fails e and e.kind is :not_found
    }

    ann.send(Server.quotes.delete(id, Seen.of(ann.send(Server.quotes.one(id)))))
    for erased in [first, second] {
      expect ann.send(Server.quotes.sent_copy(erased)) fails e and e.kind is :not_found
    }

    expect ann.send(Server.quotes.sent_copy(kept)).customer_name == "Sam"
  })
}

test "to anyone else, reading or withdrawing a referral is as if it didn't exist" {
  play(() => {
    (uma, ann) = (with_sample(), joined("ann"))
    id = start_pat(ann)
    sent = refer(ann, id)
    for other in [joined("bo"), uma, signed_in("admin")] {
      own = start_quote(other, "Sam")
      replies = [(id, sent), ("none", "none")].map(
        ((quote_id, referral_id)) => [
          other.post_call(Server.quotes.sent_copy(referral_id)),
          other.post_call(Server.quotes.withdraw(quote_id, referral_id)),
          other.post_call(Server.quotes.withdraw(own, referral_id)),
          other.post_call(Server.quotes.one(quote_id)),
          other.post_call(Server.quotes.copy_to_send(quote_id)),
          other.post_call(Server.quotes.refer(quote_id, look(ann, id), "")),
        ].map(it => (it.status(), it.body))
      )

      expect replies[0] == replies[1] and replies[0].all(it => it.0 == 404)
    }

    ann.send(Server.quotes.withdraw(id, sent))
  })
}

test "of two devices that refer a quote at once, just one does" {
  play(() => {
    ann = joined("ann")
    id = start_quote(ann, "Pat")
    sending = Server.quotes.refer(id, look(ann, id), "")
    simulate(only: [], () => {
      expect tasks.map_index(2, _ => ann.post_call(sending)).count(it => it.status() == 200) == 1
    })
  })
}
