// An agent goes back to the approved answers. The form and the notes are sample.stet's.
import calls
import tasks
import server/scenarios { wait }
import ../share/questions { Answer, no, yes }
import ./main { play }
import ./questionnaire { Pick }
import ./quotes { Status }
import ./referrals { Ruling }
import ./support/accounts { joined, signed_in }
import ./support/agents {
  answer, expect_status, go_back, look_back, newest, refer, saved_answer, set_customer,
}
import ./support/homeowners {
  cost, discount, fence, id_of, metal, pool, roof, roof_age, shake, start_pat, with_pat_approved,
  with_sample,
}
import ./support/underwriters { approve, change, change_kind, number }

with scenarios

test "going back counts as work, outlasts a restart, and changes no other quote or referral" {
  play(() => {
    (uma, ann, id) = with_pat_approved()
    (approved, history) = (ann.send(Server.quotes.one(id)), ann.send(Server.quotes.history(id)))
    underwriters_view = uma.send(Server.referrals.one(history.entries[0].id))
    other = start_pat(ann)
    approve(uma, refer(ann, other))
    for it in [id, other] {
      answer(ann, it, roof_age, Answer.number(20))
      answer(ann, it, cost, Answer.number(2_000_000))
      set_customer(ann, it, "Sam", "")
    }

    before = ann.send(Server.quotes.list()).quotes
    wait(5m)
    go_back(ann, id)
    scenarios.kill()
    scenarios.start([])
    expect ann.send(Server.quotes.one(id)) == approved
    expect ann.send(Server.quotes.history(id)) == history and history.status == :approved
    expect uma.send(Server.referrals.one(history.entries[0].id)) == underwriters_view
    for now in ann.send(Server.quotes.list()).quotes {
      if now.id == id {
        expect before.all(was => now.updated_at - was.updated_at >= 5m)
      } else {
        expect before.has(now)
      }
    }
  })
}

test "only an approval of the latest referral can be gone back to" {
  play(() => {
    (uma, ann, id) = with_pat_approved()
    expect go_back(ann, id) fails e and e.kind is :invalid
    answer(ann, id, cost, Answer.number(3_000_000))
    seen_earlier = look_back(ann, id)
    answer(ann, id, cost, Answer.number(2_000_000))
    second = refer(ann, id)
    answer(ann, id, cost, Answer.number(3_000_000))
    ruling: Ruling? =
      each(none, some(Ruling.decline), some(Ruling.ask_for_more), some(Ruling.approve))
    if ruling is some(it) {
      uma.send(Server.referrals.decide(second, it, "As discussed"))
    }

    expect ann.send(Server.quotes.go_back(id, seen_earlier)) fails _
    if ruling == :approve {
      go_back(ann, id)
      expect saved_answer(ann, id, cost) == :number(2_000_000)
      expect_status(ann, Status.approved)
    } else {
      expect look_back(ann, id).value.is_empty()
      expect go_back(ann, id) fails e and e.kind is :invalid
      expect saved_answer(ann, id, cost) == :number(3_000_000)
    }
  })
}

test "a quote that was never referred has nothing to go back to" {
  play(() => {
    (_, ann) = (with_sample(), joined("ann"))
    expect go_back(ann, start_pat(ann)) fails e and e.kind is :invalid
  })
}

test "going back is refused, and changes nothing, if any part of the list has changed" {
  play(() => {
    (uma, ann, id) = with_pat_approved()
    answer(ann, id, roof_age, Answer.number(11))
    answer(ann, id, pool, Answer.choice(no))
    for step in 0..8 {
      seen = look_back(ann, id)
      match step {
        0 => answer(ann, id, roof_age, Answer.number(12))
        1 => answer(ann, id, roof, none)
        2 => answer(ann, id, roof, Answer.choice(shake))
        3 => set_customer(ann, id, "Sam", "12 Elm St")
        4 => set_customer(ann, id, "Sam", "14 Elm St")
        5 => change(uma, pool, Pick.same_meaning, it => { it.label = "Swimming pool" })
        6 => change(uma, pool, Pick.new_meaning, it => { it.prompt = "A hot tub?" })
        else => change_kind(uma, roof_age, number(11, 150))
      }

      before = ann.send(Server.quotes.one(id))
      expect ann.send(Server.quotes.go_back(id, seen)) fails e and e.code == "changed_elsewhere"
      expect ann.send(Server.quotes.one(id)) == before
    }

    // These leave the list alone.
    last_seen = look_back(ann, id)
    answer(ann, id, fence, Answer.choice(yes))
    ann.send(Server.quotes.set_read(id, id_of(discount), 1, true))
    change(uma, cost, Pick.same_meaning, it => { it.prompt = "And to rebuild?" })
    ann.send(Server.quotes.go_back(id, last_seen))
    expect_status(ann, Status.out_of_date, naming: ["Roof age", "Swimming pool"])
    expect saved_answer(ann, id, roof_age) == :number(12)
    expect saved_answer(ann, id, fence) == :choice(yes)
  })
}

test "an answer that was approved under a later meaning counts once it's put back" {
  play(() => {
    (uma, ann, id) = with_pat_approved()
    change(uma, pool, Pick.new_meaning, it => { it.prompt = "A hot tub?" })
    ann.send(Server.quotes.set_answer(id, pool, 1, none, Answer.choice(no)))
    approve(uma, refer(ann, id))
    ann.send(Server.quotes.set_answer(id, pool, 1, Answer.choice(no), none))
    go_back(ann, id)
    expect_status(ann, Status.approved)
    expect newest(ann).answered == 7
  })
}

test "to anyone else, going back is as if the quote didn't exist" {
  play(() => {
    (uma, ann, id) = with_pat_approved()
    answer(ann, id, roof_age, Answer.number(11))
    for other in [joined("bo"), uma, signed_in("admin")] {
      replies = [id, "none"]
        .map(it => other.post_call(Server.quotes.go_back(it, look_back(ann, id))))
        .map(it => (it.status(), it.body))
      expect replies[0] == replies[1] and replies[0].0 == 404
    }

    expect saved_answer(ann, id, roof_age) == :number(11)
  })
}

test "of two devices that go back while a third answers, at most one does, and no answer is lost" {
  play(() => {
    (_, ann, id) = with_pat_approved()
    answer(ann, id, roof_age, Answer.number(11))
    going = Server.quotes.go_back(id, look_back(ann, id))
    answering = Server.quotes.set_answer(id, roof, 0, Answer.choice(shake), Answer.choice(metal))
    simulate(only: [], () => {
      saved = tasks.map_index(3, at => {
        (if at == 1 { ann.post_call(answering) } else { ann.post_call(going) }).status() < 300
      })

      expect saved[1] and not (saved[0] and saved[2])
      expect saved_answer(ann, id, roof) == :choice(metal)
      expect saved_answer(ann, id, roof_age) == :number(if saved[0] or saved[2] { 10 } else { 11 })
    })
  })
}
