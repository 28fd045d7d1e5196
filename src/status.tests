// Where a referred quote stands as it, the form and the notes change. Those are sample.stet's.
import calls
import server/scenarios
import ../share/questions { Answer, no, yes }
import ./main { play }
import ./questionnaire { Pick }
import ./quotes { Status, Summary }
import ./referrals { Ruling }
import ./support/accounts { joined }
import ./support/agents { answer, expect_status, newest, refer, set_customer }
import ./support/homeowners {
  authority, cost, fence, id_of, metal, pool, roof, roof_age, start_pat, unfenced, with_sample,
  wood_shake,
}
import ./support/underwriters { approve, change, change_kind, customers, edit_note, question }

with scenarios

test "an approval outlasts a restart, and changes no answer, advice or tick" {
  play(() => {
    (uma, ann) = (with_sample(), joined("ann"))
    id = start_pat(ann)
    expect_status(ann, Status.not_referred)
    expect newest(ann).undecided == 1 and newest(ann).undecided_level == :decline
    sent = refer(ann, id)
    expect_status(ann, Status.waiting)
    waiting = newest(ann)
    approve(uma, sent)
    scenarios.kill()
    scenarios.start([])
    expect_status(ann, Status.approved)
    expect newest(ann) == Summary { ..waiting, status: Status.approved }
    expect waiting is Summary { unread: 3, ask_next: "Fenced yard", .. }
  })
}

test "a quote is Not referred just while a Refer note stands, even beside a Decline" {
  play(() => {
    (_, ann) = (with_sample(), joined("ann"))
    id = start_pat(ann)
    answer(ann, id, fence, Answer.choice(no))
    expect_status(ann, Status.not_referred)
    answer(ann, id, roof, none)
    expect_status(ann, none)
  })
}

test "an approval follows the quote's answers, and the underwriters see none of that" {
  play(() => {
    (uma, ann) = (with_sample(), joined("ann"))
    id = start_pat(ann)
    sent = refer(ann, id)
    approve(uma, sent)
    approved = uma.send(Server.referrals.one(sent))
    steps: List<(Int, Answer?, Text)> = [
      (fence, some(:choice(yes)), ""),
      (fence, some(:choice(no)), unfenced),
      (fence, none, ""),
      (roof_age, some(:number(11)), "Roof age"),
      (roof_age, none, "Roof age"),
      (roof_age, some(:number(10)), ""),
    ]

    for (question_id, given, reason) in steps {
      answer(ann, id, question_id, given)
      status: Status = if reason == "" { :approved } else { :out_of_date }
      expect_status(ann, status, naming: [reason])
      expect uma.send(Server.referrals.one(sent)) == approved
    }

    set_customer(ann, id, "Pat Jones", "14 Elm St")
    expect_status(ann, Status.out_of_date, naming: ["address"])
    set_customer(ann, id, "Sam Jones", "12 Elm St")
    expect_status(ann, Status.out_of_date, naming: ["name"])
    expect uma.send(Server.referrals.one(sent)) == approved
      and customers(uma, true) == ["Pat Jones"]
  })
}

test "an approval follows the form and the notes, and its copy keeps their first wording" {
  play(() => {
    (uma, ann) = (with_sample(), joined("ann"))
    id = start_pat(ann)
    first = ann.send(Server.quotes.copy_to_send(id))
    sent = refer(ann, id)
    approve(uma, sent)
    change(uma, pool, Pick.same_meaning, it => { it.prompt = "Does it have a pool?" })
    change_kind(uma, roof, :choice(question(uma, roof).kind.choices().reversed()))
    edit_note(uma, id_of(wood_shake), it => { it.body = "Send photos too." })
    expect_status(ann, Status.approved)
    edit_note(uma, id_of(wood_shake), it => { it.level = :decline })
    expect_status(ann, Status.out_of_date, naming: [wood_shake])
    edit_note(uma, id_of(wood_shake), it => { it.level = :refer })
    expect_status(ann, Status.approved)

    change(uma, pool, Pick.new_meaning, it => { it.prompt = "A pool or a hot tub?" })
    expect_status(ann, Status.out_of_date, naming: ["Pool"])
    ann.send(Server.quotes.set_answer(id, pool, 1, none, Answer.choice(yes)))
    expect_status(ann, Status.out_of_date, naming: ["Pool"])
    expect ann.send(Server.quotes.sent_copy(sent)) == first
    expect uma.send(Server.referrals.one(sent)).sent == first
  })
}

test "a change made while it waited spoils an approval, until a new referral is approved" {
  play(() => {
    (uma, ann) = (with_sample(), joined("ann"))
    id = start_pat(ann)
    first = refer(ann, id)
    answer(ann, id, cost, Answer.number(2_000_000))
    expect_status(ann, Status.waiting)
    expect uma.send(Server.referrals.one(first)).sent.answers.get(cost) == :number(400_000)
    approve(uma, first)
    expect_status(ann, Status.out_of_date, naming: ["Rebuild cost", authority])

    second = refer(ann, id)
    standing = uma.send(Server.referrals.one(second)).sent.standing
    expect standing.count(it => it.advice.level is :refer) == 2
    approve(uma, second)
    expect_status(ann, Status.approved)
    expect ann.send(Server.quotes.history(id)).entries.map(it => copy it.id) == [first, second]

    // Only the latest approval counts, though the first would fit again.
    answer(ann, id, cost, Answer.number(400_000))
    expect_status(ann, Status.out_of_date, naming: ["Rebuild cost"])
  })
}

test "no other decision goes out of date, and each is back once a newer referral is withdrawn" {
  play(() => {
    (uma, ann) = (with_sample(), joined("ann"))
    id = start_pat(ann)
    (ruling, status) =
      each((Ruling.decline, Status.declined), (Ruling.ask_for_more, Status.more_needed))
    uma.send(Server.referrals.decide(refer(ann, id), ruling, "Untreated"))
    answer(ann, id, roof, Answer.choice(metal))
    expect_status(ann, status)
    second = refer(ann, id)
    expect_status(ann, Status.waiting)
    ann.send(Server.quotes.withdraw(id, second))
    expect_status(ann, status)
    expect customers(uma, false) == [] and customers(uma, true) == ["Pat Jones"]
  })
}
