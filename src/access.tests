import calls { Seen }
import server/access_test { Customer }
import server/scenarios { anonymous }
import server/two_worlds
import ../share/questions { Answer }
import ./main { play }
import ./notes
import ./people
import ./questionnaire { Pick }
import ./quotes
import ./referrals { Ruling }
import ./sample
import ./support/accounts { invited, joined, signed_in }
import ./support/agents { answer, go_back, look, look_back, refer, set_customer, start_quote }
import ./support/roof_form { aged, made_of, with_roof_form }
import ./support/underwriters {
  approve, asking, change, change_kind, number, one_of, post_note, question, retitle,
}

// This fails if a user can see or change what's another's, or use what's only for underwriters. It
// finds each export by itself, so whatever is meant to be shared has to be listed here.
test "each route keeps users apart" with scenarios {
  set_time_limit(5m)
  access_test.run(play_with_advice, set_up_users, [
    :shared("/_calls/account/join"),
    :shared("/_calls/reset/*"),
    :shared("/_calls/notes/guidebook /_calls/notes/library"),
    // Every agent's quotes refer to the same questions and notes.
    :shared_input("/_calls/quotes/set_answer", "question_id"),
    :shared_input("/_calls/quotes/set_read", "note_id"),
  ])
}

// The test above lets a `:shared` route send anything. This one plays a scene twice, changing only
// a secret, and fails if any route then sends an outsider something different.
test "only underwriters can tell what an agent's email address is" with scenarios {
  set_time_limit(5m)
  two_worlds.run(play, worlds => {
    (admin, (bo, _)) = (signed_in("admin"), invited("bo"))
    _ = worlds.secretly_either(
      owner: admin,
      outsiders: [bo, anonymous()],
      () => admin.post_call(Server.people.invite("Ann", "ann@example.com", :agent)),
      () => admin.post_call(Server.people.invite("Ann", "amy@example.com", :agent)),
    )

    for outsider in [bo, anonymous()] { _ = outsider.post_call(Server.sample.load()) }
  })
}

test "nobody else can tell that an agent has a quote, or what's in it" with scenarios {
  set_time_limit(5m)
  two_worlds.run(play, worlds => {
    (uma, ann, bo) = (with_roof_form(), joined("ann"), joined("bo"))
    note_id = post_note(uma, "Inspect it", [aged(20)])
    _ = worlds.secretly(owner: ann, outsiders: [bo, uma, signed_in("admin"), anonymous()], () => {
      id = start_quote(ann, "Pat", [(1, :number(90))])
      ann.post_call(Server.quotes.set_answer(id, 2, 0, none, Answer.choice(3)))
    })

    // Ann's quote holds these answers, which mustn't change what the others may do.
    change_kind(uma, 1, number(0, 80))
    change(uma, 2, Pick.same_meaning, it => { it.prompt = "What is it made of?" })
    change(uma, 1, Pick.new_meaning, it => { it.prompt = "How old is the oldest roof?" })
    uma.send(Server.questionnaire.remove(Seen.of(question(uma, 2))))
    refer_their_own([copy bo, copy uma], approver: signed_in("admin"))
    refer_their_own([signed_in("admin")], approver: uma)

    // The sample can only be loaded once the form is empty.
    uma.send(Server.notes.set_withdrawn(note_id, Seen.of(2), true))
    uma.send(Server.notes.delete(note_id, Seen.of(3)))
    uma.send(Server.questionnaire.remove(Seen.of(question(uma, 1))))
    uma.send(Server.sample.load())
    for outsider in [bo, signed_in("admin"), anonymous()] {
      _ = outsider.post_call(Server.sample.load())
    }
  })
}

// two_worlds can't make up a copy to send or a list to confirm, so each outsider has to show it
// one.
fn refer_their_own(outsiders: [scenarios.TestClient], approver: scenarios.TestClient) {
  for outsider in outsiders {
    own = start_quote(outsider, "Pat")
    sending = Server.quotes.refer(own, look(outsider, own), "")
    _ = anonymous().post_call(sending)
    approve(approver, outsider.send(sending))
    set_customer(outsider, own, "Sam", "")
    going_back = Server.quotes.go_back(own, look_back(outsider, own))
    _ = anonymous().post_call(going_back)
    outsider.send(going_back)
    _ = refer(outsider, own)  // so that there's one to withdraw
  }
}

test "another agent can't tell that a quote was referred and approved" with scenarios {
  set_time_limit(5m)
  two_worlds.run(play, worlds => {
    (uma, ann, bo) = (with_roof_form(), joined("ann"), joined("bo"))
    id = start_quote(ann, "Pat", [(1, :number(90))])
    _ = worlds.secretly(owner: ann, outsiders: [bo], () => {
      approve(uma, refer(ann, id))
      ann.post_call(Server.quotes.refer(id, look(ann, id), "Once more"))
    })

    refer_their_own([copy bo], approver: uma)
    _ = bo.post_call(Server.sample.load())
  })
}

test "an underwriter can't tell a withdrawal from a quote that was changed and deleted"
    with scenarios {
  set_time_limit(5m)
  two_worlds.run(play, worlds => {
    (uma, ann) = (with_roof_form(), joined("ann"))
    note_id = post_note(uma, "Inspect it", [aged(20)])
    (kept, id) = (start_quote(ann, "Sam", [(1, :number(5))]), start_quote(ann, "Pat"))
    for it in [kept, id] { approve(uma, refer(ann, it)) }
    waiting = refer(ann, id)
    _ = worlds.secretly_either(
      owner: ann,
      outsiders: [uma],
      () => {
        answer(ann, kept, 1, Answer.number(50))
        set_customer(ann, kept, "Lee", "14 Elm St")
        ann.post_call(Server.quotes.delete(id, Seen.of(ann.send(Server.quotes.one(id)))))
      },
      () => ann.post_call(Server.quotes.withdraw(id, waiting)),
    )

    refer_their_own([copy uma], approver: signed_in("admin"))
    uma.send(Server.notes.set_withdrawn(note_id, Seen.of(1), true))
    uma.send(Server.notes.delete(note_id, Seen.of(2)))
    for it in [1, 2] {
      uma.send(Server.questionnaire.remove(Seen.of(question(uma, it))))
    }

    uma.send(Server.sample.load())
  })
}

test "nobody else can tell that an agent went back to the approved answers" with scenarios {
  set_time_limit(5m)
  two_worlds.run(play, worlds => {
    (uma, ann, bo) = (with_roof_form(), joined("ann"), joined("bo"))
    id = start_quote(ann, "Pat", [(1, :number(90))])
    approve(uma, refer(ann, id))
    answer(ann, id, 1, none)
    going_back = Server.quotes.go_back(id, look_back(ann, id))
    _ = worlds.secretly(owner: ann, outsiders: [bo, uma], () => ann.post_call(going_back))

    for outsider in [bo, uma] { _ = outsider.post_call(going_back) }
    refer_their_own([copy bo, copy uma], approver: signed_in("admin"))
    for it in [1, 2] {
      uma.send(Server.questionnaire.remove(Seen.of(question(uma, it))))
    }

    uma.send(Server.sample.load())
    _ = bo.post_call(Server.sample.load())
  })
}

// List what a lower role may use after `except`, so that a route that's added later is refused too.
const only_for_leads = """
  /_calls/people/* except /_calls/people/list /_calls/people/invite /_calls/people/withdraw
  /_calls/people/set_disabled
  """

// This is called for each of two users, on one server. If the test can't make an export work, it
// prints a line to add here, and a release waits for that.
fn set_up_users(name: Str) -> Customer {
  (user, signed_out, admin) = (joined(name), joined("old-{name}"), signed_in("admin"))
  expect signed_out.post("/_calls/sign_out", "").status() == 204
  ((clerk, _), (leaver, leaver_id)) =
    (invited("clerk-{name}", :underwriter), invited("left-{name}", :underwriter))

  // These show the test how to change the advice, and leave it as it was for the other user.
  added = admin.send(Server.questionnaire.add(asking("Pets", one_of(["Cat", "Dog"]))))
  admin.send(Server.questionnaire.remove(Seen.of(question(admin, added))))
  note_id = post_note(admin, "Refer it", [aged(40)])
  retitle(admin, note_id, "Decline it")
  admin.send(Server.notes.set_withdrawn(note_id, Seen.of(2), true))

  for agent in [copy user, copy leaver] {
    _ = start_quote(agent, name, [(1, :number(30)), (2, :choice(1))])
    referred = start_quote(agent, "{name} referred")
    agent.send(Server.quotes.withdraw(referred, refer(agent, referred, message: name)))
    _ = agent.send(Server.quotes.sent_copy(refer(agent, referred, message: name)))
    approved = start_quote(agent, "{name} approved", [(1, :number(30))])
    approve(admin, refer(agent, approved))
    answer(agent, approved, 1, none)
    go_back(agent, approved)
    answer(agent, approved, 1, none)
  }

  for ruling in [Ruling.decline, :ask_for_more] {
    admin.send(Server.referrals.decide(refer(user, start_quote(user, name)), ruling, "No"))
  }

  Customer {
    people: [user],
    staff: [copy admin, copy clerk],  // The test above checks what they can't see.
    staff_only: [
      "/_calls/people/* /_calls/questionnaire/* /_calls/referrals/* /_calls/sample/*",
      "/_calls/notes/* except /_calls/notes/guidebook /_calls/notes/library",
    ],
    refused: [(signed_out, "/_calls/account/me"), (clerk, only_for_leads)],
    leavers: [(leaver, admin.new_call(Server.people.set_disabled(leaver_id, true)))],
  }
}

// The two users share one form and its notes.
fn play_with_advice(scene: fn()) {
  play(() => {
    lead = signed_in("admin")
    _ = lead.send(Server.questionnaire.add(asking("Age", number(0, 100))))
    _ = lead.send(Server.questionnaire.add(asking("Roof", one_of(["Tin", "Slate"]))))
    _ = post_note(lead, "Inspect it", [aged(20), made_of([1])])
    scene()
  })
}
