import tasks
import test_tabs { css, open_tab }
import server/scenarios { kill, wait }
import ../share/questions { Choice, no, yes }
import ./main { play }
import ./questionnaire
import ./support/accounts { joined, signed_in }
import ./support/agents { newest, start_quote }
import ./support/homeowners {
  business, claims, cost, fence, home_use, id_of, liability, metal, pool, primary_home, roof,
  roof_age, shingle, with_sample,
}
import ./support/roof_form { aged, made_of, with_roof_form }
import ./support/underwriters { asking, change_kind, number, one_of, post_note, retitle }

with scenarios

test "nobody else can see or change a quote, whatever their role" {
  play(() => {
    (uma, ann) = (with_roof_form(), joined("ann"))
    note_id = post_note(uma, "Inspect it", [])
    id = start_quote(ann, "Pat", [(1, :number(20))])
    saved = ann.send(Server.quotes.one(id))
    renaming = Edit.of(saved.customer, Customer { name: "Mine" })
    for other in [joined("bo"), uma, signed_in("admin")] {
      expect other.send(Server.quotes.list()).quotes.is_empty()
      expect other.send(Server.quotes.one(id)) fails e and e.kind is :not_found
      expect other.send(Server.quotes.set_answer(id, 1, 0, none, none)) fails e
        and e.kind is :not_found
      expect other.send(Server.quotes.set_read(id, note_id, 1, true)) fails e
        and e.kind is :not_found
      expect other.send(Server.quotes.set_customer(id, renaming)) fails e and e.kind is :not_found
      expect other.send(Server.quotes.delete(id, Seen.of(saved))) fails e and e.kind is :not_found
    }

    expect ann.send(Server.quotes.one(id)) == saved
  })
}

test "an answer that the form doesn't offer is refused, and the old one stays" {
  play(() => {
    (_, ann) = (with_roof_form(), joined("ann"))
    id = start_quote(ann, "Pat", [(1, :number(100))])
    for answer in [Answer.number(101), Answer.number(-1), Answer.choice(1)] {
      expect ann.send(Server.quotes.set_answer(id, 1, 0, Answer.number(100), answer)) fails e
        and e.message.contains("“Roof age”")
    }

    expect ann.send(Server.quotes.set_answer(id, 9, 0, none, Answer.choice(1))) fails e
      and e.message.contains("removed")
    expect ann.send(Server.quotes.one(id)).saved.answers.values() == [:number(100)]
  })
}

test "an answer can't be saved ahead of time, for a meaning that its question may get later" {
  play(() => {
    (_, ann) = (with_roof_form(), joined("ann"))
    id = start_quote(ann, "Pat", [(1, :number(7))])
    expect ann.send(Server.quotes.set_answer(id, 1, 1, Answer.number(7), Answer.number(8))) fails e
      and e.kind is :invalid
    expect ann.send(Server.quotes.one(id)).saved.answers.values() == [:number(7)]
  })
}

test "a Clear saves nothing in a quote, whatever question and meaning it names" {
  play(() => {
    (_, ann) = (with_roof_form(), joined("ann"))
    id = start_quote(ann, "Pat")
    ann.send(Server.quotes.set_answer(id, 99, 5, none, none))
    expect ann.send(Server.quotes.one(id)).saved == SavedAnswers {}
  })
}

test "an answer that the form stops offering is unanswered, and rules nothing out" {
  play(() => {
    (uma, ann) = (with_roof_form(), joined("ann"))
    _ = post_note(uma, "New roof discount", [aged(none, high: 5)])
    _ = start_quote(ann, "Pat", [(1, :number(90))])
    expect newest(ann) is Summary { answered: 1, undecided: 0, .. }
    change_kind(uma, 1, number(0, 80))
    expect newest(ann) is Summary { answered: 0, undecided: 1, ask_next: "Roof age", .. }
  })
}

test "a new choice can't take over the saved answers of one that was removed" {
  play(() => {
    (uma, ann) = (with_roof_form(), joined("ann"))
    _ = start_quote(ann, "Pat", [(2, :choice(3))])
    change_kind(uma, 2, one_of(["Shingle", "Metal"]))
    expect newest(ann).answered == 0
    kill()
    scenarios.start([])

    expect change_kind(uma, 2, one_of(["Shingle", "Metal", "Concrete"])) fails e
      and e.message.contains("“Slate” was removed")
    kept = one_of(["Shingle", "Metal"]).choices()
    change_kind(uma, 2, :choice(kept + [Choice { id: 4, label: "Concrete" }]))
    expect newest(ann).answered == 0

    // The id is only used up on its own question.
    _ = uma.send(Server.questionnaire.add(asking("Walls", one_of(["Brick", "Wood"]))))
    change_kind(uma, 3, one_of(["Brick", "Wood", "Concrete"]))
  })
}

test "a note that has changed is unread again, and can't be ticked off from an old screen" {
  play(() => {
    (uma, ann) = (with_roof_form(), joined("ann"))
    note_id = post_note(uma, "Inspect it", [made_of([1])])
    id = start_quote(ann, "Pat", [(2, :choice(1))])
    ann.send(Server.quotes.set_read(id, note_id, 1, true))
    retitle(uma, note_id, "Inspect it")
    expect newest(ann).unread == 0
    retitle(uma, note_id, "Replace it")
    expect newest(ann).unread == 1
    expect ann.send(Server.quotes.set_read(id, note_id, 1, true)) fails e
      and e.message.contains("just changed")
    ann.send(Server.quotes.set_read(id, note_id, 2, true))
    expect newest(ann).unread == 0
  })
}

test "editing the customer or taking back a tick changes nothing else" {
  play(() => {
    (uma, ann) = (with_roof_form(), joined("ann"))
    (first, second) = (post_note(uma, "Inspect it", []), post_note(uma, "Refer it", []))
    id = start_quote(ann, "Pat", [(1, :number(7))])
    for note_id in [first, second] { ann.send(Server.quotes.set_read(id, note_id, 1, true)) }
    moved = Customer { name: "Pat Li", address: "4 Elm Street" }
    _ = ann.send(Server.quotes.set_customer(id, Edit.of(Customer { name: "Pat" }, moved)))
    ann.send(Server.quotes.set_read(id, first, 1, false))

    quote = ann.send(Server.quotes.one(id))
    expect quote.customer == moved and quote.saved.answers.values() == [:number(7)]
    expect quote.read_revisions.keys() == [second]
  })
}

test "a quote isn't deleted if it has been worked on since it was seen" {
  play(() => {
    (_, ann) = (with_roof_form(), joined("ann"))
    id = start_quote(ann, "Pat")
    seen = Seen.of(ann.send(Server.quotes.one(id)))
    ann.send(Server.quotes.set_answer(id, 1, 0, none, Answer.number(7)))
    expect ann.send(Server.quotes.delete(id, seen)) fails e and e.code == "changed_elsewhere"
    ann.send(Server.quotes.delete(id, Seen.of(ann.send(Server.quotes.one(id)))))
    expect ann.send(Server.quotes.set_answer(id, 1, 0, none, none)) fails e and e.kind is :not_found
  })
}

test "answers from two devices at once are both kept, through a restart" {
  play(() => {
    simulate(only: [], () => {
      (_, ann) = (with_roof_form(), joined("ann"))
      id = start_quote(ann, "Pat")
      given = [Answer.number(20), Answer.choice(3)]
      _ = tasks.map_index(
        2,
        i => ann.post_call(Server.quotes.set_answer(id, i + 1, 0, none, given[i])),
      )
      kill()
      scenarios.start([])
      answers = ann.send(Server.quotes.one(id)).saved.answers
      expect answers.get(1) == given[0] and answers.get(2) == given[1]
    })
  })
}

test "of three devices that answer one question at once, just those whose answer stays succeed" {
  play(() => {
    (_, ann) = (with_roof_form(), joined("ann"))
    id = start_quote(ann, "Pat", [(1, :number(20))])
    given = [some(Answer.number(21)), some(Answer.number(21)), none]
    simulate(only: [], () => {
      replies = tasks.map_index(3, i => {
        ann.post_call(Server.quotes.set_answer(id, 1, 0, Answer.number(20), given[i])).status()
      })

      kept = ann.send(Server.quotes.one(id)).saved.answers.get(1)
      expect given.has(kept)
      for i, status in replies { expect (status < 300) == (given[i] == kept) }
    })
  })
}

test "an answer that has stopped counting can be replaced, whether the screen shows it or not" {
  play(() => {
    (uma, ann) = (with_roof_form(), joined("ann"))
    id = start_quote(ann, "Pat", [(1, :number(90))])
    change_kind(uma, 1, number(0, 80))

    // A screen that shows neither changes nothing. Its Clear has nothing to report.
    before = ann.send(Server.quotes.list())
    ann.send(Server.quotes.set_answer(id, 1, 0, Answer.number(5), none))
    expect ann.send(Server.quotes.set_answer(id, 1, 0, Answer.number(5), Answer.number(1))) fails e
      and e.message.starts_with("1 year wasn't saved for “Roof age”")
    expect ann.send(Server.quotes.list()) == before

    shown = each(none, some(Answer.number(90)))
    ann.send(Server.quotes.set_answer(id, 1, 0, shown, Answer.number(70)))
    expect ann.send(Server.quotes.one(id)).saved.answers.values() == [:number(70)]
  })
}

test "a quote's id doesn't count the quotes that others started at the same moment" {
  play(() => {
    agents = [joined("ann"), joined("bo")]
    _ = tasks.map_index(8, i => start_quote(agents[i % 2], "Pat"))
    started = agents.flat_map(agent => agent.send(Server.quotes.list()).quotes)
    expect started.size == 8 and Set.of(started.map(it => it.updated_at.ms())).size < 8

    // The rest of an id is random.
    expect started.all(it => it.id[..14].parse_digits(16) == it.updated_at.ms() * 1_000)
  })
}

test "a quote is started once, even if the server crashes or its disk fails" {
  play(() => {
    ann = joined("ann")
    same_call = ann.with_header("idempotency-key", "first-quote")
    starting = Server.quotes.start(Customer { name: "Pat" })
    _ = simulate(() => same_call.post_call(starting))
    _ = same_call.send(starting)
    expect ann.send(Server.quotes.list()).quotes.size == 1
  })
}

test "an overridden note doesn't count as a quote's strongest advice" {
  play(() => {
    (_, ann) = (with_sample(), joined("ann"))

    // A metal roof of this age needs no inspection.
    _ = start_quote(ann, "Pat", [(roof_age, :number(30)), (roof, :choice(metal))])
    expect newest(ann).level == :inform and newest(ann).unread == 1
  })
}

test "the list gives the most serious level that might still apply" {
  play(() => {
    (_, ann) = (with_sample(), joined("ann"))
    id = start_quote(ann, "Pat", [
      (roof_age, :number(5)),
      (roof, :choice(metal)),
      (pool, :choice(yes)),
    ])
    expect newest(ann).level == :inform and newest(ann).undecided_level == :decline

    // A fence rules out the last Decline.
    ann.send(Server.quotes.set_answer(id, fence, 0, none, Answer.choice(yes)))
    expect newest(ann).undecided_level == :refer
    rest: List<(Int, Answer)> = [
      (home_use, :choice(primary_home)),
      (cost, :number(90_000)),
      (business, :choice(no)),
      (claims, :number(1)),
    ]
    for (asked, answer) in rest {
      ann.send(Server.quotes.set_answer(id, asked, 0, none, answer))
    }

    expect newest(ann) is Summary { undecided: 0, undecided_level: none, .. }
  })
}

test "a withdrawn note isn't counted, overrides nothing, and is unread once it's reinstated" {
  play(() => {
    (uma, ann) = (with_roof_form(), joined("ann"))
    wide = post_note(uma, "Inspect it", [aged(20)])
    narrow = post_note(uma, "Replace it", [aged(40)])
    waiting = post_note(uma, "Check the slates", [made_of([3])])
    id = start_quote(ann, "Pat", [(1, :number(50))])
    ann.send(Server.quotes.set_read(id, narrow, 1, true))
    expect newest(ann) is Summary { unread: 0, undecided: 1, ask_next: "Material", .. }

    for note_id in [narrow, waiting] {
      uma.send(Server.notes.set_withdrawn(note_id, Seen.of(1), true))
    }

    expect newest(ann) is Summary { unread: 1, undecided: 0, ask_next: "", .. }
    ann.send(Server.quotes.set_read(id, wide, 1, true))
    expect newest(ann).unread == 0
    uma.send(Server.notes.set_withdrawn(narrow, Seen.of(2), false))
    expect newest(ann).unread == 1
  })
}

// A simulated server counts a list this long as over its CPU limit, so test/quote_limit.mjs reads
// it.
test "an account with 10,000 quotes can't start another until it deletes one" {
  set_time_limit(5m)
  play(() => {
    (ann, bo) = (joined("ann"), joined("bo"))
    first = start_quote(ann, "Pat")
    for _ in 1..9_999 { _ = start_quote(ann, "Pat") }

    // Of four devices that try at once, just one gets the last place.
    starting = Server.quotes.start(Customer { name: "Lee" })
    expect tasks.map_index(4, _ => ann.post_call(starting)).count(it => it.status() == 200) == 1
    expect start_quote(ann, "Kim") fails e
      and e.message == "An account can have up to 10,000 quotes. Delete some first."
    _ = start_quote(bo, "Kim")

    ann.send(Server.quotes.delete(first, Seen.of(ann.send(Server.quotes.one(first)))))
    _ = start_quote(ann, "Kim")
    expect start_quote(ann, "Sam") fails e and e.kind is :invalid
  })
}

// ## Through the page

test "a new agent has no quotes, and a visitor is asked to sign in" with test_tabs {
  play(() => {
    expect joined("ann").open_tab("/").is_visible("No quotes yet")
    expect open_tab("/", browser: "library").is_visible("Sign in")
  })
}

test "an agent starts a quote once whatever the network does, renames it and deletes it"
    with test_tabs {
  play(() => {
    ann = joined("ann")
    tab = ann.open_tab("/")
    tab.click("New quote")
    tab.type("Customer's name", "Pat Lee")
    tab.set_network(each(:ok, :lost_reply(1), :lost_request(1)))
    tab.click("Start")
    wait(40s)
    expect tab.texts(css("h1")) == ["Pat Lee"] and ann.send(Server.quotes.list()).quotes.size == 1

    tab.click("More for this quote")
    tab.click("Edit customer")
    tab.type("Customer's name", " ")
    tab.click("Save")
    expect tab.is_visible("Enter a name of up to 100 characters.")
    tab.type("Customer's name", "Pat Li")
    tab.click("Save")
    expect tab.texts(css("h1")) == ["Pat Li"]

    tab.click("More for this quote")
    tab.click("Delete quote")
    tab.click("Delete")
    expect tab.address() == "/" and tab.is_visible("No quotes yet")
  })
}

test "Cancel neither starts a quote nor renames one" with test_tabs {
  play(() => {
    (_, ann) = (with_sample(), joined("ann"))
    _ = start_quote(ann, "Pat")
    tab = ann.open_tab("/")
    tab.click("New quote")
    tab.type("Customer's name", "Lee")
    tab.click("Cancel")
    expect tab.texts(css("tbody a")) == ["Pat"] and ann.send(Server.quotes.list()).quotes.size == 1

    tab.click("Pat")
    for _ in 0..2 {
      tab.click("More for this quote")
      tab.click("Edit customer")
      expect tab.value("Customer's name") == "Pat"
      tab.type("Customer's name", "Lee")
      tab.click("Cancel")
      expect tab.texts(css("h1")) == ["Pat"] and newest(ann).customer == "Pat"
    }
  })
}

test "the list shows where each quote stands, with the latest first" with test_tabs {
  play(() => {
    (_, ann) = (with_sample(), joined("ann"))
    pat = start_quote(ann, "Pat", [
      (roof_age, :number(30)),
      (roof, :choice(shingle)),
      (pool, :choice(yes)),
    ])
    wait(1m)
    _ = start_quote(ann, "Sam")
    wait(1m)

    // Pat's shingle roof is declined, which overrides its inspection, and the pool's tip is read.
    ann.send(Server.quotes.set_read(pat, id_of(liability), 1, true))
    tab = ann.open_tab("/")
    expect tab.texts(css("tbody tr:nth-child(1) > *"))[..7]
      == ["Pat", "", "Decline", "1", "8 Decline", "Use of home", "3 of 9"]
    expect tab.texts(css("tbody tr:nth-child(2) > *"))[..7]
      == ["Sam", "", "None so far", "0", "13 Decline", "Use of home", "0 of 9"]
    tab.type("Find a customer", "sa")
    wait(1s)
    expect tab.texts(css("tbody a")) == ["Sam"]
  })
}

test "a link to someone else's quote shows nothing of it" with test_tabs {
  play(() => {
    tab = joined("bo").open_tab("/quotes/{start_quote(joined("ann"), "Pat")}")
    expect tab.is_visible("That quote has been deleted, or isn't yours.")
  })
}

test "a quote that's deleted on one device closes on the other, even on a slow line"
    with test_tabs {
  play(() => {
    ann = joined("ann")
    address = "/quotes/{start_quote(ann, "Pat")}"
    (laptop, phone) = (ann.open_tab(address), ann.open_tab(address, browser: "phone"))
    laptop.click("More for this quote")
    laptop.click("Delete quote")
    laptop.set_network(each(:late_request(2s), :lost_reply(1)))
    laptop.click("Delete")
    wait(40s)
    expect laptop.is_visible("No quotes yet")
    expect phone.is_visible("That quote has been deleted, or isn't yours.")
  })
}
