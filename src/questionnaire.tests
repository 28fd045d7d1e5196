import test_tabs { css }
import server/scenarios { TestClient, anonymous }
import ./main { play }
import ./notes
import ./support/accounts { invited, joined, signed_in }
import ./support/homeowners { metal, roof, with_sample, wood_shake }
import ./support/screens { open_quote }
import ./support/underwriters { asking, change_kind, number, one_of, question }

with scenarios

fn labels(client: TestClient) -> List<Text> {
  client.send(Server.notes.guidebook()).form.map(it => Text(it.label))
}

test "an underwriter adds, moves and removes questions, and an id is never used again" {
  play(() => {
    (uma, _) = invited("uma", :underwriter)
    for label in ["Pool", "Dog", "Stove"] { _ = uma.send(Server.questionnaire.add(asking(label))) }
    uma.send(Server.questionnaire.move(3, 1))
    expect labels(uma) == ["Stove", "Pool", "Dog"]
    uma.send(Server.questionnaire.move(1, none))
    expect labels(uma) == ["Stove", "Dog", "Pool"]
    uma.send(Server.questionnaire.remove(Seen.of(question(uma, 3))))
    expect uma.send(Server.questionnaire.move(1, 3)) fails e
      and e.message.contains("has been removed")
    expect labels(uma) == ["Dog", "Pool"]
    expect uma.send(Server.questionnaire.add(asking("Stove"))) == 4
  })
}

test "an agent can read the form but not change it, and a visitor can do neither" {
  play(() => {
    id = signed_in("admin").send(Server.questionnaire.add(asking("Pool")))
    ann = joined("ann")
    expect ann.send(Server.questionnaire.add(asking("Dog"))) fails e and e.kind is :forbidden
    expect change_kind(ann, id, :yes_no) fails e and e.kind is :forbidden
    expect ann.send(Server.questionnaire.move(id, none)) fails e and e.kind is :forbidden
    expect ann.send(Server.questionnaire.remove(Seen.of(question(ann, id)))) fails e
      and e.kind is :forbidden
    expect anonymous().send(Server.notes.guidebook()) fails e and e.kind is :signed_out
  })
}

test "a question that can't be told apart or answered is refused, with the reason" {
  play(() => {
    lead = signed_in("admin")
    _ = lead.send(Server.questionnaire.add(asking("Pool")))
    mistakes = [
      (asking(" pool"), "Another question has that name."),
      (asking("Age", number(5, 5)), "The highest answer has to be above the lowest."),
      (asking("Roof", one_of(["Tin"])), "Offer from 2 to 60 choices."),
      (asking("Roof", one_of(["Tin", "TIN"])), "Two of the choices are the same."),
    ]

    for (fields, reason) in mistakes {
      expect lead.send(Server.questionnaire.add(fields)) fails e and e.message == reason
    }

    for n in 2..=40 {
      _ = lead.send(Server.questionnaire.add(asking("Question {n}")))
    }

    expect lead.send(Server.questionnaire.add(asking("More"))) fails e
      and e.message.contains("is full")
  })
}

test "a question's limits can change, but not its type or its unit" {
  play(() => {
    lead = signed_in("admin")
    id = lead.send(Server.questionnaire.add(asking("Age", number(0, 50))))
    seen = question(lead, id)
    change_kind(lead, id, number(0, 80))
    for kind in [Kind.yes_no, number(0, 80, unit: :miles)] {
      expect change_kind(lead, id, kind) fails e and e.message.contains("what saved answers mean")
    }

    expect lead.send(Server.questionnaire.remove(Seen.of(seen))) fails e
      and e.code == "changed_elsewhere"
  })
}

// ## Through the page

test "an underwriter sets up one question of each type, and removes one" with test_tabs {
  play(() => {
    tab = signed_in("admin").open_tab("/form")
    for (label, kind) in [
      ("Pool", "Yes or no"), ("Roof", "One of a list"), ("Age", "A whole number"),
    ] {
      tab.click(css("header button", text: "Add a question"))
      tab.type("Question", "{label}?")
      tab.type("Short name", label)
      tab.type("Type of answer", kind)
      if label == "Roof" {
        tab.click("Add a choice")
        for i, choice in ["Tin", "Straw", "Slate"] { tab.type("Choice {i + 1}", choice) }
        tab.click("Remove choice 2")
      } else if label == "Age" {
        tab.type("Lowest", "0")
        tab.type("Highest", "80")
        tab.type("Unit", "years")
      }

      tab.click("Add to the form")
    }

    expect tab.texts(css(".question-row p"))
      == ["Pool · Yes, No", "Roof · Tin, Slate", "Age · 0 to 80 years"]
    tab.click("Remove Roof")
    tab.click(css("dialog button", text: "Remove"))
    expect tab.texts(css(".question-row h2")) == ["Pool?", "Age?"]
  })
}

test "an underwriter reorders the sample, and is told which note an edit would break"
    with test_tabs {
  play(() => {
    lead = signed_in("admin")
    tab = lead.open_tab("/")
    tab.click("Set it up")
    tab.click("Load the sample")
    expect tab.texts(css(".question-row .badge"))[..2] == ["In 3 notes", "In 1 note"]
    tab.focus(css("main li:first-child > button"))
    for key in ["space", "down", "space"] { tab.press(key) }
    expect labels(lead)[..3] == ["Rebuild cost", "Use of home", "Roof age"]

    tab.click("Edit Roof material")
    expect tab.is_disabled("Type of answer")
    tab.click("Remove choice 4")
    tab.click("Save")
    expect tab.is_visible("That would break “{wood_shake}”. Change the advice first.")
  })
}

test "an edit that would put back a choice that a colleague removed is explained, and can be mended"
    with test_tabs {
  play(() => {
    lead = signed_in("admin")
    id = lead.send(Server.questionnaire.add(asking("Roof", one_of(["Tin", "Slate", "Straw"]))))
    tab = lead.open_tab("/form")
    tab.click("Edit Roof")
    tab.type("Choice 3", "Thatch")
    change_kind(invited("uma", :underwriter).0, id, one_of(["Tin", "Slate"]))
    scenarios.wait(5s)
    tab.click("Save")
    tab.click("Keep mine")
    tab.click("Save")
    expect tab.is_visible(
      "“Straw” was removed from this question. To offer it again, add it as a new choice."
    )

    tab.click("Remove choice 3")
    tab.click("Add a choice")
    tab.type("Choice 3", "Thatch")
    tab.click("Save")
    expect tab.texts(css(".question-row p")) == ["Roof · Tin, Slate, Thatch"]
  })
}

test "retyping the choices in another order doesn't turn a metal roof into a shingle one"
    with test_tabs {
  play(() => {
    uma = with_sample()
    agent = open_quote(joined("ann"), [(roof, :choice(metal))])
    tab = uma.open_tab("/form")
    tab.click("Edit Roof material")
    tab.type("Choice 1", "Metal")
    tab.type("Choice 2", "Asphalt shingle")
    tab.click("Save")
    agent.reload()
    expect agent.texts(css(".form-panel [aria-pressed=true]")) == ["Metal"]
    expect tab.has_text(css(".form-error"), "“Metal” has to stay in its own row")
  })
}

test "a half-written question keeps its choices through a reload" with test_tabs {
  play(() => {
    tab = with_sample().open_tab("/form")
    tab.click("Add a question")
    tab.type("Question", "Which heating?")
    tab.type("Short name", "Heating")
    tab.type("Type of answer", "One of a list")
    tab.click("Add a choice")
    for i, choice in ["Gas", "Oil", "Wood"] { tab.type("Choice {i + 1}", choice) }
    tab.reload()
    tab.click("Add a question")
    tab.click("Add to the form")
    expect tab.texts(css(".question-row p")).last() == "Heating · Gas, Oil, Wood"

    tab.click("Edit Heating")
    tab.click("Add a choice")
    tab.type("Choice 4", "Solar")
    tab.reload()
    tab.click("Edit Heating")
    tab.click("Save")
    expect tab.texts(css(".question-row p")).last() == "Heating · Gas, Oil, Wood, Solar"

    tab.click("Edit Roof age")
    tab.type("Highest", "200")
    tab.reload()
    tab.click("Edit Roof age")
    expect tab.value("Highest") == "200" and tab.value("Unit") == "years"
    tab.click("Cancel")

    tab.click("Add a question")
    expect tab.value("Question") == ""
    tab.type("Question", "Never mind")
    tab.click("Cancel")
    tab.click("Add a question")
    expect tab.value("Question") == ""
  })
}

test "an agent isn't offered the form's editor" with test_tabs {
  play(() => {
    tab = joined("ann").open_tab("/form")
    expect tab.is_visible("Only underwriters can open this page.")
    expect not tab.is_visible("Add a question") and not tab.is_visible("Form")
  })
}
