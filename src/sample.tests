import test_tabs { css, open_tab }
import server/scenarios
import ./main { play }
import ./support/accounts { joined, sign_in_by_form }
import ./support/agents { titles }
import ./support/homeowners {
  discount, headlines, id_of, inspection, liability, with_sample, worn_out,
}
import ./support/screens { answer_next_question, standing }

test "an underwriter can load the sample, but not over a form" with scenarios {
  play(() => {
    ann = joined("ann")
    expect ann.send(Server.sample.load()) fails e and e.kind is :forbidden
    expect with_sample().send(Server.sample.load()) fails e and e.message.contains("no questions")
    book = ann.send(Server.notes.guidebook())
    expect book.form.size == 9 and book.notes.size == 13
  })
}

test "the other tests know the sample's notes by the right ids" with scenarios {
  play(() => {
    posted = with_sample().send(Server.notes.guidebook()).notes
    expect titles(posted) == headlines and posted.all(it => it.id == id_of(it.advice.title))
  })
}

test "the example in README.md runs as shown" with scenarios, test_tabs {
  play(() => {
    tab = open_tab("/")
    sign_in_by_form(tab, "admin", "a-password")
    for target in ["Form", "Load the sample", "My quotes", "New quote"] { tab.click(target) }
    tab.type("Customer's name", "Pat")
    tab.click("Start")
    expect tab.texts(css(".count")) == ["0", "13"]

    steps: List<(Text, Text, List<Text>)> = [
      ("How is the home used?", "Primary home", []),
      ("How old is the roof?", "30", [inspection]),
      ("What is the roof made of?", "Asphalt shingle", [worn_out]),
      ("Is a business run from the home?", "No", [worn_out]),
      ("Is there a swimming pool?", "Yes", [worn_out, liability]),
      ("How many claims in the last five years?", "0", [worn_out, discount, liability]),
      ("What would it cost to rebuild?", "400000", [worn_out, discount, liability]),
      ("Is the yard fenced, with a gate that locks?", "Yes", [worn_out, discount, liability]),
    ]

    for (prompt, given, advice) in steps {
      expect tab.texts(css(".ask-next h2")) == [prompt]
      answer_next_question(tab, given)
      expect standing(tab) == advice
    }

    expect tab.is_visible("Every note is decided") and tab.is_visible("8 of 9 answered")
    tab.click("My quotes")
    expect tab.texts(css("tbody tr > *"))[..3] == ["Pat", "", "Decline"]
  })
}
