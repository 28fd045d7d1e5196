// An agent refers a quote and follows it, through the page. The form is that in sample.stet.
import test_tabs { BrowserTab, css }
import server/scenarios { becomes_true, wait }
import ../share/questions { Answer }
import ./account { joined }
import ./main { play }
import ./referrals { customers }
import ./sample { with_sample }
import ./sending { answer, discount, liability, roof_age, start_pat, unfenced, wood_shake }
import ./quotes

with scenarios, test_tabs

// Checks that the tab shows the copy of `start_pat`'s quote.
pub fn expect_pats_copy(tab: BrowserTab, message: Str) {
  expect tab.texts(css(".copy .heading dd")) == ["ann", message, "Pat Jones", "12 Elm St"]
  expect tab.texts(css(".copy .answers dt"))[6] == "Is there a swimming pool?"
  expect tab.texts(css(".copy .answers dd")) == [
    "Primary home", "$400,000", "10 years", "Wood shake", "No", "Not answered", "Yes",
    "Not answered", "0",
  ]

  expect copied(tab, "Standing") == [wood_shake, discount, liability]
  expect copied(tab, "Undecided") == [unfenced]
}

fn copied(tab: BrowserTab, which: Str) -> List<Text> {
  tab.texts(css(".copy [aria-label='{which} notes'] h3"))
}

test "an agent sees the copy with their message, and sends it once whatever the network does" {
  play(() => {
    (uma, ann) = (with_sample(), joined("ann"))
    id = start_pat(ann)
    tab = ann.open_tab("/quotes/{id}/refer")
    expect_pats_copy(tab, "None")
    tab.type("Message (optional)", "x".repeat(2_001))
    tab.click("Send this copy")
    expect tab.is_visible("Keep it to 2,000 characters.")
    tab.type("Message (optional)", "Treated in May")
    expect_pats_copy(tab, "Treated in May")

    tab.set_network(each(:ok, :lost_reply(1), :lost_request(1)))
    tab.click("Send this copy")
    wait(40s)
    expect tab.address() == "/quotes/{id}" and customers(uma, false) == ["Pat Jones"]
    expect ann.send(Server.quotes.history(id)).entries[0].message == "Treated in May"
  })
}

test "a change from another device stops the sending, whether or not the page has had it" {
  play(() => {
    (uma, ann) = (with_sample(), joined("ann"))
    id = start_pat(ann)
    tab = ann.open_tab("/quotes/{id}/refer")
    tab.type("Message (optional)", "Please look")
    if each(true, false) {
      tab.set_network(:late_request(2s))
      tab.click("Send this copy")
      answer(ann, id, roof_age, Answer.number(20))
      tab.set_network(:ok)
    } else {
      answer(ann, id, roof_age, Answer.number(20))
      wait(5s)
      tab.click("Send this copy")
    }

    wait(5s)
    expect tab.has_text(css(".form-error"), "changed")
    expect uma.send(Server.referrals.waiting_count()) == 0
    expect copied(tab, "Standing").has("Get a roof inspection before binding")
    tab.click("Send this copy")
    expect ann.send(Server.quotes.history(id)).entries.map(it => copy it.message) == ["Please look"]
  })
}
