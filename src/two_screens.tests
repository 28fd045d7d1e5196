// An agent has one quote open on a phone and on a desktop. The form is that in sample.stet.
import test_tabs { BrowserTab, css }
import server/scenarios { TestClient, wait }
import ../share/questions { Answer }
import ./account { joined }
import ./advising { no_inspection, standing, worn_out }
import ./answering { choose, chosen, enter, field }
import ./main { play }
import ./quotes { start_quote }
import ./restoring { saved_answer }
import ./sample { with_sample }
import ./sending { roof, roof_age }

with scenarios, test_tabs

data Scene { ann: TestClient, id: Text, phone: BrowserTab, desktop: BrowserTab }

// The quote has just a Roof age of 30.
fn open_on_both() -> Scene {
  (_, ann) = (with_sample(), joined("ann"))
  id = start_quote(ann, "Pat", [(roof_age, :number(30))])
  (phone, desktop) = (ann.open_tab("/quotes/{id}", browser: "phone"), ann.open_tab("/quotes/{id}"))
  Scene { ann, id, phone, desktop }
}

fn reconnect(phone: BrowserTab) {
  wait(3s)
  phone.set_network(:ok)
  wait(10s)
}

fn says(tab: BrowserTab, text: Str) -> Bool { tab.has_text(css("body"), text) }

test "a phone that reconnects doesn't undo a correction, and says what wasn't saved" {
  play(() => {
    Scene { phone, desktop, .. } = open_on_both()
    phone.set_network(:offline)
    choose(phone, "Roof material", "Metal")
    choose(phone, "Pool", "Yes")
    wait(5s)
    choose(desktop, "Roof material", "Asphalt shingle")
    reconnect(phone)
    for tab in [phone, desktop] {
      expect chosen(tab) == ["Asphalt shingle", "Yes"] and standing(tab).has(worn_out)
    }

    expect says(phone, "Metal wasn't saved for “Roof material”")
      and not says(desktop, "wasn't saved")

    choose(phone, "Roof material", "Metal")
    wait(2s)
    for tab in [phone, desktop] {
      expect standing(tab).has(no_inspection) and not standing(tab).has(worn_out)
      expect not says(tab, "wasn't saved")
    }
  })
}

test "a screen's own earlier answer, or the same one from elsewhere, is no reason to refuse" {
  play(() => {
    Scene { phone, desktop, .. } = open_on_both()
    phone.set_network(:offline)
    choose(phone, "Roof material", "Metal")
    (second, pick) = each((phone, "Tile or slate"), (desktop, "Metal"))
    choose(second, "Roof material", pick)
    reconnect(phone)
    for tab in [phone, desktop] {
      expect chosen(tab) == [pick] and not says(tab, "wasn't saved")
    }
  })
}

test "a Clear doesn't remove a number that its screen hadn't shown" {
  play(() => {
    Scene { ann, id, phone, desktop } = open_on_both()
    phone.set_network(:offline)
    phone.click("Clear Roof age")
    enter(desktop, "Roof age", "31")
    reconnect(phone)
    expect saved_answer(ann, id, roof_age) == :number(31) and phone.value(field("Roof age")) == "31"
    expect says(phone, "The Clear wasn't saved for “Roof age”")
  })
}

test "nor does a later tap replace an answer that its screen hadn't shown" {
  play(() => {
    Scene { ann, id, phone, desktop } = open_on_both()
    phone.set_network(:offline)
    choose(desktop, "Roof material", "Asphalt shingle")
    wait(2s)
    choose(phone, "Roof material", "Metal")
    reconnect(phone)
    expect saved_answer(ann, id, roof) == :choice(1) and chosen(phone) == ["Asphalt shingle"]
    expect says(phone, "Metal wasn't saved for “Roof material”")
  })
}
