// The library of notes, through the page. The notes are those in sample.stet.
import test_tabs { BrowserTab, css }
import server/scenarios
import ./main { play }
import ./support/accounts { joined, signed_in }
import ./support/homeowners {
  id_of, inspection, no_inspection, unfenced, with_sample, wood_shake, worn_out,
}
import ./support/underwriters { retitle }

with scenarios, test_tabs

fn titles(tab: BrowserTab) -> List<Text> { tab.texts(css(".note h3")) }

test "an agent reads the notes by subject, with how they relate, and is offered no change" {
  play(() => {
    ann = joined("ann")
    expect ann.open_tab("/notes").is_visible("There are no notes here yet.")
    _ = with_sample()
    tab = ann.open_tab("/notes")
    expect tab.texts(css("main h2"))
      == ["Binding authority", "Claims", "Home business", "Occupancy", "Pool", "Roof"]
    expect tab.count(css("main button, main a")) == 0

    tab.type("Search the notes", "24-03 roof")
    expect titles(tab) == [inspection]
    expect tab.texts(css(".conditions li")) == ["Roof age: 15 years or more"]
    expect tab.texts(css(".relation")) == [
      "Can be overridden by “{no_inspection}” and “{worn_out}”.",
      "Can apply together with “{wood_shake}”.",
    ]

    tab.type("Search the notes", "photo slope")
    expect tab.texts(css(".conditions li"))
      == ["Roof age: 15 to 40 years", "Roof material: Metal or Tile or slate"]
    expect tab.texts(css(".relation")) == ["Overrides “{inspection}”."]
    tab.type("Search the notes", "volcano")
    expect tab.is_visible("No note matches that search.")
  })
}

test "an underwriter withdraws a note, reinstates it, and at last deletes it" {
  play(() => {
    tab = with_sample().open_tab("/notes?search=pool")
    tab.click("Withdraw {unfenced}")
    expect titles(tab).size == 1 and tab.count(css(".relation")) == 0
    tab.click("Withdrawn (1)")
    tab.click("Reinstate {unfenced}")
    tab.click("In force (13)")
    tab.click("Withdraw {unfenced}")
    tab.click("Withdrawn (1)")
    tab.click("Delete {unfenced}")
    tab.click("Delete")
    expect tab.texts(css("[role=tab]")) == ["In force (12)", "Withdrawn (0)"]
  })
}

test "Withdraw is stopped once if a colleague has just changed the note" {
  play(() => {
    tab = with_sample().open_tab("/notes")
    tab.hide()
    retitle(signed_in("admin"), id_of(inspection), "Inspect it")
    tab.show()
    tab.click("Withdraw Inspect it")
    expect tab.has_text(css("body"), "has changed since") and tab.is_visible("Withdrawn (0)")
    tab.click("Withdraw Inspect it")
    expect tab.is_visible("Withdrawn (1)")
  })
}
