// An underwriter puts a question's choices in another order. The form is that in sample.stet.
import test_tabs { BrowserTab, css }
import server/scenarios { TestClient, becomes_true, wait }
import ./main { play }
import ./questionnaire { Pick }
import ./support/accounts { joined }
import ./support/homeowners { metal, no_inspection, roof, roof_age, shingle, with_sample, worn_out }
import ./support/screens { open_quote, standing }
import ./support/underwriters { change_kind, one_of, question }

with scenarios, test_tabs

// Each of Roof material's choices, after its id.
fn roofs(client: TestClient) -> List<Text> {
  question(client, roof).kind.choices().map(it => "{it.id} {it.label}")
}

fn open_editor(underwriter: TestClient) -> BrowserTab {
  tab = underwriter.open_tab("/form")
  tab.click("Edit Roof material")
  tab
}

fn move_by_keys(tab: BrowserTab, label: Str, keys: Str) {
  tab.focus("Move {label}")
  for key in "space {keys}".words() { tab.press(key) }
}

type Way = keyboard | mouse | phone

test "Metal is moved to the top, and nobody's answers, advice or ticks change" {
  set_time_limit(2m)
  play(() => {
    (uma, ann) = (with_sample(), joined("ann"))
    lee = open_quote(ann, [(roof_age, :number(27)), (roof, :choice(metal))])
    kim = open_quote(ann, [(roof_age, :number(27)), (roof, :choice(shingle))])
    lee.click("Read: {no_inspection}")

    tab = open_editor(uma)
    match Way.all[each(0..3)] {
      :keyboard => move_by_keys(tab, "Metal", "up space")
      :mouse => tab.drag("Move Metal", "Move Asphalt shingle")
      :phone => {
        tab.resize(390, 800)
        tab.tap("Move Metal")
        tab.tap("Move Asphalt shingle")
      }
    }

    expect tab.value("Choice 1") == "Metal" and tab.count(css("[name=pick]")) == 0
    wait(1s)
    tab.click("Save")
    offered = css(".form-panel [aria-label='Roof material'] button")
    for agent in [lee, kim] {
      expect becomes_true(15s, () => {
        agent.texts(offered) == ["Metal", "Asphalt shingle", "Tile or slate", "Wood shake"]
      })
    }

    expect lee.texts(css(".form-panel [aria-pressed=true]")) == ["Metal"]
    expect standing(lee) == [no_inspection] and lee.is_checked("Read: {no_inspection}")
    expect standing(kim) == [worn_out]
  })
}

test "a choice that's moved down takes its typing along, through a reload" {
  play(() => {
    uma = with_sample()
    tab = open_editor(uma)
    tab.type("Choice 1", "Shingle")
    move_by_keys(tab, "Shingle", "down down down space")
    tab.type("Choice 1", "Sheet metal")
    tab.reload()
    tab.click("Edit Roof material")
    tab.click("Same meaning: keep saved answers")
    tab.click("Save")
    expect roofs(uma) == ["2 Sheet metal", "3 Tile or slate", "4 Wood shake", "1 Shingle"]
  })
}

test "Escape puts a lifted choice back, and leaves the editor open" {
  play(() => {
    tab = open_editor(with_sample())
    move_by_keys(tab, "Metal", "down escape")
    expect tab.value("Choice 2") == "Metal"
  })
}

test "a move keeps a colleague's renaming, and asks for no pick" {
  play(() => {
    uma = with_sample()
    tab = open_editor(uma)
    move_by_keys(tab, "Metal", "up space")
    renamed = one_of(["Asphalt shingle", "Thatch", "Tile or slate", "Wood shake"])
    change_kind(uma, roof, renamed, pick: Pick.new_meaning)
    wait(5s)

    // The first press only shows what the colleague changed.
    for _ in 0..2 { tab.click("Save") }
    expect roofs(uma) == ["2 Thatch", "1 Asphalt shingle", "3 Tile or slate", "4 Wood shake"]
    expect question(uma, roof).meaning == 1
  })
}

test "a double click on Remove takes just one choice" {
  play(() => {
    tab = open_editor(with_sample())
    tab.double_click("Remove choice 2")
    expect tab.count(css(".choice-row")) == 3 and tab.value("Choice 2") == "Tile or slate"
  })
}
