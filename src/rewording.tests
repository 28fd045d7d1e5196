// An underwriter rewords a question that customers have answered. The form is that in sample.stet.
import test_tabs { css }
import server/scenarios
import ../share/questions { no }
import ./account { joined }
import ./answering { open_quote }
import ./main { play }
import ./sample { with_sample }

with scenarios, test_tabs

const roof = 4
const pool = 7
const metal = 2
const hot_tub = "Is there a swimming pool or a hot tub?"

test "a rewording alone doesn't leave a customer with an answer that they never gave" {
  play(() => {
    tab = with_sample().open_tab("/form")
    agent = open_quote(joined("ann"), [(roof, :choice(metal)), (pool, :choice(no))])
    (label, input, text) =
      each(("Pool", "Question", hot_tub), ("Roof material", "Choice 2", "Thatch"))
    tab.click("Edit {label}")
    tab.type(input, text)
    tab.click("Save")
    agent.reload()
    expect agent.texts(css(".answered h3, .answered [aria-pressed=true]"))
      == ["What is the roof made of?", "Metal", "Is there a swimming pool?", "No"]
  })
}
