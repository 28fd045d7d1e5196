// An open list follows changes by its stamp. The form and the notes are sample.stet's.
import calls { Seen }
import test_tabs { BrowserTab, css }
import server/scenarios { TestClient, becomes_true, wait }
import ../share/questions { Answer }
import ./main { play }
import ./notes
import ./questionnaire { Pick }
import ./quotes
import ./support/accounts { joined }
import ./support/agents { answer, go_back, refer, set_customer, start_quote }
import ./support/homeowners {
  cost, headlines, home_use, id_of, metal, pool, roof, roof_age, start_pat, with_sample, wood_shake,
}
import ./support/screens { choose }
import ./support/underwriters { approve, asking, change, change_kind, number, post_note, retitle }

with scenarios, test_tabs

// Each of these alters Ann's list, in this order.
type Change =
  | start
  | answer
  | tick
  | edit_note
  | post_note
  | withdraw_note
  | refer
  | withdraw
  | refer_again
  | approve
  | rename
  | go_back
  | relabel
  | narrow
  | new_meaning
  | add_question
  | delete

fn make(made: Change, uma: TestClient, ann: TestClient, id: Str) {
  latest = ann.send(Server.quotes.history(id)).entries.last()?.id else ""
  match made {
    :start => _ = start_quote(ann, "Sam")
    :answer => answer(ann, id, roof_age, Answer.number(20))
    :tick => ann.send(Server.quotes.set_read(id, id_of(wood_shake), 1, true))
    :edit_note => retitle(uma, id_of(wood_shake), "Refer it")
    :post_note => _ = post_note(uma, "Smile", [], subject: "Manners")
    :withdraw_note => uma.send(Server.notes.set_withdrawn(headlines.size + 1, Seen.of(1), true))
    :refer | :refer_again => _ = refer(ann, id)
    :withdraw => ann.send(Server.quotes.withdraw(id, latest))
    :approve => approve(uma, latest)
    :rename => set_customer(ann, id, "Pat Li", "")
    :go_back => go_back(ann, id)
    :relabel => change(uma, home_use, Pick.same_meaning, it => { it.label = "Use" })
    :narrow => change_kind(uma, cost, number(500_000, 10_000_000, unit: :dollars))
    :new_meaning => change(uma, pool, Pick.new_meaning, it => { it.prompt = "A hot tub?" })
    :add_question => _ = uma.send(Server.questionnaire.add(asking("Dogs")))
    :delete => ann.send(Server.quotes.delete(id, Seen.of(ann.send(Server.quotes.one(id)))))
  }
}

fn rows(tab: BrowserTab) -> List<Text> { tab.texts(css("tbody td:not(:last-child), tbody th")) }

test "each kind of change reaches an open list, and leaves another agent's stamp alone" {
  set_time_limit(2m)
  play(() => {
    (uma, ann, bo) = (with_sample(), joined("ann"), joined("bo"))
    (id, _) = (start_pat(ann), start_pat(bo))
    tab = ann.open_tab("/")
    for made in Change.all {
      (was, bos) = (rows(tab), bo.send(Server.quotes.list()))
      make(made, uma, ann, id)
      fresh = ann.open_tab("/", browser: "phone")
      expect rows(fresh) != was and becomes_true(5s, () => rows(tab) == rows(fresh))
      fresh.close()

      list = ann.send(Server.quotes.list())
      expect list.stamp == ann.send(Server.quotes.list_stamp())
      if made is :start | :answer | :tick | :refer | :withdraw | :approve | :go_back | :delete {
        expect bo.send(Server.quotes.list_stamp()) == bos.stamp
      }
    }
  })
}

test "a list catches up after an outage, even one that only its own fetch meets" {
  play(() => {
    (_, ann) = (with_sample(), joined("ann"))
    tab = ann.open_tab("/")
    expect tab.is_visible("No quotes yet")
    is_offline = each(true, false)
    if is_offline {
      tab.set_network(:offline)
    } else {
      tab.set_network(:lost_request(1_000), only: "/_calls/quotes/list")
    }

    _ = start_quote(ann, "Pat")
    wait(1m)
    expect tab.has_text(
      css("body"),
      if is_offline { "brought up to date" } else { "can't be reached" },
    )
    tab.set_network(:ok)
    expect becomes_true(30s, () => tab.texts(css("tbody a")) == ["Pat"])
    expect tab.count(css(".alert")) == 0
  })
}

test "coming back from a quote never shows its row as it was before" {
  play(() => {
    (_, ann) = (with_sample(), joined("ann"))
    _ = start_quote(ann, "Pat", [(roof_age, :number(30)), (roof, :choice(metal))])
    tab = ann.open_tab("/")
    expect tab.has_text(css("tbody"), "Good to know")
    tab.click("Pat")
    choose(tab, "Roof material", "Asphalt shingle")
    always(
      () => tab.count(css("tbody"), showing: "Good to know") == 0,
      () => {
        if each(true, false) { tab.back() } else { tab.click("My quotes") }
      },
    )

    expect tab.texts(css("tbody tr > :nth-child(3)")) == ["Decline"]
  })
}
