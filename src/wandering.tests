// Someone presses and types at random on each screen. A panic in the page or the server fails this.
import test_tabs
import server/scenarios
import ./main { play }
import ./support/accounts { joined }
import ./support/agents { answer, refer, start_quote }
import ./support/homeowners {
  id_of, no_inspection, roof_age, start_pat, with_pat_approved, with_sample,
}

test "no screen breaks under random use" with scenarios, test_tabs {
  set_time_limit(5m)
  play(() => {
    uma = with_sample()
    quote = "/quotes/{start_quote(uma, "Pat", [(roof_age, :number(30))])}"
    editor = "/notes/{id_of(no_inspection)}/edit"
    uma.open_tab(each(quote, "/", "/try", "/notes", "/notes/new", editor, "/form"))
      .run_random_steps(40)
  })
}

test "no screen about referrals breaks under random use" with scenarios, test_tabs {
  set_time_limit(5m)
  play(() => {
    (uma, ann) = (with_sample(), joined("ann"))
    (own, anns) = (start_pat(uma), refer(ann, start_pat(ann)))
    _ = refer(uma, own)
    uma.open_tab(each("/quotes/{own}", "/quotes/{own}/refer", "/referrals/{anns}", "/referrals"))
      .run_random_steps(40)
  })
}

test "going back doesn't break under random use" with scenarios, test_tabs {
  set_time_limit(5m)
  play(() => {
    (_, ann, id) = with_pat_approved()
    answer(ann, id, roof_age, none)
    tab = ann.open_tab("/quotes/{id}")
    tab.click("Go back to the approved answers")
    tab.run_random_steps(40)
  })
}
