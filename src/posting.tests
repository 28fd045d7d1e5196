// An underwriter writes notes, through the page. The form and the other notes are sample.stet's.
import test_tabs { BrowserTab, css }
import server/scenarios { becomes_true, wait }
import ../share/advice { Advice }
import ../share/conditions { Condition, Range }
import ./main { play }
import ./notes
import ./people
import ./questionnaire { Pick }
import ./support/accounts { invited, joined, sign_in_by_form, signed_in }
import ./support/homeowners {
  claims, fence, id_of, inspection, loss_history, metal, pool, roof_age, shake, unfenced,
  with_sample, wood_shake,
}
import ./support/screens { open_quote, standing }
import ./support/underwriters { asking, change, change_kind, one_of, retitle }

with scenarios, test_tabs

fn add_condition(tab: BrowserTab, label: Str) {
  tab.click("Add a condition")
  tab.click(css("[role=menuitem]", text: label))
}

fn relations(tab: BrowserTab) -> List<Text> { tab.texts(css(".preview .relation")) }

test "an underwriter sees what a note will override, and it reaches an open quote once" {
  play(() => {
    uma = with_sample()
    agent = open_quote(joined("ann"), [(claims, :number(5))])
    tab = uma.open_tab("/notes")
    tab.click("Post a note")
    tab.type("Subject", "claims ")
    tab.type("Headline", "Too many claims")
    tab.click(css("[type=radio][value=refer]"))
    add_condition(tab, "Recent claims")
    tab.type("Recent claims from", "1")
    expect relations(tab) == ["Can be overridden by “{loss_history}”."]
    tab.type("Recent claims from", "2")
    tab.type("Recent claims up to", "20")
    expect relations(tab)[0].starts_with("Has the same conditions as “{loss_history}”")
    tab.type("Recent claims from", "4")
    expect relations(tab) == ["Overrides “{loss_history}”."]
    tab.click(css("[type=radio][value=inform]"))
    expect relations(tab)[1].starts_with("This overrides a more serious note")
    tab.click(css("[type=radio][value=decline]"))
    expect tab.texts(css(".preview .level, .preview .origin, .preview li"))
      == ["Decline", "Claims", "Recent claims: 4 to 20"]

    tab.set_network(each(:ok, :lost_reply(1)))
    tab.click("Post")
    wait(40s)
    expect tab.address() == "/notes" and tab.is_visible("In force (14)")
    expect standing(agent) == ["Too many claims"]
  })
}

test "a subject that differs only in its spaces or its quotation marks joins the earlier one" {
  set_time_limit(2m)
  play(() => {
    (first, second) = each(
      ("Wind/hail", "Wind / hail"),
      ("Roof - age", "Roof–age"),
      ("“As is”", "„As is“"),
      ("“Q”", "« Q »"),
      ("Owner's risk", "Owner´s risk"),
    )

    uma = with_sample()
    conditions = [Condition { question: roof_age, test: :range(Range { low: 5 }) }].list()
    _ = uma.send(Server.notes.post(Advice {
      subject: first,
      level: :decline,
      title: "No",
      conditions,
    }))

    tab = uma.open_tab("/notes/new")
    tab.type("Subject", second)
    tab.type("Headline", "Fine")
    tab.click(css("[type=radio][value=inform]"))
    add_condition(tab, "Roof age")
    tab.type("Roof age from", "5")
    tab.type("Roof age up to", "12")
    expect relations(tab)[0] == "Overrides “No”."
    expect relations(tab)[1].starts_with("This overrides a more serious note")
    tab.click("Post")
    expect tab.texts(css(".subject > h2")).filter(it => it == first or it == second) == [first]
    expect standing(open_quote(uma, [(roof_age, :number(10))])) == ["Fine"]
  })
}

test "a note that's posted blank is asked for its subject and its headline" {
  play(() => {
    tab = with_sample().open_tab("/notes/new")
    tab.click("Post")
    expect tab.texts(css(".field-error"))
      == ["Enter a subject of up to 40 characters.", "Enter a headline of up to 120 characters."]
  })
}

test "each mistake in a note is explained, and what was typed stays" {
  play(() => {
    tab = with_sample().open_tab("/notes/new")
    tab.type("Headline", "Check the roof")
    tab.click("Post")
    expect tab.is_visible("Enter a subject of up to 40 characters.")
    tab.type("Subject", "ro")
    tab.click(css("[role=option]", text: "Roof"))
    add_condition(tab, "Pool")
    tab.click("Post")
    expect tab.texts(css(".form-error")) == ["No answer to “Pool” meets this condition."]
    tab.click("Yes")
    tab.click("No")
    expect relations(tab)
      == ["Every answer to “Pool” meets this condition. Narrow it, or remove it."]
    tab.click("Remove the condition on Pool")
    expect tab.value("Subject") == "Roof" and tab.texts(css(".preview li")) == ["Every customer"]
    tab.click("Post")
    expect tab.is_visible("In force (14)")
  })
}

test "an edit doesn't overwrite a colleague's until its writer says so" {
  play(() => {
    uma = with_sample()
    tab = uma.open_tab("/notes")
    tab.click("Edit {wood_shake}")
    expect relations(tab) == ["Can apply together with “{inspection}”."]
    tab.type("Headline", "Mine")
    tab.click("Metal")
    retitle(signed_in("admin"), id_of(wood_shake), "Theirs")
    wait(5s)
    tab.click("Save")
    expect tab.has_text(css("body"), "This changed to “Theirs” while you were editing")
    tab.click("Keep mine")
    tab.click("Save")
    saved = uma.send(Server.notes.one(id_of(wood_shake))).note.advice
    expect saved.title == "Mine"
      and saved.conditions[0].test is :one_of(ids)
      and ids.sorted() == [metal, shake]
  })
}

test "a note can be mended if a colleague removes its choice while it's being written" {
  play(() => {
    uma = with_sample()
    id = uma.send(Server.questionnaire.add(asking("Region", one_of(["North", "South", "East"]))))
    tab = uma.open_tab("/notes/new")
    tab.type("Subject", "Wind")
    tab.type("Headline", "Raise the deductible")
    add_condition(tab, "Region")
    tab.click("South")
    tab.click("East")
    change_kind(signed_in("admin"), id, one_of(["North", "South"]))
    expect becomes_true(15s, () => tab.is_visible("A removed choice"))
    tab.click("Post")
    expect tab.has_text(css(".form-error"), "names an answer that the form doesn't offer")
    tab.click("A removed choice")
    tab.click("Post")
    expect tab.is_visible("In force (14)")
  })
}

test "an underwriter who is demoted with the editor open can no longer post" {
  play(() => {
    (uma, uma_id) = invited("uma", :underwriter)
    (tab, lead) = (uma.open_tab("/notes/new"), signed_in("admin"))
    tab.type("Subject", "Roof")
    tab.type("Headline", "Anything goes")
    tab.set_network(:late_request(2s))
    tab.click("Post")
    lead.send(Server.people.set_role(uma_id, :agent))
    expect becomes_true(30s, () => tab.is_visible("Only underwriters can open this page."))
    expect lead.send(Server.notes.guidebook()).notes.is_empty()
  })
}

test "a large number in a range can be typed with commas" {
  play(() => {
    tab = with_sample().open_tab("/notes/new")
    add_condition(tab, "Rebuild cost")
    tab.type("Rebuild cost up to", "1,250,000")
    expect tab.texts(css(".preview li")) == ["Rebuild cost: $1,250,000 or less"]
  })
}

test "a half-written note keeps its conditions through a reload, or a look at What if" {
  play(() => {
    tab = with_sample().open_tab(each("/notes/new", "/notes/{id_of(wood_shake)}/edit"))
    tab.type("Headline", "Mine")
    tab.click(css("[type=radio][value=decline]"))
    add_condition(tab, "Recent claims")
    tab.type("Recent claims from", "4")
    written = tab.texts(css(".preview .note"))
    if each(true, false) {
      tab.reload()
    } else {
      tab.click("What if")
      tab.back()
    }

    expect tab.texts(css(".preview .note")) == written
  })
}

test "a draft goes once it's posted or canceled, or its writer signs out" {
  play(() => {
    tab = with_sample().open_tab("/notes/new")
    tab.type("Subject", "Wind")
    tab.type("Headline", "Mine")
    wait(2s)
    leaving = each("Post", "Cancel", "Sign out")
    tab.click(leaving)
    if leaving == "Sign out" { sign_in_by_form(tab, "uma", "a-password") }
    tab.visit("/notes/new")
    expect tab.value("Headline") == "" and not tab.screen().contains("Mine")
  })
}

test "a withdrawn note can be edited, and stays withdrawn" {
  play(() => {
    tab = with_sample().open_tab("/notes")
    tab.click("Withdraw {wood_shake}")
    tab.click("Withdrawn (1)")
    tab.click("Edit {wood_shake}")
    expect tab.is_visible("It's withdrawn, and stays so until it's reinstated.")
    tab.type("Headline", "Refer shake roofs")
    tab.click("Save")
    expect tab.address() == "/notes" and tab.is_visible("The note has been saved.")
    expect tab.texts(css("[role=tab]")) == ["In force (12)", "Withdrawn (1)"]
    tab.click("Withdrawn (1)")
    expect tab.texts(css(".note h3")) == ["Refer shake roofs"]
  })
}

test "a new note's draft is kept apart from an edit, and outlasts that edit's Cancel" {
  play(() => {
    tab = with_sample().open_tab("/notes/new")
    tab.type("Headline", "Half written")
    tab.click("Notes")
    tab.click("Edit {inspection}")
    expect tab.value("Headline") == inspection
    tab.type("Headline", "Not this")
    tab.click("Cancel")
    tab.click("Edit {inspection}")
    expect tab.value("Headline") == inspection
    tab.click("Notes")
    tab.click("Post a note")
    expect tab.value("Headline") == "Half written"
  })
}

// ## A question gets a new meaning while a note on it is being written

const hot_tub = "Is there a pool or a hot tub?"
const pool_warning = "“Pool” has a new meaning, so check its condition. It now asks: {hot_tub}"

fn warnings(tab: BrowserTab) -> List<Text> { tab.texts(css(".condition .alert")) }

fn reword(question_id: Int, pick: Pick, prompt: Str) {
  change(signed_in("admin"), question_id, pick, it => { it.prompt = prompt })
}

fn half_written_note() -> BrowserTab {
  tab = with_sample().open_tab("/notes/new")
  tab.type("Subject", "Pool")
  tab.type("Headline", "Ask about slides")
  add_condition(tab, "Pool")
  tab.click("Yes")
  tab
}

test "the editor warns of a new meaning and keeps what was typed, even in a closed draft" {
  play(() => {
    tab = half_written_note()
    is_away = each(false, true)
    if is_away { tab.click("What if") }
    reword(pool, :new_meaning, hot_tub)
    if is_away { tab.visit("/notes/new") }
    expect becomes_true(15s, () => warnings(tab) == [pool_warning])
    tab.reload()
    expect warnings(tab) == [pool_warning]
    expect tab.value("Headline") == "Ask about slides" and tab.is_checked("Yes")
    tab.click("Post")
    expect tab.is_visible("In force (14)") and not tab.is_visible(pool_warning)

    tab.click("Post a note")
    add_condition(tab, "Pool")
    expect warnings(tab).is_empty()
  })
}

test "the editor doesn't warn of the same meaning, or of one from before the condition" {
  play(() => {
    tab = half_written_note()
    reword(pool, :same_meaning, "Does it have a pool?")
    reword(fence, :new_meaning, "Is the pool fenced?")
    wait(5s)
    add_condition(tab, "Fenced yard")
    expect warnings(tab).is_empty()
  })
}

test "an edit of a note is warned of a new meaning too, and can still be saved" {
  play(() => {
    uma = with_sample()
    tab = uma.open_tab("/notes/{id_of(unfenced)}/edit")
    tab.type("Headline", "No unfenced pools")
    change(uma, pool, Pick.new_meaning, it => { (it.prompt, it.hint) = (hot_tub, "Not ponds") })
    expect becomes_true(15s, () => warnings(tab) == ["{pool_warning} (Not ponds)"])
    wait(1s)
    tab.click("Save")
    tab.click("Edit No unfenced pools")
    expect warnings(tab).is_empty()
  })
}

test "a note that was already on its way is followed by the warning" {
  play(() => {
    tab = half_written_note()
    tab.set_network(:late_request(2s))
    tab.click("Post")
    reword(pool, :new_meaning, hot_tub)
    tab.set_network(:ok)
    wait(40s)
    expect tab.is_visible("In force (14)") and tab.is_visible(pool_warning)
  })
}
