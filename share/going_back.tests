import ./questions { Scale, age, has_pool, material, metal, no, saved_as, slate, small_form, yes }

// The pool is blank.
fn pats_copy() -> QuoteCopy {
  QuoteCopy {
    sender: "Ann",
    customer_name: "Pat",
    address: "12 Elm St",
    form: small_form(),
    answers: saved_as([(age, :number(4)), (material, :choice(metal))]).answers,
    standing: [],
    undecided: [],
  }
}

fn way_back_from(customer_name: Str, address: Str, form: [Question], answers: Answers) -> WayBack {
  way_back(pats_copy(), QuoteNow { customer_name, address, form, answers })
}

// Returns the labels that are listed, and the answers that count afterward.
fn go_back(form: [Question], saved: SavedAnswers) -> (List<Text>, Answers) {
  way = way_back_from("Pat", "12 Elm St", form, questions.accepted(form, saved))
  afterward = questions.accepted(form, with_changes(saved, way.answers))
  expect way_back_from("Pat", "12 Elm St", form, afterward).is_empty()
  (way.answers.map(it => Text(it.question.label)), afterward)
}

test "any difference in the customer is listed, from what to what" {
  sent = pats_copy()
  expect way_back_from("Pat", "12 Elm St", sent.form, sent.answers).is_empty()
  expect way_back_from("pat", "12 Elm St", sent.form, sent.answers)
    == WayBack { name: TextChange { from: "pat", to: "Pat" } }
  expect way_back_from("Pat", "", sent.form, sent.answers)
    == WayBack { address: TextChange { from: "", to: "12 Elm St" } }
}

test "changed and cleared answers come back in today's order, and one that was learned stays" {
  saved = saved_as([(age, :number(5)), (has_pool, :choice(each(yes, no)))])
  (listed, afterward) = go_back(small_form().reversed(), saved)
  expect listed == ["Material", "Age"]
  expect afterward.get(age) == :number(4) and afterward.get(material) == :choice(metal)
  expect afterward.get(has_pool) == saved.answers.get(has_pool)
}

test "a question with a new meaning keeps whatever it has" {
  var form = small_form(), saved = saved_as([(age, :number(5)), (material, :choice(metal))])
  form[1].meaning = 1
  since: Answer? = each(none, some(Answer.choice(slate)))
  if since is not none { saved.set(material, 1, since) }
  (listed, afterward) = go_back(form, saved)
  expect listed == ["Age"] and afterward.get(material) == since
}

test "an answer that's no longer offered doesn't take the place of one that counts" {
  var form = small_form()
  form[0].kind = :number(Scale { unit: :years, least: 0, most: 3 })
  form[1].kind = :choice(form[1].kind.choices().filter(it => it.id != metal))
  saved = saved_as([(age, :number(3)), (material, :choice(slate))])
  (listed, afterward) = go_back(form, saved)
  expect listed == [] and afterward == saved.answers
}

test "a removed question isn't listed, and an answer that doesn't count is replaced" {
  var form = small_form()
  _ = form.remove(1)
  (listed, afterward) = go_back(form, saved_as([(age, :number(99)), (material, :choice(slate))]))
  expect listed == ["Age"] and afterward == saved_as([(age, :number(4))]).answers
}
