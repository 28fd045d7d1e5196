// A small form, which the other tests in this folder use too.
pub const age = 1
pub const material = 2
pub const has_pool = 3

pub const shingle = 10
pub const metal = 20
pub const slate = 30

pub fn small_form() -> List<Question> {
  materials: List<Choice> = [
    Choice { id: shingle, label: "Shingle" },
    Choice { id: metal, label: "Metal" },
    Choice { id: slate, label: "Slate" },
  ]

  years = Scale { unit: :years, least: 0, most: 5 }
  [
    Question { id: age, label: "Age", prompt: "How old?", kind: :number(years) },
    Question { id: material, label: "Material", prompt: "Made of?", kind: :choice(materials) },
    Question { id: has_pool, label: "Pool", prompt: "A pool?", kind: :yes_no },
  ]
}

pub fn answers_of(given: [(Int, Answer)]) -> Answers { Map.of(given, pair => pair) }

pub fn saved_as(given: [(Int, Answer)]) -> SavedAnswers {
  SavedAnswers { answers: answers_of(given) }
}

test "a question accepts its limits and its choices, and nothing else" {
  form = small_form()
  expect [-1, 0, 5, 6].filter(n => form[0].kind.accepts(:number(n))) == [0, 5]
  expect form[1].kind.accepts(:choice(slate)) and not form[1].kind.accepts(:choice(yes))
  expect form[2].kind.accepts(:choice(each(yes, no))) and not form[2].kind.accepts(:choice(0))
  expect not form[0].kind.accepts(:choice(1)) and not form[2].kind.accepts(:number(1))
}

test "an answer that the form no longer offers counts as unanswered" {
  saved = saved_as([(age, :number(6)), (material, :choice(metal)), (99, :choice(no))])
  expect accepted(small_form(), saved) == answers_of([(material, :choice(metal))])
}

test "an answer only counts for the meaning that it was given to" {
  var form = small_form(), saved = saved_as([(age, :number(3)), (has_pool, :choice(no))])
  form[2].meaning = 2
  expect accepted(form, saved) == answers_of([(age, :number(3))])
  saved.set(has_pool, each(1, 3), Answer.choice(no))
  expect accepted(form, saved) == answers_of([(age, :number(3))])
  saved.set(has_pool, 2, Answer.choice(yes))
  expect accepted(form, saved) == answers_of([(age, :number(3)), (has_pool, :choice(yes))])
}

test "a form is sound only if each question has its own id and at least two answers" {
  expect is_sound([]) and is_sound(small_form())
  expect not is_sound(small_form() + small_form()[..1])

  tin = Choice { id: 1, label: "Tin" }
  kind = each(
    Kind.number(Scale { unit: :years, least: 5, most: 5 }),
    Kind.choice([tin]),
    Kind.choice([tin, Choice { id: 1, label: "Slate" }]),
  )
  expect not is_sound([Question { ..small_form()[0], kind }])
}
