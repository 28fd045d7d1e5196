import ./questions {
  age, answers_of, has_pool, material, metal, no, shingle, slate, small_form, yes,
}

pub fn aged(low: Int?, high: Int?) -> Condition {
  Condition { question: age, test: :range(Range { low, high }) }
}

pub fn made_of(ids: [Int]) -> Condition { Condition { question: material, test: :one_of(ids) } }

pub fn pool(id: Int) -> Condition { Condition { question: has_pool, test: :one_of([id]) } }

test "a range includes both of its ends" {
  verdicts = [1, 2, 4, 5].map(n => verdict([aged(2, 4)], answers_of([(age, :number(n))])))
  expect verdicts == [:ruled_out, :met, :met, :ruled_out]
}

test "a blank is neither a no nor a zero" {
  expect verdict([pool(each(yes, no))], Map()) is :undecided
  expect verdict([aged(none, 0)], Map()) is :undecided
  expect verdict([aged(none, 0)], answers_of([(age, :number(0))])) is :met
}

test "one failed condition rules a note out, and one that's met doesn't decide it" {
  both = [pool(no), made_of([metal, slate])]
  expect verdict(both, answers_of([(material, :choice(shingle))])) is :ruled_out
  expect verdict(both, answers_of([(material, :choice(slate))])) is :undecided
  expect verdict(both, answers_of([(material, :choice(slate)), (has_pool, :choice(no))])) is :met
}

expect verdict([], Map()) is :met

fn first_flaw(conditions: [Condition]) -> Flaw? { conditions[0].flaw(small_form(), conditions) }

test "a condition has to tell some of its question's answers from the others" {
  expect fit(small_form(), [aged(0, 4), made_of([slate]), pool(no)])
  expect first_flaw([Condition { question: 99, test: :one_of([yes]) }]) == :no_such_question
  expect first_flaw([aged(1, none), aged(none, 3)]) == :repeated
  expect first_flaw([each(aged(1, 6), made_of([metal, 99]))]) == :not_offered
  expect first_flaw([Condition { question: age, test: :one_of([yes]) }]) == :not_offered
  expect first_flaw([each(aged(3, 2), made_of([]))]) == :never_met
  expect first_flaw([each(aged(0, 5), aged(none, none), made_of([shingle, metal, slate]))])
    == :always_met
}
