import ./conditions { aged, made_of, pool }
import ./questions {
  age, answers_of, has_pool, material, metal, no, shingle, slate, small_form, yes,
}

fn narrower(narrow: [Condition], wide: [Condition]) -> Bool {
  is_narrower(small_form(), narrow, wide)
}

test "a smaller range, fewer choices or one more condition is narrower" {
  expect narrower([aged(3, none)], [aged(2, none)])
  expect narrower([made_of([slate])], [made_of([metal, slate])])
  expect narrower([pool(yes), aged(2, 4)], [aged(2, 4)])
  expect narrower([pool(yes)], [])
}

test "the same conditions aren't narrower, however they're written" {
  expect not narrower([], [])
  expect not narrower([aged(0, 3)], [aged(none, 3)]) and not narrower([aged(2, 5)], [aged(2, none)])
  expect not narrower(
    [made_of([slate, metal]), pool(no)],
    [pool(no), made_of([metal, slate, metal])],
  )
}

test "having more conditions isn't enough, and nor is overlapping" {
  expect not narrower([aged(1, none), pool(yes)], [aged(2, none)])
  expect not narrower([aged(2, 3)], [aged(3, 5)])
  expect not narrower([aged(2, 2), pool(yes)], [made_of([metal, slate])])
}

// ## Against a model that tries every customer

pub type SmallAge = Int where 0 <= it <= 5

pub data DrawnConditions {
  ages: (SmallAge?, SmallAge?)?,
  materials: (Bool, Bool, Bool)?,
  pool: Bool?,
}

// Leaves out any condition that the server would refuse.
pub fn DrawnConditions.list(self) -> List<Condition> {
  var drawn = List<Condition>()
  if @pool is some(is_yes) {
    drawn.push(pool(if is_yes { yes } else { no }))
  }

  if @ages is some((low, high)) { drawn.push(aged(low, high)) }
  if @materials is some((a, b, c)) {
    offered = [(a, shingle), (b, metal), (c, slate)]
    drawn.push(made_of(offered.filter(it => it.0).map(it => it.1)))
  }

  drawn.filter(condition => conditions.fit(small_form(), [condition]))
}

pub fn every_customer() -> List<Answers> {
  var customers = List<Answers>()
  for years in 0..=5 {
    for roof in [shingle, metal, slate] {
      for swims in [yes, no] {
        customers.push(answers_of([
          (age, :number(years)),
          (material, :choice(roof)),
          (has_pool, :choice(swims)),
        ]))
      }
    }
  }

  customers
}

pub fn is_narrower_by_trying(narrow: [Condition], wide: [Condition]) -> Bool {
  in_narrow = every_customer().filter(it => verdict(narrow, it) is :met)
  in_wide = every_customer().filter(it => verdict(wide, it) is :met)
  in_narrow.all(customer => in_wide.has(customer)) and in_narrow.size < in_wide.size
}

test "narrower and overlapping go by who meets the conditions" (
  a: DrawnConditions,
  b: DrawnConditions,
) {
  (first, second) = (a.list(), b.list())
  expect narrower(first, second) == is_narrower_by_trying(first, second)
  expect can_overlap(small_form(), first, second)
    == every_customer().any(it => verdict(first + second, it) is :met)
}
