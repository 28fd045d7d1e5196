// A homeowners form and its notes, for trying the app. The advice is made up.
import calls
import server/backend { Staff, Tx }
import ../share/advice { Advice }
import ../share/conditions { Condition, Range }
import ../share/questions { Choice, Kind, Scale, Unit, no, yes }
import ./questionnaire
import ./questionnaire { QuestionFields }
import ./notes
import ./state { State }

export mutation load(_: Staff, edit db: State, edit tx: Tx) {
  if not db.form.is_empty() or db.notes.size() > 0 {
    fail calls.invalid("The sample can only be loaded while there are no questions and no notes.")
  }

  asked = add_questions(edit db)
  for advice in roof_advice(asked) + business_advice(asked) + other_advice(asked) {
    invariant db.spells_subjects_one_way()

    _ = notes.add(edit db, tx, advice)
  }
}

// ## The form

// The questions' ids.
data Asked {
  use: Int,
  cost: Int,
  roof_age: Int,
  roof: Int,
  business: Int,
  visitors: Int,
  pool: Int,
  fence: Int,
  claims: Int,
}

// A choice's id is its place in its list.
const primary_home = 1
const second_home = 2
const rental = 3
const shingle = 1
const metal = 2
const slate = 3
const shake = 4

fn add_questions(edit db: State) -> Asked {
  uses_of_home = choices(["Primary home", "Second home", "Short-term rental"])
  roofs = choices(["Asphalt shingle", "Metal", "Tile or slate", "Wood shake"])
  Asked {
    use: ask(edit db, "Use of home", "How is the home used?", uses_of_home),
    cost: ask(
      edit db,
      "Rebuild cost",
      "What would it cost to rebuild?",
      number(:dollars, 50_000, 10_000_000),
      hint: "Leave out the value of the land.",
    ),
    roof_age: ask(
      edit db,
      "Roof age",
      "How old is the roof?",
      number(:years, 0, 150),
      hint: "Count from its last full replacement.",
    ),
    roof: ask(edit db, "Roof material", "What is the roof made of?", roofs),
    business: ask(
      edit db,
      "Home business",
      "Is a business run from the home?",
      :yes_no,
      hint: "Remote work for an employer doesn't count.",
    ),
    visitors: ask(
      edit db,
      "Weekly clients",
      "How many clients visit in a week?",
      number(:plain, 0, 500),
    ),
    pool: ask(edit db, "Pool", "Is there a swimming pool?", :yes_no),
    fence: ask(edit db, "Fenced yard", "Is the yard fenced, with a gate that locks?", :yes_no),
    claims: ask(
      edit db,
      "Recent claims",
      "How many claims in the last five years?",
      number(:plain, 0, 20),
    ),
  }
}

fn ask(edit db: State, label: Str, prompt: Str, kind: Kind, hint: Str = "") -> Int {
  questionnaire.append(edit db, QuestionFields { label, prompt, hint, kind })
}

fn choices(labels: [Str]) -> Kind {
  :choice(List.filled_by(labels.size, i => Choice { id: i + 1, label: labels[i] }))
}

fn number(unit: Unit, least: Int, most: Int) -> Kind { :number(Scale { unit, least, most }) }

// ## The notes

fn roof_advice(asked: Asked) -> List<Advice> {
  [
    Advice {
      subject: "Roof",
      level: :act,
      title: "Get a roof inspection before binding",
      body: "The report has to be under a year old, and give the roof at least five more years.",
      source: "Memo 24-03",
      conditions: [at_least(asked.roof_age, 15)],
    },
    Advice {
      subject: "Roof",
      level: :inform,
      title: "No inspection for metal, tile or slate",
      body: "These last much longer than shingle. One clear photo of each slope is enough.",
      source: "Memo 25-11",
      conditions: [between(asked.roof_age, 15, 40), one_of(asked.roof, [metal, slate])],
    },
    Advice {
      subject: "Roof",
      level: :decline,
      title: "We don't write worn-out shingle roofs",
      body: "Offer to quote again once the customer has a signed contract to replace it.",
      source: "Memo 26-02",
      conditions: [at_least(asked.roof_age, 25), one_of(asked.roof, [shingle])],
    },
    Advice {
      subject: "Roof",
      level: :refer,
      title: "Refer every wood shake roof",
      body: "Send proof of fire-retardant treatment, and say how close the nearest trees are.",
      source: "Memo 23-08",
      conditions: [one_of(asked.roof, [shake])],
    },
  ]
}

fn business_advice(asked: Asked) -> List<Advice> {
  has_business = one_of(asked.business, [yes])
  [
    Advice {
      subject: "Home business",
      level: :act,
      title: "Add the home business endorsement",
      body: "Without it, business property is covered only to $2,500, and liability not at all.",
      source: "Memo 22-14",
      conditions: [has_business],
    },
    Advice {
      subject: "Home business",
      level: :refer,
      title: "A busy business needs a commercial policy",
      body: "The endorsement doesn't stretch this far. Refer the customer to the small business desk.",
      source: "Memo 25-06",
      conditions: [has_business, at_least(asked.visitors, 10)],
    },
    Advice {
      subject: "Occupancy",
      level: :act,
      title: "Ask for a water shut-off device",
      body: "A leak in an empty house can run for weeks. Get the make and the date that it was fitted.",
      conditions: [one_of(asked.use, [second_home, rental])],
    },
    Advice {
      subject: "Occupancy",
      level: :refer,
      title: "Short-term rentals go on the landlord form",
      body: "That form has its own rule on leaks. Send the listing, and the nights rented last year.",
      source: "Memo 26-09",
      conditions: [one_of(asked.use, [rental])],
    },
  ]
}

fn other_advice(asked: Asked) -> List<Advice> {
  has_pool = one_of(asked.pool, [yes])
  [
    Advice {
      subject: "Pool",
      level: :inform,
      title: "Recommend $500,000 of liability cover",
      body: "Mention an umbrella policy too, above all if there's a slide or a diving board.",
      conditions: [has_pool],
    },
    Advice {
      subject: "Pool",
      level: :decline,
      title: "We don't write unfenced pools",
      body: "We can reconsider with photos of a four-foot fence and a self-locking gate.",
      source: "Memo 21-05",
      conditions: [has_pool, one_of(asked.fence, [no])],
    },
    Advice {
      subject: "Claims",
      level: :refer,
      title: "Refer with the loss history",
      body: "Give each claim's date, cause and amount, and say what was repaired.",
      source: "Memo 24-10",
      conditions: [at_least(asked.claims, 2)],
    },
    Advice {
      subject: "Claims",
      level: :inform,
      title: "Offer the claim-free discount",
      body: "It takes 10% off the premium for a primary home.",
      conditions: [between(asked.claims, 0, 0), one_of(asked.use, [primary_home])],
    },
    Advice {
      subject: "Binding authority",
      level: :refer,
      title: "This is above your binding authority",
      body: "Attach the rebuild estimate. An underwriter will answer within one working day.",
      source: "Memo 26-01",
      conditions: [at_least(asked.cost, 1_500_000)],
    },
  ]
}

fn at_least(question: Int, low: Int) -> Condition {
  Condition { question, test: :range(Range { low }) }
}

fn between(question: Int, low: Int, high: Int) -> Condition {
  Condition { question, test: :range(Range { low, high }) }
}

fn one_of(question: Int, ids: [Int]) -> Condition { Condition { question, test: :one_of(ids) } }
