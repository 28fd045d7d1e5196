// The form's questions, and the answers that each one accepts.
import json { Json }
import ./names

// A form shows the message that follows each `where`.
pub type Label = Text
  where not it.is_blank() and it.char_count() <= 40, "Enter up to 40 characters."

pub type Prompt = Text
  where not it.is_blank() and it.char_count() <= 200, "Enter a question of up to 200 characters."

pub type Hint = Text where it.char_count() <= 300, "Keep the hint to 300 characters."

pub type Amount = Int
  where -1_000_000_000_000 <= it <= 1_000_000_000_000, "Enter a whole number of up to a trillion."

pub type Unit = plain | years | dollars | feet | square_feet | miles | percent

// The whole numbers from `least` to `most`, including both.
pub data Scale { unit: Unit, least: Amount, most: Amount }

// Answers and notes name a choice by its id, so its label can be reworded.
pub data Choice { key id: Int, label: Label }

pub type Kind = yes_no | choice(List<Choice>) | number(Scale)

// `label` names the question in a note's conditions, and `prompt` is what the customer is asked.
pub data Question {
  key id: Int,
  label: Label,
  prompt: Prompt,
  hint: Hint = "",
  kind: Kind,
  meaning: Int = 0,  // This goes up each time that an underwriter gives it a new meaning.
}

// Everyone who is signed in may read all of a question.
pub Question is Json

pub type Answer = choice(Int) | number(Int)

// By question id. An unanswered question has no entry, so there's no value to mistake for a no.
pub type Answers = Map<Int, Answer>

// All that a customer has answered, of which `accepted` gives the part that counts. `meanings` has
// the meaning that each question had when it was answered, unless that was 0.
pub data SavedAnswers { answers: Answers = Map(), meanings: Map<Int, Int> = Map() }

// The form is meant to be short enough to go through on the phone.
pub const max_questions = 40
pub const max_choices = 60

pub const yes = 1
pub const no = 2

pub fn find(form: [Question], id: Int) -> read Question? {
  claim if result is some(found) {
    form.has(found) and found.id == id
  } else {
    every question in form { question.id != id }
  }

  form.first_where(question => question.id == id)
}

pub fn Kind.choices(self) -> List<Choice> {
  match self {
    :yes_no => [Choice { id: yes, label: "Yes" }, Choice { id: no, label: "No" }]
    :choice(choices) => choices
    :number(_) => []
  }
}

pub fn Kind.accepts(self, answer: Answer) -> Bool {
  // It accepts just what the form shows: one of its choices, or a number within its limits.
  claim if answer is :choice(id) {
    result == any choice in @choices() { choice.id == id }
  }

  claim if answer is :number(number) {
    result == (self is :number(scale) and not (number < scale.least or number > scale.most))
  }

  match (self, answer) {
    (:yes_no, :choice(id)) => id == yes or id == no
    (:choice(choices), :choice(id)) => choices.any(choice => choice.id == id)
    (:number(scale), :number(number)) => scale.least <= number <= scale.most
    else => false
  }
}

// Whether the form is within its limits, and each question has its own id and two or more answers.
pub fn is_sound(form: [Question]) -> Bool {
  claim result
    == (form.size <= max_questions
      and form.all_distinct(question => question.id)
      and every question in form { question.kind.is_sound() })

  form.size <= max_questions
    and Set.of(form.map(question => question.id)).size == form.size
    and form.all(question => question.kind.is_sound())
}

pub fn Kind.is_sound(self) -> Bool {
  match self {
    :yes_no => true
    :choice(choices) => 2 <= choices.size <= max_choices
      and Set.of(choices.map(choice => choice.id)).size == choices.size
    :number(scale) => scale.least < scale.most
  }
}

// Whether an answer that was given to `earlier` still means the same. 20 years isn't 20 miles.
pub fn Kind.keeps_meaning_of(self, earlier: Kind) -> Bool {
  // The rules and the code both call this, so only this claim would notice a mistake in it.
  claim result
    == ((self is :yes_no) == (earlier is :yes_no)
      and (self is :choice(_)) == (earlier is :choice(_))
      and if self is :number(now) and earlier is :number(was) { now.unit == was.unit })

  match (self, earlier) {
    (:yes_no, :yes_no) | (:choice(_), :choice(_)) => true
    (:number(scale), :number(earlier_scale)) => scale.unit == earlier_scale.unit
    else => false
  }
}

// Finds a choice that has taken the name of a different one in `earlier`. Answers and notes follow
// the id, so if Metal and Shingle traded names, every metal roof would become a shingle one.
pub fn Kind.choice_with_taken_name(self, earlier: Kind) -> Choice? {
  claim (result is none) == every choice in @choices() {
    every other in earlier.choices() {
      if names.are_same(other.label, choice.label) {
        any own in earlier.choices() {
          own.id == choice.id and names.are_same(own.label, choice.label)
        }
      }
    }
  }

  were = earlier.choices()
  @choices().first_where(choice => {
    not were.any(it => it.id == choice.id and names.are_same(it.label, choice.label))
      and were.any(it => names.are_same(it.label, choice.label))
  })
}

// Whether anything that an agent reads has changed, other than by adding, removing or moving
// choices. Only an underwriter can say whether that changes the meaning.
pub fn Question.is_rewording_of(self, earlier: Question) -> Bool {
  were = earlier.kind.choices()
  (@prompt, @label, @hint) != (earlier.prompt, earlier.label, earlier.hint)
    or @kind.choices().any(now => were.any(was => was.id == now.id and was.label != now.label))
}

// An answer of none clears the question.
pub fn with_answer(take answers: Answers, id: Int, answer: Answer?) -> Answers {
  claim every other: Int {
    result.get(other) == if other == id { answer } else { (old answers).get(other) }
  }

  if answer is some(given) { answers[id] = given } else { _ = answers.swap_remove(id) }
  answers
}

pub fn SavedAnswers.meaning_of(self, id: Int) -> Int { @meanings.get(id) else 0 }

// `meaning` is the one that the customer was asked. An answer of none clears the question.
pub fn SavedAnswers.set(edit self, id: Int, meaning: Int, answer: Answer?) {
  claim @answers.get(id) == answer
  claim if answer is none { not @meanings.has(id) } else { @meaning_of(id) == meaning }
  claim every other: Int {
    other == id
      or (@answers.get(other) == (old self).answers.get(other)
        and @meaning_of(other) == (old self).meaning_of(other))
  }

  @answers = with_answer(@answers, id, answer)
  if answer is none or meaning == 0 {
    _ = @meanings.swap_remove(id)
  } else {
    @meanings[id] = meaning
  }
}

// Leaves out the saved answers that the form no longer offers, and those that were given to another
// meaning of their question, so that they count as unanswered.
pub fn accepted(form: [Question], saved: SavedAnswers) -> Answers {
  claim every id: Int {
    result.get(id) == if is_accepted(form, saved, id) { saved.answers.get(id) } else { none }
  }

  var answers = copy saved.answers
  answers.retain((id, answer) => {
    find(form, id) is some(question)
      and question.kind.accepts(answer)
      and question.meaning == saved.meaning_of(id)
  })

  answers
}

spec fn is_accepted(form: [Question], saved: SavedAnswers, id: Int) -> Bool {
  saved.answers.get(id) is some(answer)
    and find(form, id) is some(question)
    and question.kind.accepts(answer)
    and question.meaning == (saved.meanings.get(id) else 0)
}
