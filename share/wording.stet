// Numbers and conditions in words, and typed numbers back from them.
import ./advice { Note }
import ./conditions { Condition, Range }
import ./questions { Answer, Question, Unit }

pub table unit_name(unit: Unit) -> Str {
  :plain       => "No unit"
  :years       => "years"
  :dollars     => "dollars"
  :feet        => "feet"
  :square_feet => "sq ft"
  :miles       => "miles"
  :percent     => "percent"
}

pub fn amount(unit: Unit, number: Int) -> Text {
  match (unit, number) {
    (:plain, _) => digits(number)
    (:dollars, _) => "${number.with_commas()}"
    (:percent, _) => "{digits(number)}%"
    (:years, 1) => "1 year"
    (:feet, 1) => "1 foot"
    (:miles, 1) => "1 mile"
    else => "{digits(number)} {unit_name(unit)}"
  }
}

// Four digits get no comma, since they may be a year.
pub fn digits(number: Int) -> Text {
  if -10_000 < number < 10_000 { "{number}" } else { number.with_commas() }
}

pub fn span(unit: Unit, low: Int, high: Int) -> Text {
  if low == high { return amount(unit, low) }
  "{if unit is :dollars { amount(unit, low) } else { digits(low) }} to {amount(unit, high)}"
}

// `given` has to be an answer that the question accepts.
pub fn answer(question: Question, given: Answer) -> Text {
  if question.kind is :number(scale) and given is :number(number) {
    return amount(scale.unit, number)
  }

  choices = question.kind.choices()
  choices.first_where(it => given == :choice(it.id))?.label else panic("it isn't offered")
}

// The answers that meet a condition: a range such as "15 years or more", or each of its choices.
pub fn alternatives(question: Question, condition: Condition) -> List<Text> {
  if question.kind is :number(scale) and condition.test is :range(range) {
    return [range_text(scale.unit, range)]
  }

  question.kind.choices()
    .filter(it => condition.test.passes(:choice(it.id)))
    .map(it => Text(it.label))
}

fn range_text(unit: Unit, range: Range) -> Text {
  match (range.low, range.high) {
    (some(low), some(high)) => span(unit, low, high)
    (some(low), none) => "{amount(unit, low)} or more"
    (none, some(high)) => "{amount(unit, high)} or less"
    (none, none) => "any number"
  }
}

// Reads a number such as "$450,000". Commas have to be in threes, so that "1,5" isn't taken for 15.
pub fn read_number(typed: Str) -> Int? {
  bare = typed.trim().strip_prefix("$") else typed.trim()
  number = try bare.replace(",", "").to_int()
  if not bare.has(',') or bare == number.with_commas() { number } else { none }
}

// The notes' headlines, as in “One” and “Another”.
pub fn titles(notes: [Note], joined_by: Str) -> Text {
  notes.map(note => "“{note.advice.title}”").join(" {joined_by} ")
}
