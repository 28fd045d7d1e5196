// A note only overrides another on the same subject, so "Roof" and "roof " mustn't become two.
import ./advice { Subject }
import ./names { key, tidy }

// Returns what was typed as it's spelled among the `known` subjects, or none if it's blank.
pub fn usual_spelling(typed: Str, known: [Subject]) -> Subject? {
  claim (result is none)
    == (not is_usable(typed) and every it in known { key(it) != key(tidy(typed)) })
  claim if result is some(subject) {
    key(subject) == key(tidy(typed))
      and (known.has(subject) or every it in known { not clash(it, subject) })
  }

  tidied = tidy(typed)
  wanted = key(tidied)
  if known.first_where(subject => key(subject) == wanted) is some(subject) { return subject }
  Subject.of(tidied)
}

// Whether each subject has only one spelling among them.
pub fn agree(all: [Subject]) -> Bool {
  claim result == every first in all {
    every second in all { not clash(first, second) }
  }

  keyed = all.map(subject => (key(subject), copy subject))
  spellings = Map.of(keyed, pair => pair)

  // So a subject that isn't its key's spelling clashes with the one that is.
  prove every subject in all { key(subject) returns _ }
  prove every name, subject in spellings { all.has(subject) and key(subject) == name }

  keyed.all(((name, subject)) => spellings.get(name) == subject)
}

// Whether something is left of it once it's tidied.
pub spec fn is_usable(typed: Str) -> Bool { Subject.of(tidy(typed)) is not none }

// Whether they differ, but read the same.
pub spec fn clash(first: Str, second: Str) -> Bool {
  first != second and key(first) returns _ and key(second) returns _ and key(first) == key(second)
}

expect usual_spelling(" home  BUSINESS ", ["Roof", "Home business"]) == "Home business"
expect usual_spelling(" Wood  stoves", ["Roof"]) == "Wood stoves"
expect usual_spelling("\u{a0}", ["Roof"]) is none
expect usual_spelling("Home\u{a0}business", ["Home business"]) == "Home business"
expect usual_spelling("Wood\u{2003} stoves", []) == "Wood stoves"
