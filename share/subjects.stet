// A note only overrides another on the same subject, so "Roof" and "roof " mustn't become two.
import unicode
import ./advice { Subject }

// Returns what was typed as it's spelled among the `known` subjects, or none if it's blank.
pub fn usual_spelling(typed: Str, known: [Subject]) -> Subject? {
  claim (result is none)
    == (not is_usable(typed) and every it in known { key(it) != key(tidy(typed)) })
  claim if result is some(subject) {
    key(subject) == key(tidy(typed))
      and (known.has(subject) or every it in known { not clash(it, subject) })
  }

  tidied = tidy(typed)
  wanted = key(tidied)
  if known.first_where(subject => key(subject) == wanted) is some(subject) { return subject }
  Subject.of(tidied)
}

// Whether each subject has only one spelling among them.
pub fn agree(all: [Subject]) -> Bool {
  claim result == every first in all {
    every second in all { not clash(first, second) }
  }

  keyed = all.map(subject => (key(subject), copy subject))
  spellings = Map.of(keyed, pair => pair)
  keyed.all(((name, subject)) => spellings.get(name) == subject)
}

// Whether something is left of it once it's tidied.
pub spec fn is_usable(typed: Str) -> Bool { Subject.of(tidy(typed)) is not none }

// Whether they differ, but only in case or spacing.
pub spec fn clash(first: Str, second: Str) -> Bool {
  first != second and key(first) returns _ and key(second) returns _ and key(first) == key(second)
}

fn key(subject: Str) -> Text { unicode.name_key(tidy(subject)) }

// Text that's pasted from a memo may have other spaces than ASCII's, such as a no-break space.
fn tidy(typed: Str) -> Text { unicode.words(typed).join(" ") }

expect usual_spelling(" home  BUSINESS ", ["Roof", "Home business"]) == "Home business"
expect usual_spelling(" Wood  stoves", ["Roof"]) == "Wood stoves"
expect usual_spelling("\u{a0}", ["Roof"]) is none
expect usual_spelling("Home\u{a0}business", ["Home business"]) == "Home business"
expect usual_spelling("Wood\u{2003} stoves", []) == "Wood stoves"
expect key("TOITURE ÂGÉE") == key("toiture\u{202f}a\u{302}gée")
expect key("Roof") != key("Roofs") and key("Re cover") != key("Recover")
