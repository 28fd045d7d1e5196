// A note only overrides another on the same subject, so "Roof" and "roof " mustn't become two.
import unicode
import ./advice { Subject }

// Returns what was typed as it's spelled among the `known` subjects, or none if it's blank.
pub fn usual_spelling(typed: Str, known: [Subject]) -> Subject? {
  tidy = unicode.trim(typed).words().list().join(" ")
  name = unicode.name_key(tidy)
  if known.first_where(subject => unicode.name_key(subject) == name) is some(subject) {
    return subject
  }

  Subject.of(tidy)
}

expect usual_spelling(" home  BUSINESS ", ["Roof", "Home business"]) == "Home business"
expect usual_spelling(" Wood  stoves", ["Roof"]) == "Wood stoves"
expect usual_spelling("\u{a0}", ["Roof"]) is none
