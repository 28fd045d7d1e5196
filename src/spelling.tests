// Names that read the same count as the same, however they were typed or pasted. The claims take
// the code's word for which those are, so these tests draw many ways to write one.
import ../share/names
import ../share/subjects
import ./questionnaire
import ./state { empty_state }
import ./support/underwriters { asking, one_of }

const plain = "owner's fire-proof café"

// Picks one way to write the character, and may put an invisible one after it.
data Disguise { form: u8, invisible: u8? }

fn disguised(disguises: [Disguise]) -> Text {
  var typed = "", at = 0
  for char in plain.chars {
    disguise = disguises.get(at) else Disguise { form: 0, invisible: none }
    forms = ways_to_write("{char}")
    typed.add(forms[Int(disguise.form) % forms.size])
    if disguise.invisible is some(n) and at % 2 == 0 {
      typed.add(invisibles[Int(n) % invisibles.size])
    }

    at += 1
  }

  typed
}

fn ways_to_write(char: Str) -> List<Text> {
  match char {
    " " => [" ", "  ", "\t", "\u{a0}", "\u{2009}", "\u{3000}"]
    "'" => ["'", "\u{2019}", "\u{2018}", "\u{2bc}"]
    "-" => ["-", "\u{2010}", "\u{2011}", "\u{2013}", "\u{2014}", "\u{2212}"]
    "é" => ["é", "É", "e\u{301}"]
    "o" => ["o", "O", "\u{ff4f}"]
    else => [Text(char), char.upper_ascii()]
  }
}

// A soft hyphen, the zero-width spaces and joiners, direction marks and a variation selector.
const invisibles: List<Text> = [
  "\u{ad}",
  "\u{200b}",
  "\u{200c}",
  "\u{200d}",
  "\u{2060}",
  "\u{feff}",
  "\u{200e}",
  "\u{202c}",
  "\u{fe0f}",
]

test "a subject that reads like another takes its spelling" (disguises: List<Disguise>) {
  expect subjects.usual_spelling(disguised(disguises), ["Roof", plain]) == plain
}

test "a question or a choice that reads like another is refused" (disguises: List<Disguise>) {
  var db = empty_state()
  _ = questionnaire.append(edit db, asking(plain))
  expect questionnaire.append(edit db, asking(disguised(disguises))) fails e
    and e.message == "Another question has that name."
  expect questionnaire.append(edit db, asking("Use", one_of([plain, disguised(disguises)]))) fails e
    and e.message == "Two of the choices are the same."
}

test "a choice's name can't pass to another in disguise" (disguises: List<Disguise>) {
  retyped = one_of(["Other", disguised(disguises)])
  expect retyped.choice_with_taken_name(one_of([plain, "Shop"]))?.id == 2
}

test "subjects that read differently stay apart" {
  other = each(
    "owners fire-proof café",
    "owner's fireproof café",
    "owner's fire-proof cafe",
    "owner's fire-proof cafés",
    "owner'sfire-proof café",
  )
  expect subjects.usual_spelling(other, [plain]) == other
}

test "a subject with nothing to see in it is blank" {
  expect subjects.usual_spelling(" {invisibles[each(0..invisibles.size)]}", []) is none
}

test "a space between two letters or digits counts, and so do accents and other alphabets" {
  (known, typed) = each(
    ("Re cover", "Recover"),
    ("Resume", "Résumé"),
    ("Zone 1 2", "Zone 12"),
    ("Wind/hail", "Wind hail"),
    ("Flood", "Flo\u{43e}d"),
    ("नई छत की जाँच", "नई छत कीजाँच"),
    ("Zoe¨", "Zoë"),
    ("'Q'", "“Q”"),
  )

  expect subjects.usual_spelling(typed, [known]) == typed
}

test "two choices can't differ only in the spaces round a slash" {
  var db = empty_state()
  expect questionnaire.append(edit db, asking("Peril", one_of([
    "Wind/hail", "Wind / hail",
  ]))) fails e and e.message == "Two of the choices are the same."
}

// ## Any name, however it's spaced and quoted

// Each row is one thing to a reader, in all the ways to write it.
const words: List<Text> = ["roof Roof", "12 １２", "é É e\u{301}", "की", "屋根"]

const signs: List<Text> = [
  "' ‘ ’ ‚ ‛ ʼ ´ ` ‹ › \u{ff07} \u{ff40} \u{1ffd}",
  "\" “ ” „ \u{201f} « » \u{ff02}",
  "- – — −",
  "/ \u{ff0f}",
  "&",
  "(",
  ".",
  "$",
]

const gaps: List<Text> = ["", " ", "  ", "\u{a0}", "\u{202f}", " \u{200b} "]

data Piece { row: u8, way: u8, gap_before: u8 }

// Returns the name as it's typed, and in its plainest form.
fn written(pieces: [Piece]) -> (Text, Text) {
  var typed = "", plainest = "", follows_word = false
  for piece in pieces {
    row = Int(piece.row) % (words.size + signs.size)
    (ways, gap) = ((words + signs)[row].words().list(), gaps[Int(piece.gap_before) % gaps.size])
    typed.add("{gap}{ways[Int(piece.way) % ways.size]}")
    if follows_word and row < words.size and not gap.is_empty() { plainest.add(" ") }
    plainest.add(ways[0])
    follows_word = row < words.size
  }

  (typed, plainest)
}

test "names are the same exactly when they have the same words and signs, and the same word breaks" (
  pieces: List<Piece>,
  at: u8,
  replacement: Piece,
) {
  (typed, plainest) = written(pieces)
  expect names.are_same(typed, plainest)

  var edited = copy pieces
  if edited.is_empty() {
    edited.push(replacement)
  } else {
    edited[Int(at) % pieces.size] = replacement
  }

  (retyped, now) = written(edited)
  expect names.are_same(typed, retyped) == (plainest == now)
}

test "each way to write a sign is the same, with or without spaces round it" {
  for row in signs {
    ways = row.words().list()
    for way in ways {
      for gap in gaps { expect names.are_same("a{gap}{way}{gap}1", "a{ways[0]}1") }
    }
  }
}
