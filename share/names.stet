// When two names that people typed are the same one. Text that's pasted from a memo, or typed on a
// phone, can differ in ways that a reader doesn't notice.
import unicode

// Leaves out invisible characters, and puts one ordinary space between words.
pub fn tidy(typed: Str) -> Text {
  var visible = ""
  for char in typed.chars {
    if not unicode.is_default_ignorable(char) { visible.push_char(char) }
  }

  unicode.words(visible).join(" ")
}

// Names have the same key if they differ only in case, in what `tidy` changes, or in how a letter,
// a quotation mark or a dash is drawn. Accents count.
pub fn key(name: Str) -> Text {
  var plain = ""
  for char in unicode.nfkc(tidy(name)).chars { plain.push_char(plain_form(char)) }
  unicode.name_key(plain)
}

pub fn are_same(first: Str, second: Str) -> Bool { first == second or key(first) == key(second) }

table plain_form(char: Char) -> Char {
  '‘' or '’' or 'ʼ'                     => '\''
  '“' or '”'                            => '"'
  '\u{2010}'..='\u{2015}' or '\u{2212}' => '-'
  else                                  => char
}

expect key("TOITURE ÂGÉE") == key("toiture\u{202f}a\u{302}gée")
expect key("“As is”") == key(`"as is"`)
expect key("Roof") != key("Roofs") and key("Re cover") != key("Recover")
