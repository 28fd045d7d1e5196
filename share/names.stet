// When two names that people typed are the same one. Text that's pasted from a memo, or typed on a
// phone, can differ in ways that a reader doesn't notice.
import unicode

// Leaves out invisible characters, and puts one ordinary space between words.
pub fn tidy(typed: Str) -> Text {
  var visible = ""
  for char in typed.chars {
    if not unicode.is_default_ignorable(char) { visible.push_char(char) }
  }

  unicode.words(visible).join(" ")
}

// Names have the same key if they differ only in case, in what `tidy` changes, in spaces that
// aren't between two letters or digits, or in how a letter, a quotation mark or a dash is drawn.
// Accents count.
pub fn key(name: Str) -> Text {
  // NFKC would split ´ into a space and an accent, but it also turns other characters into marks.
  before_nfkc = with_plain_marks(unicode.nfc(tidy(name)))
  unicode.name_key(without_idle_spaces(with_plain_marks(unicode.nfkc(before_nfkc))))
}

pub fn are_same(first: Str, second: Str) -> Bool { first == second or key(first) == key(second) }

fn with_plain_marks(name: Str) -> Text {
  var plain = ""
  for char in name.chars { plain.push_char(plain_form(char)) }
  plain
}

table plain_form(char: Char) -> Char {
  '‘' or '’' or '‚' or '‛' or 'ʼ'       => '\''
  '´' or '`' or '‹' or '›'              => '\''
  '“'..='\u{201f}' or '«' or '»'        => '"'
  '\u{2010}'..='\u{2015}' or '\u{2212}' => '-'
  else                                  => char
}

// An accent is part of whatever it follows, so a space that carries one stays.
fn without_idle_spaces(name: Str) -> Text {
  var kept = "", follows_space = false, follows_word = false
  for char in name.chars {
    if char != ' ' {
      is_accent = unicode.mark_category(char) is not none
      is_word = if is_accent {
        follows_word and not follows_space
      } else {
        unicode.is_word_char(char)
      }

      if follows_space and (is_accent or (follows_word and is_word)) { kept.push(' ') }
      kept.push_char(char)
      follows_word = is_word
    }

    follows_space = char == ' '
  }

  kept
}

expect key("TOITURE ÂGÉE") == key("toiture\u{202f}a\u{302}gée")
expect key("“As is”") == key(`"as is"`)
expect key("Zoe ¨ x") == key("Zoe¨x")
expect key("Roof") != key("Roofs") and key("Re cover") != key("Recover")
