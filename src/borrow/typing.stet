// The ways in which one word can be typed: with other capitals, and other forms of its accents and
// apostrophes. These functions have to agree:
//
// - Texts with the same key have the same key codes, but for the order of their accents.
// - A text, its forms, their cases and its key all fold to the same characters, in some order.
//
// The tests of `pattern` and `fingerprint`, which rely on that, try it on every character.
import unicode

// In print and in a list, an accent may be composed or separate, and an apostrophe straight or
// curly. Returns the ways that some text might be typed, with the most usual first.
pub fn forms_of(text: Str) -> List<Text> {
  if text.is_ascii() and not text.has('\'') { return [text] }

  var forms = List<Text>()
  for normal in [unicode.nfc(text), unicode.nfd(text)] {
    forms.push_unique(normal.replace("’", "'"))
    forms.push_unique(normal.replace("'", "’"))
  }

  forms.push_unique(text)
  forms
}

pub type Case = lower | capitalized | upper

pub inline fn in_case(spelling: Str, case: Case) -> Text {
  if spelling.is_ascii() { ascii_in_case(spelling, case) } else { unicode_in_case(spelling, case) }
}

fn unicode_in_case(spelling: Str, case: Case) -> Text {
  match case {
    :lower => unicode.lower(spelling)
    :capitalized => {
      lower = unicode.lower(spelling)
      initial = unicode.first_graphemes(lower, 1)
      unicode.upper(initial) + lower.trim_prefix(initial)
    }
    :upper => unicode.upper(spelling)
  }
}

fn ascii_in_case(spelling: Str, case: Case) -> Text {
  match case {
    :lower => spelling.lower_ascii()
    :capitalized => {
      initial = spelling.first_bytes(1)
      initial.upper_ascii() + spelling[initial.size..].lower_ascii()
    }
    :upper => spelling.upper_ascii()
  }
}

// A text can borrow from any spelling that has the same key.
pub fn key_of(text: Str) -> Text {
  if text.is_ascii() {
    text.lower_ascii()
  } else {
    unicode.nfd(unicode.lower(text)).replace("’", "'")
  }
}

// Adds the code points that a character has in a key. Its neighbors may move an accent, and decide
// which small sigma is written, so both of those are taken as one.
pub fn add_key_codes(char: Char, edit codes: List<Int>) {
  match char {
    '’' => codes.push(Int('\''))
    'ς' => codes.push(Int('σ'))
    'İ' => codes.extend([Int('i'), 0x307])  // No other capital is two characters in lower case.
    else => unicode.push_nfd_codes(edit codes, unicode.lower_char(char))
  }
}

// Most of a list is typed in one of these ways, which the index can be asked for.
pub fn usual_spellings(key: Str) -> List<Text> {
  if key.is_ascii() { return [key, key.upper_ascii()] }

  composed = unicode.nfc(key)
  [key, unicode.upper(composed), composed]
}

// A fingerprint is made of these characters, each of which is then straightened. This is coarser
// than a key, since a text also borrows from its capitals, as "ß" does from "SS".
pub fn folded(text: Str) -> Text {
  if text.is_ascii() { text.upper_ascii() } else { unicode.nfd(unicode.upper(unicode.lower(text))) }
}

pub inline fn straightened(char: Char) -> Char {
  if char == '’' { '\'' } else { char }
}
