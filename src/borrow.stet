// Text that isn't listed borrows from a spelling that differs only in its capitals, or in how its
// accents and apostrophes are typed. This chooses the spelling. In borrow/, `typing` has the ways
// that a word can be typed, and `pattern` and `unusual` search a dictionary for the rarer ones.
import ./borrow/typing { Case }
import ./dictionary { Dictionary }
import ./phonics { Word }

// Sets `word` to the one that's borrowed, or returns false if there's none. The text itself is
// never tried, since a U+FFFD in it may stand for a bad byte.
pub fn find(opened: Dictionary, text: Str, edit word: Word) -> Bool {
  claim if succeeds and result { word.is_whole() }
  claim if opened.is_in_order() { succeeds }

  forms = typing.forms_of(text)
  for form in forms {
    if form != text and opened.find_into(form, edit word) { return true }
  }

  for case in Case.all {
    for form in forms {
      spelling = typing.in_case(form, case)
      if spelling != text and opened.find_into(spelling, edit word) { return true }
    }
  }

  // A spelling that's typed in any other way comes last.
  opened.first_with_key_of(text) is some(spelling)
    and spelling != text
    and opened.find_into(spelling, edit word)
}
