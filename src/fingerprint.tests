import unicode
import ./borrow/typing { Case }
import ./scanned

fn typings_of(text: Str) -> List<Text> {
  forms = typing.forms_of(text)
  forms
    + forms.flat_map(form => Case.all.map(case => typing.in_case(form, case)))
    + [typing.key_of(text)]
}

fn expect_one_fingerprint(text: Str) {
  expected = (of(text), size_of(text))
  for typed in typings_of(text) { expect (of(typed), size_of(typed)) == expected }
}

test "every character has one fingerprint, in each form and case that a guess tries" {
  for code in 0..=0x10ffff {
    char = Char.of(u32(code)) else continue
    expect_one_fingerprint("{char}")
  }
}

// These change with their neighbors, or change places with them.
const unsteady = "aAΣςİıßẞŉǅᾳᾼ한\u{1112}\u{1161}\u{11ab}\u{301}\u{307}\u{323}\u{345}=\u{338}'’ "

test "any text has one fingerprint, the sum of its characters'" (picks: List<u8>, other: Text) {
  chars = unsteady.char_list()
  text = picks.map(pick => "{chars[pick % chars.size]}").join("") + other
  expect_one_fingerprint(text)

  var sum = u64(0)
  for char in text.replace(" ", "").chars { sum +%= of("{char}") }
  expect of(text) == sum
  expect size_of(text) == text.char_list().sum(char => size_of("{char}"))
}

test "a stretch's first word ends at the same place in any spelling that it borrows from" {
  start = each("a", "a'")
  for code in 0..=0x10ffff {
    char = Char.of(u32(code)) else continue
    if unicode.category(char).label is "Cn" | "Co" { continue }

    text = "{start}{char}b"
    expected = scanned.Scanned(text).pieces[0].fingerprint
    for typed in typings_of(text) {
      expect scanned.first_words(typed).any(word => of(word) == expected)
    }
  }
}
