import ./alike
import ./fingerprint

fn expect_one_fingerprint(text: Str) {
  expected = fingerprint.of(text)
  expect fingerprint.of(alike.key_of(text)) == expected
  for form in forms_of(text) {
    expect fingerprint.of(form) == expected
    for case in Case.all { expect fingerprint.of(in_case(form, case)) == expected }
  }
}

test "every character has one fingerprint, in each form and case that a guess tries" {
  for code in 0..=0x10ffff {
    char = Char.of(u32(code)) else continue
    expect_one_fingerprint("{char}")
  }
}

// These change with their neighbors, or change places with them.
const unsteady = "aAΣςİıßẞŉǅᾳᾼ한\u{1112}\u{1161}\u{11ab}\u{301}\u{307}\u{323}\u{345}=\u{338}'’ "

test "so has any text, and it's the sum of its characters'" (picks: List<u8>, other: Text) {
  chars = unsteady.char_list()
  text = picks.map(pick => "{chars[pick % chars.size]}").join("") + other
  expect_one_fingerprint(text)

  var sum = u64(0)
  for char in text.replace(" ", "").chars { sum +%= fingerprint.of("{char}") }
  expect fingerprint.of(text) == sum
}
