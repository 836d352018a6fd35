// A hash that's the same for a text and for any listed word that it could borrow from. Most
// stretches of a book aren't known, and this rules them out without trying each case and form.
//
// It's a sum over the characters, so a stretch's fingerprint is the sum of its pieces', and the
// order of a letter's accents doesn't matter.
import ./borrow/typing

pub type Fingerprint = u64

pub fn of(text: Str) -> Fingerprint {
  var sum = u64(0)
  for char in typing.folded(text).chars { sum +%= weight(typing.straightened(char)) }

  sum
}

// The number of characters in that sum, which is the same for the same texts.
pub fn size_of(text: Str) -> Size {
  if text.is_ascii() { text.size } else { typing.folded(text).char_count() }
}

// A space is in no piece, so it weighs nothing.
fn weight(char: Char) -> u64 {
  if char == ' ' { return 0 }

  spread = u64(Int(char)) *% multiplier
  (spread ^ (spread >> 32)) *% multiplier
}

const multiplier: u64 = 0xd134_2543_de82_ef95
