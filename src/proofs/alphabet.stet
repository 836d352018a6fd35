// Why letters and text stand for each other.
part of alphabet

spec fn id_in(ascii_ids: [Letter?; 128], other_ids: Map<Char, Letter>, char: Char) -> Letter? {
  if Int(char) < 128 { ascii_ids[Int(char)] } else { other_ids.get(char) }
}

// Each character's letter is its position, and no other character has one.
spec fn numbers_each(
  chars: [Char],
  ascii_ids: [Letter?; 128],
  other_ids: Map<Char, Letter>,
) -> Bool {
  (every at, char in chars {
    id_in(ascii_ids, other_ids, char) is some(letter) and letter == at
  })
    and every char: Char {
      if id_in(ascii_ids, other_ids, char) is some(letter) { chars.get(letter) == char }
    }
}

// No other letters have the same text.
pub proof fn spelling_is_unique(known: Alphabet, some_letters: [Letter], others: [Letter]) {
  claim if known.has_all(some_letters)
      and known.has_all(others)
      and known.spelled(some_letters) == known.spelled(others) {
    some_letters == others
  }

  if known.has_all(some_letters)
      and known.has_all(others)
      and known.spelled(some_letters) == known.spelled(others) {
    prove every done in 0..=some_letters.size { some_letters[..done].is_prefix_of(others) } by {
      next_letter_is_read(known, some_letters, done - 1)
      next_letter_is_read(known, others, done - 1)
    }

    next_letter_is_read(known, others, some_letters.size)
  }
}

proof fn next_letter_is_read(known: Alphabet, letters: [Letter], done: Int) {
  spec whole = known.spelled(letters)
  claim if known.has_all(letters) and 0 <= done < letters.size {
    at = known.spelled(letters[..done]).size
    at < whole.size
      and utf8_whole(whole, at)
      and utf8_point(whole, at) == Int(known.chars[letters[done]])
  }
}
