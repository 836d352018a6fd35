// What it is to decode a block's first spelling, a letter at a time.
part of speller

// Whether it's the ending of a word's first `size` letters.
spec fn Ending.is_of(self, word: [Letter], size: Int) -> Bool {
  @codes
    == code_before(word, size, 1)
      + (code_before(word, size, 2) << 8)
      + (code_before(word, size, 3) << 16)
      + (code_before(word, size, 4) << 24)
}

spec fn code_before(word: [Letter], size: Int, back: Int) -> Int {
  claim 0 <= result <= 255

  if word.get(size - back) is some(letter) { min(letter, 254) + 1 } else { 0 }
}

spec fn Speller.has_trees_for(self, ending: Ending) -> Bool { ending.last() <= @letter_count }

spec fn Speller.is_after(
  self,
  start: Decoder,
  letters: [Letter],
  decoder: Decoder,
  ending: Ending,
) -> Bool {
  @progress(start, letters) is some(done) and done.decoder == decoder and done.ending == ending
}

data Progress { decoder: Decoder, ending: Ending, letter: Letter? }

// Returns where decoding has got to after these letters, or none if the block starts otherwise.
spec fn Speller.progress(self, start: Decoder, letters: [Letter]) -> Progress? {
  last = letters.last() else return Progress { decoder: start, ending: Ending {}, letter: none }
  if letters.size > 1 << 48 { return none }
  done = try @progress(start, letters[..letters.size - 1])
  next = try @next_letter(done.decoder, done.ending, letters.size - 1)
  if next.letter == last { next } else { none }
}

// This is for proofs, which can't call what edits its arguments.
fn Speller.next_letter(self, take decoder: Decoder, ending: Ending, size: Size) -> Progress? {
  from decoder

  letter = @decode_letter(edit decoder, ending, ending.context(size, size, 0)) catch _ {
    return none
  }

  Progress {
    decoder,
    ending: if letter is some(next) { ending.followed_by(code_of(next)) } else { ending },
    letter,
  }
}

proof fn prefix_is_decoded(speller: Speller, start: Decoder, letters: [Letter], size: Int) {
  claim if speller.progress(start, letters) is not none and 0 <= size <= letters.size {
    speller.progress(start, letters[..size]) is not none
  }

  if 0 <= size < letters.size {
    prefix_is_decoded(speller, start, letters[..letters.size - 1], size)
  }
}
