// What it is to decode a block, and the lemmas that the search needs.
part of blocks

data Cursor { decoder: Decoder, word: Word }

// A proof can't call `decode_word` itself, since that edits its arguments.
fn advanced(known: Model, take decoder: Decoder, take word: Word) -> Cursor? {
  from decoder

  if word.letters.any(letter => letter >= known.alphabet.chars.size) { return none }
  _ = known.decode_word(edit decoder, edit word) catch _ { return none }
  Cursor { decoder, word }
}

spec fn after_words(known: Model, start: Decoder, count: Int) -> Cursor? {
  if count <= 0 { return Cursor { decoder: start, word: Word {} } }
  before = try after_words(known, start, count - 1)
  advanced(known, before.decoder, before.word)
}

// Whether a block has been decoded up to this word's number.
spec fn Blocks.is_at(
  self,
  known: Model,
  block: Int,
  number: Int,
  decoder: Decoder,
  word: Word,
) -> Bool {
  0 <= block < @ends.size
    and after_words(known, Decoder.new(@bytes_of(block)), number - block * block_size)
      is some(cursor)
    and cursor.decoder == decoder
    and cursor.word == word
}

spec fn Blocks.starts_after(self, known: Model, block: Int, wanted: [Letter]) -> Bool {
  @word_at(known, block * block_size) is some(first) and first.letters > wanted
}

proof fn next_word_is_decoded(
  stored: Blocks,
  known: Model,
  block: Size,
  number: Size,
  decoder: Decoder,
  word: Word,
) {
  require stored.is_at(known, block, number, decoder, word),
    block * block_size <= number < stored.end_of(block)
  claim stored.word_at(known, number) == advanced(known, decoder, word)?.word
  claim if advanced(known, decoder, word) is some(next) {
    stored.is_at(known, block, number + 1, next.decoder, next.word)
  }

  claim number == block * block_size or stored.word_at(known, number - 1) == word
}

proof fn first_word_is_spelled(stored: Blocks, known: Model, block: Size) {
  require block < stored.ends.size
  claim if stored.word_at(known, block * block_size) is some(first) {
    known.speller.spells(Decoder.new(stored.bytes_of(block)), first.letters)
  }
}

pub proof fn words_are_sorted(stored: Blocks, known: Model) {
  claim if stored.is_in_order(known) {
    every later in 0..stored.word_count {
      every earlier in 0..later { stored.sorts_before(known, earlier, later) }
    }
  }

  if stored.is_in_order(known) {
    prove every later in 0..stored.word_count {
      every earlier in 0..later { stored.sorts_before(known, earlier, later) }
    } by {
      two_words_are_sorted(stored, known, earlier, later)
    }
  }
}

pub spec fn Blocks.sorts_before(self, known: Model, earlier: Int, later: Int) -> Bool {
  @word_at(known, earlier) is some(a)
    and @word_at(known, later) is some(b)
    and a.letters < b.letters
}

proof fn two_words_are_sorted(stored: Blocks, known: Model, earlier: Int, later: Int) {
  require stored.is_in_order(known), 0 <= earlier < later < stored.word_count
  decreases later - earlier
  claim stored.sorts_before(known, earlier, later)

  prove stored.is_in_place(known, later - 1) and stored.is_in_place(known, later)

  if earlier + 1 < later { two_words_are_sorted(stored, known, earlier, later - 1) }
}
