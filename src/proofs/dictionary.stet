// How the index stands for the blocks.
part of dictionary

import ../alphabet

spec fn is_item_of(item: Spelled, known: Model, word: Word) -> Bool {
  item.word == word and item.spelling == known.alphabet.spelled(word.letters)
}

// The index has stored words under their own spellings, and has the spelling of each.
spec fn is_index_of(decoded: Index, stored: Blocks, known: Model) -> Bool {
  (every item: Spelled {
    if decoded.has(item) {
      stored.stores(known, item.word) and is_item_of(item, known, item.word)
    }
  })
    and every number in 0..stored.word_count {
      stored.word_at(known, number) is some(word)
        and decoded.has_spelling(known.alphabet.spelled(word.letters))
    }
}

// A shard has stored words under their own spellings, and has all those in a range.
spec fn is_shard_of(shard: Shard, stored: Blocks, known: Model, first: Int, end: Int) -> Bool {
  (every item: Spelled {
    if shard.has(item) {
      stored.stores(known, item.word) and is_item_of(item, known, item.word)
    }
  }) and every number in first..end { has_word(shard, stored, known, number) }
}

spec fn has_word(shard: Shard, stored: Blocks, known: Model, number: Int) -> Bool {
  stored.word_at(known, number) is some(word)
    and any item: Spelled { shard.has(item) and is_item_of(item, known, word) }
}

proof fn spellings_are_unique(opened: Dictionary, spelling: [u8]) {
  claim every word: Word {
    every other: Word {
      if opened.is_in_order() and opened.lists(spelling, word) and opened.lists(spelling, other) {
        word == other
      }
    }
  } by {
    alphabet.spelling_is_unique(opened.model.alphabet, word.letters, other.letters)
    blocks.words_are_sorted(opened.blocks, opened.model)
  }
}

proof fn shard_takes_a_word(
  before: Shard,
  shard: Shard,
  stored: Blocks,
  known: Model,
  first: Int,
  number: Int,
  added: Spelled,
) {
  require is_shard_of(before, stored, known, first, number)
  require stored.word_at(known, number) == added.word, is_item_of(added, known, added.word)
  require every item: Spelled { shard.has(item) == (before.has(item) or item == added) }
  claim is_shard_of(shard, stored, known, first, number + 1)
}
