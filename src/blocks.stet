// A dictionary's words, which stay packed in their blocks. There's no index of spellings here, so a
// lookup does a binary search on the blocks' first words.
part proofs/blocks

import cursor/bits
import ./alphabet { Letter }
import ./coder { Decoder, Width }
import ./corpus { block_size }
import ./damage { Damaged }
import ./fields
import ./model { Model }
import ./phonics { Word }

pub type Blocks { pub readonly word_count: Size, bytes: [u8], ends: List<Size> }
  claim @ends.size == @word_count.ceil_div(block_size)
  claim every end in @ends { end <= @bytes.size }
  claim every at in 1..@ends.size { @ends[at - 1] <= @ends[at] }

// What a word's block decodes to at its place, or none if the block is damaged before then. Words
// are numbered from 0, through all the blocks.
pub spec fn Blocks.word_at(self, known: Model, number: Int) -> Word? {
  claim if result is some(word) { word.is_whole() and known.alphabet.has_all(word.letters) }

  if number < 0 or number >= @word_count { return none }
  after_words(known, Decoder.new(@bytes_of(number / block_size)), number % block_size + 1)?.word
}

pub spec fn Blocks.stores(self, known: Model, word: Word) -> Bool {
  any number in 0..@word_count { @word_at(known, number) == word }
}

// Every word can be decoded, and sorts before the next.
pub spec fn Blocks.is_in_order(self, known: Model) -> Bool {
  every number in 0..@word_count { @is_in_place(known, number) }
}

pub spec fn Blocks.is_in_place(self, known: Model, number: Int) -> Bool {
  word = @word_at(known, number) else return false
  next = @word_at(known, number + 1) else return true
  word.letters < next.letters
}

// The blocks are the last bytes of `contents`, which is what the reader reads.
pub fn get(edit reader: bits.Reader, contents: [u8]) -> Blocks {
  from contents

  word_count = Int(fields.get_number(edit reader))
  ends = get_ends(edit reader, word_count.ceil_div(block_size))
  bytes = contents.last_items(reader.remaining() / 8)
  if (ends.last() else 0) != bytes.size { fail Damaged.malformed }
  Blocks { word_count, bytes, ends }
}

fn get_ends(edit reader: bits.Reader, count: Size) -> List<Size> {
  claim if succeeds { result.size == count }
  claim if succeeds {
    every at, end in result {
      end <= result[count - 1] and (at == 0 or result[at - 1] <= end)
    }
  }

  width = Width.of(fields.get_number(edit reader)) else fail Damaged.malformed
  if count > reader.remaining() / 8 { fail Damaged.malformed }

  var ends = List<Size>(), end: Size = 0, input = reader
  ends.reserve_exact(count)
  for done in 0..count {
    invariant ends.size == done and end == (ends.last() else 0)

    size = fields.get_bits(edit input, width)
    if size == 0 { fail Damaged.malformed }
    end = Size.of(end + size) else fail Damaged.malformed
    ends.push(end)
  }

  reader = input
  ends
}

pub fn Blocks.count(self) -> Size { @ends.size }

fn Blocks.bytes_of(self, block: Size) -> [u8] {
  start = if block == 0 { 0 } else { @ends[block - 1] }
  @bytes[start..@ends[block]]
}

fn Blocks.end_of(self, block: Size) -> Size { min((block + 1) * block_size, @word_count) }

pub fn Blocks.search(self, known: Model, wanted: [Letter]) -> Word? {
  claim never panics
  claim terminates

  // No other word is ever passed off as this one.
  claim if succeeds and result is some(word) { word.letters == wanted and @stores(known, word) }

  // If the words are in order, none is missed.
  claim if @is_in_order(known) {
    succeeds and every number in 0..@word_count {
      if @word_at(known, number) is some(word) and word.letters == wanted { result == word }
    }
  }

  proof words_are_sorted(self, known)
  block = try Size.of(@count_up_to(known, wanted) - 1)
  var decoder = Decoder.new(@bytes_of(block)), word = Word {}
  for number in block * block_size..@end_of(block) {
    invariant known.alphabet.has_all(word.letters)
    invariant @is_at(known, block, number, decoder, word)
    invariant if @is_in_order(known) {
      every earlier in 0..number { @word_at(known, earlier)?.letters != wanted }
    }

    proof next_word_is_decoded(self, known, block, number, decoder, word)
    _ = known.decode_word(edit decoder, edit word)
    prove @word_at(known, number) == word
    if word.letters == wanted { return word }
    if word.letters > wanted { break }
  }

  none
}

// Visits the words of some blocks. It leaves out only words that sort between some letters and what
// `skip_from` returns for them, or anywhere after them if that's none.
pub inline fn Blocks.skim(
  self,
  known: Model,
  skip_from: fn([Letter]) -> List<Letter>?,
  visit: fn([Letter]),
) {
  claim if @is_in_order(known) { succeeds }

  var word = Word {}, block: Size = 0
  while skip_from(word.letters) is some(wanted) {
    block = max(block, @count_up_to(known, wanted) - 1)
    if block >= @count() { return }

    var decoder = Decoder.new(@bytes_of(block))
    word = Word {}
    for number in block * block_size..@end_of(block) {
      proof next_word_is_decoded(self, known, block, number, decoder, word)
      _ = known.decode_word(edit decoder, edit word)
      visit(word.letters)
    }

    block += 1
  }
}

// Counts the blocks whose first word doesn't come after this one.
fn Blocks.count_up_to(self, known: Model, wanted: [Letter]) -> Size {
  claim if succeeds { result <= @ends.size }
  claim if @is_in_order(known) {
    succeeds
      and (result == 0 or not @starts_after(known, result - 1, wanted))
      and (result == @ends.size or @starts_after(known, result, wanted))
  }

  var low = 0, high = @count()
  while low < high {
    invariant 0 <= low <= high <= @ends.size
    invariant if @is_in_order(known) {
      (low == 0 or not @starts_after(known, low - 1, wanted))
        and (high == @ends.size or @starts_after(known, high, wanted))
    }

    middle = (low + high) / 2
    proof first_word_is_spelled(self, known, middle)
    is_after = known.speller.starts_after(Decoder.new(@bytes_of(middle)), wanted)
    if is_after { high = middle } else { low = middle + 1 }
  }

  low
}

// Visits a block's words, with their numbers. It fails unless each sorts before the next, and the
// last before the next block, which is all that it takes for the search to find them.
pub inline fn Blocks.each_word_in_order<E>(
  self,
  known: Model,
  block: Size,
  visit: fn(Int, Word) fails E | Damaged,
) {
  require block < @count()
  claim if succeeds {
    every number in block * block_size..@end_of(block) { @is_in_place(known, number) }
  }

  var decoder = Decoder.new(@bytes_of(block)), word = Word {}, previous = List<Letter>()
  for number in block * block_size..@end_of(block) {
    invariant known.alphabet.has_all(word.letters)
    invariant @is_at(known, block, number, decoder, word) and previous == word.letters
    invariant every earlier in block * block_size..number - 1 { @is_in_place(known, earlier) }

    proof next_word_is_decoded(self, known, block, number, decoder, word)
    shared = known.decode_word(edit decoder, edit word)
    if word.letters[shared..] <= previous[shared..] { fail Damaged.malformed }
    prove @word_at(known, number) == word and previous < word.letters
    visit(number, word)
    previous.clear()
    previous.extend(word.letters)
  }

  proof if block + 1 < @count() { first_word_is_spelled(self, known, block + 1) }
  if block + 1 < @count()
      and not known.speller.starts_after(Decoder.new(@bytes_of(block + 1)), previous) {
    fail Damaged.malformed
  }
}

// Returns something for each of a block's words, whether or not they're in order.
pub inline fn Blocks.map_words<T: Owned>(
  self,
  known: Model,
  block: Size,
  convert: fn(Word) -> T fails Damaged,
) -> List<T> {
  var decoder = Decoder.new(@bytes_of(block)), word = Word {}
  List.filled_by(@end_of(block) - block * block_size, _ => {
    invariant known.alphabet.has_all(word.letters)

    _ = known.decode_word(edit decoder, edit word)
    convert(word)
  })
}
