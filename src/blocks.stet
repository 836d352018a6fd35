// A dictionary's words, which stay packed in their blocks. There's no index of spellings here, so a
// lookup does a binary search on the blocks' first words.
import cursor/bits
import ./alphabet { Letter }
import ./coder { Decoder, Width }
import ./corpus { block_size }
import ./damage { Damaged }
import ./fields
import ./model { Model }
import ./phonics { Word }

pub type Blocks { pub readonly word_count: Size, bytes: [u8], ends: List<Size> }

// The blocks are the last bytes of `contents`, which is what the reader reads.
pub fn get(edit reader: bits.Reader, contents: [u8]) -> Blocks {
  from contents

  word_count = Int(fields.get_number(edit reader))
  ends = get_ends(edit reader, word_count.ceil_div(block_size))
  bytes = contents.last_items(reader.remaining() / 8)
  if (ends.last() else 0) != bytes.size { fail Damaged.malformed }
  Blocks { word_count, bytes, ends }
}

fn get_ends(edit reader: bits.Reader, count: Size) -> List<Size> {
  width = Width.of(fields.get_number(edit reader)) else fail Damaged.malformed
  if count > reader.remaining() / 8 { fail Damaged.malformed }

  var ends = List<Size>(), end: Size = 0, input = reader
  ends.reserve_exact(count)
  for _ in 0..count {
    size = fields.get_bits(edit input, width)
    if size == 0 { fail Damaged.malformed }
    end = Size.of(end + size) else fail Damaged.malformed
    ends.push(end)
  }

  reader = input
  ends
}

pub fn Blocks.count(self) -> Size { @ends.size }

fn Blocks.bytes_of(self, block: Size) -> [u8] {
  start = if block == 0 { 0 } else { @ends[block - 1] }
  @bytes[start..@ends[block]]
}

// Words are numbered from 0, through all the blocks.
fn Blocks.end_of(self, block: Size) -> Size { min((block + 1) * block_size, @word_count) }

pub fn Blocks.search(self, known: Model, wanted: [Letter]) -> Word? {
  // A word that's only similar is never passed off as this one.
  claim if succeeds and result is some(word) { word.letters == wanted }

  block = try Size.of(@count_up_to(known, wanted) - 1)
  var decoder = Decoder.new(@bytes_of(block)), word = Word {}
  for _ in block * block_size..@end_of(block) {
    _ = known.decode_word(edit decoder, edit word)
    if word.letters == wanted { return word }
    if word.letters > wanted { break }
  }

  none
}

// Counts the blocks whose first word doesn't come after this one.
fn Blocks.count_up_to(self, known: Model, wanted: [Letter]) -> Size {
  var low = 0, high = @count()
  while low < high {
    middle = (low + high) / 2
    is_after = known.speller.starts_after(Decoder.new(@bytes_of(middle)), wanted)
    if is_after { high = middle } else { low = middle + 1 }
  }

  low
}

// Visits a block's words, with their numbers. It fails unless each sorts before the next, and the
// last before the next block, which is all that it takes for the search to find them.
pub inline fn Blocks.each_word_in_order<E>(
  self,
  known: Model,
  block: Size,
  visit: fn(Size, Word) fails E | Damaged,
) {
  var decoder = Decoder.new(@bytes_of(block)), word = Word {}, previous = List<Letter>()
  for number in block * block_size..@end_of(block) {
    shared = known.decode_word(edit decoder, edit word)
    if word.letters[shared..] <= previous[shared..] { fail Damaged.malformed }
    visit(number, word)
    previous.clear()
    previous.extend(word.letters)
  }

  if block + 1 < @count()
      and not known.speller.starts_after(Decoder.new(@bytes_of(block + 1)), previous) {
    fail Damaged.malformed
  }
}

// Returns something for each of a block's words, whether or not they're in order.
pub inline fn Blocks.map_words<T: Owned>(
  self,
  known: Model,
  block: Size,
  convert: fn(Word) -> T fails Damaged,
) -> List<T> {
  var decoder = Decoder.new(@bytes_of(block)), word = Word {}
  List.filled_by(@end_of(block) - block * block_size, _ => {
    _ = known.decode_word(edit decoder, edit word)
    convert(word)
  })
}
