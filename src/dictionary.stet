// The packed dictionary. Inside its envelope, it has:
//
//   the model
//   the number of words
//   the width of a block's size, and then each block's size in bytes
//   zeros up to a whole byte
//   the blocks
//
// The file has no index of spellings. A lookup does a binary search on the blocks' first words.
import parallel
import cursor/bits
import ./alphabet { Letter }
import ./coder { Decoder, Width }
import ./corpus { Corpus, block_size }
import ./damage { Damaged }
import ./envelope
import ./fields
import ./index { Index }
import ./model { Model }
import ./phonics { Word }
import ./word_list { Entry }

data Block { word_count: Size, bytes: [u8] }

pub type Dictionary {
  pub readonly model: Model,
  pub readonly word_count: Size,
  blocks: [u8],
  block_ends: List<Size>,
  index: Index? = none,
}

// The model and the words have to come from one call of `model.learn`.
pub fn write(learned: Model, words: Corpus) -> List<u8> {
  blocks = parallel.filled_by(words.block_count(), block => learned.encode_block(words, block))
  size_width = fields.width_for((blocks.map(block => block.size).max() else 0) + 1)

  var writer = bits.Writer.new()
  model.put(edit writer, learned)
  fields.put_number(edit writer, u32(words.spans.size))
  fields.put_number(edit writer, u32(size_width))
  for block in blocks { writer.put(block.size, size_width) }

  var contents = writer.finish()
  for block in blocks { contents.extend(block) }
  envelope.seal(contents)
}

// Loads the model. The blocks stay packed, where they are in `file`.
pub fn open(file: [u8]) -> Dictionary {
  claim if succeeds { envelope.is_sealed(file) }
  claim never panics

  contents = envelope.unseal(file)
  var reader = bits.reader(contents)
  loaded = model.get(edit reader)
  word_count = Int(fields.get_number(edit reader))
  block_ends = get_block_ends(edit reader, word_count.ceil_div(block_size))
  blocks = contents.last_items(reader.remaining() / 8)
  if (block_ends.last() else 0) != blocks.size { fail Damaged.malformed }
  Dictionary { model: loaded, word_count, blocks, block_ends }
}

fn get_block_ends(edit reader: bits.Reader, count: Size) -> List<Size> {
  width = Width.of(fields.get_number(edit reader)) else fail Damaged.malformed
  if count > reader.remaining() / 8 { fail Damaged.malformed }

  var ends = List<Size>(), end: Size = 0, input = reader
  ends.reserve_exact(count)
  for _ in 0..count {
    size = fields.get_bits(edit input, width)
    if size == 0 { fail Damaged.malformed }
    end = Size.of(end + size) else fail Damaged.malformed
    ends.push(end)
  }

  reader = input
  ends
}

fn Dictionary.block(self, number: Size) -> Block {
  start = if number == 0 { 0 } else { @block_ends[number - 1] }
  Block {
    word_count: min(@word_count - number * block_size, block_size),
    bytes: @blocks[start..@block_ends[number]],
  }
}

pub fn Dictionary.add_shortcuts(edit self) { @model.add_shortcuts() }

// Decodes every word now, so that a lookup needn't decode any. If a block is damaged, lookups go on
// searching, so that only those that reach it fail.
pub fn Dictionary.add_index(edit self) {
  @add_shortcuts()
  @index = some(@decode_all()) catch _ { none }
}

// Says that these will soon be looked up.
pub inline fn Dictionary.prefetch(self, spellings: [[u8]]) {
  if @index is some(decoded) { decoded.prefetch(spellings) }
}

const blocks_per_part = 64

fn Dictionary.decode_all(self) -> Index {
  Index(parallel.filled_by(@block_count().ceil_div(blocks_per_part), number => {
    var part = index.Part(), spelling = List<u8>()
    for block in number * blocks_per_part..min((number + 1) * blocks_per_part, @block_count()) {
      @each_word_in_order(block, word => {
        spelling.clear()
        @model.alphabet.add_spelling(word.letters, edit spelling)
        part.add(spelling, word)
      })
    }

    part
  }))
}

pub fn Dictionary.find(self, spelling: Str) -> Word? {
  var word = Word {}
  if @find_into(spelling, edit word) { word } else { none }
}

// Returns whether the spelling is listed. If it isn't, `word` is left with anything.
pub inline fn Dictionary.find_into(self, spelling: Str, edit word: Word) -> Bool {
  if @index is some(decoded) { return decoded.find(spelling, edit word) }
  if not @model.alphabet.spell(spelling, edit word.letters) { return false }

  word = @search(word.letters) else return false
  true
}

fn Dictionary.search(self, wanted: [Letter]) -> Word? {
  // A word that's only similar is never passed off as this one.
  claim if succeeds and result is some(word) { word.letters == wanted }

  block = @block(try Size.of(@blocks_up_to(wanted) - 1))
  var decoder = Decoder.new(block.bytes), word = Word {}
  for _ in 0..block.word_count {
    _ = @model.decode_word(edit decoder, edit word)
    if word.letters == wanted { return word }
    if word.letters > wanted { break }
  }

  none
}

// Counts the blocks whose first word doesn't come after this one.
fn Dictionary.blocks_up_to(self, wanted: [Letter]) -> Size {
  var low = 0, high = @block_count()
  while low < high {
    middle = (low + high) / 2
    is_after = @model.speller.starts_after(@block(middle).bytes, wanted)
    if is_after { high = middle } else { low = middle + 1 }
  }

  low
}

pub fn Dictionary.block_count(self) -> Size { @block_ends.size }

// Visits a block's words. It fails unless each sorts before the next, and the last before the next
// block, which is all that it takes for the search to find them.
pub inline fn Dictionary.each_word_in_order<E>(
  self,
  block: Size,
  visit: fn(Word) fails E | Damaged,
) {
  var decoder = Decoder.new(@block(block).bytes), word = Word {}, previous = List<Letter>()
  for _ in 0..@block(block).word_count {
    shared = @model.decode_word(edit decoder, edit word)
    if word.letters[shared..] <= previous[shared..] { fail Damaged.malformed }
    visit(word)
    previous.clear()
    previous.extend(word.letters)
  }

  if block + 1 < @block_count()
      and not @model.speller.starts_after(@block(block + 1).bytes, previous) {
    fail Damaged.malformed
  }
}

// Returns all the entries, sorted by spelling.
pub fn Dictionary.entries(self) -> List<Entry> {
  by_block = parallel.filled_by(@block_count(), number => {
    block = @block(number)
    var decoder = Decoder.new(block.bytes), word = Word {}
    List.filled_by(block.word_count, _ => {
      _ = @model.decode_word(edit decoder, edit word)
      @model.entry_of(word)
    })
  })

  var entries = List<Entry>()
  entries.reserve_exact(@word_count)
  for own in take by_block { entries.append(own) }
  entries.sort_by(entry => entry.spelling[..])
  entries
}
