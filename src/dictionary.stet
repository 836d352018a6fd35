// The packed dictionary. Inside its envelope, it has:
//
//   the model
//   the number of words
//   the width of a block's size, and then each block's size in bytes
//   zeros up to a whole byte
//   the blocks
part proofs/dictionary

import parallel
import cursor/bits
import ./alphabet { Letter }
import ./blocks { Blocks }
import ./borrow/pattern { Pattern, Variants }
import ./borrow/typing
import ./borrow/unusual { Unusual }
import ./corpus { Corpus, block_size }
import ./envelope
import ./fields
import ./fingerprint { Fingerprint }
import ./index { Index, Shard, Spelled }
import ./model { Model }
import ./phonics { Word }
import ./sieve { Sieve }
import ./word_list { Entry }

pub type Dictionary {
  pub readonly model: Model,
  pub readonly blocks: Blocks,
  variants: Variants,
  indexes: Indexes? = none,
  sieve: Sieve? = none,
}
  claim if @indexes is some(built) { is_index_of(built.exact, @blocks, @model) }

// Every word by its exact spelling, and what borrowing needs besides.
data Indexes { exact: Index, unusual: Unusual }

// Whether the blocks have this word, and it's spelled like this.
pub spec fn Dictionary.lists(self, spelling: [u8], word: Word) -> Bool {
  @blocks.stores(@model, word) and @model.alphabet.spelled(word.letters) == spelling
}

// Every pack is checked for this.
pub spec fn Dictionary.is_in_order(self) -> Bool { @blocks.is_in_order(@model) }

// The model and the words have to come from one call of `model.learn`.
pub fn write(learned: Model, words: Corpus) -> List<u8> {
  coded = parallel.filled_by(words.block_count(), block => learned.encode_block(words, block))
  size_width = fields.width_for((coded.map(block => block.size).max() else 0) + 1)

  var writer = bits.Writer.new()
  model.put(edit writer, learned)
  fields.put_number(edit writer, u32(words.spans.size))
  fields.put_number(edit writer, u32(size_width))
  for block in coded { writer.put(block.size, size_width) }

  var contents = writer.finish()
  for block in coded { contents.extend(block) }
  envelope.seal(contents)
}

// Loads the model. The blocks stay packed, where they are in `file`.
pub fn open(file: [u8]) -> Dictionary {
  claim if succeeds { envelope.is_sealed(file) }
  claim never panics

  contents = envelope.unseal(file)
  var reader = bits.reader(contents)
  loaded = model.get(edit reader)
  Dictionary {
    variants: Variants(loaded.alphabet),
    model: loaded,
    blocks: blocks.get(edit reader, contents),
  }
}

fn Dictionary.add_shortcuts(edit self) {
  claim @blocks == old @blocks and @model.has_trees_of(old @model)

  if @indexes is none { @model.add_shortcuts() }
}

// Returns the dictionary as it's decoded for an index.
pub fn Dictionary.with_shortcuts(take self) -> Dictionary {
  @add_shortcuts()
  self
}

// A search decodes over half a block, so one for each block costs about as much as an index.
pub fn Dictionary.lookups_worth_an_index(self) -> Int { max(@blocks.count(), 100) }

// Decodes every word now, so that a lookup needn't decode any. If a block is damaged, lookups go on
// searching, so that only those that reach it fail.
pub fn Dictionary.add_index(edit self) {
  claim @blocks == old @blocks and @model.has_trees_of(old @model)

  // It decodes with the very shortcuts that a pack is checked with.
  claim identical(@model, (old self).with_shortcuts().model)

  @add_shortcuts()
  exact = @decode_all() catch _ { return }
  @indexes = Indexes { unusual: Unusual(exact), exact }
}

// Decodes every word now, so that most text that isn't known can be ruled out by its fingerprint.
// If a block is damaged, there's no sieve, and nothing is ruled out.
pub fn Dictionary.add_sieve(edit self) {
  by_block = parallel.filled_by(@blocks.count(), block => {
    sieve.Gathered(
      @blocks.map_words(@model, block, word => @model.alphabet.spelling_of(word.letters))
    )
  }) catch _ {
    return
  }

  @sieve = Sieve(by_block)
}

// If this is false, no text with this fingerprint is listed, or can borrow from a listed word.
pub fn Dictionary.may_know(self, wanted: Fingerprint) -> Bool {
  @sieve?.spellings.has(wanted) else true
}

// If this is false, no word with this fingerprint starts a longer stretch that's known.
pub fn Dictionary.may_start(self, wanted: Fingerprint) -> Bool {
  @sieve?.starts.has(wanted) else true
}

// The sizes that a word's fingerprint may have, if it's known or starts a known stretch.
pub fn Dictionary.first_word_sizes(self, up_to: Size) -> List<Size> {
  @sieve?.sizes.filter(size => size <= up_to) else List.filled_by(up_to, at => at + 1)
}

// Says that these will soon be looked up.
pub inline fn Dictionary.prefetch(self, spellings: [[u8]]) {
  if @indexes is some(built) { built.exact.prefetch(spellings) }
}

const blocks_per_shard = 64
const shard_size = blocks_per_shard * block_size

fn Dictionary.decode_all(self) -> Index {
  claim if succeeds { is_index_of(result, @blocks, @model) }

  shards = parallel.filled_by(
    @blocks.count().ceil_div(blocks_per_shard),
    number => decode_shard(@blocks, @model, number),
  )
  prove every number, shard in shards {
    is_shard_of(
      shard,
      @blocks,
      @model,
      number * shard_size,
      min((number + 1) * shard_size, @blocks.word_count),
    )
  }

  prove every number in 0..@blocks.word_count {
    shards.get(number / shard_size) is some(shard) and has_word(shard, @blocks, @model, number)
  }

  Index(shards)
}

fn decode_shard(stored: Blocks, known: Model, number: Size) -> Shard {
  claim if succeeds {
    is_shard_of(
      result,
      stored,
      known,
      number * shard_size,
      min((number + 1) * shard_size, stored.word_count),
    )
  }

  var shard = Shard(), spelling = List<u8>()
  first = number * blocks_per_shard
  for block in first..min(first + blocks_per_shard, stored.count()) {
    invariant is_shard_of(
      shard,
      stored,
      known,
      first * block_size,
      min(block * block_size, stored.word_count),
    )

    stored.each_word_in_order(known, block, (at, word) => {
      invariant is_shard_of(shard, stored, known, first * block_size, at)

      spelling.clear()
      known.alphabet.add_spelling(word.letters, edit spelling)
      spec before = shard
      shard.add(spelling, word)
      proof shard_takes_a_word(before, shard, stored, known, first * block_size, at, Spelled {
        spelling,
        word,
      })
    })
  }

  shard
}

pub fn Dictionary.find(self, spelling: Str) -> Word? {
  var word = Word {}
  if @find_into(spelling, edit word) { word } else { none }
}

// Returns whether the spelling is listed. If it isn't, `word` is left with anything.
pub inline fn Dictionary.find_into(self, spelling: [u8], edit word: Word) -> Bool {
  // With the index or without, a word that's found is stored, and has the letters asked for.
  claim if succeeds and result { @lists(spelling, word) }

  // If the blocks are in order, every stored word is found.
  claim if @is_in_order() {
    succeeds and every stored: Word {
      if @lists(spelling, stored) { result and word == stored }
    }
  }

  proof spellings_are_unique(self, spelling)
  if @indexes is some(built) { return built.exact.find(spelling, edit word) }
  if not @model.alphabet.spell(spelling, edit word.letters) { return false }

  word = @blocks.search(@model, word.letters) else return false
  true
}

// Of the listed spellings that have this text's key, returns the one that `entries` has first.
pub fn Dictionary.first_with_key_of(self, text: Str) -> Text? {
  claim if @is_in_order() { succeeds }

  key = typing.key_of(text)
  if @indexes is some(built) { return built.unusual.first_with(built.exact, key) }

  wanted = Pattern(@model.alphabet, @variants, text)
  var found = List<Text>()
  @blocks.skim(
    @model,
    passed => wanted.skip_from(passed),
    letters => {
      spelling = @model.alphabet.spelling_of(letters)
      if typing.key_of(spelling) == key { found.push(spelling) }
    },
  )

  found.min()
}

// Returns all the entries, sorted by spelling.
pub fn Dictionary.entries(self) -> List<Entry> {
  claim never panics
  claim terminates

  by_block = parallel.filled_by(@blocks.count(), block => {
    @blocks.map_words(@model, block, word => @model.entry_of(word))
  })

  var entries = List<Entry>()
  entries.reserve_exact(@blocks.word_count)
  for own in take by_block { entries.append(own) }
  entries.sort_by(entry => entry.spelling[..])
  entries
}
