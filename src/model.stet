// All that's learned from a word list, and the blocks of words that it codes.
//
// A block is one message of the arithmetic coder, and can be read without any other. Each of its
// words is a spelling, and then each pronunciation followed by whether there's another.
import cursor/bits
import ./align
import ./alphabet { Alphabet, Letter }
import ./coder { Decoder, Encoder }
import ./corpus { Corpus, Listed }
import ./damage { Damaged }
import ./forest { Forest }
import ./phonics { Rules, Word }
import ./readings { Readings }
import ./samples
import ./speller { Speller }
import ./tree { Context, FeatureWidths }
import ./word_list { Entry, WordList }

pub type Model {
  pub readonly alphabet: Alphabet,
  pub readonly speller: Speller,
  pub readonly readings: Readings,
  pub readonly rules: Rules,
  has_another: Forest,
}
  claim @speller.letter_count == @alphabet.chars.size
  claim @rules.letter_count() == @alphabet.chars.size
  claim @has_another.tree_count() == 1

// Whether the two differ only in their shortcuts.
pub spec fn Model.has_trees_of(self, other: Model) -> Bool {
  identical(@alphabet, other.alphabet)
    and @readings == other.readings
    and @speller.has_trees_of(other.speller)
    and @rules.has_trees_of(other.rules)
    and @has_another.has_trees_of(other.has_another)
}

// Returns the model, and the words in its terms.
pub fn learn(list: WordList) -> (Model, Corpus) {
  known = alphabet.learn(list)
  (collected, words) = aligned_words(list, known)
  (learn_trees(known, collected, words), words)
}

pub fn learn_trees(take known: Alphabet, take collected: Readings, words: Corpus) -> Model {
  has_another = samples.learn_forest(
    1,
    variant_widths,
    words.block_count(),
    (block, edit found) => {
      words.each_word(
        block,
        word => for done in 1..=word.variant_count {
          found.add(0, variant_context(word.letters, done), u32(done < word.variant_count))
        },
      )
    },
  )

  var model = Model {
    speller: speller.learn(known, words),
    readings: collected,
    rules: phonics.learn(known, words),
    has_another,
    alphabet: known,
  }

  model.add_shortcuts()
  model
}

fn aligned_words(list: WordList, known: Alphabet) -> (Readings, Corpus) {
  spellings = known.spell_all(list.lines)
  var (texts, chosen) = align.align(list.lines, spellings)
  collected = readings.collect(known.chars.size, spellings.letters, texts, edit chosen)
  spans = corpus.sorted_spans(list, spellings)
  (collected, Corpus(take spellings.letters, chosen, spans))
}

// Whether a word has another pronunciation is predicted from how many it has had, and its length.
const variant_widths: FeatureWidths = [2, 4]

fn variant_context(letters: [Letter], done: Size) -> Context {
  tree.context_of([u8(min(done, 3)), u8(min(letters.size, 15))])
}

// See `Forest.add_shortcuts`.
pub fn Model.add_shortcuts(edit self) {
  claim @has_trees_of(old self)

  @speller.add_shortcuts()
  @rules.add_shortcuts()
  @has_another.add_shortcuts()
}

pub simd fn Model.encode_block(self, words: Corpus, block: Size) -> List<u8> {
  var encoder = Encoder.new()
  words.each_word(block, word => @encode_word(edit encoder, word))
  encoder.finish()
}

fn Model.encode_word(self, edit encoder: Encoder, word: Listed) {
  @speller.encode(edit encoder, word)
  for done in 1..=word.variant_count {
    @rules.encode(edit encoder, word.spoken(done - 1))
    leaf = @has_another.predict(0, variant_context(word.letters, done))
    @has_another.encode(edit encoder, leaf, u32(done < word.variant_count))
  }
}

// Turns a word into the next one in its block, and returns how many letters it kept. The first
// follows an empty word.
pub simd fn Model.decode_word(self, edit decoder: Decoder, edit word: Word) -> Size {
  proved require @alphabet.has_all(word.letters)
  claim never panics
  claim terminates
  claim if succeeds { word.is_whole() and @alphabet.has_all(word.letters) }
  claim if succeeds {
    result <= old word.letters.size and (old word.letters)[..result].is_prefix_of(word.letters)
  }

  claim if succeeds and old word.letters.size == 0 { @speller.spells(old decoder, word.letters) }

  kept = @speller.decode(edit decoder, edit word.letters)
  var shared = kept
  size = word.letters.size
  if size == 0 { fail Damaged.malformed }

  word.readings.truncate(size)
  word.readings.grow_to(size, 0)
  word.variant_count = 1
  loop {
    invariant word.letters.size == size and word.is_whole() and shared <= size
    decreases decoder.room()

    @rules.decode(edit decoder, word.letters, edit word.readings.last_items(size), shared)
    leaf = @has_another.predict(0, variant_context(word.letters, word.variant_count))
    if @has_another.decode(edit decoder, leaf) != 1 { return kept }

    // This pronunciation is the next one's precedent.
    for _ in 0..size { word.readings.push(word.readings[word.readings.size - size]) }
    word.variant_count += 1
    shared = size
  }
}

pub fn Model.entry_of(self, word: Word) -> Entry {
  Entry {
    spelling: @alphabet.spelling_of(word.letters),
    pronunciations: List.filled_by(
      word.variant_count,
      at => @readings.pronounce(word.letters, word.variant(at)),
    ),
  }
}

pub fn put(edit writer: bits.Writer, model: Model) {
  alphabet.put(edit writer, model.alphabet)
  speller.put(edit writer, model.speller)
  readings.put(edit writer, model.readings)
  phonics.put(edit writer, model.rules)
  forest.put(edit writer, model.has_another)
}

pub fn get(edit reader: bits.Reader) -> Model {
  known = alphabet.get(edit reader)
  Model {
    speller: speller.get(edit reader, known),
    readings: readings.get(edit reader, known.chars.size),
    rules: phonics.get(edit reader, known),
    has_another: forest.get(edit reader, 1, variant_widths),
    alphabet: known,
  }
}
