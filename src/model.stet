// All that's learned from a word list, and the blocks of words that it codes.
//
// A block is one message of the arithmetic coder, and can be read without any other. Each of its
// words is a spelling, and then each pronunciation followed by whether there's another.
import cursor/bits
import ./align { Transcript }
import ./alphabet { Alphabet, Letter }
import ./coder { Decoder, Encoder }
import ./forest { Forest }
import ./grow { Sample }
import ./phonics { Rules, Spoken, Word }
import ./readings { Reading, Readings }
import ./speller { Speller }
import ./tree { Context, FeatureWidths, Outcome }
import ./word_list { Entry }

// Larger blocks pack a little tighter, but a lookup decodes half of one on average.
pub const block_size = 32

pub data Model {
  alphabet: Alphabet,
  speller: Speller,
  readings: Readings,
  rules: Rules,
  has_another: Forest,
}

// Returns the model, and the words in its terms, sorted by their letters.
pub fn learn(entries: [Entry]) -> (Model, List<Word>) {
  known = alphabet.learn(entries.map(entry => entry.spelling[..]))
  (collected, words) = aligned_words(entries, known)
  pairs = words.chunks(block_size).list().flat_map(block => with_previous(block))
  spellings = pairs.map(((previous, word)) => (previous.letters[..], word.letters[..]))
  corpus = pairs.flat_map(((previous, word)) => spoken(previous, word))
  has_another = grow.learn(words.flat_map(word => variant_samples(word)), variant_widths)
  model = Model {
    speller: speller.learn(known, spellings),
    readings: collected,
    rules: phonics.learn(known, corpus),
    has_another: Forest([has_another], variant_widths),
    alphabet: known,
  }

  (model, words)
}

fn aligned_words(entries: [Entry], known: Alphabet) -> (Readings, List<Word>) {
  var transcripts = List<Transcript>()
  for entry in entries {
    for sounds in entry.pronunciations {
      transcripts.push(Transcript { spelling: entry.spelling, sounds })
    }
  }

  alignments = align.align(transcripts)
  var collector = readings.Collector.new(known.chars.size), words = List<Word>(), used = 0
  for entry in entries {
    letters = known.letters_of(entry.spelling) else panic("the alphabet came from these words")
    variants = alignments[used..used + entry.pronunciations.size].map(runs => {
      List.filled_by(letters.size, at => collector.add(letters[at], runs[at]))
    })

    used += variants.size
    words.push(Word { letters, variants })
  }

  words.sort_with((a, b) => a.letters < b.letters)
  (collector.finish(), words)
}

const no_word = Word {}

// Pairs each word of a block with the one before it.
fn with_previous(block: [Word]) -> List<(read Word, read Word)> {
  var pairs = List<(read Word, read Word)>(), previous: read Word = no_word
  for word in block {
    pairs.push((previous, word))
    previous = word
  }

  pairs
}

// A word's first pronunciation follows the previous word's first, and each other follows the one
// before it.
fn spoken(previous: Word, word: Word) -> List<Spoken> {
  shared = speller.shared_count(previous.letters, word.letters)
  var all = List<Spoken>(), precedent = first_readings(previous, shared)
  for variant in word.variants {
    all.push(Spoken { letters: word.letters, variant, precedent })
    precedent = variant
  }

  all
}

fn first_readings(word: Word, count: Size) -> [Reading] {
  if word.variants.first() is some(variant) { variant[..count] } else { [] }
}

// Whether a word has another pronunciation is predicted from how many it has had, and its length.
const variant_widths: FeatureWidths = [2, 4]

fn variant_context(letters: [Letter], done: Size) -> Context {
  tree.context_of([u8(min(done, 3)), u8(min(letters.size, 15))])
}

fn variant_sample(word: Word, done: Size) -> Sample {
  outcome: Outcome = if done < word.variants.size { 1 } else { 0 }
  Sample { context: variant_context(word.letters, done), outcome }
}

fn variant_samples(word: Word) -> List<Sample> {
  List.filled_by(word.variants.size, at => variant_sample(word, at + 1))
}

// See `Forest.add_shortcuts`.
pub fn Model.add_shortcuts(edit self) {
  @speller.add_shortcuts()
  @rules.add_shortcuts()
  @has_another.add_shortcuts()
}

pub fn Model.encode_block(self, words: [Word]) -> List<u8> {
  var encoder = Encoder.new()
  for (previous, word) in with_previous(words) { @encode_word(edit encoder, previous, word) }
  encoder.finish()
}

fn Model.encode_word(self, edit encoder: Encoder, previous: Word, word: Word) {
  @speller.encode(edit encoder, previous.letters, word.letters)
  for at, variant in spoken(previous, word) {
    @rules.encode(edit encoder, variant)
    sample = variant_sample(word, at + 1)
    @has_another.encode(edit encoder, @has_another.predict(0, sample.context), sample.outcome)
  }
}

// Turns a word into the next one in its block. The first follows an empty word.
pub fn Model.decode_word(self, edit decoder: Decoder, edit word: Word) {
  shared = @speller.decode(edit decoder, edit word.letters)
  first = @rules.decode(edit decoder, word.letters, first_readings(word, shared))
  word.variants.clear()
  word.variants.push(first)
  loop {
    leaf = @has_another.predict(0, variant_context(word.letters, word.variants.size))
    if @has_another.decode(edit decoder, leaf) != 1 { break }
    next = @rules.decode(edit decoder, word.letters, word.variants[word.variants.size - 1])
    word.variants.push(next)
  }
}

pub fn Model.entry_of(self, word: Word) -> Entry {
  Entry {
    spelling: @alphabet.spelling_of(word.letters),
    pronunciations: word.variants.map(variant => @readings.pronounce(word.letters, variant)),
  }
}

pub fn put(edit writer: bits.Writer, model: Model) {
  alphabet.put(edit writer, model.alphabet)
  speller.put(edit writer, model.speller)
  readings.put(edit writer, model.readings)
  phonics.put(edit writer, model.rules)
  forest.put(edit writer, model.has_another)
}

pub fn get(edit reader: bits.Reader) -> Model {
  known = alphabet.get(edit reader)
  Model {
    speller: speller.get(edit reader, known),
    readings: readings.get(edit reader, known.chars.size),
    rules: phonics.get(edit reader, known),
    has_another: forest.get(edit reader, 1, variant_widths),
    alphabet: known,
  }
}
