// The letter-to-sound rules. Each letter has a tree that predicts its reading from the letters
// around it, and a pronunciation is coded as corrections to those predictions.
//
// Neighbors such as "island" and "islands" tend to need the same corrections. So a pronunciation
// has a precedent: the readings of the one before it, for as many letters as they share. Wherever
// that breaks a rule, a flag says whether this one breaks it in the same way.
import cursor/bits
import ./alphabet { Alphabet, Letter, code_at, code_of }
import ./coder { Decoder, Encoder }
import ./corpus { Corpus, Spoken }
import ./forest { Forest, Prediction }
import ./readings { Reading }
import ./samples { Samples }
import ./tree { Context, FeatureWidths }

// Each of a word's variants is a pronunciation, with a reading for each letter. They're stored one
// after another.
pub data Word { letters: List<Letter> = [], readings: List<Reading> = [], variant_count: Size = 0 }

// It has a pronunciation, and a reading for each letter of each.
pub spec fn Word.is_whole(self) -> Bool {
  @variant_count > 0 and @readings.size == @variant_count * @letters.size
}

pub spec fn Word.readings_of(self, number: Int) -> [Reading] {
  @readings.slice(number * @letters.size, number * @letters.size + @letters.size) else []
}

pub inline fn Word.variant(self, number: Size) -> [Reading] {
  claim result == @readings_of(number)

  @readings.chunk(number, @letters.size)
}

pub type Rules { trees: Forest, repeats: Forest }
  claim @repeats.tree_count() == 1

pub spec fn Rules.has_trees_of(self, other: Rules) -> Bool {
  @trees.has_trees_of(other.trees) and @repeats.has_trees_of(other.repeats)
}

pub spec fn Rules.letter_count(self) -> Int { @trees.tree_count() }

// A tree can ask about this many letters on either side. The nearest come first, so that they win
// ties: the next letter, the previous one, the one after next, and so on.
const reach = 4

// What a letter's tree is shown: a byte for each neighbor, from the nearest outward.
spec fn context_at(letters: [Letter], at: Int) -> Context {
  u64(every_other(letters, at, 1)) | u64(every_other(letters, at, -1) << 8)
}

spec fn every_other(letters: [Letter], at: Int, step: Int) -> Int {
  code_or_0(letters, at + step)
    + (code_or_0(letters, at + 2 * step) << 16)
    + (code_or_0(letters, at + 3 * step) << 32)
    + (code_or_0(letters, at + 4 * step) << 48)
}

spec fn code_or_0(letters: [Letter], at: Int) -> u8 {
  if letters.get(at) is some(letter) { u8(min(letter, 254) + 1) } else { 0 }
}

// Visits each letter's position and context. From one letter to the next, those ahead each move
// two features down, and those behind move two up.
inline fn each_context<E>(letters: [Letter], count: Size, visit: fn(Int, Context) fails E) {
  var ahead = u64(0), behind = u64(0)
  for at in 1..reach { ahead = (ahead >> 16) | (u64(code_at(letters, at)) << 48) }
  for at, letter in letters[..count] {
    invariant ahead >> 16 == every_other(letters, at, 1) % (1 << 48)
      and behind == every_other(letters, at, -1) << 8

    ahead = (ahead >> 16) | (u64(code_at(letters, at + reach)) << 48)
    prove ahead == every_other(letters, at, 1)
    visit(at, ahead | behind)
    behind = (behind <<% 16) | (u64(code_of(letter)) << 8)
  }
}

fn feature_widths(alphabet: Alphabet) -> FeatureWidths {
  List.filled(2 * reach, alphabet.code_width())
}

// Returns the precedent's reading of a letter, if it has one that isn't the leaf's prediction.
inline fn earlier_correction(precedent: [Reading], at: Size, leaf: Prediction) -> Reading? {
  reading = try precedent.get(at)
  if reading == leaf.outcome() { none } else { reading }
}

fn repeat_context(letters: [Letter], shared: Size, at: Size) -> Context {
  require at < shared

  tree.context_of([code_at(letters, at), u8(min(shared - at - 1, 3)), u8(shared == letters.size)])
}

fn repeat_widths(alphabet: Alphabet) -> FeatureWidths { [alphabet.code_width(), 2, 1] }

pub fn learn(alphabet: Alphabet, words: Corpus) -> Rules {
  claim result.letter_count() == alphabet.chars.size

  var trees = samples.learn_forest(
    alphabet.chars.size,
    feature_widths(alphabet),
    words.block_count(),
    (block, edit found) => add_samples(words, block, edit found),
  )

  trees.add_shortcuts()
  repeats = samples.learn_forest(
    1,
    repeat_widths(alphabet),
    words.block_count(),
    (block, edit found) => add_repeat_samples(trees, words, block, edit found),
  )

  Rules { trees, repeats }
}

simd fn add_samples(words: Corpus, block: Size, edit found: Samples) {
  words.each_word(
    block,
    word => for number in 0..word.variant_count {
      Spoken { letters, variant, .. } = word.spoken(number)
      each_context(
        letters,
        letters.size,
        (at, context) => found.add(letters[at], context, variant[at]),
      )
    },
  )
}

simd fn add_repeat_samples(trees: Forest, words: Corpus, block: Size, edit found: Samples) {
  words.each_word(
    block,
    word => for number in 0..word.variant_count {
      Spoken { letters, variant, precedent } = word.spoken(number)
      each_context(letters, precedent.size, (at, context) => {
        earlier = earlier_correction(precedent, at, trees.predict(letters[at], context)) else return
        found.add(0, repeat_context(letters, precedent.size, at), u32(variant[at] == earlier))
      })
    },
  )
}

pub fn Rules.add_shortcuts(edit self) {
  claim @has_trees_of(old self)

  @trees.add_shortcuts()
  @repeats.add_shortcuts()
}

pub fn Rules.predict(self, letters: [Letter]) -> List<Reading> {
  claim result.size == letters.size

  // Each is what its letter's tree says, given the four letters on either side.
  claim every at, reading in result {
    reading == @trees.predict(letters[at], context_at(letters, at)).outcome()
  }

  var predicted = List.filled(letters.size, u32(0))
  each_context(letters, letters.size, (at, context) => {
    invariant predicted.size == letters.size and every done in 0..at {
      predicted[done] == @trees.predict(letters[done], context_at(letters, done)).outcome()
    }

    predicted[at] = @trees.predict(letters[at], context).outcome()
  })

  predicted
}

// What the rules say of one letter, and how it's really read.
pub data Verdict { letter: Letter, predicted: Reading, actual: Reading }

pub fn Verdict.is_exception(self) -> Bool { @actual != @predicted }

pub fn Rules.verdicts(self, letters: [Letter], variant: [Reading]) -> List<Verdict> {
  require variant.size == letters.size
  claim result.size == letters.size
  claim every at, verdict in result {
    verdict
      == Verdict { letter: letters[at], predicted: @predict(letters)[at], actual: variant[at] }
  }

  predicted = @predict(letters)
  List.filled_by(letters.size, at => {
    Verdict { letter: letters[at], predicted: predicted[at], actual: variant[at] }
  })
}

pub fn Rules.encode(self, edit encoder: Encoder, spoken: Spoken) {
  require spoken.variant.size == spoken.letters.size

  Spoken { letters, variant, precedent } = spoken
  each_context(letters, letters.size, (at, context) => {
    leaf = @trees.predict(letters[at], context)
    match earlier_correction(precedent, at, leaf) {
      none => @trees.encode(edit encoder, leaf, variant[at])
      some(earlier) => @encode_repeat(
        edit encoder,
        repeat_context(letters, precedent.size, at),
        leaf,
        earlier,
        variant[at],
      )
    }
  })
}

fn Rules.encode_repeat(
  self,
  edit encoder: Encoder,
  context: Context,
  leaf: Prediction,
  earlier: Reading,
  actual: Reading,
) {
  proved require @trees.has_choice(leaf)

  @repeats.encode(edit encoder, @repeats.predict(0, context), u32(earlier == actual))
  if earlier != actual { @trees.encode(edit encoder, leaf, actual, earlier) }
}

// The variant's first `shared` readings start as its precedent.
pub fn Rules.decode(
  self,
  edit decoder: Decoder,
  letters: [Letter],
  edit variant: [Reading],
  shared: Size,
) {
  require variant.size == letters.size, shared <= letters.size
  proved require every letter in letters { letter < @letter_count() }
  claim if succeeds { decoder.room() <= (old decoder).room() }
  claim never panics
  claim terminates

  each_context(letters, letters.size, (at, context) => {
    invariant decoder.room() <= (old decoder).room()

    leaf = @trees.predict(letters[at], context)
    variant[at] = match earlier_correction(variant[..shared], at, leaf) {
      none => @trees.decode(edit decoder, leaf)
      some(earlier) =>
        @decode_repeat(edit decoder, repeat_context(letters, shared, at), leaf, earlier)
    }
  })
}

fn Rules.decode_repeat(
  self,
  edit decoder: Decoder,
  context: Context,
  leaf: Prediction,
  earlier: Reading,
) -> Reading {
  proved require @trees.has_choice(leaf)

  if @repeats.decode(edit decoder, @repeats.predict(0, context)) == 1 { return earlier }
  @trees.decode(edit decoder, leaf, earlier)
}

pub fn put(edit writer: bits.Writer, rules: Rules) {
  forest.put(edit writer, rules.trees)
  forest.put(edit writer, rules.repeats)
}

pub fn get(edit reader: bits.Reader, alphabet: Alphabet) -> Rules {
  claim if succeeds { result.letter_count() == alphabet.chars.size }

  trees = forest.get(edit reader, alphabet.chars.size, feature_widths(alphabet))
  Rules { trees, repeats: forest.get(edit reader, 1, repeat_widths(alphabet)) }
}
