// The letter-to-sound rules. Each letter has a tree that predicts its reading from the letters
// around it, and a pronunciation is coded as corrections to those predictions.
//
// Neighbors such as "island" and "islands" tend to need the same corrections. So a pronunciation
// has a precedent: the readings of the one before it, for as many letters as they share. Wherever
// that breaks a rule, a flag says whether this one breaks it in the same way.
import arrays
import parallel
import cursor/bits
import ./alphabet { Alphabet, Letter, code_at }
import ./coder { Decoder, Encoder }
import ./forest { Forest, Prediction }
import ./grow { Sample }
import ./readings { Reading }
import ./tree { Context, FeatureWidths }

// Each of the variants is a pronunciation, with a reading for each letter.
pub data Word { letters: List<Letter> = [], variants: List<List<Reading>> = [] }

// A pronunciation as it's coded.
pub data Spoken { letters: [Letter], variant: [Reading], precedent: [Reading] }

pub type Rules { trees: Forest, repeats: Forest }

// The letters that a tree can ask about. The nearest come first, so that they win ties.
const offsets = [1, -1, 2, -2, 3, -3, 4, -4]

fn context_at(letters: [Letter], at: Size) -> Context {
  tree.context_of(arrays.map(offsets, offset => code_at(letters, at + offset)))
}

fn feature_widths(alphabet: Alphabet) -> FeatureWidths {
  List.filled(offsets.size, alphabet.code_width())
}

// Returns the precedent's reading of a letter, if it has one that isn't the leaf's prediction.
fn earlier_correction(precedent: [Reading], at: Size, leaf: Prediction) -> Reading? {
  reading = try precedent.get(at)
  if reading == leaf.outcome { none } else { reading }
}

fn repeat_context(letters: [Letter], shared: Size, at: Size) -> Context {
  require at < shared

  tree.context_of([code_at(letters, at), u8(min(shared - at - 1, 3)), u8(shared == letters.size)])
}

fn repeat_widths(alphabet: Alphabet) -> FeatureWidths { [alphabet.code_width(), 2, 1] }

pub fn learn(alphabet: Alphabet, corpus: [Spoken]) -> Rules {
  var samples = List.filled(alphabet.chars.size, List<Sample>())
  for spoken in corpus {
    for at, letter in spoken.letters {
      context = context_at(spoken.letters, at)
      samples[letter].push(Sample { context, outcome: spoken.variant[at] })
    }
  }

  widths = feature_widths(alphabet)
  trees = Forest(parallel.map(samples, group => grow.learn(group, widths)), widths)
  repeats = grow.learn(repeat_samples(trees, corpus), repeat_widths(alphabet))
  Rules { trees, repeats: Forest([repeats], repeat_widths(alphabet)) }
}

fn repeat_samples(trees: Forest, corpus: [Spoken]) -> List<Sample> {
  var samples = List<Sample>()
  for Spoken { letters, variant, precedent } in corpus {
    for at in 0..precedent.size {
      earlier = earlier_correction(precedent, at, leaf_at(trees, letters, at)) else continue
      context = repeat_context(letters, precedent.size, at)
      samples.push(Sample { context, outcome: u32(variant[at] == earlier) })
    }
  }

  samples
}

fn leaf_at(trees: Forest, letters: [Letter], at: Size) -> Prediction {
  trees.predict(letters[at], context_at(letters, at))
}

pub fn Rules.add_shortcuts(edit self) {
  @trees.add_shortcuts()
  @repeats.add_shortcuts()
}

pub fn Rules.predict(self, letters: [Letter]) -> List<Reading> {
  claim result.size == letters.size

  List.filled_by(letters.size, at => leaf_at(@trees, letters, at).outcome)
}

// What the rules say of one letter, and how it's really read.
pub data Verdict { letter: Letter, predicted: Reading, actual: Reading }

pub fn Verdict.is_exception(self) -> Bool { @actual != @predicted }

pub fn Rules.verdicts(self, letters: [Letter], variant: [Reading]) -> List<Verdict> {
  require variant.size == letters.size

  predicted = @predict(letters)
  List.filled_by(letters.size, at => {
    Verdict { letter: letters[at], predicted: predicted[at], actual: variant[at] }
  })
}

pub fn Rules.encode(self, edit encoder: Encoder, spoken: Spoken) {
  Spoken { letters, variant, precedent } = spoken
  for at, reading in variant {
    leaf = leaf_at(@trees, letters, at)
    earlier = earlier_correction(precedent, at, leaf)
    if earlier is not none {
      context = repeat_context(letters, precedent.size, at)
      @repeats.encode(edit encoder, @repeats.predict(0, context), u32(earlier == reading))
      if earlier == reading { continue }
    }

    @trees.encode(edit encoder, leaf, reading, earlier)
  }
}

pub fn Rules.decode(
  self,
  edit decoder: Decoder,
  letters: [Letter],
  precedent: [Reading],
) -> List<Reading> {
  List.filled_by(letters.size, at => {
    leaf = leaf_at(@trees, letters, at)
    earlier = earlier_correction(precedent, at, leaf)
    if earlier is some(reading) {
      context = repeat_context(letters, precedent.size, at)
      if @repeats.decode(edit decoder, @repeats.predict(0, context)) == 1 { return reading }
    }

    @trees.decode(edit decoder, leaf, earlier)
  })
}

pub fn put(edit writer: bits.Writer, rules: Rules) {
  forest.put(edit writer, rules.trees)
  forest.put(edit writer, rules.repeats)
}

pub fn get(edit reader: bits.Reader, alphabet: Alphabet) -> Rules {
  trees = forest.get(edit reader, alphabet.chars.size, feature_widths(alphabet))
  Rules { trees, repeats: forest.get(edit reader, 1, repeat_widths(alphabet)) }
}
