// The letter-to-sound rules. Each letter has a tree that predicts its reading from the letters
// around it, and a pronunciation is coded as corrections to those predictions.
import parallel
import cursor/bits
import ./alphabet { Alphabet, Letter, code_at }
import ./coder { Decoder, Encoder }
import ./grow { Sample }
import ./readings { Reading }
import ./tree { Context, FeatureWidths, Tree, max_features }

// Each of the variants is a pronunciation, with a reading for each letter.
pub data Word { letters: List<Letter> = [], variants: List<List<Reading>> = [] }

pub type Rules { trees: List<Tree> }

// The letters that a tree can ask about. The nearest come first, so that they win ties.
const offsets = [1, -1, 2, -2, 3, -3, 4, -4]

fn context_at(letters: [Letter], at: Size) -> Context {
  var context: Context = [0; max_features]
  for feature, offset in offsets { context[feature] = code_at(letters, at + offset) }
  context
}

fn feature_widths(alphabet: Alphabet) -> FeatureWidths {
  List.filled(offsets.size, alphabet.code_width())
}

pub fn learn(alphabet: Alphabet, words: [Word]) -> Rules {
  var samples = List.filled(alphabet.chars.size, List<Sample>())
  for word in words {
    for at, letter in word.letters {
      context = context_at(word.letters, at)
      for variant in word.variants {
        samples[letter].push(Sample { context, outcome: variant[at] })
      }
    }
  }

  Rules { trees: parallel.map(samples, group => grow.learn(group, feature_widths(alphabet))) }
}

pub fn Rules.predict(self, letters: [Letter]) -> List<Reading> {
  claim result.size == letters.size

  List.filled_by(letters.size, at => @trees[letters[at]].predict(context_at(letters, at)))
}

// What the rules say of one letter, and how it's really read.
pub data Verdict { letter: Letter, predicted: Reading, actual: Reading }

pub fn Verdict.is_exception(self) -> Bool { @actual != @predicted }

pub fn Rules.verdicts(self, letters: [Letter], variant: [Reading]) -> List<Verdict> {
  require variant.size == letters.size

  predicted = @predict(letters)
  List.filled_by(letters.size, at => {
    Verdict { letter: letters[at], predicted: predicted[at], actual: variant[at] }
  })
}

pub fn Rules.encode(self, edit encoder: Encoder, letters: [Letter], variant: [Reading]) {
  for at, letter in letters {
    @trees[letter].encode(edit encoder, context_at(letters, at), variant[at])
  }
}

pub fn Rules.decode(self, edit decoder: Decoder, letters: [Letter]) -> List<Reading> {
  List.filled_by(
    letters.size,
    at => @trees[letters[at]].decode(edit decoder, context_at(letters, at)),
  )
}

pub fn Rules.branch_count(self) -> Int { @trees.sum(each => each.root.branch_count()) }

pub fn put(edit writer: bits.Writer, rules: Rules) {
  for each in rules.trees { tree.put(edit writer, each) }
}

pub fn get(edit reader: bits.Reader, alphabet: Alphabet) -> Rules {
  var trees = List<Tree>()
  for _ in alphabet.chars { trees.push(tree.get(edit reader, feature_widths(alphabet))) }
  Rules { trees }
}
