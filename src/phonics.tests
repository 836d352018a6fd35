import ./helpers

const toy_letters = "aceilmnost"
const hard: Reading = 0
const soft: Reading = 1

fn toy_alphabet() -> Alphabet { helpers.alphabet_of([toy_letters]) }

fn lettered(spelling: Str) -> List<Letter> {
  helpers.letters_of(toy_alphabet(), spelling) else panic("the tests keep to the alphabet")
}

// Learns a language in which c is soft before e or i, and each other letter has one reading.
fn toy_rules() -> Rules {
  var words = List<Word>()
  for before in toy_letters.chars {
    for after in toy_letters.chars {
      reading = if after is 'e' | 'i' { soft } else { hard }
      words.push(Word {
        letters: lettered("{before}c{after}"),
        readings: [0, reading, 0],
        variant_count: 1,
      })
    }
  }

  learn(toy_alphabet(), helpers.corpus_of(words))
}

test "a rule carries over to words that it wasn't learned from" {
  expect toy_rules().predict(lettered("accent")) == [0, hard, soft, 0, 0, 0]
  expect forest.branch_count(toy_rules().trees) == 2
}

// Codes one pronunciation, checks that it reads back, and returns its size.
fn coded_size(spelling: Str, variant: [Reading], precedent: [Reading] = []) -> Size {
  usually_repeats =
    samples.learn_forest(1, [], 10, (at, edit found) => found.add(0, 0, u32(at > 0)))
  learned = Rules { ..toy_rules(), repeats: usually_repeats }

  var encoder = Encoder.new()
  letters = lettered(spelling)
  learned.encode(edit encoder, Spoken { letters, variant, precedent })
  message = encoder.finish()

  var decoder = Decoder.new(message), decoded = copy precedent
  decoded.grow_to(letters.size, 0)
  learned.decode(edit decoder, letters, edit decoded, precedent.size)
  expect decoded == variant
  message.size
}

test "only the sounds that break the rules take up room" {
  expect coded_size("cececece", [soft, 0, soft, 0, soft, 0, soft, 0]) == 1
  expect coded_size("cececece", [hard, 0, hard, 0, soft, 0, soft, 0]) > 2
}

test "a correction is cheap if the precedent had it too, and needn't be repeated" {
  expect coded_size("cecece", [hard, 0, hard, 0, soft, 0], [hard, 0, hard]) == 1
  expect coded_size("cecece", [hard, 0, soft, 0, soft, 0], [hard, 0, hard]) == 1
}
