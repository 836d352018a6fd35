import ./helpers { Glyphs }
import ./word_list

// Codes the spellings as one message, checks that they read back, and returns its size.
fn coded_size(spellings: [Str]) -> Size {
  known = alphabet.learn(spellings)
  var words: List<List<Letter>> = [[]]
  for spelling in spellings {
    words.push(known.letters_of(spelling) else panic("it was learned"))
  }

  pairs = List.filled_by(spellings.size, at => (words[at][..], words[at + 1][..]))
  learned = learn(known, pairs)

  var encoder = Encoder.new(), writer = bits.Writer.new()
  for (previous, word) in pairs { learned.encode(edit encoder, previous, word) }
  put(edit writer, learned)
  (message, stored) = (encoder.finish(), writer.finish())

  var reader = bits.reader(stored), decoder = Decoder.new(message), word = List<Letter>()
  loaded = get(edit reader, known)
  for expected in words[1..] {
    _ = loaded.decode(edit decoder, edit word)
    expect word == expected
  }

  message.size
}

test "any spellings read back" (words: List<Glyphs>) {
  spellings = words.map(glyphs => helpers.spelled(glyphs))
  _ = coded_size(spellings.map(spelling => spelling[..]))
}

test "a sorted English word takes under two bytes" {
  entries = word_list.parse(helpers.english)
  expect coded_size(entries.map(entry => entry.spelling[..])) < 2 * entries.size
}
