import ./helpers { Glyphs }
import ./phonics { Word }

// Codes the spellings in blocks, checks that they read back, and returns their size.
fn coded_size(spellings: [Str]) -> Size {
  known = helpers.alphabet_of(spellings)
  letters =
    spellings.map(spelling => helpers.letters_of(known, spelling) else panic("it was learned"))
  words =
    helpers.corpus_of(letters.map(each => Word { letters: each, variant_count: 1, readings: each }))
  learned = learn(known, words)

  var writer = bits.Writer.new()
  put(edit writer, learned)
  stored = writer.finish()

  var reader = bits.reader(stored), size = 0
  loaded = get(edit reader, known)
  for block in 0..words.block_count() {
    var encoder = Encoder.new()
    words.each_word(block, listed => learned.encode(edit encoder, listed))
    message = encoder.finish()
    size += message.size

    var decoder = Decoder.new(message), word = List<Letter>()
    for expected in letters.chunk_up_to(block, corpus.block_size) {
      _ = loaded.decode(edit decoder, edit word)
      expect word == expected
    }
  }

  size
}

test "any spellings read back" (words: List<Glyphs>) {
  spellings = words.map(glyphs => helpers.spelled(glyphs))
  _ = coded_size(spellings.map(spelling => spelling[..]))
}

test "a sorted English word takes under two bytes" {
  entries = helpers.parsed(helpers.english)
  expect coded_size(entries.map(entry => entry.spelling[..])) < 2 * entries.size
}
