import ./helpers { Line }

// Codes the entries in blocks, and decodes each with a model that has been stored and loaded.
fn through_blocks(entries: [Entry]) -> List<Entry> {
  (learned, words) = learn(word_list.parse(word_list.format(entries)))
  var writer = bits.Writer.new()
  put(edit writer, learned)
  stored = writer.finish()

  var reader = bits.reader(stored), decoded = List<Entry>()
  var loaded = get(edit reader)
  loaded.add_shortcuts()
  expect loaded == learned
  spellings = entries.filter_map(entry => learned.alphabet.letters_of(entry.spelling)).sorted()
  for at, group in spellings.chunks(corpus.block_size).list() {
    block = learned.encode_block(words, at)
    for other in spellings {
      expect loaded.speller.starts_after(Decoder.new(block), other) == (group[0] > other)
    }

    var decoder = Decoder.new(block), word = Word {}
    for _ in group {
      _ = loaded.decode_word(edit decoder, edit word)
      decoded.push(loaded.entry_of(word))
    }
  }

  decoded.sorted_by(entry => entry.spelling[..])
}

test "the English sample reads back" {
  entries = helpers.parsed(helpers.english)
  expect through_blocks(entries) == entries
}

test "any words read back" (lines: List<Line>) {
  entries = helpers.entries_of(lines)
  expect through_blocks(entries) == entries
}
