import ./helpers

fn survives(text: Str) -> Bool {
  file = helpers.packed(text)
  dictionary.open(file).entries() == helpers.parsed(text)
}

// Whether any way of pairing the file's two words with the text's lines passes the check.
fn can_pass(file: [u8], text: Str) -> Bool {
  list = word_list.parse(text)
  spans = List.filled_by(list.lines.size, at => Span {
    line: u32(at),
    start: 0,
    size: 0,
    variant_count: 0,
  })

  holds_exactly(file, list, spans)
    or spans.any(a => spans.any(b => holds_exactly(file, list, [a, b])))
}

test "the check notices any difference" {
  file = helpers.packed("at AE T\nread R IY D\nread R EH D")
  expect can_pass(file, "at AE T\nread R IY D\nread R EH D")
  expect not can_pass(file[1..], "")

  other = each(
    "at AE T\nread R EH D\nread R IY D",
    "at AE T\nread R IY D",
    "at AH T\nread R IY D\nread R EH D",
    "at AE T",
    "ta AE T\nread R IY D\nread R EH D",
    "at AE T\nread R D\nread R IY D\nread R EH D",
    "at AE T\nread R IY D\nread R EH D\ntea T IY",
  )

  expect not can_pass(file, other)
}

test "the check notices words that are stored but can't be found" {
  // Two words are swapped, inside a block or across the edge of one.
  swapped = each(0, block_size - 1)
  spellings = List.filled_by(block_size + 1, at => "a".repeat(at + 1))
  text = spellings.map(spelling => "{spelling} AH\n").join("")
  list = word_list.parse(text)
  good = pack(list)
  opened = dictionary.open(good)
  var words = spellings.filter_map(spelling => opened.find(spelling))
  var spans = copy helpers.corpus_of(words).spans
  expect holds_exactly(good, list, spans)

  words.swap(swapped, swapped + 1)
  spans.swap(swapped, swapped + 1)
  backward = helpers.corpus_of(words)
  learned = model.learn_trees(opened.model.alphabet, opened.model.readings, backward)
  file = dictionary.write(learned, backward)
  expect dictionary.open(file).entries() == helpers.parsed(text)
  expect not holds_exactly(file, list, spans)
}

test "odd word lists survive" {
  expect survives("a A")
  expect survives("{"ab".repeat(500)} A")
  expect survives("a {"A B ".repeat(500)}")
  expect survives("a A\n".repeat(300))
  expect survives(List.filled_by(300, at => "a S{at}\n").join(""))
}

test "an alphabet that's too large for a byte survives" {
  chars = List.filled_by(300, at => Char.of(u32(0x4e00 + at)) else panic("these are all Han"))
  expect survives(List.filled_by(300, at => "{chars[at]}{chars[299 - at]} S{at} T\n").join(""))
}
