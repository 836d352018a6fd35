import ./helpers

fn survives(text: Str) -> Bool {
  entries = word_list.parse(text)
  file = pack(entries)
  dictionary.open(file).entries() == entries
}

test "the check notices any difference" {
  file = pack(word_list.parse("at AE T\nread R IY D\nread R EH D"))
  expect holds_exactly(file, word_list.parse("at AE T\nread R IY D\nread R EH D"))
  expect not holds_exactly(file[1..], [])

  other = each(
    "at AE T\nread R EH D\nread R IY D",
    "at AE T\nread R IY D",
    "at AH T\nread R IY D\nread R EH D",
    "at AE T",
    "at AE T\nread R IY D\nread R EH D\ntea T IY",
  )

  expect not holds_exactly(file, word_list.parse(other))
}

test "the check notices words that are stored but can't be found" {
  entries = word_list.parse("a AH\nb B IY")
  good = pack(entries)
  opened = dictionary.open(good)
  backward = helpers.corpus_of(["b", "a"].filter_map(spelling => opened.find(spelling)))
  learned = model.learn_trees(opened.model.alphabet, opened.model.readings, backward)
  file = dictionary.write(learned, backward)
  expect dictionary.open(file).entries() == entries
  expect not holds_exactly(file, entries)
}

test "odd word lists survive" {
  expect survives("a A")
  expect survives("{"ab".repeat(500)} A")
  expect survives("a {"A B ".repeat(500)}")
  expect survives("a A\n".repeat(300))
  expect survives(List.filled_by(300, at => "a S{at}\n").join(""))
}

test "an alphabet that's too large for a byte survives" {
  chars = List.filled_by(300, at => Char.of(u32(0x4e00 + at)) else panic("these are all Han"))
  expect survives(List.filled_by(300, at => "{chars[at]}{chars[299 - at]} S{at} T\n").join(""))
}
