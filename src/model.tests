import unicode
import ./fields
import ./helpers { Line }

// Codes the entries in blocks, and decodes each with a model that has been stored and loaded.
fn through_blocks(entries: [Entry]) -> List<Entry> {
  (learned, words) = learn(word_list.parse(word_list.format(entries)))
  var writer = bits.Writer.new()
  put(edit writer, learned)
  stored = writer.finish()

  var reader = bits.reader(stored), decoded = List<Entry>()
  var loaded = get(edit reader)
  loaded.add_shortcuts()
  expect loaded == learned
  spellings =
    entries.filter_map(entry => helpers.letters_of(learned.alphabet, entry.spelling)).sorted()
  for at, group in spellings.chunks(corpus.block_size).list() {
    block = learned.encode_block(words, at)
    for other in spellings {
      expect loaded.speller.starts_after(Decoder.new(block), other) == (group[0] > other)
    }

    var decoder = Decoder.new(block), word = Word {}
    for _ in group {
      _ = loaded.decode_word(edit decoder, edit word)
      decoded.push(loaded.entry_of(word))
    }
  }

  decoded.sorted_by(entry => entry.spelling[..])
}

test "the English sample reads back" {
  entries = helpers.parsed(helpers.english)
  expect through_blocks(entries) == entries
}

test "any words read back" (lines: List<Line>) {
  entries = helpers.entries_of(lines)
  expect through_blocks(entries) == entries
}

// Loads a model that has one letter with one sound, and returns what it would print for that
// letter.
fn forged_entry(letter: Char, sound: Text) -> Entry {
  (learned, _) = learn(word_list.parse("a A"))
  var writer = bits.Writer.new()
  fields.put_list(edit writer, [letter], fields.put_char)
  speller.put(edit writer, learned.speller)
  fields.put_list(edit writer, [sound], fields.put_text)
  fields.put_number(edit writer, 1)                       // The letter has one reading,
  fields.put_list(edit writer, [false], fields.put_flag)  // which is just the first symbol.
  phonics.put(edit writer, learned.rules)
  forest.put(edit writer, learned.has_another)

  stored = writer.finish()
  var reader = bits.reader(stored)
  get(edit reader).entry_of(Word { letters: [0], readings: [0], variant_count: 1 })
}

test "a forged sound can't give a guess a line that's marked as listed" {
  expect forged_entry('a', "A\nzebra\tlisted\tZ") fails Damaged.malformed
}

test "a model's letters and sounds may be any ASCII but its control characters" {
  char = Char(u8(each(0..128)))
  (letter, sound) = if each(false, true) { (char, 'A') } else { ('a', char) }
  if unicode.category(char) is :control {
    expect forged_entry(letter, "{sound}") fails Damaged.malformed
  } else {
    expect forged_entry(letter, "{sound}")
      == Entry { spelling: "{letter}", pronunciations: ["{sound}"] }
  }
}
