import codec
import sim
import ./damage { Damaged }
import ./helpers { Asking, Glyph, Line }

fn packed(entries: [Entry]) -> List<u8> {
  (learned, words) = model.learn(word_list.parse(word_list.format(entries)))
  write(learned, words)
}

fn Dictionary.entry(self, spelling: Str) -> Entry? { @model.entry_of(try @find(spelling)) }

test "a lookup matches a search of the list" (lines: List<Line>, others: List<List<Glyph>>) {
  entries = helpers.entries_of(lines)
  file = packed(entries)
  opened = open(file)
  expect opened.entries() == entries
  for entry in entries { expect opened.entry(entry.spelling) == entry }
  for other in others {
    spelling = helpers.spelled(other)
    expect opened.entry(spelling) == entries.first_where(entry => entry.spelling == spelling)
  }
}

test "words are found, and others aren't, at the edges of blocks" {
  english = helpers.parsed(helpers.english)
  count = each(0, 1, block_size - 1, block_size, block_size + 1, 5 * block_size)
  file = packed(List.filled_by(count, at => english[2 * at]))
  var opened = open(file)
  if each(false, true) {
    opened.add_index()
    expect opened.indexes is not none
  }

  for at, entry in english {
    is_listed = at % 2 == 0 and at < 2 * count
    expect opened.entry(entry.spelling) == if is_listed { some(entry) } else { none }
  }
}

// Reads a file in every way, and returns false if it's refused.
fn is_readable(file: [u8], with_index: Bool = false) -> Bool {
  {
    var opened = open(file)
    if with_index { opened.add_index() }
    _ = opened.find("bat")
    _ = opened.entries()
  } catch _ {
    return false
  }

  true
}

// These files have a good checksum, so they get past the envelope.
test "a forged file doesn't crash or hang the reader" {
  file = packed(helpers.parsed(helpers.english)[..40])
  contents = envelope.unseal(file)
  for at in 0..contents.size {
    expect not is_readable(envelope.seal(contents[..at]))
    for bit in 0..8 {
      var forged = copy contents
      forged[at] ^= u8(1) << bit
      _ = is_readable(envelope.seal(forged))
      if bit == at % 8 { _ = is_readable(envelope.seal(forged), with_index: true) }
    }
  }
}

// Returns the text for each word, or none if it's refused.
fn each_answer(opened: Dictionary, asking: Asking, words: [Text]) -> List<Text?> {
  words.map(word => some(helpers.answers(asking, opened, [word])) catch _ { none })
}

// Building the shortcuts and the index, and printing an answer, aren't proved not to panic.
test "a file that's forged anywhere is answered the same with an index" (change_count: u8) {
  entries = copy helpers.parsed(helpers.english)[..70]
  file = helpers.packed(word_list.format(entries))
  words = entries.map(entry => entry.spelling) + ["Bat", "zebra", "é", "", "a bat's 42"]
  for _ in 0..10 {
    var forged = copy envelope.unseal(file)
    for _ in 0..=change_count % 3 { forged[Sim.below(forged.size)] ^= u8(1 + Sim.below(255)) }

    sealed = envelope.seal(forged)
    plain = open(sealed) catch _ { continue }
    var indexed = copy plain
    indexed.add_index()
    indexed.add_sieve()
    asking = sim.one_of(Asking.all)
    expect each_answer(indexed, asking, words) == each_answer(plain, asking, words)
  }
}

test "a stored word with no letters is refused" {
  (learned, _) = model.learn(word_list.parse("a AH"))
  words = helpers.corpus_of([Word { variant_count: 1 }])
  file = write(model.learn_trees(learned.alphabet, learned.readings, words), words)
  expect open(file).entries() fails Damaged.malformed
}

// A round trip would still pass if the writer and the reader changed together.
test "a file from version 1 of the format still reads" {
  base64 = """
    +FBQAQuBjAyAYgMwHADaBvA6gbANIGoDmB2AygaAOgHEDuBuA9AeAPMBlCJGDEmRUrpiH/GIIl7xgFIb8YciYFAhMCgQ
    mRAknxAfPJgUDEKMOhLCoMhxkEJ9eT4oHJ8YhCfXk+Ink+MIpPryfXk+vAhQENATGBCAksCMBaYEICgwIQEZgQgITAlA
    WmBGAksCgBYYFYCSwIwFNgVgLCAmoCewJ4EhAVWBEAksCUBJYEIC0wKAFpAU0BFQEhgSwJKAqMCoBJQFtAUUBXQE5gQg
    LCQHQRCEhoiKjI8tIR0IQjJNKREtMabacntQpBajKpKapSq0JSSsRXrBFlaW0uJdS80dTaSvphzeUKPSB8eJDE9Bi9RB
    8bnAB4uISEORJFLyIMKvIleYUwi9evIUhV5FEYAnn4+aCOWEdS3KMzkMETbiUziNr3fbHeTwl1IgVje8SBi/mA6WmWsO
    VCDg2KIRVXluxG5FhEO14tG6b749y1/u2I/avg+1t8GpGem6ZCXPVQaCqQdNYsnOIF14BR7fmeltiv9B4txT+EFvss7n
    Or+TxOSSOsVOe/aENqu76zABbAP38SvFk9MwfTt22L1Xk/6wt+OisZxJlw==
    """

  file = try codec.from_base64(base64)
  expect open(file).entries() == helpers.parsed(helpers.english)[..78]
}
