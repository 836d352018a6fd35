import ./envelope
import ./helpers
import ./plain_report
import ./word_list

// Returns what's printed, and whether damage cut it short.
fn plain_answers(opened: Dictionary, words: [Text]) -> (List<u8>, Bool) {
  helpers.until_damage((edit printed) => {
    for word in words {
      for line in plain_report.lookup_lines(opened, word) { printed.extend("{line}\n") }
    }
  })
}

fn session_answers(opened: Dictionary, words: [Text], at_once: Size) -> (List<u8>, Bool) {
  var session = WordSession(opened, :lookup, chunk_size: 20)
  helpers.until_damage((edit printed) => {
    for batch in words.chunks(at_once) {
      session.answer(batch.join("\n"), text => printed.extend(text))
    }

    session.flush(text => printed.extend(text))
  })
}

test "answers are the same before and after the index is built" {
  file = helpers.packed(helpers.english)
  opened = dictionary.open(file)
  words = helpers.parsed(helpers.english)
    .flat_map(entry => [entry.spelling, entry.spelling.upper_ascii(), "{entry.spelling}s"])
  expect session_answers(opened, words, each(1, 50, 5000)) == plain_answers(opened, words)
}

test "a forged file is answered as it would be without an index" {
  entries = copy helpers.parsed(helpers.english)[..40]
  file = helpers.packed(word_list.format(entries))
  words = entries.map(entry => entry.spelling).repeat(4)
  contents = envelope.unseal(file)
  for at in contents.size - 60..contents.size {
    var forged = copy contents
    forged[at] ^= 4
    sealed = envelope.seal(forged)
    opened = dictionary.open(sealed) catch _ { continue }
    expect session_answers(opened, words, words.size) == plain_answers(opened, words)
  }
}
