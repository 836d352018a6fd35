import ./envelope
import ./helpers
import ./packer
import ./plain_report

// Returns what's printed, and whether damage cut it short.
fn plain_answers(opened: Dictionary, words: [Text]) -> (List<u8>, Bool) {
  var printed = List<u8>()
  for word in words {
    for line in plain_report.lookup_lines(opened, word) catch _ { return (printed, true) } {
      printed.extend("{line}\n")
    }
  }

  (printed, false)
}

fn session_answers(opened: Dictionary, words: [Text], at_once: Size) -> (List<u8>, Bool) {
  var answers = Session(opened, :lookup, piece_size: 20), printed = List<u8>()
  {
    for batch in words.chunks(at_once) {
      answers.answer(batch.join("\n"), text => printed.extend(text))
    }

    answers.flush(text => printed.extend(text))
  } catch _ {
    return (printed, true)
  }

  (printed, false)
}

test "answers are the same before and after the index is built" {
  file = packer.pack(word_list.parse(helpers.english))
  opened = dictionary.open(file)
  words = helpers.parsed(helpers.english)
    .flat_map(entry => [entry.spelling, entry.spelling.upper_ascii(), "{entry.spelling}s"])
  expect session_answers(opened, words, each(1, 50, 5000)) == plain_answers(opened, words)
}

test "a forged file is answered as it would be without an index" {
  entries = copy helpers.parsed(helpers.english)[..40]
  file = packer.pack(word_list.parse(word_list.format(entries)))
  words = entries.map(entry => entry.spelling).repeat(4)
  contents = envelope.unseal(file)
  for at in contents.size - 60..contents.size {
    var forged = copy contents
    forged[at] ^= 4
    sealed = envelope.seal(forged)
    opened = dictionary.open(sealed) catch _ { continue }
    expect session_answers(opened, words, words.size) == plain_answers(opened, words)
  }
}
