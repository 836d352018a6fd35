import sim
import ./envelope
import ./helpers
import ./plain_report
import ./plain_scanned
import ./word_list

// Returns what's printed, and whether damage cut it short.
fn plain_answers(opened: Dictionary, words: [Text], style: Style = :lookup) -> (List<u8>, Bool) {
  var printed = List<u8>(), held = List<plain_scanned.Piece>()
  {
    for word in words {
      lines = if style is :prose {
        plain_report.prose_lines(opened, word, edit held)
      } else {
        plain_report.lines_in(style, opened, word)
      }

      for line in lines { printed.extend("{line}\n") }
    }

    for line in plain_report.last_lines(opened, held) { printed.extend("{line}\n") }
  } catch _ {
    return (printed, true)
  }

  (printed, false)
}

fn session_answers(
  opened: Dictionary,
  words: [Text],
  at_once: Size,
  style: Style = :lookup,
) -> (List<u8>, Bool) {
  var answers = Session(opened, style, piece_size: 20), printed = List<u8>()
  {
    for batch in words.chunks(at_once) {
      answers.answer(batch.join("\n"), text => printed.extend(text))
    }

    answers.finish(text => printed.extend(text))
  } catch _ {
    return (printed, true)
  }

  (printed, false)
}

test "answers are the same before and after the index is built" {
  file = helpers.packed(helpers.english)
  opened = dictionary.open(file)
  words = helpers.parsed(helpers.english)
    .flat_map(entry => [entry.spelling, entry.spelling.upper_ascii(), "{entry.spelling}s"])
  expect session_answers(opened, words, each(1, 50, 5000)) == plain_answers(opened, words)
}

test "a forged file is answered as it would be without an index" {
  entries = copy helpers.parsed(helpers.english)[..40]
  file = helpers.packed(word_list.format(entries))
  words = entries.map(entry => entry.spelling).repeat(4)
  contents = envelope.unseal(file)
  for at in contents.size - 60..contents.size {
    var forged = copy contents
    forged[at] ^= 4
    sealed = envelope.seal(forged)
    opened = dictionary.open(sealed) catch _ { continue }
    expect session_answers(opened, words, words.size) == plain_answers(opened, words)
  }
}

// Some of the sample's words, and each two neighbors as a phrase and with a hyphen.
fn phrases() -> List<Text> {
  words = helpers.parsed(helpers.english)[..25].map(entry => entry.spelling)
  words + [" ", "-"].flat_map(joint => List.filled_by(24, at => words[at..at + 2].join(joint)))
}

fn packed_phrases() -> List<u8> {
  helpers.packed(phrases().map(phrase => "{phrase}\tF R EY Z\n").join(""))
}

fn scanned_lines() -> List<Text> {
  whole = phrases().flat_map(phrase => ["{phrase}, “{phrase.upper_ascii()}” {phrase}’s", " "])
  whole + phrases().flat_map(phrase => phrase.replace("-", "-\n").lines().map(line => copy line))
}

test "a line is read the same however many arrive with it" {
  file = packed_phrases()
  opened = dictionary.open(file)
  expect session_answers(opened, scanned_lines(), each(1, 7, 5000), :prose)
    == plain_answers(opened, scanned_lines(), :prose)
}

test "reading stops before the first line that meets damage" {
  file = packed_phrases()
  contents = envelope.unseal(file)
  var cut_short = 0
  for at in contents.size - 30..contents.size {
    var forged = copy contents
    forged[at] ^= 4
    sealed = envelope.seal(forged)
    opened = dictionary.open(sealed)
    (printed, is_damaged) = session_answers(opened, scanned_lines(), 5000, :prose)
    expect (printed, is_damaged) == plain_answers(opened, scanned_lines(), :prose)
    cut_short += Int(is_damaged and not printed.is_empty())
  }

  expect cut_short > 0
}

const halves: List<Text> = ["a", "b", "ab", "B", "é", "e\u{301}", "Σ", "b's", "a4", "٢"]
const hyphens: List<Text> = ["-", "-", "\u{2010}", "\u{ad}"]

test "broken lines are read as the plain version reads them, however many arrive" (size: u8) {
  list = List.filled_by(1 + size % 60, _ => {
    "{sim.one_of(halves)}{sim.one_of(hyphens + ["", "", " "])}{sim.one_of(halves + [""])}\tS{Sim.below(9)}\n"
  })

  lines = List.filled_by(60, _ => {
    words =
      List.filled_by(Sim.below(3), _ => sim.one_of(["", " ", " ", "(", "-"]) + sim.one_of(halves))
    words.join("") + sim.one_of(hyphens + ["", " -", "--", "—"]) + sim.one_of(["", "\r", " \u{a0}"])
  })

  // A batch's last line needs no line feed, so it can't be empty.
  padded = lines.map(line => if line.is_empty() { " " } else { copy line })
  file = helpers.packed(list.join(""))
  opened = dictionary.open(file)
  expected = plain_answers(opened, lines, :prose)
  for at_once in [1, 7, 60] {
    expect session_answers(opened, padded, at_once, :prose) == expected
  }
}

test "a word of many parts is read as the plain version reads it" (size: u8) {
  parts: List<Text> = ["a", "a", "b", "b", "B", "ß", "ss", "a's"]
  list = List.filled_by(1 + size % 20, _ => {
    rest =
      List.filled_by(Sim.below(4), _ => sim.one_of(["", "", "", "-", "-", " "]) + sim.one_of(parts))
    "{sim.one_of(parts)}{rest.join("")}\tS{Sim.below(9)}\n"
  })

  lines = List.filled_by(40, _ => sim.one_of(parts) + sim.one_of(hyphens + ["-", "-", " a", "-b-"]))
  file = helpers.packed(list.join(""))
  opened = dictionary.open(file)
  expected = plain_answers(opened, lines, :prose)
  for at_once in [1, 40] {
    expect session_answers(opened, lines, at_once, :prose) == expected
  }
}

// Returns the text for each word, or none if it's refused.
fn each_answer(opened: Dictionary, style: Style, words: [Text]) -> List<Text?> {
  words.map(word => some(helpers.answers(style, opened, [word])) catch _ { none })
}

// Building the shortcuts and the index, and printing an answer, aren't proved not to panic.
test "a file that's forged anywhere is answered the same with an index" (change_count: u8) {
  entries = copy helpers.parsed(helpers.english)[..70]
  file = helpers.packed(word_list.format(entries))
  words = entries.map(entry => entry.spelling) + ["Bat", "zebra", "é", "", "a bat's 42"]
  for _ in 0..10 {
    var forged = copy envelope.unseal(file)
    for _ in 0..=change_count % 3 { forged[Sim.below(forged.size)] ^= u8(1 + Sim.below(255)) }

    sealed = envelope.seal(forged)
    plain = dictionary.open(sealed) catch _ { continue }
    var indexed = copy plain
    indexed.add_index()
    indexed.add_sieve()
    style = sim.one_of(Style.all)
    expect each_answer(indexed, style, words) == each_answer(plain, style, words)
  }
}
