import sim
import ./envelope
import ./helpers
import ./plain_report
import ./plain_scanned

// Returns what's printed, and whether damage cut it short.
fn plain_answers(opened: Dictionary, lines: [Text]) -> (List<u8>, Bool) {
  var held = List<plain_scanned.Piece>()
  helpers.until_damage((edit printed) => {
    for line in lines {
      for said in plain_report.prose_lines(opened, line, edit held) { printed.extend("{said}\n") }
    }

    for said in plain_report.last_lines(opened, held) { printed.extend("{said}\n") }
  })
}

fn session_answers(opened: Dictionary, lines: [Text], at_once: Size) -> (List<u8>, Bool) {
  var session = ProseSession(opened, chunk_size: 20)
  helpers.until_damage((edit printed) => {
    for batch in lines.chunks(at_once) {
      session.answer(batch.join("\n"), text => printed.extend(text))
    }

    session.finish(text => printed.extend(text))
  })
}

// Some of the sample's words, and each two neighbors as a phrase and with a hyphen.
fn phrases() -> List<Text> {
  words = helpers.parsed(helpers.english)[..25].map(entry => entry.spelling)
  words + [" ", "-"].flat_map(joint => List.filled_by(24, at => words[at..at + 2].join(joint)))
}

fn packed_phrases() -> List<u8> {
  helpers.packed(phrases().map(phrase => "{phrase}\tF R EY Z\n").join(""))
}

fn scanned_lines() -> List<Text> {
  whole = phrases().flat_map(phrase => ["{phrase}, “{phrase.upper_ascii()}” {phrase}’s", " "])
  whole + phrases().flat_map(phrase => phrase.replace("-", "-\n").lines().map(line => copy line))
}

test "a line is read the same however many arrive with it" {
  file = packed_phrases()
  opened = dictionary.open(file)
  expect session_answers(opened, scanned_lines(), each(1, 7, 5000))
    == plain_answers(opened, scanned_lines())
}

test "reading stops before the first line that meets damage" {
  file = packed_phrases()
  contents = envelope.unseal(file)
  var cut_short = 0
  for at in contents.size - 30..contents.size {
    var forged = copy contents
    forged[at] ^= 4
    sealed = envelope.seal(forged)
    opened = dictionary.open(sealed)
    (printed, is_damaged) = session_answers(opened, scanned_lines(), 5000)
    expect (printed, is_damaged) == plain_answers(opened, scanned_lines())
    cut_short += Int(is_damaged and not printed.is_empty())
  }

  expect cut_short > 0
}

const halves: List<Text> = ["a", "b", "ab", "B", "é", "e\u{301}", "Σ", "b's", "a4", "٢"]
const hyphens: List<Text> = ["-", "-", "\u{2010}", "\u{ad}"]

test "broken lines are read as the plain version reads them, however many arrive" (size: u8) {
  list = List.filled_by(1 + size % 60, _ => {
    "{sim.one_of(halves)}{sim.one_of(hyphens + ["", "", " "])}{sim.one_of(halves + [""])}\tS{Sim.below(9)}\n"
  })

  lines = List.filled_by(60, _ => {
    words =
      List.filled_by(Sim.below(3), _ => sim.one_of(["", " ", " ", "(", "-"]) + sim.one_of(halves))
    words.join("") + sim.one_of(hyphens + ["", " -", "--", "—"]) + sim.one_of(["", "\r", " \u{a0}"])
  })

  // A batch's last line needs no line feed, so it can't be empty.
  padded = lines.map(line => if line.is_empty() { " " } else { copy line })
  file = helpers.packed(list.join(""))
  opened = dictionary.open(file)
  expected = plain_answers(opened, lines)
  for at_once in [1, 7, 60] { expect session_answers(opened, padded, at_once) == expected }
}

test "a word of many parts is read as the plain version reads it" (size: u8) {
  parts: List<Text> = ["a", "a", "b", "b", "B", "ß", "ss", "a's"]
  list = List.filled_by(1 + size % 20, _ => {
    rest =
      List.filled_by(Sim.below(4), _ => sim.one_of(["", "", "", "-", "-", " "]) + sim.one_of(parts))
    "{sim.one_of(parts)}{rest.join("")}\tS{Sim.below(9)}\n"
  })

  lines = List.filled_by(40, _ => sim.one_of(parts) + sim.one_of(hyphens + ["-", "-", " a", "-b-"]))
  file = helpers.packed(list.join(""))
  opened = dictionary.open(file)
  expected = plain_answers(opened, lines)
  for at_once in [1, 40] { expect session_answers(opened, lines, at_once) == expected }
}
