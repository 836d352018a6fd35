import sim
import ./helpers { Asking, Glyph, Line }
import ./plain_report

// Returns a word's lines, having checked that they're the plain version's.
fn lines_in(asking: Asking, opened: Dictionary, spelling: Str) -> List<Text> {
  expected = plain_report.lines_in(asking, opened, spelling)
  expect helpers.answers(asking, opened, [spelling]) == expected.map(line => "{line}\n").join("")
  expected
}

fn lookup_lines(opened: Dictionary, spelling: Str) -> List<Text> {
  lines_in(:lookup, opened, spelling)
}

fn explanation_lines(opened: Dictionary, spelling: Str) -> List<Text> {
  lines_in(:explain, opened, spelling)
}

pub fn looked_up(list: [u8], spellings: [Str]) -> List<Text> {
  file = helpers.packed(list)
  opened = dictionary.open(file)
  spellings.flat_map(spelling => lookup_lines(opened, spelling))
}

fn explained(spelling: Str) -> List<Text> {
  file = helpers.packed(helpers.english)
  explanation_lines(dictionary.open(file), spelling)
}

// Any word

test "the lines match a search of the word list" (lines: List<Line>, other: List<Glyph>) {
  file = helpers.packed(helpers.text_of(lines))
  opened = dictionary.open(file)
  for glyphs in lines.map(line => copy line.glyphs[..]) + [other] {
    spelling = helpers.spelled(glyphs)
    supplied = lines.filter(line => line.glyphs == glyphs)
    shown = lookup_lines(opened, spelling)
    if supplied.is_empty() {
      expect not shown.is_empty() and shown.all(line => line.starts_with("{spelling}\tGUESS\t"))
    } else {
      expect shown == supplied.map(line => "{spelling}\tlisted\t{line.sounds()}")
    }
  }
}

test "a spelling can't forge a mark" {
  [line] = looked_up("a AH", ["a\tlisted\tAH\na"]) else panic("expected one line")
  expect line.split('\t').get(1) == "GUESS" and not line.has('\n')
}

const odd_letters: List<Text> = ["é", "e\u{301}", "ß", "語", "'", "’", "a a", "\u{200e}"]

fn any_spelling(odd: [Text]) -> Text {
  List
    .filled_by(1 + Sim.below(3), _ => if Sim.below(5) == 0 {
      sim.one_of(odd)
    } else {
      sim.one_of(["a", "A", "b", "B"])
    })
    .join("")
}

test "words are answered as the plain version answers them" (size: u8, others: List<Text>) {
  symbols = ["A", "A", "A", "BB1", "ʃ", "eight888", "ninenine9"]
  list = List
    .filled_by(1 + size % 16, _ => {
      sounds = List.filled_by(1 + Sim.below(3), _ => sim.one_of(symbols)).join(" ")
      "{any_spelling(odd_letters)}\t{sounds}\n"
    })
    .join("")

  file = helpers.packed(list)
  opened = dictionary.open(file)
  for spelling in List.filled_by(20, _ => any_spelling(odd_letters + ["\u{85}"])) + others {
    for asking in Asking.all { _ = lines_in(asking, opened, spelling) }
  }
}

// Guesses by the rules

test "new words are guessed by the rules" {
  expect looked_up(helpers.english, ["shrimp", "flake"])
    == ["shrimp\tGUESS\tSH R IH M P\tby the rules", "flake\tGUESS\tF L EY K\tby the rules"]
}

test "a guess misses a pattern that was too rare to pay for its branch" {
  expect looked_up(helpers.english, ["quench", "brox"])
    == ["quench\tGUESS\tK W EH N\tby the rules", "brox\tGUESS\tB R OW K S\tby the rules"]
}

test "a guess says which characters it had no rule for" {
  expect looked_up(helpers.english, ["FLÏP", "flip2!", "語", ""]) == [
    "FLÏP\tGUESS\tF L IH P\tby the rules",
    "flip2!\tGUESS\tF L IH P\tby the rules, skipping \"2!\"",
    "語\tGUESS\t\tby the rules, skipping \"語\"",
    "\tGUESS\t\tby the rules",
  ]
}

test "a guess doesn't quietly read just the start of a Korean syllable" {
  list = "\u{1112} h\n\u{1161} a\n\u{11ab} n"
  expect looked_up(list, ["한", "호"])
    == ["한\tGUESS\th a n\tby the rules", "호\tGUESS\t\tby the rules, skipping \"호\""]
}

// Explanations

test "each pronunciation shows its own exceptions" {
  expect explained("live") == [
    "live (listed, 1 exception): L IH V",
    "  l  L",
    "  i  IH        <- the rules say AY",
    "  v  V",
    "  e  (silent)",
    "live (listed, 0 exceptions): L AY V",
    "  l  L",
    "  i  AY",
    "  v  V",
    "  e  (silent)",
  ]
}

test "an explained guess is marked as a guess" {
  expect explained("vex")
    == ["vex (GUESS by the rules, 0 exceptions): V EH K S", "  v  V", "  e  EH", "  x  K S"]
  expect explained("Lamb")[0] == "Lamb (GUESS like lamb, 1 exception): L AE M"
}

test "in a regular language, just the one planted exception is shown" {
  planted = each(0..3)
  var list = ""
  for number in 0..64 {
    letters = List.filled_by(3, at => ["a", "b", "c", "d"][(number >> (2 * at)) & 3])
    var sounds = letters.map(letter => letter.upper_ascii())
    if letters.join("") == "cab" { sounds[planted] = "X" }
    list.add("{letters.join("")} {sounds.join(" ")}\n")
  }

  entries = helpers.parsed(list)
  file = helpers.packed(list)
  opened = dictionary.open(file)
  for entry in entries {
    for at, row in explanation_lines(opened, entry.spelling)[1..] {
      expect row.contains("the rules say") == (entry.spelling == "cab" and at == planted)
    }
  }
}

// The claims compare readings by their numbers, but a reader only sees their sounds.
test "an exception never has the sound that the rules say" (lines: List<Line>) {
  text = concat([helpers.text_of(lines), "ab B AH0\nba B AH0\nabab AH0 B B AH0\n"])
  file = helpers.packed(text)
  opened = dictionary.open(file)
  for entry in helpers.parsed(text) {
    for row in explanation_lines(opened, entry.spelling) {
      (cells, some(predicted)) = row.cut_text(exception_note) else continue
      expect cells.words().list()[1..] != predicted.words().list()
    }
  }
}
