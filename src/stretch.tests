import sim
import unicode
import ./helpers
import ./plain_report

// Returns what's said for a line, having checked that the plain version says the same.
fn said(list: [u8], line: Str) -> List<Text> {
  file = helpers.packed(list)
  var opened = dictionary.open(file)
  expected = plain_report.lines_in(:read, opened, line)
  for is_indexed in [false, true] {
    if is_indexed {
      opened.add_index()
      opened.add_sieve()
    }

    expect helpers.answers(:read, opened, [line]) == expected.map(text => "{text}\n").join("")
  }

  expected.filter(text => not text.is_empty())
}

const words: List<Text> = [
  "a",
  "a",
  "A",
  "b",
  "s",
  "S",
  "é",
  "E\u{301}",
  "ß",
  "Σ",
  "4",
  "٢",
  "a's",
  "B’S",
]

const signs: List<Text> = ["-", ".", "'", "’", "&", "≠", "\u{200e}"]
const endings: List<Text> = ["", "", "", "'s", "’S"]

fn any_text(parts: [Text], count: Size) -> Text {
  List.filled_by(count, _ => sim.one_of(parts)).join("")
}

test "lines are read as the plain version reads them" (size: u8) {
  parts = words + signs + [" a", " b"]
  spellings = List.filled_by(1 + size % 24, _ => any_text(parts, 1 + Sim.below(3)))
  list = spellings.map(spelling => "{spelling}\t{any_text(["A ", "B ", "Z "], 1 + Sim.below(3))}\n")
  near = spellings + spellings.map(spelling => unicode.upper(unicode.nfd(spelling)))
  line = List.filled_by(
    40,
    _ => sim.one_of(near + parts) + sim.one_of(endings) + any_text([" ", "\t"], Sim.below(3)),
  )
  _ = said(list.join(""), line.join(""))
}

test "a known word is said, whatever signs stand around it" {
  around = signs + ["", "''", "\u{ad}", " \u{301}", "\u{feff}", "²"]
  line = around.flat_map(before => around.map(after => "{before}Said{after}")).join(" ")
  expect said("said S EH D", line)
    == List.filled(around.size * around.size, "Said\tGUESS\tS EH D\tlike said")
}

test "of two stretches that overlap, the first is said, and no word twice" {
  expect said("a A\nb B\nc C\na b\tX\nb c c\tY", "a b c c b c c")
    == ["a b\tlisted\tX", "c\tlisted\tC", "c\tlisted\tC", "b c c\tlisted\tY"]
}

test "a stretch never ends inside a word" {
  expect said("a A\nb's Z\na b\tX", "a b's") == ["a\tlisted\tA", "b's\tlisted\tZ"]
}

test "a direction mark is shown as a lookup shows it" {
  expect said("a\u{200e}b X", "a\u{200e}b") == ["a\u{fffd}b\tlisted\tX"]
}

test "an ending has just the letters that the rules know" {
  expect said(helpers.english, "Friend's")
    == ["Friend's\tGUESS\tF R EH N D S\tlike friend, then by the rules, skipping \"'\""]
  expect said("at AE T", "at's")
    == ["at's\tGUESS\tAE T\tlike at, then by the rules, skipping \"'s\""]
  expect said("at AE T\n’ Q", "at'S")
    == ["at'S\tGUESS\tAE T Q\tlike at, then by the rules, skipping \"S\""]
}

test "a stem may have other letters than its listed spelling" {
  expect said("' IH\ns Z\nFIG F I G\ncafé K A F E", "ﬁg's Cafe\u{301}’s") == [
    "ﬁg's\tGUESS\tF I G IH Z\tlike FIG, then by the rules, skipping \"ﬁ\"",
    "Cafe\u{301}’s\tGUESS\tK A F E IH Z\tlike café, then by the rules",
  ]
}

test "an ending sounds as it does in the whole word" {
  starts =
    "bcdfhjkl".char_list().flat_map(first => "aeiou".char_list().map(next => "{first} {next}"))
  list = starts.map(start => {
    letters = start.replace(" ", "")
    "{letters}t's {start} T S\n{letters}g's {start} G Z\n"
  })

  expect said(list.join("") + "beat b i T\nbeag b i G", "beat's beag's") == [
    "beat's\tGUESS\tb i T S\tlike beat, then by the rules",
    "beag's\tGUESS\tb i G Z\tlike beag, then by the rules",
  ]
}

test "only one ending is taken off" {
  expect said("a A\n' Q\ns S", "a's's") == ["a's's\tGUESS\tA Q S Q S\tby the rules"]
}

test "digits of any script are read one by one, but not with a mark or an apostrophe" {
  lines = said("4 F\n٢ T\n' Q\n\u{301} M", "4٢4 4'4 4\u{301}")
  expect lines[0] == "4٢4\tGUESS\tF T F\tdigit by digit"
  expect lines[1..] == ["4'4\tGUESS\tF Q F\tby the rules", "4\u{301}\tGUESS\tF M\tby the rules"]
}
