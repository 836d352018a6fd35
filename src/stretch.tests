import sim
import unicode
import ./packer
import ./plain_report
import ./report { Report }
import ./word_list

// Returns what's said for a line, having checked that the plain version says the same.
fn said(list: Str, line: Str) -> List<Text> {
  file = packer.pack(word_list.parse(list))
  opened = dictionary.open(file)
  expected = plain_report.prose_lines(opened, line)
  var answers = Report(:prose)
  answers.add(opened, line)
  expect answers.text.utf8_lossy() == expected.map(text => "{text}\n").join("")
  expected.filter(text => not text.is_empty())
}

const words: List<Text> = [
  "a",
  "a",
  "A",
  "b",
  "s",
  "S",
  "é",
  "E\u{301}",
  "ß",
  "Σ",
  "4",
  "٢",
  "a's",
  "B’S",
]

const signs: List<Text> = ["-", ".", "'", "’", "&", "≠", "\u{200e}"]

fn any_text(parts: [Text], count: Size) -> Text {
  List.filled_by(count, _ => sim.one_of(parts)).join("")
}

test "lines are read as the plain version reads them" (size: u8) {
  parts = words + signs + [" a", " b"]
  spellings = List.filled_by(1 + size % 24, _ => any_text(parts, 1 + Sim.below(3)))
  list = spellings.map(spelling => "{spelling}\t{any_text(["A ", "B ", "Z "], 1 + Sim.below(3))}\n")
  near = spellings + spellings.map(spelling => unicode.upper(unicode.nfd(spelling)))
  line = List.filled_by(40, _ => sim.one_of(near + parts) + any_text([" ", "\t"], Sim.below(3)))
  _ = said(list.join(""), line.join(""))
}

test "a known word is said, whatever signs stand around it" {
  around = signs + ["", "''", "\u{ad}", " \u{301}", "\u{feff}", "²"]
  line = around.flat_map(before => around.map(after => "{before}Said{after}")).join(" ")
  expect said("said S EH D", line)
    == List.filled(around.size * around.size, "Said\tGUESS\tS EH D\tlike said")
}

test "of two stretches that overlap, the first is said, and no word twice" {
  expect said("a A\nb B\nc C\na b\tX\nb c c\tY", "a b c c b c c")
    == ["a b\tlisted\tX", "c\tlisted\tC", "c\tlisted\tC", "b c c\tlisted\tY"]
}

test "a stretch never ends inside a word" {
  expect said("a A\nb's Z\na b\tX", "a b's") == ["a\tlisted\tA", "b's\tlisted\tZ"]
}

test "a direction mark is shown as a lookup shows it" {
  expect said("a\u{200e}b X", "a\u{200e}b") == ["a\u{fffd}b\tlisted\tX"]
}
