import sim
import unicode
import ./helpers { parsed }
import ./plain_word_list

fn tidied(input: [u8]) -> Text { format(parsed(input)) }

test "words are sorted, and pronunciations keep their order and their repeats" {
  expect parsed("read R IY D\nat AE T\nread(3) R EH D\nread(2) R IY D") == [
    Entry { spelling: "at", pronunciations: ["AE T"] },
    Entry { spelling: "read", pronunciations: ["R IY D", "R EH D", "R IY D"] },
  ]
}

test "comments, blank lines and extra spaces are dropped" {
  expect tidied("\u{feff};;; notes\r\n\r\n  at  AE   T # a comment\r\n") == "at\tAE T\n"
  expect tidied(concat([";;; caf", [0xe9]])) == ""
  expect tidied("#hash HH AE SH\n;semi S EH M IY") == "#hash\tHH AE SH\n;semi\tS EH M IY\n"
}

test "a tab allows spaces in a spelling, and # as a sound" {
  expect tidied("ice cream\taɪ s # k ɹ iː m") == "ice cream\taɪ s # k ɹ iː m\n"
}

test "only a number in brackets after a word marks a variant" {
  entries = parsed("(2) T UW\n401(k) K EY\nf() EH F\ng(2)(1) JH IY")
  expect entries.map(entry => entry.spelling) == ["(2)", "401(k)", "f()", "g(2)"]
  expect parsed(format(entries)) == entries
}

test "a bad line is refused by its number" {
  expect parsed("a AH\n\nb\n") fails BadLine { number: 3, problem: :no_sounds }
  expect parsed("ice cream\t") fails BadLine { number: 1, problem: :no_sounds }
  expect parsed("b # B IY") fails BadLine { number: 1, problem: :no_sounds }
  expect parsed("\tB IY") fails BadLine { number: 1, problem: :no_spelling }
  expect parsed("a AH\rb B IY") fails BadLine { number: 1, problem: :control_character }
  expect parsed("a AH\u{85}b B IY") fails BadLine { number: 1, problem: :control_character }
  expect parsed([0xff, ' ', 'A']) fails BadLine { number: 1, problem: :not_utf8 }
}

test "the first bad line is named, whatever its kind and whichever core reads it" {
  bad_lines: [(Str, Problem)] = [
    ("b", :no_sounds),
    ("b\tB IY\t7", :tab_between_sounds),
    ("b\t\u{feff}\tB IY", :tab_between_sounds),
    ("b B IY\t# bee", :tab_before_comment),
    ("b (2)\t# B IY", :tab_before_comment),
  ]

  (first, problem) = each(bad_lines)
  text = "a AH\n;;; a\tb\tc\n{first}\n{each(bad_lines).0}\n"
  expect parse(text, each(1, 1000)) fails BadLine { number: 3, problem }
}

// Every line that can be made of up to six of these pieces.
fn short_lines() -> List<Text> {
  var lines: List<Text> = [""]
  for _ in 0..6 {
    lines = lines.flat_map(line => ["a", "#", " ", "\t", "(2)"].map(piece => line + piece))
    lines.push("")
  }

  lines
}

test "a line with a tab lists a word just when it has a spelling and one column of sounds" {
  ending = each("", "\r\n")
  misjudged = short_lines().filter(line => {
    (spelling, some(rest)) = line.cut('\t') else return false
    columns = rest.split('\t').filter(column => not column.is_blank())
    is_comment = spelling.words().count() > 1 and rest.words().first() == "#"
    is_good = not spelling.is_blank() and columns.size == 1 and not is_comment
    entries = parsed(line + ending) catch _ { [] }
    entries.size != Int(is_good)
  })

  expect misjudged.last_items(3) == []
}

test "a short line that's accepted isn't refused once it's unpacked" {
  for line in short_lines() {
    entries = parsed(line) catch _ { continue }
    expect parsed(format(entries)) == entries
  }
}

test "a line is refused for just the characters that Unicode calls controls" {
  char = Char.of(u32(each(0..0x180))) else panic("these are all Latin")
  if char is '\t' | '\n' { return }

  line = each("a{char}b AH", "a AH{char}B")
  if unicode.category(char) is :control {
    expect parsed(line) fails BadLine { number: 1, problem: :control_character }
  } else {
    expect parsed(line).size == 1
  }
}

type Spelling = a | ab | b

test "each word gets the pronunciations of its own lines" (lines: List<(Spelling, u8)>) {
  entries = parsed(lines.map(((word, sound)) => "{word.name} S{sound}\n").join(""))
  expected = Spelling.all.map(word => Entry {
    spelling: word.name,
    pronunciations: lines.filter(line => line.0 == word).map(line => "S{line.1}"),
  })

  expect entries == expected.filter(entry => not entry.pronunciations.is_empty())
}

const scraps: [Str] = [
  "\u{feff}",
  "a",
  "b",
  "longer-than-a-key",
  "é",
  " ",
  " ",
  "  ",
  " A",
  " #",
  "#",
  "\t",
  "(2)",
  ";;;",
]

const rare_scraps: [List<u8>] = [['\r'], [0x0c], [0x7f], [0xc2, 0x85], [0xff], ['\n']]

fn any_line() -> List<u8> {
  var line = List<u8>()
  for _ in 0..Sim.below(7) {
    if Sim.below(60) == 0 {
      line.extend(sim.one_of(rare_scraps))
    } else {
      line.extend(sim.one_of(scraps))
    }
  }

  concat([sim.one_of(["", "a", "b"]), line, sim.one_of(["a B\n", "b B \r\n", "a B #\n", " C D\n"])])
}

test "any text is read as the plain parser reads it" (line_count: u8, chunk_size: u8) {
  whole = List.filled_by(line_count % 8, _ => any_line()).flatten()
  text = whole[..max(whole.size - Sim.below(3), 0)]
  expected = plain_word_list.parse(text) catch refusal {
    _ = parse(text, chunk_size) catch own {
      expect own == refusal
      return
    }

    panic("a bad line was accepted")
  }

  list = parse(text, chunk_size)
  expect helpers.entries_in(list) == expected and list.word_count == expected.size
}

test "what's unpacked reads back as the same entries" (line_count: u8) {
  text = List.filled_by(line_count % 4, _ => any_line()).flatten()
  entries = parsed(text) catch _ { return }
  expect parsed(format(entries)) == entries
}

test "a word that starts with a byte-order mark is unpacked as it was listed" {
  text = "\u{feff}\u{feff}a\tAH\n\u{feff}\u{feff}a\tEY\n\u{feff}\u{feff}\u{feff}b\tB\n"
  entries = parsed(text)
  expect entries.map(entry => entry.spelling) == ["\u{feff}a", "\u{feff}\u{feff}b"]
  expect format(entries) == text
}

test "a byte-order mark is dropped before a comment or an empty line, but not after a blank" {
  expect tidied("a AH\n\u{feff};;; names\n\u{feff}\r\n\u{feff}\n\u{feff}") == "a\tAH\n"
  expect parsed(" \u{feff}a AH")[0].spelling == "\u{feff}a"
}
