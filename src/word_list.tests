fn tidied(input: [u8]) -> Text { format(parse(input)) }

test "words are sorted, and pronunciations keep their order and their repeats" {
  expect parse("read R IY D\nat AE T\nread(3) R EH D\nread(2) R IY D") == [
    Entry { spelling: "at", pronunciations: ["AE T"] },
    Entry { spelling: "read", pronunciations: ["R IY D", "R EH D", "R IY D"] },
  ]
}

test "comments, blank lines and extra spaces are dropped" {
  expect tidied("\u{feff};;; notes\r\n\r\n  at  AE   T # a comment\r\n") == "at\tAE T\n"
  expect tidied(concat([";;; caf", [0xe9]])) == ""
  expect tidied("#hash HH AE SH\n;semi S EH M IY") == "#hash\tHH AE SH\n;semi\tS EH M IY\n"
}

test "a tab allows spaces in a spelling, and # as a sound" {
  expect tidied("ice cream\taɪ s # k ɹ iː m") == "ice cream\taɪ s # k ɹ iː m\n"
}

test "only a number in brackets after a word marks a variant" {
  entries = parse("(2) T UW\n401(k) K EY\nf() EH F\ng(2)(1) JH IY")
  expect entries.map(entry => entry.spelling) == ["(2)", "401(k)", "f()", "g(2)"]
  expect parse(format(entries)) == entries
}

test "a bad line is refused by its number" {
  expect parse("a AH\n\nb\n") fails BadLine { number: 3, problem: :no_sounds }
  expect parse("ice cream\t") fails BadLine { number: 1, problem: :no_sounds }
  expect parse("b # B IY") fails BadLine { number: 1, problem: :no_sounds }
  expect parse("\tB IY") fails BadLine { number: 1, problem: :no_spelling }
  expect parse("a AH\rb B IY") fails BadLine { number: 1, problem: :control_character }
  expect parse([0xff, ' ', 'A']) fails BadLine { number: 1, problem: :not_utf8 }
}

type Spelling = a | ab | b

test "each word gets the pronunciations of its own lines" (lines: List<(Spelling, u8)>) {
  entries = parse(lines.map(((word, sound)) => "{word.name} S{sound}\n").join(""))
  expected = Spelling.all.map(word => Entry {
    spelling: word.name,
    pronunciations: lines.filter(line => line.0 == word).map(line => "S{line.1}"),
  })

  expect entries == expected.filter(entry => not entry.pronunciations.is_empty())
}
