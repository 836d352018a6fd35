import ./plain_scanned

// Shows each word in brackets, and each sign bare.
fn cut(bytes: [u8]) -> Text {
  line = Scanned(bytes)
  shown = List.filled_by(line.pieces.size, at => {
    text = line.stretch(at, at + 1)
    if line.pieces[at].is_word { "[{text}]" } else { "{text}" }
  })

  shown.join(" ")
}

test "a word has letters and decimal digits of any script, with their marks" {
  expect cut("“Cafe\u{301},” 2a-٤٢ हिन्दी 日本語。")
    == "“ [Cafe\u{301}] , ” [2a] - [٤٢] [हिन्दी] [日本語] 。"
  expect cut("x² ½ a_b") == "[x] ² ½ [a] _ [b]"
  expect cut("\u{301}a -\u{301}\u{301}b") == "\u{301} [a] - \u{301} \u{301} [b]"
}

test "only a single apostrophe between two runs joins them" {
  expect cut("rock'n’roll 'em cats' a''b") == "[rock'n’roll] ' [em] [cats] ' [a] ' ' [b]"
  expect cut("e\u{301}'s a'\u{301}s 90's") == "[e\u{301}'s] [a] ' \u{301} [s] [90's]"
}

test "a run of spaces, control characters and bad bytes is one space" {
  blanks: List<u8> = each([0], [0xff], [0xe2, 0x80], [0xed, 0xa0, 0x80], concat(["\u{a0}\t\u{9f}"]))
  line = Scanned(concat([blanks, "a", blanks, "\u{fffd}é", blanks]))
  expect line.pieces.size == 3 and line.stretch(0, 3) == "a \u{fffd}é"
  expect cut(blanks) == ""
}

fn expect_plain_pieces(text: Str) {
  line = Scanned(text)
  plain = plain_scanned.pieces_of(text)
  expect line.pieces.map(piece => piece.is_word) == plain.map(piece => piece.is_word)
  for end in 1..=plain.size {
    for first in max(end - 3, 0)..end {
      expect line.stretch(first, end) == plain_scanned.text_of(plain[first..end])
      expect line.fingerprint_of(first, end) == fingerprint.of(line.stretch(first, end))
    }
  }
}

test "every short line is cut as the plain version cuts it" {
  chars = ["a", "٤", "\u{301}", "'", "’", "-", " ", "\u{7f}"]
  for number in 0..8.pow(5) {
    expect_plain_pieces(List.filled_by(5, at => chars[(number >> (3 * at)) & 7]).join(""))
  }
}

test "any line is cut as the plain version cuts it" (text: Text) { expect_plain_pieces(text) }

test "a line that's split has the pieces of its two parts" {
  texts = ["“", "Cafe\u{301}", " ’", "ΟΔΟΣ", "-", " \t4", "\u{ad}"]
  first = each(0..7)
  var line = Scanned(texts.join(""))
  rest = line.split_off(first)
  expect line == Scanned(texts[..first].join("")) and rest == Scanned(texts[first..].join(""))
}

test "two lines that are joined have the pieces of their joined text" {
  front = each("", "is", "a ΟΔΟΣ", "e\u{301}", "well-")
  back = each("", "land’s, 4", "ς", "(a) b")
  var line = Scanned("{front} ")
  line.join(Scanned(" {back}"))
  expect line == Scanned(front + back)
}
