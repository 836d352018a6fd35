import sim
import ./helpers
import ./word_list

// Returns the answers to some lines, with bars for tabs.
fn said(opened: Dictionary, lines: [Text]) -> Text {
  helpers.answers(:read, opened, lines).replace("\t", "|")
}

fn said_with(list: Str, lines: [Text]) -> Text {
  file = helpers.packed(list)
  var opened = dictionary.open(file)
  answers = said(opened, lines)
  opened.add_sieve()
  expect said(opened, lines) == answers
  answers
}

// Known words

test "a listed word is said whole wherever it's cut, even if it's listed with that hyphen too" {
  hyphen = each("-", "\u{2010}", "\u{ad}")
  entries = helpers.parsed(concat([helpers.english, "ΟΔΟΣ O DH O S\n日本語 N I H O N G O\n"]))
    .filter(entry => entry.spelling.chars.all(char => unicode.is_letter(char)))
  cuts = entries.flat_map(entry => {
    word = entry.spelling
    List.filled_by(word.char_count() - 1, at => (copy entry, word.first_chars(at + 1).size))
  })

  rivals = cuts.map(((entry, at)) => "{entry.spelling[..at]}{hyphen}{entry.spelling[at..]} X\n")
  file = helpers.packed(concat([word_list.format(entries), rivals.join("")]))
  var opened = dictionary.open(file)
  opened.add_index()
  opened.add_sieve()
  for (entry, at) in cuts {
    word = entry.spelling
    lines = entry.pronunciations.map(sounds => "{word}|listed|{sounds}\n")
    expect said(opened, ["“{word[..at]}{hyphen}", "{word[at..]},”"]) == "\n{lines.join("")}\n"
  }
}

test "a word that's cut many times is said whole, even if its start is listed with a hyphen" {
  word = "abcde"
  rivals = ["a-b", "a-bc", "ab-c", "a-bcd", "ab-cd", "abc-d"].map(rival => "{rival} X\n")
  cuts = each(0..16)
  text =
    List.filled_by(4, at => "{word[at..at + 1]}{if ((cuts >> at) & 1) == 1 { "-\n" } else { "" }}")
  lines = (text.join("") + "e").lines().map(line => copy line)
  expect said_with("{word} W\n{rivals.join("")}", lines)
    == "\n".repeat(lines.size - 1) + "abcde|listed|W\n\n"
}

fn any_parts(count: Size) -> List<Text> {
  List.filled_by(count, _ => sim.one_of(["a", "b", "c", "A"]))
}

// Two known words may share a part, and then only one of them can be said whole.
test "no parts that spell a known word are all left to the rules" (size: u8) {
  spellings = List.filled_by(1 + size % 12, _ => {
    List.filled_by(1 + Sim.below(2), _ => any_parts(1 + Sim.below(3)).join("")).join("-")
  })

  file = helpers.packed(Set.of(spellings).map(spelling => "{spelling} S\n").join(""))
  var opened = dictionary.open(file)
  if Sim.below(2) == 1 { opened.add_sieve() }
  for _ in 0..10 {
    parts = any_parts(2 + Sim.below(6))
    text = parts.join("-\n") + sim.one_of(["", "-\n.", "-c-\n."])
    is_by_rules = said(opened, text.lines().map(line => copy line)).lines().flat_map(line => {
      List.filled(line.cut('|').0.replace("-", "").size, line.contains("|by the rules"))
    })

    for end in 1..=parts.size {
      for first in 0..end {
        word = parts[first..end].join("")
        if spellings.any(spelling => spelling.equals_no_case_ascii(word)) {
          expect is_by_rules[first..end].has(false)
        }
      }
    }
  }
}

test "a known word is joined, even if its first part would end a known stretch" {
  expect said_with("a A\nb B\na-b X\nbc Y", ["a-", "b-", "c"]) == "\n\na|listed|A\nbc|listed|Y\n\n"
}

test "of two known words that share a part, the first is joined" {
  expect said_with("ab X\nbc Y\nc C", ["a-", "b-", "c"]) == "\n\nab|listed|X\nc|listed|C\n\n"
}

// Known stretches

test "a listed hyphen is kept if the word ends there, though a longer one starts the same" {
  expect said_with("a-b X\nabc Y\nc C", ["a-", each("b", "b -", "b c-")])
    .starts_with("\na-b|listed|X\n")
}

test "the hyphen is looked up as it was scanned" {
  expect said_with("a A\nb B\na-b X", [each("a\u{2010}", "a\u{ad}"), "b"])
    == "\na|listed|A\nb|listed|B\n\n"
}

test "parts are joined for a stretch whose other words are cut, or that ends with the last hyphen" {
  expect said_with("a A\nab-cd X\ncd Y", ["a-", "b-", "c-", "d"]) == "\n\n\nab-cd|listed|X\n\n"
  expect said_with("a A\nab-c-d-e- X", ["a-", "b-", "c-", "d-", "e-", ""])
    == "\n\n\n\n\nab-c-d-e-|listed|X\n\n"
}

test "parts aren't joined for a stretch that loses its end to another word" {
  lines: List<Text> = each(["a-", "b-", "c-", "d"], ["a-", "b-c-", "d"])
  expect said_with("a A\nb B\nab-c X\ncd Y", lines).words().list()
    == ["a|listed|A", "b|listed|B", "cd|listed|Y"]
}

test "no stretch spans held pieces and a line that didn't take them" {
  expect said_with("a A\n2 T\na-2 X\na- 2\tY", ["a-", "2"]) == "\na|listed|A\n2|listed|T\n\n"
}

// Unknown words

test "an unknown word isn't joined to the end of a known stretch" {
  expect said_with("a-b X", ["a-", "b-", "c-", "d"]).starts_with("\n\n\na-b|listed|X\ncd|GUESS|")
}

test "unknown words stay apart if joining them would leave a known one to the rules" {
  // "a-bc-d" would take the d from "d-ef", and "gh" the g from "ef-g".
  answers =
    said_with("a A\ne E\na-bc-d X\nd-ef Y\nef-g Z", ["a-", "b-", "c-", "d-", "e-", "f-", "g-", "h"])
  expect answers.contains("\nd-ef|listed|Y\n")
}

// Telling where a line may be broken

test "a hyphen is found behind any blanks" {
  blanks: List<u8> = each([], [0x80], [0xe2, 0x80], concat(["\u{a0}\r\n"]))
  expect may_end_broken(concat(["a", each("-", "\u{2010}", "\u{ad}"), blanks]))
  expect not may_end_broken(concat([each("", "a-a", "í", "—"), blanks]))
}
