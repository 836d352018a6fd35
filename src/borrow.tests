import sim
import unicode
import ./helpers { Asking }
import ./report { looked_up }

// Which word is borrowed

test "another case of a listed word is only a guess" {
  list = "polish P AA\nPolish P OW\nNASA N AE\nParis P EH\ndon't D OW\ncafé K AE"
  expect looked_up(list, ["Polish", "POLISH", "nasa", "PARIS", "Don’t", "cafe\u{301}"]) == [
    "Polish\tlisted\tP OW",
    "POLISH\tGUESS\tP AA\tlike polish",
    "nasa\tGUESS\tN AE\tlike NASA",
    "PARIS\tGUESS\tP EH\tlike Paris",
    "Don’t\tGUESS\tD OW\tlike don't",
    "cafe\u{301}\tGUESS\tK AE\tlike café",
  ]
}

test "a guess uses a list's curly apostrophes and separate accents" {
  list = "don’t D OW N T\ncafe\u{301} K AE F EY"
  expect looked_up(list, ["Don’t", "don't", "café"]) == [
    "Don’t\tGUESS\tD OW N T\tlike don’t",
    "don't\tGUESS\tD OW N T\tlike don’t",
    "café\tGUESS\tK AE F EY\tlike cafe\u{301}",
  ]
}

test "a guess borrows whichever letters are capitals, and however a dot is typed" {
  (asked, listed) = each(
    ("İSTANBUL", "İstanbul"),
    ("NEW YORK", "New York"),
    ("O'BRIEN", "O'Brien"),
    ("\u{91c}\u{93c}रा", "\u{95b}रा"),
  )

  expect looked_up("{listed}\tS", [asked]) == ["{asked}\tGUESS\tS\tlike {listed}"]
}

test "a usual case is borrowed before any other, and otherwise the first that's unpacked" {
  expect looked_up("MacKay A\nMackay B\nmEq C\nMeQ D", ["MACKAY", "MEQ"])
    == ["MACKAY\tGUESS\tB\tlike Mackay", "MEQ\tGUESS\tD\tlike MeQ"]
}

// One way to type the same words.
data Typing { is_composed: Bool, is_curly: Bool }

fn Typing.of(self, text: Str) -> Text {
  normal = if @is_composed { unicode.nfc(text) } else { unicode.nfd(text) }
  if @is_curly { normal.replace("'", "’") } else { normal }
}

test "a guess is the same however the list and the word are typed" (
  picks: List<u8>,
  in_list: Typing,
  in_print: Typing,
  is_in_capitals: Bool,
) {
  letters = ["a", "'", "é", "ế", "ñ", "й", "한", "が"]
  word = "a" + picks.first_items(6).map(pick => letters[pick % letters.size]).join("")
  listed = in_list.of(word)
  asked = in_print.of(if is_in_capitals { unicode.upper(word) } else { word })

  // Each character has a sound of its own, so the sounds show which ones were read.
  chars = listed.char_list()
  sounds = chars.map(char => "S{Int(char)}").join(" ")
  list = chars.map(char => "{char} S{Int(char)}\n").join("") + "{listed} {sounds}"
  answers = looked_up(list, ["{asked}{asked}", asked])
  expect answers[0] == "{asked}{asked}\tGUESS\t{sounds} {sounds}\tby the rules"
  expect answers[1]
    == if asked == listed {
      "{asked}\tlisted\t{sounds}"
    } else {
      "{asked}\tGUESS\t{sounds}\tlike {listed}"
    }
}

// Each row has some ways to type one letter.
const typings: List<List<Text>> = [
  ["a", "A"],
  ["k", "K", "\u{212a}"],
  ["o'a", "O’a", "o’A"],
  ["á", "Á", "a\u{301}", "A\u{341}"],
  ["ậ", "Ậ", "â\u{323}", "Ạ\u{302}", "a\u{323}\u{302}", "A\u{302}\u{323}"],
  ["İ", "I\u{307}", "i\u{307}"],
  ["ǆ", "ǅ", "Ǆ"],
  ["ǰ", "J\u{30c}"],
  ["ß", "ẞ"],
  ["σα", "ΣΑ"],
  ["ος,", "ΟΣ,", "οΣ,"],
  ["\u{95b}", "\u{91c}\u{93c}"],
  ["한", "하\u{11ab}", "\u{1112}\u{1161}\u{11ab}"],
]

fn any_typing(letters: [Int]) -> Text {
  letters.map(letter => sim.one_of(typings[letter])).join("")
}

test "no way of typing a listed word leaves it to the rules" (size: u8, asking: Asking) {
  words = List.filled_by(
    1 + Int(size),
    _ => List.filled_by(1 + Sim.below(4), _ => Sim.below(typings.size)),
  )
  list = words.map(word => "{any_typing(word)}\tS{word.map(letter => "{letter}").join("_")}\n")
  file = helpers.packed(list.join(""))
  var opened = dictionary.open(file)
  for is_indexed in [false, true] {
    if is_indexed {
      opened.add_index()
      opened.add_sieve()
    }

    for at, word in words {
      answers = helpers.answers(asking, opened, [any_typing(word)])
      first_line = answers.cut('\n').0
      expect first_line.words().has(try list[at].words().last())
      expect not first_line.contains("by the rules")
    }
  }
}

// Searching the blocks or the index by a key

fn plain_key(text: Str) -> Text { unicode.lower(unicode.nfd(text.replace("’", "'"))) }

fn expect_first_is_found(spellings: [Text], texts: [Text]) {
  file = helpers.packed(spellings.map(spelling => "{spelling}\tS\n").join(""))
  var opened = dictionary.open(file), firsts = Map<Text, Text>()
  for entry in opened.entries() {
    _ = firsts.get_or_insert(plain_key(entry.spelling), entry.spelling)
  }

  for is_indexed in [false, true] {
    if is_indexed { opened.add_index() }
    for text in texts {
      expect opened.first_with_key_of(text) == firsts.get(plain_key(text))
    }
  }
}

const families: [Str] = [
  "aAbB",
  "aAáÂạậ\u{301}\u{302}\u{323}",
  "iIİı\u{307}\u{328}į",
  "σςΣαᾳᾼ\u{345}\u{301}'’",
  "sSßẞſkK\u{212a}",
  "한하\u{1112}\u{1161}\u{11ab}",
  "\u{95b}\u{91c}\u{93c}\u{93e}\u{94d}",
  "\u{f40}\u{f71}\u{f72}\u{f73}\u{344}\u{308}\u{301}",
]

test "the first spelling with a text's key is found, however the blocks fall" (size: u8) {
  chars = sim.one_of(families).char_list()
  texts = List.filled_by(2 * Int(size) + 40, _ => {
    List.filled_by(1 + Sim.below(5), _ => "{sim.one_of(chars)}").join("")
  })

  start = sim.one_of(["", "more than the lookahead"])
  expect_first_is_found(
    texts[39..].map(text => start + text),
    texts.first_items(60).map(text => start.upper_ascii() + text),
  )
}

test "a spelling that's too long for the index's records is found in other capitals" {
  expect_first_is_found(["Ab".repeat(200)], ["aB".repeat(200), "aB".repeat(201), ""])
}
