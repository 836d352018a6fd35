import sim
import ./dictionary
import ./helpers

fn plain_key(text: Str) -> Text { unicode.lower(unicode.nfd(text.replace("’", "'"))) }

fn expect_first_is_found(spellings: [Text], texts: [Text]) {
  file = helpers.packed(spellings.map(spelling => "{spelling}\tS\n").join(""))
  var opened = dictionary.open(file), firsts = Map<Text, Text>()
  for entry in opened.entries() {
    _ = firsts.get_or_insert(plain_key(entry.spelling), entry.spelling)
  }

  for is_indexed in [false, true] {
    if is_indexed { opened.add_index() }
    for text in texts {
      expect opened.first_alike(text) == firsts.get(plain_key(text))
    }
  }
}

const families: [Str] = [
  "aAbB",
  "aAáÂạậ\u{301}\u{302}\u{323}",
  "iIİı\u{307}\u{328}į",
  "σςΣαᾳᾼ\u{345}\u{301}'’",
  "sSßẞſkK\u{212a}",
  "한하\u{1112}\u{1161}\u{11ab}",
  "\u{95b}\u{91c}\u{93c}\u{93e}\u{94d}",
  "\u{f40}\u{f71}\u{f72}\u{f73}\u{344}\u{308}\u{301}",
]

test "the first spelling that's alike is found, however the blocks fall" (size: u8) {
  chars = sim.one_of(families).char_list()
  texts = List.filled_by(2 * Int(size) + 40, _ => {
    List.filled_by(1 + Sim.below(5), _ => "{sim.one_of(chars)}").join("")
  })

  start = sim.one_of(["", "more than the lookahead"])
  expect_first_is_found(
    texts[39..].map(text => start + text),
    texts.first_items(60).map(text => start.upper_ascii() + text),
  )
}

test "a spelling that's too long for the index's records is found in other capitals" {
  expect_first_is_found(["Ab".repeat(200)], ["aB".repeat(200), "aB".repeat(201), ""])
}

test "a pattern has the codes of any character's key, and lets any of them move that can" {
  for code in 0..=0x10ffff {
    char = Char.of(u32(code)) else continue
    key = typing.key_of("{char}")
    var codes = List<Int>()
    typing.add_key_codes(char, edit codes)
    expect codes == key.replace("ς", "σ").chars.map(each => Int(each))

    between = "\u{345}{char}\u{334}"
    if key == "{char}" and not is_accent(code) { expect unicode.nfd(between) == between }
  }
}
