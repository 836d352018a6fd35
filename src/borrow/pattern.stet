// Finds a spelling to borrow from in the packed blocks. A word can be typed in too many ways to try
// each, and a dictionary sorts them apart, so a pattern says which blocks can be skipped.
import unicode
import ../alphabet { Alphabet, Letter }
import ./typing

data Coded { letter: Letter, codes: List<Int> }

// The letters of an alphabet that aren't themselves in a key, such as A and é.
pub type Variants { by_first_code: Map<Int, List<Coded>> }

pub fn Variants.new(known: Alphabet) -> Variants {
  var by_first_code = Map<Int, List<Coded>>(), codes = List<Int>()
  for char in known.chars {
    codes.clear()
    typing.add_key_codes(char, edit codes)
    if codes is [first, ..] and first != Int(char) and known.letter_of(char) is some(letter) {
      by_first_code.get_or_insert(first, []).push(Coded { letter, codes })
    }
  }

  Variants { by_first_code }
}

// It fits every spelling that has some text's key, and few others.
pub type Pattern {
  known: read Alphabet,
  variants: read Variants,
  codes: List<Int>,
  accents: List<Int>,
}

pub fn Pattern.new(known: Alphabet, variants: Variants, text: Str) -> Pattern {
  var codes = List<Int>()
  for char in text.chars { typing.add_key_codes(char, edit codes) }
  Pattern { known, variants, accents: Set.of(codes.filter(is_accent)).keys(), codes }
}

fn is_accent(code: Int) -> Bool {
  Char.of(u32(code)) is some(char) and unicode.category(char) is :nonspacing_mark | :spacing_mark
}

// Accents that stand together may be typed in another order.
fn Pattern.choices_at(self, at: Size) -> [Int] {
  if at >= @codes.size { return [] }

  near = @codes[max(at - 1, 0)..min(at + 2, @codes.size)]
  if is_accent(@codes[at]) and near.count(is_accent) > 1 { @accents } else { @codes[at..at + 1] }
}

// A letter that fits, and the number of codes up to its end.
data Step { letter: Letter, end: Size }

fn Pattern.steps_at(self, at: Size) -> List<Step> {
  var steps = List<Step>()
  for code in @choices_at(at) {
    if Char.of(u32(code)) is some(char) and @known.letter_of(char) is some(letter) {
      steps.push(Step { letter, end: at + 1 })
    }

    for variant in @variants.by_first_code.get(code) else continue {
      if @fits(at, variant.codes) {
        steps.push(Step { letter: variant.letter, end: at + variant.codes.size })
      }
    }
  }

  steps
}

fn Pattern.fits(self, start: Size, codes: [Int]) -> Bool {
  for at, code in codes {
    if not @choices_at(start + at).has(code) { return false }
  }

  true
}

// Any number would be right, but this many letters nearly always single out a block.
const lookahead = 8

// Returns letters that sort after these, such that no spelling between the two fits. Returns none
// if no later one does.
pub fn Pattern.skip_from(self, passed: [Letter]) -> List<Letter>? {
  var ends: List<Size> = [0]
  for at, letter in passed {
    step = @steps_at(ends[at]).first_where(each => each.letter == letter) else break
    ends.push(step.end)
  }

  for size, end in reverse ends {
    later = @steps_at(end).filter(step => size == passed.size or step.letter > passed[size])
    var step = copy later.min_by(each => each.letter) else continue
    var letters = passed[..size] + [step.letter]
    for _ in 0..lookahead {
      step = @steps_at(step.end).min_by(each => each.letter) else break
      letters.push(step.letter)
    }

    return letters
  }

  none
}
