// Answers a lookup from the dictionary if the word is listed, and otherwise with a guess.
import unicode
import ./alphabet { Alphabet, Letter }
import ./borrow
import ./borrow/typing
import ./dictionary { Dictionary }
import ./phonics { Word }
import ./possessive

pub type Source =
  | listed
  | borrowed                               // from "cat", say, when "Cat" was asked for
  | rules(skipped: Text)                   // without the characters that there's no rule for
  | possessive(stem: Text, skipped: Text)  // a listed stem, and then its 's by the rules
  | digits                                 // each of which is listed by itself

// Only `read` has the others.
pub spec fn Source.is_for_lookup(self) -> Bool { self is :listed | :borrowed | :rules(_) }

// Whether this is a right answer: only a stored word is called listed, and if the blocks are in
// order, none is called anything else.
pub spec fn is_answer(opened: Dictionary, spelling: [u8], source: Source, word: Word) -> Bool {
  word.is_whole()
    and (source is not :listed or opened.lists(spelling, word))
    and every stored: Word {
      if opened.is_in_order() and opened.lists(spelling, stored) {
        source is :listed and word == stored
      }
    }
}

// Sets `word` to the answer.
pub inline fn look_up(opened: Dictionary, spelling: [u8], edit word: Word) -> Source {
  claim if succeeds {
    is_answer(opened, spelling, result, word) and result.is_for_lookup()
  }

  claim if opened.is_in_order() { succeeds }

  if opened.find_into(spelling, edit word) { return :listed }
  guess(opened, spelling.utf8_lossy(), edit word)
}

// Answers as `look_up` does, but returns none where that would turn to the rules.
pub fn look_up_known(opened: Dictionary, spelling: Str, edit word: Word) -> Source? {
  claim if succeeds and result is some(source) {
    source is :listed | :borrowed and is_answer(opened, spelling, source, word)
  }

  claim if opened.is_in_order() {
    succeeds and every stored: Word { result is not none or not opened.lists(spelling, stored) }
  }

  claim if succeeds and result is none { borrow.find(text: spelling) returned false }

  if opened.find_into(spelling, edit word) { return :listed }
  if borrow.find(opened, spelling, edit word) { :borrowed } else { none }
}

// Whether the text is listed, or can borrow.
pub fn is_known(opened: Dictionary, text: Str) -> Bool {
  var word = Word {}
  look_up_known(opened, text, edit word) is not none
}

// Guesses a scanned word from its known parts if it can, which `look_up` doesn't do.
pub fn guess_unknown(opened: Dictionary, spelling: Str, edit word: Word) -> Source {
  claim if succeeds { result is not :listed and word.is_whole() }

  var stem = Word {}
  if possessive.stem_of(spelling) is some(text)
      and look_up_known(opened, text, edit stem) is not none {
    return guess_possessive(opened, spelling, text, stem, edit word)
  }

  if join_digits(opened, spelling, edit word) { return :digits }
  :rules(guess_by_rules(opened, spelling, edit word))
}

fn guess_possessive(
  opened: Dictionary,
  spelling: Str,
  scanned_stem: Str,
  stem: Word,
  edit word: Word,
) -> Source {
  proved require stem.is_whole()
  claim result is not :listed and word.is_whole()

  // The rules may skip the apostrophe or the s, and may not spell the stem as the list does.
  var by_rules = Word {}
  _ = guess_by_rules(opened, scanned_stem, edit by_rules)
  ending = by_rules.letters.size
  skipped = guess_by_rules(opened, spelling, edit by_rules)

  word = Word {
    letters: stem.letters + by_rules.letters[ending..],
    variant_count: stem.variant_count,
  }

  for number in 0..stem.variant_count {
    word.readings.extend(stem.variant(number))
    word.readings.extend(by_rules.readings[ending..])
  }

  :possessive(opened.model.alphabet.spelling_of(stem.letters), skipped)
}

// Returns false unless each character is a digit that's listed.
fn join_digits(opened: Dictionary, spelling: Str, edit word: Word) -> Bool {
  claim if succeeds and result { word.is_whole() }

  if not spelling.chars.all(char => unicode.is_digit(char)) { return false }

  word = Word { variant_count: 1 }
  for char in spelling.chars {
    digit = opened.find("{char}") else return false
    word.letters.extend(digit.letters)
    word.readings.extend(digit.variant(0))
  }

  true
}

fn guess(opened: Dictionary, spelling: Str, edit word: Word) -> Source {
  claim if succeeds {
    result is not :listed and result.is_for_lookup() and word.is_whole()
  }

  claim if opened.is_in_order() { succeeds }

  if borrow.find(opened, spelling, edit word) { return :borrowed }
  :rules(guess_by_rules(opened, spelling, edit word))
}

// Returns the characters that were skipped.
fn guess_by_rules(opened: Dictionary, spelling: Str, edit word: Word) -> Text {
  // So a guess by the rules has no exceptions.
  claim word.is_whole() and word.readings == opened.model.rules.predict(word.letters)

  var skipped = ""
  word.letters.clear()
  known = opened.model.alphabet
  if not (spelling.is_ascii() and add_letters(known, spelling, edit word.letters)) {
    for grapheme in unicode.graphemes(spelling) {
      add_nearest_letters(known, grapheme, edit word.letters, edit skipped)
    }
  }

  word.readings = opened.model.rules.predict(word.letters)
  word.variant_count = 1
  skipped
}

fn add_nearest_letters(
  known: Alphabet,
  grapheme: Str,
  edit letters: List<Letter>,
  edit skipped: Text,
) {
  for form in typing.forms_of(grapheme) {
    if add_letters(known, form, edit letters) { return }
  }

  // A character that the dictionary has never seen may be known without its accents.
  for char in unicode.nfc(grapheme).chars {
    match commonest_case(known, char) else commonest_case(known, without_accents(char)) {
      some(letter) => letters.push(letter)
      none => skipped.push_char(char)
    }
  }
}

// Adds nothing, and returns false, unless each of the characters is known in some case.
fn add_letters(known: Alphabet, text: Str, edit letters: List<Letter>) -> Bool {
  size = letters.size
  for char in text.chars {
    letter = commonest_case(known, char) else {
      letters.truncate(size)
      return false
    }

    letters.push(letter)
  }

  true
}

// A Korean syllable has parts too, but those are all letters.
fn without_accents(char: Char) -> Char {
  parts = unicode.nfd("{char}").char_list()
  if parts[1..].any(part => unicode.is_letter(part)) { char } else { parts[0] }
}

// The commonest case of a letter has the lowest number, and the best rules.
fn commonest_case(known: Alphabet, char: Char) -> Letter? {
  var commonest = known.letter_of(char)
  for other in [unicode.lower_char(char), unicode.upper_char(char)] {
    if known.letter_of(other) is some(letter) { commonest = min(letter, commonest else letter) }
  }

  commonest
}
