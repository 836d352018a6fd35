// Answers a lookup from the dictionary if the word is listed, and otherwise with a guess.
import unicode
import ./alphabet { Alphabet, Letter }
import ./dictionary { Dictionary }
import ./phonics { Word }

pub type Source =
  | listed
  | similar_word          // such as "cat", when "Cat" was asked for
  | rules(skipped: Text)  // without the characters that there's no rule for

// Whether this is a right answer: only a stored word is called listed, and if the blocks are in
// order, none is called anything else.
pub spec fn is_answer(opened: Dictionary, spelling: [u8], source: Source, word: Word) -> Bool {
  word.is_whole()
    and (source is not :listed or opened.lists(spelling, word))
    and every stored: Word {
      if opened.is_in_order() and opened.lists(spelling, stored) {
        source is :listed and word == stored
      }
    }
}

// Sets `word` to the answer.
pub inline fn look_up(opened: Dictionary, spelling: [u8], edit word: Word) -> Source {
  claim if succeeds { is_answer(opened, spelling, result, word) }
  claim if opened.is_in_order() { succeeds }

  if opened.find_into(spelling, edit word) { return :listed }
  guess(opened, spelling.utf8_lossy(), edit word)
}

fn guess(opened: Dictionary, spelling: Str, edit word: Word) -> Source {
  claim if succeeds { result is not :listed and word.is_whole() }
  claim if opened.is_in_order() { succeeds }

  // Print has curly apostrophes, and a scanner may give an accent as a separate character.
  is_ascii = spelling.is_ascii()
  tidied: Text = if is_ascii { "" } else { unicode.nfc(spelling).replace("’", "'") }
  plain = if is_ascii { spelling } else { tidied[..] }
  if plain != spelling and opened.find_into(plain, edit word) { return :similar_word }

  for case in Case.all {
    similar = if is_ascii { ascii_in_case(plain, case) } else { in_case(plain, case) }
    if similar != spelling and opened.find_into(similar, edit word) { return :similar_word }
  }

  :rules(guess_by_rules(opened, plain, edit word))
}

type Case = lower | capitalized | upper

fn in_case(spelling: Str, case: Case) -> Text {
  match case {
    :lower => unicode.lower(spelling)
    :capitalized => {
      lower = unicode.lower(spelling)
      initial = unicode.first_graphemes(lower, 1)
      unicode.upper(initial) + lower.trim_prefix(initial)
    }
    :upper => unicode.upper(spelling)
  }
}

fn ascii_in_case(spelling: Str, case: Case) -> Text {
  match case {
    :lower => spelling.lower_ascii()
    :capitalized => {
      initial = spelling.first_bytes(1)
      initial.upper_ascii() + spelling[initial.size..].lower_ascii()
    }
    :upper => spelling.upper_ascii()
  }
}

// Returns the characters that were skipped.
fn guess_by_rules(opened: Dictionary, spelling: Str, edit word: Word) -> Text {
  // So a guess by the rules has no exceptions.
  claim word.is_whole() and word.readings == opened.model.rules.predict(word.letters)

  var skipped = ""
  word.letters.clear()
  for char in spelling.chars {
    match nearest_letter(opened.model.alphabet, char) {
      some(letter) => word.letters.push(letter)
      none => skipped.push_char(char)
    }
  }

  word.readings = opened.model.rules.predict(word.letters)
  word.variant_count = 1
  skipped
}

// A character that the dictionary has never seen may be known without its accent.
fn nearest_letter(known: Alphabet, char: Char) -> Letter? {
  commonest_case(known, char)
    else commonest_case(known, try unicode.nfd("{char}").char_list().first())
}

// The commonest case of a letter has the lowest number, and the best rules.
fn commonest_case(known: Alphabet, char: Char) -> Letter? {
  var commonest = known.letter_of(char)
  for other in [unicode.lower_char(char), unicode.upper_char(char)] {
    if known.letter_of(other) is some(letter) { commonest = min(letter, commonest else letter) }
  }

  commonest
}
