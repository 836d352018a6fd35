// Answers a lookup from the dictionary if the word is listed, and otherwise with a guess.
import unicode
import ./alphabet { Alphabet, Letter }
import ./dictionary { Dictionary }
import ./phonics { Word }

pub type Source =
  | listed
  | similar_word          // such as "cat", when "Cat" was asked for
  | rules(skipped: Text)  // without the characters that there's no rule for

pub data Answer { word: Word, source: Source }

pub fn look_up(opened: Dictionary, spelling: Str) -> Answer {
  // A listed word is answered as it's stored, and no other is called listed.
  claim if succeeds {
    if result.source is :listed {
      opened.find(spelling) == result.word
    } else {
      opened.find(spelling) is none
    }
  }

  if opened.find(spelling) is some(word) { return Answer { word, source: :listed } }

  // Print has curly apostrophes, and a scanner may give an accent as a separate character.
  plain = unicode.nfc(spelling).replace("’", "'")
  for similar in in_each_case(plain) {
    if similar != spelling and opened.find(similar) is some(word) {
      return Answer { word, source: :similar_word }
    }
  }

  guess_by_rules(opened, plain)
}

fn in_each_case(spelling: Str) -> List<Text> {
  lower = unicode.lower(spelling)
  initial = unicode.first_graphemes(lower, 1)
  [spelling, lower, unicode.upper(initial) + lower.trim_prefix(initial), unicode.upper(spelling)]
}

fn guess_by_rules(opened: Dictionary, spelling: Str) -> Answer {
  claim result.source is :rules(_)

  var letters = List<Letter>(), skipped = ""
  for char in spelling.chars {
    match nearest_letter(opened.model.alphabet, char) {
      some(letter) => letters.push(letter)
      none => skipped.push_char(char)
    }
  }

  predicted = opened.model.rules.predict(letters)
  Answer { word: Word { letters, readings: predicted, variant_count: 1 }, source: :rules(skipped) }
}

// A character that the dictionary has never seen may be known without its accent.
fn nearest_letter(known: Alphabet, char: Char) -> Letter? {
  commonest_case(known, char)
    else commonest_case(known, try unicode.nfd("{char}").char_list().first())
}

// The commonest case of a letter has the lowest number, and the best rules.
fn commonest_case(known: Alphabet, char: Char) -> Letter? {
  cases = [char, unicode.lower_char(char), unicode.upper_char(char)]
  cases.filter_map(each => known.letter_of(each)).min()
}
