// Numbers the characters that a dictionary's spellings use, from the commonest to the rarest.
import cursor/bits
import ./fields
import ./tree { FeatureWidth }

pub type Letter = u32

pub type Alphabet { pub readonly chars: List<Char>, ids: Map<Char, Letter> }

fn Alphabet.new(take chars: List<Char>) -> Alphabet {
  var ids = Map<Char, Letter>()
  for id, char in chars { ids[char] = u32(id) }
  Alphabet { chars, ids }
}

pub fn learn(spellings: [Str]) -> Alphabet {
  var counts = Map<Char, Int>()
  for spelling in spellings {
    for char in spelling.chars { counts.increment(char) }
  }

  Alphabet.new(counts.entry_list().sorted_by(entry => -entry.value).map(entry => entry.key))
}

pub fn Alphabet.letter_of(self, char: Char) -> Letter? { @ids.get(char) }

// Returns none if one of the characters isn't in the alphabet.
pub fn Alphabet.letters_of(self, spelling: Str) -> List<Letter>? {
  var letters = List<Letter>()
  for char in spelling.chars { letters.push(try @letter_of(char)) }
  letters
}

pub fn Alphabet.spelling_of(self, letters: [Letter]) -> Text {
  var spelling = ""
  for letter in letters { spelling.push_char(@chars[letter]) }
  spelling
}

// Returns a letter as a tree sees it. In a very large alphabet, the rare letters all look alike.
pub inline fn code_of(letter: Letter) -> u8 { u8(min(letter, 254)) + 1 }

// The code is 0 beyond the word's ends. A branch for that would often be mispredicted.
pub inline fn code_at(letters: [Letter], at: Int) -> u8 {
  if letters.is_empty() { return 0 }

  nearest = at.clamp(0, letters.size - 1)
  code_of(letters[nearest]) * u8(nearest == at)
}

pub fn Alphabet.code_count(self) -> Size { min(@chars.size, 255) + 1 }

pub fn Alphabet.code_width(self) -> FeatureWidth { fields.width_for(@code_count()) }

pub fn put(edit writer: bits.Writer, alphabet: Alphabet) {
  fields.put_list(edit writer, alphabet.chars, fields.put_char)
}

pub fn get(edit reader: bits.Reader) -> Alphabet {
  Alphabet.new(fields.get_list(edit reader, fields.get_char))
}
