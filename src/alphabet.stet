// Numbers the characters that a dictionary's spellings use, from the commonest to the rarest.
part proofs/alphabet

import parallel
import cursor/bits
import ./damage { Damaged }
import ./fields
import ./numbering { Numbering }
import ./tree { FeatureWidth }
import ./word_list { Line, WordList }

pub type Letter = u32

pub type Alphabet {
  pub readonly chars: List<Char>,
  ascii_ids: [Letter?; 128],
  other_ids: Map<Char, Letter>,
}
  claim numbers_each(@chars, @ascii_ids, @other_ids)

pub spec fn Alphabet.has_all(self, letters: [Letter]) -> Bool {
  every letter in letters { letter < @chars.size }
}

// The text that some letters stand for.
pub spec fn Alphabet.spelled(self, letters: [Letter]) -> [u8] {
  letters.flat_map(letter => if letter < @chars.size { utf8_of(Int(@chars[letter])) } else { [] })
}

// Returns none if a character is there twice.
fn Alphabet.of(take chars: List<Char>) -> Alphabet? {
  var ascii_ids: [Letter?; 128] = [none; 128], other_ids = Map<Char, Letter>()
  for id, char in chars {
    letter = try Letter.of(id)
    if Int(char) < 128 {
      if ascii_ids[Int(char)] is not none { return none }
      ascii_ids[Int(char)] = letter
    } else {
      if other_ids.has(char) { return none }
      other_ids[char] = letter
    }
  }

  Alphabet { chars, ascii_ids, other_ids }
}

// A word counts once, however many lines it has. A tie goes to the character that turns up first.
pub fn learn(list: WordList) -> Alphabet {
  parts = parallel.filled_by(list.lines.size.ceil_div(lines_per_part), part => {
    count_chars(list, part * lines_per_part)
  })

  var counts = Map<Char, Int>()
  for part in parts {
    for (char, count) in part { counts.get_or_insert(char, 0) += count }
  }

  Alphabet.of(counts.entry_list().sorted_by(entry => -entry.value).map(entry => entry.key))
    else panic("a map has each key once")
}

const lines_per_part = 4096

fn count_chars(list: WordList, first: Size) -> List<(Char, Int)> {
  var seen = Numbering(), counts = List<(Char, Int)>()
  for at, line in list.lines[first..].first_items(lines_per_part) {
    if not list.starts_word(first + at) { continue }
    each_char(line.spelling, char => {
      number = seen.number(u64(Int(char)))
      if number == counts.size { counts.push((char, 0)) }
      counts[number].1 += 1
    })
  }

  counts
}

// The spelling has to be UTF-8.
inline fn each_char(spelling: [u8], visit: fn(Char)) {
  var at: Size = 0
  while at < spelling.size {
    (char, size) = char_at(spelling, at) else panic("the spelling was checked")
    visit(char)
    at += size
  }
}

inline fn char_at(bytes: [u8], at: Size) -> (Char, Size)? {
  require at < bytes.size
  claim (result is not none) == utf8_whole(bytes, at)
  claim if result is some((char, size)) {
    at + size <= bytes.size and bytes[at..at + size] == utf8_of(Int(char))
  }

  if bytes[at] < 128 { (Char(bytes[at]), 1) } else { bytes.decode_char(at) }
}

pub inline fn Alphabet.letter_of(self, char: Char) -> Letter? {
  if Int(char) < 128 { @ascii_ids[Int(char)] } else { @other_ids.get(char) }
}

// Replaces `letters` with a spelling's, or returns false if it has anything else.
pub fn Alphabet.spell(self, spelling: [u8], edit letters: List<Letter>) -> Bool {
  claim if result { @has_all(letters) and @spelled(letters) == spelling }

  // Any letters that have this spelling are the ones that are found.
  claim every stored: List<Letter> {
    if @has_all(stored) and @spelled(stored) == spelling { result and letters == stored }
  }

  letters.clear()
  var at: Size = 0
  while at < spelling.size {
    invariant at <= spelling.size and @has_all(letters) and @spelled(letters) == spelling[..at]
    invariant every stored: List<Letter> {
      if @has_all(stored) and @spelled(stored) == spelling { letters.is_prefix_of(stored) }
    }

    prove every stored: List<Letter> {
      if @has_all(stored) and @spelled(stored) == spelling {
        letters.size < stored.size
          and utf8_whole(spelling, at)
          and utf8_point(spelling, at) == Int(@chars[stored[letters.size]])
      }
    } by {
      next_letter_is_read(self, stored, letters.size)
    }

    (char, size) = char_at(spelling, at) else return false
    letters.push(@letter_of(char) else return false)
    at += size
  }

  prove every stored: List<Letter> {
    if @has_all(stored) and @spelled(stored) == spelling { letters.size == stored.size }
  } by {
    next_letter_is_read(self, stored, letters.size)
  }

  true
}

// The letters of line `n` are `letters[starts[n]..starts[n + 1]]`.
pub data Spellings { letters: List<Letter>, starts: List<Int>, alphabet_size: Size }

pub inline fn Spellings.of_line(self, line: Size) -> [Letter] {
  @letters[@starts[line]..@starts[line + 1]]
}

// The alphabet has to have been learned from these lines.
pub fn Alphabet.spell_all(self, lines: [Line]) -> Spellings {
  var starts = parallel.filled_by(lines.size + 1, at => if at == 0 {
    0
  } else {
    char_count(lines[at - 1].spelling)
  })

  var total = 0
  for edit start in starts {
    total += start
    start = total
  }

  var letters = List.filled(total, u32(0))
  bounds = List.filled_by(
    lines.size.ceil_div(lines_per_part) + 1,
    part => starts[min(part * lines_per_part, lines.size)],
  )
  parallel.parts(edit letters, bounds, (part, edit own) => {
    var at = 0
    for line in lines.chunk_up_to(part, lines_per_part) {
      each_char(line.spelling, char => {
        own[at] = @letter_of(char) else panic("the alphabet came from these lines")
        at += 1
      })
    }
  })

  Spellings { letters, starts, alphabet_size: @chars.size }
}

fn char_count(spelling: [u8]) -> Int {
  if spelling.is_ascii() { spelling.size } else { spelling.count(byte => byte & 0xc0 != 0x80) }
}

pub fn Alphabet.add_spelling(self, letters: [Letter], edit out: List<u8>) {
  claim @has_all(letters) and out == old out + @spelled(letters)

  for letter in letters {
    char = @chars[letter]
    if Int(char) < 128 { out.push(u8(Int(char))) } else { out.extend("{char}") }
  }
}

pub fn Alphabet.spelling_of(self, letters: [Letter]) -> Text {
  claim result == @spelled(letters)

  var spelling = ""
  for at, letter in letters {
    invariant spelling == @spelled(letters[..at])

    spelling.push_char(@chars[letter])
  }

  spelling
}

// Returns a letter as a tree sees it. In a very large alphabet, the rare letters all look alike.
pub inline fn code_of(letter: Letter) -> u8 { u8(min(letter, 254)) + 1 }

// The code is 0 beyond the word's ends. A branch for that would often be mispredicted.
pub inline fn code_at(letters: [Letter], at: Int) -> u8 {
  claim result == if letters.get(at) is some(letter) { min(letter, 254) + 1 } else { 0 }

  if letters.is_empty() { return 0 }

  nearest = at.clamp(0, letters.size - 1)
  code_of(letters[nearest]) * u8(nearest == at)
}

pub fn Alphabet.code_count(self) -> Size { min(@chars.size, 255) + 1 }

pub fn Alphabet.code_width(self) -> FeatureWidth { fields.width_for(@code_count()) }

pub fn put(edit writer: bits.Writer, alphabet: Alphabet) {
  fields.put_list(edit writer, alphabet.chars, fields.put_char)
}

pub fn get(edit reader: bits.Reader) -> Alphabet {
  Alphabet.of(fields.get_list(edit reader, fields.get_printable_char)) else fail Damaged.malformed
}
