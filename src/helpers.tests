import ./alphabet { Alphabet, Letter }
import ./broken { Held }
import ./corpus { Corpus, Span }
import ./damage { Damaged }
import ./dictionary { Dictionary }
import ./packer
import ./phonics { Word }
import ./prose
import ./report
import ./tree { Context, Leaf, Node }
import ./word_list { Entry, WordList }

pub const english: [u8] = embed "../samples/english.txt"

// There are few of each, so that generated words often share their beginnings and their sounds.
pub table Glyph | text: Str {
  a             | "a"
  b             | "b"
  capital       | "A"
  accented      | "é"
  han           | "語"
}

pub table Symbol | text: Str {
  ah             | "AH0"
  b              | "B"
  esh            | "ʃ"
  stop           | "?"
}

pub type Glyphs = List<Glyph> where it.size > 0
pub type Symbols = List<Symbol> where it.size > 0
pub data Line { glyphs: Glyphs, symbols: Symbols }

pub fn spelled(glyphs: [Glyph]) -> Text { glyphs.map(glyph => glyph.text).join("") }

pub fn Line.sounds(self) -> Text { @symbols.map(symbol => symbol.text).join(" ") }

pub fn text_of(lines: [Line]) -> Text {
  lines.map(line => "{spelled(line.glyphs)} {line.sounds()}\n").join("")
}

pub fn entries_of(lines: [Line]) -> List<Entry> { parsed(text_of(lines)) }

pub fn entries_in(list: WordList) -> List<Entry> {
  var entries = List<Entry>()
  for at, first in list.lines {
    if not list.starts_word(at) { continue }
    pronunciations =
      list.lines_of_word(at).map(line => line.sounds.utf8_lossy().words().list().join(" "))
    entries.push(Entry { spelling: first.spelling.utf8_lossy(), pronunciations })
  }

  entries
}

pub fn parsed(text: [u8]) -> List<Entry> { entries_in(word_list.parse(text)) }

// Returns the dictionary's file, which has to outlive what's opened from it.
pub fn packed(list: [u8]) -> List<u8> { packer.pack(word_list.parse(list)) }

// The commands that answer words or lines.
pub type Asking = lookup | explain | read

// Returns what one of them prints for these words or lines, apart from a word that's still held.
pub fn answers(asking: Asking, opened: Dictionary, texts: [Text]) -> Text {
  var held = Held(), word = Word {}, out = List<u8>()
  for text in texts {
    match asking {
      :lookup => report.add_word(:lookup, opened, text, edit word, edit out)
      :explain => report.add_word(:explanation, opened, text, edit word, edit out)
      :read => prose.add_line(opened, text, edit held, edit word, edit out)
    }
  }

  out.utf8() else panic("an answer shows bad bytes as U+FFFD")
}

// Returns what `work` prints, and whether damage cut it short.
pub fn until_damage(work: fn(edit List<u8>) fails Damaged) -> (List<u8>, Bool) {
  var printed = List<u8>()
  work(edit printed) catch _ { return (printed, true) }
  (printed, false)
}

pub fn alphabet_of(spellings: [Str]) -> Alphabet {
  alphabet.learn(word_list.parse(spellings.map(spelling => "{spelling}\tS\n").join("")))
}

// Returns none if one of the characters isn't in the alphabet.
pub fn letters_of(known: Alphabet, spelling: Str) -> List<Letter>? {
  var letters = List<Letter>()
  if known.spell(spelling, edit letters) { letters } else { none }
}

pub fn branch_count(node: Node) -> Int {
  match node {
    :leaf(_) => 0
    :branch(_, yes, no) => 1 + branch_count(yes) + branch_count(no)
  }
}

pub fn leaf_for(node: Node, context: Context) -> Leaf {
  match node {
    :leaf(leaf) => leaf
    :branch(question, yes, no) => leaf_for(if question.holds(context) { yes } else { no }, context)
  }
}

// Keeps the words in the order that they're given.
pub fn corpus_of(words: [Word]) -> Corpus {
  var letters = List<u32>(), spans = List<Span>()
  for word in words {
    (size, variant_count) = (u32(word.letters.size), u32(word.variant_count))
    spans.push(Span { line: u32(spans.size), start: letters.size, size, variant_count })
    letters.extend(word.letters.repeat(word.variant_count))
  }

  Corpus(letters, words.flat_map(word => word.readings), spans)
}
