// Packs a word list, and checks every word of the result before letting it go.
import parallel
import ./corpus { Span }
import ./dictionary { Dictionary }
import ./model
import ./phonics { Word }
import ./word_list { WordList }

pub fn pack(list: WordList) -> List<u8> {
  (learned, words) = model.learn(list)
  file = dictionary.write(learned, words)
  if not holds_exactly(file, list, words.spans) {
    panic("the packed dictionary doesn't match its word list")
  }

  file
}

// Whether the file has the list's words and no others, in the strict order that a lookup's search
// needs. The spans only say which line to compare each word with, so wrong ones can't hide a fault.
pub fn holds_exactly(file: [u8], list: WordList, spans: [Span]) -> Bool {
  var opened = dictionary.open(file) catch _ { return false }
  if opened.blocks.word_count != list.word_count or spans.size != list.word_count { return false }

  opened.add_shortcuts()
  verdicts = parallel.filled_by(opened.blocks.count(), block => {
    block_holds(opened, block, list, spans) catch _ { false }
  })

  verdicts.all(holds => holds)
}

fn block_holds(opened: Dictionary, block: Size, list: WordList, spans: [Span]) -> Bool {
  var scratch = Scratch {}, all_match = true
  opened.blocks.each_word_in_order(opened.model, block, (number, word) => {
    all_match = all_match and matches(opened, word, list, spans[number].line, edit scratch)
  })

  all_match
}

data Scratch { letters: List<u32> = [], sounds: List<u8> = [] }

// Whether the word has just the lines of the spelling that's first listed on this line.
fn matches(
  opened: Dictionary,
  word: Word,
  list: WordList,
  first: Size,
  edit scratch: Scratch,
) -> Bool {
  lines = list.lines_of_word(first)
  if not list.starts_word(first) or lines.size != word.variant_count { return false }
  if not opened.model.alphabet.spell(lines[0].spelling, edit scratch.letters) { return false }

  for at, line in lines {
    scratch.sounds.clear()
    opened.model.readings.add_sounds(word.letters, word.variant(at), edit scratch.sounds)
    if not line.has_sounds(scratch.sounds) { return false }
  }

  scratch.letters == word.letters
}
