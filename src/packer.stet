// Packs a word list, and checks every word of the result before letting it go.
part proofs/packer

import parallel
import ./corpus { Span, block_size }
import ./dictionary { Dictionary }
import ./model { Model }
import ./phonics { Word }
import ./word_list { WordList }

pub fn pack(list: WordList) -> List<u8> {
  (learned, words) = model.learn(list)
  file = dictionary.write(learned, words)
  if not holds_exactly(file, list, words.spans) {
    panic("the packed dictionary doesn't match its word list")
  }

  file
}

// Whether the file has the list's words and no others, in the strict order that a lookup's search
// needs. The spans only say which line to compare each word with, so wrong ones can't hide a fault.
pub fn holds_exactly(file: [u8], list: WordList, spans: [Span]) -> Bool {
  // That's so both as one lookup decodes it, and as the index for many lookups does.
  claim if result {
    dictionary.open(file) returns opened
      and is_exact(opened, list)
      and is_exact(opened.with_shortcuts(), list)
  }

  opened = dictionary.open(file) catch _ { return false }
  dictionary_holds(opened, list, spans) and dictionary_holds(opened.with_shortcuts(), list, spans)
}

spec fn is_exact(opened: Dictionary, list: WordList) -> Bool {
  opened.is_in_order() and has_every_word(opened, list) and has_no_other_word(opened, list)
}

// Each of the list's words is stored, with just its own pronunciations, in their order.
spec fn has_every_word(opened: Dictionary, list: WordList) -> Bool {
  every first in 0..list.lines.size {
    if list.is_first[first] {
      any word: Word {
        opened.lists(list.lines[first].spelling, word)
          and is_as_listed(opened.model, word, list, first)
      }
    }
  }
}

spec fn has_no_other_word(opened: Dictionary, list: WordList) -> Bool {
  every word: Word {
    if opened.blocks.stores(opened.model, word) {
      any first in 0..list.lines.size { is_as_listed(opened.model, word, list, first) }
    }
  }
}

fn dictionary_holds(opened: Dictionary, list: WordList, spans: [Span]) -> Bool {
  claim if result { is_exact(opened, list) }

  if opened.blocks.word_count != list.word_count or spans.size != list.word_count { return false }

  verdicts =
    parallel.filled_by(opened.blocks.count(), block => block_holds(opened, block, list, spans))
  if not verdicts.all(holds => holds) { return false }

  prove every number in 0..spans.size { is_checked(opened, list, spans, number) } by {
    prove verdicts[number / block_size]
  }

  proof no_word_is_missing(opened, list, spans)
  true
}

fn block_holds(opened: Dictionary, block: Size, list: WordList, spans: [Span]) -> Bool {
  claim if result {
    every number in block * block_size..min((block + 1) * block_size, opened.blocks.word_count) {
      is_checked(opened, list, spans, number)
    }
  }

  var scratch = Scratch {}, all_match = true
  opened.blocks.each_word_in_order(opened.model, block, (number, word) => {
    invariant if all_match {
      every done in block * block_size..number { is_matched(opened, list, spans, done) }
    }

    all_match = all_match
      and (matches(opened.model, word, list, spans[number].line, edit scratch) catch _ { false })
  }) catch _ {
    return false
  }

  all_match
}

data Scratch { letters: List<u32> = [], sounds: List<u8> = [] }

// Whether the word has just the lines of the spelling that's first listed on this line.
spec fn is_as_listed(known: Model, word: Word, list: WordList, first: Int) -> Bool {
  list.has_word_at(first, first + word.variant_count)
    and known.alphabet.spelled(word.letters) == list.lines[first].spelling
    and every at in 0..word.variant_count {
      known.readings.has_all(word.letters, word.readings_of(at))
        and list.lines[first + at].says(known.readings.spoken(word.letters, word.readings_of(at)))
    }
}

fn matches(known: Model, word: Word, list: WordList, first: Size, edit scratch: Scratch) -> Bool {
  claim if succeeds and result { is_as_listed(known, word, list, first) }

  lines = list.lines_of_word(first)
  if not list.starts_word(first) or lines.size != word.variant_count { return false }
  if not known.alphabet.spell(lines[0].spelling, edit scratch.letters) { return false }

  for at, line in lines {
    invariant every done in 0..at {
      known.readings.has_all(word.letters, word.readings_of(done))
        and list.lines[first + done].says(
          known.readings.spoken(word.letters, word.readings_of(done))
        )
    }

    scratch.sounds.clear()
    known.readings.add_sounds(word.letters, word.variant(at), edit scratch.sounds)
    if not line.has_sounds(scratch.sounds) { return false }
  }

  scratch.letters == word.letters
}
