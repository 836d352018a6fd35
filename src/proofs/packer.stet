// Why a check of each stored word shows that none of the list's is missing.
part of packer

import ../alphabet
import ../blocks

// Once a file has passed the check, looking up a listed word gives just its pronunciations, with an
// index or without. This is never run, but a lemma couldn't make calls that edit their arguments.
pub fn listed_word_is_exact(
  file: [u8],
  list: WordList,
  spans: [Span],
  first: Size,
  is_indexed: Bool,
) -> ProofOnly<Bool> {
  require first < list.lines.size, list.starts_word(first)
  claim succeeds and result

  if not holds_exactly(file, list, spans) { return proof_only(true) }

  var opened = dictionary.open(file), word = Word {}
  if is_indexed { opened.add_index() }
  is_found = opened.find_into(list.lines[first].spelling, edit word)
  proof_only(is_found and is_as_listed(opened.model, word, list, first))
}

spec fn is_matched(opened: Dictionary, list: WordList, spans: [Span], number: Int) -> Bool {
  0 <= number < spans.size
    and opened.blocks.word_at(opened.model, number) is some(word)
    and is_as_listed(opened.model, word, list, spans[number].line)
}

spec fn is_checked(opened: Dictionary, list: WordList, spans: [Span], number: Int) -> Bool {
  opened.blocks.is_in_place(opened.model, number) and is_matched(opened, list, spans, number)
}

// The stored words differ, so their lines do, and there are as many of them as the list has.
proof fn no_word_is_missing(opened: Dictionary, list: WordList, spans: [Span]) {
  require opened.blocks.word_count == list.word_count, spans.size == list.word_count
  require every number in 0..spans.size { is_checked(opened, list, spans, number) }
  claim every first in 0..list.lines.size {
    if list.is_first[first] {
      any number in 0..spans.size { spans[number].line == first }
    }
  }

  prove opened.is_in_order()

  blocks.words_are_sorted(opened.blocks, opened.model)
  prove every later in 0..spans.size {
    every earlier in 0..later { spans[earlier].line != spans[later].line }
  } by {
    prove is_checked(opened, list, spans, earlier)
      and is_checked(opened, list, spans, later)
      and opened.blocks.sorts_before(opened.model, earlier, later)
    alphabet.spelling_is_unique(
      opened.model.alphabet,
      (opened.blocks.word_at(opened.model, earlier) else Word {}).letters,
      (opened.blocks.word_at(opened.model, later) else Word {}).letters,
    )
  }

  all_are_taken(list.is_first, spans)
}

proof fn all_are_taken(is_first: [Bool], spans: [Span]) {
  require spans.size == is_first.count(first => first)
  require every span in spans { is_first.get(span.line) == true }
  require every later in 0..spans.size {
    every earlier in 0..later { spans[earlier].line != spans[later].line }
  }

  decreases spans.size
  claim every first in 0..is_first.size {
    if is_first[first] {
      any number in 0..spans.size { spans[number].line == first }
    }
  }

  if spans.last() is some(last) {
    all_are_taken(is_first.with_item_at(last.line, false), spans[..spans.size - 1])
  }
}
