// Decides how much of a scanned line is said next, and how.
import ./answer { Source }
import ./dictionary { Dictionary }
import ./phonics { Word }
import ./scanned { Scanned }

pub const max_pieces = 8

// Whether this is a right answer for `pieces[first..end]`. Only a lone sign may go unsaid.
pub spec fn is_answer(
  opened: Dictionary,
  line: Scanned,
  first: Int,
  end: Int,
  source: Source?,
  word: Word,
) -> Bool {
  0 <= first < end <= min(first + 8, line.pieces.size) and match source {
    some(said) => answer.is_answer(opened, line.text_of(first, end), said, word)
    none => end == first + 1 and not line.pieces[first].is_word
  }
}

// Sets `word` to the answer for the stretch that starts at a piece, and returns where that ends.
// A sign that's passed over has no source.
pub fn answer_from(
  opened: Dictionary,
  line: Scanned,
  first: Size,
  edit word: Word,
) -> (Size, Source?) {
  require first < line.pieces.size
  claim if succeeds { is_answer(opened, line, first, result.0, result.1, word) }

  // Anything that's neither listed nor borrowed is one word, which was looked for and isn't known.
  claim if succeeds and result.1 is some(source) and source is not :listed | :borrowed {
    result.0 == first + 1 and any answer.look_up_known(_, asked, _) returned found {
      found is none and asked == line.text_of(first, first + 1)
    }
  }

  next = first + 1
  for end in reverse next..min(first + max_pieces, line.pieces.size) + 1 {
    invariant if end == next {
      last answer.look_up_known(_, asked, _) returned none and asked == line.text_of(first, next)
    }

    invariant if end == next and opened.is_in_order() {
      every stored: Word { not opened.lists(line.text_of(first, next), stored) }
    }

    // A lone piece is always looked up, so no known word depends on its fingerprint.
    if end > next and not opened.may_know(line.fingerprint_of(first, end)) { continue }

    source = answer.look_up_known(opened, line.stretch(first, end), edit word)
    if source is not none { return (end, source) }
  }

  if not line.pieces[first].is_word { return (next, none) }
  (next, answer.guess_unknown(opened, line.stretch(first, next), edit word))
}
