// Decides how much of a scanned line is said next, and how.
import ./answer { Source }
import ./dictionary { Dictionary }
import ./phonics { Word }
import ./scanned { Scanned }

const max_pieces = 8

// Sets `word` to the answer for the stretch that starts at a piece, and returns where that ends.
// A sign that's passed over has no source.
pub fn answer_from(
  opened: Dictionary,
  line: Scanned,
  first: Size,
  edit word: Word,
) -> (Size, Source?) {
  require first < line.pieces.size

  next = first + 1
  for end in reverse next..min(first + max_pieces, line.pieces.size) + 1 {
    // A lone piece is always looked up, so no known word depends on its fingerprint.
    if end > next and not opened.may_know(line.fingerprint_of(first, end)) { continue }

    source = answer.look_up_known(opened, line.stretch(first, end), edit word)
    if source is not none { return (end, source) }
  }

  if not line.pieces[first].is_word { return (next, none) }
  (next, answer.guess_unknown(opened, line.stretch(first, next), edit word))
}
