// Decides which hyphens are dropped from a broken word.
import ./answer
import ./broken_word { Parts }
import ./dictionary { Dictionary }
import ./joiner
import ./phonics { Word }
import ./stretch

// Whether all the parts together spell a word that a lookup finds.
pub spec fn parts_spell(opened: Dictionary, pieces: [[u8]], part_count: Int, stored: Word) -> Bool {
  opened.is_in_order() and opened.lists(broken_word.spelled_by(pieces, 0, part_count), stored)
}

// Returns whether each hyphen between the parts is dropped.
pub fn dropped(opened: Dictionary, parts: Parts) -> List<Bool> {
  proved require parts.count > 0
  claim if succeeds { result.size == parts.count - 1 }
  claim every stored: Word {
    if succeeds and parts_spell(opened, parts.line.texts(), parts.count, stored) {
      not result.has(false)
    }
  }

  // The whole is always looked up, so no listed word depends on its fingerprint.
  if answer.is_known(opened, parts.spelling(0, parts.count)) {
    return List.filled(parts.count - 1, true)
  }

  // A hyphen goes if it's inside a word from the list, or between two that are left to the rules.
  is_joined = joiner.joins(opened, parts)
  is_guessed = left_to_rules(opened, parts, is_joined)
  is_dropped =
    List.filled_by(parts.count - 1, at => is_joined[at] or (is_guessed[at] and is_guessed[at + 1]))

  if loses_joined_word(opened, parts, is_joined, is_dropped) { is_joined } else { is_dropped }
}

// Whether dropping the hyphens between guesses would leave a joined word to the rules. That must
// never happen, so then all of those hyphens stay.
//
// It can, since a word may be joined only to be in a stretch. With "a-bc-d", "d-ef" and "ef-g"
// listed, the parts a to h are joined as "a-b-c-d-ef-g-h", in which "d-ef" is said. But in
// "a-bc-d-ef-gh" the d goes to "a-bc-d" and the g to "gh", which leaves "ef" with neither.
fn loses_joined_word(
  opened: Dictionary,
  parts: Parts,
  is_joined: [Bool],
  is_dropped: [Bool],
) -> Bool {
  proved require is_dropped.size == parts.count - 1

  if is_dropped == is_joined or not is_joined.has(true) { return false }

  is_guessed = left_to_rules(opened, parts, is_dropped)
  for at, is_inside_word in is_joined {
    if is_inside_word and is_guessed[at + 1] { return true }
  }

  false
}

// Returns whether each part would be said wholly by the rules, without these hyphens.
fn left_to_rules(opened: Dictionary, parts: Parts, is_dropped: [Bool]) -> List<Bool> {
  proved require is_dropped.size == parts.count - 1

  line = parts.line.without_hyphens(is_dropped)
  var by_piece = List<Bool>(), by_part = List<Bool>(), piece = 0, word = Word {}
  for part in 0..parts.count {
    if part > 0 and not is_dropped[part - 1] { piece += broken_word.pieces_per_part }
    while by_piece.size <= piece {
      (end, source) = stretch.answer_from(opened, line, by_piece.size, edit word)
      by_piece.grow_to(end, source is some(:rules(_)))
    }

    by_part.push(by_piece[piece])
  }

  by_part
}
