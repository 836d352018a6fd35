// Puts a word that's broken across lines together again.
import unicode
import ./answer
import ./dictionary { Dictionary }
import ./phonics { Word }
import ./scanned { Scanned }

// The word and the hyphen that end a broken line, or nothing.
pub type Held { tail: Scanned = Scanned("") }
  claim @tail.pieces.size == 0
    or (@tail.pieces.size == 2 and @tail.pieces[0].is_word and not @tail.pieces[1].is_word)

// What a line's answer is made from. `unjoined` has any held pieces that the line didn't take up.
pub data Mended { unjoined: Scanned, line: Scanned }

// Whether these are the next line's pieces, with the held word on the front of the first.
spec fn is_joined(tail: Scanned, next: Scanned, pieces: [[u8]]) -> Bool {
  tail.pieces.size == 2
    and next.pieces.size > 0
    and next.pieces[0].is_word
    and pieces == [tail.text_of(0, 1) + next.text_of(0, 1)] + next.texts()[1..]
}

// Whether the held word and the next line's first piece spell a word that a lookup finds.
spec fn halves_spell(opened: Dictionary, tail: Scanned, next: Scanned, stored: Word) -> Bool {
  tail.pieces.size > 0
    and opened.is_in_order()
    and opened.lists(tail.text_of(0, 1) + next.text_of(0, 1), stored)
}

pub fn Held.new() -> Held { Held {} }

pub fn Held.is_empty(self) -> Bool { @tail.pieces.is_empty() }

// Takes the next line, and returns what can be said now.
pub fn Held.mend(edit self, opened: Dictionary, take next: Scanned) -> Mended {
  // No piece is lost, repeated or moved, except that two words may take their hyphen's place.
  claim if succeeds {
    pieces = result.unjoined.texts() + result.line.texts() + @tail.texts()
    pieces == (old @tail).texts() + (old next).texts() or is_joined(old @tail, old next, pieces)
  }

  // They do whenever they spell a listed word.
  claim every stored: Word {
    if succeeds
        and halves_spell(opened, old @tail, old next, stored)
        and is_word_without_digits(old next, 0) {
      is_joined(old @tail, old next, result.unjoined.texts() + result.line.texts() + @tail.texts())
    }
  }

  // Only a broken line is held back, and with nothing held, any other is left as it is.
  claim if succeeds { @is_empty() != is_broken(old next) }
  claim if (old self).is_empty() and not is_broken(old next) {
    succeeds and result.line == old next and result.unjoined.pieces.is_empty()
  }

  // A join doesn't change this, and asking now doesn't read a growing word again for each line.
  holds_end = is_broken(next)
  var mended = if not @is_empty() and is_word_without_digits(next, 0) {
    Mended { unjoined: Scanned(""), line: joined(opened, replace(edit @tail, Scanned("")), next) }
  } else {
    Mended { unjoined: replace(edit @tail, Scanned("")), line: next }
  }

  if holds_end { @tail = mended.line.split_off(mended.line.pieces.size - 2) }
  mended
}

fn joined(opened: Dictionary, take tail: Scanned, next: Scanned) -> Scanned {
  if not keeps_hyphen(opened, tail, next) { tail.truncate(1) }
  tail.join(next)
  tail
}

fn keeps_hyphen(opened: Dictionary, tail: Scanned, next: Scanned) -> Bool {
  // This also saves copying a word that has grown over many lines.
  if not opened.may_know(tail.fingerprint_of(0, 2) +% next.fingerprint_of(0, 1)) { return false }

  back = next.stretch(0, 1)
  whole = tail.stretch(0, 1) + back
  if not is_known(opened, tail.stretch(0, 2) + back) or is_known(opened, whole) { return false }

  // A listed word may be cut twice, as in "re-", "sign-" and "ation".
  is_cut_again = next.pieces.size == 2 and is_broken(next)
  not (is_cut_again and opened.continues(whole))
}

fn is_known(opened: Dictionary, text: Str) -> Bool {
  var word = Word {}
  answer.look_up_known(opened, text, edit word) is not none
}

fn is_broken(line: Scanned) -> Bool {
  [.., word, last] = line.pieces else return false
  count = line.pieces.size
  not last.is_word
    and word.end == last.start
    and is_hyphen(line.stretch(count - 1, count))
    and is_word_without_digits(line, count - 2)
}

// If this is false, nothing is held after these lines, whatever came before them.
pub fn may_end_broken(lines: [u8]) -> Bool { is_hyphen(scanned.last_nonblank(lines)) }

fn is_hyphen(text: [u8]) -> Bool { text is "-" | "\u{2010}" | "\u{ad}" }

fn is_word_without_digits(line: Scanned, at: Size) -> Bool {
  line.pieces.get(at) is some(piece)
    and piece.is_word
    and not line.stretch(at, at + 1).chars.any(char => unicode.is_digit(char))
}
