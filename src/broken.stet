// Puts a word that's broken across lines together again.
import unicode
import ./dictionary { Dictionary }
import ./hyphens
import ./phonics { Word }
import ./scanned { Scanned }

// The parts of a broken word so far, each with its hyphen.
pub type Held { tail: Scanned = Scanned("") }
  claim @tail.pieces.size % 2 == 0 and @tail.alternates(@tail.pieces.size)

// What a line's answer is made from. `unjoined` has any held pieces that the line didn't take up.
pub data Mended { unjoined: Scanned = Scanned(""), line: Scanned = Scanned("") }

spec fn Mended.texts(self) -> [[u8]] { @unjoined.texts() + @line.texts() }

pub fn Held.new() -> Held { Held {} }

pub fn Held.is_empty(self) -> Bool { @tail.pieces.is_empty() }

pub fn Held.part_count(self) -> Size { @tail.pieces.size / 2 }

// Takes the next line, and returns what can be said now.
pub fn Held.mend(edit self, opened: Dictionary, take next: Scanned) -> Mended {
  spec given = (old @tail).texts() + (old next).texts()
  spec part_count = (old self).part_count() + Int(is_word_without_digits(old next, 0))
  spec goes_on = is_broken(old next) and (old next).pieces.size == 2

  // No piece is lost, repeated or moved, except that two parts may take their hyphen's place.
  claim if succeeds {
    any is_dropped: List<Bool> {
      is_dropped.size < max(part_count, 1)
        and result.texts() + @tail.texts() == scanned.closed_up(given, is_dropped)
    }
  }

  // Once the word ends, they all do if they spell a listed word.
  claim every stored: Word {
    if succeeds
        and not goes_on
        and part_count > 0
        and hyphens.parts_spell(opened, given, part_count, stored) {
      any is_dropped: List<Bool> {
        is_dropped.size == part_count - 1
          and not is_dropped.has(false)
          and result.texts() + @tail.texts() == scanned.closed_up(given, is_dropped)
      }
    }
  }

  // Only a broken line is held back, and with nothing held, any other is left as it is.
  claim if succeeds { @is_empty() != is_broken(old next) }
  claim if succeeds and not goes_on { @part_count() <= 1 }
  claim if (old self).is_empty() and not is_broken(old next) {
    succeeds and result.line == old next and result.unjoined.pieces.is_empty()
  }

  holds_end = is_broken(next)
  if holds_end and next.pieces.size == 2 {
    @tail.join(next)
    return Mended {}
  }

  (count, takes_parts) = (@part_count(), is_word_without_digits(next, 0))
  end = if holds_end { next.split_off(next.pieces.size - 2) } else { Scanned("") }
  var parts = replace(edit @tail, end)
  if count == 0 { return Mended { line: next } }
  if takes_parts {
    parts.join(next)
    proof hyphens.rest_spells_nothing(parts.texts(), given, count + 1)
    return Mended { line: joined(opened, parts, count + 1) }
  }

  proof hyphens.rest_spells_nothing(parts.texts(), given, count)
  Mended { unjoined: joined(opened, parts, count), line: next }
}

fn joined(opened: Dictionary, line: Scanned, part_count: Size) -> Scanned {
  proved require part_count > 0, line.alternates(2 * part_count - 1)

  line.without_hyphens(hyphens.dropped(opened, line, part_count))
}

fn is_broken(line: Scanned) -> Bool {
  [.., word, last] = line.pieces else return false
  count = line.pieces.size
  not last.is_word
    and word.end == last.start
    and is_hyphen(line.stretch(count - 1, count))
    and is_word_without_digits(line, count - 2)
}

// If this is false, nothing is held after these lines, whatever came before them.
pub fn may_end_broken(lines: [u8]) -> Bool { is_hyphen(scanned.last_nonblank(lines)) }

fn is_hyphen(text: [u8]) -> Bool { text is "-" | "\u{2010}" | "\u{ad}" }

fn is_word_without_digits(line: Scanned, at: Size) -> Bool {
  line.pieces.get(at) is some(piece)
    and piece.is_word
    and not line.stretch(at, at + 1).chars.any(char => unicode.is_digit(char))
}
