// Puts a word that's broken across lines together again.
import unicode
import ./broken_word { Parts, pieces_per_part }
import ./dictionary { Dictionary }
import ./hyphens
import ./phonics { Word }
import ./scanned { Scanned }

// The parts of a broken word so far, each with its hyphen.
pub type Held { parts: Parts = Parts() }
  claim @parts.is_open()

// What a line's answer is made from. `unjoined` has any held pieces that the line didn't take up.
pub data Mended { unjoined: Scanned = Scanned(""), line: Scanned = Scanned("") }

spec fn Mended.texts(self) -> [[u8]] { @unjoined.texts() + @line.texts() }

pub fn Held.new() -> Held { Held {} }

pub fn Held.is_empty(self) -> Bool { @parts.count == 0 }

pub fn Held.part_count(self) -> Size { @parts.count }

// Takes the next line, and returns what can be said now.
pub fn Held.mend(edit self, opened: Dictionary, take next: Scanned) -> Mended {
  spec given = (old @parts.line).texts() + (old next).texts()
  spec part_count = (old self).part_count() + Int(is_word_without_digits(old next, 0))
  spec goes_on = is_broken(old next) and (old next).pieces.size == 2

  // No piece is lost, repeated or moved, except that two parts may take their hyphen's place.
  claim if succeeds {
    any is_dropped: List<Bool> {
      is_dropped.size < max(part_count, 1)
        and result.texts() + @parts.line.texts() == scanned.closed_up(given, is_dropped)
    }
  }

  // Once the word ends, they all do if they spell a listed word.
  claim every stored: Word {
    if succeeds
        and not goes_on
        and part_count > 0
        and hyphens.parts_spell(opened, given, part_count, stored) {
      any is_dropped: List<Bool> {
        is_dropped.size == part_count - 1
          and not is_dropped.has(false)
          and result.texts() + @parts.line.texts() == scanned.closed_up(given, is_dropped)
      }
    }
  }

  // Only a broken line is held back, and with nothing held, any other is left as it is.
  claim if succeeds { @is_empty() != is_broken(old next) }
  claim if succeeds and not goes_on { @part_count() <= 1 }
  claim if (old self).is_empty() and not is_broken(old next) {
    succeeds and result.line == old next and result.unjoined.pieces.is_empty()
  }

  holds_end = is_broken(next)
  if holds_end and next.pieces.size == pieces_per_part {
    @parts.add(next)
    return Mended {}
  }

  has_last_part = is_word_without_digits(next, 0)
  var ended = replace(edit @parts, if holds_end { Parts.from_end_of(edit next) } else { Parts() })
  if ended.count == 0 { return Mended { line: next } }
  if has_last_part {
    ended.add(next)
    proof broken_word.rest_spells_nothing(ended.line.texts(), given, ended.count)
    return Mended { line: mended_line(opened, ended) }
  }

  proof broken_word.rest_spells_nothing(ended.line.texts(), given, ended.count)
  Mended { unjoined: mended_line(opened, ended), line: next }
}

fn mended_line(opened: Dictionary, parts: Parts) -> Scanned {
  proved require parts.count > 0

  parts.line.without_hyphens(hyphens.dropped(opened, parts))
}

fn is_broken(line: Scanned) -> Bool {
  [.., word, last] = line.pieces else return false
  count = line.pieces.size
  not last.is_word
    and word.end == last.start
    and is_hyphen(line.stretch(count - 1, count))
    and is_word_without_digits(line, count - 2)
}

// If this is false, nothing is held after these lines, whatever came before them.
pub fn may_end_broken(lines: [u8]) -> Bool { is_hyphen(scanned.last_nonblank(lines)) }

fn is_hyphen(text: [u8]) -> Bool { text is "-" | "\u{2010}" | "\u{ad}" }

fn is_word_without_digits(line: Scanned, at: Size) -> Bool {
  line.pieces.get(at) is some(piece)
    and piece.is_word
    and not line.stretch(at, at + 1).chars.any(char => unicode.is_digit(char))
}
