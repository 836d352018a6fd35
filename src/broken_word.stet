// The parts of a word that's broken across lines, and which of a line's pieces they are.
import ./fingerprint { Fingerprint }
import ./scanned { Scanned }

// Those are the part and its hyphen.
pub const pieces_per_part = 2

// The parts start the line, with a hyphen between each two. Anything may follow the last.
pub type Parts { pub readonly line: Scanned = Scanned(""), pub readonly count: Size = 0 }
  claim @line.alternates(2 * @count - 1)

// Whether the line has only the parts, each with its hyphen, so that another can be added.
pub spec fn Parts.is_open(self) -> Bool {
  @line.pieces.size == 2 * @count and @line.alternates(2 * @count)
}

pub spec fn spelled_by(pieces: [[u8]], first: Int, end: Int) -> [u8] {
  range_list(first, end).flat_map(part => pieces.get(2 * part) else [])
}

pub proof fn rest_spells_nothing(front: [[u8]], pieces: [[u8]], part_count: Int) {
  require front.is_prefix_of(pieces), 0 <= 2 * part_count <= front.size + 1
  claim spelled_by(pieces, 0, part_count) == spelled_by(front, 0, part_count)

  if part_count > 0 { rest_spells_nothing(front, pieces, part_count - 1) }
}

fn piece_of(part: Size) -> Size { pieces_per_part * part }

pub fn Parts.new() -> Parts { Parts {} }

// Takes the word and the hyphen that end a line, as a first part.
pub fn Parts.from_end_of(edit line: Scanned) -> Parts {
  proved require line.pieces is [.., word, hyphen] and word.is_word and not hyphen.is_word

  Parts { line: line.split_off(line.pieces.size - pieces_per_part), count: 1 }
}

// Adds a line, whose first word is the next part.
pub fn Parts.add(edit self, next: Scanned) {
  proved require @is_open(), next.alternates(1)

  @line.join(next)
  @count += 1
}

pub fn Parts.text(self, part: Size) -> Str { @line.stretch(piece_of(part), piece_of(part) + 1) }

pub fn Parts.fingerprint(self, part: Size) -> Fingerprint {
  @line.pieces[piece_of(part)].fingerprint
}

pub fn Parts.hyphen_before(self, part: Size) -> Str {
  @line.stretch(piece_of(part) - 1, piece_of(part))
}

// Returns the text that follows a part, up to so many pieces.
pub fn Parts.text_after(self, part: Size, piece_count: Size) -> Str {
  end = min(piece_of(part) + 1 + piece_count, @line.pieces.size)
  @line.stretch(piece_of(part), end).trim_prefix(@text(part))
}

// Returns some of the parts as one word.
pub fn Parts.spelling(self, first: Size, end: Size) -> Text {
  require first <= end
  claim result == spelled_by(@line.texts(), first, end)

  var word = ""
  for part in first..end { word.add(@text(part)) }
  word
}
