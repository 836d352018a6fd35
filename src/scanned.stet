// Cuts a line that the pen has scanned into pieces, each of which is a word or a sign.
import unicode
import ./fingerprint { Fingerprint }

pub data Piece { start: Size, end: Size, is_word: Bool, fingerprint: Fingerprint }

// The text has one space for each run of blanks between two pieces.
pub type Scanned { text: Text = "", pub readonly pieces: List<Piece> = [] }
  claim (@pieces.first()?.start else 0) == 0 and (@pieces.last()?.end else 0) == @text.size
  claim every at, piece in @pieces {
    piece.start <= piece.end <= @text.size
      and every earlier in 0..at { @pieces[earlier].end <= piece.start }
  }

pub fn Scanned.new(bytes: [u8]) -> Scanned {
  var line = Scanned {}, at: Size = 0, previous_end: Size = 0
  while at < bytes.size {
    (kind, size) = kind_at(bytes, at)
    if kind is :blank {
      at += size
      continue
    }

    is_word = kind is :letter_or_digit
    end = if is_word { word_end(bytes, at) } else { at + size }
    line.add(
      bytes[at..end].utf8() else panic("bad bytes are blanks"),
      is_word,
      follows_blank: previous_end < at,
    )
    at = end
    previous_end = end
  }

  line
}

fn Scanned.add(edit self, piece: Str, is_word: Bool, follows_blank: Bool) {
  if follows_blank and not @pieces.is_empty() { @text.push(' ') }
  start = @text.size
  @text.add(piece)
  @pieces.push(Piece { start, end: @text.size, is_word, fingerprint: fingerprint.of(piece) })
}

// The text of `pieces[first..end]`.
pub spec fn Scanned.text_of(self, first: Int, end: Int) -> [u8] {
  if not (0 <= first < end <= @pieces.size) { return [] }
  @text.bytes.slice(@pieces[first].start, @pieces[end - 1].end) else []
}

// The text of each piece.
pub spec fn Scanned.texts(self) -> [[u8]] {
  claim result.size == @pieces.size

  range_list(0, @pieces.size).map(at => @text_of(at, at + 1))
}

pub fn Scanned.stretch(self, first: Size, end: Size) -> Str {
  require first < end <= @pieces.size
  claim result == @text_of(first, end)

  @text[@pieces[first].start..@pieces[end - 1].end]
}

pub fn Scanned.fingerprint_of(self, first: Size, end: Size) -> Fingerprint {
  var sum = u64(0)
  for piece in @pieces[first..end] { sum +%= piece.fingerprint }
  sum
}

// Keeps the first `count` pieces.
fn Scanned.truncate(edit self, count: Size) {
  require count <= @pieces.size
  claim @pieces == (old @pieces)[..count] and @texts() == (old self).texts()[..count]

  @pieces.truncate(count)
  @text.truncate(@pieces.last()?.end else 0)
}

// Removes the pieces from `first` on, and returns them.
pub fn Scanned.split_off(edit self, first: Size) -> Scanned {
  require first < @pieces.size
  claim @texts() == (old self).texts()[..first] and result.texts() == (old self).texts()[first..]
  claim result.pieces[0].is_word == (old @pieces)[first].is_word

  rest = @slice(first, @pieces.size)
  @truncate(first)
  rest
}

fn Scanned.slice(self, first: Size, end: Size) -> Scanned {
  require first < end <= @pieces.size
  claim result.texts() == @texts()[first..end]
  claim every at, piece in result.pieces { piece.is_word == @pieces[first + at].is_word }

  Scanned {
    text: @stretch(first, end),
    pieces: @pieces[first..end].map(piece => piece.moved(-@pieces[first].start)),
  }
}

// Adds another line with no blank before it, so two words that meet become one.
pub fn Scanned.join(edit self, rest: Scanned) {
  claim {
    before = (old self).texts()
    after = rest.texts()
    if (old @pieces).last()?.is_word == true and rest.pieces.first()?.is_word == true {
      @texts() == before[..before.size - 1] + [before[before.size - 1] + after[0]] + after[1..]
    } else {
      @texts() == before + after
    }
  }

  offset = @text.size
  var added = rest.pieces[..]
  if edit @pieces.last() is some(front) and front.is_word and added is [back, ..] and back.is_word {
    front.end = offset + back.end
    front.fingerprint +%= back.fingerprint
    added = added[1..]
  }

  @text.add(rest.text)
  @pieces.append(added.map(piece => piece.moved(offset)))
}

// Whether the first pieces are words and signs in turn.
pub spec fn Scanned.alternates(self, count: Int) -> Bool {
  count <= @pieces.size and every at in 0..count { @pieces[at].is_word == (at % 2 == 0) }
}

// Piece 2n + 1 is dropped if `is_dropped[n]`, and then the two beside it become one.
pub spec fn closed_up(pieces: [[u8]], is_dropped: [Bool]) -> [[u8]] {
  decreases is_dropped.size
  claim pieces.size == 0 or result.size > 0

  hyphen = 2 * is_dropped.size - 1
  if not (0 < hyphen < pieces.size - 1) { return pieces }

  front = closed_up(pieces[..hyphen], is_dropped[..is_dropped.size - 1])
  if not is_dropped[is_dropped.size - 1] { return front + pieces[hyphen..] }
  front[..front.size - 1] + [front[front.size - 1] + pieces[hyphen + 1]] + pieces[hyphen + 2..]
}

pub fn Scanned.without_hyphens(self, is_dropped: [Bool]) -> Scanned {
  proved require @alternates(2 * is_dropped.size + 1)
  claim result.texts() == closed_up(@texts(), is_dropped)

  if is_dropped.is_empty() { return self }

  var line = @slice(0, 1), hyphen: Size = 1
  for at, drops in is_dropped {
    invariant hyphen == if at == is_dropped.size { @pieces.size } else { 2 * at + 1 }
    invariant line.texts() == closed_up(@texts()[..hyphen], is_dropped[..at])
    invariant at == is_dropped.size or line.pieces.last()?.is_word == true

    end = if at + 1 == is_dropped.size { @pieces.size } else { hyphen + 2 }
    line.join(@slice(hyphen + Int(drops), end))
    hyphen = end
  }

  line
}

fn Piece.moved(self, offset: Int) -> Piece {
  Piece { ..self, start: @start + offset, end: @end + offset }
}

// Returns the last character that isn't a blank, if any, without reading what's before it.
pub fn last_nonblank(bytes: [u8]) -> [u8] {
  for at in reverse 0..bytes.size {
    (kind, size) = kind_at(bytes, at)
    if kind is not :blank { return bytes[at..at + size] }
  }

  []
}

// Returns what a spelling may have in place of the first word of a stretch that borrows from it.
pub fn first_words(spelling: Str) -> List<Str> {
  word = spelling[..word_end(spelling, 0)]
  if word.is_empty() { return [] }

  // The mark U+0345 is a letter in capitals, and only then does an apostrophe join it to a word.
  var words: List<Str> = [word]
  for at in 1..word.size {
    if ["'Ι", "’Ι"].any(joint => word.bytes[at..].starts_with(joint)) { words.push(word[..at]) }
  }

  words
}

fn word_end(bytes: [u8], start: Size) -> Size {
  var end = start
  loop {
    (kind, size) = kind_at(bytes, end)
    is_in_word = match kind {
      :letter_or_digit | :combining_mark => true
      :apostrophe => kind_at(bytes, end + size).0 is :letter_or_digit
      :blank | :other => false
    }

    if not is_in_word { return end }
    end += size
  }
}

type Kind = letter_or_digit | combining_mark | apostrophe | blank | other

// Returns a character's kind and size. A byte that isn't UTF-8 is a blank, as is the line's end.
inline fn kind_at(bytes: [u8], at: Size) -> (Kind, Size) {
  (char, size) = bytes.decode_char(at) else return (:blank, 1)
  (kind_of(char), size)
}

fn kind_of(char: Char) -> Kind {
  if unicode.is_letter(char) or unicode.is_digit(char) { return :letter_or_digit }
  if char.is_space() { return :blank }
  if char is '\'' | '’' { return :apostrophe }

  match unicode.category(char) {
    :nonspacing_mark | :spacing_mark | :enclosing_mark => :combining_mark
    :control => :blank
    else => :other
  }
}
