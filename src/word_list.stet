// The text form of a dictionary, which has a line for each pronunciation:
//
//   ;;; a comment
//   read R IY1 D
//   read(2) R EH1 D  # another comment
//   ice cream<TAB>AY1 S K R IY2 M
//
// If a line has a tab, its spelling ends there, and # is a sound like any other. But the line is
// refused if a tab seems to start an extra column or a comment. Any line may start with a
// byte-order mark, since it may once have been the first of a list.
part proofs/word_list

import parallel
import ./raw_text
import ./sorting

// Sound symbols, with one space between them.
pub type Pronunciation = Text

pub data Entry { spelling: Text, pronunciations: List<Pronunciation> }

pub table Problem    | message: Str {
  not_utf8           | "it isn't UTF-8"
  control_character  | "it has a control character"
  no_spelling        | "there's no spelling before the tab"
  no_sounds          | "there are no sounds after the spelling"
  tab_between_sounds
    | "there's a tab between sounds: remove any extra column or comment, "
      + "and separate sounds with spaces"
  tab_before_comment | "there's a tab before a # comment: remove the comment and its tab"
}

pub data BadLine { number: Int, problem: Problem }

BadLine is Shown {
  fn text(self) -> Text { "line {@number}: {@problem.message}" }
}

// Both fields are UTF-8. The sounds are as they were typed, with any blanks between them.
pub data Line { spelling: [u8], sounds: [u8] }

// Whether the line has these sounds, which have one space between them.
pub spec fn Line.says(self, sounds: [u8]) -> Bool {
  sounds == @sounds or sounds.parts(' ') == @sounds.word_list()
}

pub inline fn Line.has_sounds(self, sounds: [u8]) -> Bool {
  claim result == @says(sounds)

  sounds == @sounds or sounds.split(' ').list() == @sounds.words().list()
}

// The lines are sorted by spelling, and a word's own are in the order that they were typed.
pub type WordList {
  pub readonly lines: List<Line>,
  pub readonly word_count: Size,
  pub readonly is_first: List<Bool>,
}
  claim is_sorted(@lines)
  claim every line in @lines { line.spelling.size > 0 }
  claim @is_first.size == @lines.size and @word_count == @is_first.count(first => first)
  claim every at, first in @is_first {
    first == (at == 0 or @lines[at].spelling != @lines[at - 1].spelling)
  }

// Whether these are the lines of one word: a run with the same spelling, which can't be longer.
pub spec fn WordList.has_word_at(self, first: Int, end: Int) -> Bool {
  0 <= first < end <= @lines.size
    and @is_first[first]
    and (every at in first + 1..end { not @is_first[at] })
    and (end == @lines.size or @is_first[end])
}

pub fn WordList.starts_word(self, line: Size) -> Bool { @is_first[line] }

// Returns this line, and those after it that have the same spelling.
pub inline fn WordList.lines_of_word(self, first: Size) -> [Line] {
  claim result == @lines[first..first + result.size]
  claim if @is_first[first] { @has_word_at(first, first + result.size) }

  var end = first + 1
  while @is_first.get(end) == false { end += 1 }
  @lines[first..end]
}

// Each core reads whole lines, in chunks of about `chunk_size` bytes.
pub fn parse(input: [u8], chunk_size: Size = 1 << 16) -> WordList {
  spec rows = rows_in(input)
  claim succeeds == are_acceptable(rows)

  // Each spelling has the sounds of just its own rows of the text, in the order that they're typed.
  claim if succeeds {
    every spelling: List<u8> {
      lines_for(result.lines, spelling).map(line => line.sounds)
        == sounds_typed(entry_rows(rows), spelling)
    }
  }

  typed = read_lines(input, chunk_size)
  prove every spelling: List<u8> {
    lines_for(typed, spelling).map(line => line.sounds) == sounds_typed(entry_rows(rows), spelling)
  } by {
    sounds_are_as_typed(entry_rows(rows), typed, spelling)
  }

  lines = sorted_by_spelling(typed)
  is_first =
    parallel.filled_by(lines.size, at => at == 0 or lines[at].spelling != lines[at - 1].spelling)
  WordList { lines, word_count: is_first.count(first => first), is_first }
}

// Lists that are joined keep every word and pronunciation that they had apart, in order.
pub proof fn joined_lists_lose_nothing(first: [u8], second: [u8], joined: [u8], spelling: [u8]) {
  require first.last() == '\n', joined == first + second
  claim if accepted(first) returns some(front)
      and accepted(second) returns some(back)
      and accepted(joined) returns both {
    both is some(whole)
      and whole.sounds_of(spelling) == front.sounds_of(spelling) + back.sounds_of(spelling)
  }

  rows_join(first, second)
  rows_add_up(rows_in(first), rows_in(second), spelling)
}

fn read_lines(text: [u8], chunk_size: Size) -> List<Line> {
  claim succeeds == are_acceptable(rows_in(text))
  claim if succeeds { are_read_as(rows_in(text), result) }

  chunks = raw_text.chunks_of(text, chunk_size)
  proof chunks_keep_the_rows(chunks)
  proof chunks_are_acceptable(chunks)
  by_chunk = parse_chunks(chunks)
  var lines = List<Line>()
  lines.reserve_exact(by_chunk.sum(own => own.size))
  for done, own in by_chunk {
    invariant are_read_as(chunks[..done].flat_map(chunk => rows_in(chunk)), lines)

    lines.extend(own)
  }

  lines
}

fn parse_chunks(chunks: [[u8]]) -> List<List<Line>> {
  claim succeeds == every chunk in chunks { are_acceptable(rows_in(chunk)) }
  claim if succeeds {
    result.size == chunks.size
      and every at, chunk in chunks { are_read_as(rows_in(chunk), result[at]) }
  }

  counts = parallel.map(chunks, chunk => raw_text.line_count(chunk))
  var firsts: List<Size> = [0]
  for count in counts { firsts.push(firsts[firsts.size - 1] + count) }
  parallel.filled_by(chunks.size, at => parse_chunk(chunks[at], firsts[at], counts[at]))
}

fn sorted_by_spelling(take lines: List<Line>) -> List<Line> {
  claim is_sorted(result)
  claim every line in result { lines.has(line) }
  claim every spelling: List<u8> { lines_for(result, spelling) == lines_for(lines, spelling) }

  is_early =
    parallel.filled_by(lines.size, at => at > 0 and lines[at].spelling < lines[at - 1].spelling)
  if not is_early.has(true) { return lines }

  order = sorting.sorted_indexes(
    lines.size,
    at => lines[at].spelling.load_le64_padded().swap_bytes(),
    (a, b) => lines[a].spelling < lines[b].spelling,
  )

  // The check on a pack starts from these lines, so it wouldn't notice if two had changed places.
  is_in_place =
    parallel.filled_by(order.size, at => at == 0 or goes_before(lines, order[at - 1], order[at]))
  if is_in_place.has(false) { panic("the sort is stable") }

  sorted = parallel.map(order, at => lines[at])
  prove every spelling: List<u8> { lines_for(sorted, spelling) == lines_for(lines, spelling) } by {
    order_is_kept(lines, order, sorted, spelling)
  }

  sorted
}

inline fn goes_before(lines: [Line], a: Size, b: Size) -> Bool {
  if a < b { lines[a].spelling <= lines[b].spelling } else { lines[a].spelling < lines[b].spelling }
}

simd fn parse_chunk(chunk: [u8], lines_before: Size, row_count: Size) -> List<Line> {
  claim succeeds == are_acceptable(rows_in(chunk))
  claim if succeeds { are_read_as(rows_in(chunk), result) }

  spec rows = rows_in(chunk)
  var lines = List<Line>(), rest = chunk, at: Size = 0
  lines.reserve_exact(row_count)
  while not rest.is_empty() {
    invariant at <= rows.size and rows_in(rest) == rows[at..]
    invariant are_acceptable(rows[..at]) and are_read_as(rows[..at], lines)

    // Most lines have only these bytes, and so needn't be checked again.
    ordinary_size = rest.skip(0, ordinary)
    is_ordinary = rest[ordinary_size..] is ['\n', ..] | ['\r', '\n', ..]
    end = if is_ordinary {
      ordinary_size + Int(rest[ordinary_size] == '\r')
    } else {
      rest.find_or_end('\n')
    }

    prove end == rest.find_or_end('\n')
    parsed = parse_line(raw_text.without_byte_order_mark(rest[..end]), is_ordinary) catch problem {
      fail BadLine { number: lines_before + at + 1, problem }
    }

    if parsed is some(line) { lines.push(line) }
    rest = rest[min(end + 1, rest.size)..]
    at += 1
  }

  lines
}

const ordinary = ascii_set_where(byte => ' ' <= byte < 0x7f and byte != '#')
const control = ascii_set_where(byte => (byte < ' ' and byte != '\t') or byte == 0x7f)

// Returns none for a blank line or a comment.
inline fn parse_line(bytes: [u8], is_ordinary: Bool) -> Line? {
  proved require not is_ordinary or is_plain(bytes)
  claim succeeds == is_acceptable(bytes)
  claim if succeeds { (result is none) == is_ignored(bytes) }
  claim if succeeds and result is some(line) { is_read_as(bytes, line) and line.spelling.size > 0 }

  proof if is_ordinary { plain_line_needs_no_check(bytes) }
  trimmed = bytes.trim()
  if trimmed.is_empty() or trimmed.starts_with(";;;") { return none }

  (spelling, rest) = if is_ordinary { trimmed.cut(' ') } else { checked_cut(bytes) }
  sounds = (rest else []).trim()
  if spelling.is_empty() { fail Problem.no_spelling }
  if sounds.is_empty() { fail Problem.no_sounds }
  if not is_ordinary { check_tabs(spelling, sounds) }
  Line { spelling: without_variant_number(spelling), sounds }
}

// Returns a line's spelling, and its sounds without any comment.
fn checked_cut(bytes: [u8]) -> ([u8], [u8]?) {
  claim succeeds == is_clean(bytes)
  claim if succeeds {
    result.0 == numbered_spelling_in(bytes) and (result.1 else []).trim() == sounds_in(bytes)
  }

  line = bytes.strip_suffix("\r") else bytes
  if line.utf8() is none { fail Problem.not_utf8 }
  if has_control_character(line) { fail Problem.control_character }
  if line.cut('\t') is (spelling, some(rest)) { return (spelling.trim(), rest) }

  (spelling, rest) = line.trim().cut(' ')
  (spelling, without_comment(rest else []))
}

// Both are trimmed, so a tab in the sounds is between two. A spelling with a space ended at a tab.
fn check_tabs(spelling: [u8], sounds: [u8]) {
  if sounds.has('\t') { fail Problem.tab_between_sounds }
  if sounds is ['#'] | ['#', ' ', ..] and spelling.has(' ') { fail Problem.tab_before_comment }
}

// A tab doesn't count.
fn has_control_character(line: [u8]) -> Bool {
  for at, byte in line {
    if control.has(byte) or line[at..] is [0xc2, 0x80..=0x9f, ..] { return true }
  }

  false
}

fn without_comment(sounds: [u8]) -> [u8] {
  claim result == before_comment(sounds)

  if sounds == "#" or sounds.starts_with("# ") { return sounds[..0] }
  if sounds.cut_bytes(" # ") is (before, some(_)) {
    prove every at in 0..=before.size { not is_lone_hash(sounds, at) } by {
      prove not appears_at(sounds, " # ".bytes, at - 1)
    }

    return before
  }

  prove every at in 0..sounds.size - 1 { not is_lone_hash(sounds, at) } by {
    prove not appears_at(sounds, " # ".bytes, at - 1)
  }

  sounds.strip_suffix(" #") else sounds
}

// Turns "read(2)" into "read".
inline fn without_variant_number(spelling: [u8]) -> [u8] {
  claim result == unnumbered(spelling)

  unclosed = spelling.strip_suffix(")") else return spelling
  (word, some(digits)) = unclosed.cut_last('(') else return spelling
  is_number = not digits.is_empty() and digits.all(byte => byte.is_digit())
  if is_number and not word.is_empty() { word.trim_end() } else { spelling }
}

// Returns lines that `parse` reads back as the same entries.
pub fn format(entries: [Entry]) -> Text {
  var text = ""
  for entry in entries {
    // A spelling that really starts with a byte-order mark, or ends in something like "(2)", needs
    // another to protect it.
    mark = if entry.spelling.starts_with("\u{feff}") { "\u{feff}" } else { "" }
    number = if without_variant_number(entry.spelling) == entry.spelling.bytes { "" } else { "(1)" }
    for sounds in entry.pronunciations { text.add("{mark}{entry.spelling}{number}\t{sounds}\n") }
  }

  text
}
