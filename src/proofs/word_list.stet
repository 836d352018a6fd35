// What a word list's text says, and why reading it in chunks and sorting it changes nothing.
part of word_list

// The text between line breaks, less one byte-order mark. The last row needn't end in a break.
spec fn rows_in(text: [u8]) -> [[u8]] {
  decreases text.size

  if text.size == 0 { return [] }
  end = text.find_or_end('\n')
  [unmarked(text[..end])] + rows_in(text[min(end + 1, text.size)..])
}

spec fn unmarked(row: [u8]) -> [u8] {
  if row is [0xef, 0xbb, 0xbf, ..] { row[3..] } else { row }
}

spec fn sounds_typed(rows: [[u8]], spelling: [u8]) -> [[u8]] {
  rows.filter(row => spelling_in(row) == spelling).map(row => sounds_in(row))
}

// A claim can't catch a failure itself.
fn accepted(text: [u8]) -> WordList? {
  some(parse(text)) catch _ { none }
}

spec fn WordList.sounds_of(self, spelling: [u8]) -> [[u8]] {
  lines_for(@lines, spelling).map(line => line.sounds)
}

// A blank line or a comment.
spec fn is_ignored(row: [u8]) -> Bool {
  row.trim().size == 0 or appears_at(row.trim(), ";;;".bytes, 0)
}

spec fn is_acceptable(row: [u8]) -> Bool {
  is_ignored(row)
    or (is_clean(row)
      and numbered_spelling_in(row).size > 0
      and sounds_in(row).size > 0
      and not has_stray_tab(row))
}

// It has an extra column, or what looks like a word and its sounds and then a comment.
spec fn has_stray_tab(row: [u8]) -> Bool {
  (spelling, some(sounds)) = without_return(row).cut('\t') else return false
  has_tab_between_words(sounds)
    or (spelling.trim().has(' ') and sounds.trim() is ['#'] | ['#', ' ' | '\t', ..])
}

spec fn has_tab_between_words(text: [u8]) -> Bool {
  any tab in 0..text.size {
    text[tab] == '\t'
      and (any left in 0..tab { not blanks.has(text[left]) })
      and (any right in tab + 1..text.size { not blanks.has(text[right]) })
  }
}

spec fn is_clean(row: [u8]) -> Bool {
  body = without_return(row)
  is_utf8(body) and every at, byte in body { byte == '\t' or not is_control_at(body, at) }
}

// Unicode's control characters are U+0000 to U+001F, and U+007F to U+009F.
spec fn is_control_at(text: [u8], at: Int) -> Bool {
  text.get(at) is some(0..=0x1f | 0x7f)
    or (text.get(at) == 0xc2 and text.get(at + 1) is some(0x80..=0x9f))
}

spec fn is_read_as(row: [u8], line: Line) -> Bool {
  line.spelling == spelling_in(row) and line.sounds == sounds_in(row)
}

spec fn without_return(row: [u8]) -> [u8] {
  if row.last() == '\r' { row[..row.size - 1] } else { row }
}

spec fn spelling_in(row: [u8]) -> [u8] { unnumbered(numbered_spelling_in(row)) }

spec fn numbered_spelling_in(row: [u8]) -> [u8] {
  body = without_return(row)
  if body.has('\t') { body.cut('\t').0.trim() } else { body.trim().cut(' ').0 }
}

spec fn sounds_in(row: [u8]) -> [u8] {
  body = without_return(row)
  if body.has('\t') { return (body.cut('\t').1 else []).trim() }
  before_comment(body.trim().cut(' ').1 else []).trim()
}

spec fn is_lone_hash(sounds: [u8], at: Int) -> Bool {
  sounds.get(at) == '#'
    and (sounds.get(at - 1) else ' ') == ' '
    and (sounds.get(at + 1) else ' ') == ' '
}

spec fn before_comment(sounds: [u8]) -> [u8] {
  at = first_lone_hash(sounds, 0)
  if at == sounds.size { sounds } else { sounds[..max(at - 1, 0)] }
}

spec fn first_lone_hash(sounds: [u8], start: Int) -> Int {
  require 0 <= start <= sounds.size
  decreases sounds.size - start
  claim start <= result <= sounds.size and (result == sounds.size or is_lone_hash(sounds, result))
  claim every at in start..result { not is_lone_hash(sounds, at) }

  if start == sounds.size or is_lone_hash(sounds, start) {
    start
  } else {
    first_lone_hash(sounds, start + 1)
  }
}

const blanks = ascii_set(" \t\n\r\u{c}")

spec fn unnumbered(spelling: [u8]) -> [u8] {
  open = spelling.find_last_where(byte => byte == '(') else return spelling
  close = spelling.size - 1
  is_numbered = 0 < open < close - 1
    and spelling[close] == ')'
    and every at in open + 1..close { '0' <= spelling[at] <= '9' }
  if is_numbered { spelling[..open].trim_end_chars(blanks) } else { spelling }
}

spec fn is_plain(row: [u8]) -> Bool {
  every byte in without_return(row) { ' ' <= byte < 0x7f and byte != '#' }
}

proof fn plain_line_needs_no_check(row: [u8]) {
  require is_plain(row)
  claim is_clean(row)
  claim numbered_spelling_in(row) == row.trim().cut(' ').0
  claim sounds_in(row) == (row.trim().cut(' ').1 else []).trim()

  prove row.trim() == without_return(row).trim()
  prove not row.trim().has('#')
}

spec fn are_acceptable(rows: [[u8]]) -> Bool {
  every row in rows { is_acceptable(row) }
}

spec fn entry_rows(rows: [[u8]]) -> [[u8]] { rows.filter(row => not is_ignored(row)) }

// There's a line for each row that isn't ignored, in order.
spec fn are_read_as(rows: [[u8]], lines: [Line]) -> Bool {
  lines.size == entry_rows(rows).size and every at, line in lines {
    line.spelling.size > 0 and is_read_as(entry_rows(rows)[at], line)
  }
}

proof fn chunks_keep_the_rows(chunks: [[u8]]) {
  require every at in 0..chunks.size - 1 { chunks[at].last() == '\n' }
  claim chunks.flat_map(chunk => rows_in(chunk)) == rows_in(chunks.flat_map(chunk => chunk))

  if chunks.size > 0 {
    spec earlier = chunks[..chunks.size - 1]
    chunks_keep_the_rows(earlier)
    rows_join(earlier.flat_map(chunk => chunk), chunks[chunks.size - 1])
  }
}

proof fn chunks_are_acceptable(chunks: [[u8]]) {
  claim are_acceptable(chunks.flat_map(chunk => rows_in(chunk)))
    == every chunk in chunks { are_acceptable(rows_in(chunk)) }

  if chunks.size > 0 { chunks_are_acceptable(chunks[..chunks.size - 1]) }
}

proof fn rows_join(first: [u8], second: [u8]) {
  require first.size == 0 or second.size == 0 or first[first.size - 1] == '\n'
  decreases first.size
  claim rows_in(first + second) == rows_in(first) + rows_in(second)

  if first.size > 0 and second.size > 0 {
    spec end = first.find_or_end('\n')
    rows_join(first[end + 1..], second)
  }
}

proof fn rows_add_up(first: [[u8]], second: [[u8]], spelling: [u8]) {
  claim if are_acceptable(first) and are_acceptable(second) { are_acceptable(first + second) }
  claim sounds_typed(entry_rows(first + second), spelling)
    == sounds_typed(entry_rows(first), spelling) + sounds_typed(entry_rows(second), spelling)
}

proof fn sounds_are_as_typed(rows: [[u8]], lines: [Line], spelling: [u8]) {
  require lines.size == rows.size, every at, line in lines { is_read_as(rows[at], line) }
  claim lines_for(lines, spelling).map(line => line.sounds) == sounds_typed(rows, spelling)

  if rows.size > 0 {
    sounds_are_as_typed(rows[..rows.size - 1], lines[..rows.size - 1], spelling)
  }
}

spec fn is_sorted(lines: [Line]) -> Bool {
  every at in 1..lines.size { lines[at - 1].spelling <= lines[at].spelling }
}

spec fn lines_for(lines: [Line], spelling: [u8]) -> [Line] {
  lines.filter(line => line.spelling == spelling)
}

spec fn has_spelling(lines: [Line], at: Int, spelling: [u8]) -> Bool {
  0 <= at < lines.size and lines[at].spelling == spelling
}

spec fn is_stable_order(lines: [Line], order: [Int]) -> Bool {
  (every at in order { 0 <= at < lines.size })
    and every at in 1..order.size { is_before(lines, order[at - 1], order[at]) }
}

spec fn is_before(lines: [Line], a: Int, b: Int) -> Bool {
  0 <= a < lines.size
    and 0 <= b < lines.size
    and (lines[a].spelling < lines[b].spelling
      or (lines[a].spelling == lines[b].spelling and a < b))
}

proof fn order_is_kept(lines: [Line], order: [Int], sorted: [Line], spelling: [u8]) {
  require is_permutation(order, range_list(0, lines.size)), is_stable_order(lines, order)
  require sorted.size == order.size, every at in 0..order.size { sorted[at] == lines[order[at]] }
  claim lines_for(sorted, spelling) == lines_for(lines, spelling)

  spec all = range_list(0, lines.size)
  permutation_filter(order, all, at => has_spelling(lines, at, spelling))
  own_lines_rise(lines, order, spelling)
  permutation_sorted(own(lines, all, spelling), own(lines, order, spelling), (a, b) => a < b)
  own_lines_are_picked(lines, order, sorted, spelling)
  own_lines_are_picked(lines, all, lines, spelling)
}

spec fn own(lines: [Line], order: [Int], spelling: [u8]) -> [Int] {
  order.filter(at => has_spelling(lines, at, spelling))
}

proof fn own_lines_rise(lines: [Line], order: [Int], spelling: [u8]) {
  require is_stable_order(lines, order)

  spec found = own(lines, order, spelling)
  claim every at in 1..found.size { found[at - 1] < found[at] }
  claim if found.last() is some(latest) and order.last() is some(last) {
    has_spelling(lines, latest, spelling) and (latest == last or is_before(lines, latest, last))
  }

  if order.size > 0 { own_lines_rise(lines, order[..order.size - 1], spelling) }
}

proof fn own_lines_are_picked(lines: [Line], order: [Int], picked: [Line], spelling: [u8]) {
  require picked.size == order.size,
    every at in 0..order.size { lines.get(order[at]) == picked[at] }

  spec found = own(lines, order, spelling)
  claim lines_for(picked, spelling).size == found.size
  claim every at in 0..found.size { lines.get(found[at]) == lines_for(picked, spelling).get(at) }

  if order.size > 0 {
    own_lines_are_picked(lines, order[..order.size - 1], picked[..order.size - 1], spelling)
  }
}
