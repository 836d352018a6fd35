// The plain way to read a word list, which copies each entry out of the text.
import unicode
import ./word_list { BadLine, Entry, Problem, Pronunciation }

const byte_order_mark = "\u{feff}"

// Returns one entry for each spelling, sorted by spelling.
pub fn parse(input: [u8]) -> List<Entry> {
  var lines = List<(Str, Pronunciation)>(), number = 0
  for marked in input.split('\n') {
    number += 1
    line = marked.strip_prefix(byte_order_mark) else marked
    parsed = parse_line(line) catch problem { fail BadLine { number, problem } }
    if parsed is some(pair) { lines.push(pair) }
  }

  // The sort is stable, so each word's pronunciations stay in their order.
  lines.sort_by(line => line.0)

  var entries = List<Entry>()
  for (spelling, sounds) in take lines {
    if edit entries.last() is some(entry) and entry.spelling == spelling {
      entry.pronunciations.push(sounds)
    } else {
      entries.push(Entry { spelling, pronunciations: [sounds] })
    }
  }

  entries
}

// Returns none for a blank line or a comment.
fn parse_line(bytes: [u8]) -> (Str, Pronunciation)? {
  if bytes.trim().is_empty() or bytes.trim().starts_with(";;;") { return none }
  line = (bytes.utf8() else fail Problem.not_utf8).trim_suffix("\r")
  if line.char_list().any(char => unicode.category(char) is :control and char != '\t') {
    fail Problem.control_character
  }

  (spelling, sounds) = split_line(line)
  if spelling.is_empty() { fail Problem.no_spelling }
  if sounds.is_empty() { fail Problem.no_sounds }
  if line.cut('\t') is (before, some(after)) {
    columns = after.split('\t').filter(column => not column.trim().is_empty())
    if columns.size > 1 { fail Problem.tab_between_sounds }
    if before.words().count() > 1 and sounds[0] == "#" { fail Problem.tab_before_comment }
  }

  (without_variant_number(spelling), sounds.join(" "))
}

fn split_line(line: Str) -> (Str, List<Str>) {
  if line.cut('\t') is (spelling, some(rest)) { return (spelling.trim(), rest.words().list()) }

  (spelling, rest) = line.trim().cut(' ')
  var sounds = (rest else "").words().list()
  if sounds.find("#") is some(comment) { sounds.truncate(comment) }
  (spelling, sounds)
}

// Turns "read(2)" into "read".
fn without_variant_number(spelling: Str) -> Str {
  (word, some(rest)) = spelling.cut_last('(') else return spelling
  digits = rest.strip_suffix(")") else return spelling
  is_number = not digits.is_empty() and digits.bytes.all(byte => byte.is_digit())
  if is_number and not word.is_empty() { word.trim_end() } else { spelling }
}
