// The plain way to answer a word, which builds each line as a Text and knows nothing of ASCII.
import printf
import unicode
import ./alphabet { Alphabet, Letter }
import ./dictionary { Dictionary }
import ./helpers { Asking }
import ./model { Model }
import ./phonics { Verdict, Word }
import ./plain_scanned { Piece }
import ./readings { Reading }

type Source = listed | borrowed | rules(skipped: Text)

table mark(source: Source) -> Str {
  :listed                => "listed"
  :borrowed or :rules(_) => "GUESS"
}

pub fn lines_in(asking: Asking, opened: Dictionary, text: Str) -> List<Text> {
  match asking {
    :lookup => lookup_lines(opened, text)
    :explain => explanation_lines(opened, text)
    :read => {
      var held = List<Piece>()
      prose_lines(opened, text, edit held)
    }
  }
}

// Returns a line for each pronunciation, with tabs between its fields.
pub fn lookup_lines(opened: Dictionary, spelling: Str) -> List<Text> {
  found = look_up(opened, spelling)
  start = line_start(spelling, mark(found.source))
  end = if basis(opened.model, found) is some(note) { "\t{note}" } else { "" }
  opened.model.entry_of(found.word).pronunciations.map(sounds => "{start}{sounds}{end}")
}

// A tab or a line break in the spelling could forge a mark, so it's replaced.
fn line_start(spelling: Str, label: Str) -> Text {
  "{printf.replace_control_chars(spelling)}\t{label}\t"
}

// Says where a guess came from.
fn basis(known: Model, found: Answer) -> Text? {
  match found.source {
    :listed => none
    :borrowed => "like {known.alphabet.spelling_of(found.word.letters)}"
    :rules("") => "by the rules"
    :rules(skipped) => "by the rules, skipping \"{printf.replace_control_chars(skipped)}\""
  }
}

// Returns a heading and a table for each pronunciation, which show where it breaks the rules.
pub fn explanation_lines(opened: Dictionary, spelling: Str) -> List<Text> {
  known = opened.model
  found = look_up(opened, spelling)
  var source = "{mark(found.source)}"
  if basis(known, found) is some(note) { source.add(" {note}") }

  var lines = List<Text>()
  for number in 0..found.word.variant_count {
    variant = found.word.variant(number)
    sounds = known.readings.pronounce(found.word.letters, variant)
    verdicts = known.rules.verdicts(found.word.letters, variant)
    exceptions =
      verdicts.count(verdict => verdict.is_exception()).with_noun("exception", "exceptions")
    lines.push("{printf.replace_control_chars(spelling)} ({source}, {exceptions}): {sounds}")
    for row in letter_table(known, verdicts).lines() { lines.push("  {row}") }
  }

  lines
}

fn letter_table(known: Model, verdicts: [Verdict]) -> Text {
  var rows = List<List<Text>>()
  for verdict in verdicts {
    var row: List<Text> = [
      known.alphabet.spelling_of([verdict.letter]),
      reading_name(known, verdict.letter, verdict.actual),
    ]

    if verdict.is_exception() {
      row.push("<- the rules say {reading_name(known, verdict.letter, verdict.predicted)}")
    }

    rows.push(row)
  }

  unicode.format_table(rows, [])
}

fn reading_name(known: Model, letter: Letter, reading: Reading) -> Text {
  sounds = known.readings.sounds(letter, reading).text
  if sounds.is_empty() { "(silent)" } else { sounds }
}

// Returns what's said for a scanned line, working only from what `lookup` and `explain` print.
pub fn prose_lines(opened: Dictionary, line: Str, edit held: List<Piece>) -> List<Text> {
  var pieces = plain_scanned.pieces_of(line)
  if pieces.size == 2 and is_broken(pieces) {
    held = plain_scanned.pieces_of(plain_scanned.text_of(held) + plain_scanned.text_of(pieces))
    return [""]
  }

  takes_parts = pieces is [back, ..] and has_no_digits(back)
  parts = replace(edit held, if is_broken(pieces) { pieces.split_off(pieces.size - 2) } else { [] })
  if not takes_parts {
    return mended_lines(opened, parts, parts.size / 2) + stretch_lines(opened, pieces) + [""]
  }

  pieces[0].follows_blank = false
  mended_lines(opened, parts + pieces, parts.size / 2 + 1) + [""]
}

// Returns what's said once the text has ended.
pub fn last_lines(opened: Dictionary, held: [Piece]) -> List<Text> {
  if held.is_empty() { [] } else { mended_lines(opened, held, held.size / 2) + [""] }
}

// The pieces start with a broken word's parts, and their hyphens.
fn mended_lines(opened: Dictionary, pieces: [Piece], part_count: Int) -> List<Text> {
  var kept = with_words_joined(opened, pieces, part_count)
  by_piece = lines_by_piece(opened, kept)
  last_word = kept.size - (pieces.size - 2 * (part_count - 1))
  for at in reverse 0..last_word {
    if at % 2 == 1 and is_by_rules(by_piece[at - 1]) and is_by_rules(by_piece[at + 1]) {
      _ = kept.remove(at)
    }
  }

  stretch_lines(opened, plain_scanned.pieces_of(plain_scanned.text_of(kept)))
}

fn with_words_joined(opened: Dictionary, pieces: [Piece], part_count: Int) -> List<Piece> {
  // What the line would be from each part on.
  var lines = List.filled(part_count, List<Piece>())
  for first in reverse 0..part_count {
    for last in reverse first..part_count {
      text = pieces[2 * first..2 * last + 1].filter(piece => piece.is_word).map(piece => piece.text)
      rest = if lines.get(last + 1) is some(line) {
        [pieces[2 * last + 1]] + line
      } else {
        copy pieces[2 * last + 1..]
      }

      lines[first] = [Piece { text: text.join(""), is_word: true, follows_blank: false }] + rest
      if last == first or not is_by_rules(first_stretch(opened, lines[first]).1) { break }
    }
  }

  lines.first() else []
}

fn is_by_rules(lines: [Text]) -> Bool { lines.any(line => line.contains("\tby the rules")) }

fn is_broken(pieces: [Piece]) -> Bool {
  pieces is [.., word, sign]
    and has_no_digits(word)
    and sign.text is "-" | "\u{2010}" | "\u{ad}"
    and not sign.follows_blank
}

fn has_no_digits(piece: Piece) -> Bool {
  piece.is_word and piece.text.chars.all(char => unicode.category(char).label != "Nd")
}

fn stretch_lines(opened: Dictionary, pieces: [Piece]) -> List<Text> {
  lines_by_piece(opened, pieces).flatten()
}

// A stretch's lines go with its first piece.
fn lines_by_piece(opened: Dictionary, pieces: [Piece]) -> List<List<Text>> {
  var by_piece = List<List<Text>>()
  while by_piece.size < pieces.size {
    (size, lines) = first_stretch(opened, pieces[by_piece.size..])
    by_piece.push(lines)
    by_piece.grow_by(size - 1, [])
  }

  by_piece
}

// Returns its number of pieces, and its lines.
fn first_stretch(opened: Dictionary, pieces: [Piece]) -> (Size, List<Text>) {
  stretches = List.filled_by(min(pieces.size, 8), last => plain_scanned.text_of(pieces[..last + 1]))
  match stretches.find_last_where(text => is_known(opened, text)) {
    some(last) => (last + 1, lookup_lines(opened, stretches[last]))
    none => (1, if pieces[0].is_word { unknown_word_lines(opened, pieces[0].text) } else { [] })
  }
}

fn lookup_fields(opened: Dictionary, text: Str) -> List<List<Text>> {
  lookup_lines(opened, text).map(line => line.split('\t').map(field => copy field))
}

fn is_known(opened: Dictionary, text: Str) -> Bool {
  lookup_fields(opened, text).all(fields => fields[1] == "listed" or fields[3].starts_with("like "))
}

fn unknown_word_lines(opened: Dictionary, word: Str) -> List<Text> {
  for ending in ["'s", "'S", "’s", "’S"] {
    if word.strip_suffix(ending) is some(stem) and is_known(opened, stem) {
      return possessive_lines(opened, stem, ending)
    }
  }

  chars = word.char_list()
  if chars.all(char => unicode.category(char).label == "Nd")
      and chars.all(char => lookup_fields(opened, "{char}")[0][1] == "listed") {
    sounds = chars.map(char => copy lookup_fields(opened, "{char}")[0][2])
    return ["{word}\tGUESS\t{sounds.join(" ")}\tdigit by digit"]
  }

  lookup_lines(opened, word)
}

fn possessive_lines(opened: Dictionary, stem: Str, ending: Str) -> List<Text> {
  word = stem + ending
  rows = explanation_lines(opened, word)
  ending_sounds = rows.last_items(explanation_lines(opened, ending).size - 1)
    .flat_map(row => row.words().list()[1..].map(sound => " {sound}"))
    .filter(sound => sound != " (silent)")
    .join("")
  note = lookup_fields(opened, word)[0][3]
  lookup_fields(opened, stem).map(fields => {
    like = if fields[1] == "listed" { "like {stem}" } else { fields[3] }
    "{word}\tGUESS\t{fields[2]}{ending_sounds}\t{like}, then {note}"
  })
}

data Answer { word: Word, source: Source }

fn look_up(opened: Dictionary, spelling: Str) -> Answer {
  if opened.find(spelling) is some(word) { return Answer { word, source: :listed } }

  for case in 0..4 {
    for form in each_form(spelling) {
      typed = in_each_case(form)[case]
      if typed != spelling and opened.find(typed) is some(word) {
        return Answer { word, source: :borrowed }
      }
    }
  }

  if opened.first_with_key_of(spelling) is some(first) and opened.find(first) is some(word) {
    return Answer { word, source: :borrowed }
  }

  guess_by_rules(opened, spelling)
}

fn each_form(text: Str) -> List<Text> {
  (straight, curly) = (text.replace("’", "'"), text.replace("'", "’"))
  [unicode.nfc(straight), unicode.nfc(curly), unicode.nfd(straight), unicode.nfd(curly), text]
}

fn in_each_case(spelling: Str) -> List<Text> {
  lower = unicode.lower(spelling)
  initial = unicode.first_graphemes(lower, 1)
  [spelling, lower, unicode.upper(initial) + lower.trim_prefix(initial), unicode.upper(spelling)]
}

fn guess_by_rules(opened: Dictionary, spelling: Str) -> Answer {
  var letters = List<Letter>(), skipped = ""
  known = opened.model.alphabet
  for grapheme in unicode.graphemes(spelling) {
    forms = each_form(grapheme).filter(form => {
      form.char_list().all(char => commonest_case(known, char) is not none)
    }) + [unicode.nfc(grapheme)]

    for char in forms[0].chars {
      match nearest_letter(known, char) {
        some(letter) => letters.push(letter)
        none => skipped.push_char(char)
      }
    }
  }

  predicted = opened.model.rules.predict(letters)
  Answer { word: Word { letters, readings: predicted, variant_count: 1 }, source: :rules(skipped) }
}

// A character that the dictionary has never seen may be known without its accent.
fn nearest_letter(known: Alphabet, char: Char) -> Letter? {
  if char is '가'..='힣' { return commonest_case(known, char) }
  commonest_case(known, char)
    else commonest_case(known, try unicode.nfd("{char}").char_list().first())
}

// The commonest case of a letter has the lowest number, and the best rules.
fn commonest_case(known: Alphabet, char: Char) -> Letter? {
  cases = [char, unicode.lower_char(char), unicode.upper_char(char)]
  cases.filter_map(each => known.letter_of(each)).min()
}
