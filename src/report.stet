// Shows the answer for one word, as `lookup` and `explain` print it.
part proofs/report

import printf
import unicode
import ./alphabet { Letter }
import ./answer { Source }
import ./dictionary { Dictionary }
import ./model { Model }
import ./phonics { Verdict, Word }
import ./readings { Reading }
import ./snippet { Snippet }

pub type Style =
  | lookup       // a line for each pronunciation, with tabs between its fields
  | explanation  // a heading and a table for each, which show where it breaks the rules

// Adds all of a word's lines, or none if the dictionary turns out to be damaged. The spelling is
// the very bytes that were asked for, since decoding them could turn one word into another. `word`
// is scratch space.
pub fn add_word(
  style: Style,
  opened: Dictionary,
  spelling: [u8],
  edit word: Word,
  edit out: List<u8>,
) {
  claim if fails { out == old out }

  // A lookup isn't refused if the word's readings exist, as a pack's check shows that they do.
  claim every stored: Word {
    if style is :lookup
        and opened.is_in_order()
        and opened.lists(spelling, stored)
        and can_be_said(opened.model, stored) {
      succeeds
    }
  }

  // A listed word's lines are marked as listed, and have its stored pronunciations, in order.
  claim every stored: Word {
    if succeeds and style is :lookup and opened.is_in_order() and opened.lists(spelling, stored) {
      out == old out + lookup_text(opened.model, shown(spelling), "listed", stored, "")
    }
  }

  // Any other word has at least one line, and each is marked as a guess.
  claim if succeeds
      and style is :lookup
      and not (any stored: Word { opened.lists(spelling, stored) }) {
    word.variant_count > 0 and any source: Source {
      source.is_for_lookup()
        and out
          == old out + lookup_text(
            opened.model,
            shown(spelling),
            "GUESS",
            word,
            basis('\t', opened.model, word, source),
          )
    }
  }

  // An explanation is of this word, too.
  claim if succeeds and style is :explanation { add_explanation(spelling: spelling) returned _ }

  size = out.size
  {
    match style {
      :lookup => add_lookup(opened, spelling, edit word, edit out)
      :explanation => add_explanation(opened, spelling, edit word, edit out)
    }
  } catch damage {
    out.truncate(size)
    fail damage
  }
}

table mark(source: Source) -> Str {
  :listed => "listed"
  else    => "GUESS"
}

fn add_lookup(opened: Dictionary, spelling: [u8], edit word: Word, edit out: List<u8>) {
  claim (old out).is_prefix_of(out)
  claim every stored: Word {
    if opened.is_in_order()
        and opened.lists(spelling, stored)
        and can_be_said(opened.model, stored) {
      succeeds
    }
  }

  claim if succeeds {
    any source: Source {
      answer.is_answer(opened, spelling, source, word)
        and source.is_for_lookup()
        and out == old out + answer_lines(opened.model, spelling, source, word, word.variant_count)
    }
  }

  source = answer.look_up(opened, spelling, edit word)
  add_lines(opened.model, spelling, source, word, edit out)
}

// Adds a line for each pronunciation.
pub inline fn add_lines(
  known: Model,
  spelling: [u8],
  source: Source,
  word: Word,
  edit out: List<u8>,
) {
  for number in 0..word.variant_count {
    invariant out == old out + answer_lines(known, spelling, source, word, number)

    add_safely(spelling, edit out)
    out.push('\t')
    out.extend(mark(source))
    out.push('\t')
    known.readings.add_sounds(word.letters, word.variant(number), edit out)
    add_basis('\t', known, word, source, edit out)
    out.push('\n')
  }
}

const printable = ascii_set_where(byte => ' ' <= byte < 0x7f)

inline fn is_printable_ascii(text: [u8]) -> Bool { text.skip(0, printable) == text.size }

// A tab or a line break in a spelling could forge a mark, so it's replaced.
inline fn add_safely(text: [u8], edit out: List<u8>) {
  claim out == old out + shown(text)
  claim every byte in out[old out.size..] { byte >= ' ' }

  if is_printable_ascii(text) {
    out.extend(text)
  } else {
    out.extend(printf.replace_control_chars(text.utf8_lossy()))
  }
}

// Says where a guess came from, after a separator.
inline fn add_basis(separator: u8, known: Model, word: Word, source: Source, edit out: List<u8>) {
  claim out == old out + basis(separator, known, word, source)

  match source {
    :listed => {}
    :borrowed => {
      out.push(separator)
      out.extend("like ")
      known.alphabet.add_spelling(word.letters, edit out)
    }
    :rules(skipped) => {
      out.push(separator)
      add_rules_note(skipped, edit out)
    }
    :possessive(stem, skipped) => {
      out.push(separator)
      out.extend("like {stem}, then ")
      add_rules_note(skipped, edit out)
    }
    :digits => {
      out.push(separator)
      out.extend("digit by digit")
    }
  }
}

fn add_rules_note(skipped: Str, edit out: List<u8>) {
  claim out == old out + rules_note(skipped)

  out.extend("by the rules")
  if not skipped.is_empty() {
    out.extend(", skipping \"")
    add_safely(skipped, edit out)
    out.push('"')
  }
}

fn add_explanation(opened: Dictionary, spelling: [u8], edit word: Word, edit out: List<u8>) {
  claim (old out).is_prefix_of(out)

  // Each of the answer's pronunciations is explained once, in order.
  claim before explain(known, asked, source, explained, number, _) {
    identical(known, opened.model)
      and asked == spelling
      and answer.is_answer(opened, spelling, source, explained)
      and source.is_for_lookup()
      and number == explain.calls.size
  }

  claim if succeeds { explain.calls.size == word.variant_count }

  source = answer.look_up(opened, spelling, edit word)
  for number in 0..word.variant_count {
    explain(opened.model, spelling, source, word, number, edit out)
  }
}

inline fn explain(
  known: Model,
  spelling: [u8],
  source: Source,
  word: Word,
  number: Size,
  edit out: List<u8>,
) {
  claim (old out).is_prefix_of(out)

  // The heading counts the readings that aren't what the rules predict, and the table shows them.
  claim if succeeds {
    judged = known.rules.verdicts(word.letters, word.variant(number))
    start = old out + heading(
      known,
      spelling,
      source,
      word,
      number,
      judged.count(verdict => verdict.actual != verdict.predicted),
    )
    start.is_prefix_of(out) and is_table(known, judged, out[start.size..])
  }

  verdicts = known.rules.verdicts(word.letters, word.variant(number))
  exception_count = verdicts.count(verdict => verdict.is_exception())
  add_safely(spelling, edit out)
  out.extend(" (")
  out.extend(mark(source))
  add_basis(' ', known, word, source, edit out)
  out.extend(", ")
  out.extend_number(exception_count, 10)
  out.extend(if exception_count == 1 { " exception): " } else { " exceptions): " })
  known.readings.add_sounds(word.letters, word.variant(number), edit out)
  out.push('\n')
  prove out == old out + heading(known, spelling, source, word, number, exception_count)
  add_table(known, verdicts, edit out)
}

inline fn add_table(known: Model, verdicts: [Verdict], edit out: List<u8>) {
  claim (old out).is_prefix_of(out)
  claim if succeeds { is_table(known, verdicts, out[old out.size..]) }

  match ascii_name_width(known, verdicts) {
    some(width) => add_ascii_table(known, verdicts, width, edit out)
    none => add_indented(unicode.format_table(table_rows(known, verdicts), []), edit out)
  }
}

fn add_indented(text: Str, edit out: List<u8>) {
  claim out == old out + indented(text)

  for line in text.lines() { out.extend("  {line}\n") }
}

const silent_name = "(silent)"
const exception_note = "<- the rules say "

fn table_rows(known: Model, verdicts: [Verdict]) -> List<List<Text>> {
  claim if succeeds { are_rows(known, verdicts, result) }

  var rows = List<List<Text>>()
  for verdict in verdicts {
    var row: List<Text> = [
      known.alphabet.spelling_of([verdict.letter]),
      reading_name(known, verdict.letter, verdict.actual),
    ]

    if verdict.is_exception() {
      row.push("{exception_note}{reading_name(known, verdict.letter, verdict.predicted)}")
    }

    rows.push(row)
  }

  rows
}

fn reading_name(known: Model, letter: Letter, reading: Reading) -> Text {
  claim if succeeds { result == name_of(known, letter, reading) }

  sounds = known.readings.sounds(letter, reading).text
  if sounds.is_empty() { silent_name } else { sounds }
}

// Returns the width of the readings' column, or none unless each cell is short and plain ASCII.
fn ascii_name_width(known: Model, verdicts: [Verdict]) -> Size? {
  claim if succeeds and result is not none {
    every verdict in verdicts { known.alphabet.chars.get(verdict.letter) is some('!'..='~') }
  }

  var width = 0
  for verdict in verdicts {
    if known.alphabet.chars[verdict.letter] is not '!'..='~' { return none }
    width = max(width, (try short_name(known, verdict.letter, verdict.actual)).size)
    _ = try short_name(known, verdict.letter, verdict.predicted)
  }

  width
}

const short_silent_name = Snippet.of(silent_name)

inline fn short_name(known: Model, letter: Letter, reading: Reading) -> Snippet? {
  claim if succeeds and result is some(short) { short.has_text(name_of(known, letter, reading)) }

  sounds = try known.readings.sounds(letter, reading).snippet
  if sounds.size == 0 {
    short_silent_name
  } else if sounds.is_printable_ascii {
    sounds
  } else {
    none
  }
}

// Lays the rows out as `unicode.format_table` would.
fn add_ascii_table(known: Model, verdicts: [Verdict], width: Size, edit out: List<u8>) {
  proved require every verdict in verdicts {
    known.alphabet.chars.get(verdict.letter) is some('!'..='~')
  }

  claim (old out).is_prefix_of(out)
  claim if succeeds {
    out == old out + verdicts.flat_map(verdict => ascii_row(known, verdict, width))
  }

  for done, verdict in verdicts {
    invariant out == old out + verdicts[..done].flat_map(each => ascii_row(known, each, width))

    out.extend([' ', ' ', u8(Int(known.alphabet.chars[verdict.letter])), ' ', ' '])
    actual = short_name(known, verdict.letter, verdict.actual) else panic("it was measured")
    actual.add_to(edit out)
    if verdict.is_exception() {
      predicted = short_name(known, verdict.letter, verdict.predicted) else panic("it was measured")
      out.grow_by(width - actual.size + 2, ' ')
      out.extend(exception_note)
      predicted.add_to(edit out)
    }

    out.push('\n')
  }
}
