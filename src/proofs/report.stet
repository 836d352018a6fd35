// What a report has to say, as the claims put it.
part of report

spec fn shown(text: [u8]) -> [u8] {
  if every byte in text { ' ' <= byte < 0x7f } { return text }
  decoded = text.utf8_lossy()
  if decoded.size <= Size.max_items() { printf.replace_control_chars(decoded).bytes } else { [] }
}

spec fn mark_for(source: Source) -> [u8] {
  if source is :listed { "listed".bytes } else { "GUESS".bytes }
}

spec fn basis(separator: u8, known: Model, word: Word, source: Source) -> [u8] {
  match source {
    :listed => []
    :borrowed => [separator] + "like ".bytes + known.alphabet.spelled(word.letters)
    :rules(skipped) => [separator] + rules_note(skipped)
    :possessive(stem, skipped) =>
      [separator] + "like ".bytes + stem.bytes + ", then ".bytes + rules_note(skipped)
    :digits => [separator] + "digit by digit".bytes
  }
}

spec fn rules_note(skipped: Str) -> [u8] {
  "by the rules".bytes
    + if skipped.is_empty() { [] } else { ", skipping \"".bytes + shown(skipped) + ['"'] }
}

spec fn can_be_said(known: Model, word: Word) -> Bool {
  every number in 0..word.variant_count {
    known.readings.has_all(word.letters, word.readings_of(number))
  }
}

// A line for each of a word's pronunciations, in order.
spec fn lookup_text(known: Model, spelling: [u8], label: [u8], word: Word, note: [u8]) -> [u8] {
  first_lines(known, spelling, label, word, note, word.variant_count)
}

pub spec fn answer_lines(
  known: Model,
  spelling: [u8],
  source: Source,
  word: Word,
  count: Int,
) -> [u8] {
  first_lines(
    known,
    shown(spelling),
    mark_for(source),
    word,
    basis('\t', known, word, source),
    count,
  )
}

spec fn first_lines(
  known: Model,
  spelling: [u8],
  label: [u8],
  word: Word,
  note: [u8],
  count: Int,
) -> [u8] {
  range_list(0, count).flat_map(number => {
    spelling
      + ['\t']
      + label
      + ['\t']
      + known.readings.spoken(word.letters, word.readings_of(number))
      + note
      + ['\n']
  })
}

spec fn heading(
  known: Model,
  spelling: [u8],
  source: Source,
  word: Word,
  number: Int,
  exception_count: Int,
) -> [u8] {
  shown(spelling)
    + " (".bytes
    + mark_for(source)
    + basis(' ', known, word, source)
    + ", ".bytes
    + signed_decimal(exception_count)
    + (if exception_count == 1 { " exception): ".bytes } else { " exceptions): ".bytes })
    + known.readings.spoken(word.letters, word.readings_of(number))
    + ['\n']
}

// In either layout, a row has a note exactly when its reading isn't the one that's predicted.
spec fn is_table(known: Model, verdicts: [Verdict], text: [u8]) -> Bool {
  (any width: Size {
    text == verdicts.flat_map(verdict => ascii_row(known, verdict, width))
  })
    or any rows: List<List<Text>> {
      are_rows(known, verdicts, rows) and text == indented(unicode.format_table(rows, []))
    }
}

spec fn ascii_row(known: Model, verdict: Verdict, width: Int) -> [u8] {
  name = name_of(known, verdict.letter, verdict.actual)
  start = "  ".bytes + known.alphabet.spelled([verdict.letter]) + "  ".bytes + name
  if verdict.actual == verdict.predicted { return start + ['\n'] }
  start + repeated_byte(' ', max(width - name.size + 2, 0)) + note_on(known, verdict) + ['\n']
}

spec fn are_rows(known: Model, verdicts: [Verdict], rows: [List<Text>]) -> Bool {
  rows.size == verdicts.size and every at, verdict in verdicts {
    row = rows[at]
    row.size == (if verdict.actual == verdict.predicted { 2 } else { 3 })
      and row[0] == known.alphabet.spelled([verdict.letter])
      and row[1] == name_of(known, verdict.letter, verdict.actual)
      and (row.size == 2 or row[2] == note_on(known, verdict))
  }
}

spec fn note_on(known: Model, verdict: Verdict) -> [u8] {
  "<- the rules say ".bytes + name_of(known, verdict.letter, verdict.predicted)
}

spec fn name_of(known: Model, letter: Letter, reading: Reading) -> [u8] {
  text = known.readings.text_of(letter, reading)
  if text.size == 0 { "(silent)".bytes } else { text }
}

spec fn indented(text: Str) -> [u8] {
  text.lines().flat_map(line => "  ".bytes + line.bytes + ['\n'])
}
