// What a report has to say, as the claims put it.
part of report

spec fn shown(text: Str) -> [u8] {
  if every byte in text.bytes { ' ' <= byte < 0x7f } { return text.bytes }
  printf.replace_control_chars(text).bytes
}

spec fn mark_for(source: Source) -> [u8] {
  if source is :listed { "listed".bytes } else { "GUESS".bytes }
}

spec fn basis(separator: u8, known: Model, word: Word, source: Source) -> [u8] {
  match source {
    :listed => []
    :similar_word => [separator] + "like ".bytes + known.alphabet.spelled(word.letters)
    :rules(skipped) => [separator]
      + "by the rules".bytes
      + if skipped.is_empty() { [] } else { ", skipping \"".bytes + shown(skipped) + ['"'] }
  }
}

// A line for each of a word's pronunciations, in order.
spec fn lookup_text(known: Model, spelling: [u8], label: [u8], word: Word, note: [u8]) -> [u8] {
  first_lines(known, spelling, label, word, note, word.variant_count)
}

spec fn first_lines(
  known: Model,
  spelling: [u8],
  label: [u8],
  word: Word,
  note: [u8],
  count: Int,
) -> [u8] {
  range_list(0, count).flat_map(number => {
    spelling
      + ['\t']
      + label
      + ['\t']
      + known.readings.spoken(word.letters, word.readings_of(number))
      + note
      + ['\n']
  })
}
