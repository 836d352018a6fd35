// Shows answers to the reader.
import printf
import unicode
import ./alphabet { Letter }
import ./answer { Answer, Source }
import ./dictionary { Dictionary }
import ./model { Model }
import ./phonics { Verdict }
import ./readings { Reading }

table mark(source: Source) -> Str {
  :listed                    => "listed"
  :similar_word or :rules(_) => "GUESS"
}

// Returns a line for each pronunciation, with tabs between its fields.
pub fn lookup_lines(opened: Dictionary, spelling: Str) -> List<Text> {
  // Every line is marked, and it's marked as a guess exactly when the word isn't found.
  claim if succeeds {
    every line in result {
      if opened.find(spelling) is none {
        line.starts_with(line_start(spelling, "GUESS"))
      } else {
        line.starts_with(line_start(spelling, "listed"))
      }
    }
  }

  // A listed word's lines have its stored pronunciations, in order, and nothing else.
  claim if succeeds and opened.find(spelling) is some(word) {
    stored = opened.model.entry_of(word).pronunciations
    result.size == stored.size
      and every at in 0..stored.size { result[at] == line_start(spelling, "listed") + stored[at] }
  }

  found = answer.look_up(opened, spelling)
  start = line_start(spelling, mark(found.source))
  end = if basis(opened.model, found) is some(note) { "\t{note}" } else { "" }
  opened.model.entry_of(found.word).pronunciations.map(sounds => "{start}{sounds}{end}")
}

// A tab or a line break in the spelling could forge a mark, so it's replaced.
fn line_start(spelling: Str, label: Str) -> Text {
  "{printf.replace_control_chars(spelling)}\t{label}\t"
}

// Says where a guess came from.
fn basis(known: Model, found: Answer) -> Text? {
  match found.source {
    :listed => none
    :similar_word => "like {known.alphabet.spelling_of(found.word.letters)}"
    :rules("") => "by the rules"
    :rules(skipped) => "by the rules, skipping \"{printf.replace_control_chars(skipped)}\""
  }
}

// Returns a heading and a table for each pronunciation, which show where it breaks the rules.
pub fn explanation_lines(opened: Dictionary, spelling: Str) -> List<Text> {
  known = opened.model
  found = answer.look_up(opened, spelling)
  var source = "{mark(found.source)}"
  if basis(known, found) is some(note) { source.add(" {note}") }

  var lines = List<Text>()
  for number in 0..found.word.variant_count {
    variant = found.word.variant(number)
    sounds = known.readings.pronounce(found.word.letters, variant)
    verdicts = known.rules.verdicts(found.word.letters, variant)
    exceptions =
      verdicts.count(verdict => verdict.is_exception()).with_noun("exception", "exceptions")
    lines.push("{printf.replace_control_chars(spelling)} ({source}, {exceptions}): {sounds}")
    for row in letter_table(known, verdicts).lines() { lines.push("  {row}") }
  }

  lines
}

fn letter_table(known: Model, verdicts: [Verdict]) -> Text {
  var rows = List<List<Text>>()
  for verdict in verdicts {
    var row: List<Text> = [
      known.alphabet.spelling_of([verdict.letter]),
      reading_name(known, verdict.letter, verdict.actual),
    ]

    if verdict.is_exception() {
      row.push("<- the rules say {reading_name(known, verdict.letter, verdict.predicted)}")
    }

    rows.push(row)
  }

  unicode.format_table(rows, [])
}

fn reading_name(known: Model, letter: Letter, reading: Reading) -> Text {
  sounds = known.readings.sounds(letter, reading)
  if sounds.is_empty() { "(silent)" } else { sounds }
}
