// Shows answers to the reader.
import printf
import ./answer { Answer, Source }
import ./dictionary { Dictionary }
import ./model { Model }

table mark(source: Source) -> Str {
  :listed                    => "listed"
  :similar_word or :rules(_) => "GUESS"
}

// Returns a line for each pronunciation, with tabs between its fields.
pub fn lookup_lines(opened: Dictionary, spelling: Str) -> List<Text> {
  // Every line is marked, and it's marked as a guess exactly when the word isn't found.
  claim if succeeds {
    every line in result {
      if opened.find(spelling) is none {
        line.starts_with(line_start(spelling, "GUESS"))
      } else {
        line.starts_with(line_start(spelling, "listed"))
      }
    }
  }

  found = answer.look_up(opened, spelling)
  start = line_start(spelling, mark(found.source))
  end = if basis(opened.model, found) is some(note) { "\t{note}" } else { "" }
  opened.model.entry_of(found.word).pronunciations.map(sounds => "{start}{sounds}{end}")
}

// A tab or a line break in the spelling could forge a mark, so it's replaced.
fn line_start(spelling: Str, label: Str) -> Text {
  "{printf.replace_control_chars(spelling)}\t{label}\t"
}

// Says where a guess came from.
fn basis(known: Model, found: Answer) -> Text? {
  match found.source {
    :listed => none
    :similar_word => "like {known.alphabet.spelling_of(found.word.letters)}"
    :rules("") => "by the rules"
    :rules(skipped) => "by the rules, skipping \"{printf.replace_control_chars(skipped)}\""
  }
}
