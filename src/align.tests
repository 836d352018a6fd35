import ./helpers
import ./plain_align { Transcript }
import ./share { max_searched_letters }
import ./word_list { Entry }

fn transcripts_of(entries: [Entry]) -> List<Transcript> {
  entries.map(entry => Transcript { spelling: entry.spelling, sounds: entry.pronunciations[0] })
}

// Returns the sounds of each letter of each transcript.
fn aligned(transcripts: [Transcript], tuning: Tuning = Tuning {}) -> List<List<Text>> {
  lines = transcripts.map(each => Line { spelling: each.spelling, sounds: each.sounds })
  spellings = helpers.alphabet_of(transcripts.map(each => each.spelling)).spell_all(lines)
  (texts, chosen) = align(lines, spellings, tuning)
  List.filled_by(
    lines.size,
    at => chosen[spellings.starts[at]..spellings.starts[at + 1]].map(run => texts[run]),
  )
}

// Shows how this line is aligned, when it's among the English sample.
fn aligned_in_english(line: Str) -> Text {
  entries = helpers.parsed(helpers.english) + helpers.parsed(line)
  transcripts = transcripts_of(entries)
  aligned(transcripts)[entries.size - 1].join("|")
}

test "English letters find their own sounds" {
  expect aligned_in_english("box B AA K S") == "B|AA|K S"
  expect aligned_in_english("knight N AY T") == "|N|AY|||T"
  expect aligned_in_english("cake K EY K") == "K|EY|K|"
  expect aligned_in_english("smells S M EH L Z") == "S|M|EH|L||Z"
}

test "more sounds than the letters can take are spread evenly" {
  expect aligned_in_english("w D AH B AH L Y UW") == "D AH B AH L Y UW"
  expect aligned_in_english("mr M IH S T ER") == "M IH|S T ER"
}

test "long words are aligned, up to the search's limit and past it" {
  size = each(max_searched_letters, max_searched_letters + 1, 1000)
  sounds = List.filled_by(2 * size, at => "S{at}").join(" ")
  expect aligned_in_english("{"e".repeat(size)} {sounds}").replace("|", " ") == sounds
}

test "each letter gets a run, and the runs make up the pronunciation" (lines: List<helpers.Line>) {
  entries = helpers.entries_of(lines)
  transcripts = transcripts_of(entries)
  for at, runs in aligned(transcripts) {
    expect runs.size == transcripts[at].spelling.char_count()
    expect runs.filter(run => run != "").join(" ") == transcripts[at].sounds
  }
}

fn expect_plain_alignment(entries: [Entry]) {
  transcripts = transcripts_of(entries)
  expected = plain_align.align(transcripts).map(own => own.join("|"))
  for tuning in [
    Tuning {},
    Tuning { lines_per_share: 3, dense_cues: true },
    Tuning { lines_per_share: 3, dense_cues: false },
  ] {
    expect aligned(transcripts, tuning).map(own => own.join("|")) == expected
  }
}

test "English is aligned as the plain version aligns it" {
  expect_plain_alignment(helpers.parsed(concat([helpers.english, "box B a-long-vowel K S\n"])))
}

test "any list is aligned as the plain version aligns it" (lines: List<helpers.Line>) {
  expect_plain_alignment(helpers.entries_of(lines))
}
