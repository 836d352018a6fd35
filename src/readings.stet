// The ways that each letter is read. A reading is a run of sounds, such as "K S" for x, or "" for a
// silent letter. They're stored as a list of sound symbols, and then as indexes into that.
import cursor/bits
import ./alphabet { Letter }
import ./coder { Width }
import ./damage { Damaged }
import ./fields
import ./word_list { Pronunciation }

// An index into one letter's readings.
pub type Reading = u32

pub type Readings { by_letter: List<List<Text>> }

// Numbers each letter's readings as they turn up.
pub type Collector { by_letter: List<Map<Text, Reading>> }

pub fn Collector.new(letter_count: Size) -> Collector {
  Collector { by_letter: List.filled(letter_count, Map<Text, Reading>()) }
}

pub fn Collector.add(edit self, letter: Letter, sounds: Str) -> Reading {
  next = u32(@by_letter[letter].size)
  @by_letter[letter].get_or_insert(sounds, next)
}

pub fn Collector.finish(self) -> Readings {
  Readings { by_letter: @by_letter.map(known => known.keys()) }
}

pub fn Readings.sounds(self, letter: Letter, reading: Reading) -> Str {
  @by_letter.get(letter)?.get(reading) else fail Damaged.malformed
}

// Adds the sounds of each letter's reading to `out`, with spaces between them.
pub fn Readings.add_sounds(self, letters: [Letter], chosen: [Reading], edit out: List<u8>) {
  require chosen.size == letters.size

  start = out.size
  for at, letter in letters {
    sounds = @sounds(letter, chosen[at])
    if not sounds.is_empty() and out.size > start { out.push(' ') }
    out.extend(sounds)
  }
}

// Joins the sounds of each letter's reading.
pub fn Readings.pronounce(self, letters: [Letter], chosen: [Reading]) -> Pronunciation {
  var joined = List<u8>()
  @add_sounds(letters, chosen, edit joined)
  joined.into_text_lossy()
}

pub fn put(edit writer: bits.Writer, readings: Readings) {
  var symbols = Map<Text, Int>()
  indexed = readings.by_letter.map(known => known.map(sounds => {
    sounds.words().map(symbol => symbols.get_or_insert(symbol, symbols.size))
  }))

  fields.put_list(edit writer, symbols.keys(), fields.put_text)
  width = index_width(symbols.size)
  for known in indexed {
    fields.put_number(edit writer, u32(known.size))
    for run in known {
      fields.put_list(edit writer, run, (edit out, index) => out.put(index, width))
    }
  }
}

pub fn get(edit reader: bits.Reader, letter_count: Size) -> Readings {
  symbols = fields.get_list(edit reader, fields.get_text)
  var by_letter = List<List<Text>>()
  for _ in 0..letter_count {
    by_letter.push(fields.get_list(edit reader, (edit input) => get_run(edit input, symbols)))
  }

  Readings { by_letter }
}

fn get_run(edit reader: bits.Reader, symbols: [Text]) -> Text {
  run = fields.get_list(edit reader, (edit input) => {
    copy symbols.get(fields.get_bits(edit input, index_width(symbols.size)))
      else fail Damaged.malformed
  })

  run.join(" ")
}

// It's never 0, since each item of a list has to take some room.
fn index_width(symbol_count: Size) -> Width { max(fields.width_for(symbol_count), 1) }
