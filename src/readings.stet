// The ways that each letter is read. A reading is a run of sounds, such as "K S" for x, or "" for a
// silent letter. They're stored as a list of sound symbols, and then as indexes into that.
import parallel
import cursor/bits
import ./alphabet { Letter }
import ./coder { Width }
import ./damage { Damaged }
import ./fields
import ./numbering { Numbering }
import ./snippet { Snippet }
import ./word_list { Pronunciation }

// An index into one letter's readings.
pub type Reading = u32

// A reading's text, which usually fits in a snippet too.
pub type Sounds { pub readonly text: Text, pub readonly snippet: Snippet? }
  claim if @snippet is some(short) { short.has_text(@text) }

fn Sounds.new(take text: Text) -> Sounds { Sounds { snippet: Snippet.of(text), text } }

pub type Readings { by_letter: List<List<Sounds>> }

// Numbers each letter's readings as they turn up. `chosen` has the run that each of `letters`
// makes, as an index into `texts`, and is changed to have its reading.
pub fn collect(
  alphabet_size: Size,
  letters: [Letter],
  texts: [Text],
  edit chosen: [u32],
) -> Readings {
  bounds =
    List.filled_by(chosen.size.ceil_div(part_size) + 1, at => min(at * part_size, chosen.size))
  found = parallel.map_parts(edit chosen, bounds, (part, edit own) => {
    var seen = Numbering()
    for at, letter in letters.chunk_up_to(part, part_size) {
      own[at] = seen.number((u64(letter) << 32) | u64(own[at]))
    }

    copy seen.keys
  })

  var known = List.filled(alphabet_size, Map<Text, Reading>())
  renumberings = found.map(keys => keys.map(key => {
    edit own = known[Int(key >> 32)]
    next = u32(own.size)
    own.get_or_insert(texts[u32.wrap(key)], next)
  }))

  parallel.parts(edit chosen, bounds, (part, edit own) => {
    numbers = renumberings[part]
    for edit reading in own { reading = numbers[reading] }
  })

  Readings { by_letter: known.map(own => own.map((text, _) => Sounds(text))) }
}

const part_size = 1 << 16

pub inline fn Readings.sounds(self, letter: Letter, reading: Reading) -> read Sounds {
  @by_letter.get(letter)?.get(reading) else fail Damaged.malformed
}

// Whether each letter has the reading that's chosen for it, as it does unless the file is forged.
pub spec fn Readings.has_all(self, letters: [Letter], chosen: [Reading]) -> Bool {
  every at in 0..letters.size {
    at < chosen.size and @by_letter.get(letters[at])?.get(chosen[at]) is not none
  }
}

pub spec fn Readings.text_of(self, letter: Letter, reading: Reading) -> [u8] {
  if @by_letter.get(letter)?.get(reading) is some(sounds) { sounds.text.bytes } else { [] }
}

// The sounds of the letters that aren't silent, with a space between each two.
pub spec fn Readings.spoken(self, letters: [Letter], chosen: [Reading]) -> [u8] {
  spaced = @spaced(letters, chosen, letters.size)
  spaced[..max(spaced.size - 1, 0)]
}

spec fn Readings.spaced(self, letters: [Letter], chosen: [Reading], count: Int) -> [u8] {
  if count <= 0 or count > letters.size or count > chosen.size { return [] }
  text = @text_of(letters[count - 1], chosen[count - 1])
  @spaced(letters, chosen, count - 1) + if text.size == 0 { [] } else { text + [' '] }
}

// Adds the sounds of each letter's reading to `out`, with spaces between them.
pub fn Readings.add_sounds(self, letters: [Letter], chosen: [Reading], edit out: List<u8>) {
  require chosen.size == letters.size
  claim (old out).is_prefix_of(out)
  claim succeeds == @has_all(letters, chosen)
  claim if succeeds { out == old out + @spoken(letters, chosen) }

  start = out.size
  for at, letter in letters {
    invariant @has_all(letters[..at], chosen) and out == old out + @spaced(letters, chosen, at)

    sounds = @sounds(letter, chosen[at])
    if sounds.snippet is some(short) { short.add_to(edit out) } else { out.extend(sounds.text) }

    // A branch for a silent letter would often be mispredicted.
    out.push(' ')
    out.truncate(out.size - Int(sounds.text.is_empty()))
  }

  out.truncate(max(out.size - 1, start))
}

// Joins the sounds of each letter's reading.
pub fn Readings.pronounce(self, letters: [Letter], chosen: [Reading]) -> Pronunciation {
  var joined = List<u8>()
  @add_sounds(letters, chosen, edit joined)
  joined.utf8_lossy()
}

pub fn put(edit writer: bits.Writer, readings: Readings) {
  var symbols = Map<Text, Int>()
  indexed = readings.by_letter.map(known => known.map(sounds => {
    sounds.text.words().map(symbol => symbols.get_or_insert(symbol, symbols.size))
  }))

  fields.put_list(edit writer, symbols.keys(), fields.put_text)
  width = index_width(symbols.size)
  for known in indexed {
    fields.put_number(edit writer, u32(known.size))
    for run in known {
      fields.put_list(edit writer, run, (edit out, index) => out.put(index, width))
    }
  }
}

pub fn get(edit reader: bits.Reader, letter_count: Size) -> Readings {
  symbols = fields.get_list(edit reader, fields.get_text)
  var by_letter = List<List<Sounds>>()
  for _ in 0..letter_count {
    by_letter.push(fields.get_list(edit reader, (edit input) => get_run(edit input, symbols)))
  }

  Readings { by_letter }
}

fn get_run(edit reader: bits.Reader, symbols: [Text]) -> Sounds {
  run = fields.get_list(edit reader, (edit input) => {
    copy symbols.get(fields.get_bits(edit input, index_width(symbols.size)))
      else fail Damaged.malformed
  })

  Sounds(run.join(" "))
}

// It's never 0, since each item of a list has to take some room.
fn index_width(symbol_count: Size) -> Width { max(fields.width_for(symbol_count), 1) }
