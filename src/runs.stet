// Numbers the runs of sounds that a letter might make, such as "K" or "K S".
import ./numbering { Numbering }

pub type Run = u32

pub const silence: Run = 0

// A short text's key is its bytes, none of which is zero. Other keys have a tag in their top bits.
pub type Runs {
  pub readonly texts: List<Text> = [],
  numbering: Numbering,
  long_texts: Map<List<u8>, Int> = Map(),
}

const max_short_size = 7
const long_tag = u64(1) << 62
const pair_tag = u64(1) << 63

pub fn Runs.new() -> Runs {
  var runs = Runs { numbering: Numbering() }
  _ = runs.of_text("")
  runs
}

pub fn Runs.of_text(edit self, text: [u8]) -> Run { @of_bytes(text, text.load_le64_padded()) }

inline fn Runs.of_bytes(edit self, text: [u8], first_bytes: u64) -> Run {
  run = @numbering.number(if text.size <= max_short_size { first_bytes } else { @long_key(text) })
  if run == @texts.size { @texts.push(text.utf8_lossy()) }
  run
}

fn Runs.long_key(edit self, text: [u8]) -> u64 {
  long_tag | u64(@long_texts.get_or_insert(text, @long_texts.size))
}

// The same two sounds get another number from `of_text`, so a run is only told by its text.
pub inline fn Runs.of_pair(edit self, first: Run, second: Run) -> Run {
  run = @numbering.number(pair_tag + (u64(first) << 32) + u64(second))
  if run == @texts.size { @texts.push("{@texts[first]} {@texts[second]}") }
  run
}

// Replaces `singles` with the run of each of a line's sounds.
pub fn Runs.split(edit self, sounds: [u8], edit singles: List<Run>) {
  singles.clear()
  var start: Size = 0
  while start < sounds.size {
    var end = start, first_bytes = u64(0)
    while end < sounds.size and sounds[end] > ' ' {
      first_bytes |= u64(sounds[end]) << (8 * ((end - start) % 8))
      end += 1
    }

    if end > start { singles.push(@of_bytes(sounds[start..end], first_bytes)) }
    start = end + 1
  }
}
