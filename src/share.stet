// The lines that one core aligns, in batches of words that have the same shape.
import ./alphabet { Letter, Spellings }
import ./lattice { Ids, Lattice, Table, lanes, max_run }
import ./numbering { Numbering }
import ./runs { Run, Runs }
import ./word_list { Line }

// Along with the least weight, this keeps the product of a path's weights within a float's range.
pub const max_searched_letters = 48

// A batch has a word in each lane. It has a row for each letter, and then one for each count of
// sounds used, with the run of up to two that comes next. `starts` has where each word's letters
// are in the share.
data Batch {
  rows: List<Ids>,
  word_count: Size = 0,
  starts: [Size; lanes] = [0; lanes],
  stored_cues: List<Ids> = [],
}

// The words that have so many letters and sounds. Only the last batch has room.
data Shape { lattice: Lattice, batches: List<Batch> = [] }

pub type Share {
  pub readonly first_letter: Size,
  pub readonly runs: Runs = Runs(),
  pub readonly counts: Table<F64> = Table {},
  shape_ids: Numbering = Numbering(),
  shapes: List<Shape> = [],
  unsearched: List<(Size, Run)> = [],  // a letter's place in the share, and its run
  letter_width: u8 = 0,
}

pub simd fn Share.new(lines: [Line], spellings: Spellings, first: Size, end: Size) -> Share {
  var share = Share { first_letter: spellings.starts[first] }, sounds = List<Run>()
  for at in first..end {
    letters = spellings.of_line(at)
    start = spellings.starts[at] - share.first_letter
    share.runs.split(lines[at].sounds, edit sounds)
    if letters.size <= max_searched_letters and sounds.size <= letters.size * max_run {
      share.add(start, letters, sounds)
    } else {
      share.spread_evenly(start, letters.size, sounds)
    }
  }

  share
}

fn Share.add(edit self, start: Size, letters: [Letter], sounds: [Run]) {
  id = @shape_ids.number(u64((letters.size << 8) | sounds.size))
  if id == @shapes.size {
    @shapes.push(Shape { lattice: Lattice(letters.size, sounds.size) })
  }

  edit batches = @shapes[id].batches
  if (batches.last()?.word_count else lanes) == lanes {
    batches.push(Batch { rows: List.filled(letters.size + sounds.size + 1, [u32(0); lanes]) })
  }

  edit batch = batches[batches.size - 1]
  lane = batch.word_count
  batch.starts[lane] = start
  batch.word_count += 1
  for at, letter in letters { batch.rows[at][lane] = letter }

  edit upcoming = batch.rows[letters.size..]
  for at in 1..sounds.size {
    upcoming[at - 1][lane] = @runs.of_pair(sounds[at - 1], sounds[at])
  }

  upcoming[sounds.size - 1][lane] = sounds[sounds.size - 1]
}

// This is for what isn't searched: a very long spelling, or one such as "w" that has too many
// sounds.
fn Share.spread_evenly(edit self, start: Size, letter_count: Size, sounds: [Run]) {
  for at in 0..letter_count {
    own = sounds[at * sounds.size / letter_count..(at + 1) * sounds.size / letter_count]
    text = own.map(sound => @runs.texts[sound][..]).join(" ")
    @unsearched.push((start + at, @runs.of_text(text)))
  }
}

// Changes the share's own numbers for runs to those that all the shares use. A batch's are shifted
// up by `letter_width`, so that a run's and a letter's bits together make a cue.
pub fn Share.renumber(edit self, numbers: [Run], letter_width: u8) {
  @letter_width = letter_width
  for edit letter in @unsearched { letter.1 = numbers[letter.1] }

  shifted = numbers.map(run => run << letter_width)
  for edit shape in @shapes {
    for edit batch in shape.batches {
      for edit row in batch.rows[shape.lattice.bands.size..] {
        for lane in 0..lanes { row[lane] = shifted[row[lane]] }
      }
    }
  }
}

// This is for when there are too many cues for a table of them all. Those that turn up are numbered
// by keys that have a run above a letter's 32 bits.
pub fn Share.store_cues(edit self, edit seen: Numbering) {
  for edit shape in @shapes {
    for edit batch in shape.batches {
      batch.stored_cues.grow_to(shape.lattice.state_count, [0; lanes])
      fill_cues(
        shape.lattice,
        batch.rows,
        edit batch.stored_cues,
        (letter, run) => seen.number((u64(run) << 32) | u64(letter)),
      )
    }
  }
}

inline fn fill_cues(paths: Lattice, rows: [Ids], edit cues: [Ids], cue_of: fn(Letter, Run) -> u32) {
  for position, band in paths.bands {
    letters = rows[position]
    edit own = cues[band.first_state..band.end_state]
    for at, upcoming in rows[paths.bands.size..][band.least..band.end] {
      var row: Ids = [0; lanes]
      for lane in 0..lanes { row[lane] = cue_of(letters[lane], upcoming[lane]) }
      own[at] = row
    }
  }
}

// Visits each batch with its cues.
inline fn Shape.each_batch(self, visit: fn(Batch, [Ids])) {
  var cues = List.filled(@lattice.state_count, [u32(0); lanes])
  for at, batch in @batches {
    @batches.prefetch(at + 3)
    if @batches.get(at + 1) is some(next) {
      for row in 0..next.rows.size by 2 { next.rows.prefetch(row) }
    }

    is_stored = not batch.stored_cues.is_empty()
    if not is_stored {
      fill_cues(@lattice, batch.rows, edit cues, (letter, run) => run | letter)
    }

    visit(batch, if is_stored { batch.stored_cues[..] } else { cues[..] })
  }
}

// Sets `counts` to how often these weights would have each step taken.
pub simd fn Share.count_uses(edit self, weights: Table<F64>) {
  @counts.silent = List.filled(weights.silent.size, 0.0)
  @counts.spoken.clear()
  @counts.spoken.grow_to(weights.spoken.size, [0.0; max_run])
  for shape in @shapes {
    var counter = shape.lattice.counter()
    shape.each_batch((batch, cues) => {
      shape.lattice.count_uses(
        batch.rows,
        cues,
        batch.word_count,
        weights,
        edit @counts,
        edit counter,
      )
    })
  }
}

// Sets the run of each of the share's letters. `first_sounds` has the run of each run's first
// sound.
pub simd fn Share.choose(self, costs: Table<u32>, first_sounds: [Run], edit chosen: [Run]) {
  for (at, run) in @unsearched { chosen[at] = run }
  for shape in @shapes {
    var paths = shape.lattice.paths()
    shape.each_batch((batch, cues) => {
      shape.lattice.find_cheapest(batch.rows, cues, costs, edit paths)
      upcoming = batch.rows[shape.lattice.bands.size..]
      for lane, start in batch.starts[..batch.word_count] {
        shape.lattice.each_step(paths, lane, (position, used, length) => {
          run = upcoming[used][lane] >> @letter_width
          chosen[start + position] = [runs.silence, first_sounds[run], run][length]
        })
      }
    })
  }
}
