// Works out which of a word's sounds each of its letters makes, knowing nothing of the language.
//
// Expectation maximization finds how likely each letter is to make each run of up to two sounds,
// and then each pronunciation takes its likeliest path. A poor alignment only costs space.
import arrays
import parallel
import ./alphabet { Letter, Spellings }
import ./lattice { Ids, Lattice, Scratch, lanes, max_run }
import ./numbering { Numbering }
import ./runs { Run, Runs }
import ./word_list { Line }

const rounds = 8

// The weights of a silent letter, one sound and two sounds. They favor the simplest reading.
const run_priors = [0.3, 1.0, 0.05]

// Together, these keep the product of a path's weights within the range of a float.
const min_weight = 1e-6
const max_searched_letters = 48

// Floats are added up share by share, so the number of shares mustn't depend on the machine.
const max_shares = 8

// These only affect speed, and tests make them small.
pub data Tuning { lines_per_share: Size = 2048, max_dense_pairings: Size = 1 << 18 }

// Returns the text of each run, and the run that each of the spellings' letters makes.
pub fn align(
  lines: [Line],
  spellings: Spellings,
  tuning: Tuning = Tuning {},
) -> (List<Text>, List<Run>) {
  count = min(lines.size.ceil_div(tuning.lines_per_share), max_shares)
  var shares = parallel.filled_by(
    count,
    at => Share(lines, spellings, at * lines.size / count, (at + 1) * lines.size / count),
  )

  var all_runs = Runs()
  renumberings = shares.map(share => share.runs.texts.map(text => all_runs.of_text(text)))
  shares.parallel_each((at, edit share) => share.renumber(renumberings[at]))

  pairings = number_pairings(edit shares, spellings.alphabet_size, all_runs.texts.size, tuning)
  run_weights = all_runs.texts.map(text => run_priors[min(text.words().count(), max_run)])
  var weights = pairings.map(pairing => run_weights[pairing.run])
  for _ in 0..rounds {
    shares.parallel_each((_, edit share) => share.count_uses(weights))
    weights = reweighed(shares, pairings, run_weights, spellings.alphabet_size)
  }

  // Integers add up the same in any order, so ties, as in "ll", always go the same way.
  costs = parallel.map(
    weights,
    weight => u32((-1024.0 * weight.ln()).to_int() else panic("a weight is zero")),
  )
  var chosen = List.filled(spellings.letters.size, runs.silence)
  bounds = shares.map(share => Int(share.first_letter)) + [chosen.size]
  parallel.parts(edit chosen, bounds, (at, edit own) => shares[at].choose(costs, edit own))
  (all_runs.texts, chosen)
}

// A letter with a run of particular sounds.
data Pairing { letter: Letter, run: Run }

// If there are few enough pairings, every one has a number that can be worked out when it's needed.
// Otherwise, each batch stores the numbers of those that it has.
fn number_pairings(
  edit shares: [Share],
  alphabet_size: Size,
  run_count: Size,
  tuning: Tuning,
) -> List<Pairing> {
  if alphabet_size * run_count <= tuning.max_dense_pairings {
    for edit share in shares { share.run_count = u32(run_count) }
    return List.filled_by(alphabet_size * run_count, id => Pairing {
      letter: u32(id / run_count),
      run: u32(id % run_count),
    })
  }

  var seen = Numbering()
  for edit share in shares {
    for edit batch in share.batches {
      batch.stored_pairings = share.shapes[batch.shape].rows_of_choices.map(((letter, run)) => {
        arrays.filled_by(
          lane => seen.number((u64(batch.rows[letter][lane]) << 32) | u64(batch.rows[run][lane]))
        )
      })
    }
  }

  seen.keys.map(key => Pairing { letter: u32(key >> 32), run: u32.wrap(key) })
}

// Weighs each pairing by its share of its letter's uses.
fn reweighed(
  shares: [Share],
  pairings: [Pairing],
  run_weights: [F64],
  alphabet_size: Size,
) -> List<F64> {
  var weights = List.filled(pairings.size, 0.0), totals = List.filled(alphabet_size, 0.0)
  weights.parallel_chunks(
    2048,
    (first, edit part) => for share in shares {
      for at, count in share.counts[first..first + part.size] { part[at] += count }
    },
  )

  for id, pairing in pairings { totals[pairing.letter] += weights[id] }
  for id, edit weight in weights {
    Pairing { letter, run } = pairings[id]

    // A letter has no uses if none of its words is searched.
    weight = if totals[letter] == 0.0 {
      1.0
    } else {
      (run_weights[run] * weight / totals[letter]).clamp(min_weight, 1.0)
    }
  }

  weights
}

// The words that have so many letters and sounds. Their batches have a row for each letter, and
// then one for silence, one for each sound and one for each pair of sounds.
data Shape {
  letter_count: Size,
  lattice: Lattice,
  rows_of_choices: List<(u16, u16)>,  // the letter's row, and the run's
  open_batch: Size? = none,
}

fn Shape.new(letter_count: Size, sound_count: Size) -> Shape {
  paths = Lattice(letter_count, sound_count)
  first_rows = [letter_count, letter_count + 1, letter_count + 1 + sound_count]
  rows_of_choices = paths.choices.map(
    choice => (u16(choice.position), u16(first_rows[choice.length] + choice.first_sound))
  )
  Shape { letter_count, lattice: paths, rows_of_choices }
}

// Words of one shape, with one in each lane. `starts` has where their letters are in the share.
data Batch {
  shape: Size,
  rows: List<Ids>,
  word_count: Size = 0,
  starts: [Size; lanes] = [0; lanes],
  stored_pairings: List<Ids> = [],
}

// The lines that one core works on.
data Share {
  first_letter: Size,
  runs: Runs = Runs(),
  shape_ids: Numbering = Numbering(),
  shapes: List<Shape> = [],
  batches: List<Batch> = [],
  unsearched: List<(Size, Run)> = [],  // a letter's place in the share, and its run
  run_count: u32 = 0,
  counts: List<F64> = [],
}

simd fn Share.new(lines: [Line], spellings: Spellings, first: Size, end: Size) -> Share {
  var share = Share { first_letter: spellings.starts[first] }, sounds = List<Run>()
  for at in first..end {
    letters = spellings.of_line(at)
    start = spellings.starts[at] - share.first_letter
    share.runs.split(lines[at].sounds, edit sounds)
    if letters.size <= max_searched_letters and sounds.size <= letters.size * max_run {
      share.add(start, letters, sounds)
    } else {
      share.spread_evenly(start, letters.size, sounds)
    }
  }

  share
}

fn Share.add(edit self, start: Size, letters: [Letter], sounds: [Run]) {
  id = @shape_ids.number(u64((letters.size << 8) | sounds.size))
  if id == @shapes.size { @shapes.push(Shape(letters.size, sounds.size)) }

  index = @shapes[id].open_batch else @batches.size
  if index == @batches.size {
    @batches.push(Batch {
      shape: id,
      rows: List.filled(letters.size + 2 * sounds.size, [u32(0); lanes]),
    })
  }

  edit batch = @batches[index]
  lane = batch.word_count
  batch.starts[lane] = start
  batch.word_count += 1
  @shapes[id].open_batch = if batch.word_count < lanes { index } else { none }

  for at, letter in letters { batch.rows[at][lane] = letter }
  edit run_rows = batch.rows[letters.size + 1..]
  run_rows[0][lane] = sounds[0]
  for at in 1..sounds.size {
    run_rows[at][lane] = sounds[at]
    run_rows[sounds.size + at - 1][lane] = @runs.of_pair(sounds[at - 1], sounds[at])
  }
}

// This is for what isn't searched: a very long spelling, or one such as "w" that has too many
// sounds.
fn Share.spread_evenly(edit self, start: Size, letter_count: Size, sounds: [Run]) {
  for at in 0..letter_count {
    own = sounds[at * sounds.size / letter_count..(at + 1) * sounds.size / letter_count]
    text = own.map(sound => @runs.texts[sound][..]).join(" ")
    @unsearched.push((start + at, @runs.of_text(text)))
  }
}

// Changes the share's own numbers for runs to those that all the shares use.
fn Share.renumber(edit self, numbers: [Run]) {
  for edit letter in @unsearched { letter.1 = numbers[letter.1] }
  for edit batch in @batches {
    for edit row in batch.rows[@shapes[batch.shape].letter_count..] {
      for lane in 0..lanes { row[lane] = numbers[row[lane]] }
    }
  }
}

// Visits each batch with its lattice, and the pairings that the lattice's choices stand for.
inline fn Share.each_batch(self, visit: fn(Batch, Lattice, [Ids])) {
  var worked_out = List<Ids>()
  for batch in @batches {
    shape = @shapes[batch.shape]
    count = shape.rows_of_choices.size
    worked_out.grow_to(count, [0; lanes])
    is_dense = batch.stored_pairings.is_empty()
    if is_dense {
      dense_pairings(batch.rows, shape.rows_of_choices, @run_count, edit worked_out[..count])
    }

    visit(
      batch,
      shape.lattice,
      if is_dense { worked_out[..count] } else { batch.stored_pairings[..] },
    )
  }
}

simd fn dense_pairings(
  rows: [Ids],
  rows_of_choices: [(u16, u16)],
  run_count: u32,
  edit pairings: [Ids],
) {
  require pairings.size == rows_of_choices.size

  for at, (letter_row, run_row) in rows_of_choices {
    (letters, made) = (rows[letter_row], rows[run_row])
    var ids: Ids = [0; lanes]
    for lane in 0..lanes { ids[lane] = letters[lane] * run_count + made[lane] }
    pairings[at] = ids
  }
}

fn Share.count_uses(edit self, weights: [F64]) {
  var counts = @counts.take(), scratch = Scratch()
  counts.clear()
  counts.grow_to(weights.size, 0.0)
  @each_batch((batch, paths, pairings) => {
    paths.count_uses(pairings, batch.word_count, weights, edit counts, edit scratch)
  })

  @counts = counts
}

fn Share.choose(self, costs: [u32], edit chosen: [Run]) {
  for (at, run) in @unsearched { chosen[at] = run }

  var scratch = Scratch()
  @each_batch((batch, paths, pairings) => {
    rows_of_choices = @shapes[batch.shape].rows_of_choices
    paths.find_cheapest(pairings, costs, edit scratch)
    for lane in 0..batch.word_count {
      paths.each_choice_made(scratch, lane, choice => {
        (position, run_row) = rows_of_choices[choice]
        chosen[batch.starts[lane] + position] = batch.rows[run_row][lane]
      })
    }
  })
}
