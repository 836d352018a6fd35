// Works out which of a word's sounds each of its letters makes, knowing nothing of the language.
//
// Expectation maximization finds how likely each letter is to make each run of up to two sounds,
// and then each pronunciation takes its likeliest path. A poor alignment only costs space.
import parallel
import ./alphabet { Letter, Spellings }
import ./fields
import ./lattice { Table }
import ./numbering { Numbering }
import ./runs { Run, Runs }
import ./share { Share }
import ./word_list { Line }

const rounds = 8

// The weights of a silent letter, one sound and two sounds. They favor the simplest reading.
const run_priors = [0.3, 1.0, 0.05]

const min_weight = 1e-6

// Floats are added up share by share, so the number of shares mustn't depend on the machine.
const max_shares = 8

// These only affect speed, and are for tests. By default, every possible cue has a place in the
// tables if that takes less room than storing each batch's cues.
pub data Tuning { lines_per_share: Size = 2048, dense_cues: Bool? = none }

// Returns the text of each run, and the run that each of the spellings' letters makes.
pub fn align(
  lines: [Line],
  spellings: Spellings,
  tuning: Tuning = Tuning {},
) -> (List<Text>, List<Run>) {
  // Without a letter, a line's sounds would have nowhere to go.
  proved require every line in lines { line.spelling.size > 0 }

  count = min(lines.size.ceil_div(tuning.lines_per_share), max_shares)
  var shares = parallel.filled_by(
    count,
    at => Share(lines, spellings, at * lines.size / count, (at + 1) * lines.size / count),
  )

  var all_runs = Runs()
  renumberings = shares.map(each => each.runs.texts.map(text => all_runs.of_text(text)))
  first_sounds = (copy all_runs.texts).map(text => all_runs.of_text(text.cut(' ').0))
  cues = number_cues(edit shares, renumberings, first_sounds, spellings, tuning)

  var weights = Table {
    silent: List.filled(1 << fields.width_for(spellings.alphabet_size), run_priors[0]),
    spoken: List.filled(cues.size, [run_priors[1], run_priors[2]]),
  }

  for _ in 0..rounds {
    shares.parallel_each((_, edit each) => each.count_uses(weights))
    reweigh(edit weights, shares, cues)
  }

  costs = Table {
    silent: weights.silent.map(cost_of),
    spoken: parallel.map(weights.spoken, both => [cost_of(both[0]), cost_of(both[1])]),
  }

  var chosen = List.filled(spellings.letters.size, runs.silence)
  bounds = shares.map(each => Int(each.first_letter)) + [chosen.size]
  parallel.parts(
    edit chosen,
    bounds,
    (at, edit own) => shares[at].choose(costs, first_sounds, edit own),
  )
  (all_runs.texts, chosen)
}

// Integers add up the same in any order, so ties, as in "ll", always go the same way.
fn cost_of(weight: F64) -> u32 {
  u32((-1024.0 * weight.ln()).to_int() else panic("a weight is zero"))
}

// Cues that have the same letter and first sound have the same `single`. Those are numbered as they
// turn up.
data Cue { letter: Letter, single: u32 }

fn number_cues(
  edit shares: [Share],
  renumberings: [List<Run>],
  first_sounds: [Run],
  spellings: Spellings,
  tuning: Tuning,
) -> List<Cue> {
  var singles = Numbering(), cues = List<Cue>()
  width = fields.width_for(spellings.alphabet_size)
  is_dense = tuning.dense_cues else (first_sounds.size << width <= spellings.letters.size / 4)
  shares.parallel_each(
    (at, edit each) => each.renumber(renumberings[at], if is_dense { u8(width) } else { 0 })
  )
  if is_dense {
    for first_sound in first_sounds {
      single = singles.number(first_sound) << width
      for letter in 0..1 << width {
        cues.push(Cue { letter: u32(letter), single: single + u32(letter) })
      }
    }

    return cues
  }

  var seen = Numbering()
  for edit each in shares { each.store_cues(edit seen) }
  seen.keys.map(key => {
    (letter, first_sound) = (u32.wrap(key), first_sounds[Int(key >> 32)])
    Cue { letter, single: singles.number((u64(first_sound) << 32) | u64(letter)) }
  })
}

// Weighs each run by its share of its letter's uses.
fn reweigh(edit weights: Table<F64>, shares: [Share], cues: [Cue]) {
  // The weights hold the counts at first.
  for letter, edit count in weights.silent {
    count = shares.sum(each => each.counts.silent[letter])
  }

  weights.spoken.parallel_chunks(chunk_size, (first, edit part) => add_up(shares, first, edit part))

  var totals = copy weights.silent, singles = List<F64>()
  for at, cue in cues {
    both = weights.spoken[at]
    totals[cue.letter] += both[0] + both[1]
    if cue.single == singles.size { singles.push(0.0) }
    singles[cue.single] += both[0]
  }

  for letter, edit weight in weights.silent { weight = weight_of(0, weight, totals[letter]) }
  weights.spoken.parallel_chunks(
    chunk_size,
    (first, edit part) => for at, edit both in part {
      Cue { letter, single } = cues[first + at]
      both = [weight_of(1, singles[single], totals[letter]), weight_of(2, both[1], totals[letter])]
    },
  )
}

const chunk_size = 4096

simd fn add_up(shares: [Share], first: Size, edit sums: [[F64; 2]]) {
  sums.fill([0.0; 2])
  for each in shares {
    for at, counts in each.counts.spoken[first..first + sums.size] {
      for k in 0..2 { sums[at][k] += counts[k] }
    }
  }
}

// A letter has no uses if none of its words is searched.
inline fn weight_of(length: Size, uses: F64, letter_uses: F64) -> F64 {
  if letter_uses == 0.0 {
    1.0
  } else {
    (run_priors[length] * uses / letter_uses).clamp(min_weight, 1.0)
  }
}
