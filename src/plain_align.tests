// The plain way to align letters with sounds, which takes one word and one step at a time.
import parallel

// `sounds` has one space between symbols.
pub data Transcript { spelling: Str, sounds: Str } where not spelling.is_empty()

const max_run = 2
const rounds = 8

// The weights of a silent letter, one sound and two sounds. They favor the simplest reading.
const run_priors = [0.3, 1.0, 0.05]

// Together, these keep the product of a path's weights within the range of a float.
const min_weight = 1e-6
const max_searched_letters = 48

// Returns the sounds of each letter of each transcript. A silent letter has "".
pub fn align(transcripts: [Transcript]) -> List<List<Str>> {
  var search = Search {}
  lattices = transcripts.map(transcript => search.add(transcript))

  var weights = search.pairings.map(pairing => run_priors[pairing.run])
  for _ in 0..rounds { weights = search.reweighed(lattices, weights) }

  // Integers add up the same in any order, so ties, as in "ll", always go the same way.
  costs = weights.map(weight => (-1024.0 * weight.ln()).to_int() else panic("a weight is zero"))
  List.filled_by(transcripts.size, at => {
    transcript = transcripts[at]
    starts = sound_starts(transcript.sounds)
    cuts = if lattices[at] is some(lattice) {
      search.grids[lattice.grid].cheapest_cuts(lattice.pairings, costs)
    } else {
      even_cuts(transcript.spelling.char_count(), starts.size - 1)
    }

    List.filled_by(
      cuts.size - 1,
      k => sounds_between(transcript.sounds, starts, cuts[k], cuts[k + 1]),
    )
  })
}

// Returns the offset of each sound, and then the offset that one more would have.
fn sound_starts(sounds: Str) -> List<Size> {
  var starts: List<Size> = [0]
  for at, byte in sounds.bytes {
    if byte == ' ' { starts.push(at + 1) }
  }

  starts + [sounds.size + 1]
}

fn sounds_between(sounds: Str, starts: [Size], first: Size, end: Size) -> Str {
  from sounds

  if first == end { "" } else { sounds[starts[first]..starts[end] - 1] }
}

// Cuts are the number of sounds before each letter, and then the number in all. These are for what
// isn't searched: a very long spelling, or one such as "w" that has too many sounds.
fn even_cuts(letter_count: Size, sound_count: Size) -> List<Size> {
  List.filled_by(letter_count + 1, at => at * sound_count / letter_count)
}

// The letter at `position` makes `run` sounds, which leads from one state to another.
data Step { position: u8, first_sound: u8, run: u8, source: u16, target: u16 }

// All the ways to share some sounds among some letters. A state is a count of each that have been
// used, and the steps are in order of position.
data Grid { state_count: Size, steps: List<Step> }

fn Grid.new(letter_count: Size, sound_count: Size) -> Grid {
  row = sound_count + 1
  var steps = List<Step>()
  for position in 0..letter_count {
    for first in 0..=min(sound_count, position * max_run) {
      for run in 0..=max_run {
        sounds_left = sound_count - first - run
        if not (0 <= sounds_left <= (letter_count - position - 1) * max_run) { continue }
        steps.push(Step {
          position: u8(position),
          first_sound: u8(first),
          run: u8(run),
          source: u16(position * row + first),
          target: u16((position + 1) * row + first + run),
        })
      }
    }
  }

  Grid { state_count: (letter_count + 1) * row, steps }
}

// A transcript's grid, and the pairing that each of the grid's steps stands for.
data Lattice { grid: Size, pairings: List<u32> }

// A letter with a run of particular sounds.
data Pairing { letter: Char, run: u8 }

data Search {
  grids: List<Grid> = [],
  grid_ids: Map<(Int, Int), Size> = Map(),
  pairings: List<Pairing> = [],
  pairing_ids: Map<(Char, u64), u32> = Map(),
  sound_ids: Map<Text, u32> = Map(),
}

// Returns none if the transcript can't be searched.
fn Search.add(edit self, transcript: Transcript) -> Lattice? {
  letters = transcript.spelling.char_list()
  sounds = transcript.sounds.split(' ').map(symbol => @sound_id(symbol))
  if letters.size > max_searched_letters or sounds.size > letters.size * max_run { return none }

  grid = @grid_ids.get_or_insert((letters.size, sounds.size), @grids.size)
  if grid == @grids.size { @grids.push(Grid.new(letters.size, sounds.size)) }

  pairings = @grids[grid].steps.map(step => {
    var run_key = u64(0)
    for k in 0..step.run {
      run_key = (run_key << 32) | u64(sounds[step.first_sound + k])
    }

    letter = letters[step.position]
    id = @pairing_ids.get_or_insert((letter, run_key), u32(@pairings.size))
    if id == @pairings.size { @pairings.push(Pairing { letter, run: step.run }) }
    id
  })

  Lattice { grid, pairings }
}

// Ids start at 1, so that runs of different lengths have different keys.
fn Search.sound_id(edit self, symbol: Str) -> u32 {
  next = u32(@sound_ids.size + 1)
  @sound_ids.get_or_insert(symbol, next)
}

// Weighs each pairing by its share of its letter's uses, as the old weights would have them.
fn Search.reweighed(self, lattices: [Lattice?], weights: [F64]) -> List<F64> {
  expected = parallel.fold(
    lattices.size,
    16,
    List.filled(weights.size, 0.0),
    (edit counts, at) => if lattices[at] is some(lattice) {
      @grids[lattice.grid].count_uses(lattice.pairings, weights, edit counts)
    },
    (edit counts, take part) => for id, count in part { counts[id] += count },
  )

  var totals = Map<Char, F64>()
  for id, pairing in @pairings { totals.get_or_insert(pairing.letter, 0.0) += expected[id] }

  List.filled_by(weights.size, id => {
    pairing = @pairings[id]
    total = totals.get(pairing.letter) else panic("every letter was added up")
    (run_priors[pairing.run] * expected[id] / total).clamp(min_weight, 1.0)
  })
}

// Adds the chance that each step is taken to its pairing's count (the forward-backward algorithm).
fn Grid.count_uses(self, pairings: [u32], weights: [F64], edit counts: [F64]) {
  var before = List.filled(@state_count, 0.0), after = List.filled(@state_count, 0.0)
  before[0] = 1.0
  for at, step in @steps {
    before[step.target] += before[step.source] * weights[pairings[at]]
  }

  after[@state_count - 1] = 1.0 / before[@state_count - 1]
  for at, step in reverse @steps {
    onward = weights[pairings[at]] * after[step.target]
    after[step.source] += onward
    counts[pairings[at]] += before[step.source] * onward
  }
}

// In a tie, the earlier letter gets the sound.
fn Grid.cheapest_cuts(self, pairings: [u32], costs: [Int]) -> List<Size> {
  var least = List.filled(@state_count, Int.max_value()), best_steps = List.filled(@state_count, 0)
  least[@state_count - 1] = 0
  for at, step in reverse @steps {
    cost = costs[pairings[at]] + least[step.target]
    if cost < least[step.source] { (least[step.source], best_steps[step.source]) = (cost, at) }
  }

  var cuts: List<Size> = [0], state = 0
  while state != @state_count - 1 {
    step = @steps[best_steps[state]]
    cuts.push(step.first_sound + step.run)
    state = step.target
  }

  cuts
}
