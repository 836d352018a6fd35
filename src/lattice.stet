// All the ways to share some sounds among some letters. Words of the same shape have the same
// lattice, so several are searched side by side, with one in each lane of a vector.
//
// A state is a count of the letters and of the sounds that have been used. From there, the next
// letter is silent, or makes the next sound or the next two. A cue stands for that letter and those
// sounds, so that one visit to a table serves both of the steps that aren't silent.
pub const lanes = 8
pub const max_run = 2

pub type Ids = [u32; lanes]
type Floats = [F64; lanes]

// A number for each letter's silence, and for each cue's one sound and two sounds.
pub data Table<T> { silent: List<T> = [], spoken: List<[T; max_run]> = [] }

// The states before one letter, which have used `least..end` sounds.
pub data Band { least: u16, end: u16, first_state: u16, end_state: u16 }

// The grids have a row of `row_size` for each position. Their items outside the bands never change.
pub type Lattice {
  pub readonly bands: List<Band>,
  pub readonly state_count: Size,
  sound_count: u8,
  row_size: u8,
}

pub fn Lattice.new(letter_count: Size, sound_count: Size) -> Lattice {
  var bands = List<Band>(), state_count = 0
  for position in 0..letter_count {
    least = max(sound_count - (letter_count - position) * max_run, 0)
    end = min(sound_count, position * max_run) + 1
    bands.push(Band {
      least: u16(least),
      end: u16(end),
      first_state: u16(state_count),
      end_state: u16(state_count + end - least),
    })

    state_count += end - least
  }

  Lattice {
    bands,
    state_count,
    sound_count: u8(sound_count),
    row_size: u8(sound_count + max_run + 1),
  }
}

fn Lattice.grid<T: Plain>(self, outside: T, at_end: T) -> List<[T; lanes]> {
  var grid = List.filled((@bands.size + 1) * @row_size, [outside; lanes])
  grid[@bands.size * @row_size + @sound_count] = [at_end; lanes]
  grid
}

// Passes a band's part of a grid, and the part of the next row that its steps lead to.
inline fn Lattice.with_rows<T: Plain>(
  self,
  edit grid: [T],
  position: Size,
  use: fn(edit [T], [T]),
) {
  band = @bands[position]
  edit rows = grid[position * @row_size..]
  use(
    edit rows[..@row_size][band.least..band.end],
    rows[@row_size..][band.least..Int(band.end) + max_run],
  )
}

inline fn look_up<T: Plain>(by_letter: [T], letters: Ids, zero: T) -> [T; lanes] {
  var found = [zero; lanes]
  for lane in 0..lanes { found[lane] = by_letter[letters[lane]] }
  found
}

// Returns the numbers for one sound, and for two.
inline fn gather<T: Plain>(spoken: [[T; max_run]], cues: Ids, zero: T) -> ([T; lanes], [T; lanes]) {
  var both = [zero; 2 * lanes], ones = [zero; lanes], twos = [zero; lanes]
  for lane in 0..lanes {
    found = spoken[cues[lane]]
    for k in 0..2 { both[2 * lane + k] = found[k] }
  }

  for lane in 0..lanes {
    (ones[lane], twos[lane]) = (both[2 * lane], both[2 * lane + 1])
  }

  (ones, twos)
}

// Scratch space for `count_uses`. `after` is a grid with the weight of all the ways on from a
// state.
pub type Counter { weights: List<[Floats; max_run]>, before: List<Floats>, after: List<Floats> }

pub fn Lattice.counter(self) -> Counter {
  Counter {
    weights: List.filled(@state_count, [[0.0; lanes]; max_run]),
    before: List.filled(@row_size, [0.0; lanes]),
    after: @grid(0.0, 1.0),
  }
}

// Adds the chance that each step is taken to its count (the forward-backward algorithm). There's a
// cue for each state, and only the first `word_count` lanes are counted.
pub simd fn Lattice.count_uses(
  self,
  letters: [Ids],
  cues: [Ids],
  word_count: Size,
  weights: Table<F64>,
  edit counts: Table<F64>,
  edit counter: Counter,
) {
  for position, band in reverse @bands {
    silent = look_up(weights.silent, letters[position], 0.0)
    @with_rows(edit counter.after, position, (edit here, next) => {
      weigh_band(
        cues[band.first_state..band.end_state],
        weights.spoken,
        silent,
        next,
        edit here,
        edit counter.weights[band.first_state..band.end_state],
      )
    })
  }

  var scale = [0.0; lanes]
  for lane in 0..lanes {
    scale[lane] = if lane < word_count { 1.0 / counter.after[0][lane] } else { 0.0 }
  }

  counter.before[0] = scale
  for position, band in @bands {
    silent = look_up(weights.silent, letters[position], 0.0)
    @with_rows(edit counter.after, position, (edit _, next) => {
      edit before = counter.before[band.least..Int(band.end) + max_run]
      uses = count_band(
        cues[band.first_state..band.end_state],
        counter.weights[band.first_state..band.end_state],
        silent,
        next,
        edit before,
        edit counts.spoken,
      )
      for lane in 0..lanes { counts.silent[letters[position][lane]] += uses[lane] }
    })
  }
}

simd fn weigh_band(
  cues: [Ids],
  spoken: [[F64; max_run]],
  silent: Floats,
  next: [Floats],
  edit here: [Floats],
  edit weights: [[Floats; max_run]],
) {
  require here.size == cues.size, weights.size == cues.size, next.size == cues.size + max_run

  for at in 0..cues.size {
    (one, two) = gather(spoken, cues[at], 0.0)
    weights[at][0] = one
    weights[at][1] = two
    here[at] =
      plus(plus(times(two, next[at + 2]), times(one, next[at + 1])), times(silent, next[at]))
  }
}

// Moves `before` on to the next band, and returns the chance that the letter is silent.
simd fn count_band(
  cues: [Ids],
  weights: [[Floats; max_run]],
  silent: Floats,
  next: [Floats],
  edit before: [Floats],
  edit counts: [[F64; max_run]],
) -> Floats {
  require weights.size == cues.size, next.size == cues.size + max_run, before.size == next.size

  var silences = [0.0; lanes], one_on = [0.0; lanes], two_on = [0.0; lanes]
  for at in 0..cues.size {
    by_none = times(before[at], silent)
    by_one = times(before[at], weights[at][0])
    by_two = times(before[at], weights[at][1])
    before[at] = plus(one_on, by_none)
    one_on = plus(two_on, by_one)
    two_on = by_two
    silences = plus(silences, times(by_none, next[at]))
    scatter(edit counts, cues[at], times(by_one, next[at + 1]), times(by_two, next[at + 2]))
  }

  before[cues.size] = one_on
  before[cues.size + 1] = two_on
  silences
}

inline fn scatter(edit counts: [[F64; max_run]], cues: Ids, ones: Floats, twos: Floats) {
  var both = [0.0; 2 * lanes]
  for lane in 0..lanes {
    (both[2 * lane], both[2 * lane + 1]) = (ones[lane], twos[lane])
  }

  for lane in 0..lanes {
    var sum = counts[cues[lane]]
    for k in 0..2 { sum[k] += both[2 * lane + k] }
    counts[cues[lane]] = sum
  }
}

inline fn plus(a: Floats, b: Floats) -> Floats {
  var sum = [0.0; lanes]
  for lane in 0..lanes { sum[lane] = a[lane] + b[lane] }
  sum
}

inline fn times(a: Floats, b: Floats) -> Floats {
  var product = [0.0; lanes]
  for lane in 0..lanes { product[lane] = a[lane] * b[lane] }
  product
}

// Grids with the cost of the cheapest way on from each state, and the sounds that it takes first.
pub type Paths { least: List<Ids>, lengths: List<Ids> }

// It's more than any path costs, and a step can still be added to it.
const dead_end = u32(1) << 30

pub fn Lattice.paths(self) -> Paths {
  Paths { least: @grid(dead_end, 0), lengths: @grid(u32(0), 0) }
}

// In a tie, the earlier letter gets the sound.
pub simd fn Lattice.find_cheapest(
  self,
  letters: [Ids],
  cues: [Ids],
  costs: Table<u32>,
  edit paths: Paths,
) {
  for position, band in reverse @bands {
    silent = look_up(costs.silent, letters[position], 0)
    edit lengths = paths.lengths[position * @row_size + band.least..]
    @with_rows(
      edit paths.least,
      position,
      (edit here, next) => for at, own in cues[band.first_state..band.end_state] {
        (one, two) = gather(costs.spoken, own, 0)
        (after_none, after_one, after_two) = (next[at], next[at + 1], next[at + 2])
        var least: Ids = [0; lanes], length: Ids = [0; lanes]
        for lane in 0..lanes {
          (by_one, by_two) = (one[lane] + after_one[lane], two[lane] + after_two[lane])
          least[lane] = min(silent[lane] + after_none[lane], min(by_one, by_two))
          length[lane] = if by_two == least[lane] { 2 } else { u32(by_one == least[lane]) }
        }

        here[at] = least
        lengths[at] = length
      },
    )
  }
}

// Visits each letter's position on a lane's cheapest path, with its first sound and how many it
// makes.
pub inline fn Lattice.each_step(self, paths: Paths, lane: Size, visit: fn(Size, Size, Size)) {
  var used = 0
  for position in 0..@bands.size {
    length = paths.lengths[position * @row_size + used][lane]
    visit(position, used, length)
    used += length
  }
}
