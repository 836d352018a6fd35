// All the ways to share some sounds among some letters. Words of the same shape have the same
// lattice, so several are searched side by side, with one in each lane of a vector.
pub const lanes = 8
pub const max_run = 2

pub type Ids = [u32; lanes]
type Floats = [F64; lanes]

// The letter at `position` makes `length` sounds, from `first_sound` on. Each letter has only one
// silent choice, however many sounds come before it.
pub data Choice { position: u8, first_sound: u8, length: u8 }

// A choice leads from one state to another. A state is a count of the letters and of the sounds
// that have been used.
data Step { choice: u16, source: u16, target: u16 }

// The steps are in order of position, from the first state to the last.
pub type Lattice { pub readonly choices: List<Choice>, steps: List<Step>, state_count: Size }

pub fn Lattice.new(letter_count: Size, sound_count: Size) -> Lattice {
  var choices = List<Choice>(), steps = List<Step>(), first_state = 0
  for position in 0..letter_count {
    (least, most) = sounds_used(position, letter_count, sound_count)
    (next_least, next_most) = sounds_used(position + 1, letter_count, sound_count)
    next_first_state = first_state + most - least + 1
    silent = choices.size
    choices.push(Choice { position: u8(position), first_sound: 0, length: 0 })
    for used in least..=most {
      for length in max(next_least - used, 0)..=min(next_most - used, max_run) {
        steps.push(Step {
          choice: u16(if length == 0 { silent } else { choices.size }),
          source: u16(first_state + used - least),
          target: u16(next_first_state + used + length - next_least),
        })

        if length > 0 {
          choices.push(Choice { position: u8(position), first_sound: u8(used), length: u8(length) })
        }
      }
    }

    first_state = next_first_state
  }

  Lattice { choices, steps, state_count: first_state + 1 }
}

// Returns the fewest and the most sounds that the letters before this position can make.
fn sounds_used(position: Size, letter_count: Size, sound_count: Size) -> (Int, Int) {
  (max(sound_count - (letter_count - position) * max_run, 0), min(sound_count, position * max_run))
}

// Each list has an item for each choice or each state.
pub type Scratch {
  weights: List<Floats> = [],
  uses: List<Floats> = [],
  before: List<Floats> = [],
  after: List<Floats> = [],
  costs: List<Ids> = [],
  least: List<Ids> = [],
  best_steps: List<Ids> = [],
}

pub fn Scratch.new() -> Scratch { Scratch {} }

inline fn reset<T: Plain>(edit items: List<T>, size: Size, value: T) {
  items.grow_to(size, value)
  for edit item in items[..size] { item = value }
}

inline fn gather<T: Plain>(table: [T], ids: [Ids], edit found: [[T; lanes]]) {
  require found.size == ids.size

  for at in 0..ids.size {
    for lane in 0..lanes { found[at][lane] = table[ids[at][lane]] }
  }
}

// Adds the chance that each choice is made to its pairing's count (the forward-backward algorithm).
// `pairings` has what each choice stands for, and only the first `word_count` lanes are counted.
pub simd fn Lattice.count_uses(
  self,
  pairings: [Ids],
  word_count: Size,
  weights: [F64],
  edit counts: [F64],
  edit scratch: Scratch,
) {
  scratch.weights.grow_to(pairings.size, [0.0; lanes])
  reset(edit scratch.uses, pairings.size, [0.0; lanes])
  reset(edit scratch.before, @state_count, [0.0; lanes])
  reset(edit scratch.after, @state_count, [0.0; lanes])
  edit own_weights = scratch.weights[..pairings.size]
  edit uses = scratch.uses[..pairings.size]
  edit before = scratch.before[..@state_count]
  edit after = scratch.after[..@state_count]
  gather(weights, pairings, edit own_weights)

  before[0] = [1.0; lanes]
  for step in @steps {
    before[step.target] =
      plus(before[step.target], times(before[step.source], own_weights[step.choice]))
  }

  for lane in 0..word_count {
    after[@state_count - 1][lane] = 1.0 / before[@state_count - 1][lane]
  }

  for step in reverse @steps {
    onward = times(own_weights[step.choice], after[step.target])
    after[step.source] = plus(after[step.source], onward)
    uses[step.choice] = plus(uses[step.choice], times(before[step.source], onward))
  }

  for at in 0..pairings.size {
    for lane in 0..lanes { counts[pairings[at][lane]] += uses[at][lane] }
  }
}

inline fn plus(a: Floats, b: Floats) -> Floats {
  var sum = [0.0; lanes]
  for lane in 0..lanes { sum[lane] = a[lane] + b[lane] }
  sum
}

inline fn times(a: Floats, b: Floats) -> Floats {
  var product = [0.0; lanes]
  for lane in 0..lanes { product[lane] = a[lane] * b[lane] }
  product
}

// Finds each lane's cheapest path, for `each_choice_made`. In a tie, the earlier letter gets the
// sound.
pub simd fn Lattice.find_cheapest(self, pairings: [Ids], costs: [u32], edit scratch: Scratch) {
  scratch.costs.grow_to(pairings.size, [0; lanes])
  scratch.best_steps.grow_to(@state_count, [0; lanes])
  reset(edit scratch.least, @state_count, [u32.max_value(); lanes])
  edit own_costs = scratch.costs[..pairings.size]
  edit least = scratch.least[..@state_count]
  edit best_steps = scratch.best_steps[..@state_count]
  gather(costs, pairings, edit own_costs)

  least[@state_count - 1] = [0; lanes]
  for at, step in reverse @steps {
    (own, onward, index) = (own_costs[step.choice], least[step.target], u32(at))
    var lowest = least[step.source], best = best_steps[step.source]
    for lane in 0..lanes {
      cost = own[lane] + onward[lane]
      best[lane] = if cost < lowest[lane] { index } else { best[lane] }
      lowest[lane] = min(cost, lowest[lane])
    }

    least[step.source] = lowest
    best_steps[step.source] = best
  }
}

// Visits the index of each letter's choice on the path that `find_cheapest` found.
pub inline fn Lattice.each_choice_made(self, scratch: Scratch, lane: Size, visit: fn(Size)) {
  var state = 0
  while state != @state_count - 1 {
    step = @steps[scratch.best_steps[state][lane]]
    visit(step.choice)
    state = step.target
  }
}
