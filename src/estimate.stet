// Estimates what a leaf costs, and finds a cheap one for a set of outcomes.
import ./coder { certain }
import ./tree { Choice, Confidence, Layout, Leaf, Outcome, Question, chances }

// A number of bits, in fixed point so that costs add and compare exactly.
pub type Cost = Int where it >= 0

pub const one_bit = 1 << 16

const yes_costs = chances.map(chance => surprise(chance))
const no_costs = chances.map(chance => surprise(certain - chance))

fn surprise(chance: Int) -> u32 {
  cost = (F64(certain) / F64(chance)).log2() * F64(one_bit)
  u32(cost.round().to_int() else panic("no chance is zero"))
}

pub data Tally { outcome: Outcome, count: Size }

// `size` is what the leaf occupies, and `coded` is what its samples take when it codes them.
pub data Fit { leaf: Leaf, size: Cost, coded: Cost }

pub spec fn Fit.has_true_size(self, layout: Layout) -> Bool {
  @size == layout.stored_leaf_size(@leaf.size) * one_bit
}

// Returns a leaf that lists the commonest outcomes, and as many of them as is cheapest in all.
pub fn fit_leaf(tallies: [Tally], layout: Layout) -> Fit {
  require tallies.size > 0
  claim result.has_true_size(layout)

  var choices = List<Choice>(), unlisted = tallies.sum(tally => tally.count), answers = 0
  var best_count = 0, best_size = 0, best_coded = 0
  for tally in tallies.sorted_by(tally => -tally.count) {
    invariant 0 <= best_count <= choices.size
      and (best_count == 0 or best_size == layout.stored_leaf_size(best_count) * one_bit)

    unlisted -= tally.count
    (confidence, cost) = best_confidence(tally.count, unlisted)
    choices.push(Choice { outcome: tally.outcome, confidence })
    answers += cost

    size = layout.leaf_size(choices.size) * one_bit
    coded = answers + unlisted * layout.outcome_width * one_bit
    if best_count == 0 or size + coded < best_size + best_coded {
      (best_count, best_size, best_coded) = (choices.size, size, coded)
    }
  }

  choices.truncate(best_count)
  Fit { leaf: choices, size: best_size, coded: best_coded }
}

// Returns the confidence at which these answers cost least, and that cost.
fn best_confidence(yes_count: Size, no_count: Size) -> (Confidence, Cost) {
  var best = 0, least = Int.max_value()
  for confidence in 0..chances.size {
    cost = yes_count * yes_costs[confidence] + no_count * no_costs[confidence]
    if cost < least { (best, least) = (confidence, cost) }
  }

  (u8(best), least)
}

// What some samples cost in all, with the leaf that `fit_leaf` would give them, and the least that
// they could cost with any branch in its place.
pub data Costs { as_leaf: Cost, branch_floor: Cost }

// Works out costs without building a leaf. The sizes are in whole bits.
pub type Pricer {
  outcome_width: u8,
  choice_size: u8,
  fork_size: u8,  // the smallest question, and the start of the leaf that it adds
  counts: List<u32> = [],
}

pub fn Pricer.new(layout: Layout) -> Pricer {
  question_sizes = List.filled_by(layout.feature_widths.size, feature => {
    layout.question_size(Question { feature: u8(feature), value: 0 })
  })

  Pricer {
    outcome_width: u8(layout.outcome_width),
    choice_size: u8(layout.leaf_size(1) - layout.leaf_size(0)),
    fork_size: u8((question_sizes.min() else 0) + layout.leaf_size(0)),
  }
}

// Each item stands for an outcome, and has at least one sample.
pub inline fn Pricer.costs<T>(edit self, items: [T], count_of: fn(T) -> Size) -> Costs {
  @counts.clear()
  for item in items { @counts.push(u32(count_of(item))) }
  @counts.sort_with((a, b) => a > b)
  Costs { as_leaf: @leaf_cost(), branch_floor: @branch_floor() }
}

fn Pricer.leaf_cost(self) -> Cost {
  var unlisted = @counts.sum(count => Int(count)), listed_cost = one_bit, least = Int.max_value()
  for count in @counts {
    unlisted -= count
    listed_cost += Int(@choice_size) * one_bit + answers_cost(count, u32(unlisted))
    least = min(least, listed_cost + unlisted * @outcome_width * one_bit)
  }

  least
}

// In any tree, an outcome is first in a leaf of its own, or is spelled out each time, or else is
// listed after a commoner one. Then each of its samples adds two bits or more to a leaf's entropy.
fn Pricer.branch_floor(self) -> Cost {
  // Samples that all agree are never split.
  if @counts.size == 1 { return Int.max_value() }

  // There are at least two leaves, and the commonest outcomes gain most from them.
  own_leaf = Int(@fork_size) + @choice_size
  var size = 1 + Int(@choice_size) + own_leaf
  for count in @counts[2..] {
    size += min(own_leaf, min(Int(count) * @outcome_width, @choice_size + 2 * Int(count)))
  }

  size * one_bit
}

const few = 64

const few_answers_costs =
  List.filled_by(few * few, at => u32(best_confidence(at % few, at / few).1))

inline fn answers_cost(yes_count: u32, no_count: u32) -> Cost {
  if (yes_count | no_count) < few { return few_answers_costs[no_count * few + yes_count] }

  var least = Int.max_value()
  for confidence in 0..chances.size {
    least =
      min(least, Int(yes_count) * yes_costs[confidence] + Int(no_count) * no_costs[confidence])
  }

  least
}
