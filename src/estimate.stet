// Estimates what a leaf costs, and finds a cheap one for a set of outcomes.
import ./coder { certain }
import ./tree { Choice, Confidence, Layout, Leaf, Outcome, chances }

// A number of bits, in fixed point so that costs add and compare exactly.
pub type Cost = Int where it >= 0

pub const one_bit = 1 << 16

const yes_costs = chances.map(chance => surprise(chance))
const no_costs = chances.map(chance => surprise(certain - chance))

fn surprise(chance: Int) -> Cost {
  cost = (F64(certain) / F64(chance)).log2() * F64(one_bit)
  cost.round().to_int() else panic("no chance is zero")
}

pub data Tally { outcome: Outcome, count: Size }

// `size` is what the leaf occupies, and `coded` is what its samples take when it codes them.
pub data Fit { leaf: Leaf, size: Cost, coded: Cost }

// Returns a leaf that lists the commonest outcomes, and as many of them as is cheapest in all.
pub fn fit_leaf(tallies: [Tally], layout: Layout) -> Fit {
  require tallies.size > 0

  var choices = List<Choice>(), unlisted = tallies.sum(tally => tally.count), answers = 0
  var best_count = 0, best_size = 0, best_coded = 0
  for tally in tallies.sorted_by(tally => -tally.count) {
    unlisted -= tally.count
    (confidence, cost) = best_confidence(tally.count, unlisted)
    choices.push(Choice { outcome: tally.outcome, confidence })
    answers += cost

    size = layout.leaf_size(choices.size) * one_bit
    coded = answers + unlisted * layout.outcome_width * one_bit
    if best_count == 0 or size + coded < best_size + best_coded {
      (best_count, best_size, best_coded) = (choices.size, size, coded)
    }
  }

  choices.truncate(best_count)
  Fit { leaf: choices, size: best_size, coded: best_coded }
}

// Returns the confidence at which these answers cost least, and that cost.
fn best_confidence(yes_count: Size, no_count: Size) -> (Confidence, Cost) {
  var best = 0, least = Int.max_value()
  for confidence in 0..chances.size {
    cost = yes_count * yes_costs[confidence] + no_count * no_costs[confidence]
    if cost < least { (best, least) = (confidence, cost) }
  }

  (u8(best), least)
}
