// Learns a tree from samples, by asking the most informative question at each node and then
// pruning. It gives up on a branch as soon as it's clear that pruning would cut it.
import ./estimate { Cost, Tally, one_bit }
import ./fields
import ./prune { Draft, Split }
import ./splitter { Group, Splitter }
import ./tree { Context, FeatureWidths, Layout, Tree, max_questions }

// The contexts are sorted by outcome, and `tallies` has how many there are of each.
pub fn learn(
  take contexts: List<Context>,
  tallies: [Tally],
  feature_widths: FeatureWidths,
) -> Tree {
  outcome_count = if tallies.last() is some(last) { Int(last.outcome) + 1 } else { 0 }
  layout = Layout { feature_widths, outcome_width: fields.width_for(outcome_count) }
  (pruned, _) = prune.prune(grow(contexts, tallies, layout))
  Tree { layout, root: pruned.without_estimates(proof_only(layout)) }
}

fn grow(take contexts: List<Context>, tallies: [Tally], layout: Layout) -> Draft {
  claim prune.has_true_sizes(result, layout)

  // Even a tree that's never used has to predict something.
  if tallies.is_empty() {
    return :leaf(estimate.fit_leaf([Tally { outcome: 0, count: 0 }], layout))
  }

  if tallies.size == 1 { return :leaf(estimate.fit_leaf(tallies, layout)) }

  var samples = Splitter(contexts, layout)
  all = samples.start(tallies)
  (branch, _) = best_branch(edit samples, all, Int.max_value(), max_questions)
  branch else :leaf(samples.fit_leaf(all))
}

// Returns a branch that costs less than both the group's leaf and `limit`, along with its cost.
// If there's no such branch, it returns the leaf's cost.
fn best_branch(
  edit samples: Splitter,
  group: Group,
  limit: Int,
  questions_left: u8,
) -> (Draft?, Cost) {
  claim samples.layout == old samples.layout
  claim if result.0 is some(branch) { prune.has_true_sizes(branch, samples.layout) }

  as_leaf = group.costs.as_leaf
  to_beat = min(as_leaf, limit)
  if group.costs.branch_floor >= to_beat or questions_left == 0 { return (none, as_leaf) }

  (question, yes, no) = samples.split(group) else return (none, as_leaf)
  size = samples.layout.question_size(question) * one_bit
  is_yes_first = yes.size > no.size
  (first, second) = if is_yes_first { (yes, no) } else { (no, yes) }
  mark = samples.mark()

  first_limit = to_beat - size - min(second.costs.as_leaf, second.costs.branch_floor)
  (first_branch, first_cost) = best_branch(edit samples, first, first_limit, questions_left - 1)
  samples.release(mark)
  if first_cost >= first_limit { return (none, as_leaf) }

  second_limit = to_beat - size - first_cost
  (second_branch, second_cost) = best_branch(edit samples, second, second_limit, questions_left - 1)
  if second_cost >= second_limit { return (none, as_leaf) }

  split = Split { question, size, unsplit: samples.fit_leaf(group) }
  var yes_side = first_branch else Draft.leaf(samples.fit_leaf(first))
  var no_side = second_branch else Draft.leaf(samples.fit_leaf(second))
  if not is_yes_first { swap(edit yes_side, edit no_side) }
  (Draft.branch(split, yes_side, no_side), size + first_cost + second_cost)
}
