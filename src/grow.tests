import random
import cursor/bits
import ./coder { certain }
import ./forest { Forest }
import ./helpers { branch_count, leaf_for }
import ./plain_grow { Sample }
import ./tree { Node, chances }

const widths: FeatureWidths = [2, 2, 2]

fn learn_from(samples: [Sample], feature_widths: FeatureWidths) -> Tree {
  sorted = samples.sorted_by(sample => sample.outcome)
  tallies = sorted
    .chunks_by(sample => sample.outcome)
    .map(run => Tally { outcome: run[0].outcome, count: run.size })
  learn(sorted.map(sample => sample.context), tallies, feature_widths)
}

fn sample_of(features: [Int], outcome: Int) -> Sample {
  var context: Context = 0
  for at, value in features { context |= u64(value) << (8 * at) }
  Sample { context, outcome: u32(outcome) }
}

// The outcome follows from the first two features, apart from some that are random.
fn noisy_samples(seed: u64, count: Size, noise_percent: Int) -> List<Sample> {
  var rng = random.new(seed)
  List.filled_by(count, _ => {
    features = [rng.below(4), rng.below(4), rng.below(4)]
    regular = if features[0] == 1 { features[1] } else { 5 }
    sample_of(features, if rng.below(100) < noise_percent { rng.below(8) } else { regular })
  })
}

test "a rule is learned through noise" {
  learned = learn_from(noisy_samples(1, 3000, 10), widths)
  expect noisy_samples(2, 200, 0)
    .all(sample => leaf_for(learned.root, sample.context)[0].outcome == sample.outcome)
  expect branch_count(learned.root) == 4
}

test "noise alone earns no branch" {
  expect branch_count(learn_from(noisy_samples(1, 3000, 100), widths).root) == 0
}

test "a rare exception earns no branch, but a common one does" {
  usual = List.filled(50, sample_of([0], 0))
  expect branch_count(learn_from(usual + [sample_of([1], 1)], widths).root) == 0
  expect branch_count(learn_from(usual + List.filled(10, sample_of([1], 1)), widths).root) == 1
}

test "no samples, or samples that can't be told apart, make one leaf" {
  expect branch_count(learn_from([], widths).root) == 0
  expect branch_count(learn_from(List.filled_by(500, at => sample_of([1], at % 2)), widths).root)
    == 0
}

test "a tree that could use a longer chain of questions still reads back" {
  samples = List.filled_by(200 * 30, at => sample_of([at % 200], at % 200))
  learned = learn_from(samples, [8])
  expect branch_count(learned.root) == max_questions
  expect stored_bits(learned) > 0
}

// Counts the bits that the file really spends on a tree.
fn stored_bits(stored: Tree) -> Int {
  var writer = bits.Writer.new()
  flat = Forest([stored], stored.layout.feature_widths)
  forest.put(edit writer, flat)
  bytes = writer.finish()

  var reader = bits.reader(bytes)
  expect forest.get(edit reader, 1, stored.layout.feature_widths) == flat
  reader.position
}

// Works out a tree's whole cost from its samples, one by one and with none of the learner's sums.
fn plain_cost(layout: Layout, root: Node, samples: [Sample]) -> F64 {
  var cost = F64(stored_bits(Tree { layout, root }))
  for sample in samples {
    leaf = leaf_for(root, sample.context)
    rank = leaf.find_where(choice => choice.outcome == sample.outcome)
    odds = leaf.map(choice => F64(chances[choice.confidence]) / F64(certain))
    for refused in odds[..(rank else leaf.size)] { cost -= (1.0 - refused).log2() }
    cost += if rank is some(at) { -odds[at].log2() } else { F64(layout.outcome_width) }
  }

  cost
}

fn expect_branches_pay(layout: Layout, node: Node, samples: [Sample]) {
  :branch(question, yes, no) = node else return
  tallies = samples
    .group_by(sample => sample.outcome)
    .map((outcome, group) => Tally { outcome, count: group.size })
  as_leaf = plain_cost(layout, :leaf(estimate.fit_leaf(tallies, layout).leaf), samples)

  rounding = 0.02  // The learner rounds each answer's cost to 1/65,536 of a bit.
  expect plain_cost(layout, node, samples) < as_leaf + rounding
  expect_branches_pay(layout, yes, samples.filter(sample => question.holds(sample.context)))
  expect_branches_pay(layout, no, samples.filter(sample => not question.holds(sample.context)))
}

test "every branch pays when its costs are counted again" (seed: u64, tens: u8, noise: u8) {
  samples = noisy_samples(seed, 10 * Int(tens % 64), noise % 101)
  learned = learn_from(samples, widths)
  expect_branches_pay(learned.layout, learned.root, samples)
}

// Has skewed and repeated features, so that questions often tie.
fn varied_samples(seed: u64, count: Size, feature_widths: FeatureWidths) -> List<Sample> {
  var rng = random.new(seed)
  (outcome_count, noise_percent) = (2 + rng.below(1 + rng.below(40)), rng.below(50))
  List.filled_by(count, _ => {
    common = rng.below(256)
    features = feature_widths.map(width => {
      (if rng.below(3) == 0 { rng.below(1 + rng.below(8)) } else { common }) % (1 << width)
    })

    regular = features.first_items(2).sum() % 5
    sample_of(
      features,
      (if rng.below(100) < noise_percent { rng.below(99) } else { regular }) % outcome_count,
    )
  })
}

test "the tree is the one that growing in full would give" (
  seed: u64,
  size: u8,
  scale: u8,
  feature_widths: FeatureWidths,
) {
  samples = varied_samples(seed, Int(size) * (1 + scale % 4), feature_widths)
  expect learn_from(samples, feature_widths) == plain_grow.learn(samples, feature_widths)
}

test "a tree with too many samples for the tables of entropies is the one grown in full" {
  samples = noisy_samples(3, 50_000, 5)
  expect learn_from(samples, widths) == plain_grow.learn(samples, widths)
}
