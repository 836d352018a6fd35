import random
import ./plain_grow { Sample }

test "each tree gets its own samples, in order, from all the batches" (seed: u64) {
  var rng = random.new(seed)
  all = List.filled_by(rng.below(4 * blocks_per_batch), _ => {
    value = rng.below(4)
    (2 * rng.below(2), Sample { context: u64(value), outcome: u32(value + rng.below(2)) })
  })

  learned = learn_forest(3, [2], all.size, (at, edit samples) => {
    samples.add(all[at].0, all[at].1.context, all[at].1.outcome)
  })

  by_tree = List.filled_by(3, tree => all.filter(pair => pair.0 == tree).map(pair => pair.1))
  expect learned == Forest(by_tree.map(own => plain_grow.learn(own, [2])), [2])
}
