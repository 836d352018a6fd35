// Collects the samples for a forest, and learns its trees from them, on all cores.
import parallel
import ./estimate { Tally }
import ./forest { Forest }
import ./grow
import ./numbering { Numbering }
import ./tree { Context, FeatureWidths, Outcome, Tree }

const blocks_per_batch = 96

// A sample's kind stands for its tree and its outcome.
pub type Samples { kinds: Numbering, contexts: List<Context> = [], kind_of: List<u32> = [] }

inline fn key_of(tree: Size, outcome: Outcome) -> u64 { (u64(tree) << 32) | u64(outcome) }

pub inline fn Samples.add(edit self, tree: Size, context: Context, outcome: Outcome) {
  @contexts.push(context)
  @kind_of.push(@kinds.number(key_of(tree, outcome)))
}

// Samples that are sorted by their keys.
data Batch { contexts: List<Context>, buckets: List<Bucket> }

// Where a batch has the samples of one kind.
data Bucket { key: u64, start: Size, end: Size }

fn Samples.sorted(self) -> Batch {
  var buckets = @kinds.keys.map(key => Bucket { key, start: 0, end: 0 })
  var places = List.filled(buckets.size, 0), total = 0
  for kind in @kind_of { places[kind] += 1 }
  for kind, edit bucket in buckets {
    bucket.start = total
    total += replace(edit places[kind], total)
    bucket.end = total
  }

  var contexts = List.filled(total, u64(0))
  for at, kind in @kind_of {
    contexts[places[kind]] = @contexts[at]
    places[kind] += 1
  }

  buckets.sort_by_int(bucket => Int(bucket.key))
  Batch { contexts, buckets }
}

// `collect` adds the samples of one block of words.
pub fn learn_forest(
  tree_count: Size,
  feature_widths: FeatureWidths,
  block_count: Size,
  collect: pure fn(Size, edit Samples),
) -> Forest {
  claim result.tree_count() == tree_count

  batches = parallel.filled_by(block_count.ceil_div(blocks_per_batch), batch => {
    var samples = Samples { kinds: Numbering() }
    first = batch * blocks_per_batch
    for block in first..min(first + blocks_per_batch, block_count) { collect(block, edit samples) }
    samples.sorted()
  })

  // The largest trees come first, so they're handed out one at a time.
  var trees = List<Tree?>.filled(tree_count, none)
  trees.threaded_each((at, edit learned) => { learned = learn_tree(batches, at, feature_widths) })
  Forest(trees.map(learned => learned else panic("each tree was learned")), feature_widths)
}

fn learn_tree(batches: [Batch], tree: Size, feature_widths: FeatureWidths) -> Tree {
  var slices = List<(Outcome, [Context])>()
  for batch in batches {
    for bucket in batch.buckets[
      batch.buckets.partition_point(bucket => bucket.key < key_of(tree, 0))..
    ] {
      if bucket.key >= key_of(tree + 1, 0) { break }
      slices.push((u32(bucket.key - key_of(tree, 0)), batch.contexts[bucket.start..bucket.end]))
    }
  }

  slices.sort_by_int(slice => slice.0)
  var contexts = List<Context>()
  contexts.reserve_exact(slices.sum(slice => slice.1.size))
  for slice in slices { contexts.extend(slice.1) }

  tallies = slices
    .chunks_by(slice => slice.0)
    .map(same => Tally { outcome: same[0].0, count: same.sum(slice => slice.1.size) })
  grow.learn(contexts, tallies, feature_widths)
}
