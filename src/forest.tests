import random
import ./helpers
import ./tree { Choice, max_features }

const small_layout = Layout { feature_widths: [5, 5, 2], outcome_width: 3 }

fn leaf_of(outcomes: [Outcome]) -> Node {
  :leaf(outcomes.map(outcome => Choice { outcome, confidence: 12 }))
}

// Predicts 1 if the second feature is 9, and otherwise 2, with 5 as its usual correction.
fn small_tree() -> Tree {
  question = Question { feature: 1, value: 9 }
  Tree { layout: small_layout, root: :branch(question, leaf_of([1]), leaf_of([2, 5])) }
}

pub fn branch_count(learned: Forest) -> Size { learned.branches.size }

fn forest_of(only: Tree) -> Forest { Forest([only], only.layout.feature_widths) }

fn written(tree: Tree) -> List<u8> {
  var writer = bits.Writer.new()
  put_tree(edit writer, tree)
  writer.finish()
}

fn read_back(tree: Tree) -> Forest {
  bytes = written(tree)
  var reader = bits.reader(bytes)
  get(edit reader, 1, small_layout.feature_widths)
}

fn small_leaf(value: u8) -> Prediction {
  forest_of(small_tree()).predict(0, tree.context_of([value; max_features]))
}

expect small_leaf(9).outcome() == 1
expect small_leaf(8).outcome() == 2

test "any outcome can be coded, whether or not its leaf expects it" {
  leaf = small_leaf(each(8, 9))
  outcome = u32(each(0..8))
  var encoder = Encoder.new()
  forest_of(small_tree()).encode(edit encoder, leaf, outcome)
  message = encoder.finish()

  var decoder = Decoder.new(message)
  expect forest_of(small_tree()).decode(edit decoder, leaf) == outcome
}

test "a tree reads back, and occupies the bits that its layout says" {
  bytes = written(small_tree())
  var reader = bits.reader(bytes)
  expect get(edit reader, 1, small_layout.feature_widths) == forest_of(small_tree())

  question_size = small_layout.question_size(Question { feature: 1, value: 9 })
  expect (question_size, small_layout.leaf_size(1), small_layout.leaf_size(2)) == (8, 9, 17)
  expect reader.position == 5 + 8 + 9 + 17  // The outcomes' width takes the first five.
}

test "a tree that's too deep is refused" {
  var tree = Tree { layout: small_layout, root: leaf_of([0]) }
  question = Question { feature: 0, value: 0 }
  for _ in 0..max_questions { tree.root = :branch(question, leaf_of([1]), tree.root) }
  expect read_back(tree) == forest_of(tree)

  tree.root = :branch(question, leaf_of([1]), tree.root)
  expect read_back(tree) fails Damaged.malformed
}

test "a question about a feature that doesn't exist is refused" {
  layout = Layout { feature_widths: [5, 5, 2, 2], outcome_width: 3 }
  root = Node.branch(Question { feature: 3, value: 0 }, leaf_of([1]), leaf_of([2]))
  expect read_back(Tree { layout, root }) fails Damaged.malformed
}

fn random_node(edit rng: random.Rng, leaf_count: Size) -> Node {
  if leaf_count == 1 { return leaf_of([u32(rng.below(1 << 20)), 0]) }

  question = Question { feature: u8(rng.below(max_features)), value: u8(rng.below(4)) }
  yes_count = 1 + rng.below(leaf_count - 1)
  :branch(question, random_node(edit rng, yes_count), random_node(edit rng, leaf_count - yes_count))
}

test "a shortcut leads to the leaf that the questions do" (seed: u64) {
  var rng = random.new(seed)
  layout = Layout { feature_widths: List.filled(max_features, 2), outcome_width: 20 }
  trees = [1, 2, 65, max_exits, max_exits + 1, 3 * max_exits].map(leaf_count => {
    Tree { layout, root: random_node(edit rng, leaf_count) }
  })

  var quick = Forest(trees, layout.feature_widths)
  quick.add_shortcuts()
  for _ in 0..50 {
    context = List.filled_by(max_features, _ => u8(rng.below(4))).load_le64(0)
    for at, each in trees {
      expect quick.predict(at, context).outcome() == helpers.leaf_for(each.root, context)[0].outcome
    }
  }
}

test "a value that's too large for the masks doesn't reach another tree's" (value: u8) {
  other = Node.branch(Question { feature: 1, value: 0 }, leaf_of([3]), leaf_of([4]))
  plain = Forest([small_tree(), Tree { layout: small_layout, root: other }], [5, 5, 2])
  var quick = copy plain
  quick.add_shortcuts()
  for context in [value, 32 + 9].map(second => tree.context_of([0, second])) {
    expect quick.predict(0, context) == plain.predict(0, context)
  }
}
