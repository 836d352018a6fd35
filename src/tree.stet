// Decision trees, which predict an outcome from its context, and code it in few bits if they're
// right. This is the form in which they're learned. A forest stores them and codes with them.
import ./coder { Chance, Width }
import ./fields

pub type Outcome = u32

// The features that a tree can ask about, such as the letter that comes next. Each is a byte, and
// the first is the lowest.
pub type Context = u64
pub type Feature = u8 where it < max_features

pub const max_features = 8

pub inline fn context_of<n>(features: [u8; n]) -> Context {
  var context = u64(0)
  for at in 0..n { context |= u64(features[at]) << (8 * at) }
  context
}

pub inline fn value_in(context: Context, feature: Feature) -> u8 {
  u8.wrap(context >> (8 * feature))
}

pub data Question { feature: Feature, value: u8 }

pub fn Question.holds(self, context: Context) -> Bool { value_in(context, @feature) == @value }

// An index into `chances`.
pub type Confidence = u8 where it < 1 << confidence_width

pub const confidence_width = 4

pub const chances: [Chance; 1 << confidence_width] = [
  200, 420, 700, 1050, 1500, 2000, 2480, 2900, 3250, 3550, 3780, 3930, 4020, 4070, 4090, 4095,
]

// `confidence` gives the chance of the outcome, once a leaf's earlier choices have been turned
// down.
pub data Choice { outcome: Outcome, confidence: Confidence }

// The first choice is the prediction, and the others are its usual corrections.
pub type Leaf = List<Choice> where it.size > 0

pub type Node = leaf(Leaf) | branch(question: Question, yes: Node, no: Node)

// The number of bits in the value of each feature that's in use.
pub type FeatureWidths = List<FeatureWidth> where it.size <= max_features
pub type FeatureWidth = Int where 0 <= it <= 8

// The sizes of the fields in which a tree is stored.
pub data Layout { feature_widths: FeatureWidths, outcome_width: Width }

// Returns the bits that a branch occupies, without its two sides.
pub fn Layout.question_size(self, question: Question) -> Size {
  1 + @index_width() + @feature_widths[question.feature]
}

pub fn Layout.leaf_size(self, choice_count: Size) -> Size {
  1 + choice_count * (@outcome_width + confidence_width + 1)
}

// The bits that a node and all below it take in a file.
pub spec fn Layout.stored_size(self, node: Node) -> Int {
  match node {
    :leaf(leaf) => @stored_leaf_size(leaf.size)
    :branch(question, yes, no) =>
      @stored_question_size(question) + @stored_size(yes) + @stored_size(no)
  }
}

pub spec fn Layout.stored_leaf_size(self, choice_count: Int) -> Int {
  1 + choice_count * (@outcome_width + 5)
}

pub spec fn Layout.stored_question_size(self, question: Question) -> Int {
  1 + @index_width() + (@feature_widths.get(question.feature) else 0)
}

fn Layout.index_width(self) -> Width { fields.width_for(@feature_widths.size) }

// No leaf is behind more questions than this, which bounds a lookup's time and stack.
pub const max_questions = 64

pub data Tree { layout: Layout, root: Node }
