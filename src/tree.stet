// Decision trees, which predict an outcome from its context, and code it in few bits if they're
// right. A tree is stored from its root down, with each yes side before its no side:
//
//   a branch  a 1, the index of a feature, and the value that it asks about
//   a leaf    a 0, and then for each choice its outcome, its confidence and whether another follows
import cursor/bits
import ./coder { Chance, Decoder, Encoder, Width }
import ./damage { Damaged }
import ./fields

pub type Outcome = u32

// The features that a tree can ask about, such as the letter that comes next.
pub type Context = [u8; max_features]
pub type Feature = u8 where it < max_features

pub const max_features = 16

pub data Question { feature: Feature, value: u8 }

pub fn Question.holds(self, context: Context) -> Bool { context[@feature] == @value }

// An index into `chances`.
pub type Confidence = u8 where it < 1 << confidence_width

const confidence_width = 4

pub const chances: [Chance; 1 << confidence_width] = [
  200, 420, 700, 1050, 1500, 2000, 2480, 2900, 3250, 3550, 3780, 3930, 4020, 4070, 4090, 4095,
]

// `confidence` gives the chance of the outcome, once a leaf's earlier choices have been turned
// down.
pub data Choice { outcome: Outcome, confidence: Confidence }

// The first choice is the prediction, and the others are its usual corrections.
pub type Leaf = List<Choice> where it.size > 0

pub type Node = leaf(Leaf) | branch(question: Question, yes: Node, no: Node)

pub fn Node.leaf_for(self, context: Context) -> read Leaf {
  from self

  var node: read Node = self
  loop {
    match node {
      :leaf(leaf) => return leaf
      :branch(question, yes, no) => node = if question.holds(context) { yes } else { no }
    }
  }
}

// The number of bits in the value of each feature that's in use.
pub type FeatureWidths = List<FeatureWidth> where it.size <= max_features
pub type FeatureWidth = Int where 0 <= it <= 8

// The sizes of the fields in which a tree is stored.
pub data Layout { feature_widths: FeatureWidths, outcome_width: Width }

// Returns the bits that a branch occupies, without its two sides.
pub fn Layout.question_size(self, question: Question) -> Size {
  1 + @index_width() + @feature_widths[question.feature]
}

pub fn Layout.leaf_size(self, choice_count: Size) -> Size {
  1 + choice_count * (@outcome_width + confidence_width + 1)
}

fn Layout.index_width(self) -> Width { fields.width_for(@feature_widths.size) }

// No leaf is behind more questions than this, which bounds a lookup's time and stack.
pub const max_questions = 64

pub data Tree { layout: Layout, root: Node }

pub fn Tree.predict(self, context: Context) -> Outcome { @root.leaf_for(context)[0].outcome }

pub fn Tree.encode(self, edit encoder: Encoder, context: Context, outcome: Outcome) {
  @layout.encode(edit encoder, @root.leaf_for(context), outcome, _ => true)
}

pub fn Tree.decode(self, edit decoder: Decoder, context: Context) -> Outcome {
  @layout.decode(edit decoder, @root.leaf_for(context), _ => true)
}

// Answers the leaf's choices in turn, and spells the outcome out if it's none of them. No bits are
// spent on a choice that both ends know to be impossible.
pub fn Layout.encode(
  self,
  edit encoder: Encoder,
  leaf: Leaf,
  outcome: Outcome,
  is_possible: fn(Outcome) -> Bool,
) {
  require Int(outcome) < 1 << @outcome_width

  for choice in leaf {
    if not is_possible(choice.outcome) { continue }
    encoder.put(choice.outcome == outcome, chances[choice.confidence])
    if choice.outcome == outcome { return }
  }

  encoder.put_plain(outcome, @outcome_width)
}

pub fn Layout.decode(
  self,
  edit decoder: Decoder,
  leaf: Leaf,
  is_possible: fn(Outcome) -> Bool,
) -> Outcome {
  for choice in leaf {
    if is_possible(choice.outcome) and decoder.get(chances[choice.confidence]) {
      return choice.outcome
    }
  }

  decoder.get_plain(@outcome_width)
}

// The features' widths aren't written, since whoever reads the tree knows them.
pub fn put(edit writer: bits.Writer, tree: Tree) {
  fields.put_number(edit writer, u32(tree.layout.outcome_width))
  put_node(edit writer, tree.layout, tree.root)
}

fn put_node(edit writer: bits.Writer, layout: Layout, node: Node) {
  fields.put_flag(edit writer, node is :branch(_, _, _))
  match node {
    :branch(question, yes, no) => {
      writer.put(question.feature, layout.index_width())
      writer.put(question.value, layout.feature_widths[question.feature])
      put_node(edit writer, layout, yes)
      put_node(edit writer, layout, no)
    }
    :leaf(leaf) => for rank, choice in leaf {
      writer.put(choice.outcome, layout.outcome_width)
      writer.put(choice.confidence, confidence_width)
      fields.put_flag(edit writer, rank + 1 < leaf.size)
    }
  }
}

pub fn get(edit reader: bits.Reader, feature_widths: FeatureWidths) -> Tree {
  outcome_width = Width.of(fields.get_number(edit reader)) else fail Damaged.malformed
  layout = Layout { feature_widths, outcome_width }
  root = get_node(edit reader, layout, max_questions)
  Tree { layout, root }
}

fn get_node(edit reader: bits.Reader, layout: Layout, questions_left: u8) -> Node {
  decreases questions_left

  if not fields.get_flag(edit reader) { return :leaf(get_leaf(edit reader, layout)) }

  feature = fields.get_bits(edit reader, layout.index_width())
  if questions_left == 0 or feature >= layout.feature_widths.size { fail Damaged.malformed }
  value = fields.get_bits(edit reader, layout.feature_widths[feature])
  yes = get_node(edit reader, layout, questions_left - 1)
  no = get_node(edit reader, layout, questions_left - 1)
  :branch(Question { feature: u8(feature), value: u8(value) }, yes, no)
}

fn get_leaf(edit reader: bits.Reader, layout: Layout) -> Leaf {
  var choices = List<Choice>()
  loop {
    outcome = fields.get_bits(edit reader, layout.outcome_width)
    choices.push(Choice { outcome, confidence: u8(fields.get_bits(edit reader, confidence_width)) })
    if not fields.get_flag(edit reader) { return choices }
  }
}
