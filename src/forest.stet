// Trees in the flat form that codes outcomes. In a file, a tree has the width of its outcomes, and
// then its nodes from the root down, with each yes side before its no side:
//
//   a branch  a 1, the index of a feature, and the value that it asks about
//   a leaf    a 0, and then for each choice its outcome, its confidence and whether another follows
import cursor/bits
import ./coder { Decoder, Encoder, Width, certain }
import ./damage { Damaged }
import ./fields
import ./shortcut { Shortcut, Shortcuts, max_exits }
import ./tree {
  Context, FeatureWidths, Node, Outcome, Question, Tree, chances, confidence_width, max_features,
  max_questions,
}

// Cells are in the same order as in the file, so a branch's yes side is the next cell.
type Cell =
  | branch(question: Question, no: Place)
  | choice(is_last: Bool, chance: ShortChance, outcome: Outcome)

type ShortChance = u16 where 0 < it < certain

// The index of a node's first cell.
type Place = u32

data Root { place: Place, outcome_width: u8 where it <= 32, shortcut: Shortcut = shortcut.stay }

// The leaf that a context leads to.
pub type Prediction { pub readonly outcome: Outcome, tree: Size, place: Size }

pub type Forest {
  feature_widths: FeatureWidths,
  roots: List<Root> = [],
  cells: List<Cell> = [],
  shortcuts: Shortcuts = Shortcuts(),
}

pub fn Forest.new(trees: [Tree], feature_widths: FeatureWidths) -> Forest {
  var forest = Forest { feature_widths }
  for each in trees {
    outcome_width = u8(each.layout.outcome_width)
    forest.roots.push(Root { place: u32(forest.cells.size), outcome_width })
    flatten(each.root, edit forest.cells)
  }

  forest
}

fn flatten(node: Node, edit cells: List<Cell>) {
  match node {
    :branch(question, yes, no) => {
      place = cells.size
      cells.push(:branch(question, 0))
      flatten(yes, edit cells)
      cells[place] = :branch(question, u32(cells.size))
      flatten(no, edit cells)
    }
    :leaf(leaf) => for rank, choice in leaf {
      cells.push(:choice(rank + 1 == leaf.size, u16(chances[choice.confidence]), choice.outcome))
    }
  }
}

pub fn Forest.branch_count(self) -> Size { @cells.count(cell => cell is :branch(_, _)) }

// Makes predictions several times quicker, which pays if there will be many thousands of them.
pub fn Forest.add_shortcuts(edit self) {
  if not @shortcuts.is_empty() { return }

  value_count = 1 << (@feature_widths.max() else 0)
  for tree in 0..min(@roots.size, max_shortcuts) {
    start = @roots[tree].place
    if @cells[start] is not :branch(_, _) { continue }

    // The branches with the most below them are the likeliest to be reached.
    end: Size = if @roots.get(tree + 1) is some(next) { next.place } else { @cells.size }
    var sizes = List<Size>()
    list_branch_sizes(@cells, start, end, edit sizes)
    left_out = if sizes.size < max_exits { 0 } else { sizes.sorted()[sizes.size - max_exits] }

    var top = shortcut.Top {}
    describe_top(@cells, start, end, left_out, edit top)
    @roots[tree].shortcut = @shortcuts.add(top, start, value_count)
  }
}

// Trees for the commonest letters come first. Shortcuts for thousands more would only take room.
const max_shortcuts = 128

// Lists the number of cells in each branch of the node that's in `cells[start..end]`.
fn list_branch_sizes(cells: [Cell], start: Size, end: Size, edit sizes: List<Size>) {
  :branch(_, no) = cells[start] else return
  sizes.push(end - start)
  list_branch_sizes(cells, start + 1, no, edit sizes)
  list_branch_sizes(cells, no, end, edit sizes)
}

// Describes the branches that have more cells than `left_out`.
fn describe_top(cells: [Cell], start: Size, end: Size, left_out: Size, edit top: shortcut.Top) {
  if end - start > left_out and cells[start] is :branch(question, no) {
    first_exit = top.exits.size
    describe_top(cells, start + 1, no, left_out, edit top)
    top.forks.push(shortcut.Fork { question, first_exit, end_exit: top.exits.size })
    describe_top(cells, no, end, left_out, edit top)
  } else {
    top.exits.push(u32(start))
  }
}

pub inline fn Forest.predict(self, tree: Size, context: Context) -> Prediction {
  root = @roots[tree]
  var place: Size = root.place
  if not @shortcuts.is_empty() { place += @shortcuts.follow(root.shortcut, context) }
  loop {
    match @cells[place] {
      :choice(_, _, outcome) => return Prediction { outcome, tree, place }
      :branch(question, no) => place = if question.holds(context) { place + 1 } else { no }
    }
  }
}

// Answers the leaf's choices in turn, and spells the outcome out if it's none of them. No bits are
// spent on a choice that both ends know to be ruled out.
pub inline fn Forest.encode(
  self,
  edit encoder: Encoder,
  leaf: Prediction,
  actual: Outcome,
  ruled_out: Outcome? = none,
) {
  var place = leaf.place
  while @cells[place] is :choice(is_last, chance, outcome) {
    if outcome == actual {
      encoder.put(true, chance)
      return
    }

    if ruled_out != outcome { encoder.put(false, chance) }
    if is_last { break }
    place += 1
  }

  encoder.put_plain(actual, @roots[leaf.tree].outcome_width)
}

pub inline fn Forest.decode(
  self,
  edit decoder: Decoder,
  leaf: Prediction,
  ruled_out: Outcome? = none,
) -> Outcome {
  var place = leaf.place
  while @cells[place] is :choice(is_last, chance, outcome) {
    if ruled_out != outcome and decoder.get(chance) { return outcome }
    if is_last { break }
    place += 1
  }

  decoder.get_plain(@roots[leaf.tree].outcome_width)
}

// The number of trees and the features' widths aren't written, since whoever reads them knows
// those.
pub fn put(edit writer: bits.Writer, forest: Forest) {
  for root in forest.roots {
    fields.put_number(edit writer, root.outcome_width)
    forest.put_node(edit writer, root.place, root.outcome_width)
  }
}

fn Forest.put_node(self, edit writer: bits.Writer, start: Size, outcome_width: Width) {
  fields.put_flag(edit writer, @cells[start] is :branch(_, _))
  if @cells[start] is :branch(question, no) {
    writer.put(question.feature, fields.width_for(@feature_widths.size))
    writer.put(question.value, @feature_widths[question.feature])
    @put_node(edit writer, start + 1, outcome_width)
    @put_node(edit writer, no, outcome_width)
  }

  var place = start
  while @cells[place] is :choice(is_last, chance, outcome) {
    confidence = chances.find(chance) else panic("each chance came from that table")
    writer.put(outcome, outcome_width)
    writer.put(confidence, confidence_width)
    fields.put_flag(edit writer, not is_last)
    if is_last { break }
    place += 1
  }
}

pub fn get(edit reader: bits.Reader, tree_count: Size, feature_widths: FeatureWidths) -> Forest {
  var forest = Forest { feature_widths }
  for _ in 0..tree_count {
    outcome_width = Width.of(fields.get_number(edit reader)) else fail Damaged.malformed
    forest.roots.push(Root { place: forest.next_place(), outcome_width: u8(outcome_width) })
    forest.get_node(edit reader, outcome_width, max_questions)
  }

  forest
}

fn Forest.next_place(self) -> Place { u32.of(@cells.size) else fail Damaged.malformed }

fn Forest.get_node(edit self, edit reader: bits.Reader, outcome_width: Width, questions_left: u8) {
  decreases questions_left

  if not fields.get_flag(edit reader) { return @get_leaf(edit reader, outcome_width) }

  feature = fields.get_bits(edit reader, fields.width_for(@feature_widths.size))
  if questions_left == 0 or feature >= @feature_widths.size { fail Damaged.malformed }
  value = fields.get_bits(edit reader, @feature_widths[feature])
  question = Question { feature: u8(feature), value: u8(value) }

  place = @cells.size
  @cells.push(:branch(question, 0))
  @get_node(edit reader, outcome_width, questions_left - 1)
  @cells[place] = :branch(question, @next_place())
  @get_node(edit reader, outcome_width, questions_left - 1)
}

fn Forest.get_leaf(edit self, edit reader: bits.Reader, outcome_width: Width) {
  loop {
    stored = reader.unsigned(outcome_width + confidence_width + 1) catch _ {
      fail Damaged.malformed
    }

    is_last = stored & 1 == 0
    chance = chances[(stored >> 1) % chances.size]
    @cells.push(:choice(is_last, u16(chance), u32(stored >> (confidence_width + 1))))
    if is_last { return }
  }
}
