// Trees in the form that codes outcomes. In a file, a tree has the width of its outcomes, and then
// its nodes from the root down, with each yes side before its no side:
//
//   a branch  a 1, the index of a feature, and the value that it asks about
//   a leaf    a 0, and then for each choice its outcome, its confidence and whether another follows
//
// Only the branches are unpacked. A leaf is read from its bits each time that it's used.
part proofs/forest

import cursor/bits
import ./coder { Chance, Decoder, Encoder }
import ./damage { Damaged }
import ./fields
import ./shortcut { Shortcut, Shortcuts, max_exits }
import ./tree {
  Context, FeatureWidths, Layout, Node, Outcome, Question, Tree, chances, confidence_width,
  max_questions,
}

// Twice the position of a leaf's first choice in the bits, or one more than twice a branch's index.
type Link = u32

inline fn is_branch(link: Link) -> Bool { link & 1 == 1 }

inline fn link_to(place: Int, to_branch: Bool) -> Link {
  u32.of(2 * place + Int(to_branch)) else fail Damaged.malformed
}

// The no side is first, so that an answer is an index.
data Branch { question: Question, sides: [Link; 2] = [0, 0] }

type OutcomeWidth = u8 where it <= 32

// The bits of a choice that follow its outcome.
const choice_tail = confidence_width + 1

data Root { link: Link, outcome_width: OutcomeWidth, shortcut: Shortcut = shortcut.unset }

// `stored` has the bits, and then enough zeros that any of them can be read with a 64-bit load.
pub type Forest {
  stored: List<u8>,
  bit_count: Size,
  roots: List<Root>,
  branches: List<Branch>,
  shortcuts: Shortcuts,
}
  claim is_padded(@stored)
  claim every root in @roots { is_link(root.link, @branches.size, 8 * (@stored.size - 8)) }
  claim are_linked(@branches, @branches.size, 8 * (@stored.size - 8))
  claim @shortcuts.is_empty() or every root in @roots {
    is_shortcut(@shortcuts, root, @branches, 8 * (@stored.size - 8))
  }

pub spec fn Forest.tree_count(self) -> Int { @roots.size }

// Whether the two differ only in their shortcuts.
pub spec fn Forest.has_trees_of(self, other: Forest) -> Bool {
  @stored == other.stored
    and @branches == other.branches
    and @roots.size == other.roots.size
    and every at, root in @roots {
      root.link == other.roots[at].link and root.outcome_width == other.roots[at].outcome_width
    }
}

// A link has a bit's position in 31 bits.
const max_bit_count = 1 << 31

pub fn Forest.new(trees: [Tree], feature_widths: FeatureWidths) -> Forest {
  claim result.tree_count() == trees.size

  var writer = bits.Writer.new()
  for each in trees { put_tree(edit writer, each) }
  stored = writer.finish()
  var reader = bits.reader(stored)
  get(edit reader, trees.size, feature_widths) catch _ { panic("a learned tree can be read back") }
}

// Trees for the commonest letters come first. Masks for thousands more would only take room.
const max_masked_trees = 128

// Makes predictions several times quicker, which pays if there will be many thousands of them.
pub fn Forest.add_shortcuts(edit self) {
  claim @has_trees_of(old self)

  if not @shortcuts.is_empty() { return }

  sizes = branch_counts(@branches)
  spec end = 8 * (@stored.size - 8)
  for tree in 0..@roots.size {
    invariant @roots.size == old @roots.size and every at, root in @roots {
      root.link == (old @roots)[at].link and root.outcome_width == (old @roots)[at].outcome_width
    }

    invariant every done in 0..tree { is_shortcut(@shortcuts, @roots[done], @branches, end) }

    // The branches with the most below them are the likeliest to be reached.
    link = @roots[tree].link
    own = if is_branch(link) { sizes[link / 2..][..sizes[link / 2]] } else { [] }
    exit_count = if tree < max_masked_trees { max_exits } else { 1 }
    left_out = if own.size < exit_count { 0 } else { own.sorted()[own.size - exit_count] }

    var top = shortcut.Top {}
    describe_top(@branches, sizes, left_out, link, edit top)
    @roots[tree].shortcut = @shortcuts.add(top)
  }
}

// Counts each branch along with those below it, which come after it.
fn branch_counts(branches: [Branch]) -> List<Int> {
  claim result.size == branches.size

  var sizes = List.filled(branches.size, 1)
  for at, branch in reverse branches {
    for side in branch.sides {
      if is_branch(side) { sizes[at] += sizes[side / 2] }
    }
  }

  sizes
}

// Describes the branches whose sizes are over `left_out`.
fn describe_top(
  branches: [Branch],
  sizes: [Int],
  left_out: Int,
  link: Link,
  edit top: shortcut.Top,
) {
  proved require every at, branch in branches {
    is_later(branch.sides[0], at) and is_later(branch.sides[1], at)
  }

  proved require every fork in top.forks { fork.end_exit <= top.exits.size }
  claim top.extends(old top)
  claim every context: Context {
    any exit in old top.exits.size..top.exits.size {
      top.takes(context, old top.exits.size, exit)
        and leaf_below(branches, top.exits[exit], context) == leaf_below(branches, link, context)
        and (top.exits[exit] == link or any branch in branches {
          top.exits[exit] == branch.sides[0] or top.exits[exit] == branch.sides[1]
        })
    }
  }

  if not is_branch(link) or sizes[link / 2] <= left_out { return top.exits.push(link) }

  Branch { question, sides } = branches[link / 2]
  first_exit = top.exits.size
  describe_top(branches, sizes, left_out, sides[1], edit top)
  top.forks.push(shortcut.Fork { question, first_exit, end_exit: top.exits.size })
  describe_top(branches, sizes, left_out, sides[0], edit top)
}

// One of a leaf's choices, with its bits and their position. The first stands for the leaf.
pub type Prediction { field: u64, position: u32, outcome_width: OutcomeWidth }

// Whether a choice is among the stored bits, and so is any that it says will follow.
pub spec fn Forest.has_choice(self, choice: Prediction) -> Bool {
  end = choice.position + if choice.is_last() { 0 } else { choice.outcome_width + choice_tail }
  end <= 8 * (@stored.size - 8)
}

pub inline fn Prediction.outcome(self) -> Outcome { u32.wrap(@field >> choice_tail) }

inline fn Prediction.chance(self) -> Chance { chances[Int((@field >> 1) % chances.size)] }

inline fn Prediction.is_last(self) -> Bool { @field & 1 == 0 }

inline fn Forest.choice_at(self, position: u32, outcome_width: OutcomeWidth) -> Prediction {
  proved require position <= 8 * (@stored.size - 8)
  claim @has_choice(result)
    and result.position == position
    and result.outcome_width == outcome_width

  field = bits_at(@stored, position, outcome_width + choice_tail)
  Prediction { field, position, outcome_width }
}

inline fn bits_at(stored: [u8], position: u32, count: u8) -> u64 {
  proved require position / 8 + 8 <= stored.size, 1 <= count <= 57
  claim if result & 1 == 1 { stored[(position + count - 1) / 8] != 0 } by {
    cases position % 8, (position % 8 + count - 1) / 8
  }

  (stored.load_be64(position / 8) <<% (position % 8)) >> (64 - count)
}

inline fn Forest.choice_after(self, choice: Prediction) -> Prediction {
  proved require @has_choice(choice), not choice.is_last()
  claim @has_choice(result) and result.position > choice.position

  @choice_at(choice.position + choice.outcome_width + choice_tail, choice.outcome_width)
}

pub inline fn Forest.predict(self, tree: Size, context: Context) -> Prediction {
  require tree < @roots.size
  claim never panics
  claim terminates

  // It's the leaf that the questions lead to, with shortcuts or without.
  claim result
    == @choice_at(leaf_below(@branches, @roots[tree].link, context) / 2, @roots[tree].outcome_width)
  claim @has_choice(result)

  root = @roots[tree]
  var link = if not @shortcuts.is_empty() and @shortcuts.covers(context) {
    @shortcuts.follow(root.shortcut, context)
  } else {
    root.link
  }

  while is_branch(link) {
    invariant is_link(link, @branches.size, 8 * (@stored.size - 8))
    invariant leaf_below(@branches, link, context) == leaf_below(@branches, root.link, context)
    decreases if is_branch(link) { @branches.size - link / 2 } else { 0 }

    branch = @branches[link / 2]
    link = branch.sides[Int(branch.question.holds(context))]
  }

  @choice_at(link / 2, root.outcome_width)
}

// Answers the leaf's choices in turn, and spells the outcome out if it's none of them. No bits are
// spent on a choice that both ends know to be ruled out.
pub inline fn Forest.encode(
  self,
  edit encoder: Encoder,
  leaf: Prediction,
  actual: Outcome,
  ruled_out: Outcome? = none,
) {
  proved require @has_choice(leaf)

  var choice = leaf
  while choice.outcome() != actual {
    if ruled_out != choice.outcome() { encoder.put(false, choice.chance()) }
    if choice.is_last() { return encoder.put_plain(actual, leaf.outcome_width) }
    choice = @choice_after(choice)
  }

  encoder.put(true, choice.chance())
}

pub inline fn Forest.decode(
  self,
  edit decoder: Decoder,
  leaf: Prediction,
  ruled_out: Outcome? = none,
) -> Outcome {
  proved require @has_choice(leaf)
  claim if succeeds {
    decoder.room() <= (old decoder).room() - Int(ruled_out is none)
  }

  claim never panics
  claim terminates

  var choice = leaf
  loop {
    invariant @has_choice(choice) and decoder.room() <= (old decoder).room()
    decreases 8 * @stored.size - choice.position

    if ruled_out != choice.outcome() and decoder.get(choice.chance()) { return choice.outcome() }
    if choice.is_last() { return decoder.get_plain(leaf.outcome_width) }
    choice = @choice_after(choice)
  }
}

// The number of trees and the features' widths aren't written, since the reader knows those.
pub fn put(edit writer: bits.Writer, forest: Forest) {
  var reader = bits.reader(forest.stored)
  copy_bits(edit reader, forest.bit_count, edit writer) catch _ { panic("the bits were counted") }
}

fn copy_bits(edit reader: bits.Reader, count: Size, edit writer: bits.Writer) {
  claim if succeeds { fields.written(writer) == fields.written(old writer) + count }

  for done in 0..count / 32 {
    invariant fields.written(writer) == fields.written(old writer) + 32 * done

    fields.put_bits(edit writer, fields.get_bits(edit reader, 32), 32)
  }

  fields.put_bits(edit writer, fields.get_bits(edit reader, count % 32), count % 32)
}

fn put_tree(edit writer: bits.Writer, tree: Tree) {
  fields.put_number(edit writer, u32(tree.layout.outcome_width))
  put_node(edit writer, tree.layout, tree.root)
}

fn put_node(edit writer: bits.Writer, layout: Layout, node: Node) {
  // Pruning goes by this size.
  claim fields.written(writer) == fields.written(old writer) + layout.stored_size(node)

  fields.put_flag(edit writer, node is :branch(_, _, _))
  match node {
    :branch(question, yes, no) => {
      fields.put_bits(edit writer, question.feature, fields.width_for(layout.feature_widths.size))
      fields.put_bits(edit writer, question.value, layout.feature_widths[question.feature])
      put_node(edit writer, layout, yes)
      put_node(edit writer, layout, no)
    }
    :leaf(leaf) => for rank, choice in leaf {
      invariant fields.written(writer) == fields.written(old writer) + layout.stored_leaf_size(rank)

      fields.put_bits(edit writer, choice.outcome, layout.outcome_width)
      fields.put_bits(edit writer, choice.confidence, confidence_width)
      fields.put_flag(edit writer, rank + 1 < leaf.size)
    }
  }
}

pub fn get(edit reader: bits.Reader, tree_count: Size, feature_widths: FeatureWidths) -> Forest {
  claim if succeeds { result.tree_count() == tree_count }

  var start = copy reader, roots = List<Root>(), branches = List<Branch>()

  // Room that isn't used costs nothing, but moving a list touches new pages.
  branches.reserve(min(min(tree_count, 64) * 64, reader.remaining() / 16))
  for done in 0..tree_count {
    invariant roots.size == done and start.position <= reader.position

    outcome_width = OutcomeWidth.of(fields.get_number(edit reader)) else fail Damaged.malformed
    link = get_tree(edit reader, start.position, feature_widths, outcome_width, edit branches)
    roots.push(Root { link, outcome_width })
  }

  bit_count = Size.of(reader.position - start.position) else fail Damaged.malformed
  if bit_count > max_bit_count { fail Damaged.malformed }

  var room = List<u8>()
  room.reserve_exact(bit_count / 8 + 16)
  var writer = bits.Writer.append_to(room)
  copy_bits(edit start, bit_count, edit writer)
  var stored = writer.finish()
  prove stored.size == bit_count.ceil_div(8)
  stored.put_le64(0)
  Forest { stored, bit_count, roots, branches, shortcuts: Shortcuts(feature_widths.max() else 0) }
}

// Positions are counted from `origin`.
simd fn get_tree(
  edit reader: bits.Reader,
  origin: Size,
  feature_widths: FeatureWidths,
  outcome_width: OutcomeWidth,
  edit branches: List<Branch>,
) -> Link {
  proved require are_linked(branches, branches.size, reader.position - origin),
    origin <= reader.position
  claim if succeeds {
    old reader.position <= reader.position
      and old branches.size <= branches.size
      and is_link(result, branches.size, reader.position - origin)
      and are_linked(branches, branches.size, reader.position - origin)
  }

  index_width = fields.width_for(feature_widths.size)
  var input = reader
  root = next_link(input, origin, branches.size)

  // Each of these is a branch whose no side is still to come, and the questions above that side.
  var waiting = [(0, 0); max_questions], waiting_count = 0, depth = 0, link = root
  loop {
    invariant 0 <= waiting_count <= depth <= max_questions
    invariant every at in 0..waiting_count {
      0 <= waiting[at].0 < branches.size and at < waiting[at].1 <= max_questions
    }

    // Only `link` may be to a node that hasn't been read.
    invariant reader.position <= input.position and old branches.size <= branches.size
    invariant link / 2 == if is_branch(link) { branches.size } else { input.position + 1 - origin }
    invariant is_link(root, branches.size + link % 2, input.position + 1 - origin)
    invariant are_linked(branches, branches.size + link % 2, input.position + 1 - origin)

    if is_branch(link) {
      window = input.peek() <<% 1
      feature = Int((window >> 1) >> (63 - index_width))
      if depth >= max_questions or feature >= feature_widths.size { fail Damaged.malformed }
      value = u8.wrap(
        fields.get_bits(edit input, 1 + index_width + feature_widths[feature])
          % (u32(1) << feature_widths[feature])
      )
      depth += 1
      waiting[waiting_count] = (branches.size, depth)
      waiting_count += 1
      link = next_link(input, origin, branches.size + 1)
      branches.push(Branch { question: Question { feature: u8(feature), value }, sides: [0, link] })
    } else {
      skip_leaf(edit input, outcome_width)
      if waiting_count == 0 { break }
      waiting_count -= 1
      link = next_link(input, origin, branches.size)
      branches[waiting[waiting_count].0].sides[0] = link
      depth = waiting[waiting_count].1
    }
  }

  reader = input
  root
}

// Returns the link that the reader's next node will have.
inline fn next_link(reader: bits.Reader, origin: Size, branch_count: Size) -> Link {
  to_branch = reader.peek() >> 63 == 1
  link_to(if to_branch { branch_count } else { reader.position + 1 - origin }, to_branch)
}

// For each width of outcome, a 1 at the last bit of each choice that fits in a reader's peek.
const choice_ends = List.filled_by(33, outcome_width => {
  var ends = u64(0)
  for end in 1..=57 {
    if end % (outcome_width + choice_tail) == 0 { ends |= u64(1) << (64 - end) }
  }

  ends
})

inline fn skip_leaf(edit reader: bits.Reader, outcome_width: OutcomeWidth) {
  claim if succeeds { reader.position > old reader.position }

  ends = choice_ends[outcome_width]
  {
    reader.skip(1)
    while ends & ~reader.peek() == 0 {
      invariant reader.position > old reader.position

      reader.skip(64 - ends.trailing_zeros())
    }

    reader.skip((ends & ~reader.peek()).leading_zeros() + 1)
  } catch _ {
    fail Damaged.malformed
  }
}
