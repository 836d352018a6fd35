// Answers all the questions at the top of a tree at once, with no branch to mispredict.
//
// The top's exits are numbered with each yes side first. For each value of each feature, a mask
// rules out the exits on the yes side of the questions that it answers no to. A context takes the
// first exit that none of its features rules out.
import arrays
import ./tree { Context, Question, max_features }

pub const max_exits = 64 * mask_words

const mask_words = 2

type Mask = [u64; mask_words]

const all_exits: Mask = [u64.max_value(); mask_words]

// A question, and the exits on its yes side.
pub data Fork { question: Question, first_exit: Size, end_exit: Size }

// An exit is the place of a leaf, or of a branch that's left out.
pub data Top { forks: List<Fork> = [], exits: List<u32> = [] }

pub type Shortcut { first_row: u32, first_exit: u32 }

// It rules nothing out, and its first exit is where it starts.
pub const stay = Shortcut { first_row: 0, first_exit: 0 }

// A row has each feature's mask for one value.
pub type Shortcuts { rows: List<[Mask; max_features]> = [], distances: List<u32> = [] }

pub fn Shortcuts.new() -> Shortcuts { Shortcuts {} }

pub fn Shortcuts.is_empty(self) -> Bool { @rows.is_empty() }

// Every feature's values have to be below `value_count`, which is the same in each call.
pub fn Shortcuts.add(edit self, top: Top, start: u32, value_count: Size) -> Shortcut {
  if @is_empty() { _ = @add_open([start], start, value_count) }

  added = @add_open(top.exits, start, value_count)
  for fork in top.forks {
    kept: Mask = arrays.filled_by(
      word => bits_below(fork.first_exit - 64 * word) | ~bits_below(fork.end_exit - 64 * word)
    )
    for value, edit row in @rows[added.first_row..] {
      if value != fork.question.value { narrow(edit row[fork.question.feature], kept) }
    }
  }

  added
}

fn Shortcuts.add_open(edit self, exits: [u32], start: u32, value_count: Size) -> Shortcut {
  added = Shortcut { first_row: u32(@rows.size), first_exit: u32(@distances.size) }
  @rows.grow_by(value_count, [all_exits; max_features])
  for exit in exits { @distances.push(exit - start) }
  added
}

fn bits_below(end: Int) -> u64 {
  if end >= 64 { u64.max_value() } else { (u64(1) << max(end, 0)) - 1 }
}

inline fn narrow(edit open: Mask, kept: Mask) {
  for word in 0..mask_words { open[word] &= kept[word] }
}

// Returns how far the context's exit is from the start of its tree.
pub inline fn Shortcuts.follow(self, shortcut: Shortcut, context: Context) -> u32 {
  rows = @rows[shortcut.first_row..]
  var open = all_exits
  for feature in 0..max_features {
    narrow(edit open, rows[tree.value_in(context, u8(feature))][feature])
  }

  var exit = 0
  for word in reverse 0..mask_words {
    exit = open[word].trailing_zeros() + exit * Int(open[word] == 0)
  }

  @distances[Int(shortcut.first_exit) + exit]
}
