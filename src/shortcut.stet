// Answers all the questions at the top of a tree at once, with no branch to mispredict.
//
// The top's exits are numbered with each yes side first. For each value of each feature, a mask
// rules out the exits on the yes side of the questions that it answers no to. A context takes the
// first exit that none of its features rules out.
import ./tree { Context, Question, max_features }

pub const max_exits = 64 * mask_words

const mask_words = 2

type Mask = [u64; mask_words]

const all_exits: Mask = [u64.max_value(); mask_words]

// A question, and the exits on its yes side.
pub data Fork { question: Question, first_exit: Size, end_exit: Size }

// An exit is the link to a leaf, or to a branch that's left out.
pub data Top { forks: List<Fork> = [], exits: List<u32> = [] }

pub type Shortcut { first_row: u32, first_exit: u32 }

pub const unset = Shortcut { first_row: 0, first_exit: 0 }

// A row has each feature's mask for one value. The first rows rule nothing out, for the tops that
// have no questions. There's room after the last for any value, so that an index needs no guard.
pub type Shortcuts {
  rows: List<[Mask; max_features]> = [],
  row_count: Size = 0,
  exits: List<u32> = [],
}

pub fn Shortcuts.new() -> Shortcuts { Shortcuts {} }

pub fn Shortcuts.is_empty(self) -> Bool { @rows.is_empty() }

// Every feature's values have to be below `value_count`, which is the same in each call.
pub fn Shortcuts.add(edit self, top: Top, value_count: Size) -> Shortcut {
  if not top.forks.is_empty() { @row_count += value_count }
  first_row = if top.forks.is_empty() { 0 } else { @row_count }
  added = Shortcut { first_row: u32(first_row), first_exit: u32(@exits.size) }
  @rows.grow_to(first_row + 256, [all_exits; max_features])
  @exits.extend(top.exits)
  for fork in top.forks {
    var kept = all_exits
    for word, edit bits in kept {
      bits = bits_below(fork.first_exit - 64 * word) | ~bits_below(fork.end_exit - 64 * word)
    }

    for value, edit row in @rows[first_row..first_row + value_count] {
      if value != fork.question.value { narrow(edit row[fork.question.feature], kept) }
    }
  }

  added
}

fn bits_below(end: Int) -> u64 {
  if end >= 64 { u64.max_value() } else { (u64(1) << max(end, 0)) - 1 }
}

inline fn narrow(edit open: Mask, kept: Mask) {
  for word in 0..mask_words { open[word] &= kept[word] }
}

// Returns the context's exit.
pub inline fn Shortcuts.follow(self, shortcut: Shortcut, context: Context) -> u32 {
  rows = @rows[shortcut.first_row..Int(shortcut.first_row) + 256]
  var open = all_exits
  for feature in 0..max_features {
    narrow(edit open, rows[tree.value_in(context, u8(feature))][feature])
  }

  // The first word has 64 zeros exactly when the exit is in the second.
  low = open[0].trailing_zeros()
  @exits[Int(shortcut.first_exit) + low + (open[1].trailing_zeros() & -(low >> 6))]
}
