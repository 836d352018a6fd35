// Answers all the questions at the top of a tree at once, with no branch to mispredict.
//
// The top's exits are numbered with each yes side first. For each value of each feature, a mask
// rules out the exits on the yes side of the questions that it answers no to. A context takes the
// first exit that none of its features rules out.
part proofs/shortcut

import ./tree { Context, FeatureWidth, Question, max_features }

pub const max_exits = 64 * mask_words

const mask_words = 2

type Mask = [u64; mask_words]

const all_exits: Mask = [u64.max_value(); mask_words]

// A question, and the exits on its yes side.
pub data Fork { question: Question, first_exit: Size, end_exit: Size }

// An exit is the link to a leaf, or to a branch that's left out.
pub data Top { forks: List<Fork> = [], exits: List<u32> = [] }

pub spec fn Top.rules_out(self, context: Context, exit: Int) -> Bool {
  any fork in @forks {
    fork.first_exit <= exit < fork.end_exit and not fork.question.holds(context)
  }
}

// Whether this is the first exit, from `first` on, that no question rules out.
pub spec fn Top.takes(self, context: Context, first: Int, exit: Int) -> Bool {
  not @rules_out(context, exit) and every earlier in first..exit { @rules_out(context, earlier) }
}

// Whether it has more exits than `other`, and any more forks are about just those.
pub spec fn Top.extends(self, other: Top) -> Bool {
  other.exits.is_prefix_of(@exits)
    and other.forks.is_prefix_of(@forks)
    and every at in other.forks.size..@forks.size {
      other.exits.size <= @forks[at].first_exit and @forks[at].end_exit <= @exits.size
    }
}

pub type Shortcut { first_row: u32, first_exit: u32 }

pub const unset = Shortcut { first_row: 0, first_exit: 0 }

// A row has each feature's mask for one value. The first rows rule nothing out, for the tops that
// have no questions. There's room after the last for any value, so that an index needs no guard.
pub type Shortcuts {
  value_count: Int where 1 <= it <= 256,
  excess_bits: u64,  // those that a context only has if one of its values is too large
  rows: List<Row> = [],
  row_count: Size = 0,
  exits: List<u32> = [],
}
  claim every context: Context {
    if context & @excess_bits == 0 { has_values_below(context, @value_count) }
  }
  claim @row_count == 0 or @value_count <= @row_count <= @rows.size - 256
  claim every at, row in @rows {
    if at < @value_count or at >= @row_count + @value_count { row == open_row }
  }

type Row = [Mask; max_features]

const open_row: Row = [all_exits; max_features]

pub fn Shortcuts.new(value_width: FeatureWidth) -> Shortcuts {
  claim result.is_empty()

  value_count = 1 << value_width
  excess_bits = 0x0101_0101_0101_0101 * u64(256 - value_count)

  Shortcuts { value_count, excess_bits }
}

pub fn Shortcuts.is_empty(self) -> Bool { @rows.is_empty() }

// Whether there are masks for all of a context's values.
pub inline fn Shortcuts.covers(self, context: Context) -> Bool { context & @excess_bits == 0 }

// Whether this is the first exit that none of a context's masks rules out.
pub spec fn Shortcuts.takes(self, shortcut: Shortcut, context: Context, exit: Int) -> Bool {
  0 <= exit < max_exits
    and shortcut.first_row <= min(@row_count, @rows.size - 256)
    and shortcut.first_exit + exit < @exits.size
    and is_open(@rows, shortcut.first_row, context, exit)
    and every earlier in 0..exit { not is_open(@rows, shortcut.first_row, context, earlier) }
}

pub spec fn Shortcuts.link_of(self, shortcut: Shortcut, exit: Int) -> u32 {
  @exits.get(shortcut.first_exit + exit) else 0
}

pub fn Shortcuts.add(edit self, top: Top) -> Shortcut {
  require top.exits.size <= max_exits
  claim every context: Context { @covers(context) == (old self).covers(context) }

  // The masks agree with the questions.
  claim every context: Context {
    every exit in 0..top.exits.size {
      if @covers(context) and top.takes(context, 0, exit) {
        @takes(result, context, exit) and @link_of(result, exit) == top.exits[exit]
      }
    }
  }

  // So do the earlier ones, still.
  claim every earlier: Shortcut {
    every context: Context {
      every exit in 0..max_exits {
        if @covers(context) and (old self).takes(earlier, context, exit) {
          @takes(earlier, context, exit)
            and @link_of(earlier, exit) == (old self).link_of(earlier, exit)
        }
      }
    }
  }

  if not top.forks.is_empty() { @row_count += @value_count }
  first_row = if top.forks.is_empty() { 0 } else { @row_count }
  added = Shortcut { first_row: u32(first_row), first_exit: u32(@exits.size) }
  @rows.grow_to(first_row + 256, open_row)
  @exits.extend(top.exits)
  spec grown = @rows
  if not top.forks.is_empty() {
    rule_out(top.forks, edit @rows[first_row..first_row + @value_count])
  }

  prove every at in 0..@rows.size {
    if at < first_row or at >= first_row + @value_count or top.forks.is_empty() {
      @rows[at] == grown[at]
    }
  }

  prove every value in 0..@value_count { is_row_for(top.forks, value, @rows[first_row + value]) }
  prove every context: Context {
    every exit in 0..max_exits {
      if has_values_below(context, @value_count) {
        is_open(@rows, first_row, context, exit) == not top.rules_out(context, exit)
      }
    }
  } by {
    masks_agree(top, @rows, first_row, @value_count, context, exit)
  }

  added
}

// There's a row for each value.
fn rule_out(forks: [Fork], edit rows: [Row]) {
  proved require every row in rows { row == open_row }
  claim every value, row in rows { is_row_for(forks, value, row) }

  for done, fork in forks {
    invariant every value, row in rows { is_row_for(forks[..done], value, row) }

    kept = all_but(fork.first_exit, fork.end_exit)
    for value in 0..rows.size {
      invariant every at, row in rows { is_row_for(forks[..done + Int(at < value)], at, row) }

      if value != fork.question.value { narrow(edit rows[value][fork.question.feature], kept) }
    }
  }
}

fn all_but(first: Size, end: Size) -> Mask {
  claim every exit in 0..max_exits { has_exit(result, exit) == not (first <= exit < end) }

  [bits_below(first) | ~bits_below(end), bits_below(first - 64) | ~bits_below(end - 64)]
}

fn bits_below(end: Int) -> u64 {
  claim every bit in 0..64 { has_bit(result, bit) == (bit < end) }

  if end >= 64 { u64.max_value() } else { (u64(1) << max(end, 0)) - 1 }
}

inline fn narrow(edit open: Mask, kept: Mask) {
  claim every exit in 0..max_exits {
    has_exit(open, exit) == (has_exit(old open, exit) and has_exit(kept, exit))
  }

  for word in 0..mask_words { open[word] &= kept[word] }
}

// Returns the context's exit.
pub inline fn Shortcuts.follow(self, shortcut: Shortcut, context: Context) -> u32 {
  claim every exit in 0..max_exits {
    if @takes(shortcut, context, exit) { result == @link_of(shortcut, exit) }
  }

  rows = @rows[shortcut.first_row..Int(shortcut.first_row) + 256]
  var open = all_exits
  for feature in 0..max_features {
    invariant every exit in 0..max_exits {
      has_exit(open, exit) == every done in 0..feature {
        has_exit(mask_for(@rows, shortcut.first_row, context, done), exit)
      }
    }

    narrow(edit open, rows[tree.value_in(context, u8(feature))][feature])
  }

  prove every exit in 0..max_exits {
    has_exit(open, exit) == is_open(@rows, shortcut.first_row, context, exit)
  }

  exit = first_exit_of(open)
  prove every taken in 0..max_exits {
    if @takes(shortcut, context, taken) { exit == taken }
  }

  @exits[Int(shortcut.first_exit) + exit]
}

inline fn first_exit_of(open: Mask) -> Size {
  claim result == max_exits or (result < max_exits and has_exit(open, result))
  claim every exit in 0..max_exits {
    if exit < result { not has_exit(open, exit) }
  }

  // The first word has 64 zeros exactly when the exit is in the second.
  low = open[0].trailing_zeros()
  low + (open[1].trailing_zeros() & -(low >> 6))
}
