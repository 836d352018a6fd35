// What the masks mean.
part of shortcut

spec fn has_bit(word: u64, bit: Int) -> Bool { 0 <= bit < 64 and (word >> bit) & 1 == 1 }

spec fn has_exit(mask: Mask, exit: Int) -> Bool {
  if exit < 64 { has_bit(mask[0], exit) } else { has_bit(mask[1], exit - 64) }
}

spec fn has_values_below(context: Context, limit: Int) -> Bool {
  every feature in 0..max_features { tree.value_in(context, u8(feature)) < limit }
}

spec fn mask_for(rows: [Row], first_row: Int, context: Context, feature: Int) -> Mask {
  require 0 <= feature < max_features

  (rows.get(first_row + tree.value_in(context, u8(feature))) else open_row)[feature]
}

spec fn is_open(rows: [Row], first_row: Int, context: Context, exit: Int) -> Bool {
  every feature in 0..max_features { has_exit(mask_for(rows, first_row, context, feature), exit) }
}

spec fn Fork.rules_out(self, feature: Int, value: Int, exit: Int) -> Bool {
  @question.feature == feature and @question.value != value and @first_exit <= exit < @end_exit
}

spec fn is_row_for(forks: [Fork], value: Int, row: Row) -> Bool {
  every feature in 0..max_features {
    every exit in 0..max_exits {
      has_exit(row[feature], exit) == not any fork in forks { fork.rules_out(feature, value, exit) }
    }
  }
}

proof fn masks_agree(
  top: Top,
  rows: [Row],
  first_row: Int,
  value_count: Int,
  context: Context,
  exit: Int,
) {
  require 0 <= first_row <= rows.size - value_count, 0 <= exit < max_exits
  require every value in 0..value_count { is_row_for(top.forks, value, rows[first_row + value]) }
  claim if has_values_below(context, value_count) {
    is_open(rows, first_row, context, exit) == not top.rules_out(context, exit)
  }

  if has_values_below(context, value_count) {
    prove every fork in top.forks {
      if fork.first_exit <= exit < fork.end_exit and not fork.question.holds(context) {
        not has_exit(mask_for(rows, first_row, context, fork.question.feature), exit)
      }
    }
  }
}
