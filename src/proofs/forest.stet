// What holds of any forest that could be read, even from a forged file.
part of forest

spec fn is_padded(stored: [u8]) -> Bool {
  8 <= stored.size <= max_bit_count / 8 + 8
    and every at in stored.size - 8..stored.size { stored[at] == 0 }
}

spec fn is_link(link: Link, branch_count: Int, last_position: Int) -> Bool {
  if is_branch(link) { link / 2 < branch_count } else { link / 2 <= last_position }
}

// Branches only link to later ones, so a walk ends.
spec fn are_linked(branches: [Branch], branch_count: Int, last_position: Int) -> Bool {
  every at, branch in branches {
    is_link(branch.sides[0], branch_count, last_position)
      and is_link(branch.sides[1], branch_count, last_position)
      and is_later(branch.sides[0], at)
      and is_later(branch.sides[1], at)
  }
}

spec fn is_later(link: Link, at: Int) -> Bool { not is_branch(link) or at < link / 2 }

// Asks the questions one at a time.
spec fn leaf_below(branches: [Branch], link: Link, context: Context) -> Link {
  decreases if is_branch(link) { max(branches.size - link / 2, 0) + 1 } else { 0 }

  if not is_branch(link) or link / 2 >= branches.size { return link }
  branch = branches[link / 2]
  side = if branch.question.holds(context) { branch.sides[1] } else { branch.sides[0] }
  if is_later(side, link / 2) { leaf_below(branches, side, context) } else { link }
}

spec fn is_shortcut(
  shortcuts: Shortcuts,
  root: Root,
  branches: [Branch],
  last_position: Int,
) -> Bool {
  every context: Context {
    if shortcuts.covers(context) {
      any exit in 0..max_exits {
        link = shortcuts.link_of(root.shortcut, exit)
        shortcuts.takes(root.shortcut, context, exit)
          and is_link(link, branches.size, last_position)
          and leaf_below(branches, link, context) == leaf_below(branches, root.link, context)
      }
    }
  }
}

// Nothing but `predict` follows the shortcuts.
pub proof fn shortcuts_change_no_prediction(
  quick: Forest,
  plain: Forest,
  number: Size,
  context: Context,
) {
  require quick.has_trees_of(plain), number < plain.tree_count()
  claim quick.predict(number, context) == plain.predict(number, context)
}
