// Cuts a grown tree back to the branches that pay for themselves.
import ./estimate { Cost, Fit, one_bit }
import ./tree { Layout, Node, Question }

// `size` is what the question occupies, and `unsplit` is the leaf that could stand in its place.
pub data Split { question: Question, size: Cost, unsplit: Fit }

// A tree that still has its estimates.
pub type Draft = leaf(Fit) | branch(split: Split, yes: Draft, no: Draft)

// The bits that a tree occupies in the dictionary.
spec fn occupied(draft: Draft) -> Int {
  match draft {
    :leaf(fit) => fit.size
    :branch(split, yes, no) => split.size + occupied(yes) + occupied(no)
  }
}

// The estimated bits that a tree's samples take when it codes them.
spec fn coded(draft: Draft) -> Int {
  match draft {
    :leaf(fit) => fit.coded
    :branch(_, yes, no) => coded(yes) + coded(no)
  }
}

spec fn total(draft: Draft) -> Int { occupied(draft) + coded(draft) }

// A branch saves the corrections that it avoids, and the leaf that it replaces.
pub spec fn every_branch_pays(draft: Draft) -> Bool {
  :branch(split, yes, no) = draft else return true
  saved = split.unsplit.coded - coded(draft) + split.unsplit.size
  saved > occupied(draft) and every_branch_pays(yes) and every_branch_pays(no)
}

// Whether each size in a draft is what its node would take in a file.
pub spec fn has_true_sizes(draft: Draft, layout: Layout) -> Bool {
  match draft {
    :leaf(fit) => fit.has_true_size(layout)
    :branch(split, yes, no) => split.size == layout.stored_question_size(split.question) * one_bit
      and split.unsplit.has_true_size(layout)
      and has_true_sizes(yes, layout)
      and has_true_sizes(no, layout)
  }
}

// Whether `cut` is `grown`, with any number of its branches replaced by their leaves.
pub spec fn is_pruning_of(cut: Draft, grown: Draft) -> Bool {
  :branch(split, yes, no) = grown else return cut == grown
  match cut {
    :leaf(fit) => fit == split.unsplit
    :branch(kept, cut_yes, cut_no) =>
      kept == split and is_pruning_of(cut_yes, yes) and is_pruning_of(cut_no, no)
  }
}

// Returns the pruned tree, and the bits that it and its samples take.
pub fn prune(grown: Draft) -> (Draft, Cost) {
  claim every_branch_pays(result.0)
  claim is_pruning_of(result.0, grown)
  claim result.1 == total(result.0)
  claim every layout: Layout {
    if has_true_sizes(grown, layout) { has_true_sizes(result.0, layout) }
  }

  // Nothing useful is cut: no other pruning is smaller, and nor is the whole tree.
  claim every other: Draft {
    if is_pruning_of(other, grown) { result.1 <= total(other) }
  }

  match grown {
    :leaf(fit) => (:leaf(fit), fit.size + fit.coded)
    :branch(split, grown_yes, grown_no) => {
      (yes, yes_cost) = prune(grown_yes)
      (no, no_cost) = prune(grown_no)
      as_branch = split.size + yes_cost + no_cost
      as_leaf = split.unsplit.size + split.unsplit.coded
      if as_branch < as_leaf { return (:branch(split, yes, no), as_branch) }
      (:leaf(split.unsplit), as_leaf)
    }
  }
}

pub fn Draft.without_estimates(self, layout: ProofOnly<Layout>) -> Node {
  // Only a pruned draft can become a tree this way.
  proved require every_branch_pays(self), has_true_sizes(self, layout)

  // So what a branch pays for is the bits that are written.
  claim occupied(self) == layout.stored_size(result) * one_bit

  match self {
    :leaf(fit) => :leaf(fit.leaf)
    :branch(split, yes, no) =>
      :branch(split.question, yes.without_estimates(layout), no.without_estimates(layout))
  }
}
