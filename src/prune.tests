import ./tree { Choice }

// Each leaf occupies 10, and each question 8.
fn fit_costing(coded: Cost) -> Fit {
  Fit { leaf: [Choice { outcome: 0, confidence: 0 }], size: 10, coded }
}

fn leaf_costing(coded: Cost) -> Draft { :leaf(fit_costing(coded)) }

fn branch_over(unsplit: Cost, yes: Draft, no: Draft) -> Draft {
  question = Question { feature: 0, value: 0 }
  :branch(Split { question, size: 8, unsplit: fit_costing(unsplit) }, yes, no)
}

test "a branch that only breaks even is cut, and one that does any better stays" {
  even = branch_over(18, leaf_costing(0), leaf_costing(0))
  better = branch_over(19, leaf_costing(0), leaf_costing(0))
  expect prune(even) == (leaf_costing(18), 28)
  expect prune(better) == (better, 28)
}

test "a question that saves nothing alone stays for the sake of those below it" {
  useful = branch_over(50, leaf_costing(0), leaf_costing(0))
  grown = branch_over(100, useful, useful)
  expect prune(grown).0 == grown
}

test "a wasteful branch is cut from under a useful one" {
  wasteful = branch_over(5, leaf_costing(0), leaf_costing(0))
  expect prune(branch_over(100, wasteful, leaf_costing(0))).0
    == branch_over(100, leaf_costing(5), leaf_costing(0))
}
