import ./coder { Encoder }
import ./forest { Forest }
import ./tree { Tree }

const byte_layout = Layout { feature_widths: [], outcome_width: 8 }

fn tallies_of(counts: [Int]) -> List<Tally> {
  List.filled_by(counts.size, at => Tally { outcome: u32(at), count: counts[at] })
}

fn listed(counts: [Int]) -> List<Outcome> {
  fit_leaf(tallies_of(counts), byte_layout).leaf.map(choice => choice.outcome)
}

test "a leaf lists the common outcomes in order, and leaves out the rare ones" {
  expect listed([30, 1, 500, 1]) == [2, 0]
  expect listed([1]) == [0]
  expect listed([40, 40]) == [0, 1]
}

test "the estimate is within two bytes of what the coder writes" (first: u8, others: List<u8>) {
  tallies = tallies_of(([first] + others).first_items(256).map(count => Int(count) + 1))
  fit = fit_leaf(tallies, byte_layout)
  one_leaf = Forest([Tree { layout: byte_layout, root: :leaf(fit.leaf) }], [])

  var encoder = Encoder.new()
  for tally in tallies {
    for _ in 0..tally.count {
      one_leaf.encode(edit encoder, one_leaf.predict(0, 0), tally.outcome)
    }
  }

  expect (8 * encoder.finish().size - fit.coded / one_bit).abs() <= 16
}

test "the pricer agrees with the leaf that's fitted" (first: u8, others: List<u8>) {
  tallies = tallies_of(([first] + others).first_items(256).map(count => Int(count) + 1))
  fit = fit_leaf(tallies, byte_layout)
  var pricer = Pricer(byte_layout)
  expect pricer.costs(tallies, tally => tally.count).as_leaf == fit.size + fit.coded
}
