// The plain way to learn a tree, which grows it in full and counts each node afresh.
import ./estimate { Tally, one_bit }
import ./fields
import ./prune { Draft, Split }
import ./tree {
  Context, FeatureWidths, Layout, Outcome, Question, Tree, max_features, max_questions,
}

pub data Sample { context: Context, outcome: Outcome }

pub fn learn(samples: [Sample], feature_widths: FeatureWidths) -> Tree {
  var sorted = copy samples
  sorted.sort_by_int(sample => sample.outcome)
  outcome_count = if sorted.last() is some(last) { Int(last.outcome) + 1 } else { 0 }
  layout = Layout { feature_widths, outcome_width: fields.width_for(outcome_count) }

  var grower = Grower { layout }
  (pruned, _) = prune.prune(grower.grow(edit sorted, max_questions))
  Tree { layout, root: pruned.without_estimates(proof_only(layout)) }
}

// Every possible question has a slot in the grower's tables.
type Slot = u16 where it < slot_count

const slot_count = max_features * 256

fn slot_of(feature: Int, value: u8) -> Slot { u16(feature * 256 + Int(value)) }

fn question_in(slot: Slot) -> Question {
  Question { feature: u8(slot / 256), value: u8(slot % 256) }
}

// Counts the samples that answer yes to each question. It lists the slots that are in use, so that
// a small node takes little time however large the table is.
data YesCounts { counts: List<Size> = List.filled(slot_count, 0), used: List<Slot> = [] }

inline fn YesCounts.add(edit self, slot: Slot, count: Size) {
  if @counts[slot] == 0 { @used.push(slot) }
  @counts[slot] += count
}

// Visits each count that isn't zero, and resets it.
inline fn YesCounts.drain(edit self, visit: fn(Slot, Size)) {
  for slot in @used { visit(slot, replace(edit @counts[slot], 0)) }
  @used.clear()
}

// Apart from the layout, this is scratch space that all the nodes share.
data Grower {
  layout: Layout,
  in_run: YesCounts = YesCounts {},
  in_node: YesCounts = YesCounts {},
  noise: List<F64> = List.filled(slot_count, 0.0),
  spare: List<Sample> = [],
}

// The samples have to be sorted by outcome.
fn Grower.grow(edit self, edit samples: [Sample], questions_left: u8) -> Draft {
  tallies = tally(samples)
  unsplit = estimate.fit_leaf(tallies, @layout)

  // A branch holds at least two leaves, so it can't beat a leaf that costs less than they do.
  is_cheap = unsplit.size + unsplit.coded <= 2 * @layout.leaf_size(1) * one_bit
  if is_cheap or tallies.size == 1 or questions_left == 0 { return :leaf(unsplit) }

  question = @best_question(samples, tallies) else return :leaf(unsplit)
  yes_count = @partition(edit samples, question)
  yes = @grow(edit samples[..yes_count], questions_left - 1)
  no = @grow(edit samples[yes_count..], questions_left - 1)
  :branch(Split { question, size: @layout.question_size(question) * one_bit, unsplit }, yes, no)
}

// Returns the length of each run of one outcome.
fn tally(samples: [Sample]) -> List<Tally> {
  // Even a tree that's never used has to predict something.
  if samples.is_empty() { return [Tally { outcome: 0, count: 0 }] }

  var tallies = List<Tally>(), start = 0
  while start < samples.size {
    outcome = samples[start].outcome
    count = samples[start..].partition_point(sample => sample.outcome == outcome)
    tallies.push(Tally { outcome, count })
    start += count
  }

  tallies
}

// Returns the question that tells most about the outcomes for its size, or none if all the contexts
// are the same. What it tells is the entropy of its answers, less their noise, which is the entropy
// that they still have once the outcomes are known.
fn Grower.best_question(edit self, samples: [Sample], tallies: [Tally]) -> Question? {
  var start = 0
  for run in tallies {
    for sample in samples[start..start + run.count] {
      for feature in 0..@layout.feature_widths.size {
        @in_run.add(slot_of(feature, tree.value_in(sample.context, u8(feature))), 1)
      }
    }

    @in_run.drain((slot, yes_count) => {
      @in_node.add(slot, yes_count)
      @noise[slot] += entropy(yes_count, run.count)
    })

    start += run.count
  }

  var best: Question? = none, best_gain = -F64.infinity()
  @in_node.drain((slot, yes_count) => {
    question = question_in(slot)
    information = entropy(yes_count, samples.size) - replace(edit @noise[slot], 0.0)
    gain = information - F64(@layout.question_size(question))
    if yes_count < samples.size and gain > best_gain { (best, best_gain) = (question, gain) }
  })

  best
}

// Returns the bits that it takes to say which of `count` answers are the yeses.
fn entropy(yes_count: Size, count: Size) -> F64 {
  n_log_n(count) - n_log_n(yes_count) - n_log_n(count - yes_count)
}

fn n_log_n(n: Size) -> F64 {
  if n < 2 { 0.0 } else { F64(n) * F64(n).log2() }
}

// Moves the samples that answer yes to the front and returns their count. Each side stays sorted.
fn Grower.partition(edit self, edit samples: [Sample], question: Question) -> Size {
  var yes_count = 0
  @spare.clear()
  for at in 0..samples.size {
    sample = samples[at]
    if question.holds(sample.context) {
      samples[yes_count] = sample
      yes_count += 1
    } else {
      @spare.push(sample)
    }
  }

  samples[yes_count..].copy_from(@spare)
  yes_count
}
