// Divides a tree's samples into ever smaller groups, each time by the question that tells most
// about their outcomes for its size. What a question tells is the entropy of its answers, less
// their noise, which is the entropy that they still have once the outcomes are known. A tie goes to
// the question that an earlier sample answers yes to, and then to the earlier feature.
//
// A large group keeps counts of yeses for each common outcome, so a split only has to count its
// smaller side. In a small group each sample is one bit of a word, and nothing has to be moved.
import ./entropy { Answers, Few, max_few }
import ./estimate { Costs, Fit, Pricer, Tally }
import ./tree { Context, Layout, Outcome, Question, max_features }

// Every possible question has a slot in the tables.
type Slot = u16 where it < slot_count

const slot_count = max_features * 256

inline fn each_slot(contexts: [Context], visit: fn(Slot)) {
  for context in contexts {
    for feature in 0..max_features {
      visit(u16(Int(tree.value_in(context, u8(feature))) * max_features + feature))
    }
  }
}

fn question_in(slot: Slot) -> Question {
  Question { feature: u8(slot % max_features), value: u8(slot / max_features) }
}

// A group's samples that have one outcome. In a large group, they're the contexts from `start` on,
// and `row` is where their counts of yeses are. In a small one, they're the bits of `members`.
data Cohort { outcome: Outcome, count: Size, start: Size = 0, row: Size? = none, members: u64 = 0 }

// A part of one of the splitter's stacks.
data Span { start: Size, end: Size }

// `questions` has all those that might divide the group. It's a span of `small_questions` if the
// group's cohorts are bits, and otherwise of `large_questions`.
pub type Group {
  pub readonly size: Size,
  pub readonly costs: Costs,
  cohorts: Span,
  questions: Span,
  has_bits: Bool,
}

data SmallQuestion { yeses: u64, slot: Slot }

// A list whose spare room can be written to, so that items can be filtered without branches.
data Stack<T> { items: List<T> = [], size: Size = 0 }

pub type Splitter {
  pub readonly layout: Layout,
  pricer: Pricer,
  question_sizes: [F64; max_features],
  row_size: Size,
  contexts: List<Context>,

  // Each split adds to these.
  cohorts: List<Cohort> = [],
  rows: Stack<u32> = Stack {},
  large_questions: Stack<Slot> = Stack {},
  small_questions: Stack<SmallQuestion> = Stack {},

  // These are scratch space. `in_cohort` is all zeros between uses.
  spare_contexts: List<Context> = [],
  spare_cohorts: List<Cohort> = [],
  in_cohort: [u32; slot_count] = [0; slot_count],
  yeses: [u64; slot_count] = [0; slot_count],
  noise: [F64; slot_count] = [0.0; slot_count],
  gains: [F64; slot_count] = [0.0; slot_count],
}

// The contexts have to be sorted by outcome.
pub fn Splitter.new(take contexts: List<Context>, layout: Layout) -> Splitter {
  var question_sizes = [0.0; max_features]
  for feature in 0..layout.feature_widths.size {
    question_sizes[feature] = F64(layout.question_size(Question { feature: u8(feature), value: 0 }))
  }

  row_size = max_features << (layout.feature_widths.max() else 0)
  Splitter { layout, pricer: Pricer(layout), question_sizes, row_size, contexts }
}

// Returns the group of all the samples, given how many have each outcome.
pub fn Splitter.start(edit self, tallies: [Tally]) -> Group {
  var start = 0
  for Tally { outcome, count } in tallies {
    @cohorts.push(Cohort { outcome, count, start, row: @new_row(start, count) })
    start += count
  }

  for slot in 0..@row_size {
    if slot % max_features < @layout.feature_widths.size { @large_questions.items.push(u16(slot)) }
  }

  @large_questions.size = @large_questions.items.size
  @group_from(0, Span { start: 0, end: @large_questions.size }, false)
}

// Makes a group of the last cohorts on the stack.
inline fn Splitter.group_from(edit self, start: Size, questions: Span, has_bits: Bool) -> Group {
  cohorts = @cohorts[start..]
  Group {
    size: cohorts.sum(cohort => cohort.count),
    costs: @pricer.costs(cohorts, cohort => cohort.count),
    cohorts: Span { start, end: @cohorts.size },
    questions,
    has_bits,
  }
}

pub fn Splitter.fit_leaf(self, group: Group) -> Fit {
  cohorts = @cohorts[group.cohorts.start..group.cohorts.end]
  estimate.fit_leaf(
    cohorts.map(cohort => Tally { outcome: cohort.outcome, count: cohort.count }),
    @layout,
  )
}

pub type Mark { cohorts: Size, rows: Size, large_questions: Size, small_questions: Size }

pub fn Splitter.mark(self) -> Mark {
  Mark {
    cohorts: @cohorts.size,
    rows: @rows.size,
    large_questions: @large_questions.size,
    small_questions: @small_questions.size,
  }
}

// Forgets the groups that were made since the mark.
pub fn Splitter.release(edit self, mark: Mark) {
  @cohorts.truncate(mark.cohorts)
  @rows.size = mark.rows
  @large_questions.size = mark.large_questions
  @small_questions.size = mark.small_questions
}

// Returns the best question and the groups that answer yes and no, or none if all the contexts are
// the same. A group can only be split once.
pub simd fn Splitter.split(edit self, group: Group) -> (Question, Group, Group)? {
  if group.size > max_few { return @split_large(group) }
  @split_small(group, if group.has_bits { group.questions } else { @turn_into_bits(group) })
}

// Has `divide` make a yes cohort and a no cohort of each of the group's.
inline fn Splitter.sides(
  edit self,
  group: Group,
  questions: Span,
  divide: fn(edit Splitter, Cohort) -> (Cohort, Cohort),
) -> (Group, Group) {
  yes_start = @cohorts.size
  @spare_cohorts.clear()
  for at in group.cohorts.start..group.cohorts.end {
    (yes, no) = divide(edit self, @cohorts[at])
    if yes.count > 0 { @cohorts.push(yes) }
    if no.count > 0 { @spare_cohorts.push(no) }
  }

  yes_group = @group_from(yes_start, questions, group.size <= max_few)
  @cohorts.extend(@spare_cohorts)
  (yes_group, @group_from(yes_group.cohorts.end, questions, group.size <= max_few))
}

// Large groups

fn Splitter.split_large(edit self, group: Group) -> (Question, Group, Group)? {
  @count_yeses(group)

  start = @large_questions.size
  @large_questions.items.grow_to(start + group.questions.end - group.questions.start, 0)
  answers = Answers(group.size)
  var end = start, best_gain = -F64.infinity()
  for at in group.questions.start..group.questions.end {
    slot = @large_questions.items[at]
    @large_questions.items[end] = slot
    end += Int((@yeses[slot] > 0) & (@yeses[slot] < u64(group.size)))
  }

  if end == start { return none }
  @large_questions.size = end
  for slot in @large_questions.items[start..end] {
    gain = answers.entropy(Int(@yeses[slot])) - @noise[slot] - @question_sizes[slot % max_features]
    @gains[slot] = gain
    best_gain = if gain > best_gain { gain } else { best_gain }
  }

  tied = @large_questions.items[start..end].filter(slot => @gains[slot] == best_gain)
  question = @first_to_hold(group, tied)
  (yes, no) =
    @sides(group, Span { start, end }, (edit samples, cohort) => samples.divide(cohort, question))
  (question, yes, no)
}

// Sets `yeses` and `noise` for each of the group's questions.
fn Splitter.count_yeses(edit self, group: Group) {
  slots = @large_questions.items[group.questions.start..group.questions.end]
  @yeses[..@row_size].fill(0)
  @noise[..@row_size].fill(0.0)
  for cohort in @cohorts[group.cohorts.start..group.cohorts.end] {
    answers = Answers(cohort.count)
    contexts = @contexts[cohort.start..cohort.start + cohort.count]
    if cohort.row is some(row) {
      counts = @rows.items[row..row + slot_count]
      for slot in slots {
        @yeses[slot] += counts[slot]
        @noise[slot] += answers.entropy(counts[slot])
      }
    } else if cohort.count == 1 {
      each_slot(contexts, slot => { @yeses[slot] += 1 })
    } else {
      each_slot(contexts, slot => { @in_cohort[slot] += 1 })
      each_slot(contexts, slot => {
        count = replace(edit @in_cohort[slot], 0)
        @yeses[slot] += count
        @noise[slot] += answers.entropy(count)
      })
    }
  }
}

fn Splitter.first_to_hold(self, group: Group, tied: [Slot]) -> Question {
  if tied is [only] { return question_in(only) }

  questions = tied.map(question_in).sorted_by(question => question.feature)
  for cohort in @cohorts[group.cohorts.start..group.cohorts.end] {
    for context in @contexts[cohort.start..cohort.start + cohort.count] {
      if questions.first_where(question => question.holds(context)) is some(first) { return first }
    }
  }

  panic("each of these questions has a yes")
}

// Counts the yeses of some contexts, unless they're so few that it's quicker to count them afresh.
fn Splitter.new_row(edit self, start: Size, count: Size) -> Size? {
  if count < @row_size / 32 { return none }

  // There's room after the last row for any slot, so that an index needs no guard.
  row = @rows.size
  @rows.size += @row_size
  @rows.items.grow_to(row + slot_count, 0)
  edit counts = @rows.items[row..row + slot_count]
  counts[..@row_size].fill(0)
  each_slot(@contexts[start..start + count], slot => { counts[slot] += 1 })
  row
}

// Returns the parts of a cohort that answer yes and no. The larger takes over the cohort's row.
fn Splitter.divide(edit self, cohort: Cohort, question: Question) -> (Cohort, Cohort) {
  end = cohort.start + cohort.count
  yes_count = if cohort.row is some(row) {
    Int(@rows.items[row + Int(question.value) * max_features + question.feature])
  } else {
    @contexts[cohort.start..end].count(context => question.holds(context))
  }

  is_yes_smaller = 2 * yes_count < cohort.count
  count = min(yes_count, cohort.count - yes_count)
  var smaller = Cohort { outcome: cohort.outcome, count, start: end - count }
  if count > 0 {
    @spare_contexts.grow_to(count + 8, 0)
    move_to_end(edit @contexts[cohort.start..end], question, is_yes_smaller, edit @spare_contexts)
    smaller.row = @new_row(smaller.start, count)
    if cohort.row is some(row) { @subtract(row, smaller) }
  }

  larger = Cohort { ..cohort, count: cohort.count - count }
  if is_yes_smaller { (smaller, larger) } else { (larger, smaller) }
}

// Both the contexts that give this answer and the others stay in their order.
fn move_to_end(edit contexts: [Context], question: Question, answer: Bool, edit spare: [Context]) {
  var kept: Size = 0, moved: Size = 0
  (mask, wanted) =
    (u64(0xff) << (8 * question.feature), u64(question.value) << (8 * question.feature))
  flip: u8 = if answer { 0 } else { 0xff }
  for start in 0..contexts.size - 7 by 8 {
    var group = [u64(0); 8], yeses = u8(0)
    for k in 0..8 { group[k] = contexts[start + k] }
    for k in 0..8 {
      yeses |= if group[k] & mask == wanted { u8(1) << k } else { 0 }
    }

    // Neighbors tend to answer alike, so most groups have nothing to move.
    moving = yeses ^ flip
    edit front = contexts[kept..kept + 8]
    if moving == 0 {
      for k in 0..8 { front[k] = group[k] }
    } else {
      edit back = spare[moved..moved + 8]
      for k in 0..8 {
        moved_before = (moving & u8((1 << k) - 1)).count_ones()
        front[k - moved_before] = group[k]
        back[moved_before] = group[k]
      }
    }

    moved += moving.count_ones()
    kept = start + 8 - moved
  }

  for at in kept + moved..contexts.size {
    context = contexts[at]
    contexts[at - moved] = context
    spare[moved] = context
    moved += Int(question.holds(context) == answer)
  }

  contexts.last_items(moved).copy_from(spare[..moved])
}

fn Splitter.subtract(edit self, row: Size, removed: Cohort) {
  if removed.row is some(later) {
    subtract_each(
      edit @rows.items[..later][row..row + @row_size],
      @rows.items[later..][..@row_size],
    )
  } else {
    edit counts = @rows.items[row..row + slot_count]
    each_slot(@contexts[removed.start..removed.start + removed.count], slot => {
      counts[slot] -= 1
    })
  }
}

fn subtract_each(edit counts: [u32], removed: [u32]) {
  require counts.size == removed.size

  for at in 0..counts.size { counts[at] -= removed[at] }
}

// Small groups

// Gives each of a group's samples a bit, and returns the group's questions in those terms.
fn Splitter.turn_into_bits(edit self, group: Group) -> Span {
  @yeses[..@row_size].fill(0)
  var used = 0
  for edit cohort in @cohorts[group.cohorts.start..group.cohorts.end] {
    for context in @contexts[cohort.start..cohort.start + cohort.count] {
      bit = u64(1) << used
      each_slot([context], slot => { @yeses[slot] |= bit })
      cohort.members |= bit
      used += 1
    }
  }

  start = @small_questions.size
  slots = @large_questions.items[group.questions.start..group.questions.end]
  @small_questions.size += slots.size
  @small_questions.items.grow_to(@small_questions.size, no_question)
  for at, slot in slots {
    @small_questions.items[start + at] = SmallQuestion { yeses: @yeses[slot], slot }
  }

  Span { start, end: @small_questions.size }
}

const no_question = SmallQuestion { yeses: 0, slot: 0 }

fn Splitter.split_small(edit self, group: Group, inherited: Span) -> (Question, Group, Group)? {
  cohorts = @cohorts[group.cohorts.start..group.cohorts.end]
  var members = u64(0)
  for cohort in cohorts { members |= cohort.members }

  edit stack = @small_questions
  start = stack.size
  stack.items.grow_to(start + inherited.end - inherited.start, no_question)
  stack.size += keep_dividing(
    stack.items[..start][inherited.start..inherited.end],
    members,
    edit stack.items[start..],
  )
  end = stack.size
  if end == start { return none }

  best = best_small(
    @small_questions.items[start..end],
    cohorts,
    group.size,
    @question_sizes,
    edit @noise[..end - start],
  )
  (yes, no) = @sides(
    group,
    Span { start, end },
    (edit _, cohort) => (cohort.within(best.yeses), cohort.within(~best.yeses)),
  )
  (question_in(best.slot), yes, no)
}

fn Cohort.within(self, chosen: u64) -> Cohort {
  members = @members & chosen
  Cohort { outcome: @outcome, count: members.count_ones(), members }
}

// Copies the questions that these samples don't all answer alike, and returns how many there are.
fn keep_dividing(questions: [SmallQuestion], members: u64, edit kept: [SmallQuestion]) -> Size {
  require kept.size >= questions.size

  var count = 0
  for question in questions {
    yeses = question.yeses & members
    kept[count] = SmallQuestion { yeses, slot: question.slot }
    count += Int((yeses != 0) & (yeses != members))
  }

  count
}

// `scores` is scratch space, which holds each question's noise and then its gain.
fn best_small(
  questions: [SmallQuestion],
  cohorts: [Cohort],
  size: Few,
  question_sizes: [F64; max_features],
  edit scores: [F64],
) -> SmallQuestion {
  require scores.size == questions.size

  scores.fill(0.0)
  for cohort in cohorts {
    count: Few = cohort.count
    members = cohort.members
    if count == 1 { continue }
    for at, question in questions {
      scores[at] += entropy.of_few((question.yeses & members).count_ones(), count)
    }
  }

  var best_gain = -F64.infinity()
  for at, question in questions {
    information = entropy.of_few(question.yeses.count_ones(), size) - scores[at]
    gain = information - question_sizes[question.slot % max_features]
    scores[at] = gain
    best_gain = if gain > best_gain { gain } else { best_gain }
  }

  // A rank has the first yes, then the feature, and then the question's index.
  var best_rank = Int.max_value()
  for at, question in questions {
    order = question.yeses.trailing_zeros() * max_features + question.slot % max_features
    best_rank = min(best_rank, ((Int(scores[at] < best_gain) << 16) + order) * slot_count + at)
  }

  questions[best_rank % slot_count]
}
