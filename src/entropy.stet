// The bits that it takes to say which of some answers are the yeses. The tables hold exactly what
// the formula gives, so that a tie between two questions doesn't depend on which is used.
pub const max_few = 64

// A count that's small enough for `of_few`.
pub type Few = Int where 0 <= it <= max_few

const small_n_log_ns = List.filled_by(1 << 15, n => n_log_n(n))
const few_entropies = tabulate()

fn n_log_n(n: Size) -> F64 {
  if n < 2 { 0.0 } else { F64(n) * F64(n).log2() }
}

inline fn quick_n_log_n(n: Size) -> F64 { small_n_log_ns.get(n) else n_log_n(n) }

// Some number of answers, with the part of their entropy that doesn't depend on the yeses.
pub type Answers { count: Size, whole: F64 }

pub inline fn Answers.new(count: Size) -> Answers { Answers { count, whole: quick_n_log_n(count) } }

pub inline fn Answers.entropy(self, yes_count: Size) -> F64 {
  @whole - quick_n_log_n(yes_count) - quick_n_log_n(@count - yes_count)
}

pub inline fn of_few(yes_count: Few, count: Few) -> F64 { few_entropies[count][yes_count] }

fn tabulate() -> [[F64; max_few + 1]; max_few + 1] {
  var rows = [[0.0; max_few + 1]; max_few + 1]
  for count in 0..=max_few {
    for yes_count in 0..=count { rows[count][yes_count] = Answers(count).entropy(yes_count) }
  }

  rows
}
