// What a word list's text says, and why reading it in pieces and sorting it changes nothing.
part of word_list

spec fn is_sorted(lines: [Line]) -> Bool {
  every at in 1..lines.size { lines[at - 1].spelling <= lines[at].spelling }
}

spec fn lines_for(lines: [Line], spelling: [u8]) -> [Line] {
  lines.filter(line => line.spelling == spelling)
}

spec fn has_spelling(lines: [Line], at: Int, spelling: [u8]) -> Bool {
  0 <= at < lines.size and lines[at].spelling == spelling
}

spec fn is_stable_order(lines: [Line], order: [Int]) -> Bool {
  (every at in order { 0 <= at < lines.size })
    and every at in 1..order.size { is_before(lines, order[at - 1], order[at]) }
}

spec fn is_before(lines: [Line], a: Int, b: Int) -> Bool {
  0 <= a < lines.size
    and 0 <= b < lines.size
    and (lines[a].spelling < lines[b].spelling
      or (lines[a].spelling == lines[b].spelling and a < b))
}

proof fn order_is_kept(lines: [Line], order: [Int], sorted: [Line], spelling: [u8]) {
  require is_permutation(order, range_list(0, lines.size)), is_stable_order(lines, order)
  require sorted.size == order.size, every at in 0..order.size { sorted[at] == lines[order[at]] }
  claim lines_for(sorted, spelling) == lines_for(lines, spelling)

  spec all = range_list(0, lines.size)
  permutation_filter(order, all, at => has_spelling(lines, at, spelling))
  own_lines_rise(lines, order, spelling)
  permutation_sorted(own(lines, all, spelling), own(lines, order, spelling), (a, b) => a < b)
  own_lines_are_picked(lines, order, sorted, spelling)
  own_lines_are_picked(lines, all, lines, spelling)
}

spec fn own(lines: [Line], order: [Int], spelling: [u8]) -> [Int] {
  order.filter(at => has_spelling(lines, at, spelling))
}

proof fn own_lines_rise(lines: [Line], order: [Int], spelling: [u8]) {
  require is_stable_order(lines, order)

  spec found = own(lines, order, spelling)
  claim every at in 1..found.size { found[at - 1] < found[at] }
  claim if found.last() is some(latest) and order.last() is some(last) {
    has_spelling(lines, latest, spelling) and (latest == last or is_before(lines, latest, last))
  }

  if order.size > 0 { own_lines_rise(lines, order[..order.size - 1], spelling) }
}

proof fn own_lines_are_picked(lines: [Line], order: [Int], picked: [Line], spelling: [u8]) {
  require picked.size == order.size,
    every at in 0..order.size { lines.get(order[at]) == picked[at] }

  spec found = own(lines, order, spelling)
  claim lines_for(picked, spelling).size == found.size
  claim every at in 0..found.size { lines.get(found[at]) == lines_for(picked, spelling).get(at) }

  if order.size > 0 {
    own_lines_are_picked(lines, order[..order.size - 1], picked[..order.size - 1], spelling)
  }
}
