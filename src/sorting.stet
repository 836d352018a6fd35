// Sorts words on all cores, mostly by comparing numbers that stand for their beginnings.
import parallel

data Keyed { key: u64, index: Size }

// Returns the numbers below `count` in sorted order, and keeps equal ones as they were. An item
// with a lower key comes first, and `is_before` compares items that have the same key.
pub fn sorted_indexes(
  count: Size,
  key_of: pure fn(Size) -> u64,
  is_before: pure fn(Size, Size) -> Bool,
) -> List<Size> {
  claim is_permutation(result, range_list(0, count))

  var keyed = parallel.filled_by(count, index => Keyed { key: key_of(index), index })
  spec unsorted = keyed
  prove unsorted.map(item => item.index) == range_list(0, count)
  parallel.sort_with(edit keyed, (a, b) => if a.key == b.key {
    is_before(a.index, b.index)
  } else {
    a.key < b.key
  })

  keyed.map(item => item.index)
}
