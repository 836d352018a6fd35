test "the order is that of a plain stable sort" (items: List<u8>) {
  plain = items.sorted_indexes((a, b) => a < b)
  sorted =
    sorted_indexes(items.size, at => u64(items[at] / 64) << 62, (a, b) => items[a] < items[b])
  expect sorted.map(at => Int(at)) == plain
}
