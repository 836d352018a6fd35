test "each letter numbers its own readings, and they read back" {
  var seen = Collector.new(3)
  expect [seen.add(0, "K S"), seen.add(0, ""), seen.add(0, "K S"), seen.add(2, "ʃ")] == [0, 1, 0, 0]

  known = seen.finish()
  expect known.pronounce([0, 2, 0, 0], [1, 0, 1, 0]) == "ʃ K S"
  expect known.pronounce([1], [0]) fails Damaged.malformed

  var writer = bits.Writer.new()
  put(edit writer, known)
  bytes = writer.finish()
  var reader = bits.reader(bytes)
  expect get(edit reader, 3) == known
}
