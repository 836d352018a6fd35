test "each letter numbers its own readings, and they read back" {
  var chosen: List<u32> = [2, 0, 2, 1]
  known = collect(3, [0, 0, 0, 2], ["", "ʃ", "K S"], edit chosen)
  expect chosen == [0, 1, 0, 0]
  expect known.pronounce([0, 2, 0, 0], [1, 0, 1, 0]) == "ʃ K S"
  expect known.pronounce([1], [0]) fails Damaged.malformed

  var writer = bits.Writer.new()
  put(edit writer, known)
  bytes = writer.finish()
  var reader = bits.reader(bytes)
  expect get(edit reader, 3) == known
}
