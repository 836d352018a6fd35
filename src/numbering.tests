test "keys are numbered as a Map would number them" (keys: List<u64>) {
  var numbering = Numbering(), plain = Map<u64, Int>()
  for key in (keys + List.filled_by(200, at => u64(at) << 32)).repeat(2) {
    expect numbering.number(key) == plain.get_or_insert(key, plain.size)
  }

  expect numbering.keys == plain.keys()
}
