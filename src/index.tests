test "words are found whole, with small numbers or large ones" (
  words: Map<List<u8>, u16>,
  other: List<u8>,
) {
  var shards: List<Shard> = [Shard(), Shard()], expected = Map<List<u8>, Word>(), all = copy words
  for size in [stride, stride + 1, 127, 128, 256] { all[List.filled(size, u8(1))] = 0 }
  for spelling, number in all {
    letters = spelling.map(byte => u32(byte) + u32(number % 2))
    readings = letters.map(letter => letter / 2) + letters.map(_ => u32(number % 300))
    expected[spelling] = Word { letters, readings, variant_count: 2 }
  }

  for spelling, word in expected { shards[spelling.size % 2].add(spelling, word) }
  index = Index(shards)
  var found = Word {}
  for spelling, word in expected { expect index.find(spelling, edit found) and found == word }
  expect index.find(other, edit found) == expected.has(other)
}
