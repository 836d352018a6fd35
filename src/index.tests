test "words are found whole, with small numbers or large ones" (
  keys: Set<List<u32>>,
  other: List<u32>,
) {
  edges: List<u32> = [254, 255, 256]
  words = keys.union(Set.of([edges.repeat(100)])).map(letters => {
    Word { letters, readings: letters + letters.reversed(), variant_count: 2 }
  })

  var parts: List<Part> = [Part(), Part()]
  for at, word in words { parts[at % 2].add(word) }
  index = Index(parts)
  for word in words {
    var found = Word { letters: word.letters }
    expect index.complete(edit found) and found == word
  }

  var unknown = Word { letters: other }
  expect index.complete(edit unknown) == words.any(word => word.letters == other)
}
