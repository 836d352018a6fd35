import ./helpers

test "letters are numbered by how common they are" {
  alphabet = helpers.alphabet_of(["béé", "éa", "a"])
  expect helpers.letters_of(alphabet, "abé") == [1, 2, 0]
  expect alphabet.spelling_of([1, 2, 0]) == "abé"
  expect helpers.letters_of(alphabet, "abc") is none
}

expect [-1, 0, 1, 2, 3].map(at => code_at([0, 254, 9000], at)) == [0, 1, 255, 255, 0]

test "an alphabet that has a character twice is refused" {
  var writer = bits.Writer.new()
  fields.put_text(edit writer, each("aba", "ébé"))
  bytes = writer.finish()

  var reader = bits.reader(bytes)
  expect get(edit reader) fails Damaged.malformed
}
