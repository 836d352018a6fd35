expect [0, 1, 2, 3, 4, 5].map(count => Int(width_for(count))) == [0, 0, 1, 2, 2, 3]

test "numbers and lists read back" (number: u32, chars: List<Char>) {
  var writer = bits.Writer.new()
  put_number(edit writer, number)
  put_list(edit writer, chars, put_char)
  bytes = writer.finish()

  var reader = bits.reader(bytes)
  expect get_number(edit reader) == number
  expect get_list(edit reader, get_char) == chars
}

test "a list that claims more items than there are is refused" {
  var writer = bits.Writer.new()
  put_number(edit writer, 4_000_000_000)
  bytes = writer.finish()

  var reader = bits.reader(bytes)
  expect get_list(edit reader, get_flag) fails Damaged.malformed
}
