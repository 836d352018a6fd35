// Cuts up text that's still bytes, such as a word list or standard input.

pub fn without_byte_order_mark(text: [u8]) -> [u8] { text.strip_prefix("\u{feff}") else text }

// Cuts text after a line break, about every `size` bytes, so that cores can share it.
pub fn chunks_of(text: [u8], size: Size) -> List<[u8]> {
  claim result.flat_map(chunk => chunk) == text
  claim every at in 0..result.size - 1 { result[at].last() == '\n' }

  var chunks = List<[u8]>(), rest = text
  while not rest.is_empty() {
    invariant chunks.flat_map(each => each) + rest == text
    invariant every at, each in chunks {
      each.last() == '\n' or (rest.is_empty() and at == chunks.size - 1)
    }

    least = min(size, rest.size)
    chunk = rest.first_items(least + rest[least..].find_or_end('\n') + 1)
    chunks.push(chunk)
    rest = rest[chunk.size..]
  }

  chunks
}

// The last line needn't end with a line break.
pub simd fn line_count(text: [u8]) -> Size {
  text.count(byte => byte == '\n') + Int((text.last() else '\n') != '\n')
}
