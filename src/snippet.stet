// Text of up to eight bytes, which can be added to a buffer with one store and no branch.
pub type Snippet {
  bytes: u64,
  pub readonly size: u8 where it <= 8,
  pub readonly is_printable_ascii: Bool,
}

pub spec fn Snippet.has_text(self, text: [u8]) -> Bool {
  @size == text.size and every at in 0..8 { at >= @size or text[at] == u8.wrap(@bytes >> (8 * at)) }
}

pub fn Snippet.of(text: [u8]) -> Snippet? {
  claim if result is some(short) { short.has_text(text) }

  if text.size > 8 { return none }

  is_printable_ascii = text.all(byte => ' ' <= byte < 0x7f)
  Snippet { bytes: text.load_le64_padded(), size: u8(text.size), is_printable_ascii }
}

pub inline fn Snippet.add_to(self, edit out: List<u8>) {
  claim (old out).is_prefix_of(out)
  claim every text: List<u8> {
    if @has_text(text) { out == old out + text }
  }

  end = out.size + @size
  out.put_le64(@bytes)
  out.truncate(end)
}
