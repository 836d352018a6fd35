// Answers an input that has a word on each line, for `lookup` and `explain`.
import ./backlog { Backlog }
import ./dictionary { Dictionary }
import ./phonics { Word }
import ./raw_text
import ./report { Style }

pub type WordSession {
  opened: Dictionary,
  style: Style,
  chunk_size: Size,
  lookups_until_index: Int,
  is_at_start: Bool = true,
  backlog: Backlog = Backlog(),
}

// Each core answers about `chunk_size` bytes of lines at a time.
pub fn WordSession.new(
  take opened: Dictionary,
  style: Style,
  chunk_size: Size = backlog.chunk_size,
) -> WordSession {
  WordSession { lookups_until_index: opened.lookups_worth_an_index(), opened, style, chunk_size }
}

// Prints the last call's answers while it works out these, which wait for the next call or a flush.
pub fn WordSession.answer(edit self, input: [u8], print: nonblocking fn([u8])) {
  lines = if @is_at_start { raw_text.without_byte_order_mark(input) } else { input }
  @is_at_start = @is_at_start and input.is_empty()

  if @lookups_until_index > 0 {
    @lookups_until_index -= raw_text.line_count(lines)
    if @lookups_until_index <= 0 { @opened.add_index() }
  }

  _ = @backlog.add(
    raw_text.chunks_of(lines, @chunk_size),
    (edit chunk, edit out) => answer_chunk(@style, @opened, chunk, edit out),
    print,
  )
}

pub fn WordSession.flush(edit self, print: nonblocking fn([u8])) { @backlog.flush(print) }

simd fn answer_chunk(style: Style, opened: Dictionary, lines: [u8], edit out: List<u8>) {
  spellings = lines.split('\n').map(line => line.trim())
  opened.prefetch(spellings)

  var word = Word {}
  for spelling in spellings {
    if not spelling.is_empty() {
      report.add_word(style, opened, spelling, edit word, edit out)
    }
  }
}
