// Answers an input of scanned lines, for `read`.
import ./backlog { Backlog }
import ./broken { Held }
import ./dictionary { Dictionary }
import ./phonics { Word }
import ./prose
import ./raw_text
import ./stretch

pub type ProseSession {
  opened: Dictionary,
  chunk_size: Size,
  lookups_until_index: Int,
  held: Held = Held(),  // after the lines so far
  backlog: Backlog = Backlog(),
}

// Each core answers about `chunk_size` bytes of lines at a time, or more if they're broken.
pub fn ProseSession.new(
  take opened: Dictionary,
  chunk_size: Size = backlog.chunk_size,
) -> ProseSession {
  ProseSession { lookups_until_index: opened.lookups_worth_an_index(), opened, chunk_size }
}

// Some lines that one core reads, and what's held as it goes from each to the next.
data Passage { lines: [u8], held: Held = Held() }

// Prints the last call's answers while it works out these, which wait for the next call or a flush.
pub fn ProseSession.answer(edit self, lines: [u8], print: nonblocking fn([u8])) {
  if @lookups_until_index > 0 {
    @lookups_until_index -= @lookups_for(lines)
    if @lookups_until_index <= 0 {
      @opened.add_index()
      @opened.add_sieve()
    }
  }

  // No word is held between two passages. So only the first can go on with a word from the last
  // call, and only the last can leave one for the next.
  var passages = passages_of(lines, @chunk_size)
  if edit passages.first() is some(first) { first.held = replace(edit @held, Held()) }
  var done =
    @backlog.add(passages, (edit passage, edit out) => passage.answer(@opened, edit out), print)

  if done.pop() is some(last) { @held = last.held }
}

pub fn ProseSession.flush(edit self, print: nonblocking fn([u8])) { @backlog.flush(print) }

// Prints the last of the answers. A word that's still held is said as if an empty line followed.
pub fn ProseSession.finish(edit self, print: nonblocking fn([u8])) {
  if not @held.is_empty() { @answer("\n", print) }
  @flush(print)
}

// Prose has about as many stretches to look up as it has bytes. But until there's a sieve, every
// run of a broken word's parts is tried as the start of each stretch, and some twice.
fn ProseSession.lookups_for(self, lines: [u8]) -> Int {
  parts = @held.part_count() + lines.split('\n').filter(line => broken.may_end_broken(line)).size
  lines.size + stretch.max_pieces * parts * parts
}

// Cuts prose only where no word is held, so that no core needs what another has read.
fn passages_of(lines: [u8], size: Size) -> List<Passage> {
  var passages = List<Passage>(), start: Size = 0, end: Size = 0
  for chunk in raw_text.chunks_of(lines, size) {
    end += chunk.size
    if end < lines.size and broken.may_end_broken(chunk) { continue }

    passages.push(Passage { lines: lines[start..end] })
    start = end
  }

  passages
}

simd fn Passage.answer(edit self, opened: Dictionary, edit out: List<u8>) {
  var word = Word {}
  for line in (@lines.strip_suffix("\n") else @lines).split('\n') {
    prose.add_line(opened, line, edit @held, edit word, edit out)
  }
}
