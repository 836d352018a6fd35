// Answers the lines of an input, on all cores when many arrive together.
import parallel
import ./broken { Held }
import ./damage { Damaged }
import ./dictionary { Dictionary }
import ./raw_text
import ./report { Report, Style }
import ./stretch

// It has the answers up to any word that met damage.
data Piece { report: Report, damage: Damaged? = none }

pub type Session {
  opened: Dictionary,
  pub readonly style: Style,
  piece_size: Size,
  pieces: List<Piece> = [],
  unprinted: List<Piece> = [],
  held: Held = Held(),
  lookups_until_index: Int,
}

// Each core answers about `piece_size` bytes of lines at a time.
pub fn Session.new(take opened: Dictionary, style: Style, piece_size: Size = 4096) -> Session {
  // A search decodes over half a block, so one for each block costs about as much as an index.
  lookups_until_index = max(opened.blocks.count(), 100)
  Session { opened, style, piece_size, lookups_until_index }
}

// Prints the last call's answers while it works out these, which wait for the next call or a flush.
pub fn Session.answer(edit self, lines: [u8], print: nonblocking fn([u8])) {
  if @lookups_until_index > 0 {
    @lookups_until_index -= @lookups_for(lines)
    if @lookups_until_index <= 0 {
      @opened.add_index()
      if @style is :prose { @opened.add_sieve() }
    }
  }

  texts = if @style is :prose {
    passages(lines, @piece_size)
  } else {
    raw_text.chunks_of(lines, @piece_size)
  }

  @pieces.grow_to(texts.size, Piece { report: Report(@style) })
  @pieces.truncate(texts.size)
  if edit @pieces.first() is some(first) { swap(edit @held, edit first.report.held) }
  if @unprinted.all(piece => piece.is_printed()) {
    answer_pieces(@opened, texts, edit @pieces)
  } else {
    _ = parallel.both_complete(
      () => print_pieces(edit @unprinted, print),
      () => answer_pieces(@opened, texts, edit @pieces),
    )
  }

  if edit @pieces.last() is some(last) { swap(edit @held, edit last.report.held) }
  swap(edit @pieces, edit @unprinted)
}

fn Session.lookups_for(self, lines: [u8]) -> Int {
  if @style is not :prose { return raw_text.line_count(lines) }

  // Prose has about as many stretches to look up as it has bytes. But until there are fingerprints,
  // every run of a broken word's parts is tried as the start of each stretch, and some twice.
  parts = @held.part_count() + lines.split('\n').filter(line => broken.may_end_broken(line)).size
  lines.size + stretch.max_pieces * parts * parts
}

pub fn Session.flush(edit self, print: nonblocking fn([u8])) {
  print_pieces(edit @unprinted, print)
}

// Prints the last of the answers. A word that's still held is said as if an empty line followed.
pub fn Session.finish(edit self, print: nonblocking fn([u8])) {
  if not @held.is_empty() { @answer("\n", print) }
  @flush(print)
}

// Cuts prose only where no word is held, so that no core needs what another has read.
fn passages(lines: [u8], size: Size) -> List<[u8]> {
  var texts = List<[u8]>(), start: Size = 0, end: Size = 0
  for text in raw_text.chunks_of(lines, size) {
    end += text.size
    if end < lines.size and broken.may_end_broken(text) { continue }

    texts.push(lines[start..end])
    start = end
  }

  texts
}

fn Piece.is_printed(self) -> Bool { @report.text.is_empty() and @damage is none }

fn print_pieces(edit pieces: [Piece], print: nonblocking fn([u8])) {
  for edit piece in pieces {
    print(piece.report.text)
    piece.report.clear()
    if piece.damage is some(damage) { fail damage }
  }
}

fn answer_pieces(opened: Dictionary, texts: [[u8]], edit pieces: [Piece]) {
  pieces.parallel_each((at, edit piece) => {
    answer_lines(opened, texts[at], edit piece.report) catch damage { piece.damage = damage }
  })
}

simd fn answer_lines(opened: Dictionary, lines: [u8], edit answers: Report) {
  if answers.style is :prose {
    for line in (lines.strip_suffix("\n") else lines).split('\n') { answers.add(opened, line) }
    return
  }

  words = lines.split('\n').map(line => line.trim())
  opened.prefetch(words)
  for word in words {
    if not word.is_empty() { answers.add(opened, word) }
  }
}
