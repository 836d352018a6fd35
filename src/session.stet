// Answers the lines of an input, on all cores when many arrive together.
import parallel
import ./damage { Damaged }
import ./dictionary { Dictionary }
import ./report { Report, Style }
import ./word_list

// It has the answers up to any word that met damage.
data Piece { report: Report, damage: Damaged? = none }

pub type Session {
  opened: Dictionary,
  pub readonly style: Style,
  piece_size: Size,
  pieces: List<Piece> = [],
  unprinted: List<Piece> = [],
  lookups_until_index: Int,
}

// Each core answers about `piece_size` bytes of lines at a time.
pub fn Session.new(take opened: Dictionary, style: Style, piece_size: Size = 4096) -> Session {
  // A search decodes over half a block, so one for each block costs about as much as an index.
  lookups_until_index = max(opened.blocks.count(), 100)
  Session { opened, style, piece_size, lookups_until_index }
}

// Prints the last call's answers while it works out these, which wait for the next call or a flush.
pub fn Session.answer(edit self, lines: [u8], print: nonblocking fn([u8])) {
  if @lookups_until_index > 0 {
    // Prose has about as many stretches to look up as it has bytes.
    @lookups_until_index -= if @style is :prose { lines.size } else { word_list.line_count(lines) }
    if @lookups_until_index <= 0 {
      @opened.add_index()
      if @style is :prose { @opened.add_fingerprints() }
    }
  }

  texts = word_list.whole_lines(lines, @piece_size)
  @pieces.grow_to(texts.size, Piece { report: Report(@style) })
  @pieces.truncate(texts.size)
  if @unprinted.all(piece => piece.is_printed()) {
    answer_pieces(@opened, texts, edit @pieces)
  } else {
    _ = parallel.both_complete(
      () => print_pieces(edit @unprinted, print),
      () => answer_pieces(@opened, texts, edit @pieces),
    )
  }

  swap(edit @pieces, edit @unprinted)
}

pub fn Session.flush(edit self, print: nonblocking fn([u8])) {
  print_pieces(edit @unprinted, print)
}

fn Piece.is_printed(self) -> Bool { @report.text.is_empty() and @damage is none }

fn print_pieces(edit pieces: [Piece], print: nonblocking fn([u8])) {
  for edit piece in pieces {
    print(piece.report.text)
    piece.report.clear()
    if piece.damage is some(damage) { fail damage }
  }
}

fn answer_pieces(opened: Dictionary, texts: [[u8]], edit pieces: [Piece]) {
  pieces.parallel_each((at, edit piece) => {
    answer_lines(opened, texts[at], edit piece.report) catch damage { piece.damage = damage }
  })
}

simd fn answer_lines(opened: Dictionary, lines: [u8], edit answers: Report) {
  if answers.style is :prose {
    for line in (lines.strip_suffix("\n") else lines).split('\n') { answers.add(opened, line) }
    return
  }

  words = lines.split('\n').map(line => line.trim())
  opened.prefetch(words)
  for word in words {
    if not word.is_empty() { answers.add(opened, word) }
  }
}
