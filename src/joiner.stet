// Finds which of a broken word's parts make words that are said from the list. From the left, it
// joins the most that make a known word, a known word with 's, or the start of a known stretch.
import ./answer
import ./broken_word { Parts }
import ./dictionary { Dictionary }
import ./fingerprint { Fingerprint }
import ./phonics { Word }
import ./possessive
import ./scanned { Scanned }
import ./stretch

// Returns whether each break is inside such a word.
pub fn joins(opened: Dictionary, parts: Parts) -> List<Bool> {
  var joiner = Joiner(opened, parts), is_joined = List.filled(parts.count - 1, true)
  var end = joiner.word_end(0)
  while end < parts.count {
    is_joined[end - 1] = false
    end = joiner.word_end(end)
  }

  is_joined
}

// The sum of the parts before one. Sizes here count the characters in a fingerprint.
data Total { size: Size = 0, fingerprint: Fingerprint = 0 }

type Joiner {
  opened: read Dictionary,
  parts: read Parts,
  totals: List<Total>,
  sizes: List<Size>,  // that a word from the list may have, from the largest down
  ends: List<Size?>,  // of the word that would start at each part, once that's decided
}

fn Joiner.new(opened: Dictionary, parts: Parts) -> Joiner {
  var totals: List<Total> = [Total {}]
  for part in 0..parts.count {
    totals.push(Total {
      size: totals[part].size + fingerprint.size_of(parts.text(part)),
      fingerprint: totals[part].fingerprint +% parts.fingerprint(part),
    })
  }

  stems = opened.first_word_sizes(totals[parts.count].size)
  var sizes = stems + stems.map(size => size + possessive.added_size)
  sizes.sort_by(size => -size)
  sizes.dedup()
  Joiner { opened, parts, totals, sizes, ends: List.filled(parts.count, none) }
}

fn Joiner.size_of(self, first: Size, end: Size) -> Int { @totals[end].size - @totals[first].size }

fn Joiner.fingerprint_of(self, first: Size, end: Size) -> Fingerprint {
  @totals[end].fingerprint -% @totals[first].fingerprint
}

// Whether a word starts a stretch depends on how the parts after it are joined, so the word at a
// later part may have to be decided first.
type Decision = ends_at(Size) | waits_for(Size)

// Returns the end of the word that starts at a part. A million words may each wait for the next,
// which is too deep to recurse. Deciding every part from the right would be simpler, but would look
// up a long word once for each of its parts.
fn Joiner.word_end(edit self, first: Size) -> Size {
  var part = first, waiting = List<Size>()
  loop {
    match @decide(part) {
      :waits_for(later) => {
        waiting.push(part)
        part = later
      }
      :ends_at(end) => {
        @ends[part] = end
        part = waiting.pop() else return end
      }
    }
  }
}

// Tries two or more parts from this one on, the most first. If none will do, it stands alone.
fn Joiner.decide(self, first: Size) -> Decision {
  if @ends[first] is some(decided) { return :ends_at(decided) }

  var end = @parts.count
  for size in @sizes {
    end = @furthest_end(first, size, limit: end)
    if end <= first + 1 { break }
    if @size_of(first, end) != size { continue }

    if @is_known(first, end) or @is_known_possessive(first, end) { return :ends_at(end) }
    if not @opened.may_start(@fingerprint_of(first, end)) { continue }
    if @first_undecided(end) is some(later) { return :waits_for(later) }
    if @starts_stretch(first, end) { return :ends_at(end) }
  }

  :ends_at(first + 1)
}

// Returns the end of the most parts, from `first` up to `limit`, that fit in a size.
fn Joiner.furthest_end(self, first: Size, size: Size, limit: Size) -> Size {
  // Each part has a character or more. So at most `size` parts fit, and taking off one for each
  // character too many is enough. That leaves few ends to search.
  latest = min(limit, first + size)
  excess = max(@size_of(first, latest) - size, 0)
  earliest = max(latest - excess, first)

  largest_total = @totals[first].size + size
  earliest + @totals[earliest + 1..latest + 1].partition_point(total => total.size <= largest_total)
}

fn Joiner.is_known(self, first: Size, end: Size) -> Bool {
  @opened.may_know(@fingerprint_of(first, end))
    and answer.is_known(@opened, @parts.spelling(first, end))
}

fn Joiner.is_known_possessive(self, first: Size, end: Size) -> Bool {
  possessive.stem_of(@parts.text(end - 1)) is not none
    and @opened.may_know(@fingerprint_of(first, end) -% possessive.added_fingerprint)
    and possessive.stem_of(@parts.spelling(first, end)) is some(stem)
    and answer.is_known(@opened, stem)
}

// This many more words, each after a hyphen, go past the end of any stretch.
const words_in_reach = stretch.max_pieces / broken_word.pieces_per_part

// Of the words in reach from this part on, returns the start of the first that isn't decided.
fn Joiner.first_undecided(self, first: Size) -> Size? {
  var part = first
  for _ in 0..words_in_reach {
    if part == @parts.count { break }
    part = @ends[part] else return part
  }

  none
}

// Whether these parts, as one word, would be said along with what follows them.
fn Joiner.starts_stretch(self, first: Size, end: Size) -> Bool {
  var word = Word {}
  line = Scanned(@parts.spelling(first, end) + @text_from(end))
  (piece_count, _) = stretch.answer_from(@opened, line, 0, edit word)
  piece_count > 1
}

// Returns what would follow a word that ends here: the words in reach, and then as much of the line
// as a stretch could take.
fn Joiner.text_from(self, first: Size) -> Text {
  var text = "", part = first
  for _ in 0..words_in_reach {
    if part == @parts.count { break }

    end = @ends[part] else panic("the words in reach are decided")
    text.add(@parts.hyphen_before(part))
    text.add(@parts.spelling(part, end))
    part = end
  }

  text.add(@parts.text_after(part - 1, stretch.max_pieces - 1))
  text
}
