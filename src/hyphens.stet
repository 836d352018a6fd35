// Decides which hyphens are dropped from a broken word.
import ./answer
import ./broken_word { Parts }
import ./dictionary { Dictionary }
import ./fingerprint { Fingerprint }
import ./phonics { Word }
import ./possessive
import ./scanned { Scanned }
import ./stretch { max_pieces }

// Whether all the parts together spell a word that a lookup finds.
pub spec fn parts_spell(opened: Dictionary, pieces: [[u8]], part_count: Int, stored: Word) -> Bool {
  opened.is_in_order() and opened.lists(broken_word.spelled_by(pieces, 0, part_count), stored)
}

// Returns whether each hyphen between the parts is dropped.
pub fn dropped(opened: Dictionary, parts: Parts) -> List<Bool> {
  proved require parts.count > 0
  claim if succeeds { result.size == parts.count - 1 }
  claim every stored: Word {
    if succeeds and parts_spell(opened, parts.line.texts(), parts.count, stored) {
      not result.has(false)
    }
  }

  // The whole is always looked up, so no listed word depends on its fingerprint.
  if is_known(opened, parts.spelling(0, parts.count)) { return List.filled(parts.count - 1, true) }

  is_joined = Joiner(opened, parts).joins()
  is_guessed = left_to_rules(opened, parts, is_joined)
  is_dropped =
    List.filled_by(parts.count - 1, at => is_joined[at] or (is_guessed[at] and is_guessed[at + 1]))

  // Two guesses that become one may complete a stretch, which takes the start of the next.
  if is_dropped != is_joined and is_joined.has(true) {
    for at, is_lost in left_to_rules(opened, parts, is_dropped)[1..] {
      if is_lost and is_joined[at] { return is_joined }
    }
  }

  is_dropped
}

fn is_known(opened: Dictionary, text: Str) -> Bool {
  var word = Word {}
  answer.look_up_known(opened, text, edit word) is not none
}

// Returns whether each part would be said wholly by the rules, without these hyphens.
fn left_to_rules(opened: Dictionary, parts: Parts, is_dropped: [Bool]) -> List<Bool> {
  proved require is_dropped.size == parts.count - 1

  line = parts.line.without_hyphens(is_dropped)
  var by_piece = List<Bool>(), by_part = List<Bool>(), piece = 0, word = Word {}
  for part in 0..parts.count {
    if part > 0 and not is_dropped[part - 1] { piece += broken_word.pieces_per_part }
    while by_piece.size <= piece {
      (end, source) = stretch.answer_from(opened, line, by_piece.size, edit word)
      by_piece.grow_to(end, source is some(:rules(_)))
    }

    by_part.push(by_piece[piece])
  }

  by_part
}

// The sum of the parts before one.
data Total { size: Size = 0, fingerprint: Fingerprint = 0 }

type Joiner {
  opened: read Dictionary,
  parts: read Parts,
  totals: List<Total>,
  sizes: List<Size>,  // that a word from the list may have, from the largest down
  ends: List<Size?>,  // of the word that would start at each part, once that's worked out
}

fn Joiner.new(opened: Dictionary, parts: Parts) -> Joiner {
  var totals: List<Total> = [Total {}]
  for part in 0..parts.count {
    totals.push(Total {
      size: totals[part].size + fingerprint.size_of(parts.text(part)),
      fingerprint: totals[part].fingerprint +% parts.fingerprint(part),
    })
  }

  stems = opened.first_word_sizes(totals[parts.count].size)
  var sizes = stems + stems.map(size => size + possessive.added_size)
  sizes.sort_by(size => -size)
  sizes.dedup()
  Joiner { opened, parts, totals, sizes, ends: List.filled(parts.count, none) }
}

// Returns whether each break is inside a word that's said from the list.
fn Joiner.joins(take self) -> List<Bool> {
  var is_joined = List.filled(@parts.count - 1, true), end = @word_end(0)
  while end < @parts.count {
    is_joined[end - 1] = false
    end = @word_end(end)
  }

  is_joined
}

// Whether a word starts a stretch depends on how the parts after it are joined.
data Undecided { part: Size }

// Calls `most_from`, once it has worked out what that depends on. This may go too deep to recurse.
fn Joiner.word_end(edit self, first: Size) -> Size {
  var part = first, waiting = List<Size>()
  loop {
    end = (@ends[part] else @most_from(part)) catch Undecided(later) {
      waiting.push(replace(edit part, later.part))
      continue
    }

    @ends[part] = end
    part = waiting.pop() else return end
  }
}

// Returns the end of the most parts, from this one on, that make a word that's said from the list.
// If none do, the part stands alone.
fn Joiner.most_from(self, first: Size) -> Size {
  var end = @parts.count
  for size in @sizes {
    // Each part has a character or more, which leaves few ends to search.
    wanted = @totals[first].size + size
    end = min(end, first + size)
    least = max(end - max(@totals[end].size - wanted, 0), first)
    end = least + @totals[least + 1..end + 1].partition_point(total => total.size <= wanted)
    if end <= first + 1 { break }
    if @totals[end].size == wanted and @is_said_from_list(first, end) { return end }
  }

  first + 1
}

fn Joiner.is_said_from_list(self, first: Size, end: Size) -> Bool {
  sum = @totals[end].fingerprint -% @totals[first].fingerprint
  if @opened.may_know(sum) and is_known(@opened, @parts.spelling(first, end)) { return true }
  if possessive.stem_of(@parts.text(end - 1)) is not none
      and @opened.may_know(sum -% possessive.added_fingerprint)
      and possessive.stem_of(@parts.spelling(first, end)) is some(stem)
      and is_known(@opened, stem) {
    return true
  }

  var word = Word {}
  @opened.may_start(sum)
    and stretch.answer_from(@opened, @line_from(first, end), 0, edit word).0 > 1
}

// Returns some parts as one word, and as much of what would follow as a stretch can have.
fn Joiner.line_from(self, first: Size, end: Size) -> Scanned {
  var text = @parts.spelling(first, end), next = end
  for _ in 0..max_pieces / broken_word.pieces_per_part {
    if next == @parts.count { break }

    after = @ends[next] else fail Undecided { part: next }
    text.add(@parts.hyphen_before(next) + @parts.spelling(next, after))
    next = after
  }

  Scanned(text + @parts.text_after(next - 1, max_pieces - 1))
}
