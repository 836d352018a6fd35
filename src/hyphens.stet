// Decides which hyphens are dropped from a broken word.
//
// Its parts start a line, with a hyphen between each two. So part n is piece 2n.
import ./answer
import ./dictionary { Dictionary }
import ./fingerprint { Fingerprint }
import ./phonics { Word }
import ./possessive
import ./scanned { Scanned }
import ./stretch { max_pieces }

spec fn spelled_by(pieces: [[u8]], first: Int, end: Int) -> [u8] {
  range_list(first, end).flat_map(part => pieces.get(2 * part) else [])
}

pub proof fn rest_spells_nothing(front: [[u8]], pieces: [[u8]], part_count: Int) {
  require front.is_prefix_of(pieces), 0 <= 2 * part_count <= front.size + 1
  claim spelled_by(pieces, 0, part_count) == spelled_by(front, 0, part_count)

  if part_count > 0 { rest_spells_nothing(front, pieces, part_count - 1) }
}

// Whether all the parts together spell a word that a lookup finds.
pub spec fn parts_spell(opened: Dictionary, pieces: [[u8]], part_count: Int, stored: Word) -> Bool {
  opened.is_in_order() and opened.lists(spelled_by(pieces, 0, part_count), stored)
}

// Returns whether each hyphen between the parts is dropped.
pub fn dropped(opened: Dictionary, line: Scanned, part_count: Size) -> List<Bool> {
  proved require part_count > 0, line.alternates(2 * part_count - 1)
  claim if succeeds { result.size == part_count - 1 }
  claim every stored: Word {
    if succeeds and parts_spell(opened, line.texts(), part_count, stored) { not result.has(false) }
  }

  // The whole is always looked up, so no listed word depends on its fingerprint.
  if is_known(opened, joined(line, 0, part_count)) { return List.filled(part_count - 1, true) }

  is_joined = Parts(opened, line, part_count).joins()
  is_guessed = left_to_rules(opened, line, is_joined)
  is_dropped =
    List.filled_by(part_count - 1, at => is_joined[at] or (is_guessed[at] and is_guessed[at + 1]))

  // Two guesses that become one may complete a stretch, which takes the start of the next.
  if is_dropped != is_joined and is_joined.has(true) {
    for at, is_lost in left_to_rules(opened, line, is_dropped)[1..] {
      if is_lost and is_joined[at] { return is_joined }
    }
  }

  is_dropped
}

fn part_of(line: Scanned, part: Size) -> Str { line.stretch(2 * part, 2 * part + 1) }

fn joined(line: Scanned, first: Size, end: Size) -> Text {
  require first <= end
  claim result == spelled_by(line.texts(), first, end)

  var word = ""
  for part in first..end { word.add(part_of(line, part)) }
  word
}

fn is_known(opened: Dictionary, text: Str) -> Bool {
  var word = Word {}
  answer.look_up_known(opened, text, edit word) is not none
}

// Returns whether each part would be said wholly by the rules, without these hyphens.
fn left_to_rules(opened: Dictionary, broken: Scanned, is_dropped: [Bool]) -> List<Bool> {
  proved require broken.alternates(2 * is_dropped.size + 1)

  line = broken.without_hyphens(is_dropped)
  var by_piece = List<Bool>(), by_part = List<Bool>(), piece = 0, word = Word {}
  for part in 0..=is_dropped.size {
    if part > 0 and not is_dropped[part - 1] { piece += 2 }
    while by_piece.size <= piece {
      (end, source) = stretch.answer_from(opened, line, by_piece.size, edit word)
      by_piece.grow_to(end, source is some(:rules(_)))
    }

    by_part.push(by_piece[piece])
  }

  by_part
}

// The sum of the parts before one.
data Total { size: Size = 0, fingerprint: Fingerprint = 0 }

type Parts {
  opened: read Dictionary,
  line: read Scanned,
  totals: List<Total>,
  sizes: List<Size>,  // that a word from the list may have, from the largest down
  ends: List<Size?>,  // of the word that would start at each part, once that's worked out
}

fn Parts.new(opened: Dictionary, line: Scanned, count: Size) -> Parts {
  var totals: List<Total> = [Total {}]
  for part in 0..count {
    totals.push(Total {
      size: totals[part].size + fingerprint.size_of(part_of(line, part)),
      fingerprint: totals[part].fingerprint +% line.pieces[2 * part].fingerprint,
    })
  }

  stems = opened.first_word_sizes(totals[count].size)
  var sizes = stems + stems.map(size => size + possessive.added_size)
  sizes.sort_by(size => -size)
  sizes.dedup()
  Parts { opened, line, totals, sizes, ends: List.filled(count, none) }
}

// Returns whether each break is inside a word that's said from the list.
fn Parts.joins(take self) -> List<Bool> {
  var is_joined = List.filled(@ends.size - 1, true), end = @word_end(0)
  while end < @ends.size {
    is_joined[end - 1] = false
    end = @word_end(end)
  }

  is_joined
}

// Whether a word starts a stretch depends on how the parts after it are joined.
data Undecided { part: Size }

// Calls `most_from`, once it has worked out what that depends on. This may go too deep to recurse.
fn Parts.word_end(edit self, first: Size) -> Size {
  var part = first, waiting = List<Size>()
  loop {
    end = (@ends[part] else @most_from(part)) catch Undecided(later) {
      waiting.push(replace(edit part, later.part))
      continue
    }

    @ends[part] = end
    part = waiting.pop() else return end
  }
}

// Returns the end of the most parts, from this one on, that make a word that's said from the list.
// If none do, the part stands alone.
fn Parts.most_from(self, first: Size) -> Size {
  var end = @ends.size
  for size in @sizes {
    // Each part has a character or more, which leaves few ends to search.
    wanted = @totals[first].size + size
    end = min(end, first + size)
    least = max(end - max(@totals[end].size - wanted, 0), first)
    end = least + @totals[least + 1..end + 1].partition_point(total => total.size <= wanted)
    if end <= first + 1 { break }
    if @totals[end].size == wanted and @is_said_from_list(first, end) { return end }
  }

  first + 1
}

fn Parts.is_said_from_list(self, first: Size, end: Size) -> Bool {
  sum = @totals[end].fingerprint -% @totals[first].fingerprint
  if @opened.may_know(sum) and is_known(@opened, joined(@line, first, end)) { return true }
  if possessive.stem_of(part_of(@line, end - 1)) is not none
      and @opened.may_know(sum -% possessive.added_fingerprint)
      and possessive.stem_of(joined(@line, first, end)) is some(stem)
      and is_known(@opened, stem) {
    return true
  }

  var word = Word {}
  @opened.may_start(sum)
    and stretch.answer_from(@opened, @line_from(first, end), 0, edit word).0 > 1
}

// Returns some parts as one word, and as much of what would follow as a stretch can have.
fn Parts.line_from(self, first: Size, end: Size) -> Scanned {
  var text = joined(@line, first, end), next = end
  for _ in 0..max_pieces / 2 {
    if next == @ends.size { break }

    after = @ends[next] else fail Undecided { part: next }
    text.add(@line.stretch(2 * next - 1, 2 * next) + joined(@line, next, after))
    next = after
  }

  last = 2 * next - 2
  following = @line.stretch(last, min(last + max_pieces, @line.pieces.size))
  Scanned(text + following.trim_prefix(part_of(@line, next - 1)))
}
