// A whole word list in a model's terms. Its words are sorted by their letters, and cut into blocks.
import parallel
import ./alphabet { Letter, Spellings }
import ./fields
import ./readings { Reading }
import ./sorting
import ./word_list { WordList }

// Larger blocks pack a little tighter, but a lookup decodes half of one on average.
pub const block_size = 32

// A word's letters are at `start`, and so are the readings of its pronunciations, one after
// another.
pub data Span {
  start: Size,
  line: u32,  // its first in the word list
  size: u32,
  variant_count: u32,
  shared: u32 = 0,  // the letters that it has in common with the word before it in its block
}

pub type Corpus { letters: List<Letter>, readings: List<Reading>, pub readonly spans: List<Span> }

pub fn Corpus.new(
  take letters: List<Letter>,
  take readings: List<Reading>,
  take spans: List<Span>,
) -> Corpus {
  spans.parallel_chunks(
    64 * block_size,
    (_, edit part) => for at in 0..part.size {
      if at % block_size == 0 { continue }
      part[at].shared = u32(part[at].of(letters).common_prefix(part[at - 1].of(letters)).size)
    },
  )

  Corpus { letters, readings, spans }
}

// Returns a span for each word of the list, in the order of their letters.
pub fn sorted_spans(list: WordList, spellings: Spellings) -> List<Span> {
  var firsts = List<u32>()
  for line in 0..list.lines.size {
    if list.starts_word(line) { firsts.push(u32(line)) }
  }

  width = max(fields.width_for(spellings.alphabet_size + 1), 1)
  order = sorting.sorted_indexes(
    firsts.size,
    at => sort_key(spellings.of_line(firsts[at]), width),
    (a, b) => spellings.of_line(firsts[a]) < spellings.of_line(firsts[b]),
  )

  parallel.map(order, at => {
    line = firsts[at]
    size = u32(spellings.of_line(line).size)
    Span {
      line,
      start: spellings.starts[line],
      size,
      variant_count: u32(list.lines_of_word(line).size),
    }
  })
}

// Packs as many letters as fit, from the top bit down.
fn sort_key(letters: [Letter], width: Size) -> u64 {
  var key = u64(0), shift = 64
  for letter in letters {
    shift -= width
    if shift < 0 { break }
    key |= (u64(letter) + 1) << shift
  }

  key
}

pub inline fn Span.of(self, items: [u32]) -> [u32] { items[@start..@start + @size] }

// A word, along with what it's coded against. A block's first word follows an empty one.
pub data Listed {
  letters: [Letter],
  previous: [Letter],
  shared: Size,
  variant_count: Size,
  readings: [Reading],
  previous_readings: [Reading],
}

// A pronunciation as it's coded. A word's first has the previous word's first as its precedent, for
// as many letters as they share. Each other has the one before it.
pub data Spoken { letters: [Letter], variant: [Reading], precedent: [Reading] }

pub inline fn Listed.spoken(self, variant: Size) -> Spoken {
  precedent = if variant == 0 {
    @previous_readings[..@shared]
  } else {
    @readings.chunk(variant - 1, @letters.size)
  }

  Spoken { letters: @letters, variant: @readings.chunk(variant, @letters.size), precedent }
}

pub fn Corpus.block_count(self) -> Size { @spans.size.ceil_div(block_size) }

pub inline fn Corpus.each_word(self, block: Size, visit: fn(Listed)) {
  // Words are stored in the order of the list, so the next block's are far apart.
  for next in @spans[min((block + 1) * block_size, @spans.size)..].first_items(block_size) {
    @letters.prefetch(next.start)
    @readings.prefetch(next.start)
  }

  var previous = Span { line: 0, start: 0, size: 0, variant_count: 0 }
  for word in @spans.chunk_up_to(block, block_size) {
    visit(Listed {
      letters: word.of(@letters),
      previous: previous.of(@letters),
      shared: word.shared,
      variant_count: word.variant_count,
      readings: @readings[word.start..],
      previous_readings: @readings[previous.start..],
    })

    previous = word
  }
}
