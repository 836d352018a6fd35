// A hash table of a dictionary's words, for when so many are looked up that it's quicker to decode
// them all once.
//
// A word's record has its spelling, its letters and its readings, after three bytes with their
// sizes. The rare word whose numbers don't fit in bytes is kept as it is.
import ./numbering
import ./phonics { Word }

const header_size = 3

inline fn hash_of(spelling: [u8]) -> u32 {
  var hash = u64(0), rest = spelling
  while rest.size > 8 {
    hash = mixed(hash, rest.load_le64(0))
    rest = rest[8..]
  }

  u32.wrap(mixed(hash, rest.load_le64_padded()))
}

inline fn mixed(hash: u64, bytes: u64) -> u64 {
  ((hash ^ bytes) *% 0xd134_2543_de82_ef95).rotate_left(32)
}

// Some words' records, which one core gathers.
pub type Part {
  records: List<u8> = [],
  places: List<Place> = [],
  oversized: List<(List<u8>, Word)> = [],
}

data Place { hash: u32, start: u32 }

// Records are found by 32-bit offsets. A dictionary with more is searched without an index.
pub data TooLarge {}

pub fn Part.new() -> Part { Part {} }

pub fn Part.add(edit self, spelling: [u8], word: Word) {
  var largest = max(spelling.size, word.readings.size)
  for letter in word.letters { largest = max(largest, letter) }
  for reading in word.readings { largest = max(largest, reading) }
  if largest > 0xff or word.letters.is_empty() { return @oversized.push((copy spelling, word)) }

  start = u32.of(@records.size) else fail TooLarge {}
  @places.push(Place { hash: hash_of(spelling), start })
  @records.extend([u8(spelling.size), u8(word.letters.size), u8(word.variant_count)])
  @records.extend(spelling)
  for letter in word.letters { @records.push(u8(letter)) }
  for reading in word.readings { @records.push(u8(reading)) }
}

// A slot has the offset of a record.
pub type Index { records: List<u8>, slots: List<u32>, oversized: Map<List<u8>, Word> }

const empty = u32.max_value()

// No word may be added twice.
pub fn Index.new(take parts: List<Part>) -> Index {
  var records = List<u8>(), oversized = Map<List<u8>, Word>()
  records.reserve_exact(u32.of(parts.sum(part => part.records.size) + stride) else fail TooLarge {})

  var slots = List.filled(3 * parts.sum(part => part.places.size) + 1, empty)
  for part in take parts {
    for place in part.places {
      var slot = numbering.spread(place.hash, slots.size)
      while slots[slot] != empty { slot = next_slot(slot, slots.size) }
      slots[slot] = u32(records.size) + place.start
    }

    records.extend(part.records)
    for (spelling, word) in part.oversized { oversized[spelling] = word }
  }

  records.grow_by(stride, 0)
  Index { records, slots, oversized }
}

inline fn next_slot(slot: Size, count: Size) -> Size {
  if slot + 1 < count { slot + 1 } else { 0 }
}

// Starts to load what `find` will read, so that it needn't wait for memory once for each spelling.
pub inline fn Index.prefetch(self, spellings: [[u8]]) {
  first_slots = spellings.map(spelling => {
    slot = numbering.spread(hash_of(spelling), @slots.size)
    @slots.prefetch(slot)
    slot
  })

  for slot in first_slots {
    start = Int(@slots[slot]) * Int(@slots[slot] != empty)
    @records.prefetch(start)
    @records.prefetch(start + 2 * stride)
  }
}

// Sets `word` and returns true if the spelling is listed.
pub fn Index.find(self, spelling: [u8], edit word: Word) -> Bool {
  var slot = numbering.spread(hash_of(spelling), @slots.size)
  while @slots[slot] != empty {
    record = @records[@slots[slot]..]
    if record[header_size..][..record[0]] == spelling {
      numbers = record[header_size + spelling.size..]
      word.variant_count = record[2]
      widen(numbers, record[1], edit word.letters)
      widen(numbers[record[1]..], word.variant_count * record[1], edit word.readings)
      return true
    }

    slot = next_slot(slot, @slots.size)
  }

  if @oversized.is_empty() { return false }
  word = @oversized.get(spelling) else return false
  true
}

// Bytes are widened this many at a time, so the last record is followed by as many more.
const stride = 16

inline fn widen(bytes: [u8], count: Size, edit numbers: List<u32>) {
  numbers.clear()
  while numbers.size < count {
    narrow = bytes[numbers.size..numbers.size + stride]
    var wide = [u32(0); stride]
    for k in 0..stride { wide[k] = narrow[k] }
    numbers.extend(wide)
  }

  numbers.truncate(count)
}
