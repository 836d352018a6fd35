// A hash table of a dictionary's words, for when so many are looked up that it's quicker to decode
// them all once.
//
// A word's record has its spelling, its letters and its readings, after three bytes with their
// sizes. The rare word whose numbers don't fit in bytes is kept as it is.
part proofs/index

import parallel
import ./numbering
import ./phonics { Word }

const header_size = 3

inline fn hash_of(spelling: [u8]) -> u32 {
  var hash = u64(0), rest = spelling
  while rest.size > 8 {
    hash = mixed(hash, rest.load_le64(0))
    rest = rest[8..]
  }

  u32.wrap(mixed(hash, rest.load_le64_padded()))
}

inline fn mixed(hash: u64, bytes: u64) -> u64 {
  ((hash ^ bytes) *% 0xd134_2543_de82_ef95).rotate_left(32)
}

pub data Spelled { spelling: List<u8>, word: Word }

// Some words' records, which one core gathers.
pub type Shard {
  records: List<u8> = [],
  places: List<Place> = [],
  placed: ProofOnly<List<Spelled>> = proof_only([]),
  oversized: List<Spelled> = [],
}
  claim @placed.size == @places.size
  claim every at, place in @places {
    place.hash == hash_of(@placed[at].spelling) and is_record(@records, place.start, @placed[at])
  }

pub spec fn Shard.has(self, item: Spelled) -> Bool { @placed.has(item) or @oversized.has(item) }

data Place { hash: u32, start: u32 }

// Records are found by 32-bit offsets. A dictionary with more is searched without an index.
pub data TooLarge {}

pub fn Shard.new() -> Shard {
  claim every item: Spelled { not result.has(item) }

  Shard {}
}

pub fn Shard.add(edit self, spelling: [u8], word: Word) {
  require word.variant_count > 0, word.readings.size == word.variant_count * word.letters.size
  claim if succeeds {
    every item: Spelled {
      @has(item) == ((old self).has(item) or item == Spelled { spelling, word })
    }
  }

  var largest = max(spelling.size, word.readings.size)
  for letter in word.letters { largest = max(largest, letter) }
  for reading in word.readings { largest = max(largest, reading) }
  if largest > 0xff or word.letters.is_empty() {
    return @oversized.push(Spelled { spelling, word })
  }

  start = u32.of(@records.size) else fail TooLarge {}
  add_record(spelling, word, edit @records)
  @places.push(Place { hash: hash_of(spelling), start })
  @placed = proof_only(@placed + [Spelled { spelling, word }])
}

inline fn add_record(spelling: [u8], word: Word, edit records: List<u8>) {
  proved require word.is_whole()
  claim (old records).is_prefix_of(records)
  claim is_record(records, old records.size, Spelled { spelling, word })

  records.extend([u8(spelling.size), u8(word.letters.size), u8(word.variant_count)])
  records.extend(spelling)
  narrow(word.letters, edit records)
  narrow(word.readings, edit records)
}

inline fn narrow(numbers: [u32], edit bytes: List<u8>) {
  claim (old bytes).is_prefix_of(bytes) and bytes.size == old bytes.size + numbers.size
  claim is_widened(bytes, old bytes.size, numbers)

  for number in numbers { bytes.push(u8(number)) }
}

// A slot has the offset of a record.
pub type Index {
  records: List<u8>,
  slots: List<u32>,
  contents: ProofOnly<List<Spelled?>>,
  oversized: Map<List<u8>, Word>,
}
  claim is_table(@records, @slots, @contents)

const empty = u32.max_value()

inline fn first_slot(hash: u32, count: Size) -> Size {
  claim count == 0 or result < count

  numbering.spread(hash, count)
}

pub spec fn Index.has(self, item: Spelled) -> Bool {
  @contents.has(item) or @oversized.get(item.spelling) == item.word
}

pub spec fn Index.has_spelling(self, spelling: [u8]) -> Bool {
  @oversized.has(spelling)
    or any held in @contents { held is some(item) and item.spelling == spelling }
}

// No word may be added twice.
pub fn Index.new(take shards: List<Shard>) -> Index {
  // It has no word that the shards didn't, and has lost none of theirs.
  claim if succeeds {
    every item: Spelled {
      if result.has(item) {
        any shard in shards { shard.has(item) }
      }
    }
  }

  claim if succeeds {
    every shard in shards {
      every item: Spelled {
        if shard.has(item) { result.has_spelling(item.spelling) }
      }
    }
  }

  var records = List<u8>()
  records.reserve_exact(
    u32.of(shards.sum(shard => shard.records.size) + stride) else fail TooLarge {}
  )

  slots = List.filled(3 * shards.sum(shard => shard.places.size) + 1, empty)
  var index = Index {
    records,
    contents: proof_only(no_contents(slots.size)),
    slots,
    oversized: Map(),
  }

  spec all = shards
  for done, shard in take shards {
    invariant every item: Spelled {
      if index.has(item) {
        any each in all[..done] { each.has(item) }
      }
    }

    invariant every each in all[..done] {
      every item: Spelled {
        if each.has(item) { index.has_spelling(item.spelling) }
      }
    }

    index.add(shard)
  }

  _ = index.add_bytes([0; stride])
  index
}

fn Index.add(edit self, shard: Shard) {
  claim if succeeds {
    every item: Spelled {
      if @has(item) { (old self).has(item) or shard.has(item) }
    }
  }

  claim if succeeds {
    every item: Spelled {
      if (old self).has_spelling(item.spelling) or shard.has(item) { @has_spelling(item.spelling) }
    }
  }

  base = @add_bytes(shard.records)
  for at, place in shard.places {
    invariant every item: Spelled {
      @contents.has(item) == ((old @contents).has(item) or shard.placed[..at].has(item))
    }

    @put(place.hash, base + place.start, proof_only(shard.placed[at]))
  }

  for at, item in shard.oversized {
    invariant every other: Spelled {
      if (old @oversized).has(other.spelling) or shard.oversized[..at].has(other) {
        @oversized.has(other.spelling)
      }
    }

    @oversized[item.spelling] = item.word
  }
}

// Returns where they start.
fn Index.add_bytes(edit self, bytes: [u8]) -> u32 {
  claim if succeeds {
    result == old @records.size and @records == old @records + bytes and @records.size <= empty
  }

  claim @contents == old @contents and identical(@oversized, old @oversized)

  if @records.size + bytes.size > empty { fail TooLarge {} }
  start = u32(@records.size)
  @records.extend(bytes)

  start
}

inline fn Index.put(edit self, hash: u32, start: u32, item: ProofOnly<Spelled>) {
  proved require hash == hash_of(item.spelling), start != empty, is_record(@records, start, item)
  claim every other: Spelled {
    @contents.has(other) == ((old @contents).has(other) or other == item)
  }

  claim @records == old @records and identical(@oversized, old @oversized)

  var slot = first_slot(hash, @slots.size)
  while @slots[slot] != empty {
    // A search for it will pass over the same slots.
    invariant slot < @slots.size and is_full_between(@slots, first_slot(hash, @slots.size), slot)

    slot = next_slot(slot, @slots.size)
  }

  @slots[slot] = start
  @contents = proof_only(@contents.with_item_at(slot, item))
}

inline fn next_slot(slot: Size, count: Size) -> Size {
  if slot + 1 < count { slot + 1 } else { 0 }
}

// Starts to load what `find` will read, so that it needn't wait for memory once for each spelling.
pub inline fn Index.prefetch(self, spellings: [[u8]]) {
  first_slots = spellings.map(spelling => {
    slot = first_slot(hash_of(spelling), @slots.size)
    @slots.prefetch(slot)
    slot
  })

  for slot in first_slots {
    start = Int(@slots[slot]) * Int(@slots[slot] != empty)
    @records.prefetch(start)
    @records.prefetch(start + 2 * stride)
  }
}

// Sets `word` and returns true if the spelling is listed.
pub fn Index.find(self, spelling: [u8], edit word: Word) -> Bool {
  claim result == @has_spelling(spelling)
  claim if result { @has(Spelled { spelling, word }) }

  spec first = first_slot(hash_of(spelling), @slots.size)
  var slot = first_slot(hash_of(spelling), @slots.size)
  while @slots[slot] != empty {
    invariant every other, held in @contents {
      if held is some(item) and item.spelling == spelling { not is_between(first, other, slot) }
    }

    record = @records[@slots[slot]..]
    if record[header_size..][..record[0]] == spelling {
      numbers = record[header_size + spelling.size..]
      word.variant_count = record[2]
      widen(numbers, record[1], edit word.letters)
      widen(numbers[record[1]..], word.variant_count * record[1], edit word.readings)
      return true
    }

    slot = next_slot(slot, @slots.size)
  }

  if @oversized.is_empty() { return false }
  word = @oversized.get(spelling) else return false
  true
}

const slots_per_core = 1 << 14

// Converts the spellings on all cores, and returns the results in no particular order.
pub fn Index.filter_map_spellings<T: Owned>(self, convert: pure fn(Str) -> T?) -> List<T> {
  shards = parallel.filled_by(@slots.size.ceil_div(slots_per_core), shard => {
    @slots.chunk_up_to(shard, slots_per_core).filter(start => start != empty).filter_map(start => {
      convert(as_text(@records[start + header_size..][..@records[start]]))
    })
  })

  var found = @oversized.filter_map((spelling, _) => convert(as_text(spelling)))
  for shard in take shards { found.append(shard) }
  found
}

fn as_text(spelling: [u8]) -> Str { spelling.utf8() else panic("letters are whole characters") }

// Bytes are widened this many at a time, so the last record is followed by as many more.
const stride = 16

inline fn widen(bytes: [u8], count: Size, edit numbers: List<u32>) {
  claim numbers.size == count and is_widened(bytes, 0, numbers)

  numbers.clear()
  while numbers.size < count {
    next = bytes[numbers.size..numbers.size + stride]
    var wide = [u32(0); stride]
    for k in 0..stride { wide[k] = next[k] }
    numbers.extend(wide)
  }

  numbers.truncate(count)
}
