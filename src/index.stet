// A hash table of a dictionary's words, for when so many are looked up that it's quicker to decode
// them all once.
//
// A word's record has its number of letters, the letters, its number of pronunciations and then
// their readings. Each of those takes one byte, or if it's large, an escape and four more.
import hint
import ./alphabet { Letter }
import ./numbering
import ./phonics { Word }

const escape: u8 = 0xff

inline fn put_number(edit records: List<u8>, number: u32) {
  records.push(u8(min(number, escape)))
  if number >= escape { records.put_le32(number) }
}

inline fn get_number(records: [u8], edit at: Size) -> u32 {
  byte = records[at]
  at += 1
  if byte != escape { return byte }

  hint.cold_path()
  at += 4
  records.load_le32(at - 4)
}

inline fn hash_of(letters: [Letter]) -> u32 {
  var hash = u64(1)
  for letter in letters { hash = (hash +% u64(letter)) *% 0xd134_2543_de82_ef95 }
  u32(hash >> 32)
}

// Some words' records, which one core gathers.
pub type Part { records: List<u8> = [], places: List<Place> = [] }

data Place { hash: u32, start: u32 }

// Records are found by 32-bit offsets. A dictionary with more is searched without an index.
pub data TooLarge {}

pub fn Part.new() -> Part { Part {} }

pub fn Part.add(edit self, word: Word) {
  start = u32.of(@records.size) else fail TooLarge {}
  @places.push(Place { hash: hash_of(word.letters), start })
  put_number(edit @records, u32(word.letters.size))
  for letter in word.letters { put_number(edit @records, letter) }
  put_number(edit @records, u32(word.variant_count))
  for reading in word.readings { put_number(edit @records, reading) }
}

// A slot has the offset of a record.
pub type Index { records: List<u8>, slots: List<u32> }

const empty = u32.max_value()

// No word may be added twice.
pub fn Index.new(take parts: List<Part>) -> Index {
  var records = List<u8>()
  records.reserve_exact(u32.of(parts.sum(part => part.records.size)) else fail TooLarge {})

  var slots = List.filled(3 * parts.sum(part => part.places.size) + 1, empty)
  for part in take parts {
    for place in part.places {
      var slot = numbering.spread(place.hash, slots.size)
      while slots[slot] != empty { slot = next_slot(slot, slots.size) }
      slots[slot] = u32(records.size) + place.start
    }

    records.extend(part.records)
  }

  Index { records, slots }
}

inline fn next_slot(slot: Size, count: Size) -> Size {
  if slot + 1 < count { slot + 1 } else { 0 }
}

// Gives a word the pronunciations that go with its letters, or returns false if there are none.
pub fn Index.complete(self, edit word: Word) -> Bool {
  var slot = numbering.spread(hash_of(word.letters), @slots.size)
  while @slots[slot] != empty {
    var at: Size = @slots[slot]
    if has_letters(@records, edit at, word.letters) {
      word.variant_count = get_number(@records, edit at)
      word.readings.clear()
      for _ in 0..word.variant_count * word.letters.size {
        word.readings.push(get_number(@records, edit at))
      }

      return true
    }

    slot = next_slot(slot, @slots.size)
  }

  false
}

inline fn has_letters(records: [u8], edit at: Size, letters: [Letter]) -> Bool {
  if get_number(records, edit at) != letters.size { return false }
  for letter in letters {
    if get_number(records, edit at) != letter { return false }
  }

  true
}
