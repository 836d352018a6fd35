// What the records and the slots hold.
part of index

spec fn is_widened(bytes: [u8], start: Int, numbers: [u32]) -> Bool {
  0 <= start <= bytes.size - numbers.size
    and every at in 0..numbers.size { numbers[at] == bytes[start + at] }
}

spec fn is_record(records: [u8], start: Int, item: Spelled) -> Bool {
  (size, word) = (item.spelling.size, item.word)
  numbers = start + header_size + size
  0 <= start
    and numbers <= records.size
    and word.is_whole()
    and records[start] == size
    and records[start + 1] == word.letters.size
    and records[start + 2] == word.variant_count
    and records[start + header_size..numbers] == item.spelling
    and is_widened(records, numbers, word.letters)
    and is_widened(records, numbers + word.letters.size, word.readings)
}

// Each slot that's in use has a record of its contents, and a search for those will get that far.
spec fn is_table(records: [u8], slots: [u32], contents: [Spelled?]) -> Bool {
  slots.size > 0 and contents.size == slots.size and every slot in 0..slots.size {
    if contents[slot] is some(item) {
      slots[slot] != empty
        and is_record(records, slots[slot], item)
        and is_full_between(slots, first_slot(hash_of(item.spelling), slots.size), slot)
    } else {
      slots[slot] == empty
    }
  }
}

spec fn no_contents(count: Int) -> [Spelled?] {
  claim result.size == max(count, 0) and every held in result { held is none }

  if count <= 0 { [] } else { no_contents(count - 1) + [none] }
}

// Slots wrap around.
spec fn is_between(start: Int, slot: Int, end: Int) -> Bool {
  if start <= end { start <= slot < end } else { start <= slot or slot < end }
}

spec fn is_full_between(slots: [u32], start: Int, end: Int) -> Bool {
  every slot in 0..slots.size {
    if is_between(start, slot, end) { slots[slot] != empty }
  }
}
