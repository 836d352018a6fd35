// Numbers keys in the order that they turn up. It's a hash table that's kept nearly empty, so that
// a key is almost always in the first slot that's tried.
pub type Numbering { pub readonly keys: List<u64> = [], slots: List<u32> }

const empty = u32.max_value()
const slots_per_key = 8

pub fn Numbering.new() -> Numbering { Numbering { slots: List.filled(256, empty) } }

pub inline fn Numbering.number(edit self, key: u64) -> u32 {
  slot = @slot_of(key)
  if @slots[slot] != empty { @slots[slot] } else { @add(key, slot) }
}

inline fn Numbering.slot_of(self, key: u64) -> Size {
  var slot = spread(key, @slots.size)
  while @slots[slot] != empty and @keys[@slots[slot]] != key {
    slot = (slot + 1) & (@slots.size - 1)
  }

  slot
}

fn Numbering.add(edit self, key: u64, slot: Size) -> u32 {
  @slots[slot] = u32(@keys.size)
  @keys.push(key)
  if @keys.size * slots_per_key > @slots.size {
    @slots = List.filled(2 * @slots.size, empty)
    for number in 0..@keys.size { @slots[@slot_of(@keys[number])] = u32(number) }
  }

  u32(@keys.size - 1)
}

// Hashes a key to a number below `count`.
pub inline fn spread(key: u64, count: Size) -> Size {
  Int((key *% 0x9e37_79b9_7f4a_7c15).mul_high(u64(count)))
}
