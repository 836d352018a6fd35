// A binary arithmetic coder, in which a likely answer takes a small fraction of a bit.
//
// Both ends narrow the same interval, and drop its top byte as soon as that's settled, so there are
// no carries. One byte ends a message, which matters because each small block is a message.
must not panic

import ./damage { Damaged }

// The chance of a yes, out of `certain`.
pub type Chance = Int where 0 < it < certain

// The number of bits in a field.
pub type Width = Int where 0 <= it <= 32

pub const certain = 1 << chance_bits
const chance_bits = 12

// The decoder looks this many bytes past the end of a message, and takes them to be zeros.
const lookahead = 3

// It includes both of its ends.
data Interval { low: u32 = 0, high: u32 = 0xffff_ffff } where low < high

// Returns the last number that stands for a yes.
fn Interval.boundary(self, chance: Chance) -> u32 {
  // However narrow the interval gets, there's room for both answers.
  claim @low <= result < @high

  u32(Int(@low) + ((Int(@high - @low) * chance) >> chance_bits))
}

// Keeps the answer's side of the boundary, and passes on each byte that this settles.
inline fn Interval.narrowed<E>(
  self,
  boundary: u32,
  answer: Bool,
  settle: fn(u8) fails E,
) -> Interval {
  require @low <= boundary < @high

  var low = if answer { @low } else { boundary + 1 }
  var high = if answer { boundary } else { @high }
  while (low >> 24) == (high >> 24) {
    invariant low <= high
    decreases (1 << 32) - (high - low)

    settle(u8(low >> 24))
    low = low <<% 8
    high = (high <<% 8) | 0xff
  }

  Interval { low, high }
}

pub type Encoder { interval: Interval = Interval {}, output: List<u8> = [] }

pub fn Encoder.new() -> Encoder { Encoder {} }

pub inline fn Encoder.put(edit self, answer: Bool, chance: Chance) {
  @interval = @interval.narrowed(@interval.boundary(chance), answer, byte => @output.push(byte))
}

// Writes the lowest bits of a number, at a cost of one bit each.
pub fn Encoder.put_plain(edit self, number: u32, width: Width) {
  for bit in reverse 0..width { @put((number >> bit) & 1 == 1, certain / 2) }
}

pub fn Encoder.finish(take self) -> List<u8> {
  // The ends differ in their top bytes, so this byte followed by zeros lies between them.
  @output.push(u8(@interval.high >> 24))
  take @output
}

// `window` holds the four bytes before `next`.
pub type Decoder { message: [u8], next: Size, window: u32, interval: Interval = Interval {} }

pub fn Decoder.new(message: [u8]) -> Decoder {
  var window = u32(0)
  for at in 0..4 { window = (window <<% 8) | u32(message.get(at) else 0) }
  Decoder { message, next: 4, window }
}

// Each answer uses a byte or narrows the interval, so this limits how many more there can be.
pub spec fn Decoder.room(self) -> Int {
  claim result >= 0

  (max(@message.size + lookahead - @next, 0) << 32) + @interval.high - @interval.low
}

// Fails if the message has run out, so that a damaged one can't go on forever.
pub inline fn Decoder.get(edit self, chance: Chance) -> Bool {
  claim if succeeds { @room() < (old self).room() }

  boundary = @interval.boundary(chance)

  // The caller branches on the answer anyway, and this way the interval needn't wait for it.
  if @window <= boundary {
    @narrow(boundary, true)
    true
  } else {
    @narrow(boundary, false)
    false
  }
}

inline fn Decoder.narrow(edit self, boundary: u32, answer: Bool) {
  require @interval.low <= boundary < @interval.high

  @interval = @interval.narrowed(boundary, answer, _ => {
    if @next >= @message.size + lookahead { fail Damaged.malformed }
    @window = (@window <<% 8) | u32(@message.get(@next) else 0)
    @next += 1
  })
}

pub fn Decoder.get_plain(edit self, width: Width) -> u32 {
  claim if succeeds { @room() <= (old self).room() }

  var number = u32(0)
  for bit in reverse 0..width {
    invariant @room() <= (old self).room()

    if @get(certain / 2) { number |= u32(1) << bit }
  }

  number
}
