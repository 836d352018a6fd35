// A binary arithmetic coder, in which a likely answer takes a small fraction of a bit.
//
// Both ends narrow the same interval, and drop its top byte as soon as that's settled, so there are
// no carries. One byte ends a message, which matters because each small block is a message.
must not panic

part proofs/coder

import ./damage { Damaged }

// The chance of a yes, out of `certain`.
pub type Chance = Int where 0 < it < certain

// The number of bits in a field.
pub type Width = Int where 0 <= it <= 32

pub const certain = 1 << chance_bits
const chance_bits = 12

// The decoder looks this many bytes past the end of a message, and takes them to be zeros.
const lookahead = 3

// It includes both of its ends.
data Interval { low: u32 = 0, high: u32 = 0xffff_ffff } where low < high

// Returns the last number that stands for a yes.
fn Interval.boundary(self, chance: Chance) -> u32 {
  // However narrow the interval gets, there's room for both answers.
  claim @low <= result < @high

  u32(Int(@low) + ((Int(@high - @low) * chance) >> chance_bits))
}

// Keeps the answer's side of the boundary.
inline fn Interval.side(self, boundary: u32, answer: Bool) -> Ends {
  require @low <= boundary < @high

  if answer { Ends { low: @low, high: boundary } } else { Ends { low: boundary + 1, high: @high } }
}

// An interval whose top byte may be settled, and which may have just one number.
data Ends { low: u32, high: u32 } where low <= high

inline fn Ends.is_settled(self) -> Bool { (@low >> 24) == (@high >> 24) }

inline fn Ends.shifted(self) -> Ends {
  require @is_settled()
  claim result.low == @low % top_unit * 256 and result.high == @high % top_unit * 256 + 255

  Ends { low: @low <<% 8, high: (@high <<% 8) | 0xff }
}

pub type Encoder { interval: Interval = Interval {}, output: List<u8> = [] }
  claim @interval.low >> 24 != @interval.high >> 24

pub fn Encoder.new() -> Encoder { Encoder {} }

pub inline fn Encoder.put(edit self, answer: Bool, chance: Chance) {
  claim @state() == (old self).state().after(answer, chance)

  var ends = @interval.side(@interval.boundary(chance), answer)
  while ends.is_settled() {
    invariant ends.following(@output).settled() == (old self).state().after(answer, chance)

    @output.push(u8(ends.low >> 24))
    ends = ends.shifted()
  }

  @interval = Interval { low: ends.low, high: ends.high }
}

// Writes the lowest bits of a number, at a cost of one bit each.
pub fn Encoder.put_plain(edit self, number: u32, width: Width) {
  for bit in reverse 0..width { @put((number >> bit) & 1 == 1, certain / 2) }
}

pub fn Encoder.finish(take self) -> List<u8> {
  claim @state().admits(result)

  // The ends differ in their top bytes, so this byte followed by zeros lies between them.
  @output.push(u8(@interval.high >> 24))
  take @output
}

// `window` holds the four bytes before `next`.
pub type Decoder { message: [u8], next: Size, window: u32, interval: Interval = Interval {} }
  claim @next >= 4 and @window == window_at(@message, @next - 4)

pub fn Decoder.new(message: [u8]) -> Decoder {
  claim result.message == message and result.state() == start()

  var window = u32(0)
  for at in 0..4 { window = (window <<% 8) | u32(message.get(at) else 0) }
  Decoder { message, next: 4, window }
}

// Each answer uses a byte or narrows the interval, so this limits how many more there can be.
pub spec fn Decoder.room(self) -> Int {
  claim result >= 0

  (max(@message.size + lookahead - @next, 0) << 32) + @interval.high - @interval.low
}

// Fails if the message has run out, so that a damaged one can't go on forever.
pub inline fn Decoder.get(edit self, chance: Chance) -> Bool {
  claim if succeeds { @room() < (old self).room() }
  claim @message == old @message

  // It gives the answer that the message was written with.
  claim every answer: Bool {
    written = (old self).state().after(answer, chance)
    if written.admits(@message) { succeeds and result == answer and @state() == written }
  }

  proof answer_is_in_window(@state(), true, chance, @message)
  proof answer_is_in_window(@state(), false, chance, @message)
  boundary = @interval.boundary(chance)

  // The caller branches on the answer anyway, and this way the interval needn't wait for it.
  if @window <= boundary {
    @narrow(boundary, true)
    true
  } else {
    @narrow(boundary, false)
    false
  }
}

inline fn Decoder.narrow(edit self, boundary: u32, answer: Bool) {
  require @interval.low <= boundary < @interval.high
  spec written = (old self).state().side(boundary, answer).settled()
  claim @message == old @message
  claim if succeeds { @room() < (old self).room() }
  claim if written.admits(@message) { succeeds and @state() == written }

  var ends = @interval.side(boundary, answer)
  while ends.is_settled() {
    invariant if written.admits(@message) {
      ends.following(bytes_before(@message, @next - 4)).settled() == written
    }

    decreases (1 << 32) - (ends.high - ends.low)

    proof settling_only_narrows(
      ends.following(bytes_before(@message, @next - 4)).shifted(),
      @message,
    )
    if @next >= @message.size + lookahead { fail Damaged.malformed }
    @window = (@window <<% 8) | u32(@message.get(@next) else 0)
    @next += 1
    ends = ends.shifted()
  }

  @interval = Interval { low: ends.low, high: ends.high }
}

pub fn Decoder.get_plain(edit self, width: Width) -> u32 {
  claim if succeeds { @room() <= (old self).room() }

  var number = u32(0)
  for bit in reverse 0..width {
    if @get(certain / 2) { number |= u32(1) << bit }
  }

  number
}
