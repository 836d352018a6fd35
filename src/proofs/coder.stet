// Why decoding undoes encoding: both ends go through the same states, and the message lies in each.
part of coder

// Any answers read back, at any chances.
pub fn round_trips(answers: [(Bool, Chance)]) -> Bool {
  claim succeeds and result

  var encoder = Encoder.new()
  for done, (answer, chance) in answers {
    invariant encoder.state() == state_after(answers, done)

    encoder.put(answer, chance)
  }

  message = encoder.finish()
  var decoder = Decoder.new(message)
  for done, (answer, chance) in answers {
    invariant decoder.message == message and decoder.state() == state_after(answers, done)

    proof earlier_states_admit(answers, done + 1, message)
    if decoder.get(chance) != answer { return false }
  }

  true
}

const top_unit = 1 << 24

spec data State { low: Int, high: Int, output: List<u8> }

spec fn start() -> State { State { low: 0, high: 0xffff_ffff, output: [] } }

spec fn Ends.following(self, output: [u8]) -> State { State { low: @low, high: @high, output } }

spec fn Encoder.state(self) -> State {
  State { low: @interval.low, high: @interval.high, output: @output }
}

spec fn Decoder.state(self) -> State {
  State { low: @interval.low, high: @interval.high, output: bytes_before(@message, @next - 4) }
}

spec fn bytes_before(message: [u8], end: Int) -> [u8] {
  claim result.size == max(end, 0)
  claim if 0 <= end <= message.size { result == message[..end] }

  if end <= 0 {
    []
  } else {
    bytes_before(message, end - 1) + [message.get(end - 1) else 0]
  }
}

spec fn window_at(message: [u8], at: Int) -> Int {
  (Int(message.get(at) else 0) << 24)
    + (Int(message.get(at + 1) else 0) << 16)
    + (Int(message.get(at + 2) else 0) << 8)
    + (message.get(at + 3) else 0)
}

// Whether a message starts with the output so far, and goes on with a number in the interval.
spec fn State.admits(self, message: [u8]) -> Bool {
  @output.size < message.size
    and @output.is_prefix_of(message)
    and @low <= window_at(message, @output.size) <= @high
}

spec fn State.boundary(self, chance: Int) -> Int { @low + (@high - @low) * chance / certain }

spec fn State.side(self, boundary: Int, answer: Bool) -> State {
  if answer { State { ..self, high: boundary } } else { State { ..self, low: boundary + 1 } }
}

spec fn State.after(self, answer: Bool, chance: Int) -> State {
  @side(@boundary(chance), answer).settled()
}

spec fn State.is_settled(self) -> Bool {
  0 <= @low <= @high < 1 << 32 and @low / top_unit == @high / top_unit
}

spec fn State.shifted(self) -> State {
  if not @is_settled() { return self }
  State {
    low: @low % top_unit * 256,
    high: @high % top_unit * 256 + 255,
    output: @output + [u8(@low / top_unit)],
  }
}

spec fn State.settled(self) -> State {
  decreases max((1 << 32) - (@high - @low), 0)
  claim if 0 <= @low <= @high < 1 << 32 { 0 <= result.low < result.high < 1 << 32 }

  if @is_settled() { @shifted().settled() } else { self }
}

spec fn state_after(answers: [(Bool, Chance)], count: Int) -> State {
  claim 0 <= result.low < result.high < 1 << 32

  (answer, chance) = answers.get(count - 1) else return start()
  state_after(answers, count - 1).after(answer, chance)
}

proof fn settling_only_narrows(state: State, message: [u8]) {
  decreases max((1 << 32) - (state.high - state.low), 0)
  claim if state.settled().admits(message) { state.admits(message) }

  if state.is_settled() { settling_only_narrows(state.shifted(), message) }
}

proof fn answer_is_in_window(state: State, answer: Bool, chance: Chance, message: [u8]) {
  require 0 <= state.low < state.high < 1 << 32
  claim if state.after(answer, chance).admits(message) {
    state.admits(message)
      and answer == (window_at(message, state.output.size) <= state.boundary(chance))
  }

  settling_only_narrows(state.side(state.boundary(chance), answer), message)
}

proof fn earlier_states_admit(answers: [(Bool, Chance)], count: Int, message: [u8]) {
  require 0 <= count <= answers.size, state_after(answers, answers.size).admits(message)
  decreases answers.size - count
  claim state_after(answers, count).admits(message)

  if count < answers.size {
    earlier_states_admit(answers, count + 1, message)
    answer_is_in_window(state_after(answers, count), answers[count].0, answers[count].1, message)
  }
}
