import random

fn encoded(answers: [(Bool, Chance)]) -> List<u8> {
  var encoder = Encoder.new()
  for (answer, chance) in answers { encoder.put(answer, chance) }
  encoder.finish()
}

fn reads_back(answers: [(Bool, Chance)]) -> Bool {
  message = encoded(answers)
  var decoder = Decoder.new(message)
  for (answer, chance) in answers {
    if decoder.get(chance) != answer { return false }
  }

  true
}

test "decoding undoes encoding" (answers: List<(Bool, Chance)>) { expect reads_back(answers) }

test "a long message reads back, and is within a thousandth of its ideal size" {
  var rng = random.new(1), answers = List<(Bool, Chance)>(), ideal_bits = 0.0
  for _ in 0..200_000 {
    chance = 1 + rng.below(certain - 1)
    answer = rng.below(certain) < chance
    answers.push((answer, chance))
    ideal_bits -= (F64(if answer { chance } else { certain - chance }) / F64(certain)).log2()
  }

  expect reads_back(answers)
  expect F64(8 * encoded(answers).size) < 1.001 * ideal_bits
}

test "an interval that's squeezed around a byte's edge still reads back" (chance: Chance) {
  var encoder = Encoder.new(), answers = List<(Bool, Chance)>()
  for _ in 0..200 {
    answer = encoder.interval.boundary(chance) >= 0x8000_0000
    answers.push((answer, chance))
    encoder.put(answer, chance)
  }

  expect reads_back(answers)
}

test "a thousand near certainties fit in a byte" {
  expect encoded(List.filled(1000, (true, Chance(certain - 1)))).size == 1
}

test "a plain number reads back" (number: u32, width: Width) {
  var encoder = Encoder.new()
  encoder.put_plain(number, width)
  message = encoder.finish()
  var decoder = Decoder.new(message)
  expect Int(decoder.get_plain(width)) == Int(number) % (1 << width)
}

test "reading past the end fails" {
  message: List<u8> = [7]
  var decoder = Decoder.new(message)
  expect decoder.get_plain(16) fails Damaged.malformed
}
