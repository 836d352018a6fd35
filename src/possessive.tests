test "each way of typing the ending comes off, and adds the same to a fingerprint" {
  stem = each("cat", "ΟΔΟΣ", "a's")
  word = stem + each("'s", "'S", "’s", "’S")
  expect stem_of(word) == stem
  expect fingerprint.of(word) == fingerprint.of(stem) +% added_fingerprint
  expect fingerprint.size_of(word) == fingerprint.size_of(stem) + added_size
}

expect stem_of("cats") is none and stem_of("cats'") is none
