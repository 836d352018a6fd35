// The ending 's, which `read` says after any known word.
import ./fingerprint

// However it's typed, it adds this much to its stem's fingerprint, and to the size of that.
pub const added_fingerprint = fingerprint.of("'s")
pub const added_size = fingerprint.size_of("'s")

// Returns what comes before the ending, or none if the word doesn't have it.
pub fn stem_of(word: Str) -> Str? {
  rest = try (word.strip_suffix("s") else word.strip_suffix("S"))
  rest.strip_suffix("'") else rest.strip_suffix("’")
}
