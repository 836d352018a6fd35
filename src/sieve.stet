// What the fingerprints of a dictionary's spellings rule out.
import ./fingerprint { Fingerprint }
import ./scanned

pub type Sieve {
  pub readonly spellings: Set<Fingerprint>,
  pub readonly starts: Set<Fingerprint>,  // the first words of the spellings that go on
  pub readonly sizes: List<Size>,         // of all the first words
}

// Some spellings' part of a sieve, which one core gathers.
pub type Part {
  spellings: List<Fingerprint> = [],
  starts: List<Fingerprint> = [],
  sizes: List<Size> = [],
}

pub fn Part.new(spellings: [Text]) -> Part {
  var part = Part { spellings: spellings.map(spelling => fingerprint.of(spelling)) }
  for spelling in spellings {
    for word in scanned.first_words(spelling) {
      part.sizes.push_unique(fingerprint.size_of(word))
      if word != spelling { part.starts.push(fingerprint.of(word)) }
    }
  }

  part
}

pub fn Sieve.new(parts: [Part]) -> Sieve {
  Sieve {
    spellings: Set.of(parts.flat_map(part => part.spellings)),
    starts: Set.of(parts.flat_map(part => part.starts)),
    sizes: Set.of(parts.flat_map(part => part.sizes)).keys(),
  }
}
