// What the fingerprints of a dictionary's spellings rule out.
import ./fingerprint { Fingerprint }
import ./scanned

pub type Sieve {
  pub readonly spellings: Set<Fingerprint>,
  pub readonly starts: Set<Fingerprint>,  // the first words of the spellings that go on
  pub readonly sizes: List<Size>,         // of all the first words
}

// What one core gathers for a sieve from some of the spellings.
pub type Gathered {
  spellings: List<Fingerprint> = [],
  starts: List<Fingerprint> = [],
  sizes: List<Size> = [],
}

pub fn Gathered.new(spellings: [Text]) -> Gathered {
  var gathered = Gathered { spellings: spellings.map(spelling => fingerprint.of(spelling)) }
  for spelling in spellings {
    for word in scanned.first_words(spelling) {
      gathered.sizes.push_unique(fingerprint.size_of(word))
      if word != spelling { gathered.starts.push(fingerprint.of(word)) }
    }
  }

  gathered
}

pub fn Sieve.new(gathered: [Gathered]) -> Sieve {
  Sieve {
    spellings: Set.of(gathered.flat_map(each => each.spellings)),
    starts: Set.of(gathered.flat_map(each => each.starts)),
    sizes: Set.of(gathered.flat_map(each => each.sizes)).keys(),
  }
}
