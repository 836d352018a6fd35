// Codes a spelling as an edit of the one before it: drop some letters from its end, and add others.
// Trees predict each step. There's one of each kind for each letter that the word ends in so far.
import parallel
import cursor/bits
import ./alphabet { Alphabet, Letter, code_at }
import ./coder { Decoder, Encoder }
import ./damage { Damaged }
import ./forest { Forest }
import ./grow { Sample }
import ./tree { Context, FeatureWidths, Outcome }

// A drop's outcome is 1, and an addition's is its letter plus 1.
type Edit = drop | add

const stop: Outcome = 0

pub type Speller { letter_count: Size, trees: Forest }

fn tree_count(alphabet: Alphabet) -> Size { Edit.all.size * alphabet.code_count() }

fn tree_for(kind: Edit, so_far: [Letter]) -> Size {
  Edit.all.size * Int(code_at(so_far, so_far.size - 1)) + Int(kind)
}

// `done` counts this word's edits of the same kind, and `dropped` is the code of a letter that the
// last edit dropped, or else 0.
inline fn context_of(so_far: [Letter], done: Size, dropped: u8) -> Context {
  size = so_far.size
  tree.context_of([
    code_at(so_far, size - 2),
    code_at(so_far, size - 3),
    code_at(so_far, size - 4),
    dropped,
    u8(min(done, 7)),
    u8(min(size, 15)),
  ])
}

fn feature_widths(alphabet: Alphabet) -> FeatureWidths {
  code = alphabet.code_width()
  [code, code, code, code, 3, 4]
}

pub fn shared_count(previous: [Letter], word: [Letter]) -> Size {
  claim result <= previous.size, result <= word.size

  var count = 0
  while count < min(previous.size, word.size) and previous[count] == word[count] { count += 1 }
  count
}

// Visits the tree, context and outcome of each step from one spelling to the next.
inline fn each_step(previous: [Letter], word: [Letter], visit: fn(Size, Context, Outcome)) {
  shared = shared_count(previous, word)
  for size in reverse max(shared, 1)..previous.size + 1 {
    context = context_of(previous[..size], previous.size - size, code_at(previous, size))
    visit(tree_for(:drop, previous[..size]), context, if size > shared { 1 } else { stop })
  }

  for size in shared..=word.size {
    dropped = if size == shared { code_at(previous, size) } else { 0 }
    outcome = if size < word.size { word[size] + 1 } else { stop }
    visit(tree_for(:add, word[..size]), context_of(word[..size], size - shared, dropped), outcome)
  }
}

// Each pair is a spelling and the one that follows it.
pub fn learn(alphabet: Alphabet, pairs: [([Letter], [Letter])]) -> Speller {
  var samples = List.filled(tree_count(alphabet), List<Sample>())
  for (previous, word) in pairs {
    each_step(previous, word, (at, context, outcome) => samples[at].push(Sample {
      context,
      outcome,
    }))
  }

  widths = feature_widths(alphabet)
  trees = Forest(parallel.map(samples, group => grow.learn(group, widths)), widths)
  Speller { letter_count: alphabet.chars.size, trees }
}

pub fn Speller.add_shortcuts(edit self) { @trees.add_shortcuts() }

pub fn Speller.encode(self, edit encoder: Encoder, previous: [Letter], word: [Letter]) {
  each_step(
    previous,
    word,
    (at, context, outcome) => @trees.encode(edit encoder, @trees.predict(at, context), outcome),
  )
}

// Turns a spelling into the next one, and returns how many of its letters were kept.
pub fn Speller.decode(self, edit decoder: Decoder, edit word: List<Letter>) -> Size {
  previous_size = word.size
  var dropped = u8(0)
  while not word.is_empty() {
    context = context_of(word, previous_size - word.size, dropped)
    leaf = @trees.predict(tree_for(:drop, word), context)
    if @trees.decode(edit decoder, leaf) == stop { break }
    dropped = code_at(word, word.size - 1)
    word.truncate(word.size - 1)
  }

  shared = word.size
  while @decode_letter(edit decoder, word, word.size - shared, dropped) is some(letter) {
    word.push(letter)
    dropped = 0
  }

  shared
}

// Whether the first spelling of a block sorts after this one. It decodes only as far as they agree.
pub fn Speller.starts_after(self, block: [u8], wanted: [Letter]) -> Bool {
  var decoder = Decoder.new(block)
  for size in 0..=wanted.size {
    letter = @decode_letter(edit decoder, wanted[..size], size, 0) else return false
    if size < wanted.size and letter != wanted[size] { return letter > wanted[size] }
  }

  true
}

// Returns none at the end of the word.
fn Speller.decode_letter(
  self,
  edit decoder: Decoder,
  so_far: [Letter],
  done: Size,
  dropped: u8,
) -> Letter? {
  leaf = @trees.predict(tree_for(:add, so_far), context_of(so_far, done, dropped))
  outcome = @trees.decode(edit decoder, leaf)
  if outcome > @letter_count { fail Damaged.malformed }
  if outcome == stop { none } else { outcome - 1 }
}

pub fn put(edit writer: bits.Writer, speller: Speller) { forest.put(edit writer, speller.trees) }

pub fn get(edit reader: bits.Reader, alphabet: Alphabet) -> Speller {
  trees = forest.get(edit reader, tree_count(alphabet), feature_widths(alphabet))
  Speller { letter_count: alphabet.chars.size, trees }
}
