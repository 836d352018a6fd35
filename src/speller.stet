// Codes a spelling as an edit of the one before it: drop some letters from its end, and add others.
// Trees predict each step. There's one of each kind for each letter that the word ends in so far.
part proofs/speller

import cursor/bits
import ./alphabet { Alphabet, Letter, code_at, code_of }
import ./coder { Decoder, Encoder }
import ./corpus { Corpus, Listed }
import ./damage { Damaged }
import ./forest { Forest }
import ./samples { Samples }
import ./tree { Context, FeatureWidths, Outcome }

// A drop's outcome is 1, and an addition's is its letter plus 1.
type Edit = drop | add

const stop: Outcome = 0

pub type Speller { pub readonly letter_count: Size, trees: Forest }
  claim @trees.tree_count() == Edit.all.size * (min(@letter_count, 255) + 1)

pub spec fn Speller.has_trees_of(self, other: Speller) -> Bool {
  @letter_count == other.letter_count and @trees.has_trees_of(other.trees)
}

pub spec fn Speller.knows(self, letters: [Letter]) -> Bool {
  every letter in letters { letter < @letter_count }
}

fn tree_count(alphabet: Alphabet) -> Size { Edit.all.size * alphabet.code_count() }

// The codes of a spelling's last four letters, with the last in the lowest byte.
data Ending { codes: u32 = 0 }

inline fn Ending.of(word: [Letter]) -> Ending {
  claim result.is_of(word, word.size)

  var ending = Ending {}
  for back in reverse 0..4 {
    ending = ending.followed_by(code_at(word, word.size - 1 - back))
  }

  ending
}

inline fn Ending.last(self) -> u8 { u8.wrap(@codes) }

inline fn Ending.followed_by(self, code: u8) -> Ending {
  Ending { codes: (@codes <<% 8) | u32(code) }
}

// Turns the ending of a word's first `size + 1` letters into that of its first `size`.
inline fn Ending.cut_to(self, word: [Letter], size: Size) -> Ending {
  claim if @is_of(word, size + 1) { result.is_of(word, size) }

  Ending { codes: (@codes >> 8) | (u32(code_at(word, size - 4)) << 24) }
}

inline fn Ending.tree_for(self, kind: Edit) -> Size { Edit.all.size * Int(@last()) + Int(kind) }

// The first three features are the letters before the last. `done` counts this word's edits of the
// same kind, and `dropped` is the code of a letter that the last edit dropped, or else 0.
inline fn Ending.context(self, size: Size, done: Size, dropped: u8) -> Context {
  u64(@codes >> 8) | tree.context_of([0, 0, 0, dropped, u8(min(done, 7)), u8(min(size, 15))])
}

fn feature_widths(alphabet: Alphabet) -> FeatureWidths {
  code = alphabet.code_width()
  [code, code, code, code, 3, 4]
}

// Visits the tree, context and outcome of each step from one spelling to the next.
inline fn each_step(word: Listed, visit: fn(Size, Context, Outcome)) {
  (previous, shared) = (word.previous, word.shared)
  var ending = Ending.of(previous), dropped = u8(0)
  for size in reverse 1..previous.size + 1 {
    visit(
      ending.tree_for(:drop),
      ending.context(size, previous.size - size, dropped),
      u32(size > shared),
    )
    if size == shared { break }
    (dropped, ending) = (ending.last(), ending.cut_to(previous, size - 1))
  }

  for size in shared..word.letters.size {
    letter = word.letters[size]
    visit(ending.tree_for(:add), ending.context(size, size - shared, dropped), letter + 1)
    (dropped, ending) = (0, ending.followed_by(code_of(letter)))
  }

  size = word.letters.size
  visit(ending.tree_for(:add), ending.context(size, size - shared, dropped), stop)
}

pub fn learn(alphabet: Alphabet, words: Corpus) -> Speller {
  claim result.letter_count == alphabet.chars.size

  trees = samples.learn_forest(
    tree_count(alphabet),
    feature_widths(alphabet),
    words.block_count(),
    (block, edit found) => add_samples(words, block, edit found),
  )

  Speller { letter_count: alphabet.chars.size, trees }
}

simd fn add_samples(words: Corpus, block: Size, edit found: Samples) {
  words.each_word(block, word => {
    each_step(word, (at, context, outcome) => found.add(at, context, outcome))
  })
}

pub fn Speller.add_shortcuts(edit self) {
  claim @has_trees_of(old self)

  @trees.add_shortcuts()
}

pub fn Speller.encode(self, edit encoder: Encoder, word: Listed) {
  each_step(word, (at, context, outcome) => {
    @trees.encode(edit encoder, @trees.predict(at, context), outcome)
  })
}

// Turns a spelling into the next one, and returns how many of its letters were kept.
pub fn Speller.decode(self, edit decoder: Decoder, edit word: List<Letter>) -> Size {
  proved require @knows(word)
  claim never panics
  claim terminates
  claim if succeeds {
    result <= old word.size and (old word)[..result].is_prefix_of(word)
  }

  claim if succeeds { @knows(word) and decoder.room() <= (old decoder).room() }

  claim if succeeds and old word.size == 0 { @spells(old decoder, word) }

  var ending = Ending.of(word), dropped = u8(0), shared: Size = word.size
  while shared > 0 {
    invariant ending.is_of(word, shared) and decoder.room() <= (old decoder).room()
    invariant old word.size > 0 or (decoder == old decoder and dropped == 0)

    leaf =
      @trees.predict(ending.tree_for(:drop), ending.context(shared, word.size - shared, dropped))
    if @trees.decode(edit decoder, leaf) == stop { break }
    shared -= 1
    (dropped, ending) = (ending.last(), ending.cut_to(word, shared))
  }

  word.truncate(shared)
  loop {
    invariant @knows(word) and @has_trees_for(ending) and decoder.room() <= (old decoder).room()
    decreases decoder.room()
    invariant if old word.size == 0 {
      dropped == 0 and @is_after(old decoder, word, decoder, ending)
    }

    context = ending.context(word.size, word.size - shared, dropped)
    letter = @decode_letter(edit decoder, ending, context) else return shared
    word.push(letter)
    (dropped, ending) = (0, ending.followed_by(code_of(letter)))
  }
}

// Whether the first spelling of a block sorts after this one. It decodes only as far as they agree.
pub fn Speller.starts_after(self, take decoder: Decoder, wanted: [Letter]) -> Bool {
  claim never panics
  claim terminates
  claim every first: List<Letter> {
    if @spells(decoder, first) { succeeds and result == (first > wanted) }
  }

  spec start = decoder
  var ending = Ending {}
  for size in 0..wanted.size + 1 {
    invariant @has_trees_for(ending)
    invariant every first: List<Letter> {
      if @spells(start, first) {
        size <= first.size
          and first[..min(size, wanted.size)] == wanted[..min(size, wanted.size)]
          and @is_after(start, first[..size], decoder, ending)
      }
    }

    prove every first: List<Letter> {
      if @spells(start, first) {
        @next_letter(decoder, ending, size) is some(next)
          and next.letter == first.get(size)
          and (size == first.size or @progress(start, first[..size + 1]) is not none)
      }
    } by {
      prefix_is_decoded(self, start, first, size + 1)
    }

    letter = @decode_letter(edit decoder, ending, ending.context(size, size, 0)) else return false
    if size < wanted.size and letter != wanted[size] { return letter > wanted[size] }
    ending = ending.followed_by(code_of(letter))
  }

  true
}

// Whether a block that the decoder is at the start of has this as its first spelling.
pub spec fn Speller.spells(self, start: Decoder, letters: [Letter]) -> Bool {
  letters.size <= 1 << 48
    and @progress(start, letters) is some(done)
    and @next_letter(done.decoder, done.ending, letters.size) is some(next)
    and next.letter is none
}

// Returns none at the end of the word.
inline fn Speller.decode_letter(
  self,
  edit decoder: Decoder,
  ending: Ending,
  context: Context,
) -> Letter? {
  claim if succeeds { decoder.room() < (old decoder).room() }
  claim if succeeds and result is some(letter) { letter < @letter_count }

  outcome = @trees.decode(edit decoder, @trees.predict(ending.tree_for(:add), context))
  if outcome > @letter_count { fail Damaged.malformed }
  if outcome == stop { none } else { outcome - 1 }
}

pub fn put(edit writer: bits.Writer, speller: Speller) { forest.put(edit writer, speller.trees) }

pub fn get(edit reader: bits.Reader, alphabet: Alphabet) -> Speller {
  claim if succeeds { result.letter_count == alphabet.chars.size }

  trees = forest.get(edit reader, tree_count(alphabet), feature_widths(alphabet))
  Speller { letter_count: alphabet.chars.size, trees }
}
