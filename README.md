# Pocket Pronunciation Packer

`pronounce` compresses a read-aloud dictionary. It learns letter-to-sound rules from your word list, and stores only the places where each word breaks them.

    $ stet build -o out/pronounce
    $ out/pronounce pack samples/english.txt -o out/english.ppp
    packed 469 words from 6,149 bytes into 1,275

    $ out/pronounce lookup out/english.ppp read shrimp Yacht
    read	listed	R IY D
    read	listed	R EH D
    shrimp	GUESS	SH R IH M P	by the rules
    Yacht	GUESS	Y AA T	like yacht

    $ out/pronounce explain out/english.ppp have
    have (listed, 1 exception): HH AE V
      h  HH
      a  AE        <- the rules say EY
      v  V
      e  (silent)

    $ out/pronounce unpack out/english.ppp | head -n 2
    a	AH
    a	EY

With no words, `lookup` and `explain` answer each line of standard input as it arrives. The exit code is 0 even for a guess, 1 for a bad line or a damaged dictionary, and 2 if the command can't be carried out.

## Word lists
A word list is UTF-8, in the style of CMUdict. Each line has a spelling and then its sounds, with spaces between them. Any letters and any sound symbols will do.

- For another pronunciation, list the word again, either as `read` or as `read(2)`.
- A line that starts with `;;;` is a comment, and so is whatever follows a lone `#` after the spelling.
- If a line has a tab, the spelling ends there. It may then have spaces, and `#` is an ordinary sound.

## How it works
1. `align` finds which sounds each letter makes.
2. `grow` builds a decision tree for each letter, which asks about the four letters on either side, and `prune` cuts it back.
3. `phonics` codes each pronunciation as corrections to the trees' predictions. A sound that follows the rules takes a small fraction of a bit. `speller` codes the spellings, with trees of its own.
4. `dictionary` stores the words in blocks of 32, so a lookup is a binary search and part of one block. Its first comment describes the file.

test/large.py makes up 135,000 English-like words, which take 4.2 MB as text and 818 KB under xz. They pack into 196 KB, in 2 seconds on four cores. Starting the program and opening that file takes 2 ms and 3 MB of memory, and each lookup takes about 21 µs. Real English is less regular, so expect a larger file. No full-size real dictionary has been measured.

## What's proved, checked and tested
**Proved**
- Every branch that survives pruning saves more estimated bits than it occupies, and no other pruning of the grown tree has a smaller estimate. The estimates themselves are only tested, against the coder and a plain recount.
- Each line of a lookup is marked `GUESS` if the search doesn't find that exact spelling. If it does, the lines are marked `listed`, and have its stored pronunciations in order.
- A dictionary with any one byte changed is refused. No file can crash the code that opens it, given enough stack for a tree 64 questions deep.
- `pack` saves nothing that hasn't passed the check below.

**Checked on every pack**
- The new dictionary has the list's words and no others, and looking each one up gives exactly its pronunciations, in their order.

**Only tested**
- Reading the word list's text, and that packing always passes its check.
- What `explain` shows, and how good the guesses are.
- That other damage is refused, and that decoding the blocks of a forged file doesn't crash or hang.
- That `pack` never overwrites a word list, and that a crash or a power cut leaves the old dictionary or the new one.
