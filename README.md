# Pocket Pronunciation Packer

`pronounce` compresses a read-aloud dictionary. It learns letter-to-sound rules from your word list, and stores only the places where each word breaks them.

    $ stet build -o out/pronounce
    $ out/pronounce pack samples/english.txt -o out/english.ppp
    packed 469 words from 6,149 bytes into 1,275

    $ out/pronounce lookup out/english.ppp read shrimp Yacht
    read	listed	R IY D
    read	listed	R EH D
    shrimp	GUESS	SH R IH M P	by the rules
    Yacht	GUESS	Y AA T	like yacht

    $ out/pronounce explain out/english.ppp have
    have (listed, 1 exception): HH AE V
      h  HH
      a  AE        <- the rules say EY
      v  V
      e  (silent)

    $ out/pronounce unpack out/english.ppp | head -n 2
    a	AH
    a	EY

With no words, `lookup` and `explain` answer each line of standard input as it arrives. The exit code is 0 even for a guess, 1 for a bad line or a damaged dictionary, and 2 if the command can't be carried out.

## Word lists
A word list is UTF-8, in the style of CMUdict. Each line has a spelling and then its sounds, with spaces between them. Any letters and any sound symbols will do.

- For another pronunciation, list the word again, either as `read` or as `read(2)`.
- A line that starts with `;;;` is a comment, and so is whatever follows a lone `#` after the spelling.
- If a line has a tab, the spelling ends there. It may then have spaces, and `#` is an ordinary sound.

## How it works
1. `align` finds which sounds each letter makes.
2. `grow` builds a decision tree for each letter, which asks about the four letters on either side, and `prune` cuts it back.
3. `phonics` codes each pronunciation as corrections to the trees' predictions. A sound that follows the rules takes a small fraction of a bit. `speller` codes the spellings, with trees of its own.
4. `dictionary` stores the words in blocks of 32, so a lookup is a binary search and part of one block. Its first comment describes the file.
5. Once standard input has brought about as many words as there are blocks, `index` decodes them all into a hash table.

## Speed
test/made_up.py makes up 135,000 English-like words, which take 4.2 MB as text and about 820 KB under xz. They pack into about 200 KB. Real English is less regular, so expect a larger file. No full-size real dictionary has been measured.

`bench/load.py FOLDER PROGRAM` times a build on those words. On four cores:

| Job | Time | Memory |
|-|-|-|
| Pack the list | 0.14 s | 53 MB |
| Look up 1,000,000 words of prose | 0.07 s | 15 MB |
| Look up every word | 0.04 s | 15 MB |
| Explain every word | 0.05 s | 16 MB |
| Start, and look up one word | 0.8 ms | 3 MB |

## What's proved, checked and tested
**Proved**
- Every branch that survives pruning saves more estimated bits than it occupies, and no other pruning of the branches that were grown has a smaller estimate. The estimates themselves are only tested, against the coder and a plain recount.
- A word is treated as listed exactly when that very spelling is found, and otherwise as a guess. A search of the blocks never returns a word with other letters than it was asked for.
- A dictionary with any one byte changed is refused. No file can crash the code that opens it.
- `pack` saves nothing that hasn't passed the check below.

**Checked on every pack**
- The new dictionary has the list's words and no others, in the strict order that the search needs. Each has exactly its pronunciations, in their order.

**Only tested**
- Reading the word list's text, and that packing always passes its check.
- That the search finds every stored word, and that the index gives the same answers.
- That the printed lines have the right mark, `listed` or `GUESS`, and a word's pronunciations in order.
- That the grower only gives up early on branches that pruning would cut.
- That the tuned parser, aligner, grower and report agree with their plain versions, which are in src/plain_*.tests. The aligner adds its floats in another order, so rounding could in principle settle a near tie the other way. That could change a guess or which sounds are exceptions, but not a listed pronunciation.
- What `explain` shows, and how good the guesses are.
- That other damage is refused, and that decoding the blocks of a forged file doesn't crash or hang.
- That `pack` never overwrites a word list, and that a crash or a power cut leaves the old dictionary or the new one.
