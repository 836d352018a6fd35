# Pocket Pronunciation Packer

`pronounce` compresses a read-aloud dictionary. It learns letter-to-sound rules from your word list, and stores only the places where each word breaks them.

    $ stet build -o out/pronounce
    $ out/pronounce pack samples/english.txt -o out/english.ppp
    packed 469 words from 6,149 bytes into 1,275

    $ out/pronounce lookup out/english.ppp read shrimp Yacht
    read	listed	R IY D
    read	listed	R EH D
    shrimp	GUESS	SH R IH M P	by the rules
    Yacht	GUESS	Y AA T	like yacht

    $ out/pronounce explain out/english.ppp have
    have (listed, 1 exception): HH AE V
      h  HH
      a  AE        <- the rules say EY
      v  V
      e  (silent)

    $ out/pronounce read out/english.ppp "“Friend's yacht,” said two."
    Friend's	GUESS	F R EH N D S	like friend, then by the rules, skipping "'"
    yacht	listed	Y AA T
    said	listed	S EH D
    two	listed	T UW

    $ out/pronounce unpack out/english.ppp | head -n 2
    a	AH
    a	EY

With no words or text, `lookup`, `explain` and `read` answer each line of standard input as it arrives. Put `--` before words that may start with a dash. The exit code is 0 even for a guess, 1 for a bad line or a damaged dictionary, and 2 if the command can't be carried out or its output is lost. A closed pipe ends it quietly, with 141.

Pack a dictionary on a computer, and then copy it to the pen. `pack` keeps no spare copy, so a power cut while it saves straight onto a FAT or exFAT card can lose both the old dictionary and the new.

## Borrowing
Text that isn't listed *borrows* from a spelling that differs only in its capitals, or in how its accents and apostrophes are typed, as "O’BRIEN" does from "O'Brien". It's marked `GUESS` and `like`. NOTES.md says which is taken if there are several.

Capitals don't follow Turkish rules, so "Işık" doesn't borrow from "ışık".

## Reading a line
`pronounce read DICTIONARY [TEXT...]` reads lines as the pen scans them. Each argument is a line, and each line's answer ends with one empty line, even if nothing was said.

A line is cut into *pieces*, which are words and signs. A word is a run of letters and decimal digits of any script, with their combining marks, and a single apostrophe (' or ’) joins two runs. White space, control characters and bytes that aren't UTF-8 are blanks, and a run of them counts as one space. Every other character is a sign.

Text is *known* if `lookup` calls it listed, or borrows a listed word for it. From left to right, `read` uses the first of these that fits:
1. The longest known stretch of one to eight pieces, such as "ice cream", "a.m." or "&", gets `lookup`'s lines. A longer one that borrows beats a shorter one that's listed.
2. A sign is silent.
3. A known word followed by 's gets a `GUESS` line for each of its pronunciations, with the ending by the rules.
4. A number whose digits are each listed gets one `GUESS` line, `digit by digit`.
5. Any other word is guessed by the rules, as in `lookup`.

It has these limits:
- Unlisted signs, such as $, are silent, and numbers need their digits listed.
- A listed "no." wins even where the full stop only ends a sentence.
- A spelling of more than eight pieces isn't matched.
- Writing that has no spaces isn't cut into its words.
- A phrase is only matched if it's listed with single, ordinary spaces.
- An invisible character inside a line, such as a soft hyphen or a zero-width non-joiner, is a sign. So a word that has one is said in two halves, unless it's known with that character.

### A word that's broken across lines
    $ out/pronounce read out/english.ppp "said is-" "land"
    said	listed	S EH D

    island	listed	AY L AH N D

A line is *broken* if its last two pieces are a word without digits and a hyphen (-, U+2010 or U+00AD), with no blank between them. It's answered at once without those two, which are held for the next line. This is the only way in which a line's answer depends on earlier lines.
- While a line is only another *part* of the word and a hyphen, it's held too, and its answer is just the empty line.
- If the next line starts with a word without digits, that's the last part, and the held ones go before it with their hyphens. That line may be broken in turn.
- If the next line starts with anything else, or is empty, the held parts and hyphens are read by themselves at the start of its answer. If there's no next line, they're read as one more.

Either way, some hyphens are dropped, and then the line is read as usual:
1. From the left, the most parts are joined that make a known word, the start of a known stretch, or a known word with 's. So "Re-", "sign-" and "ation" make "Resignation".
2. Each other break keeps its hyphen, as in "well-known" or "colonel-friend", unless the words on both sides would be left wholly to the rules.

It has these limits:
- If "resign" and "re-sign" are both listed, "re-" and then "sign" is "resign".
- An unlisted word is said in parts if one of them is known: "cat-" and then "kin" is "cat" and "kin".
- The hyphen is looked up as it was scanned, so U+2010 and a soft hyphen don't match a listed "-".
- A listed phrase or compound isn't said whole if it starts before the held word, as with "mother-in-" and then "law".

## Word lists
A word list is UTF-8, in the style of CMUdict. Each line has a spelling and then its sounds, with spaces between them. Any letters and any sound symbols will do.

- For another pronunciation, list the word again, either as `read` or as `read(2)`.
- A line that starts with `;;;` is a comment, and so is whatever follows a lone `#` after the spelling.
- One byte-order mark is dropped from the start of every line, so lists that end with a line break can be joined with `cat`.
- If a line has a tab, the spelling ends there. It may then have spaces, and `#` is an ordinary sound. More tabs may line the sounds up, or follow the last one.
- A line is refused if another tab stands between two sounds, as in `cat<TAB>K AE T<TAB>512`. It's also refused if the text before its first tab has a space inside it and its first sound is a lone `#`, as in `cat K AE T<TAB># pet`.
- `cat K AE T<TAB>512` can't be told from a phrase with one sound, so it's accepted, and lists "cat K AE T". Remove such a column before you pack.

## How it works
1. `align` finds which sounds each letter makes.
2. `grow` builds a decision tree for each letter, which asks about the four letters on either side, and `prune` cuts it back.
3. `phonics` codes each pronunciation as corrections to the trees' predictions. A sound that follows the rules takes a small fraction of a bit. `speller` codes the spellings, with trees of its own.
4. `dictionary` stores the words in blocks of 32, so a lookup is a binary search and part of one block. Its first comment describes the file, and `blocks` has the search.
5. Once standard input has brought about as many words as there are blocks, `index` decodes them all into a hash table.
6. To borrow, `answer` tries the usual ways of typing a word. Then `alike` finds any other, by decoding just the blocks that could have one, or with the index.
7. For `read`, `scanned` cuts a line into pieces, `broken` holds a word across lines, `hyphens` decides which of its parts to join, and `stretch` chooses what to say. Once there have been about as many bytes of text as there are blocks, or a few dozen broken lines, it uses the index too, and a `fingerprint` of each listed word rules out most stretches and joins without a lookup.

## Speed
test/made_up.py makes up 135,000 English-like words, which take 4.2 MB as text and about 820 KB under xz. They pack into about 200 KB. Real English is less regular, so expect a larger file. No full-size real dictionary has been measured.

`bench/load.py FOLDER PROGRAM` times a build on those words. On four cores:

| Job | Time | Memory |
|-|-|-|
| Pack the list | 0.18 s | 53 MB |
| Look up 1,000,000 words of prose | 0.07 s | 15 MB |
| Look up every word | 0.04 s | 15 MB |
| Explain every word | 0.05 s | 16 MB |
| Read 1,000,000 words on one line | 0.5 s | 92 MB |
| Start, and look up one word | 0.8 ms | 3 MB |

A word that isn't listed takes up to a millisecond more. That grows with the number of listed spellings that start like it but for capitals and accents: a list of nothing but one word in 131,072 mixes of capitals takes 90 ms. A million lines of "b-" are read in under 2 s and 120 MB, or in up to 8 s with a list that's made to nearly match them at every line.

## What's proved, checked and tested
The claims stand beside the code, and their definitions and lemmas are in src/proofs/.

A lookup either searches the packed blocks, or uses the *index* that's built for many lookups. The index is decoded with *shortcuts*, which are masks that speed the trees up. A *checked* dictionary is one that has passed the check on a pack.

**Proved**
- **Reading the list.** A list is refused as bad exactly when one of its lines is, as with a stray tab of either kind, and then nothing is saved. Otherwise each spelling gets the sounds of just its own lines, in their order. Two good lists that are joined after a line break make a good one, in which each spelling has the first's pronunciations and then the second's. The sorting of the lines is checked each time that it's needed.
- **The check on a pack.** `pack` decodes each new dictionary, with shortcuts and without, and saves nothing that fails this check. A dictionary that passes has the list's words and no others, each with exactly its pronunciations, in their order.
- **Finding a word.** Every word of a checked dictionary is found, with the index or without. In any file, a word that's found is stored there, with the very spelling that was asked for.
- **`lookup`.** A word of a checked dictionary gets a line for each pronunciation, in order, marked `listed`. Any other word's lines are marked `GUESS`. A word that meets damage gets no lines.
- **`explain`.** A word of a checked dictionary is explained with its own pronunciations, in order, marked `listed`. Any other word is marked `GUESS`. A letter's sound is counted and noted as an exception exactly when it isn't the one that the letter's tree predicts.
- **`read`,** once a line is cut into pieces and any broken word is joined or held.
  - Each word is answered exactly once, in order, alone or in a stretch of up to eight whole pieces. Nothing else is printed but the empty line.
  - A stretch that's marked `listed` is stored with that very spelling, and gets a line for each of its pronunciations, in order. All else is marked `GUESS`.
  - A word of a checked dictionary that's said by itself is never a guess. Which stretches are chosen is only tested, and so is that a listed phrase or sign is said at all.
- **Broken words,** once a line is cut into pieces.
  - Holding and joining lose, repeat and move no piece, except for the hyphen between two parts that are joined.
  - If all of a broken word's parts together spell a word of a checked dictionary, they're joined as soon as it ends. That the joined word is then said is only tested.
  - With nothing held, a line that isn't broken is read just as it was scanned.
- **Shortcuts** change no prediction of a tree, and nothing else uses them.
- **Pruning.** Every branch that the pruner keeps saves more estimated bits than are written for it. No other pruning of the branches that were grown has a smaller estimate. The estimates of what's saved are only tested, against the coder and a plain recount.
- **The arithmetic coder** reads back any yes-or-no answers that it wrote. That the trees and the words read back isn't proved, which is why each pack is checked.
- **Damage.** A dictionary with any one byte changed is refused. No file, even a forged one, can crash the code that opens it, or crash or hang the search for a whole word or the decoding for `unpack`. That doesn't limit time or memory: one forged byte can stand for thousands of letters.
- **Saving.** `pack` only replaces a file that's empty, or that starts with a byte that's never in UTF-8, so it can't replace a word list. The file is last looked at just before the new dictionary is renamed over it. What another program writes in between is lost.

**Only tested**
- That packing always passes its check, and which line number and reason a bad line gets.
- That a dictionary from an older version, which was only checked with shortcuts, decodes the same without them. Pack its list again to have it checked both ways.
- Cutting standard input into words, taking them from the arguments, and printing their answers in order.
- Cutting a line into words and signs, that `read` takes the longest known stretch, and what it says for an 's or for digits.
- Telling which lines are broken, and which words have digits.
- Which other parts of a broken word are joined, that a line break leaves no known word to the rules, and that what's held reaches the next line or is said at the end.
- That a text is read the same however it arrives. That needs a fingerprint never to rule out a known stretch, which is tried on every Unicode character. A lone word or sign, or the whole of a broken word, is looked up whatever its fingerprint.
- That `explain` prints every heading and table that it makes, and nothing else, and that it guesses the same sounds as `lookup`.
- The layout of a table whose cells aren't short and plain ASCII.
- That no stored letter or sound has a tab or a line break, which would split an answer's line.
- That a guess, an explanation or a scanned line is never refused.
- Whether a guess borrows from a listed word, as "Yacht" does from "yacht", which word it borrows from, that this is the same with the index and without, and how good the guesses are.
- That two of a letter's readings never have the same sounds, so that an exception always sounds different.
- The text that `unpack` prints, and that it packs again.
- That the trees that are stored are the pruner's, and are loaded as they were written.
- That the grower only gives up early on branches that pruning would cut.
- That the tuned aligner and grower agree with their plain versions, which are in src/plain_*.tests along with the parser's and the report's. The aligner adds its floats in another order, so rounding could in principle settle a near tie the other way. That could change a guess or which sounds are exceptions, but not a listed pronunciation.
- That other damage is refused, and that a forged file can't crash or hang the building of the shortcuts, the index, the fingerprints, a guess or the printing of an answer.
- That a crash or a power cut leaves the old dictionary or the new one. That needs a disk with a journal: on FAT or exFAT, a power cut during the rename can lose both.
