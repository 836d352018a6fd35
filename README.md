# Pocket Pronunciation Packer

`pronounce` is a command that makes a pronouncing dictionary small enough for a reading pen, and then reads text with it. It's made for a student with dyslexia, whose pen has to say many words with no network. Whoever sets the pen up packs a word list on a computer, and copies the dictionary to the pen. The pen then passes each line that it scans to `pronounce read`, and gets back the sounds to say.

The dictionary is small because `pronounce` learns letter-to-sound rules from your list, and stores only the places where each word breaks them. A word that you listed always gets exactly the pronunciations that you gave it, in your order. Any other word is marked as a guess.

## Pack a list, and read with it
A word list is a text file that has a spelling and its sounds on each line. samples/english.txt is a small one, with lines like these:

    island AY L AH N D
    the DH AH
    the(2) DH IY

From the top of this project, build the command and pack that list:

    $ stet build -o out/pronounce
    $ out/pronounce pack samples/english.txt -o out/english.ppp
    packed 469 words from 6,149 bytes into 1,275

Now read two lines, the first of which ends in the middle of a word:

    $ out/pronounce read out/english.ppp "Two said the is-" "land shrimp."
    Two	GUESS	T UW	like two
    said	listed	S EH D
    the	listed	DH AH
    the	listed	DH IY

    island	listed	AY L AH N D
    shrimp	GUESS	SH R IH M P	by the rules

Each pronunciation gets a line, with tabs between the word, its mark and its sounds. The mark is `listed` or `GUESS`, and a guess also says where it came from. Here "Two" borrows the sounds of the listed "two", and "shrimp" isn't in the list at all. An empty line ends the answer to each line of text.

If you give it no text, `read` answers each line of standard input as it arrives, which is how a pen would use it.

## Look inside a dictionary
`lookup` pronounces single words, `explain` shows where a word breaks the rules, and `unpack` prints the whole list again.

    $ out/pronounce lookup out/english.ppp read Yacht
    read	listed	R IY D
    read	listed	R EH D
    Yacht	GUESS	Y AA T	like yacht

    $ out/pronounce explain out/english.ppp have
    have (listed, 1 exception): HH AE V
      h  HH
      a  AE        <- the rules say EY
      v  V
      e  (silent)

    $ out/pronounce unpack out/english.ppp | head -n 2
    a	AH
    a	EY

If you give them no words, `lookup` and `explain` take one from each line of standard input.

## What you can rely on
It's proved that `pack` saves a dictionary only if it holds exactly your words and pronunciations, that `lookup` finds each of them, and that every other word is marked as a guess. It's also proved that each branch that's kept in the rules saves more estimated bits than it occupies, and that a dictionary with any one byte changed is refused.

Once `read` has cut a line into words and mended any broken one, it's proved to answer each word once, in order, and to mark as `listed` only what you listed. How it cuts the line, which phrases it chooses, which word a guess borrows from and how good the guesses are have only been tested. [The last section](#whats-proved-and-whats-only-tested) has the full account.

The rest of this page gives the fine points.

## Word lists
A word list is UTF-8, in the style of CMUdict. Each line has a spelling and then its sounds, with spaces between them. Any letters and any sound symbols will do.

- To give another pronunciation, list the word again, either as `read` or as `read(2)`.
- A line that starts with `;;;` is a comment, and so is whatever follows a lone `#` after the spelling.
- One byte-order mark is dropped from the start of every line, so lists that end with a line break can be joined with `cat`.
- If a line has a tab, the spelling ends there. It may then have spaces, and `#` is an ordinary sound. More tabs may line the sounds up, or follow the last one.
- A line is refused if another tab stands between two sounds, as in `cat<TAB>K AE T<TAB>512`. It's also refused if the text before its first tab has a space inside it and its first sound is a lone `#`, as in `cat K AE T<TAB># pet`. If an old dictionary was packed from such a line, mend it in `unpack`'s output before you pack that again.

Some mistakes pack with no warning, so check your list for them:
- A phrase with no tab, such as `ice cream AY S K R IY M`, lists "ice" with the first sound `cream`.
- A line such as `# my words` isn't a comment, and lists "#".
- Sounds with no spaces between them, as in `cat<TAB>/kæt/`, count as one sound. The listed words are still exact, but they pack badly and teach almost no rules.
- `cat K AE T<TAB>512` can't be told from a phrase with one sound, so it lists "cat K AE T".

## Saving a dictionary
`pack` replaces an existing file only if it's empty or a packed dictionary. It keeps no spare copy, so a power cut while it saves straight onto a FAT or exFAT card can lose both the old dictionary and the new. Pack on a computer, and then copy the dictionary to the pen.

## Guesses
Text that isn't listed *borrows* from a spelling that differs only in its capitals, or in how its accents and apostrophes are typed, as "O’BRIEN" does from "O'Brien". It's marked `GUESS` and `like`, since "Polish" and "polish" may differ. NOTES.md says which spelling is taken if there are several. A word with nothing to borrow from is guessed `by the rules`.

Guesses have these limits:
- A guess can have no sounds. The sample's rules take a lone "e" to be silent, and any rules skip a character that the list never uses.
- Capitals don't follow Turkish rules, so "Işık" doesn't borrow from "ışık".
- `lookup` and `explain` take any punctuation as part of the word, so for them "yacht," doesn't borrow from "yacht".
- A direction mark in a listed spelling is printed as it is after `like`.

## Reading a line
`pronounce read DICTIONARY [TEXT...]` reads lines as the pen scans them. Each argument is a line, and each line's answer ends with one empty line, even if nothing was said.

A line is cut into *pieces*, which are words and signs. A word is a run of letters and decimal digits of any script, with their combining marks, and a single apostrophe (' or ’) joins two runs. White space, control characters and bytes that aren't UTF-8 are blanks, and a run of them counts as one space. Every other character is a sign.

Text is *known* if `lookup` calls it listed, or borrows a listed word for it. From left to right, `read` uses the first of these that fits:
1. The longest known stretch of one to eight pieces, such as "ice cream", "a.m." or "&", gets `lookup`'s lines. A longer one that borrows beats a shorter one that's listed.
2. A sign is silent.
3. A known word followed by 's gets a `GUESS` line for each of its pronunciations, with the ending by the rules.
4. A number whose digits are each listed gets one `GUESS` line, `digit by digit`.
5. Any other word is guessed by the rules, as in `lookup`.

Reading has these limits:
- An unlisted sign, such as $, is silent, even in a number. So "-5" is said as "5", "1.5" as "1" and "5", and "2½" as "2", with no note of what was lost.
- A number needs its digits to be listed.
- A misread apostrophe, such as ‘ or ´, splits a word in two, and so does text that isn't UTF-8.
- The only ending that's taken off is 's, and only from a single word. So "e-mail's" and "yacht'll" don't use a listed "e-mail" or "yacht".
- A listed "no." wins even where the full stop only ends a sentence.
- A spelling of more than eight pieces isn't matched.
- Writing that has no spaces isn't cut into its words.
- A phrase is only matched if it's listed with single, ordinary spaces.
- An invisible character inside a line, such as a soft hyphen or a zero-width non-joiner, is a sign. So a word that has one is said in two halves, unless it's known with that character.

### A word that's broken across lines
A line is *broken* if its last two pieces are a word without digits and a hyphen (-, U+2010 or U+00AD), with no blank between them. It's answered at once without those two, which are held for the next line. This is the only way in which a line's answer depends on earlier lines.
- While a line is only another *part* of the word and a hyphen, it's held too, and its answer is just the empty line.
- If the next line starts with a word without digits, that's the last part, and the held ones go before it with their hyphens. That line may be broken in turn.
- If the next line starts with anything else, or is empty, the held parts and hyphens are read by themselves at the start of its answer. If there's no next line, they're read as one more.

Either way, some hyphens are dropped, and then the line is read as usual:
1. From the left, the most parts are joined that make a known word, the start of a known stretch, or a known word with 's. So "Re-", "sign-" and "ation" make "Resignation".
2. Each other break keeps its hyphen, as in "well-known" or "colonel-friend", unless the words on both sides would be left wholly to the rules.

Joining has these limits:
- If "resign" and "re-sign" are both listed, "re-" and then "sign" is "resign".
- An unlisted word is said in parts if one of them is known: "cat-" and then "kin" is "cat" and "kin".
- The hyphen is looked up as it was scanned, so U+2010 and a soft hyphen don't match a listed "-".
- A listed phrase or compound isn't said whole if it starts before the held word, as with "mother-in-" and then "law".
- If two known words share a part, only the first is joined. So "car-", "t-" and "on" are "cart" and "on", even if "ton" is listed.
- A word isn't joined across a page break that puts an empty line or a page number between its parts. Nor is it joined after a non-breaking hyphen (U+2011), or across a carriage return with no line feed.

## Arguments and exit codes
Put `--` before words or text that may start with a dash. The exit code is 0 even for a guess, 1 for a bad line or a damaged dictionary, and 2 if the command can't be carried out or its output is lost. A closed pipe ends it quietly, with 141.

## Speed
test/made_up.py makes up 135,000 English-like words, which take 4.2 MB as text and about 820 KB under xz. They pack into about 200 KB. Real English is less regular, so expect a larger file. No full-size real dictionary has been measured.

`bench/load.py FOLDER PROGRAM` times a build on those words. On four cores, it gave these results:

| Job | Time | Memory |
|-|-|-|
| Pack the list | 0.18 s | 53 MB |
| Look up 1,000,000 words of prose | 0.07 s | 15 MB |
| Look up every word | 0.04 s | 15 MB |
| Explain every word | 0.05 s | 16 MB |
| Read 1,000,000 words on one line | 0.5 s | 92 MB |
| Start, and look up one word | 0.8 ms | 3 MB |

A word that isn't listed takes up to a millisecond more. That grows with the number of listed spellings that start like it but for capitals and accents: a list of nothing but one word in 131,072 mixes of capitals takes 90 ms. A million lines of "b-" are read in under 2 s and 120 MB, or in up to 8 s with a list that's made to nearly match them at every line.

## How it works
Each name here is a module in src/. Packing has four steps:
1. `align` finds which sounds each letter makes.
2. `grow` builds a decision tree for each letter, which asks about the four letters on either side, and `prune` cuts it back.
3. `phonics` codes each pronunciation as corrections to the trees' predictions. A sound that follows the rules takes a small fraction of a bit. `speller` codes the spellings, with trees of its own.
4. `dictionary` stores the words in blocks of 32, so a lookup is a binary search and part of one block. Its first comment describes the file, and `blocks` has the search.

For `lookup` and `explain`, `answer` finds a word or guesses it, and `report` shows the result. `borrow` tries the usual ways of typing a word, and then searches for any other. `word_session` answers standard input, and once that has brought about as many words as there are blocks, it has `index` decode them all into a hash table.

For `read`, `scanned` cuts a line into pieces, `broken` holds a word across lines, and `hyphens` and `joiner` decide which of its parts to join. Then `stretch` chooses what to say, and `prose` shows it. `prose_session` answers the whole text. Once there have been about as many bytes as there are blocks, or a few dozen broken lines, it uses the index too, and a `sieve` of the listed words' fingerprints rules out most stretches and joins without a lookup.

Both sessions use `backlog`, which works out one batch of answers on all cores while it prints the last.

To check a change, run `stet prove --thorough`, and then `stet test --thorough --scripts`. NOTES.md has the rules that must always hold.

## What's proved and what's only tested
The claims stand beside the code, and their definitions and lemmas are in src/proofs/.

A lookup either searches the packed blocks, or uses the *index* that's built for many lookups. The index is decoded with *shortcuts*, which are masks that speed the trees up. A *checked* dictionary is one that has passed the check on a pack.

**These are proved:**
- **Reading the list.** A list is refused as bad exactly when one of its lines is, as with a stray tab of either kind, and then nothing is saved. Otherwise each spelling gets the sounds of just its own lines, in their order. Two good lists that are joined after a line break make a good one, in which each spelling has the first's pronunciations and then the second's. The sorting of the lines is checked each time that it's needed.
- **The check on a pack.** `pack` decodes each new dictionary, with shortcuts and without, and saves nothing that fails this check. A dictionary that passes has the list's words and no others, each with exactly its pronunciations, in their order.
- **Finding a word.** Every word of a checked dictionary is found, with the index or without. In any file, a word that's found is stored there, with the very spelling that was asked for.
- **`lookup`.** A word of a checked dictionary gets a line for each pronunciation, in order, marked `listed`. Any other word's lines are marked `GUESS`. A word that meets damage gets no lines.
- **`explain`.** A word of a checked dictionary is explained with its own pronunciations, in order, marked `listed`. Any other word is marked `GUESS`. A letter's sound is counted and noted as an exception exactly when it isn't the one that the letter's tree predicts.
- **`read`,** once a line is cut into pieces and any broken word is joined or held.
  - Each word is answered exactly once, in order, alone or in a stretch of up to eight whole pieces. Nothing else is printed but the empty line.
  - A stretch that's marked `listed` is stored with that very spelling, and gets a line for each of its pronunciations, in order. All else is marked `GUESS`.
  - A word of a checked dictionary that's said by itself is never a guess. Which stretches are chosen is only tested, and so is that a listed phrase or sign is said at all.
- **Broken words,** once a line is cut into pieces.
  - Holding and joining lose, repeat and move no piece, except for the hyphen between two parts that are joined.
  - If all of a broken word's parts together spell a word of a checked dictionary, they're joined as soon as it ends. That the joined word is then said is only tested.
  - With nothing held, a line that isn't broken is read just as it was scanned.
- **Shortcuts** change no prediction of a tree, and nothing else uses them.
- **Pruning.** Every branch that the pruner keeps saves more estimated bits than are written for it. No other pruning of the branches that were grown has a smaller estimate. The estimates of what's saved are only tested, against the coder and a plain recount.
- **The arithmetic coder** reads back any yes-or-no answers that it wrote. That the trees and the words read back isn't proved, which is why each pack is checked.
- **Damage.** A dictionary with any one byte changed is refused. No file, even a forged one, can crash the code that opens it, or crash or hang the search for a whole word or the decoding for `unpack`. That doesn't limit time or memory: one forged byte can stand for thousands of letters.
- **Saving.** `pack` only replaces a file that's empty, or that starts with a byte that's never in UTF-8, so it can't replace a word list. The file is last looked at just before the new dictionary is renamed over it. What another program writes in between is lost.

**These are only tested:**
- **Packing.** A pack always passes its check, and a bad line gets the right number and reason.
- **Older dictionaries.** One that was only checked with shortcuts decodes the same without them. Pack its list again to have it checked both ways.
- **Input.** Words are taken rightly from standard input or the arguments, and their answers are printed in order.
- **`read`.** It cuts a line rightly into words and signs, takes the longest known stretch, and says an 's or digits as described above.
- **Broken words.** The right lines count as broken, and the right words as having digits. Parts that don't all spell one listed word are joined as described above, and a line break leaves no known word to the rules. What's held reaches the next line, or is said at the end.
- **Arrival.** A text is read the same however it arrives. That needs a fingerprint never to rule out a known stretch, which is tried on every Unicode character. A lone word or sign, or the whole of a broken word, is looked up whatever its fingerprint.
- **`explain`.** It prints every heading and table that it makes, and nothing else, and it guesses the same sounds as `lookup`. A table is laid out rightly even if its cells aren't short and plain ASCII. Two of a letter's readings never have the same sounds, so an exception always sounds different.
- **Answers.** No stored letter or sound has a tab or a line break, which would split an answer's line. A guess, an explanation or a scanned line is never refused.
- **Guesses.** A guess borrows when it should, and from the right word, with the index and without. Most guesses by the rules are right on a made-up list.
- **`unpack`.** It prints the right text, which packs again.
- **Trees.** The trees that are stored are the pruner's, and are loaded as they were written. The grower only gives up early on branches that pruning would cut.
- **Tuning.** The tuned aligner and grower agree with their plain versions, which are in src/plain_*.tests along with the parser's and the report's. The aligner adds its floats in another order, so rounding could in principle settle a near tie the other way. That could change a guess or which sounds are exceptions, but not a listed pronunciation.
- **Damage.** Other kinds of damage are refused. A forged file can't crash or hang the building of the shortcuts, the index or the sieve, a guess or the printing of an answer.
- **Saving.** A crash or a power cut leaves the old dictionary or the new one. That needs a disk with a journal: on FAT or exFAT, a power cut during the rename can lose both.
