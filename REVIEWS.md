# Reviews

## 2027-01-08, at c25f5da
No bug was found.

### What was tried
- **Reading.** 3,300 random lists and texts, with broken words, accents, several scripts, invisible characters and bad bytes. Each text got the same answers as arguments, from a file and from a pipe. They matched a separate model of README.md's rules in all but eight, each with U+0D4E or U+0345, where the model capitalized a code point and the program capitalizes a whole grapheme. A terminal, and a pipe that brings a byte at a time, worked too.
- **Packing.** Over 1,000 random lists, with up to 3,000 letters, 5,000 sounds, 600 letters in a word and 300 pronunciations of one. All came back exactly from `unpack`, and from `lookup` with the index and without.
- **Size.** Two million lines pack in 5.3 s, and a line of five million words is read in 3.2 s. Nothing else took over 1.3 s: a large Chinese-like list, a word of 20 MB, 400,000 accents on one letter, 500,000 broken lines and 80,000 arguments.
- **Files.** Outputs that are links, dangling links, pipes, folders or the list itself. Eighteen packs at once, a dictionary that's replaced while in use or doubled, closed streams, and the program piped into itself. 1,500 forged files with right checksums gave no panic or hang in `read` or `explain`.

### For the owner to decide
Each of these follows the written rules, but could hurt a user. The sounds that are guessed depend on the list. A `/` stands for a line break.

1. **A list's mistake can pack with no warning.**
   - Two lists that each start with a byte-order mark, joined by `cat`: the second mark becomes part of a spelling. If that list starts with `yacht Y AA T`, then "yacht" is a guess by the rules.
   - `ice cream AY S K R IY M`, with no tab, lists "ice" with the first sound `cream`, and `# my words` lists "#". Both are then said as `listed`.
   - `cat K AE T<TAB>512` lists a phrase whose sound is `512`. In a list of such lines, "cat" is guessed as `512`.
2. **A number can be said as another, with no mark of it.** With the digits listed, "-5" is just "5", "2½" is just "2", and "1.5" is "1" and "5". Each is marked `listed`, since unlisted signs are silent.
3. **A line's last hyphen is dropped even where it belongs.**
   - "cat-/sat" is guessed as "catsat", and "two-/and" as "twoand", though "two" is listed.
   - With "mother-in-law" listed, "mother-/in-law" is "motherin" and "law", and "mother-in-/law" is "mother" and "inlaw".
   - With "well-known" listed, "well‐/known" (U+2010) is "wellknown". Inside a line, U+2010 doesn't match it either.
4. **The rule for a word that's cut twice only looks for the exact spelling.** With "re-sign" and "resignation" listed, "re-/sign-/ation" is whole, but "Re-/sign-/ation" is "Re" and "signation", both by the rules. If the text ends after "re-/sign-", that's "resign" by the rules.
5. **A page break splits a word.** An empty line or a page number between "is-" and "land" gives IH S and L AE N D. So does a soft hyphen inside a line. A footnote's digit, as in "is-/land1", leaves both halves to the rules.
6. **Some printed forms of a listed word go to the rules.** "MCLEOD" and "NEW YORK" don't borrow from "McLeod" and "New York". With "e-mail" listed, "e-mail's" is "e" and "mail's". "yacht'll" doesn't use "yacht", and "ﬁsh" with a ligature is just SH, with a note of what was skipped.
7. **A listed abbreviation wins at a sentence's end.** With `no. N AH M B ER` listed, "I said no." ends in "number", marked `listed`.

## 2027-01-08, second review, at c59ba43
Two small bugs were found. In each, a known word is left to the rules, though NOTES.md says that a guess borrows from a listed word "if it matches once it's in lower case, capitalized or in capitals, with its accents composed or separate". `lookup` and `read` both do it, so it breaks rule 11 too. The answers are still marked `GUESS`.

### Bugs
1. **"İSTANBUL" doesn't borrow from a listed "İstanbul".**
   - *Input:* pack samples/english.txt with the added line `İstanbul IH S T AA N B UW L`, and look up or read `İSTANBUL`. The İ is U+0130 in both, as it's usually typed.
   - *Right answer:* `IH S T AA N B UW L`, `like İstanbul`, since that's the word capitalized. The program does say so if the list has the dot separate (I, U+0307), and "ÉVIAN" borrows from "Évian".
   - *What it did:* `AY S T AE N B AH L`, `by the rules`.
   - *Also:* a listed word that starts with one of about 30 rarer composed letters, such as ǰ, ẖ, ῆ or ῶ, isn't always borrowed when it's scanned with a capital.
2. **A word that's listed with a composed Hindi or Bengali dotted letter isn't borrowed when it's scanned with the dot separate.**
   - *Input:* pack the two lines `ज़रा z a r aa` and `जग j a g`, with ज़ typed as U+095B. Look up or read `ज़रा`, with ज़ typed as U+091C U+093C.
   - *Right answer:* `z a r aa`, like the listed word, since it matches once its dot is composed. With the two ways of typing swapped, the program does say so.
   - *What it did:* `j a a r aa`, `by the rules`, skipping the dot.
   - *Also:* 80 letters do this, including Bengali U+09DF, Gurmukhi U+0A36, Hebrew U+FB2A and Greek U+1F71.

### What was tried
- **Borrowing.** 2,932 letters that have a case or an accent, listed and looked up in each case and form.
- **Characters.** Every printable code point as a letter and as a sound, packed, looked up, and read both as an argument and from a pipe. 186 odd blanks and marks, in each place on a list's line.
- **`explain`.** All 319,000 tables for the sample and a made-up list agree with `unpack` and with what the rules guess. No word has an exception if the rules say it rightly.
- **Other shapes of list,** of 300,000 to a million lines: unspaced sounds, a column of probabilities, names of sound files, long phrases, numbers, and 20,000 Chinese characters. Every word came back exactly. The slowest pack took 4.8 s and 1.4 GB. A made-up English list packs to the same file on one to four cores.
- **Failures.** A save that hits a size limit, and 150 packs stopped by signals, left the old dictionary or the new one and no stray file. The sample's dictionary was refused when cut short or zeroed from any byte on. 60 large bad lists each named their first bad line. 6,000 forged files, read with words that are cut twice, gave no panic or hang.
- **Arguments and streams.** Odd options and file names, sockets, non-blocking pipes, a partly read standard input, and a piped line of 300 MB.

### For the owner to decide
These are besides the seven above.

8. **A guess can be silent, with no note of it.** With the sample, the "e" of "vitamin e" is `GUESS`, no sounds, `by the rules`, and so is a lone "w".
9. **A list with no spaces between its sounds packs with no warning, but teaches almost no rules.** IPA is often written so, as in `cat<TAB>/kæt/`. With the spaces taken out of the sample, the dictionary is larger than its list (5,821 bytes from 4,979), and "shrimp" and two thirds of 2,600 made-up words get no sounds. Listed words are still exact.
10. **Turkish capitals follow English rules.** "İyi" doesn't borrow from "iyi", nor "Işık" from "ışık", nor "İZMİR" from "İzmir". With "kır" and "kir" listed, "KIR" borrows from the wrong one.
11. **A misread apostrophe splits a word.** With "don't" listed, "don‘t" (U+2018) and "don´t" are "don" and "t". Text that isn't UTF-8 is split with no warning too: "friend’s" in Windows-1252 is "friend" and "s", and UTF-16 is read a letter at a time.
12. **Some line ends don't join a word.** "is" and "land" are said apart after a non-breaking hyphen (U+2011), after a hyphen and then a direction mark, or if the line ends with a carriage return alone.
13. **A direction mark in a listed spelling is printed as it is after `like`.** With "cat" and U+200F listed as one word, "Cat" and U+200F shows U+FFFD in the first field, but the mark itself in the last.
