# Reviews

## 2027-01-08, at c25f5da
No bug was found.

### What was tried
- **Reading.** 3,300 random lists and texts, with broken words, accents, several scripts, invisible characters and bad bytes. Each text got the same answers as arguments, from a file and from a pipe. They matched a separate model of README.md's rules in all but eight, each with U+0D4E or U+0345, where the model capitalized a code point and the program capitalizes a whole grapheme. A terminal, and a pipe that brings a byte at a time, worked too.
- **Packing.** Over 1,000 random lists, with up to 3,000 letters, 5,000 sounds, 600 letters in a word and 300 pronunciations of one. All came back exactly from `unpack`, and from `lookup` with the index and without.
- **Size.** Two million lines pack in 5.3 s, and a line of five million words is read in 3.2 s. Nothing else took over 1.3 s: a large Chinese-like list, a word of 20 MB, 400,000 accents on one letter, 500,000 broken lines and 80,000 arguments.
- **Files.** Outputs that are links, dangling links, pipes, folders or the list itself. Eighteen packs at once, a dictionary that's replaced while in use or doubled, closed streams, and the program piped into itself. 1,500 forged files with right checksums gave no panic or hang in `read` or `explain`.

### For the owner to decide
Each of these follows the written rules, but could hurt a user. The sounds that are guessed depend on the list. A `/` stands for a line break.

1. **A list's mistake can pack with no warning.**
   - Two lists that each start with a byte-order mark, joined by `cat`: the second mark becomes part of a spelling. If that list starts with `yacht Y AA T`, then "yacht" is a guess by the rules.
   - `ice cream AY S K R IY M`, with no tab, lists "ice" with the first sound `cream`, and `# my words` lists "#". Both are then said as `listed`.
   - `cat K AE T<TAB>512` lists a phrase whose sound is `512`. In a list of such lines, "cat" is guessed as `512`.
2. **A number can be said as another, with no mark of it.** With the digits listed, "-5" is just "5", "2½" is just "2", and "1.5" is "1" and "5". Each is marked `listed`, since unlisted signs are silent.
3. **A line's last hyphen is dropped even where it belongs.**
   - "cat-/sat" is guessed as "catsat", and "two-/and" as "twoand", though "two" is listed.
   - With "mother-in-law" listed, "mother-/in-law" is "motherin" and "law", and "mother-in-/law" is "mother" and "inlaw".
   - With "well-known" listed, "well‐/known" (U+2010) is "wellknown". Inside a line, U+2010 doesn't match it either.
4. **The rule for a word that's cut twice only looks for the exact spelling.** With "re-sign" and "resignation" listed, "re-/sign-/ation" is whole, but "Re-/sign-/ation" is "Re" and "signation", both by the rules. If the text ends after "re-/sign-", that's "resign" by the rules.
5. **A page break splits a word.** An empty line or a page number between "is-" and "land" gives IH S and L AE N D. So does a soft hyphen inside a line. A footnote's digit, as in "is-/land1", leaves both halves to the rules.
6. **Some printed forms of a listed word go to the rules.** "MCLEOD" and "NEW YORK" don't borrow from "McLeod" and "New York". With "e-mail" listed, "e-mail's" is "e" and "mail's". "yacht'll" doesn't use "yacht", and "ﬁsh" with a ligature is just SH, with a note of what was skipped.
7. **A listed abbreviation wins at a sentence's end.** With `no. N AH M B ER` listed, "I said no." ends in "number", marked `listed`.
