# Notes

## Rules that must always hold
README.md says what *borrowing*, a *known* word, a *stretch* and a broken word's *parts* are.

1. A word that I listed gives back exactly the pronunciations that I supplied, in my order, whether I look it up alone or among thousands.
2. What's marked `listed` is spelled just as I listed it, and has exactly my pronunciations, in my order. Everything else is marked `GUESS`, and a listed word never is. A stretch is marked as a whole, so "Ice cream" can be a guess though "Ice" is listed.
3. A branch of a tree survives only if it saves more estimated bits than it occupies.
4. A sound is shown as an exception exactly when it isn't what the rules predict.
5. A damaged dictionary is refused, and isn't read aloud wrongly.
6. Packing never destroys my word list, or leaves me with half a dictionary.
7. A line with a stray tab, of either kind that README.md gives, always stops the pack, and my old dictionary stays as it was.
8. What `unpack` prints from a newly packed dictionary packs again, to the same words and sounds.
9. Lists that I join, each ending with a line break, keep every word and pronunciation that they had apart, in order.
10. Every word that I scan is answered exactly once, alone or within a stretch, in the order of the line. None is dropped, repeated or cut in two.
11. A known word is never left to the rules, whether I ask for it alone or among thousands. It's said from my list, by itself or within something longer that is:
    - whichever letters are capitals, and however its accents and apostrophes are typed, within the rule for borrowing below
    - whatever signs stand around it in a scanned line, unless an apostrophe joins it into a longer word
    - wherever a line break and its hyphen cut it. If I listed it and it's made only of letters, it's said whole, with my pronunciations. This is about single words, and not phrases or compounds. Of two known words that share a part, the first wins.
12. A text gets the same answers as arguments, from a file, or a line at a time, however long it is. Each line is read as if it stood alone, except for the parts and hyphens that broken lines leave held.

## Other rules
### Word lists
- A word's pronunciations are in the order of their lines, whatever numbers such as `(2)` say. One that's listed twice is kept twice. The order of the words isn't kept.
- A line with no sounds, a control character or bytes that aren't UTF-8 stops the pack, unless it starts with `;;;`. So does a list with no words, or with over four billion lines or samples for a tree.
- The message names a list's first bad line, with one reason. A stray tab is only the reason if nothing else is wrong with the line, and a tab between sounds is named before a tab before a comment.
- `unpack` sorts by spelling. It adds `(1)` to a spelling that really ends in a number in brackets, and a byte-order mark to each line whose spelling really starts with one, so that its output packs again.

### Dictionaries
- A branch saves the corrections that it avoids, and the one leaf that would be stored in its place. It occupies its question and all that's below it. A tie is pruned. Each word's corrections are estimated as if it stood alone, though one that repeats its neighbor's usually costs less in the file.
- A file whose checksum is right is still refused as damaged if its alphabet has a character twice, if a letter or a sound has an ASCII control character, if it has over 256 MB of trees of one kind, or when a word with no letters is reached. There's no limit on the size of a word or a sound, since the pen loads only dictionaries that its owner trusts.

### Answers
- `lookup` and `explain` drop the blanks around a line of standard input, but look an argument up as it is.
- In any answer, the control characters, direction marks and bad bytes of the text that was asked for are shown as U+FFFD.
- A guess borrows from a listed word if it matches once it's in lower case, capitalized or in capitals, with its accents composed or separate, and its apostrophes straight or curly. Failing that, it borrows from the first spelling in `unpack`'s order that's the same once both are in lower case, with their accents separate and their apostrophes straight. In lower case, Σ is ς at the end of a word and σ elsewhere, and those two are different letters.
- The rules read each letter of a guess in its commonest case, and typed as the list types it. They drop a letter's accents if they don't know it with them. The answer names any character that they skip.
- A letter that should be silent and isn't, or the reverse, counts as an exception.

### Reading
- Only a line feed ends a line of standard input, and the last line needs none. Inside an argument, a line feed is a blank.
- A combining mark that doesn't continue a word is a sign. So is a byte-order mark, even at the start of the input.
- If `read` meets damage in a line, it prints the earlier lines' answers and none of that line's, not even the empty line or a word that was held for it.
- In a broken word, a digit is a decimal digit of any script. Blanks may follow the hyphen.
- A broken word's parts are only joined as the start of a stretch that would really be said: with the later parts joined, and without a word that's held for the next line.
- Two parts that are left to the rules keep their hyphen after all if dropping such hyphens would leave to the rules a word that was joined for a stretch, since rule 11 comes first.
