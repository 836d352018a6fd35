# Notes

## Open questions
- **What does a branch save?** We count the corrections that it avoids, and the one leaf that would be stored in its place. It occupies its question and all that's below it. A tie is pruned.
- **Is "Cat" listed if only "cat" is?** We say no, since "Polish" and "polish" differ. It's marked as a guess.
- **Does "original order" cover the words too?** We keep the order of each word's pronunciations, but not the order of the words.

## Rules that must always hold
1. A word that I listed gives back exactly the pronunciations that I supplied, in my order.
2. A word that I didn't list is always marked as a guess, and a listed word never is.
3. A branch of a tree survives only if it saves more estimated bits than it occupies.
4. A sound is shown as an exception exactly when it isn't what the rules predict.
5. A damaged dictionary is refused, and isn't read aloud wrongly.
6. Packing never destroys my word list, or leaves me with half a dictionary.
