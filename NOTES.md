# Notes

## Open questions
None.

## Rules that must always hold
1. Every word that's generated analyzes back to the parts that made it.
2. Every reading within the length limit is shown, once. If the limit hides any, I'm told.
3. No reading is shown that breaks a spelling rule, or puts a suffix where its class can't go.
4. Moving rules around in the grammar never changes the readings.
5. A letter written with several characters is one letter: a rule about `h` never touches `ch`.
6. When I'm told that a rule blocked a word, that rule really is broken at the place shown, and no attempt goes wrong in fewer places.
7. A nearest attempt with another root never hides how far my word could be followed. The root is taken to be the first part.
8. `lookup` shows every reading that the declared swaps reach within the limit, once, with its fewest swaps. Each word that it shows is one that `generate` builds from those parts.
9. Swaps only add readings to `lookup`. Its readings with 0 swaps are just those that `analyze` shows, and `typed` declarations never change what `analyze` and `generate` find.
10. Punctuation around a word never costs it a reading, and nothing inside a word is ever ignored.
11. A capital that no written letter has, accents and all, is read as its small letter.

## Other rules
### Letters and grammars
- A letter can't be `0`, begin with a combining mark, or contain `.`, `+` or a space. A gloss can't contain `+`.
- An accented letter is the same letter whether it's one character or a letter and a combining mark.
- Two letters that meet stay two, even if they look like a third, and even if a rule writes or inserts one of them. So `puriq+hina` has `q` and `h`, and a rule about `qh` doesn't touch them. Analysis tries both ways of reading the characters.
- A form isn't split another way if its longest letters lead nowhere. With the letters `c`, `ch` and `hu`, the form `chu` is refused, and has to be written `c.hu`.
- Entries with the same form and gloss are one part, even in different classes.
- A class's name counts wherever the class is declared, and whatever it looks like. So in a grammar with a class named `2`, the gloss `1->2` is a mistake.
- Two `=>` rules for the same pair both have to hold, and their contexts aren't joined. `check` warns of that, and of classes that no word can use.
- In a `typed` declaration, the `=` needs a space on each side, and may be on a later line. It's the first `=` after the first word, so `typed = = 0` is about a letter `=`.
- Only a grammar's first mistake is reported. A term that matches no allowed pair is a mistake, and so are brackets nested 500 deep or more.

### What's typed
- Blank lines of input are skipped, spaces around a word or a request are ignored, and punctuation alone is never read as the word with no letters. So that word can only be analyzed as the argument `""`.
- An argument or a line with only marks and spaces prints nothing, and doesn't affect the exit code, unless some of its marks spell a word.
- In a word to analyze, an apostrophe that no written letter has is read as one that the alphabet does have.
- `İ` is read as `i`, and keeps any further accents, unless a written letter has `İ` or `i` with the dot and just those accents. An `İ` that's read as `i` matches the ways that `i` does, and the way `İ`.
- In `lookup`, a letter that's typed as itself is free, and is read as `analyze` reads it. A way matches in capitals or small letters, with any apostrophe and with accents in either form, even if the alphabet tells those apart, and that costs a swap. It's matched a character at a time, so the way `ß` doesn't match `SS`.

### What's shown
- Readings come in the order of the word list, whatever marks they need, and in `lookup` that's within each number of swaps. The spellings of one reading come in the order of their characters, where an accent counts as a character after its letter.
- Of a reading's spellings with the fewest swaps, `lookup` shows the one that `generate` prints first. Only spellings within the limit count, and the length is that of the right spelling. The line about the limit comes last, and only if a sequence of parts has no such spelling.
- Parts that fit with more marks or fewer are shown once, with their fewest swaps, and then with the fewest marks at the start, and then at the end. The line about the limit chooses its marks in the same way, from all the readings of any length. `lookup` prints a heading whenever the marks change.
- If the output can't be written, the exit code is 101, or 141 for a closed pipe.

### Explanations
- A word is only explained if it has no reading, not even one that the limit hides. It's then named and explained without the marks around it.
- Of the attempts that are equally near, the shortest is shown. It may be longer than the limit.
- A word is followed to the end of any part, unless a combining mark comes next, so `wasíkuna` has no root. The "with swaps" line has parts that take the fewest swaps to get as far as they do.
- "Got as far as" comes after a nearest attempt just if it names another first part. So in a grammar with prefixes, an attempt with the same prefix and another root gets no such line.
- A tie is settled by the word list and the pairs, and never by the order of the rules or of the `typed` declarations.
- A word that breaks a rule and also has an unlisted suffix needn't be told which rule. If it has no whole attempt, it's only said that the rules stopped it.
- The rest of a word that an explanation quotes is as it was read. So `wasiZ` leaves "z", even if there's no letter `z`.
- If a request to `generate` fits several sequences of parts, those that the rules block are only explained if none gives a word.

### The sample grammar
- `I` has no old spelling, so only `lookup` finds `yawarnenqa`.
- `U` may be written `o` wherever `u` may, unless it has to be lowered. It's lowered before `mu` and `chi` in their old spellings too, so `aparqamoq` has a reading, and `aparqomoq` and `aparqumoq` have none.
