# Notes

## Open questions
- **What does the length limit count?** SPEC.md doesn't say. Here a reading's length is its underlying letters, plus the letters that rules insert, plus one for each part. The limit is the same in both directions, and is 100 unless `--limit` says otherwise.
- **May two letters meet and look like a third?** In `puriq+hina`, `q` and `h` meet and look like the letter `qh`. Here they stay two letters, and analysis tries both ways of reading the characters. Refusing would lose real words, and reading only `qh` would break rule 1 below.
- **Which attempt is the nearest?** Here it's the one that breaks rules in the fewest places, and of those the shortest.

## Rules that must always hold
1. Every word that's generated analyzes back to the parts that made it.
2. Every reading within the length limit is shown, once. If the limit hides any, I'm told.
3. No reading is shown that breaks a spelling rule, or puts a suffix where its class can't go.
4. Moving rules around in the grammar never changes the readings.
5. A letter written with several characters is one letter: a rule about `h` never touches `ch`.
6. When I'm told that a rule blocked a word, that rule really is broken at the place shown, and no attempt goes wrong in fewer places.
