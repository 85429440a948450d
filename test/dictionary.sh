#!/bin/sh
# Runs the built program, $PROGRAM, on a word for each root of a large dictionary: generating it,
# analyzing it and looking it up.
set -e

. "$(dirname "$0")/large_grammar.sh"

# Each root makes one word, which has just the reading that made it.
"$PROGRAM" generate large.grammar < requests > generated
test "$(wc -l < generated)" -eq 100000
cut -f 1 generated | "$PROGRAM" analyze large.grammar > analyzed
cmp generated analyzed

# Each of those words is found again when it's typed with swaps.
cut -f 1 generated | sed 's/chh/ch/g; s/[kq]/c/g' | "$PROGRAM" lookup large.grammar > found
grep -v ' swaps*$' found | cmp generated -

# Punctuation changes neither answer.
head -n 10000 generated > some
cut -f 1 some | sed 's/.*/« ¿&? »./' > pasted
"$PROGRAM" analyze large.grammar < pasted | cmp some -
head -n 20000 found > some
sed 's/chh/ch/g; s/[kq]/c/g' pasted | "$PROGRAM" lookup large.grammar | cmp some -

# A star costs only the parts that can stand in its place, and not the whole dictionary.
sed 's/+.*/+*/' requests | timeout 60 "$PROGRAM" generate large.grammar > starred
test "$(wc -l < starred)" -eq 200000
