#!/bin/sh
# Runs the built program, $PROGRAM, on words with very many suffixes, swaps or punctuation marks.
set -e

. "$(dirname "$0")/large_grammar.sh"

# A word of 50,000 suffixes is over the usual limit, but is read if the limit is raised.
awk 'BEGIN { printf "chachachachacha"; for (i = 0; i < 50000; i++) printf "kuna"; print "" }' > long
code=0
"$PROGRAM" analyze large.grammar < long > out || code=$?
test "$code" -eq 1
grep -q 'every reading is longer than the limit of 100' out
"$PROGRAM" analyze large.grammar --limit 1000000 < long > out
test "$(cut -f 3 out | tr + '\n' | grep -c PL)" -eq 50000

# So is the same word with a swap in each suffix, and it's followed up to a stray ending.
tr k c < long | timeout 60 "$PROGRAM" lookup large.grammar --limit 1000000 > found
grep -q ': 50000 swaps$' found
tail -n 1 found | cmp out -
tr k c < long | sed 's/$/z/' | timeout 60 "$PROGRAM" lookup large.grammar | tail -n 1 > found
grep -q '^  with swaps, got as far as .*PL), but nothing that may follow fits "z"$' found

# A word has 100,000 marks at each end, of which any number could be its letters.
cat > quotes.grammar <<'END'
letters a '
start Quote
optional class Quote -> Root
  '  OPEN -> Quote
class Root -> Suffix
  a  root
optional class Suffix -> end
  '  CLOSE -> Suffix
END
awk 'BEGIN { for (i = 0; i <= 200000; i++) printf "%s", i == 100000 ? "a" : "\047"; print "" }' > quoted
for command in analyze lookup; do
  timeout 60 "$PROGRAM" "$command" quotes.grammar --limit 4 < quoted > out
  test "$(grep -v ' swaps$' out | cut -f 1 | cut -d ' ' -f 1 | tr '\n' ' ')" = "'a a a' a: "
done
