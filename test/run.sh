#!/bin/sh
# Runs the built program, $PROGRAM, on a dictionary of 100,000 roots and on very long output.
set -e

cat > large.grammar <<'END'
letters a i u ch chh k l ll m n p q s t
abstract N
pairs N:0
set Consonant = ch chh k l ll m n p q s t
rule a linking vowel
  N:i <=> Consonant + _
typed chh = ch
typed k q = c
start Root
optional class Suffix -> end
  Nn    POSS -> Suffix
  kuna  PL   -> Suffix
class Root -> Suffix
END
awk 'BEGIN {
  split("cha chhi ku la lli ma nu pa qi ta", syllables, " ")
  for (i = 0; i < 100000; i++) {
    root = ""
    for (rest = i + 100000; rest > 1; rest = int(rest / 10)) root = root syllables[rest % 10 + 1]
    print "  " root (i % 2 ? "s" : "") " root" i >> "large.grammar"
    print "root" i "+POSS+PL+POSS" > "requests"
  }
}'

# Each root makes one word, which has just the reading that made it.
"$PROGRAM" generate large.grammar < requests > generated
test "$(wc -l < generated)" -eq 100000
cut -f 1 generated | "$PROGRAM" analyze large.grammar > analyzed
cmp generated analyzed

# Each of those words is found again when it's typed with swaps.
cut -f 1 generated | sed 's/chh/ch/g; s/[kq]/c/g' | "$PROGRAM" lookup large.grammar > found
grep -v ' swaps*$' found | cmp generated -

# Punctuation changes neither answer.
head -n 10000 generated > some
cut -f 1 some | sed 's/.*/« ¿&? »./' > pasted
"$PROGRAM" analyze large.grammar < pasted | cmp some -
head -n 20000 found > some
sed 's/chh/ch/g; s/[kq]/c/g' pasted | "$PROGRAM" lookup large.grammar | cmp some -

# A star costs only the parts that can stand in its place, and not the whole dictionary.
sed 's/+.*/+*/' requests | timeout 60 "$PROGRAM" generate large.grammar > starred
test "$(wc -l < starred)" -eq 200000

# A word of 50,000 suffixes is over the usual limit, but is read if the limit is raised.
awk 'BEGIN { printf "chachachachacha"; for (i = 0; i < 50000; i++) printf "kuna"; print "" }' > long
code=0
"$PROGRAM" analyze large.grammar < long > out || code=$?
test "$code" -eq 1
grep -q 'every reading is longer than the limit of 100' out
"$PROGRAM" analyze large.grammar --limit 1000000 < long > out
test "$(cut -f 3 out | tr + '\n' | grep -c PL)" -eq 50000

# So is the same word with a swap in each suffix, and it's followed up to a stray ending.
tr k c < long | timeout 60 "$PROGRAM" lookup large.grammar --limit 1000000 > found
grep -q ': 50000 swaps$' found
tail -n 1 found | cmp out -
tr k c < long | sed 's/$/z/' | timeout 60 "$PROGRAM" lookup large.grammar | tail -n 1 > found
grep -q '^  with swaps, got as far as .*PL), but nothing that may follow fits "z"$' found

# Readings are printed as they're found, so one can look at the first few of 2^99.
cat > endless.grammar <<'END'
letters a
start Root
class Root -> Silent
  a  root
optional class Silent -> end
  0  ONE -> Silent
  0  TWO -> Silent
END
test "$("$PROGRAM" analyze endless.grammar a | head -n 1000 | sort -u | wc -l)" -eq 1000
test "$("$PROGRAM" lookup endless.grammar a | head -n 1000 | sort -u | wc -l)" -eq 1000
test "$("$PROGRAM" analyze endless.grammar '(a)' | head -n 1000 | sort -u | wc -l)" -eq 1000

# A word has 100,000 marks at each end, of which any number could be its letters.
cat > quotes.grammar <<'END'
letters a '
start Quote
optional class Quote -> Root
  '  OPEN -> Quote
class Root -> Suffix
  a  root
optional class Suffix -> end
  '  CLOSE -> Suffix
END
awk 'BEGIN { for (i = 0; i <= 200000; i++) printf "%s", i == 100000 ? "a" : "\047"; print "" }' > quoted
for command in analyze lookup; do
  timeout 60 "$PROGRAM" "$command" quotes.grammar --limit 4 < quoted > out
  test "$(grep -v ' swaps$' out | cut -f 1 | cut -d ' ' -f 1 | tr '\n' ' ')" = "'a a a' a: "
done

cat > alike.grammar <<'END'
letters a e i k o q t
pairs i:e i:o
typed q = k
typed i e o = y
start Root
class Root -> Suffix
  a   root
optional class Suffix -> end
  qa  FAR   -> Suffix
  ka  NEAR  -> Suffix
  ti  AGAIN -> Suffix
END
thirty() { awk -v piece="$1" 'BEGIN { for (i = 0; i < 30; i++) printf "%s", piece }'; }

# Of 2^30 readings, the one with no swaps comes first, though it's last in the word list's order.
timeout 60 "$PROGRAM" lookup alike.grammar "a$(thirty ka)" | head -n 33 > found
test "$(sed -n 2p found | cut -f 1)" = "a$(thirty ka)"
test "$(grep -c '+FAR' found)" -eq 30

# One reading has 3^30 spellings, each with 30 swaps.
timeout 60 "$PROGRAM" lookup alike.grammar "a$(thirty ty)" > found
test "$(cut -f 1 found | tr '\n' ' ')" = "a$(thirty ty): 30 swaps a$(thirty te) "
