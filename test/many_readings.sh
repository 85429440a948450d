#!/bin/sh
# Runs the built program, $PROGRAM, on words with far too many readings or spellings to list.
set -e

# Readings are printed as they're found, so one can look at the first few of 2^99.
cat > endless.grammar <<'END'
letters a
start Root
class Root -> Silent
  a  root
optional class Silent -> end
  0  ONE -> Silent
  0  TWO -> Silent
END
test "$("$PROGRAM" analyze endless.grammar a | head -n 1000 | sort -u | wc -l)" -eq 1000
test "$("$PROGRAM" lookup endless.grammar a | head -n 1000 | sort -u | wc -l)" -eq 1000
test "$("$PROGRAM" analyze endless.grammar '(a)' | head -n 1000 | sort -u | wc -l)" -eq 1000

cat > alike.grammar <<'END'
letters a e i k o q t
pairs i:e i:o
typed q = k
typed i e o = y
start Root
class Root -> Suffix
  a   root
optional class Suffix -> end
  qa  FAR   -> Suffix
  ka  NEAR  -> Suffix
  ti  AGAIN -> Suffix
END
thirty() { awk -v piece="$1" 'BEGIN { for (i = 0; i < 30; i++) printf "%s", piece }'; }

# Of 2^30 readings, the one with no swaps comes first, though it's last in the word list's order.
timeout 60 "$PROGRAM" lookup alike.grammar "a$(thirty ka)" | head -n 33 > found
test "$(sed -n 2p found | cut -f 1)" = "a$(thirty ka)"
test "$(grep -c '+FAR' found)" -eq 30

# One reading has 3^30 spellings, each with 30 swaps.
timeout 60 "$PROGRAM" lookup alike.grammar "a$(thirty ty)" > found
test "$(cut -f 1 found | tr '\n' ' ')" = "a$(thirty ty): 30 swaps a$(thirty te) "
