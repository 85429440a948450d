#!/bin/sh
# Runs the built program, $PROGRAM, on large word lists in which a noun may follow a noun.
set -e

sample=$(dirname "$0")/../examples/quechua.grammar

# The sample with this many more nouns, each of three syllables. They may be followed by $2 as well.
with_nouns() {
  awk -v count="$1" -v more="$2" '
    !/^class Noun ->/ { print; next }
    {
      print $0, more
      split("ch chh ch\047 k kh k\047 p ph p\047 q qh q\047 t th t\047 h l ll m n ñ r s sh w y", c, " ")
      split("a i u", v, " ")
      for (seed = 1; made < count;) {
        root = ""
        for (i = 0; i < 3; i++) {
          seed = seed * 16807 % 2147483647
          root = root c[seed % 26 + 1] v[int(seed / 26) % 3 + 1]
        }
        if (!seen[root]++) print "  " root " n" made++
      }
    }' "$sample"
}

# The limit hides every compound but those of the sample's shortest nouns.
with_nouns 47413 Noun > compounds.grammar
with_nouns 47413 "" > plain.grammar
timeout 60 "$PROGRAM" generate compounds.grammar '*+*' --limit 10 > short
"$PROGRAM" generate plain.grammar '*+*' --limit 10 > plain
noun='(dog|bridge|foot|moon|town|road|eye|man|money|person|word|bread|woman|house|blood)'
test "$(grep -cE "[+]$noun\$" short)" -eq 142
grep -vE "[+]$noun\$" short | cmp plain -

# Any of 65,536 roots may lose all its letters, so each is a reading, and the limit hides each pair.
awk 'BEGIN {
  print "letters a i k n t\npairs a:0 i:0 k:0 n:0\nstart Root\nclass Root -> Root End"
  for (i = 0; i < 65536; i++) {
    root = ""
    for (rest = i + 65536; rest > 1; rest = int(rest / 4)) root = root substr("aikn", rest % 4 + 1, 1)
    print "  " root " root" i
  }
  print "class End -> end\n  t END"
}' > silent.grammar
for command in analyze lookup; do
  timeout 60 "$PROGRAM" "$command" silent.grammar --limit 11 t > out
  test "$(grep -c END out)" -eq 65536
  grep -q 'other readings are longer' out
done

# Rules delete letters, so almost any root fits anywhere in an attempt at these unknown words.
with_nouns 19610 Noun > deleting.grammar
awk '$2 ~ /^n[0-9]*00$/ && count++ < 99 { print $1 "kunamantakama" }' deleting.grammar > unknown
cat >> deleting.grammar <<'END'
set Vowel = a i u
rule hiatus
  Vowel:0 <=> _ + Vowel
rule cluster
  Consonant:0 <=> Consonant _ + Consonant
END
code=0
timeout 60 "$PROGRAM" analyze deleting.grammar < unknown > out || code=$?
test "$code" -eq 1

# These are the attempts that a search of every root gives, when nothing is shared.
test "$(grep 'nearest attempt' out | cksum)" = "1192729804 8404"

# However letters come to be deleted, and whichever line explains a word, its cost goes by the
# different endings in the word list. These 65,536 roots have only a few.
awk 'BEGIN { for (i = 0; i < 200; i++) print "aiknaiknttaiknaiknt" }' > blocked
sed 's/$/z/' blocked > stray
sed 's/k/c/g' stray > swapped
for rule in '=> _ + t' '=> t + _' '<=> # t ?* _' '/<= _'; do
  cp silent.grammar ruled.grammar
  printf 'pairs 0:t\ntyped k = c\nrule drop\n  a:0 i:0 k:0 n:0 %s\n' "$rule" >> ruled.grammar
  printf 'rule add\n  0:t /<= _\n' >> ruled.grammar
  timeout 60 "$PROGRAM" analyze ruled.grammar < blocked | grep -c 'nearest attempt' | grep -qx 200
  timeout 60 "$PROGRAM" analyze ruled.grammar < stray | grep -c 'got as far' | grep -qx 200
  timeout 60 "$PROGRAM" lookup ruled.grammar < swapped | grep -c 'with swaps' | grep -qx 200
done
