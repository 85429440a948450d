# For other scripts to include. Writes large.grammar, which has 100,000 roots, and `requests`, which
# asks for one word from each.
cat > large.grammar <<'END'
letters a i u ch chh k l ll m n p q s t
abstract N
pairs N:0
set Consonant = ch chh k l ll m n p q s t
rule a linking vowel
  N:i <=> Consonant + _
typed chh = ch
typed k q = c
start Root
optional class Suffix -> end
  Nn    POSS -> Suffix
  kuna  PL   -> Suffix
class Root -> Suffix
END
awk 'BEGIN {
  split("cha chhi ku la lli ma nu pa qi ta", syllables, " ")
  for (i = 0; i < 100000; i++) {
    root = ""
    for (rest = i + 100000; rest > 1; rest = int(rest / 10)) root = root syllables[rest % 10 + 1]
    print "  " root (i % 2 ? "s" : "") " root" i >> "large.grammar"
    print "root" i "+POSS+PL+POSS" > "requests"
  }
}'
