# Reviews

## 2027-01-08, at 6ded7a1
I found two bugs, one of speed and one small one about capitals. I saw no wrong reading and no panic.

### What I tried
- A brute-force model of my own, written for README.md's and NOTES.md's rules, on about 8,000 made-up grammars and 64,000 words. They had all four operators, insertions, empty forms, loops, swaps, and marks as letters and as ways. `generate`, `analyze` and `lookup` agreed with it on readings, order, swaps and marks. It didn't judge nearest attempts, which I tried by hand.
- All 65,785 lines that the sample generates from up to four parts. Each analyzes back, and punctuation changes no answer of `analyze` or `lookup`.
- Other spaces and quotes, accents on marks, a byte order mark, CRLF, bad UTF-8, 3 million marks, limits of 0 and 2^63 - 1, a full output device, and the program's own output as input.
- A grammar cut short at every third byte, doubled, linked, in UTF-16 and in Latin-1, and about 30 slips and oddities in one.
- Up to 96,000 roots, with compounds, deletions, long-distance rules, and vowels that a reader leaves out.

### Bugs
**1. With compounds and rules that delete letters, each word with no reading takes 2 s.** This adds about 20,000 nouns to the sample, lets a noun follow a noun, and adds two rules:

    import random
    random.seed(1)
    C = "ch chh ch' k kh k' p ph p' q qh q' t th t' h l ll m n ñ r s sh w y".split()
    roots = sorted({"".join(random.choice(C) + random.choice("aiu") for _ in range(3)) for _ in range(20000)})
    head = "class Noun -> Diminutive"
    g = open("examples/quechua.grammar").read().replace(head, head + " Noun" + "".join(f"\n  {r} n{i}" for i, r in enumerate(roots)))
    open("big.grammar", "w").write(g + "set Vowel = a i u\nrule hiatus\n  Vowel:0 <=> _ + Vowel\nrule cluster\n  Consonant:0 <=> Consonant _ + Consonant\n")
    open("words", "w").write("".join(r + "kunamantakama\n" for r in roots[::200]))

- Input: `simi analyze big.grammar < words`. Those are 99 words, each a root, two suffixes and the unlisted `kama`.
- Right: answers in seconds. A pasted text has that many unknown words, and README.md's "What can be slow" has no such case. Neither rule is long-distance.
- Seen: 216 s and 500 MB. The same words without `kama` take 0.6 s in all. With `kama`, they take 11 s without compounds, and 0.4 s without the rule `cluster`. `lookup` is about as slow on such a word.

**2. Some capitals aren't read as their small letters, where an accent is involved.** NOTES.md says that "a capital that no written letter has is read as its small letter". Each grammar has `start R` and `class R -> end`, with these roots:

| `letters` | Roots | Word | Right |
|-|-|-|-|
| `a i q w s n N ñ` | `ñan`, `Nasqa`, `wasi` | `Ñan` | `ñan`, since no letter has `Ñ` |
| `a Á i u ll q w s n k sh ñ` | `allqu`, `Ánkash`, `wasi` | `Allqu` | `allqu`, since no letter has a plain `A` |
| `i ş` | `iş`, `şiş` | `İş` | `iş`, since the small letter of `İ` is `i` |

Seen: `analyze` prints "no reading" and "no root fits the start of the word" for each, though it reads `Wasi` and `Şiş`.

### For the owner to decide
All but the last follow README.md or NOTES.md.
- **One name in the word list stops a capital from being understood in any other word.** With `Q` declared for `Qusqu`, a sentence's first word `Qhari` has no reading, in `analyze` or `lookup`. Should both be tried?
- **A quotation mark can give a word a reading that it doesn't have,** where the ticket says to answer as if it weren't there. If `pat'` is a root and `pat` isn't, `'pat'` is answered as `pat'`, and counts as read. With `typed h = '`, `lookup` offers `hallpa` for `‘allpa’`. This is NOTES.md's open question.
- **A root that begins with a mark is lost from the explanation.** With the root `'ama`, the word `'amaz` gets "amaz: no reading" and "no root fits the start of the word". So the reader doesn't find the root, as they would with any other. It's the same question.
- **`a:\e` in a context is silently two pairs,** `a:` and then `\e`, though it looks like "`a`, written as anything but `e`". With `o:e <=> _ a:\e`, the root `oa` is written `oa` and not `ea`, and `check` says nothing. The like slip `a:[e | o]` is refused. Should this one be?
