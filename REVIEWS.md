# Reviews

## 2027-01-08, at 6ded7a1
I found two bugs, one of speed and one small one about capitals. I saw no wrong reading and no panic.

### What I tried
- A brute-force model of my own, written for README.md's and NOTES.md's rules, on about 8,000 made-up grammars and 64,000 words. They had all four operators, insertions, empty forms, loops, swaps, and marks as letters and as ways. `generate`, `analyze` and `lookup` agreed with it on readings, order, swaps and marks. It didn't judge nearest attempts, which I tried by hand.
- All 65,785 lines that the sample generates from up to four parts. Each analyzes back, and punctuation changes no answer of `analyze` or `lookup`.
- Other spaces and quotes, accents on marks, a byte order mark, CRLF, bad UTF-8, 3 million marks, limits of 0 and 2^63 - 1, a full output device, and the program's own output as input.
- A grammar cut short at every third byte, doubled, linked, in UTF-16 and in Latin-1, and about 30 slips and oddities in one.
- Up to 96,000 roots, with compounds, deletions, long-distance rules, and vowels that a reader leaves out.

### Bugs
**1. With compounds and rules that delete letters, each word with no reading takes 2 s.** This adds about 20,000 nouns to the sample, lets a noun follow a noun, and adds two rules:

    import random
    random.seed(1)
    C = "ch chh ch' k kh k' p ph p' q qh q' t th t' h l ll m n ñ r s sh w y".split()
    roots = sorted({"".join(random.choice(C) + random.choice("aiu") for _ in range(3)) for _ in range(20000)})
    head = "class Noun -> Diminutive"
    g = open("examples/quechua.grammar").read().replace(head, head + " Noun" + "".join(f"\n  {r} n{i}" for i, r in enumerate(roots)))
    open("big.grammar", "w").write(g + "set Vowel = a i u\nrule hiatus\n  Vowel:0 <=> _ + Vowel\nrule cluster\n  Consonant:0 <=> Consonant _ + Consonant\n")
    open("words", "w").write("".join(r + "kunamantakama\n" for r in roots[::200]))

- Input: `simi analyze big.grammar < words`. Those are 99 words, each a root, two suffixes and the unlisted `kama`.
- Right: answers in seconds. A pasted text has that many unknown words, and README.md's "What can be slow" has no such case. Neither rule is long-distance.
- Seen: 216 s and 500 MB. The same words without `kama` take 0.6 s in all. With `kama`, they take 11 s without compounds, and 0.4 s without the rule `cluster`. `lookup` is about as slow on such a word.

**2. Some capitals aren't read as their small letters, where an accent is involved.** NOTES.md says that "a capital that no written letter has is read as its small letter". Each grammar has `start R` and `class R -> end`, with these roots:

| `letters` | Roots | Word | Right |
|-|-|-|-|
| `a i q w s n N ñ` | `ñan`, `Nasqa`, `wasi` | `Ñan` | `ñan`, since no letter has `Ñ` |
| `a Á i u ll q w s n k sh ñ` | `allqu`, `Ánkash`, `wasi` | `Allqu` | `allqu`, since no letter has a plain `A` |
| `i ş` | `iş`, `şiş` | `İş` | `iş`, since the small letter of `İ` is `i` |

Seen: `analyze` prints "no reading" and "no root fits the start of the word" for each, though it reads `Wasi` and `Şiş`.

### For the owner to decide
All but the last follow README.md or NOTES.md.
- **One name in the word list stops a capital from being understood in any other word.** With `Q` declared for `Qusqu`, a sentence's first word `Qhari` has no reading, in `analyze` or `lookup`. Should both be tried?
- **A quotation mark can give a word a reading that it doesn't have,** where the ticket says to answer as if it weren't there. If `pat'` is a root and `pat` isn't, `'pat'` is answered as `pat'`, and counts as read. With `typed h = '`, `lookup` offers `hallpa` for `‘allpa’`. This is NOTES.md's open question.
- **A root that begins with a mark is lost from the explanation.** With the root `'ama`, the word `'amaz` gets "amaz: no reading" and "no root fits the start of the word". So the reader doesn't find the root, as they would with any other. It's the same question.
- **`a:\e` in a context is silently two pairs,** `a:` and then `\e`, though it looks like "`a`, written as anything but `e`". With `o:e <=> _ a:\e`, the root `oa` is written `oa` and not `ea`, and `check` says nothing. The like slip `a:[e | o]` is refused. Should this one be?

## 2027-01-08, at 1f20f0e
A second review, of what the first left out. I found two more bugs, one of speed and one small one in an explanation. I saw no wrong reading, no wrong nearest attempt and no panic.

### What I tried
- A brute-force model of the explanations, on about 25,000 made-up grammars with all four operators, insertions, deletions, empty forms, loops and swaps. In 67,000 nearest attempts of `analyze` and `generate`, the rules and the places were right, and a bounded search found none nearer or shorter. In 99,000 lines on how far a word got, with swaps or without, the parts fit, and it found none that got further. It didn't judge whether those took the fewest swaps. Moving and renaming the rules changed no attempt.
- `generate` with stars on up to 47,000 roots, with compounds, low limits and blocked requests.
- 150 rules at once, a rule with 2,000 contexts, and a line of 50 MB.
- Persian, Devanagari, Korean, Greek and Turkish letters, invisible characters in words and glosses, and about 30 more slips and oddities in a grammar.
- Mistakes on the command line, standard input closed or a folder, a grammar from a pipe or replaced during a run, and a caller that waits for each answer.

### Bugs
**1. With compounds, `generate` takes minutes when the limit hides most of them.** This adds about 47,000 nouns to the sample, and lets a noun follow a noun. It adds no rule.

    import random
    random.seed(1)
    C = "ch chh ch' k kh k' p ph p' q qh q' t th t' h l ll m n ñ r s sh w y".split()
    roots = sorted({"".join(random.choice(C) + random.choice("aiu") for _ in range(3)) for _ in range(50000)})
    head = "class Noun -> Diminutive"
    g = open("examples/quechua.grammar").read().replace(head, head + " Noun" + "".join(f"\n  {r} n{i}" for i, r in enumerate(roots)))
    open("big.grammar", "w").write(g)

- Input: `simi generate big.grammar '*+*' --limit 10`, which lists the short words of two parts.
- Right: an answer in seconds. Without compounds, the same request prints 672,449 lines in 4 s, and compounds add only 142 lines. README.md's "What can be slow" has no such case.
- Seen: 246 s and 640 MB. With 20,000 nouns it takes 48 s, so the time grows about as the square of the word list.

**2. "No root fits the start of the word" is said of a word that begins with a root,** if the next character is displayed as one with the root's last. README.md says that a word with no reading gets "how far it could be followed", and finding the root is the program's purpose. Each grammar has `start R` and `class R -> end`, with one root:

| `letters` | Root | Word | What follows the root |
|-|-|-|-|
| `ک ت ا ب ه` and U+200C | `کتاب` | `کتاب`, U+200C, `ها` | The zero-width non-joiner that Persian writes before a plural. |
| `स त् व` | `सत्` | `सत्व` | The letter `व`. |
| U+1100, U+1161 and U+11AF | `가` | `갈` | The letter U+11AF, which is a Korean suffix. |

- Right: "got as far as" the root, "but nothing that may follow fits" the rest. In each, the rest begins with a declared letter, and not with an accent. `کتابها` and `सत्x` do get that line.
- Seen: `analyze` and `lookup` print "no reading" and "no root fits the start of the word". The sample does the same for `wasi`, U+200C, `kuna`.

### For the owner to decide
All of these follow README.md, and `check` says nothing of them.
- **A long vowel `a:` in a context silently means something else.** With the letters `a` and `a:`, the rule `t:0 <=> a: _` deletes the `t` of `at` and keeps that of `a:t`, which is the reverse of what it looks like. README.md says to write `a%:`. Central Quechua has such letters, so should `check` warn where a term is also a letter's spelling?
- **A set's rule also restricts the letter that it writes.** With `set Nasal = m n`, the rule `Nasal:m <=> _ p` includes `m:m`, so `mana` has no reading, and nor has any word with an `m` that isn't before `p`. The explanation does name the rule. Should `check` warn?
- **A stray `|` makes one side of a context always hold.** With `a:i <=> t _ s |`, the right side may be empty, so every `ta` becomes `ti`. Should an empty choice be refused?
- **The sample's old spellings depend on letters that aren't written.** `analyze` reads `purenqa` as `puri+n+qa`, but refuses `wasenqa` for `wasi+NIn+qa`, where the same `nq` follows the root's `i`. `lookup` finds it with one swap. NOTES.md only names `yawarnenqa`.
