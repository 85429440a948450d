# simi

`simi` (Quechua for "word") helps a dictionary's readers find a root that's buried under many suffixes. Linguists write a *grammar*, which is a text file that lists a language's roots and suffixes, says which may follow which, and gives the spelling rules. Readers then type a word as they met it, and `simi` takes it apart. The same grammar also builds words from their parts, so that linguists can check their work.

This page uses a few of the linguists' terms:
- A *part* is a root or a suffix.
- A part's *underlying* form is how the grammar lists it, before the spelling rules decide how it's written. The suffix `kU` is written `ku` in `purikun`, but `ka` in `purikamun`.
- A *gloss* is a short label for what a part means, such as `house`, or `PL` for a plural.
- A *reading* is one way to take a word apart: a sequence of parts that may follow each other, and that the rules allow to be written as that word. A word may have several.

## Getting started
With the Stet toolchain installed, build the program in this folder:

    $ stet build -o tmp/simi

Then take two words apart with the sample Quechua grammar:

    $ tmp/simi analyze examples/quechua.grammar wasikunapi wasin
    wasikunapi	wasi+kuna+pi	house+PL+LOC
    wasin	wasi+NIn	house+3.POSS
    wasin	wasi+MI	house+WITNESS

Each line is a reading, with the word, its underlying parts and their glosses. So `wasikunapi` is "in the houses", and belongs under `wasi` in a dictionary. `wasin` has two readings.

If a word has no reading, `simi` shows its *nearest attempt*, which is the one that breaks the rules in the fewest places. If no parts could spell the word at all, it says how far it got.

    $ tmp/simi analyze examples/quechua.grammar purikumun wasikunakama
    purikumun: no reading
      nearest attempt: puri+kU+mu+n (walk+REFL+HITHER+3)
      underlying  # p u r i + k U + m u + n #
      written     # p u r i 0 k u 0 m u 0 n #
                                ^
      blocked by rule "u is lowered before mu, pu and chi" (line 34): U:u has to be U:a here
    wasikunakama: no reading
      got as far as wasi+kuna (house+PL), but nothing that may follow fits "kama"

Readers don't always spell as the dictionary does. `lookup` also tries the *swaps* that the grammar declares, such as `hu` for `w`.

    $ tmp/simi lookup examples/quechua.grammar Huasicunapi
    Huasicunapi: 2 swaps
    wasikunapi	wasi+kuna+pi	house+PL+LOC

`generate` builds words from parts, and `check` looks for mistakes in a grammar.

    $ tmp/simi generate examples/quechua.grammar yawar+1SG.POSS+LOC
    yawarniypi	yawar+NIy+pi	blood+1SG.POSS+LOC

    $ tmp/simi check examples/quechua.grammar
    36 letters, 69 roots and suffixes, 5 rules

## What's proved, and what's only tested
Stet checks a proof for every possible grammar and word, while a test only tries some. Here is the short answer for each of the promises in [SPEC.md](SPEC.md).

- **Every generated word analyzes back to the parts that made it.** This is proved, except that printing a word's accents and reading them back is only tested.
- **All readings within the length limit are shown.** It's proved that `analyze` finds each one once, finds nothing else, and notices if the limit hides any. Printing them is only tested.
- **The order of the rules never changes the readings.** This is proved of the rules once they have been read. That moving them in the file gives the same rules is only tested.
- **A rule never splits a letter that's written with several characters.** It's proved that a form is split into its longest letters. That rules then match only whole letters is only tested.
- **A word with no reading is shown the rule that blocked its nearest attempt.** This is only tested, though each attempt's faults are counted again before it's shown.

Reading the grammar's file, and what each kind of rule means, are only tested. [The last section](#the-proofs-and-tests-in-detail) has the finer conditions.

## Writing a grammar
A declaration begins in the first column, and goes on over the indented lines below it. `//` begins a comment, at the start of a line or after a space. An arrow, `->`, needs a space on each side. Declarations may come in any order, but a set or a pattern can only use the sets or patterns above it. [examples/quechua.grammar](examples/quechua.grammar) is a longer sample.

    letters a c d e f i o s t x y ch sh
    set Hiss = s x ch sh

    rule e after a hiss
      0:e <=> Hiss + _ s #

    start Noun
    class Noun -> Number
      cat   cat
      fox   fox
      dish  dish
      ice   frozen water -> end
    optional class Number -> end
      s     PL

| Declaration | Meaning |
|-|-|
| `letters a ch ch'` | Letters, each of which may be written as itself. A letter may have several characters. |
| `abstract N U` | Letters that are only found in underlying forms. Each needs a pair. |
| `pairs N:0 U:u` | More ways to write letters, as `underlying:written`. `N:0` writes nothing, and `0:e` inserts a letter. A pair is allowed anywhere, unless a rule restricts it. |
| `set Vowel = a i u` | A name for some letters. |
| `pattern Gap = :0*` | A name for part of a context. |
| `rule NAME` | A spelling rule, which is on the lines below. |
| `start Noun Verb` | The classes that can begin a word. |
| `class Noun -> Number end` | A class, and what may follow its entries. `end` is the end of the word. |
| `optional class Number -> end` | The same, but a word may pass over it. |
| `typed k k' = c qu` | For `lookup`, a reader may type any letter on the left in any way on the right. |

Each line of a class has a form, a gloss and, if it differs from the rest of its class, its own `->`. A form is split into the longest letters that fit, and a dot keeps two letters apart, as in `q.hina`. The form `0` has no letters, and the rules don't see it.

A gloss can't contain `//`. No word of it can begin or end with `->`, or end with `->` and then `end` or a class's name. So `house// note` and `frozen ->end` are mistakes, and `1->2` is a gloss.

### Rules
A *pair* such as `u:o` is an underlying letter and the way that it's written. A word is a row of pairs, with `+:0` between its parts and `#` at each end. Every rule looks at that same row, and all of them have to hold. A rule is one or more pairs, an operator, and one or more contexts with `;` between them.

| Rule | Meaning |
|-|-|
| `u:o => LEFT _ RIGHT` | `u` is written `o` only in one of the contexts. |
| `u:o <= LEFT _ RIGHT` | In any of the contexts, `u` is always written `o`. |
| `u:o <=> LEFT _ RIGHT` | Both. |
| `u:o /<= LEFT _ RIGHT` | In any of the contexts, `u` is never written `o`. |

The first three also declare their pairs. A set before the colon, as in `Vowel:0`, gives a pair for each of its letters. For an insertion, `<=` means that nothing else is inserted in a context, and that wherever `LEFT` and `RIGHT` meet, the insertion is on one side of that gap.

| In a context | Matches |
|-|-|
| `u:o` | That pair. Either side may be a set or `0`, but not a group: a colon directly after `]` or `)`, or before `[` or `(`, is a mistake. For `[a \| i]:0`, write `[a:0 \| i:0]`. With a space, `[a \| i] :0` is two pairs in a row. |
| `u:` and `:o` | An underlying `u`, however it's written, and a written `o`, wherever it comes from. `:0` matches `+` too. |
| `u` and `Vowel` | `u:u` and `Vowel:Vowel`. |
| `+` and `#` | The boundary between parts, and an end of the word. A context doesn't skip a boundary unless it says `(+)`. |
| `?` and `\X` | Any one pair, and any one that `X` doesn't match. Neither matches `#`. |
| `X Y`, `X \| Y`, `X*`, `(X)`, `[X]` | One after the other, either, any number, optional, and grouping. |

In rules, patterns and pairs, write `%` before a sign that's part of a letter, as in `a%:` for the letter `a:`. A plain `a:` still means an underlying `a`, so `check` warns of each term in a context or a pattern that has a colon and looks like a declared letter. If you do mean the underlying `a`, write `a:?`.

### What's easy to get wrong
`check` says nothing of these.
- **A capital that's declared for one name is no longer read as a small letter.** With the letter `Q` for `Qusqu`, `Qhari` isn't found as `qhari`. So names are best listed in small letters.
- **`a:\e` is two pairs,** `a:` and then `\e`. It doesn't mean an `a` that's written as anything but `e`.
- **An empty choice, as in `s |`, always matches.** So `a:i <=> t _ s |` changes every `a` after `t`.
- **`Nasal:m` includes `m:m`, if `m` is in the set.** So `Nasal:m <=> _ p` also bans every plain `m` that isn't before `p`.

## Using the commands
- `analyze`, `lookup` and `generate` answer each argument after the grammar. If there are none, they answer each line of standard input.
- A reading's line has tabs between its three columns, and no other line has a tab.
- `generate` takes each part's form, its gloss or `form=gloss`, with just the grammar's capitals, apostrophes and punctuation. A `*` stands for any one part, as in `'wasi+PL+*'`.
- `--limit N` sets the length limit, which is the same in both directions, and is otherwise 100. A reading's length is its underlying letters, plus its inserted letters, plus one for each part. If the limit hides a reading, a line says so.
- The exit code is 0 if a reading was shown for every word, and 1 if not or if `check` has a warning. It's 2 for a mistake in the grammar or the command line, or a file that can't be read.

### Looking up a word
A `typed` declaration has letters from `letters` on its left, and the *ways* to type them on its right. A way may have any characters that a letter may have, and needn't be in the alphabet. The way `0` leaves the letter out. `check` warns once of each line that has the way `=`, which is usually a second declaration that lacks its `typed`. Declarations add up.

Each use of a way is one *swap*, and a word may have any number.
- A swap replaces one whole written letter, even one that a rule changed or inserted. `typed h = j` doesn't touch `qh`, but does touch the `h` of `puriq+hina`. The rules see the right spelling, and all have to hold.
- Swaps go one way, and don't chain: `typed q = k` and `typed k = c` don't let `c` stand for `q`.

`lookup` shows each reading once, with the spelling that takes the fewest swaps, and groups the readings by their swaps, fewest first. If nothing fits, it prints what `analyze` does, and adds a line if swaps get further into the word.

### Capitals
`analyze` and `lookup` read a capital as its small letter, with no swap. A capital counts together with its accents, in either form, and stays a capital only if a written letter has it with just those accents. So with the letters `N` and `ñ`, `Ñan` is read as `ñan`.

`İ` is usually read as `i`, but a plain `I` is never read as `ı`, so `Işık` isn't found as `ışık`.

### Punctuation
`analyze` and `lookup` ignore any number of these marks, and spaces among them, at the start and at the end of a word:

    . , ; : ! ? ¡ ¿ … — ( ) [ ] « » " “ ” ' ‘ ’

So `¿Wasichu?` is answered as `Wasichu` is. That takes no swap and adds no length. Nothing inside a word is ignored, and nor is any other character, not even a hyphen.

A mark can also be a letter or part of one, or for `lookup`, part of a way. A reading that needs such a mark is shown too, with that mark, even if the word has nothing else. If a grammar has the roots `mat` and `mat'`, then `mat'` and `'mat'.` each get both readings.

## What can be slow
- **The nearest attempt's cost doubles with each long-distance rule that a word breaks,** such as one whose context is `_ ?* z`. A word that breaks 16 of them takes about 0.1 s and 50 MB, and one that breaks 20 about 1 s and 900 MB.
- **If rules delete a root's letters, explaining an unknown word can cost a pass over the word list for each of its letters,** since almost any root then fits an attempt. Roots that end alike share the work. With 19,600 nouns that may follow each other, and rules that delete any vowel or consonant, a word of 20 letters takes about 0.06 s and 75 MB, in `analyze` or `lookup`.
- **Each `*` in a request costs time and memory for every part that can stand there,** even if the limit hides its words. With 47,000 nouns that may follow each other, `generate '*+*' --limit 10` takes about 4 s and 650 MB. That grows in step with the word list.
- **A pattern is copied wherever it's used,** in a rule or in another pattern. A chain of 20 patterns, each of which uses the one before it twice, takes about 370 MB.
- **A lookup's cost grows with the square of the places where a swap makes the spelling shorter** than another spelling of the same parts. That only shows under a raised limit: a word with 1,000 of them takes about 0.6 s and 170 MB.
- **If a word can begin with any number of a mark,** each reading costs a pass over the marks that were typed there. With `'` as a prefix and a suffix that both repeat, a root with 1,000 of them on each side has over 1,000 readings, which take about 40 s.

## The proofs and tests in detail
The proofs hold for every grammar, once it has been read. They don't say that a run ends, or that it doesn't crash or run out of memory. [src/readings.stet](src/readings.stet) defines a reading, [src/promises.stet](src/promises.stet) has the claims that compare two runs, and src/proofs/ has the lemmas. `stet prove` checks them.

**Some of the short answers have finer conditions.**
- The round trip holds under the same limit in both directions, even if the word begins or ends with a mark.
- The proofs start from the prepared word, whose capitals and apostrophes have been adapted to the alphabet and whose punctuation has been measured. It's proved that a word with only the alphabet's own characters, accents and all, keeps them. The rest of preparing is only tested, including that the comma in `wasi,pi` is kept.
- The proofs take each rule's own verdict on a row of pairs as given.
- A form is split from the left, and never between a character and its accent. Its letters spell it exactly, and a form that can be split in that way is never refused. In a form with dots, this is proved of each piece between them.

**These are proved too.**
- Generation finds every sequence of parts that fits a request, and every spelling of each, within the limit. It finds each once, finds nothing else, and notices if the limit hides any. Joining those two searches is only tested.
- Punctuation around a word costs it no reading in analysis, and the search leaves out nothing else.
- Renaming rules or adding swaps changes nothing that analysis or generation finds.
- `lookup` counts each reading within the limit once, and notices if the limit hides any. Finding the ways in a word, and choosing the spellings, swaps and order to show, are only tested.

**These are checked as the program runs.**
- The rules are applied to a nearest attempt in a second way, which has to find as many faulty places as the search did.
- `lookup` has to have shown as many readings as it counts.
- The proofs rely on a few checks that only a bug could fail, such as that a class's number is in range.

**Everything else is only tested.** That includes the command line, the explanations, the warnings of `check`, which marks each line shows, and speed. So is that a notice about the limit is true, that `lookup` loses nothing to punctuation, and that it agrees with the other commands. Besides examples, the tests in src/agreement/ compare the program with a separate brute-force model on thousands of made-up grammars. The scripts in test/ try 100,000 roots, and words with 50,000 suffixes. `stet test --thorough --scripts` runs them all.
