# simi

`simi` (Quechua for "word") builds words from roots and suffixes, and takes written words apart again. Both directions use one grammar, which has a word list and two-level spelling rules. Build it with `stet build -o tmp/simi`.

    $ tmp/simi analyze examples/quechua.grammar wasin Qollqeyoq rimachikamuchkankichu
    wasin	wasi+NIn	house+3.POSS
    wasin	wasi+MI	house+WITNESS
    Qollqeyoq	qullqi+yuq	money+HAVING
    rimachikamuchkankichu	rima+chi+kU+mu+chka+nki+chu	speak+CAUS+REFL+HITHER+PROG+2SG+QUESTION

    $ tmp/simi generate examples/quechua.grammar yawar+1SG.POSS+LOC 'wasi+PL+GEN+*' | head -n 3
    yawarniypi	yawar+NIy+pi	blood+1SG.POSS+LOC
    wasikunappas	wasi+kuna+pA+pas	house+PL+GEN+ALSO
    wasikunapraq	wasi+kuna+pA+raq	house+PL+GEN+STILL

    $ tmp/simi analyze examples/quechua.grammar purikumun wasikunakama
    purikumun: no reading
      nearest attempt: puri+kU+mu+n (walk+REFL+HITHER+3)
      underlying  # p u r i + k U + m u + n #
      written     # p u r i 0 k u 0 m u 0 n #
                                ^
      blocked by rule "u is lowered before mu, pu and chi" (line 34): U:u has to be U:a here
    wasikunakama: no reading
      got as far as wasi+kuna (house+PL), but nothing that may follow fits "kama"

    $ tmp/simi lookup examples/quechua.grammar tanta Huasicunapi micunquiz
    tanta: 1 swap
    t'anta	t'anta	bread
    Huasicunapi: 2 swaps
    wasikunapi	wasi+kuna+pi	house+PL+LOC
    micunquiz: no reading
      no root fits the start of the word
      with swaps, got as far as mikhu+nki (eat+2SG), but nothing that may follow fits "z"

    $ tmp/simi check examples/quechua.grammar
    36 letters, 69 roots and suffixes, 5 rules

- A reading is one line: the word, its parts and their glosses, with tabs between them. No other line has a tab.
- A word with no reading gets its nearest attempt or, if it has none, how far it could be followed. That's to the end of any part, unless a combining mark comes next, so `wasíkuna` has no root. If following it finds another first part than the attempt's, it gets both, with "got as far as" last. The first part counts as the root, so in a grammar with prefixes, an attempt with the same prefix and another root gets no such line.
- `lookup` takes a word [as a reader types it](#looking-up-a-word), with the swaps that the grammar declares.
- `analyze` and `lookup` ignore [the punctuation around a word](#punctuation).
- With no words after the grammar, `analyze`, `lookup` and `generate` answer each line of standard input.
- `generate` takes each part's form, its gloss or `form=gloss`, with just the grammar's capitals, apostrophes and punctuation. A `*` stands for any one part.
- `--limit N` sets the length limit, which is the same in both directions, and is otherwise 100. A reading's length is its underlying letters, plus its inserted letters, plus one for each part. If the limit hides a reading, a line says so.
- The exit code is 0 if a reading was shown for every word, 1 if not or if `check` has a warning, and 2 for a mistake in the grammar or the command line, or a file that can't be read. If the output can't be written, it's 101, or 141 for a closed pipe.

## Writing a grammar
A declaration begins in the first column, and goes on over the indented lines below it. `//` begins a comment, at the start of a line or after a space. An arrow, `->`, needs a space on each side. Declarations may come in any order, but a set or a pattern can only use the sets or patterns above it. [examples/quechua.grammar](examples/quechua.grammar) is a longer sample.

    letters a c d e f i o s t x y ch sh
    set Hiss = s x ch sh

    rule e after a hiss
      0:e <=> Hiss + _ s #

    start Noun
    class Noun -> Number
      cat   cat
      fox   fox
      dish  dish
      ice   frozen water -> end
    optional class Number -> end
      s     PL

| Declaration | Meaning |
|-|-|
| `letters a ch ch'` | Letters, each of which may be written as itself. A letter may have several characters. |
| `abstract N U` | Letters that are only found in underlying forms. Each needs a pair. |
| `pairs N:0 U:u` | More ways to write letters, as `underlying:written`. `N:0` writes nothing, and `0:e` inserts a letter. A pair is allowed anywhere, unless a rule restricts it. |
| `set Vowel = a i u` | A name for some letters. |
| `pattern Gap = :0*` | A name for part of a context. |
| `rule NAME` | A spelling rule, which is on the lines below. |
| `start Noun Verb` | The classes that can begin a word. |
| `class Noun -> Number end` | A class, and what may follow its entries. `end` is the end of the word. |
| `optional class Number -> end` | The same, but a word may pass over it. |
| `typed k k' = c qu` | For `lookup`, a reader may type any letter on the left in any way on the right. |

Each line of a class has a form, a gloss and, if it differs from the rest of its class, its own `->`. A form is split into the longest letters that fit, and a dot keeps two letters apart, as in `q.hina`. The form `0` has no letters, and the rules don't see it.

A gloss can't contain `//`. No word of it can begin or end with `->`, or end with `->` and then `end` or a class's name. So `house// note` and `frozen ->end` are mistakes, and `1->2` is a gloss.

### Rules
A word is a row of pairs, with `+:0` between its parts and `#` at each end. Every rule looks at that same row, and all of them have to hold. A rule is one or more pairs, an operator, and one or more contexts with `;` between them.

| Rule | Meaning |
|-|-|
| `u:o => LEFT _ RIGHT` | `u` is written `o` only in one of the contexts. |
| `u:o <= LEFT _ RIGHT` | In any of the contexts, `u` is always written `o`. |
| `u:o <=> LEFT _ RIGHT` | Both. |
| `u:o /<= LEFT _ RIGHT` | In any of the contexts, `u` is never written `o`. |

The first three also declare their pairs. A set before the colon, as in `Vowel:0`, gives a pair for each of its letters. For an insertion, `<=` means that nothing else is inserted in a context, and that wherever `LEFT` and `RIGHT` meet, the insertion is on one side of that gap.

| In a context | Matches |
|-|-|
| `u:o` | That pair. Either side may be a set or `0`, but not a group: a colon directly after `]` or `)`, or before `[` or `(`, is a mistake. For `[a \| i]:0`, write `[a:0 \| i:0]`. With a space, `[a \| i] :0` is two pairs in a row. |
| `u:` and `:o` | An underlying `u`, however it's written, and a written `o`, wherever it comes from. `:0` matches `+` too. |
| `u` and `Vowel` | `u:u` and `Vowel:Vowel`. |
| `+` and `#` | The boundary between parts, and an end of the word. A context doesn't skip a boundary unless it says `(+)`. |
| `?` and `\X` | Any one pair, and any one that `X` doesn't match. Neither matches `#`. |
| `X Y`, `X \| Y`, `X*`, `(X)`, `[X]` | One after the other, either, any number, optional, and grouping. |

In rules, patterns and pairs, write `%` before a sign that's part of a letter, as in `a%:` for the letter `a:`. A plain `a:` still means an underlying `a`, so `check` warns of each term in a context or a pattern that has a colon and looks like a declared letter. If you do mean the underlying `a`, write `a:?`.

### What's easy to get wrong
`check` says nothing of these.
- **A capital that's declared for one name is no longer read as a small letter.** With the letter `Q` for `Qusqu`, `Qhari` isn't found as `qhari`. So names are best listed in small letters.
- **`a:\e` is two pairs,** `a:` and then `\e`. It doesn't mean an `a` that's written as anything but `e`.
- **An empty choice, as in `s |`, always matches.** So `a:i <=> t _ s |` changes every `a` after `t`.
- **`Nasal:m` includes `m:m`, if `m` is in the set.** So `Nasal:m <=> _ p` also bans every plain `m` that isn't before `p`.

## Looking up a word
A `typed` declaration has letters from `letters` on its left. A way may have any characters that a letter may have, and needn't be in the alphabet. The way `0` leaves the letter out. `check` warns once of each line that has the way `=`, which is usually a second declaration that lacks its `typed`. Declarations add up, and never change what `analyze` and `generate` find.

Each use of a way is one *swap*, and a word may have any number.
- A swap replaces one whole written letter, even one that a rule changed or inserted. `typed h = j` doesn't touch `qh`, but does touch the `h` of `puriq+hina`. The rules see the right spelling, and all have to hold.
- Swaps go one way, and don't chain: `typed q = k` and `typed k = c` don't let `c` stand for `q`.
- A letter that's typed as itself is free, and is read as `analyze` reads it. A way matches in capitals or small letters, with any apostrophe, and with accents in either form.

`lookup` shows each sequence of parts once, with the spelling that takes the fewest swaps, or of several such, the one that `generate` prints first. The lines are grouped by swaps, fewest first, and then follow the word list. Only spellings within the length limit count, and the length is that of the right spelling. The line about the limit comes last, and only if a sequence of parts has no such spelling.

If nothing fits, whatever the limit, it prints what `analyze` does. If swaps let whole parts get further into the word, a last line says so, for parts that take the fewest swaps to get there.

## Capitals
`analyze` and `lookup` read a capital as its small letter, with no swap. A capital counts together with its accents, in either form, and stays a capital only if a written letter has it with just those accents. So with the letters `N` and `ñ`, `Ñan` is read as `ñan`.

`İ` is read as `i`, unless a written letter has `İ`, or `i` with a combining dot above. A plain `I` is never read as `ı`, so `Işık` isn't found as `ışık`.

## Punctuation
`analyze` and `lookup` ignore any number of these marks, and spaces among them, at the start and at the end of a word:

    . , ; : ! ? ¡ ¿ … — ( ) [ ] « » " “ ” ' ‘ ’

So `¿Wasichu?` is answered as `Wasichu` is. That takes no swap and adds no length. Nothing inside a word is ignored, and nor is any other character, not even a hyphen. An argument or a line with only marks and spaces prints nothing, and doesn't affect the exit code.

A mark can also be a letter or part of one, or for `lookup`, part of a way. A reading that needs such a mark is shown too, with that mark, even if the word has nothing else. If a grammar has the roots `mat` and `mat'`, then `mat'` and `'mat'.` each get both readings. A word with no reading either way is explained without its marks.

## What can be slow
- **The nearest attempt's cost doubles with each long-distance rule that a word breaks,** such as one whose context is `_ ?* z`. A word that breaks 16 of them takes about 0.1 s and 50 MB, and one that breaks 20 about 1 s and 900 MB.
- **If rules delete a root's letters, explaining an unknown word can cost a pass over the word list for each of its letters,** since almost any root then fits an attempt. Roots that end alike share the work. With 19,600 nouns that may follow each other, and rules that delete any vowel or consonant, a word of 20 letters takes about 0.06 s and 75 MB, in `analyze` or `lookup`.
- **Each `*` in a request costs time and memory for every part that can stand there,** even if the limit hides its words. With 47,000 nouns that may follow each other, `generate '*+*' --limit 10` takes about 4 s and 650 MB. That grows in step with the word list.
- **A pattern is copied wherever it's used,** in a rule or in another pattern. A chain of 20 patterns, each of which uses the one before it twice, takes about 370 MB.
- **A lookup's cost grows with the square of the places where a swap makes the spelling shorter** than another spelling of the same parts. That only shows under a raised limit: a word with 1,000 of them takes about 0.6 s and 170 MB.
- **If a word can begin with any number of a mark,** each reading costs a pass over the marks that were typed there. With `'` as a prefix and a suffix that both repeat, a root with 1,000 of them on each side has over 1,000 readings, which take about 40 s.

## What's proved, and what's tested
**Proved,** for every grammar once it has been read. A *reading* is a sequence of parts that the classes allow, with a row of pairs that spells the word and that every rule accepts.
- Analysis finds every reading of a word that's within the length limit, once, and nothing else. If the limit hides one, it reports that.
- Punctuation around a word costs it no reading in analysis, even if the word itself begins or ends with a mark. The search may leave out some or all of that punctuation, and leaves out nothing else.
- Generation finds every sequence of parts that fits a request and makes a word within the limit. For each, it finds every spelling within the limit. It finds each once, finds nothing else, and reports anything that the limit hides.
- A generated word analyzes back to its parts under the same limit, even if it begins or ends with a mark. This supposes that the accents in a printed word come apart into the same letters again, which is only tested.
- The same rules in another order, or with other names, give the same readings and spellings.
- A grammar's swaps change no reading that analysis finds, and no spelling that generation finds.
- For `lookup`, only the number of readings is proved. It counts each sequence of parts once if a spelling of it within the limit could be typed as the word, and reports any that the limit hides. Finding the ways in the word, and choosing the lines to show, are only tested.
- A form is split into the longest letters that fit, from the left, and never between a character and its accent. The letters spell it exactly, and a form that can be split in that way is never refused. So if `ch` is a letter, it doesn't become `c` and `h`. In a form with dots, this is proved of each piece between them.

Before it searches, the program prepares the word: it adapts capitals and apostrophes to the alphabet, and measures the punctuation at each end. The proofs about analysis and `lookup` start from that prepared word. It's proved that a word with only the alphabet's own characters, each with just the accents that it has in some letter, keeps them all. The rest of preparing is only tested, including that it drops nothing from inside any other word, such as the comma in `wasi,pi`.

[src/readings.stet](src/readings.stet) defines a reading. [src/promises.stet](src/promises.stet) has the claims about the round trip, punctuation, the order of the rules and swaps, and src/proofs/ has the lemmas.

The proofs don't say that a run ends, or that it doesn't crash or run out of memory.

**Checked at run time:**
- Before a nearest attempt is shown, the rules are applied to it again in a second way, which has to find as many faulty places as the search did.
- After a lookup's readings are shown, there have to have been as many as the proved search counts.
- The proofs rely on a few checks that only a bug could fail, such as that the class `end` has no entries, and that a class's or a pair's number is in range.

**Only tested,** by examples and against a separate brute-force model on thousands of small made-up grammars. Those have accents, capitals and apostrophes, sets, patterns, bare letters and `?`, forms with and without dots, shared parts, forms and glosses, one or two start classes, and swaps.
- **What one rule means.** The proofs take each rule's own verdict on a row as given. That it follows the tables above, for operators and contexts, is only tested.
- **Reading the grammar's file,** including a form's dots, declarations over several lines, accents in either form and the slips that are refused, and that moving rules around in it leaves the same letters, word list and rules. So is reading `typed` declarations, and that they change nothing that `analyze` and `generate` print.
- **What's typed and printed:** passing `--limit` to both directions, splitting a request into names, understanding a reader's capitals (each of Unicode's is tried) and apostrophes, joining generation's two searches (for parts, and then for their spellings) and their reports about the limit, and printing what's found, in order. The whole round trip is also tried on 100,000 roots.
- **What `lookup` shows:** matching ways to pieces of a word, each reading's fewest swaps and its spelling, and their order. So is that `generate` builds each word that's shown, and that the readings with 0 swaps are those of `analyze`. It's also tried on 100,000 roots, and on a word with 50,000 swaps.
- **Which characters are punctuation,** which is tried on every character, which marks each line shows, and that marks alone print nothing. So is that punctuation costs `lookup` no reading and no swap. A word with 100,000 marks at each end is tried too.
- **That composed accents come apart again.** That's tried with every assigned character that can begin a letter.
- **That a notice about the limit is true,** so that a higher limit really shows more.
- **The nearest attempt** is the nearest, and the rules that are named are broken at the places shown. So is that sharing work among roots changes no attempt, even in a tie.
- **How far a word with no reading is followed,** whether the rules or the word list stopped it, and that an attempt with another first part doesn't hide that. The same goes for how far swaps get, and with how few.
- **The sample grammar's old spellings and swaps.**
- **The warnings of `check`.**
- **Speed:** that a request with many stars and no word to show is answered quickly, and so are unknown words and low limits with tens of thousands of roots that form compounds.
