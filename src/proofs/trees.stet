// Why each class's tree has just that class's entries, each at the end of its own letters.
part of word_list

// The class whose tree has a branch, and the letters that lead there from its root.
spec data Origin { class: ClassId, letters: List<LetterId> }

spec fn origin_of(words: Lexicon, origins: [Origin], branch: Size) -> Origin {
  origins.get(branch - words.classes.size) else Origin { class: branch, letters: [] }
}

spec fn WordList.origin(self, branch: Size) -> Origin {
  origin_of(@grammar.lexicon, @origins, branch)
}

spec fn Origin.is_of(self, words: Lexicon, entry: Entry) -> Bool {
  @class < words.classes.size
    and words.classes[@class].entries.has(entry)
    and entry.part < words.parts.size
    and words.parts[entry.part].letters == @letters
}

spec fn are_trees(words: Lexicon, branches: [Branch], origins: [Origin]) -> Bool {
  branches.size == words.classes.size + origins.size
    and (every origin in origins { not origin.letters.is_empty() })
    and every number, branch in branches {
      origin = origin_of(words, origins, number)
      (every entry in branch.entries { origin.is_of(words, entry) })
        and every child in branch.children {
          words.classes.size <= child.1 < branches.size
            and origin_of(words, origins, child.1)
              == Origin { ..origin, letters: origin.letters + [child.0] }
        }
    }
}

spec fn descends(branches: [Branch], from: Size, letters: [LetterId], to: Int) -> Bool {
  first = letters.first() else return from == to
  from < branches.size and any child in branches[from].children {
    child.0 == first and descends(branches, child.1, letters[1..], to)
  }
}

spec fn is_listed(branches: [Branch], root: Size, letters: [LetterId], entry: Entry) -> Bool {
  opaque
  any number, branch in branches {
    descends(branches, root, letters, number) and branch.entries.has(entry)
  }
}

spec fn has_entries(words: Lexicon, branches: [Branch], root: Size, entries: [Entry]) -> Bool {
  every entry in entries {
    entry.part < words.parts.size
      and is_listed(branches, root, words.parts[entry.part].letters, entry)
  }
}

pub spec fn WordList.is_complete(self) -> Bool {
  every root, class in @grammar.lexicon.classes {
    has_entries(@grammar.lexicon, @branches, root, class.entries)
  }
}

spec fn has_grown(branches: [Branch], earlier: [Branch]) -> Bool {
  earlier.size <= branches.size and every number, branch in earlier {
    (every child in branch.children { branches[number].children.has(child) })
      and every entry in branch.entries { branches[number].entries.has(entry) }
  }
}

proof fn descent_stays(
  branches: [Branch],
  earlier: [Branch],
  from: Size,
  letters: [LetterId],
  to: Int,
) {
  require has_grown(branches, earlier), descends(earlier, from, letters, to)
  decreases letters.size
  claim descends(branches, from, letters, to)

  if not letters.is_empty() {
    prove every child in earlier[from].children {
      if descends(earlier, child.1, letters[1..], to) {
        descends(branches, child.1, letters[1..], to)
      }
    } by {
      descent_stays(branches, earlier, child.1, letters[1..], to)
    }
  }
}

proof fn descent_goes_on(
  branches: [Branch],
  from: Size,
  letters: [LetterId],
  to: Size,
  last: (LetterId, Size),
) {
  require descends(branches, from, letters, to), to < branches.size, branches[to].children.has(last)
  decreases letters.size
  claim descends(branches, from, letters + [last.0], last.1)

  if not letters.is_empty() {
    prove every child in branches[from].children {
      if descends(branches, child.1, letters[1..], to) {
        descends(branches, child.1, letters[1..] + [last.0], last.1)
      }
    } by {
      descent_goes_on(branches, child.1, letters[1..], to, last)
    }
  }
}

proof fn entry_stays(
  branches: [Branch],
  earlier: [Branch],
  root: Size,
  letters: [LetterId],
  entry: Entry,
) {
  about has_grown(branches, earlier), is_listed(earlier, root, letters, entry)
  claim if has_grown(branches, earlier) and is_listed(earlier, root, letters, entry) {
    is_listed(branches, root, letters, entry)
  }

  prove every to in 0..earlier.size {
    if has_grown(branches, earlier) and descends(earlier, root, letters, to) {
      descends(branches, root, letters, to)
    }
  } by {
    descent_stays(branches, earlier, root, letters, to)
  }
}
