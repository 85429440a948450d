// The word list, arranged so that forms which begin alike are searched together.
part search, proofs/search, proofs/trees

import ./alphabet { LetterId }
import ./grammar { Grammar }
import ./lattice { Lattice, Move, Step }
import ./lexicon { ClassId, Entry, Lexicon, end_class, start_class }
import ./monitors { Monitors }
import ./network
import ./outline { Outline }
import ./pairs { PairId, Under }
import ./preparation { Word }
import ./readings

// Each class is a tree of its forms, whose root has the class's own number.
data Branch { children: List<(LetterId, Size)> = [], entries: List<Entry> = [] }

pub type WordList {
  pub readonly grammar: read Grammar,
  branches: List<Branch>,
  origins: ProofOnly<List<Origin>> = proof_only([]),
}
  claim are_trees(@grammar.lexicon, @branches, @origins)

pub fn WordList.new(loaded: Grammar) -> WordList {
  claim identical(result.grammar, loaded) and result.is_complete()

  classes = loaded.lexicon.classes
  var words = WordList { grammar: loaded, branches: List.filled(classes.size, Branch {}) }
  for root, class in classes {
    spec before = words.branches
    for done, entry in class.entries {
      invariant identical(words.grammar, loaded) and has_grown(words.branches, before)
      invariant has_entries(loaded.lexicon, words.branches, root, class.entries[..done])

      words.add(root, entry)
    }
  }

  words
}

fn WordList.add(edit self, root: ClassId, entry: Entry) {
  proved require @grammar.lexicon.classes.get(root) is some(class) and class.entries.has(entry)
  claim identical(@grammar, old @grammar) and has_grown(@branches, old @branches)
  claim has_entries(@grammar.lexicon, @branches, root, [entry])

  loaded = @grammar
  letters = loaded.lexicon.parts[entry.part].letters
  var at = root
  for done, letter in letters {
    invariant @origin(at) == Origin { class: root, letters: letters[..done] }

    spec (parent, before) = (at, @branches)
    at = @child_of(at, letter)
    proof descent_stays(@branches, before, root, letters[..done], parent)
    proof descent_goes_on(@branches, root, letters[..done], parent, (letter, at))
  }

  @branches[at].entries.push(entry)
}

fn WordList.child_of(edit self, parent: Size, letter: LetterId) -> Size {
  claim identical(@grammar, old @grammar) and has_grown(@branches, old @branches)
  claim parent < @branches.size and @branches[parent].children.has((letter, result))
  claim @origin(parent) == (old self).origin(parent)

  if @branches[parent].children.first_where(child => child.0 == letter) is some(known) {
    return known.1
  }

  spec origin = @origin(parent)
  child = @branches.size
  @branches.push(Branch {})
  @branches[parent].children.push((letter, child))
  @origins = proof_only(@origins + [Origin { ..origin, letters: origin.letters + [letter] }])
  child
}

// Branches have the same shape if the same letters lead from them to the same classes, in the same
// order. Each shape is named by one of its branches. A class's root has a shape of its own.
pub fn WordList.shapes(self) -> List<Size> {
  var shapes: List<Size> = List.filled_by(@branches.size, id => id)
  var named = Map<(List<(LetterId, Size)>, List<ClassId>), Size>()

  // A branch comes before its children.
  for id in reverse @grammar.lexicon.classes.size..@branches.size {
    children = @branches[id].children.map(((letter, child)) => (letter, shapes[child]))
    followers = @branches[id].entries.flat_map(entry => entry.next)
    shapes[id] = named.get_or_insert((children, followers), id)
  }

  shapes
}
