// Small grammars that the tests of several modules share.

pub const quechua: Str = embed "../examples/quechua.grammar"

pub const english = """
  letters a b c d e f h i l m o p s t x y ch sh ' é
  set Hiss = s x ch sh
  rule e after a hiss
    0:e <=> [Hiss | y:i] + _ s #
  rule y to i
    y:i <=> [l | p] _ + (0:e) s #
  rule no double s
    s:s /<= s _
  start Noun Verb
  class Noun -> Number
    cat    cat
    fox    fox
    dish   dish
    fly    insect
    café   cafe
    cat's  of the cat -> end
    boss   boss
  class Number -> end
    0      SG
    s      PL
  class Verb -> Person
    fly    soar
    hap    happen
    mis    wrongly -> Verb
  optional class Person -> end
    s      3SG
  """

// The suffix has no letters and may follow itself, and any number of h's may be inserted.
pub const endless = """
  letters a h
  pairs 0:h
  start Root
  class Root -> Again
    a  root
  optional class Again -> end
    0  AGAIN -> Again
  """

// A noun may follow a noun. test/compounds.sh has large grammars of this kind.
pub const compound = """
  letters a i u k m n p r s t w y
  set Vowel = a i u
  start Noun
  class Noun -> Noun Case
    wasi  house
    uma   head
    yaku  water
  optional class Case -> end
    pi    LOC
    manta ABL
  rule hiatus
    Vowel:0 <=> _ + Vowel
  """
