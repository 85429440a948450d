// A small sample of Southern Quechua, in the three-vowel spelling. It shows the notation, and isn't
// a full description of the language.

letters
  a i u e o
  ch chh ch' k kh k' p ph p' q qh q' t th t'
  h l ll m n ñ r s sh w y

// These stand for sounds that come and go, or change. Each is written as below, unless a rule says
// otherwise.
abstract N I A M U
pairs N:0 I:0 A:0 M:n U:u

set Uvular    = q qh q'
set Sonorant  = l ll n r
set Consonant = ch chh ch' k kh k' p ph p' t th t' h m ñ s sh w y Uvular Sonorant

// The last thing that was written is a consonant, and a new suffix has just begun.
pattern AfterConsonant = :Consonant :0* +

// wasi-y, but yawar-ni-y
rule ni joins a consonant to a possessor
  N:n <=> AfterConsonant _

// wasi-s, but yawar-si
rule a short suffix keeps its vowel after a consonant
  I:i A:a <=> AfterConsonant ? _

// wasi-n, but yawar-mi
rule the witness suffix is mi after a consonant
  M:m <=> AfterConsonant _

// puri-ku-n, but puri-ka-mu-n
rule u is lowered before mu, pu and chi
  U:a <=> _ + m u: ;
          _ + p U: ;
          [y k | r q] _ + ch i:

// Older books have qollqe for qullqi, and aparqon for aparqun. With => the change is allowed, but
// not required. The rule above says u: and i: so that it holds before mo and che as well.
rule e and o are only written near q
  i:e u:o U:o => Uvular (+) _ ;
                 _ (+) (Sonorant (+)) Uvular

// For `lookup` alone. Readers leave out apostrophes, tildes and the h of a breathy consonant.
typed chh ch' = ch
typed kh k'   = k
typed ph p'   = p
typed qh q'   = q
typed th t'   = t
typed ñ       = n

// They also spell as in Spanish: huasicunapi for wasikunapi, and quillata for killata.
typed k kh k' q qh q' = c qu
typed w = hu
typed h = j
typed i = e
typed u = o

start Noun Verb

class Noun -> Diminutive
  allqu   dog
  chaka   bridge
  chaki   foot
  killa   moon
  llaqta  town
  ñan     road
  ñawi    eye
  qhari   man
  qullqi  money
  runa    person
  simi    word
  t'anta  bread
  warmi   woman
  wasi    house
  yawar   blood

class Verb -> Direction
  apa     carry
  ch'aki  be dry
  llamk'a work
  mikhu   eat
  muna    want
  puri    walk
  qhawa   look
  rima    speak
  tiya    live
  yacha   know

optional class Diminutive -> Possessor
  cha     DIM
  yuq     HAVING

optional class Possessor -> Number
  NIy       1SG.POSS
  NIyki     2SG.POSS
  NIn       3.POSS
  NInchik   1PL.INCL.POSS
  NIyku     1PL.EXCL.POSS
  NIykichik 2PL.POSS
  NInku     3PL.POSS

optional class Number -> Case
  kuna    PL

optional class Case -> Additive
  ta      ACC
  pi      LOC
  man     DAT
  manta   ABL
  pA      GEN
  paq     BEN
  wan     INS
  hina    LIKE

optional class Direction -> Causative
  ykU     INWARD
  rqU     OUTWARD

optional class Causative -> Reflexive
  chi     CAUS

optional class Reflexive -> Regressive
  kU      REFL

optional class Regressive -> Hither
  pU      REGR

optional class Hither -> Aspect
  mu      HITHER

optional class Aspect -> Tense Nominalizer
  chka    PROG

optional class Tense -> Person
  rqa     PST

class Person -> Additive
  ni      1SG
  nki     2SG
  n       3
  nchik   1PL.INCL
  yku     1PL.EXCL
  nkichik 2PL
  nku     3PL

// These make a noun of a verb, so all the noun's suffixes may follow.
class Nominalizer -> Diminutive
  y       INF
  q       AGENT
  na      PURPOSE
  sqa     PTCP

optional class Additive -> Evidential
  pas     ALSO
  raq     STILL
  ña      ALREADY

optional class Evidential -> end
  qa      TOPIC
  chu     QUESTION
  MI      WITNESS
  sI      HEARSAY
