// The word list: roots and suffixes, in classes that say which may follow which.
import graph
import ./alphabet { Alphabet, LetterId }
import ./source { Declaration, Line, Mistake }

pub type PartId = Size
pub type ClassId = Size

// A root or a suffix. One with no letters has the form 0.
pub data Part { form: Text, gloss: Text, letters: List<LetterId> }

// A part's place in a class. A part that's listed in several classes still has one id, so that it
// doesn't give the same reading twice.
pub data Entry { part: PartId, next: List<ClassId> }

// A word may pass over an optional class, and go on with one of `skips_to`.
pub data Class { name: Text, line: Int, entries: List<Entry> = [], skips_to: List<ClassId> = [] }

// A word is a walk from `start_class` to `end_class`. Neither has entries, and the first skips to
// the classes that the grammar's `start` names.
pub const start_class: ClassId = 0
pub const end_class: ClassId = 1

pub data Lexicon { parts: List<Part>, classes: List<Class> }
  where classes.size > end_class,
    classes[end_class].entries.is_empty(),
    classes[end_class].skips_to.is_empty()

type Builder {
  lexicon: Lexicon,
  class_ids: Map<Text, ClassId>,
  part_ids: Map<(Text, Text), PartId> = Map(),
}

pub fn read(declarations: [Declaration], letters: Alphabet) -> Lexicon {
  classes = [Class { name: "start", line: 1 }, Class { name: "end", line: 1 }]
  var builder = Builder {
    lexicon: Lexicon { parts: [], classes: copy classes[..] },
    class_ids: Map.of_pairs([("end", end_class)]),
  }

  // All the names come first, since a class may be followed by one that's declared below it.
  for declaration in declarations {
    if declaration.keyword is :class | :optional { builder.declare_class(declaration) }
  }

  for declaration in declarations {
    if declaration.keyword is :class | :optional { builder.fill_class(declaration, letters) }
    if declaration.keyword is :start { builder.add_starts(declaration) }
  }

  if builder.lexicon.classes[start_class].skips_to.is_empty() {
    fail Mistake { line: 1, message: "no class begins a word. Add a line such as `start Root`" }
  }

  builder.lexicon
}

// Splits a line's words at its arrow, if it has one.
fn cut_at_arrow(line: Line) -> ([Text], [Text]?) {
  at = line.words.find_where(word => word == "->") else return (line.words[..], none)
  (line.words[..at], line.words[at + 1..])
}

fn class_name(declaration: Declaration) -> Text {
  (words, _) = cut_at_arrow(declaration.head)
  if declaration.keyword is :class and words.size == 1 { return words[0] }
  if declaration.keyword is :optional and words.size == 2 and words[0] == "class" {
    return words[1]
  }

  fail declaration.head.mistake("expected `class NAME -> NEXT` or `optional class NAME -> NEXT`")
}

fn Builder.declare_class(edit self, declaration: Declaration) {
  name = class_name(declaration)
  if @class_ids.has(name) {
    fail declaration.head.mistake("the name `{name}` is already taken")
  }

  @class_ids[name] = @lexicon.classes.size
  @lexicon.classes.push(Class { name, line: declaration.head.number })
}

fn Builder.find_classes(self, names: [Text], line: Line) -> List<ClassId> {
  if names.is_empty() { fail line.mistake("expected the name of a class, or `end`") }
  var ids = List<ClassId>()
  for name in names {
    id = @class_ids.get(name) else fail line.mistake("there's no class `{name}`")
    ids.push_unique(id)
  }

  ids
}

// Returns the classes after a line's arrow, or none if it has no arrow.
fn Builder.followers(self, line: Line) -> List<ClassId>? {
  (_, names) = cut_at_arrow(line)
  @find_classes(try names, line)
}

fn Builder.add_starts(edit self, declaration: Declaration) {
  for line in declaration.lines().filter(line => not line.words.is_empty()) {
    starts = @find_classes(line.words, line)
    @lexicon.classes[start_class].skips_to.append(starts)
  }
}

fn Builder.fill_class(edit self, declaration: Declaration, letters: Alphabet) {
  id = @class_ids.get(class_name(declaration)) else panic("every class was declared")
  usual = @followers(declaration.head)
  if declaration.keyword is :optional {
    @lexicon.classes[id].skips_to =
      usual else fail declaration.head.mistake("an optional class needs `->` and what follows it")
  }

  for line in declaration.body {
    @check_spacing(line)
    next = @followers(line)
      else usual
      else fail line.mistake("say what follows with `->`, here or after the class's name")
    part = @add_part(line, letters)
    @lexicon.classes[id].entries.push(Entry { part, next })
  }
}

// An arrow or a comment that lacks a space would become part of the gloss. This comes before the
// entry's other mistakes, which it may be the cause of.
fn Builder.check_spacing(self, entry: Line) {
  (words, _) = cut_at_arrow(entry)
  for index, word in words {
    if index == 0 { continue }  // That's the form.
    if word.contains("//") {
      fail entry.mistake("a gloss can't have //. To begin a comment, write a space before it")
    }

    if @has_stuck_arrow(word) {
      fail entry.mistake("the gloss has an arrow in `{word}`. Write a space on each side of `->`")
    }
  }
}

// Other arrows belong to the gloss, as in `1->2`. The classes' names include `end`.
fn Builder.has_stuck_arrow(self, word: Str) -> Bool {
  if not word.contains("->") { return false }
  word.starts_with("->")
    or word.ends_with("->")
    or @class_ids.any((name, _) => word.ends_with("->{name}"))
}

fn Builder.add_part(edit self, line: Line, letters: Alphabet) -> PartId {
  (words, _) = cut_at_arrow(line)
  if words.size < 2 { fail line.mistake("expected a form and its gloss") }
  form = words[0]
  gloss = words[1..].join(" ")
  if gloss.has('+') {
    fail line.mistake("a gloss can't have a +, which separates parts")
  }

  if @part_ids.get((form, gloss)) is some(known) { return known }

  id = @lexicon.parts.size
  @lexicon.parts.push(Part { form, gloss, letters: split_form(form, line, letters) })
  @part_ids[(form, gloss)] = id
  id
}

fn split_form(form: Str, line: Line, letters: Alphabet) -> List<LetterId> {
  if form == "0" { return [] }
  if form.split('.').any(piece => piece.is_empty()) {
    fail line.mistake("a dot in `{form}` isn't between two letters")
  }

  letters.split_form(form) catch e {
    fail line.mistake("in `{form}`, no declared letter begins `{e.rest}`")
  }
}

pub fn Lexicon.forms(self, parts: [PartId]) -> Text { parts.map(id => @parts[id].form).join("+") }

pub fn Lexicon.glosses(self, parts: [PartId]) -> Text {
  parts.map(id => @parts[id].gloss).join("+")
}

// These classes, and all that can be reached from them by passing over optional ones.
pub fn Lexicon.with_skips(self, classes: [ClassId]) -> Set<ClassId> {
  graph.reachable(classes, class => @classes[class].skips_to)
}
