// Looks up declared names, in any case and in the singular or the plural.
import unicode
import ./line { Mistake }

// `noun` says what the names stand for, as in "item".
pub type Names<T> { noun: Text, meanings: Map<Text, T> }

pub fn new<T>(take noun: Text) -> Names<T> { Names { noun, meanings: Map() } }

// Declares a name along with its singular or plural, so a rule can't miss what's written that way.
pub fn Names.declare(edit self, name: Str, take meaning: T) {
  for form in forms(unicode.name_key(name))[1..] {
    if @meanings.has(form) {
      fail Mistake("\"{name}\" is already declared, as \"{form}\"")
    }
  }

  @declare_apart(name, meaning)
}

// Declares a name even if its singular or plural is something else, as with the units "m" and "ms".
pub fn Names.declare_apart(edit self, name: Str, take meaning: T) {
  key = unicode.name_key(name)
  if @meanings.has(key) { fail Mistake("\"{name}\" is already declared") }
  @meanings[key] = meaning
}

pub fn Names.count(self) -> Size { @meanings.size }

// An exact match comes first.
pub fn Names.find(self, name: Str) -> read T? {
  for form in forms(unicode.name_key(name)) {
    if @meanings.get(form) is some(meaning) { return meaning }
  }

  none
}

pub fn Names.lookup(self, name: Str) -> read T {
  @find(name) else fail Mistake("no {@noun} called \"{name}\" is declared")
}

// As `lookup`, but refuses a name that could be either of two, as "axes" is with "ax" and "axe".
pub fn Names.lookup_only(self, name: Str) -> read T {
  key = unicode.name_key(name)
  if not @meanings.has(key) and forms(key).filter(form => @meanings.has(form)) is [one, other, ..] {
    fail Mistake("\"{name}\" could be \"{one}\" or \"{other}\"")
  }

  @lookup(name)
}

// Singular endings, each with its plural.
const endings: List<(Text, Text)> = [
  ("", "s"),
  ("s", "ses"),
  ("x", "xes"),
  ("z", "zes"),
  ("ch", "ches"),
  ("sh", "shes"),
  ("o", "oes"),
  ("i", "ies"),
  ("y", "ies"),
  ("f", "ves"),
  ("fe", "ves"),
  ("child", "children"),
  ("person", "people"),
]

// Returns a name, and then what may be its singular or its plural. In "cans of beans", it's the
// word before "of" that changes.
fn forms(name: Str) -> List<Text> {
  (head, _) = name.cut_text(" of ")
  tail = name.trim_prefix(head)
  var found: List<Text> = [name]
  for (singular, plural) in endings {
    if head.strip_suffix(plural) is some(stem) { found.push("{stem}{singular}{tail}") }
    if head.strip_suffix(singular) is some(stem) { found.push("{stem}{plural}{tail}") }
  }

  found
}
