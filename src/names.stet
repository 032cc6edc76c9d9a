// Looks up declared names, in any case and in the singular or the plural.
import unicode
import ./line { Mistake }

// `noun` says what the names stand for, as in "item".
pub type Names<T> {
  noun: Text,
  meanings: Map<Text, T>,
  beginnings: Set<Text> = Set(),  // Each name up to each "of", as in "can of ".
}

pub fn new<T>(take noun: Text) -> Names<T> { Names { noun, meanings: Map() } }

// Declares a name along with its singular or plural, so a rule can't miss what's written that way.
pub fn Names.declare(edit self, name: Str, take meaning: T) {
  key = unicode.name_key(name)
  for other in @matches(key) {
    if other != key {
      fail Mistake("\"{name}\" is already declared, as \"{other}\"")
    }
  }

  @declare_apart(name, meaning)
}

// Declares a name even if its singular or plural is something else, as with the units "m" and "ms".
pub fn Names.declare_apart(edit self, name: Str, take meaning: T) {
  key = unicode.name_key(name)
  if @meanings.has(key) { fail Mistake("\"{name}\" is already declared") }
  @meanings[key] = meaning

  var beginning = ""
  for part in split_at_of(key).0 {
    beginning += "{part} of "
    @beginnings.add(beginning)
  }
}

pub fn Names.count(self) -> Size { @meanings.size }

// An exact match comes first.
pub fn Names.find(self, name: Str) -> read T? {
  key = unicode.name_key(name)
  @meanings.get(key) else @meanings.get(try @matches(key).first())
}

pub fn Names.lookup(self, name: Str) -> read T {
  @find(name) else fail Mistake("no {@noun} called \"{name}\" is declared")
}

// As `lookup`, but refuses a name that could be either of two, as "axes" is with "ax" and "axe".
pub fn Names.lookup_only(self, name: Str) -> read T {
  key = unicode.name_key(name)
  if not @meanings.has(key) and @matches(key) is [one, other, ..] {
    fail Mistake("\"{name}\" could be \"{one}\" or \"{other}\"")
  }

  @lookup(name)
}

// Returns the declared names that differ from this one only by plurals. Those may come before any
// "of", and at the end. Only beginnings that are declared are kept, or each "of" would multiply the
// names to try.
fn Names.matches(self, key: Str) -> List<Text> {
  (parts, last) = split_at_of(key)
  var begun: List<Text> = [""]
  for part in parts {
    begun = continued(begun, part).map(each => "{each} of ").filter(each => @beginnings.has(each))
  }

  continued(begun, last).filter(each => @meanings.has(each))
}

// Returns the part before each "of", and then the last part.
fn split_at_of(name: Str) -> (List<Str>, Str) {
  var parts = name.split_text(" of ")
  last = parts.pop() else panic("a split has at least one part")
  (parts, last)
}

fn continued(beginnings: [Text], part: Str) -> List<Text> {
  forms(part).flat_map(form => beginnings.map(beginning => beginning + form))
}

// Singular endings, each with its plural.
const endings: List<(Text, Text)> = [
  ("", "s"),
  ("s", "ses"),
  ("x", "xes"),
  ("z", "zes"),
  ("ch", "ches"),
  ("sh", "shes"),
  ("o", "oes"),
  ("i", "ies"),
  ("y", "ies"),
  ("f", "ves"),
  ("fe", "ves"),
  ("child", "children"),
  ("person", "people"),
]

// Returns a part of a name, and then what may be its singular or its plural.
fn forms(part: Str) -> List<Text> {
  var found: List<Text> = [part]
  for (singular, plural) in endings {
    if part.strip_suffix(plural) is some(stem) { found.push("{stem}{singular}") }
    if part.strip_suffix(singular) is some(stem) { found.push("{stem}{plural}") }
  }

  found
}
