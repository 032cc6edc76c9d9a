// Reads the declarations of units, and amounts that are written in them.
import ../amount { Amount, TooLarge }
import ../line { Line, Mistake, circle_of, split_number, too_many_digits }
import ../names { Names }
import ../trip { Item, Unit }

// Each name leads to a position in `entries`.
pub type Units { positions: Names<Size> = names.new("unit"), entries: List<Entry> = [] }

// A definition waits here until `work_out_sizes` turns it into a unit. With a mistake, it has
// neither.
data Entry { waiting: Definition? = none, unit: Unit? = none }

// The unit called `name` is `count` of the one that's written as `other`. `place` and `text` are
// those of its statement.
data Definition { name: Text, count: Amount, other: Text, place: Text, text: Text }

// An amount as it was written, before it's converted to an item's own unit.
pub data Measure { amount: Amount, unit: Unit? = none }

pub fn new() -> Units { Units {} }

pub fn Units.declare_metric(edit self) {
  for (name, base, size) in [("g", "g", 1), ("kg", "g", 1000), ("ml", "ml", 1), ("l", "ml", 1000)] {
    position = @declare(name)
    @entries[position].unit = Unit { name, base, size: amount.whole(size) }
  }
}

// Returns the position of the name's new entry.
fn Units.declare(edit self, name: Str) -> Size {
  position = @entries.size
  @positions.declare_apart(name, position)
  @entries.push(Entry {})
  position
}

// unit cup = 240 ml
pub fn Units.read_definition(edit self, edit line: Line, place: Str) {
  text: Text = line.rest()
  _ = line.eat("unit")
  name = line.run_of(c => c != '=' and not c.is_space())
  if name.is_empty() or not line.eat_mark("=") {
    fail Mistake("a unit is declared with one word, as in: unit cup = 240 ml")
  }

  position = @declare(name)
  (count, other) = split_size(line.phrase("a size"))
  if other.is_empty() {
    fail Mistake("a unit's size has to be in another unit, such as g or ml")
  }

  @entries[position].waiting = Definition { name, count, other, place, text }
}

// Gives each unit its size, and returns the mistakes. Call it once they all have their names, so
// that "cs" isn't taken for the plural of "c" just because its own line comes later.
pub fn Units.work_out_sizes(edit self) -> List<Text> {
  var messages = List<Text>()
  for first in 0..@entries.size {
    var chain = List<(Size, Definition)>(), next: Size? = first
    while next is some(position) and @entries[position].waiting.take() is some(definition) {
      next = @positions.find(definition.other)
      chain.push((position, definition))
    }

    if chain.find_where(((position, _)) => position == next) is some(start) {
      statements = chain[start..].map(((_, each)) => (each.place[..], each.text[..]))
      messages.push(circle_of("units", statements).message)
      continue
    }

    for (position, definition) in reverse chain {
      @entries[position].unit = @unit_from(definition) catch e {
        messages.push("{definition.place}: {e.message}")
        continue
      }
    }
  }

  messages
}

// Returns none if the other unit has a mistake of its own, which is reported instead.
fn Units.unit_from(self, definition: Definition) -> Unit? {
  known = try @entries[@positions.lookup(definition.other)].unit
  size = definition.count.times(known.size) catch TooLarge(_) { fail Mistake(too_many_digits) }
  Unit { name: definition.name, base: known.base, size }
}

pub fn Units.find(self, name: Str) -> Unit? { @unit_at(try @positions.find(name)) }

pub fn Units.lookup(self, name: Str) -> Unit { @unit_at(@positions.lookup(name)) }

fn Units.unit_at(self, position: Size) -> Unit {
  @entries[position].unit else panic("units are only used once they all have their sizes")
}

// Reads "230 g" or "6".
pub fn Units.read_size(self, phrase: Str) -> Measure {
  (size, unit_name) = split_size(phrase)
  if unit_name.is_empty() { return Measure { amount: size } }
  Measure { amount: size, unit: @lookup(unit_name) }
}

fn split_size(phrase: Str) -> (Amount, Text) {
  (size, unit_name) = split_number(phrase)
  if size.is_zero() { fail Mistake("a size can't be 0") }
  (size, unit_name)
}

pub fn Measure.in_unit_of(self, item: Item) -> Amount {
  wanted = item.unit else {
    given = @unit else return @amount
    fail Mistake("{item.name} is counted in pieces, and not in {given.name}")
  }

  given = @unit else fail Mistake("{item.name} needs an amount with a unit, such as {wanted.name}")
  if given.base != wanted.base {
    fail Mistake(
      "{item.name} is measured in {wanted.name}, and {given.name} doesn't convert to that"
    )
  }

  @amount.times(given.size.divided_by(wanted.size))
}
