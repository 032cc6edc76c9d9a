// Reads the declarations of items.
part of reader

// personal towel, swimsuit: dries in 6 hours
fn Reader.read_items(edit self, edit line: Line) {
  is_personal = line.eat("personal")

  // "personal" alone is shared among one person's own needs: two reasons for a hat are one hat.
  kind: Kind = if line.eat("consumable") {
    :consumable
  } else if line.eat("reusable") {
    :reusable
  } else {
    if line.eat("shared") and is_personal { fail Mistake("a personal item can't be shared") }
    :shared
  }

  item_names = line.phrases("an item's name")
  for name in item_names { refuse_property_in(name) }
  properties = if line.eat_mark(":") { @read_properties(edit line) } else { Properties {} }
  for name in item_names {
    if @activities.find(name) is not none {
      fail Mistake("\"{name}\" is already an activity, so its rules would be ambiguous")
    }

    item = with_properties(Item { name, kind, is_personal }, properties)
    @items.declare(name, ItemId(@trip.items.size))
    @trip.items.push(item)
  }
}

fn with_properties(take item: Item, properties: Properties) -> Item {
  item.unit = properties.unit
  if properties.package is some((name, measure)) {
    if item.unit is none { item.unit = measure.unit }
    size = measure.in_unit_of(item)
    if item.unit is none and not size.is_whole() {
      fail Mistake("a package of {item.name} has to hold a whole number of pieces")
    }

    item.package = Package { name, size }
  }

  if item.kind is not :consumable and item.unit is not none {
    fail Mistake("{item.name} is gear, which is counted in pieces: only a consumable has a unit")
  }

  if properties.rest_minutes is some(minutes) {
    if item.kind is :consumable {
      fail Mistake("{item.name} is used up, so it's never ready again")
    }

    item.rest_minutes = minutes
  }

  item.percent_extra = properties.percent_extra
  if item.kind is not :consumable and item.percent_extra is some(percent) {
    fail Mistake("{item.name} is gear, and only a consumable has {percent}% extra: ask for a spare")
  }

  item
}
