// Reads the declarations of items.
part of reader

// What may follow the colon in an item's declaration.
data Properties {
  unit: Unit? = none,
  package: (Text, Measure)? = none,
  rest_minutes: Count? = none,
  percent_extra: Amount? = none,
}

// personal towel, swimsuit: dries in 6 hours
fn Reader.read_items(edit self, edit line: Line) {
  is_personal = line.eat("personal")

  // "personal" alone is shared among one person's own needs: two reasons for a hat are one hat.
  kind: Kind = if line.eat("consumable") {
    :consumable
  } else if line.eat("reusable") {
    :reusable
  } else {
    if line.eat("shared") and is_personal { fail Mistake("a personal item can't be shared") }
    :shared
  }

  item_names = line.phrases("an item's name")
  for name in item_names { refuse_property_in(name) }
  properties = if line.eat_mark(":") { @read_properties(edit line) } else { Properties {} }
  for name in item_names {
    if @activities.find(name) is not none {
      fail Mistake("\"{name}\" is already an activity, so its rules would be ambiguous")
    }

    item = with_properties(Item { name, kind, is_personal }, properties)
    @items.declare(name, ItemId(@trip.items.size))
    @trip.items.push(item)
  }
}

fn Reader.read_properties(self, edit line: Line) -> Properties {
  var properties = Properties {}
  loop {
    if line.eat("measured in") {
      set_once(edit properties.unit, @units.lookup(line.phrase("a unit")), "unit")
    } else if line.eat("sold by the") {
      set_once(edit properties.package, @read_package(line.phrase("a package")), "package")
    } else if line.eat("dries in") or line.eat("recharges in") or line.eat("ready again in") {
      minutes = read_minutes(line.phrase("a length of time"))
        else fail Mistake("a length of time is in minutes, hours or days, as in: 6 hours")
      set_once(edit properties.rest_minutes, minutes.rounded_up(), "time to be ready again")
    } else if line.peek_word().chars.first() is some('0'..='9' | '.') {
      set_once(edit properties.percent_extra, read_margin(edit line), "percentage extra")
    } else {
      fail line.expected(
        `"measured in", "sold by the", "dries in", "recharges in", "ready again in" or "20% extra"`
      )
    }

    if not line.eat_mark(",") { return properties }
  }
}

// The words by which each of those properties is known, apart from a margin.
const property_words: List<Text> = [
  "sold by", "measured in", "dries in", "recharges in", "ready again in",
]

// A property that's taken for a name, or for part of one, would be lost with no warning.
fn refuse_property_in(name: Str) {
  lower = name.lower_ascii()
  if property_words.any(words => has_whole_words(lower, words)) or ends_in_margin(lower) {
    fail Mistake("a property follows a colon, so \"{name}\" can't be a name")
  }
}

// Anything but a letter ends a word, so "towel(dries in" has "dries in" and "sundries in" hasn't.
fn has_whole_words(name: Str, words: Str) -> Bool {
  between = name.split_text(words)
  for after in 1..between.size {
    sides = [between[after - 1].chars.last(), between[after].chars.first()]
    if not sides.any(side => side is some(c) and unicode.is_letter(c)) { return true }
  }

  false
}

// A mark after it makes no difference, as in "egg (50% extra)".
fn ends_in_margin(name: Str) -> Bool {
  bare = unicode.trim_where(name, c => not unicode.is_letter(c) and not unicode.is_digit(c))
  percentage = bare.strip_suffix("extra") else return false
  number = percentage.trim().strip_suffix("%") else return false
  number.trim().chars.last() is some(last) and unicode.is_digit(last)
}

fn set_once<T>(edit property: T?, take value: T, what: Str) {
  if property is not none { fail Mistake("the {what} is given twice") }
  property = value
}

// Reads "canister of 230 g".
fn Reader.read_package(self, phrase: Str) -> (Text, Measure) {
  (name, some(size)) = phrase.cut_text(" of ")
    else fail Mistake("a package has a name and a size, as in: sold by the canister of 230 g")
  refuse_property_in(name)
  (name, @units.read_size(size))
}

// Reads "20% extra", which has to begin with its number.
fn read_margin(edit line: Line) -> Amount {
  (percent, rest) = split_number(line.phrase("a margin"))
  if rest.lower_ascii() is not "% extra" { fail Mistake("a margin is written as in: 20% extra") }
  if percent.is_zero() { fail Mistake("a margin can't be 0% extra") }
  percent
}

// Reads "6 hours" or "hour", and returns none if the phrase isn't a length of time.
fn read_minutes(phrase: Str) -> Amount? {
  (count, word) = split_number(phrase)
  minutes = match word.lower_ascii() {
    "minute" | "minutes" => 1
    "hour" | "hours" => calendar.minutes_per_hour
    "day" | "days" => calendar.minutes_per_day
    else => return none
  }

  count.times(amount.whole(minutes))
}

fn with_properties(take item: Item, properties: Properties) -> Item {
  item.unit = properties.unit
  if properties.package is some((name, measure)) {
    if item.unit is none { item.unit = measure.unit }
    size = measure.in_unit_of(item)
    if item.unit is none and not size.is_whole() {
      fail Mistake("a package of {item.name} has to hold a whole number of pieces")
    }

    item.package = Package { name, size }
  }

  if item.kind is not :consumable and item.unit is not none {
    fail Mistake("{item.name} is gear, which is counted in pieces: only a consumable has a unit")
  }

  if properties.rest_minutes is some(minutes) {
    if item.kind is :consumable {
      fail Mistake("{item.name} is used up, so it's never ready again")
    }

    item.rest_minutes = minutes
  }

  item.percent_extra = properties.percent_extra
  if item.kind is not :consumable and item.percent_extra is some(percent) {
    fail Mistake("{item.name} is gear, and only a consumable has {percent}% extra: ask for a spare")
  }

  item
}
