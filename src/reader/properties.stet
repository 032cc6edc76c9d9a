// Reads an item's properties, and sees that none of them is taken for a name.
part of reader

// What may follow the colon in an item's declaration.
data Properties {
  unit: Unit? = none,
  package: (Text, Measure)? = none,
  rest_minutes: Count? = none,
  percent_extra: Amount? = none,
}

// Every property but a margin begins with one of these. Reading, its message and the check of names
// all go by this table.
table Keyword    | words: Str {
  measured_in    | "measured in"
  sold_by        | "sold by the"
  dries_in       | "dries in"
  recharges_in   | "recharges in"
  ready_again_in | "ready again in"
}

fn Reader.read_properties(self, edit line: Line) -> Properties {
  var properties = Properties {}
  loop {
    match eat_keyword(edit line) {
      some(:measured_in) =>
        set_once(edit properties.unit, @units.lookup(line.phrase("a unit")), "unit")
      some(:sold_by) =>
        set_once(edit properties.package, @read_package(line.phrase("a package")), "package")
      some(:dries_in | :recharges_in | :ready_again_in) =>
        set_once(edit properties.rest_minutes, read_rest(edit line), "time to be ready again")
      none if line.peek_word().chars.first() is some('0'..='9' | '.') =>
        set_once(edit properties.percent_extra, read_margin(edit line), "percentage extra")
      none => {
        keywords = Keyword.all.map(keyword => "\"{keyword.words}\"")
        fail line.expected("{keywords.join(", ")} or \"20% extra\"")
      }
    }

    if not line.eat_mark(",") { return properties }
  }
}

fn eat_keyword(edit line: Line) -> Keyword? {
  for keyword in Keyword.all {
    if line.eat(keyword.words) { return keyword }
  }

  none
}

// In a name, "sold by" is meant as a property even without its "the".
const property_words: List<Text> = Keyword.all.map(keyword => "{keyword.words.trim_suffix(" the")}")

// A property that's taken for a name, or for part of one, would be lost with no warning.
fn refuse_property_in(name: Str) {
  lower = name.lower_ascii()
  if property_words.any(words => has_whole_words(lower, words)) or ends_in_margin(lower) {
    fail Mistake("a property follows a colon, so \"{name}\" can't be a name")
  }
}

// Anything but a letter ends a word, so "towel(dries in" has "dries in" and "sundries in" hasn't.
fn has_whole_words(name: Str, words: Str) -> Bool {
  if not name.contains(words) { return false }  // Most names end here, with no split.
  between = name.split_text(words)
  for after in 1..between.size {
    sides = [between[after - 1].chars.last(), between[after].chars.first()]
    if not sides.any(side => side is some(c) and unicode.is_letter(c)) { return true }
  }

  false
}

// A mark after it makes no difference, as in "egg (50% extra)".
fn ends_in_margin(name: Str) -> Bool {
  bare = unicode.trim_where(name, c => not unicode.is_letter(c) and not unicode.is_digit(c))
  percentage = bare.strip_suffix("extra") else return false
  number = percentage.trim().strip_suffix("%") else return false
  number.trim().chars.last() is some(last) and unicode.is_digit(last)
}

// Reads "canister of 230 g".
fn Reader.read_package(self, phrase: Str) -> (Text, Measure) {
  (name, some(size)) = phrase.cut_text(" of ")
    else fail Mistake("a package has a name and a size, as in: sold by the canister of 230 g")
  refuse_property_in(name)
  (name, @units.read_size(size))
}

// Reads "20% extra", which has to begin with its number.
fn read_margin(edit line: Line) -> Amount {
  (percent, rest) = split_number(line.phrase("a margin"))
  if rest.lower_ascii() is not "% extra" { fail Mistake("a margin is written as in: 20% extra") }
  if percent.is_zero() { fail Mistake("a margin can't be 0% extra") }
  percent
}

// Reads how long gear is out of action, in whole minutes.
fn read_rest(edit line: Line) -> Count {
  minutes = read_minutes(line.phrase("a length of time"))
    else fail Mistake("a length of time is in minutes, hours or days, as in: 6 hours")
  minutes.rounded_up()
}

// Reads "6 hours" or "hour", and returns none if the phrase isn't a length of time.
fn read_minutes(phrase: Str) -> Amount? {
  (count, word) = split_number(phrase)
  minutes = match word.lower_ascii() {
    "minute" | "minutes" => 1
    "hour" | "hours" => calendar.minutes_per_hour
    "day" | "days" => calendar.minutes_per_day
    else => return none
  }

  count.times(amount.whole(minutes))
}
