const base_statements = """
  trip Lake: 2027-07-09 17:00 to 2027-07-11 14:00
  group child, dog
  person Ann
  people Ben, Cy: child
  activity swim, sleep
  """

fn trip_of(text: Str, base: Str = base_statements) -> Trip {
  read_files([SourceFile { name: "base", text: base }, SourceFile { name: "a", text }]).trip
}

fn mistakes_in(text: Str, base: Str = base_statements) -> List<Text> {
  _ = trip_of(text, base) catch e { return e.messages }
  []
}

test "reads each kind of item" {
  trip = trip_of(
    "shared map, first aid kit\nReusable stove\nconsumable egg\n"
      + "personal towel\npersonal reusable battery\npersonal consumable sock"
  )
  expect trip.items.map(item => "{item.name} {item.kind.name} {item.is_personal}") == [
    "map shared false",
    "first aid kit shared false",
    "stove reusable false",
    "egg consumable false",
    "towel shared true",
    "battery reusable true",
    "sock consumable true",
  ]
}

test "reads an item's properties, with units that are declared later" {
  trip = trip_of(
    "consumable milk: sold by the jug of 1 l, measured in cups\nunit cup = 0.25 l\n"
      + "personal towel: dries in 1.5 hours"
  )
  expect trip.items[0].package == Package { name: "jug", size: amount.whole(4) }
  expect trip.items[1].rest_minutes == 90
}

test "a margin is any number above zero, anywhere among the properties" {
  (margin, percent) = each(("20% extra", "20"), ("0.5 % Extra", "0.5"), ("1001/2% extra", "500.5"))
  properties = each("{margin}", "{margin}, measured in g", "sold by the box of 6, {margin}")
  expect trip_of("consumable egg, oil: {properties}").items.map(item => item.percent_extra)
    == [amount.parse(percent), amount.parse(percent)]
}

table ItemProperty | kind: Str    | text: Str {
  package          | "consumable" | "sold by the bag of 4"
  unit             | "consumable" | "Measured In g"
  margin           | "consumable" | "50% extra"
  spaced_margin    | "consumable" | "1/2 % EXTRA"
  drying           | "personal"   | "dries in 6 hours"
  charging         | "shared"     | "recharges  in a day"
  resting          | "reusable"   | "ready again in 30 minutes"
}

// Each place on an item's line where a property might be put.
const property_places: List<Text> = [
  "fooHERE",
  "fooHERE, bar",
  "bar, fooHERE",
  "fooHERE: sold by the box of 6",
  "foo: sold by the boxHERE of 6",
  "foo: sold by the box of 6HERE",
]

test "a property takes effect or is pointed out, whatever marks are around it" {
  property = each(ItemProperty.all)
  [meant] = trip_of("{property.kind} foo: {property.text}").items else panic("it's one item")
  before = each(": ", ", ", ",", " ", "; ", ";", ". ", " - ", " (", ", \"", "\u{ff1a}")
  written = "{before}{property.text}{each("", ".", ")", "\"!")}"
  statement = "{property.kind} {each(property_places).replace("HERE", written)}"
  trip = trip_of(statement) catch e {
    expect e.messages is [message] and message.starts_with("a:1: ")
    return
  }

  expect trip.items.any(item => { item == meant or Item { ..item, package: none } == meant })
}

test "a word that's no property is answered with a list of them" {
  expect mistakes_in("shared map: blue") == [
    `a:1: expected "measured in", "sold by the", "dries in", "recharges in", "ready again in" or `
      + `"20% extra", but found "blue"`,
  ]
}

test "a name may have a percentage, or some of a property's words" {
  name = each(
    "2% milk",
    "extra blanket",
    "100% extra virgin oil",
    "blanket extra",
    "size 2 extra",
    "% extra",
    "20% extras",
    "sundries in a bag",
    "unsold by now",
    "dries indoors",
    "sold-by label",
    "ready again",
    "measured rice in bags",
  )
  expect trip_of("consumable egg, {name}: 5% extra").items.map(item => item.name) == ["egg", name]
}

test "a unit may be defined by a later one, but not by itself" {
  trip = trip_of(
    "consumable oil: measured in tsp\nunit tsp = 1/3 tbsp\nunit tbsp = 1/16 cup\nunit cup = 240 ml"
  )
  expect trip.items[0].unit == Unit { name: "tsp", base: "ml", size: amount.whole(5) }
  expect mistakes_in("unit dash = 2 drops\nunit drop = 1/2 dash") == [
    "these units go round in a circle:\n  a:1: unit dash = 2 drops\n  a:2: unit drop = 1/2 dash",
  ]
}

test "a unit that's defined by a mistaken one isn't blamed for it" {
  bad = each("unit cs = 12", "unit cs = 12 pints", "unit cs = 999999999999999999 l")
  expect mistakes_in("unit c = 2 loads\nunit load = 2 cs\n{bad}") is [message]
    and message.starts_with("a:3: ")
}

// Several of these could be taken for each other's plural, or for that of a metric unit.
const unit_names: List<Text> = ["c", "cs", "css", "ls", "load", "loads", "l"]
const litre = 6

// Each unit but the litre is `count` of the one at `other`. `turn` decides where its line goes.
data DrawnDefinition { count: UpTo6, other: UpTo6, turn: UpTo6, is_in_base: Bool }
type UpTo6 = Int where 0 <= it <= 6

fn unit_statement(units: [DrawnDefinition], at: Int) -> Text {
  "unit {unit_names[at]} = {2 + units[at].count} {unit_names[units[at].other]}"
}

// Returns the two files that the units' lines are dealt into.
fn unit_files(units: [DrawnDefinition]) -> (Text, Text) {
  var base: Text = base_statements, text = ""
  for at in List.filled_by(litre, at => at).sorted_by(at => units[at].turn) {
    line = "\n{unit_statement(units, at)}"
    if units[at].is_in_base { base += line } else { text += line }
  }

  (base, text)
}

// Returns the units that one is defined by in turn, as far as the litre or a repeat.
fn units_behind(units: [DrawnDefinition], first: Int) -> List<Int> {
  var behind: List<Int> = [units[first].other]
  while behind.last() is some(last) and last != litre and not behind.has(units[last].other) {
    behind.push(units[last].other)
  }

  behind
}

test "a unit's size follows the names as they're spelled, in any order of lines and files" (
  drawn: [DrawnDefinition; 6],
  first: UpTo6,
) {
  // Each is defined by the litre or by one that's already been dealt with, so there's no circle.
  var units = copy drawn, earlier: List<Int> = [litre], sizes = List.filled(litre + 1, 1000)
  for step in 0..litre {
    at = (first + step) % litre
    units[at].other = earlier[drawn[at].other % earlier.size]
    sizes[at] = (2 + units[at].count) * sizes[units[at].other]
    earlier.push(at)
  }

  (base, text) = unit_files(units)
  items = unit_names.map(name => "\nconsumable {name} oil: measured in {name}").join("")
  expect trip_of(text + items, base).items.map(item => item.unit?.size)
    == sizes.map(size => some(amount.whole(size)))
}

test "just the units that are in a circle are pointed out, once each" (
  units: [DrawnDefinition; 6],
) {
  (base, text) = unit_files(units)
  var quoted = List<Text>()
  for message in mistakes_in(text, base) {
    expect message.lines()[0] == "these units go round in a circle:"
    for line in message.lines()[1..] { quoted.push(line.trim()) }
  }

  in_circles = List.filled_by(litre, at => at).filter(at => units_behind(units, at).has(at))
  expected = in_circles.map(at => {
    statement = unit_statement(units, at)
    (file, lines) = if units[at].is_in_base { ("base", base.lines()) } else { ("a", text.lines()) }
    index = lines.find(statement) else panic("each unit has a line")
    "{file}:{index + 1}: {statement}"
  })

  expect quoted.sorted() == expected.sorted()
}

test "skips comments, full stops, odd spaces and a byte-order mark" {
  trip = trip_of("\u{feff}# Gear\r\n\r\n\tshared road\u{a0} map.  # the new one\r\n")
  expect trip.items.map(item => item.name) == ["road map"]
}

test "a line can't hide behind an unusual line ending" {
  first_line = each("# Extras", "person Di", "person Di # late")
  expect mistakes_in("{first_line}{each("\r", "\u{85}", "\u{2028}")}person Ed")
    == ["a:1: there's a line ending here that isn't LF or CR LF"]
}

test "reports every mistaken declaration with its line" {
  expect mistakes_in("shared map\n\nshared Map\nshared") == [
    `a:3: "Map" is already declared`,
    "a:4: expected an item's name, but found the end of the line",
  ]
}

table BadDeclaration | line: Str                                  | message: Str {
  no_keyword         | "stove"                                    | "expected a declaration"
  control            | "shared m\u{1b}ap"                         | "control character"
  reserved_word      | "shared bag for rubbish"                   | "but found \"for rubbish\""
  both_kinds         | "personal shared hat"                      | "can't be shared"
  measured_gear      | "reusable rope: measured in kg"            | "only a consumable has a unit"
  dried_food         | "consumable egg: dries in 1 day"           | "never ready again"
  no_time_unit       | "reusable pan: dries in 6"                 | "minutes, hours or days"
  repeated           | "shared a: dries in 1 day, dries in 1 day" | "given twice"
  no_property        | "shared map: blue"                         | "but found \"blue\""
  empty_package      | "consumable egg: sold by the box of 0"     | "can't be 0"
  broken_package     | "consumable egg: sold by the box of 2.5"   | "whole number"
  no_article         | "consumable egg sold by box"               | "a property follows a colon"
  no_size            | "consumable egg: sold by the box"          | "a name and a size"
  unknown_unit       | "consumable oil: measured in pints"        | "no unit called"
  bare_unit          | "unit dozen = 12"                          | "in another unit"
  long_unit          | "unit tea cup = 200 ml"                    | "with one word"
  after_unit         | "unit cup = 240 ml, mug"                   | "but found \", mug\""
  huge_unit          | "unit heap = 999999999999999999 kg"        | "too many digits"
  gear_margin        | "personal hat: 25% extra"                  | "only a consumable has 25% extra"
  two_margins        | "consumable egg: 5% extra, 5% extra"       | "given twice"
  no_margin          | "consumable egg: 0% extra"                 | "can't be 0% extra"
  minus_margin       | "consumable egg: -5% extra"                | "but found \"-5% extra\""
  no_number          | "consumable egg: % extra"                  | "but found \"% extra\""
  no_percent         | "consumable egg: 2 extra"                  | "as in: 20% extra"
  no_extra           | "consumable egg: 20%"                      | "as in: 20% extra"
}

test "refuses a mistaken declaration" {
  bad = each(BadDeclaration.all)
  expect mistakes_in(bad.line) is [message] and message.contains(bad.message)
}

fn events_of(text: Str, base: Str = base_statements) -> List<Text> {
  trip = trip_of(text, base)
  trip.timetable[1..].map(event => {
    people = event.people.map(person => trip.people[person]).join("+")
    "{calendar.span_text(event.span, trip.span)} {trip.activities[event.activity]} {people}"
  })
}

test "reads who takes part, and counts each of them once" {
  expect events_of(each("Sat 10:00 to 11:30 swim", "2027-07-10 10:00-11:30 swim with everyone"))
    == ["Sat 10:00 to 11:30 swim Ann+Ben+Cy"]
  expect events_of("Sat 10:00 to 11:30 swim with Cy, children")
    == ["Sat 10:00 to 11:30 swim Cy+Ben"]
}

test "an event may run past midnight" {
  expect events_of("Fri 22:00 to {each("07:00", "Sat 07:00")} sleep with Ann")
    == ["Fri 22:00 to Sat 07:00 sleep Ann"]
}

test "whole days and daily events are cut to fit the trip" {
  expect events_of("{each("Sun", "Sun:")} swim with Ann") == ["Sun 00:00 to 14:00 swim Ann"]
  expect events_of("daily 13:00 to 15:00 swim with Ann")
    == ["Sat 13:00 to 15:00 swim Ann", "Sun 13:00 to 14:00 swim Ann"]

  late_arrival = base_statements.replace("2027-07-09 17:00", "2027-07-11 01:00")
  expect events_of("daily 22:00 to 07:00 sleep with Ann", late_arrival)
    == ["Sun 01:00 to 07:00 sleep Ann"]
}

test "there has to be a trip, and someone on it" {
  expect mistakes_in("person Ann", "")[0].starts_with("no file says when the trip is")
  expect mistakes_in(base_statements.lines()[0], "")[0].starts_with("nobody is coming")
  expect mistakes_in("trip A: 2027-02-30 10:00 to 2027-03-01 10:00", "")[0].contains("a real date")
}

test "a trip has a title, a start and an end" {
  heading =
    each("trip Lake", "trip Lake: 2027-07-09 17:00", "trip Lake: 2027-07-09 17:00 to Sun 14:00")
  expect mistakes_in(heading, "") is [message] and message.ends_with(heading_help)
}

test "no word of the language stops a title from being read" {
  word = each(rule_verbs + stock_verbs + ["per", "for", "if", "with", "to", "daily", "Sat", "trip"])
  title = each("{word}", "{word} a boat", "What we {word}")
  expect trip_of("", base_statements.replace("Lake", title)).title == title
}

test "a trip's title may have a verb in it" {
  expect trip_of("", base_statements.replace("Lake", "We have a boat")).title == "We have a boat"
}

test "a weekday has to name one day" {
  expect mistakes_in("Sat swim", base_statements.replace("07-11", "07-17"))
    == ["a:1: the trip has more than one Sat, so write the date"]
}

table BadPlan | line: Str                     | message: Str {
  too_early   | "Fri 16:00 to 18:00 swim"     | "isn't within the trip"
  other_date  | "2027-08-01 swim"             | "isn't within the trip"
  other_day   | "Mon swim"                    | "the trip has no Mon"
  no_time     | "Sat 10:00 to 10:00 swim"     | "after the start"
  backward    | "Sun 10:00 to Sat 11:00 swim" | "after the start"
  bad_clock   | "Sat 10:00 to 25:00 swim"     | "expected a time"
  no_end      | "Sat 10:00 swim"              | "an end time"
  no_activity | "Sat swimm"                   | "no activity called"
  stranger    | "Sat swim with Zed"           | "no person or group called"
  empty_group | "Sat swim with dogs"          | "nobody would take part"
  no_group    | "person Di: swimer"           | "no person or group called"
  not_a_group | "person Di: Ann"              | "not a group"
  same_person | "person ANN"                  | "already declared"
  second_trip | "trip B: 2027-01-01 10:00"    | "already a trip"
}

test "refuses a mistake in the people or the timetable" {
  bad = each(BadPlan.all)
  expect mistakes_in(bad.line) is [message] and message.contains(bad.message)
}

test "two people can't be taken for one" {
  expect mistakes_in("people Di{each(" and", ", Ed And", ", and", " &")} Flo") is [message]
    and message.contains("would count as one person")
  expect trip_of("person Mary Andrews").people.last() == "Mary Andrews"
}

test "nothing but a comma parts two people, and no other list of them is taken for fewer" {
  mark = each("!%&*+/:;<=>?@\\|~，、；＆＋•".char_list())
  listed = each("person Di{mark}Ed", "people Cal, Di{mark} Ed", "people Di {mark} Ed: child")
  expect mistakes_in(listed).size == 1
}

test "a number of people, or a list of them with no commas, isn't taken for one person" {
  listed = each("4", "Di, 2 kids", "Di, ２ kids", "two kids", "Di Ed Flo", "Di. Ed", "Di plus Ed")
  expect mistakes_in("people {listed}").size == 1
}

test "a name may have several words, and the marks that names do" {
  name = each(
    "Mary-Ann",
    "O'Neil",
    "D’Arcy",
    "J. R. Ewing",
    "Sam (cousin)",
    "Kid 2",
    "kid_2",
    "Rex 🐕",
    "Zoe\u{308}",
    "メアリー・アン",
  )
  expect trip_of(each("person {name}", "people Di, {name}")).people.last() == name
}

test "a count of people isn't taken for a name" {
  expect mistakes_in("people 2 adults, 3 kids") is [message]
    and message.contains("would count as one person")
}

test "a group can't be declared again in the plural" {
  expect mistakes_in("group children\nperson Di: children")
    == [`a:1: "children" is already declared, as "child"`]
}

const kitchen = base_statements + """

  unit cup = 240 ml
  reusable stove, cup, 9V battery, sun shade
  consumable egg
  consumable milk: measured in l
  """

test "each need in a line is a rule, in its author's words" {
  trip =
    trip_of("A stove burns 60 ml milk per 2 hours, an egg per 4 children, a cup for Ann", kitchen)
  expect trip.rules.map(rule => rule.text) == [
    "A stove burns 60 ml milk per 2 hours",
    "A stove burns an egg per 4 children",
    "A stove burns a cup for Ann",
  ]
  expect trip.rules.map(rule => (rule.amount, rule.is_per_minute, rule.per_person?.size else 0))
    == [
      (amount.ratio(1, 2000), true, 0),
      (amount.ratio(1, 4), false, 2),
      (amount.whole(1), false, 1),
    ]
}

test "two units may still differ only by a plural" {
  trip =
    trip_of("unit m = 1 g\nunit ms = 2 g\nconsumable salt: measured in g\nswim needs 3 ms salt")
  expect trip.rules[0].amount == amount.whole(6)
}

test "a name may look like a unit, a number or a weekday" {
  trip = trip_of("sun shade needs 2 cups, a cup of milk, 9V battery, 3 9V batteries", kitchen)
  expect trip.rules.map(rule => "{rule.amount} {trip.items[rule.item].name}")
    == ["2 cup", "0.24 milk", "1 9V battery", "3 9V battery"]
}

test "\"spare\" comes just before an item's name, unless it's part of the name" {
  trip = trip_of(
    "shared key, spare key\nswim needs spare stove, 2 Spare cups per child, a cup of spare milk, "
      + "3 spare 9V batteries, a spare key, 2 spare keys, a spare spare key",
    kitchen,
  )
  expect trip.rules.map(rule => "{rule.amount} {trip.items[rule.item].name} {rule.is_spare}") == [
    "1 stove true",
    "2 cup true",
    "0.24 milk true",
    "3 9V battery true",
    "1 spare key false",
    "2 spare key false",
    "1 spare key true",
  ]
}

test "stock belongs to the family, or to each person who's named" {
  trip = trip_of("we have 500 ml milk\neach child has a cup", kitchen)
  expect trip.stock.map(stock => stock.owner) == [none, PersonId(1), PersonId(2)]
  expect trip.stock.map(stock => "{stock.amount}") == ["0.5", "1", "1"]
}

test "one stove between the children isn't counted as one each" {
  expect mistakes_in("the children have a stove", kitchen) is [message] and message.contains("each")
}

test "we never seem to have more than a line says, unless it says that each has it" {
  (name, count) =
    each(("Ann", 1), ("child", 2), ("children", 2), ("dogs", 0), ("person", 3), ("people", 3))
  article = each("", "a ", "The ", "each ", "Each ")
  statement = "{article}{name} {each("has", "have")} 5 cups"
  if article.lower_ascii() == "each " or name == "Ann" {
    expect trip_of(statement, kitchen).stock.sum(stock => stock.amount.rounded_up()) == 5 * count
  } else {
    expect mistakes_in(statement, kitchen).size == 1
  }

  expect trip_of("Everyone has 5 cups", kitchen).stock.size == 3
}

test "a name that isn't declared isn't taken for the plural of another" {
  expect mistakes_in("reusable tub\nswim needs 2 tubes")
    == [`a:2: no item called "tubes" is declared`]
  expect mistakes_in("person Luca\nSat swim with Luca, Lucas")
    == [`a:2: no person or group called "Lucas" is declared`]
}

// Each place where a statement can name someone.
const mentions: List<Text> = [
  "Sat swim with WHO",
  "swim needs a cup for WHO",
  "swim needs a cup per WHO",
  "each WHO has a cup",
]

test "a person has no plural" {
  (one, other) = each(("Luca", "Lucas"), ("Franc", "Frances"), ("Mary", "Maries"))
  (declared, written) = each((one, other), (other, one))
  statements = "person {declared}\n{each(mentions).replace("WHO", written)}"
  expect mistakes_in(statements, kitchen).size == 1
  expect mistakes_in("{statements}\nperson {written}", kitchen).is_empty()
}

test "a person or a group is found by its whole name, however that begins" {
  (declaration, name) = each(
    ("person An Li", "An Li"),
    ("person The Baby", "the baby"),
    ("group A team\nperson Di: A team", "A team"),
    ("group 3 year olds\nperson Di: 3 year olds", "3 year old"),
  )
  others = each("", "group Li, baby, team, year old")
  statement = each(mentions).replace("WHO", name)
  trip = trip_of("{declaration}\n{others}\n{statement}", kitchen)
  named = trip.timetable[1..].flat_map(event => event.people.keys())
    + trip.rules.flat_map(rule => rule.per_person?.keys() else [])
    + trip.stock.filter_map(stock => stock.owner)
  expect named == [PersonId(3)] and trip.rules.all(rule => rule.amount == amount.whole(1))
}

test "An Nguyen's cup doesn't go to all the Nguyens" {
  trip = trip_of("group Nguyen\npeople An Nguyen, Bo: Nguyen\nAn Nguyen has a cup", kitchen)
  expect trip.stock.map(stock => stock.owner) == [PersonId(3)]
}

table BadRule    | line: Str                           | message: Str {
  no_subject     | "stvoe needs an egg"                | "no such activity or item"
  no_item        | "swim needs a towl"                 | "no item called \"towl\""
  no_group       | "swim needs a cup per swimer"       | "no person or group called"
  no_unit        | "swim needs 2 milk"                 | "with a unit, such as l"
  wrong_unit     | "swim needs 2 kg milk"              | "doesn't convert"
  counted        | "swim needs 50 g egg"               | "counted in pieces"
  decimal_comma  | "swim needs 1,5 l milk"             | "expected an item after \"1\""
  last_comma     | "swim needs a cup,"                 | "expected an item"
  nothing        | "swim needs 0 eggs"                 | "can't be for 0"
  per_nobody     | "swim needs an egg per 0 people"    | "can't be per 0"
  gear_per_hour  | "swim needs a cup per hour"         | "only a consumable is used up"
  for_a_time     | "swim needs an egg for 2 hours"     | "no person or group called"
  two_times      | "swim needs an egg per day per day" | "given twice"
  two_groups     | "swim needs an egg per dog for Ann" | "given twice"
  half_owned     | "we have 1/2 stove"                 | "whole pieces"
  no_weather     | "swim needs a cup if rian"          | "no weather called"
  no_degrees     | "swim needs a cup if below ten"     | "whole number of degrees"
  odd_forecast   | "forecast Sat: rian"                | "no weather called"
  stale_forecast | "forecast 2026-07-10: 5 degrees"    | "isn't within the trip"
  no_day         | "forecast tomorrow: 5 degrees"      | "expected a weekday"
  late_verb      | "swim with Ann needs a cup"         | "expected \"needs\""
  person_first   | "each child needs a cup"            | "needs a towel for each child"
  same_name      | "consumable swims"                  | "already an activity"
  spare_nothing  | "swim needs a spare"                | "no item called \"spare\""
  spare_typo     | "swim needs a spare towl"           | "no item called \"towl\""
  spare_twice    | "swim needs a spare spare egg"      | "no item called \"spare egg\""
  spare_unit     | "swim needs 2 spare l milk"         | "no item called"
  spare_subject  | "a spare stove needs an egg"        | "no such activity or item"
  spare_stock    | "we have a spare stove"             | "no item called \"spare stove\""
}

test "refuses a mistaken rule or stock" {
  bad = each(BadRule.all)
  expect mistakes_in(bad.line, kitchen) is [message] and message.contains(bad.message)
}

const example_rules: [u8] = embed "../../examples/camping.pack"
const example_trip: [u8] = embed "../../examples/lake.pack"

fn example_statements() -> List<Statement> {
  statements_in(SourceFile { name: "a", text: concat([example_rules, example_trip]).utf8_lossy() })
}

// Declarations are left out, since a slip there may just give something an odd name.
test "a slip in any word of the example's plans is pointed out, with its line" {
  statements = example_statements()
  declarations = statements.filter(one => one.kind.pass != :plans).map(one => one.text).join("\n")
  words = each(statements.filter(one => one.kind.pass == :plans)).text.words().map(word => "{word}")
  expect mistakes_in(words.join(" "), declarations).is_empty()
  for position in 0..words.size {
    var slipped = copy words
    slipped[position] += "q"
    expect mistakes_in(slipped.join(" "), declarations) is [message]
      and message.starts_with("a:1: ")
  }
}

test "a # and a number after any word of the example is pointed out, with its line" {
  statements = example_statements().map(one => one.text)
  at = each(0..statements.size)
  others = (statements[..at] + statements[at + 1..]).join("\n")
  words = statements[at].words().map(word => "{word}")
  for position in 0..words.size {
    var numbered = copy words
    numbered[position] += [" #4", "#10", "\t#0b", " #２ # two"][(at + position) % 4]
    expect mistakes_in(numbered.join(" "), others)
      .any(message => message.starts_with(`a:1: "#" begins a comment`))
  }
}

test "a comment changes nothing, unless it follows a statement and begins with a digit" {
  comment = each("#", "# 4", "#four", "##4", "#-4", "# shelf #4", "#a#4")
  alone = "{each("", "  ", "\u{feff}", "\u{a0}")}{each(comment, "#1 rule", "#1 #2")}"
  expect trip_of("{alone}\nshared map{each("", " ")}{comment}") == trip_of("shared map")
}
