import ../helpers { needed, weekend }

test "gear calls for more gear, and what isn't needed stays home" {
  rules = "consumable fuel: measured in g; reusable stove, canoe; "
    + "cook needs a stove; stove burns 90 g fuel per hour; swim needs a canoe"
  expect needed(rules) == ""
  expect needed("{rules}; Sat 8:00-9:00 cook; Sat 9:00-9:20 cook") == "120 fuel, 1 stove"
  expect needed("{rules}; Sat 8:00-9:00 cook; Sat 8:59-9:19 cook") == "120 fuel, 2 stove"
}

test "a second towel is needed only while the first is wet" {
  rules = "personal towel: dries in 5 hours; swim needs a towel; Sat 10:00-11:00 swim"
  expect needed("{rules}; Sat 15:59-17:00 swim with Ben; Sat 16:00-17:00 swim with Cy")
    == "1 towel (Ann), 2 towel (Ben), 1 towel (Cy)"
}

test "parts of a tent combine, and whole tents need pegs but share a mallet" {
  rules = "reusable tent, peg; shared mallet; tent needs 8 pegs, a mallet; "
    + "Fri 20:00-07:00 sleep with children; Fri 22:00-08:00 sleep with Ann"
  expect needed("{rules}; sleep needs a tent per 3 people") == "1 tent, 8 peg, 1 mallet"
  expect needed("{rules}; sleep needs a tent per 2 people") == "2 tent, 16 peg, 1 mallet"
}

test "gear knows who is using it" {
  rules = "reusable canoe, paddle; personal life jacket; swim needs a canoe; "
    + "canoe needs a paddle per adult, a life jacket"
  expect needed("{rules}; Sat swim with Ann, Cy")
    == "1 canoe, 1 paddle, 1 life jacket (Ann), 1 life jacket (Cy)"
}

// Who is in each of some overlapping swims, which begin an hour apart.
type Crew = ann | children | ann_and_ben | everyone

test "whoever is in a canoe gets what it calls for, however canoes are counted" (crews: [Crew; 3]) {
  (counting, counted) = each(
    ("", "Ann Ben Cy"),
    ("per 2 people", "Ann Ben Cy"),
    ("per adult", "Ann"),
    ("per 2 children", "Ben Cy"),
    ("per Cy", "Cy"),
  )
  var statements = "{each("shared", "reusable")} canoe; reusable trailer; personal jacket, float; "
    + "swim needs a trailer; {each("swim", "trailer")} needs a canoe {counting}; "
    + "canoe needs a jacket, a float per child"
  var afloat = Set<Text>()
  for hour, crew in crews {
    people: List<Text> = match crew {
      :ann => ["Ann"]
      :children => ["Ben", "Cy"]
      :ann_and_ben => ["Ann", "Ben"]
      :everyone => ["Ann", "Ben", "Cy"]
    }

    statements += "; Sat {9 + hour}:00-{11 + hour}:00 swim with {people.join(", ")}"
    if people.any(name => counted.contains(name)) { afloat.extend(people) }
  }

  found = needed(statements)
  for name in ["Ann", "Ben", "Cy"] {
    expect found.contains("1 jacket ({name})") == afloat.has(name)
    expect found.contains("1 float ({name})") == (afloat.has(name) and name != "Ann")
  }
}

test "a canoe that one child keeps from a windy swim is for everyone in the next" {
  rules = "weather wind; reusable canoe; personal jacket; canoe needs a jacket; "
    + "swim needs a canoe {each("per child", "per person")} if wind; forecast Sat 9:00-10:00: wind"
  expect needed("{rules}; Sat 9:00-11:00 swim with Cy; Sat 10:00-12:00 swim with Ben, Cy")
    == "1 canoe, 1 jacket (Cy), 1 jacket (Ben)"
}

test "someone who uses gear for two things at once is one person" {
  rules =
    "shared table; reusable chair; consumable napkin; cook needs a table; swim needs a table; "
      + "table needs a chair per person, a napkin per person"
  expect needed("{rules}; Sat 8:00-9:00 cook; Sat 8:30-9:30 swim") == "1 table, 3 chair, 6 napkin"
}

test "two reasons for a personal item are one item, unless it's declared reusable" {
  rules = "personal torch, radio; personal reusable battery; Sat sleep; "
    + "trip needs a torch for Ann, a radio for Ann; sleep needs a torch for Ann; "
    + "torch needs 3 batteries; radio needs 2 batteries"
  expect needed(rules) == "1 torch (Ann), 1 radio (Ann), 5 battery (Ann)"
}

test "a consumable's rules apply to each piece, or to each time that it's measured out" {
  rules = "consumable sausage, bun, filter; consumable coffee: measured in g; shared tongs; "
    + "cook needs 2 sausages per person, 30 g coffee; sausage needs a bun, tongs; "
    + "coffee needs a filter; daily 8:00-9:00 cook"
  expect needed(rules) == "12 sausage, 12 bun, 2 filter, 60 coffee, 1 tongs"
}

// The ways in which an activity can come to need coffee.
table Route | need: Str {
  direct    | "20 g coffee"
  by_people | "5 g coffee per person"
  own_pot   | "a pot"
  both      | "a pot, 20 g coffee"
  pots      | "a pot per person"
  lids      | "2 lids"
  part_pan  | "a pan per 4 people"
  kettle    | "a kettle"
  mugs      | "a mug"
  capsule   | "1/2 capsule"
}

type PartySize = Int where 1 <= it <= 4

// Each party starts `step` minutes after the one before.
fn outings(parties: [(Route, PartySize)], step: Int) -> Text {
  var statements = "consumable coffee, water: measured in g; consumable filter, capsule, tablet; "
    + "reusable pot, pan, lid, flask; shared kettle; personal mug; lid needs a pot; "
    + "coffee needs a filter, a flask, 200 g water; water needs a tablet"
  for gear in ["pot", "pan", "kettle", "mug", "capsule"] {
    statements += "; {gear} uses 9 g coffee"
  }

  for i, (route, size) in parties {
    people = List.filled_by(size, n => "P{i}x{n}").join(", ")
    statements += "; people {people}; activity outing{i}; outing{i} needs {route.need}"
    statements += "; Sat 10:0{i * step}-12:00 outing{i} with {people}"
  }

  statements
}

test "entries with the same times need just what they would a minute apart" (
  parties: [(Route, PartySize); 5],
) {
  expect needed(outings(parties, 0)) == needed(outings(parties, 1))
}

test "a piece that entries share is no extra use, and doesn't join their own uses" {
  rules = "consumable filter; consumable coffee: measured in g; shared kettle; "
    + "kettle uses 1 g coffee; coffee needs a filter; cook needs a kettle; swim needs a kettle; "
    + "Sat 8:00-9:00 cook with Ann; Sat 8:00-9:00 swim with Ben"
  expect needed(rules) == "1 filter, 1 coffee, 1 kettle"
  expect needed("{rules}; cook needs 1 g coffee; swim needs 1 g coffee")
    == "2 filter, 3 coffee, 1 kettle"
}

test "a shorter entry along the way neither parts one use nor joins two" {
  rules = "consumable filter; consumable coffee: measured in g; reusable pot; "
    + "pot uses 1 g coffee; coffee needs a filter; cook needs a pot per person; "
    + "Sat 8:00-10:00 cook with Ann; Sat 8:30-9:00 cook with Ann, Ben"
  expect needed("{rules}; Sat 8:00-10:00 cook with Ben") == "2 filter, 2 coffee, 2 pot"
  expect needed("{rules}; cook needs 1 g coffee") == "2 filter, 4 coffee, 2 pot"
}

fn diamonds(count: Int) -> Text {
  var rules = "reusable top0; trip needs top0"
  for i in 0..count {
    rules += "; reusable left{i}, right{i}, top{i + 1}; top{i} needs left{i}, right{i}"
    rules += "; left{i} needs top{i + 1}; right{i} needs top{i + 1}"
  }

  rules
}

test "rules that branch and join are quick, until the amounts are too large" {
  expect needed(diamonds(50)).ends_with(", {1 << 50} top50")
  expect needed(diamonds(70)) fails Uncountable { .. }
}

test "rules can't go round in a circle" {
  expect needed("shared x; x needs x") fails CircularRules { rules: [_] }
  expect needed("shared x, y; x needs y; y needs x") fails CircularRules { .. }
  expect needed("shared x; x needs a spare x") fails CircularRules { rules: [_] }
  expect needed("shared x, y; x needs y; y needs a spare x") fails CircularRules { .. }
}

test "two showers call for a thing once, and a rate runs only while they last" {
  rules = "weather rain; consumable poncho, wipe; Sat 10:00-16:00 swim; "
    + "swim needs a poncho if rain, 6 wipes per hour if rain"
  expect needed("{rules}; forecast Sat 9:00-10:30: rain; forecast Sat 13:00-14:00: rain")
    == "1 poncho, 9 wipe"
  expect needed("{rules}; forecast Sat: rain; forecast Sat 13:00-14:00: rain")
    == "1 poncho, 36 wipe"
  expect needed("{rules}; forecast Sat 16:00-17:00: rain") == ""
}

test "temperatures are compared strictly, and tests joined by \"and\" have to hold together" {
  rules = "weather rain, snow; shared heater, fan; Sat sleep; "
    + "sleep needs a heater if snow or rain and below -2 degrees, a fan if above 25 degrees"
  expect needed("{rules}; forecast Sat: rain, -2 to 25 degrees") == ""
  expect needed("{rules}; forecast Sat: rain, 26 to -3 degrees") == "1 heater, 1 fan"
  expect needed("{rules}; forecast Sat 1:00-2:00: rain; forecast Sat 2:00-3:00: -9 degrees") == ""
  expect needed("{rules}; forecast Sat: snow") == "1 heater"
}

fn doubts_in(statements: Str) -> List<Text> {
  trip = weekend(statements)
  expand(trip).doubts.map((_, minute) => calendar.minute_text(minute, trip.span))
}

test "a gap in the forecast is noted only if it could matter" {
  gear = "weather rain, sun; shared tarp; consumable cream; forecast Fri: sun"
  expect doubts_in("{gear}; trip needs a tarp if rain") == ["Sat 00:00"]
  expect doubts_in("{gear}; trip needs a tarp if below 5") == ["Fri 17:00"]
  expect doubts_in("{gear}; trip needs cream per day if sun") == ["Sat 00:00"]
  expect doubts_in("{gear}; trip needs a tarp if sun").is_empty()
  expect doubts_in("{gear}; Fri cook; cook needs a tarp if rain and below 5").is_empty()
}
