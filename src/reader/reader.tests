fn trip_of(text: Str) -> Trip { read_trip([SourceFile { name: "a", text }]) }

fn mistakes_in(text: Str) -> List<Text> {
  _ = trip_of(text) catch e { return e.messages }
  []
}

test "reads each kind of item" {
  trip = trip_of(
    "shared map, first aid kit\nReusable stove\nconsumable egg\n"
      + "personal towel\npersonal reusable battery\npersonal consumable sock"
  )
  expect trip.items.map(item => "{item.name} {item.kind.name} {item.is_personal}") == [
    "map shared false",
    "first aid kit shared false",
    "stove reusable false",
    "egg consumable false",
    "towel shared true",
    "battery reusable true",
    "sock consumable true",
  ]
}

test "reads an item's properties, with units that are declared later" {
  trip = trip_of(
    "consumable milk: sold by the jug of 1 l, measured in cups\nunit cup = 0.25 l\n"
      + "personal towel: dries in 1.5 hours"
  )
  expect trip.items[0].package == Package { name: "jug", size: amount.whole(4) }
  expect trip.items[1].rest_minutes == 90
}

test "skips comments, full stops, odd spaces and a byte-order mark" {
  trip = trip_of("\u{feff}# Gear\r\n\r\n\tshared road\u{a0} map.  # the new one\r\n")
  expect trip.items.map(item => item.name) == ["road map"]
}

test "reports every mistaken declaration with its line" {
  expect mistakes_in("shared map\n\nshared Map\nshared") == [
    `a:3: "Map" is already declared`,
    "a:4: expected an item's name, but found the end of the line",
  ]
}

table BadDeclaration | line: Str                                  | message: Str {
  no_keyword         | "stove"                                    | "expected a declaration"
  control            | "shared m\u{1b}ap"                         | "control character"
  reserved_word      | "shared bag for rubbish"                   | "but found \"for rubbish\""
  both_kinds         | "personal shared hat"                      | "can't be shared"
  measured_gear      | "reusable rope: measured in kg"            | "only a consumable has a unit"
  dried_food         | "consumable egg: dries in 1 day"           | "never ready again"
  no_time_unit       | "reusable pan: dries in 6"                 | "minutes, hours or days"
  repeated           | "shared a: dries in 1 day, dries in 1 day" | "given twice"
  no_property        | "shared map: blue"                         | "but found \"blue\""
  empty_package      | "consumable egg: sold by the box of 0"     | "can't be 0"
  broken_package     | "consumable egg: sold by the box of 2.5"   | "whole number"
  no_size            | "consumable egg: sold by the box"          | "a name and a size"
  unknown_unit       | "consumable oil: measured in pints"        | "no unit called"
  bare_unit          | "unit dozen = 12"                          | "in another unit"
  huge_unit          | "unit heap = 999999999999999999 kg"        | "too many digits"
}

test "refuses a mistaken declaration" {
  bad = each(BadDeclaration.all)
  expect mistakes_in(bad.line) is [message] and message.contains(bad.message)
}
