const weekend = """
  trip Lake: 2027-07-09 17:00 to 2027-07-11 14:00
  group child, dog
  person Ann
  people Ben, Cy: child
  activity swim, sleep
  """

fn trip_of(text: Str, base: Str = weekend) -> Trip {
  read_trip([SourceFile { name: "base", text: base }, SourceFile { name: "a", text }])
}

fn mistakes_in(text: Str, base: Str = weekend) -> List<Text> {
  _ = trip_of(text, base) catch e { return e.messages }
  []
}

test "reads each kind of item" {
  trip = trip_of(
    "shared map, first aid kit\nReusable stove\nconsumable egg\n"
      + "personal towel\npersonal reusable battery\npersonal consumable sock"
  )
  expect trip.items.map(item => "{item.name} {item.kind.name} {item.is_personal}") == [
    "map shared false",
    "first aid kit shared false",
    "stove reusable false",
    "egg consumable false",
    "towel shared true",
    "battery reusable true",
    "sock consumable true",
  ]
}

test "reads an item's properties, with units that are declared later" {
  trip = trip_of(
    "consumable milk: sold by the jug of 1 l, measured in cups\nunit cup = 0.25 l\n"
      + "personal towel: dries in 1.5 hours"
  )
  expect trip.items[0].package == Package { name: "jug", size: amount.whole(4) }
  expect trip.items[1].rest_minutes == 90
}

test "skips comments, full stops, odd spaces and a byte-order mark" {
  trip = trip_of("\u{feff}# Gear\r\n\r\n\tshared road\u{a0} map.  # the new one\r\n")
  expect trip.items.map(item => item.name) == ["road map"]
}

test "reports every mistaken declaration with its line" {
  expect mistakes_in("shared map\n\nshared Map\nshared") == [
    `a:3: "Map" is already declared`,
    "a:4: expected an item's name, but found the end of the line",
  ]
}

table BadDeclaration | line: Str                                  | message: Str {
  no_keyword         | "stove"                                    | "expected a declaration"
  control            | "shared m\u{1b}ap"                         | "control character"
  reserved_word      | "shared bag for rubbish"                   | "but found \"for rubbish\""
  both_kinds         | "personal shared hat"                      | "can't be shared"
  measured_gear      | "reusable rope: measured in kg"            | "only a consumable has a unit"
  dried_food         | "consumable egg: dries in 1 day"           | "never ready again"
  no_time_unit       | "reusable pan: dries in 6"                 | "minutes, hours or days"
  repeated           | "shared a: dries in 1 day, dries in 1 day" | "given twice"
  no_property        | "shared map: blue"                         | "but found \"blue\""
  empty_package      | "consumable egg: sold by the box of 0"     | "can't be 0"
  broken_package     | "consumable egg: sold by the box of 2.5"   | "whole number"
  no_size            | "consumable egg: sold by the box"          | "a name and a size"
  unknown_unit       | "consumable oil: measured in pints"        | "no unit called"
  bare_unit          | "unit dozen = 12"                          | "in another unit"
  huge_unit          | "unit heap = 999999999999999999 kg"        | "too many digits"
}

test "refuses a mistaken declaration" {
  bad = each(BadDeclaration.all)
  expect mistakes_in(bad.line) is [message] and message.contains(bad.message)
}

fn events_of(text: Str, base: Str = weekend) -> List<Text> {
  trip = trip_of(text, base)
  trip.timetable[1..].map(event => {
    people = event.people.map(person => trip.people[person]).join("+")
    "{calendar.span_text(event.span, trip.span)} {trip.activities[event.activity]} {people}"
  })
}

test "reads who takes part, and counts each of them once" {
  expect events_of(each("Sat 10:00 to 11:30 swim", "2027-07-10 10:00-11:30 swim with everyone"))
    == ["Sat 10:00 to 11:30 swim Ann+Ben+Cy"]
  expect events_of("Sat 10:00 to 11:30 swim with Cy, children")
    == ["Sat 10:00 to 11:30 swim Cy+Ben"]
}

test "an event may run past midnight" {
  expect events_of("Fri 22:00 to {each("07:00", "Sat 07:00")} sleep with Ann")
    == ["Fri 22:00 to Sat 07:00 sleep Ann"]
}

test "whole days and daily events are cut to fit the trip" {
  expect events_of("Sun swim with Ann") == ["Sun 00:00 to 14:00 swim Ann"]
  expect events_of("daily 13:00 to 15:00 swim with Ann")
    == ["Sat 13:00 to 15:00 swim Ann", "Sun 13:00 to 14:00 swim Ann"]

  late_arrival = weekend.replace("2027-07-09 17:00", "2027-07-11 01:00")
  expect events_of("daily 22:00 to 07:00 sleep with Ann", late_arrival)
    == ["Sun 01:00 to 07:00 sleep Ann"]
}

test "there has to be a trip, and someone on it" {
  expect mistakes_in("person Ann", "")[0].starts_with("no file says when the trip is")
  expect mistakes_in(weekend.lines()[0], "")[0].starts_with("nobody is coming")
  expect mistakes_in("trip A: 2027-02-30 10:00 to 2027-03-01 10:00", "")[0].contains("a real date")
}

test "a weekday has to name one day" {
  expect mistakes_in("Sat swim", weekend.replace("07-11", "07-17"))
    == ["a:1: the trip has more than one Sat, so write the date"]
}

table BadPlan | line: Str                     | message: Str {
  too_early   | "Fri 16:00 to 18:00 swim"     | "isn't within the trip"
  other_date  | "2027-08-01 swim"             | "isn't within the trip"
  other_day   | "Mon swim"                    | "the trip has no Mon"
  no_time     | "Sat 10:00 to 10:00 swim"     | "after the start"
  backward    | "Sun 10:00 to Sat 11:00 swim" | "after the start"
  bad_clock   | "Sat 10:00 to 25:00 swim"     | "expected a time"
  no_end      | "Sat 10:00 swim"              | "an end time"
  no_activity | "Sat swimm"                   | "no activity called"
  stranger    | "Sat swim with Zed"           | "no person or group called"
  empty_group | "Sat swim with dogs"          | "nobody would take part"
  no_group    | "person Di: swimer"           | "no person or group called"
  not_a_group | "person Di: Ann"              | "not a group"
  second_trip | "trip B: 2027-01-01 10:00"    | "already a trip"
}

test "refuses a mistake in the people or the timetable" {
  bad = each(BadPlan.all)
  expect mistakes_in(bad.line) is [message] and message.contains(bad.message)
}
