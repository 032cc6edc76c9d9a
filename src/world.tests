// Generated trips for the family in helpers.tests, and the statements that describe them.

pub const hours = 12
pub const people: List<Text> = ["Ann", "Ben", "Cy"]
pub const activities: List<Text> = ["cook", "swim"]

// An owner is a position in `people`, or else this.
pub const family = 3

pub type UpTo3 = Int where 0 <= it <= 3
pub type UpTo7 = Int where 0 <= it <= 7
pub type DrawnKind = shared | reusable | consumable

// An item is listed in one unit, and its amounts are written in another. There are `count` of those
// in `per` of these.
pub table DrawnUnit | written: Str | count: Int | per: Int {
  g                 | "kg"         | 1          | 1000
  kg                | "g"          | 1000       | 1
  ml                | "ml"         | 1          | 1
  l                 | "cups"       | 1000       | 240
  cup               | "spoon"      | 16         | 1
}

pub data DrawnItem {
  kind: DrawnKind,
  is_personal: Bool,
  rest: UpTo3,
  unit: DrawnUnit?,
  package: UpTo3?,
  stock: [UpTo3; 4],
}

pub table Whom | clause: Str {
  anyone       | ""
  person       | " per person"
  child        | " per child"
  ann          | " for Ann"
}

pub data DrawnRule {
  subject: UpTo7,
  item: UpTo3,
  size: UpTo7,
  whom: Whom,
  hourly: Bool,
  if_rain: Bool,
}

pub data DrawnEvent { is_swim: Bool, start: UpTo7, length: UpTo3, absent: UpTo3 }

pub data World {
  items: [DrawnItem; 4],
  rules: [DrawnRule; 7],
  events: [DrawnEvent; 5],
  rain: [Bool; hours],
}

pub fn DrawnItem.measure(self) -> DrawnUnit? {
  if @kind is :consumable { @unit } else { none }
}

// What's measured may be at home in halves of a unit.
pub fn DrawnItem.sixths_owned(self, owner: Int) -> Int {
  @stock[owner] * if @measure() is none { 6 } else { 3 }
}

fn DrawnItem.written(self, sixths: Int) -> Text {
  unit = @measure() else return "{sixths}/6"
  "{sixths * unit.count}/{6 * unit.per} {unit.written}"
}

fn DrawnItem.declaration(self, name: Str) -> Text {
  var properties = List<Text>()
  if @package is some(size) {
    properties.push("sold by the box of {@written(6 * (size + 1))}")
  }

  if @measure() is some(unit) { properties.push("measured in {unit.name}") }
  if @kind is not :consumable { properties.push("dries in {@rest} hours") }
  kind: Text = if @is_personal {
    "personal {@kind.name}".trim_suffix(" shared")
  } else {
    @kind.name
  }

  "{kind} {name}: {properties.join(", ")}".trim_suffix(": ")
}

pub fn DrawnEvent.end(self) -> Int { @start + 1 + @length }
pub fn DrawnRule.sixths(self) -> Int { 1 + @size }

// An item may need any later item, so there are no circles. Other rules are for an activity.
pub fn DrawnRule.item_behind(self) -> Int? {
  if @subject / 2 < @item { @subject / 2 } else { none }
}

pub fn DrawnRule.subject_name(self) -> Text {
  @item_behind().map(item => "item{item}") else activities[@subject % 2]
}

pub fn World.is_hourly(self, rule: DrawnRule) -> Bool {
  rule.hourly and @items[rule.item].kind is :consumable
}

pub fn World.rule_text(self, rule: DrawnRule) -> Text {
  quantity = @items[rule.item].written(rule.sixths())
  var text = "{rule.subject_name()} needs {quantity} item{rule.item}{rule.whom.clause}"
  if @is_hourly(rule) { text += " per hour" }
  if rule.if_rain { text += " if rain" }
  text
}

pub fn World.statements(self) -> List<Text> {
  var lines: List<Text> = ["weather rain"]
  for i, item in @items {
    lines.push(item.declaration("item{i}"))
    for owner in 0..=family {
      lines.push(
        "{people.get(owner) else "we"} have {item.written(item.sixths_owned(owner))} item{i}"
      )
    }
  }

  lines.extend(["unit cup = 0.24 l", "unit spoon = 1/16 cup"])
  for rule in @rules { lines.push(@rule_text(rule)) }

  for event in @events {
    who = people.filter(name => people.find(name) != event.absent).join(", ")
    lines.push("Sat {event.start}:00-{event.end()}:00 {activities[Int(event.is_swim)]} with {who}")
  }

  for hour, is_wet in @rain {
    if is_wet { lines.push("forecast Sat {hour}:00-{hour + 1}:00: rain") }
  }

  lines
}
