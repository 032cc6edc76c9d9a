// Generated trips for the family in helpers.tests, and the statements that describe them.

pub const hours = 12
pub const people: List<Text> = ["Ann", "Ben", "Cy"]
pub const activities: List<Text> = ["cook", "swim"]

// An owner is a position in `people`, or else this.
pub const family = 3

pub type UpTo3 = Int where 0 <= it <= 3
pub type UpTo7 = Int where 0 <= it <= 7
pub type DrawnKind = shared | reusable | consumable

pub data DrawnItem {
  kind: DrawnKind,
  is_personal: Bool,
  rest: UpTo3,
  package: UpTo3,
  stock: [UpTo3; 4],
}

pub table Whom | clause: Str {
  anyone       | ""
  person       | " per person"
  child        | " per child"
  ann          | " for Ann"
}

pub data DrawnRule {
  subject: UpTo7,
  item: UpTo3,
  size: UpTo7,
  whom: Whom,
  hourly: Bool,
  if_rain: Bool,
}

pub data DrawnEvent { is_swim: Bool, start: UpTo7, length: UpTo3, absent: UpTo3 }

pub data World {
  items: [DrawnItem; 4],
  rules: [DrawnRule; 7],
  events: [DrawnEvent; 5],
  rain: [Bool; hours],
}

pub fn DrawnEvent.end(self) -> Int { @start + 1 + @length }
pub fn DrawnRule.sixths(self) -> Int { 1 + @size }

// An item may need any later item, so there are no circles. Other rules are for an activity.
pub fn DrawnRule.item_behind(self) -> Int? {
  if @subject / 2 < @item { @subject / 2 } else { none }
}

pub fn DrawnRule.subject_name(self) -> Text {
  @item_behind().map(item => "item{item}") else activities[@subject % 2]
}

pub fn World.is_hourly(self, rule: DrawnRule) -> Bool {
  rule.hourly and @items[rule.item].kind is :consumable
}

pub fn World.rule_text(self, rule: DrawnRule) -> Text {
  var text = "{rule.subject_name()} needs {rule.sixths()}/6 item{rule.item}{rule.whom.clause}"
  if @is_hourly(rule) { text += " per hour" }
  if rule.if_rain { text += " if rain" }
  text
}

pub fn World.statements(self) -> List<Text> {
  var lines: List<Text> = ["weather rain"]
  for i, item in @items {
    kind = if item.is_personal {
      "personal {item.kind.name}".trim_suffix(" shared")
    } else {
      item.kind.name
    }

    rest: Text = if item.kind is :consumable { "" } else { ", dries in {item.rest} hours" }
    lines.push("{kind} item{i}: sold by the box of {item.package + 1}{rest}")
    for owner, count in item.stock {
      lines.push("{people.get(owner) else "we"} have {count} item{i}")
    }
  }

  for rule in @rules { lines.push(@rule_text(rule)) }

  for event in @events {
    who = people.filter(name => people.find(name) != event.absent).join(", ")
    lines.push("Sat {event.start}:00-{event.end()}:00 {activities[Int(event.is_swim)]} with {who}")
  }

  for hour, is_wet in @rain {
    if is_wet { lines.push("forecast Sat {hour}:00-{hour + 1}:00: rain") }
  }

  lines
}
