// Generated trips for the family in helpers.tests, and the statements that describe them.

// Hours are counted from the midnight before the trip, which is from Fri 17:00 to Sun 14:00.
const arrival = 17
pub const hours = 48 + 14
const days: List<Text> = ["Fri", "Sat", "Sun"]

pub const people: List<Text> = ["Ann", "Ben", "Cy"]
pub const activities: List<Text> = ["cook", "swim"]

// An owner is a position in `people`, or else this.
pub const family = 3

pub type UpTo3 = Int where 0 <= it <= 3
pub type UpTo7 = Int where 0 <= it <= 7
pub type DrawnKind = shared | reusable | consumable

// An item is listed in one unit, and its amounts are written in another. There are `count` of those
// in `per` of these.
pub table DrawnUnit | written: Str | count: Int | per: Int {
  g                 | "kg"         | 1          | 1000
  kg                | "g"          | 1000       | 1
  ml                | "ml"         | 1          | 1
  l                 | "cups"       | 1000       | 240
  cup               | "spoon"      | 16         | 1
}

pub data DrawnItem {
  kind: DrawnKind,
  is_personal: Bool,
  rest: UpTo3,
  unit: DrawnUnit?,
  package: UpTo3?,
  margin: UpTo7?,
  stock: [UpTo3; 4],
}

pub table Whom | clause: Str {
  anyone       | ""
  person       | " per person"
  child        | " per child"
  adult        | " per adult"
  ann          | " for Ann"
  children     | " for each child"
}

pub data DrawnRule {
  subject: UpTo7,
  item: UpTo3,
  size: UpTo7,
  whom: Whom,
  hourly: Bool,
  purpose: UpTo3,
  condition: [[DrawnTest?; 2]; 2]?,
}

pub type DrawnTest = rain | wind | below(Temperature) | above(Temperature)
pub type Temperature = Int where -1 <= it <= 2

pub type TimeForm = saturday | from_friday | overnight | whole_day | daily | daily_overnight
pub data DrawnTime { form: TimeForm, start: UpTo7, length: UpTo3 }
pub data Hours { start: Int, end: Int }

pub data DrawnEvent { is_swim: Bool, time: DrawnTime, absent: UpTo3 }
pub data DrawnForecast { time: DrawnTime, rain: Bool, wind: Bool, degrees: [Temperature; 2]? }

pub data World {
  items: [DrawnItem; 4],
  rules: [DrawnRule; 10],
  events: [DrawnEvent; 5],
  forecasts: [DrawnForecast?; 6],
}

pub fn DrawnItem.measure(self) -> DrawnUnit? {
  if @kind is :consumable { @unit } else { none }
}

pub fn DrawnItem.eighths_extra(self) -> Int? {
  if @kind is :consumable { @margin.map(margin => 1 + 2 * margin) } else { none }
}

// What's measured may be at home in halves of a unit.
pub fn DrawnItem.sixths_owned(self, owner: Int) -> Int {
  @stock[owner] * if @measure() is none { 6 } else { 3 }
}

fn DrawnItem.written(self, sixths: Int) -> Text {
  unit = @measure() else return "{sixths}/6"
  "{sixths * unit.count}/{6 * unit.per} {unit.written}"
}

fn DrawnItem.declaration(self, name: Str) -> Text {
  var properties = List<Text>()
  if @package is some(size) {
    properties.push("sold by the box of {@written(6 * (size + 1))}")
  }

  if @measure() is some(unit) { properties.push("measured in {unit.name}") }
  if @eighths_extra() is some(eighths) { properties.push("{100 * eighths}/8% extra") }
  if @kind is not :consumable { properties.push("dries in {@rest} hours") }
  kind: Text = if @is_personal {
    "personal {@kind.name}".trim_suffix(" shared")
  } else {
    @kind.name
  }

  "{kind} {name}: {properties.join(", ")}".trim_suffix(": ")
}

pub fn time_text(hour: Int) -> Text { "{days[hour / 24]} {(hour % 24).zero_pad(2)}:00" }

// Returns how a time is written, and what it means. Most are in the afternoon, so that they overlap
// each other and the ends of the trip.
pub fn DrawnTime.spelled(self) -> (Text, List<Hours>) {
  start = 12 + @start
  (later, earlier) = (start + 1 + @length, start - 1 - @length)
  match @form {
    :saturday => ("Sat {start}:00-{later}:00", on_days([1], start, later))
    :from_friday =>
      ("Fri {arrival + @length}:00 to Sat {start}:00", on_days([0], arrival + @length, 24 + start))
    :overnight => ("2027-07-10 {start}:00 to {@length}:00", on_days([1], start, 24 + @length))
    :whole_day => (days[start % 3], on_days([start % 3], 0, 24))
    :daily => ("daily {start}:00 to {later}:00", on_days([0, 1, 2], start, later))
    :daily_overnight =>
      ("daily {start}:00 to {earlier}:00", on_days([-1, 0, 1, 2], start, 24 + earlier))
  }
}

fn on_days(numbers: [Int], start: Int, end: Int) -> List<Hours> {
  numbers
    .map(day => Hours { start: max(24 * day + start, arrival), end: min(24 * day + end, hours) })
    .filter(when => when.start < when.end)
}

// With no alternatives, a rule has no condition.
pub fn DrawnRule.alternatives(self) -> List<List<DrawnTest>> {
  condition = @condition else return []
  condition.map(tests => tests.filter_map(drawn => drawn)).filter(tests => not tests.is_empty())
}

fn DrawnTest.written(self) -> Text {
  match self {
    :rain => "rain"
    :wind => "wind"
    :below(limit) => "below {limit} degrees"
    :above(limit) => "above {limit} degrees"
  }
}

fn DrawnForecast.statement(self) -> Text {
  var parts = List<Text>()
  if @rain { parts.push("rain") }
  if @degrees is some([first, second]) { parts.push("{first} to {second} degrees") }
  if @wind { parts.push("wind") }
  if parts.is_empty() { parts.push("sun") }
  "forecast {@time.spelled().0}: {parts.join(", ")}"
}

pub fn DrawnRule.sixths(self) -> Int { 1 + @size }

// About one rule in four asks for spares.
pub fn DrawnRule.is_spare(self) -> Bool { @purpose == 2 }

// An item may need any later item, so there are no circles. Other rules are for an activity.
pub fn DrawnRule.item_behind(self) -> Int? {
  if @subject / 2 < @item { @subject / 2 } else { none }
}

pub fn DrawnRule.subject_name(self) -> Text {
  @item_behind().map(item => "item{item}") else activities[@subject % 2]
}

pub fn World.is_hourly(self, rule: DrawnRule) -> Bool {
  rule.hourly and @items[rule.item].kind is :consumable
}

pub fn World.rule_text(self, rule: DrawnRule) -> Text {
  quantity = @items[rule.item].written(rule.sixths()) + if rule.is_spare() { " spare" } else { "" }
  var text = "{rule.subject_name()} needs {quantity} item{rule.item}{rule.whom.clause}"
  if @is_hourly(rule) { text += " per hour" }
  alternatives = rule.alternatives().map(tests => tests.map(drawn => drawn.written()).join(" and "))
  if not alternatives.is_empty() { text += " if {alternatives.join(" or ")}" }
  text
}

pub fn World.statements(self) -> List<Text> {
  var lines: List<Text> = ["weather sun, rain, wind"]
  for i, item in @items {
    lines.push(item.declaration("item{i}"))
    for owner in 0..=family {
      lines.push(
        "{people.get(owner) else "we"} have {item.written(item.sixths_owned(owner))} item{i}"
      )
    }
  }

  lines.extend(["unit cup = 0.24 l", "unit spoon = 1/16 cup"])
  for rule in @rules { lines.push(@rule_text(rule)) }

  for event in @events {
    who = people.filter(name => people.find(name) != event.absent).join(", ")
    lines.push("{event.time.spelled().0} {activities[Int(event.is_swim)]} with {who}")
  }

  for forecast in @forecasts {
    if forecast is some(given) { lines.push(given.statement()) }
  }

  lines
}
