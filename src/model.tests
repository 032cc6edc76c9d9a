// A model of the whole command, which main.tests compares with what's printed. It steps through the
// trip an hour at a time, counts in sixths, and uses none of the program's code.
const hours = 12
const people: List<Text> = ["Ann", "Ben", "Cy"]
const activities: List<Text> = ["cook", "swim"]
const item_count = 4

// The model keeps an item's needs under each of the three people, and the family's under this.
const family = 3

pub type UpTo3 = Int where 0 <= it <= 3
pub type UpTo7 = Int where 0 <= it <= 7
pub type DrawnKind = shared | reusable | consumable

pub data DrawnItem {
  kind: DrawnKind,
  is_personal: Bool,
  rest: UpTo3,
  package: UpTo3,
  stock: [UpTo3; 4],
}

pub data DrawnRule {
  subject: UpTo7,
  item: UpTo3,
  size: UpTo7,
  per_child: Bool,
  hourly: Bool,
  if_rain: Bool,
}

pub data DrawnEvent { is_swim: Bool, start: UpTo7, length: UpTo3, absent: UpTo3 }

pub data World {
  items: [DrawnItem; item_count],
  rules: [DrawnRule; 7],
  events: [DrawnEvent; 5],
  rain: [Bool; hours],
}

fn DrawnEvent.end(self) -> Int { @start + 1 + @length }
fn DrawnRule.sixths(self) -> Int { 1 + @size }

// Gear may need any later item, so there are no circles. Other rules are for an activity.
fn World.gear_behind(self, rule: DrawnRule) -> Int? {
  gear = rule.subject / 2
  if gear < rule.item and @items[gear].kind is not :consumable { gear } else { none }
}

fn World.is_hourly(self, rule: DrawnRule) -> Bool {
  rule.hourly and @items[rule.item].kind is :consumable
}

// The model doesn't know which piece of gear is which, so it can only follow rain by the hour or by
// the event.
fn World.needs_rain(self, rule: DrawnRule) -> Bool {
  is_by_event = @gear_behind(rule) is none and @items[rule.item].kind is not :reusable
  rule.if_rain and (@is_hourly(rule) or is_by_event)
}

pub fn World.statements(self) -> List<Text> {
  var lines: List<Text> = ["weather rain"]
  for i, item in @items {
    kind = if item.is_personal {
      "personal {item.kind.name}".trim_suffix(" shared")
    } else {
      item.kind.name
    }

    rest: Text = if item.kind is :consumable { "" } else { ", dries in {item.rest} hours" }
    lines.push("{kind} item{i}: sold by the box of {item.package + 1}{rest}")
    for owner, count in item.stock {
      lines.push("{people.get(owner) else "we"} have {count} item{i}")
    }
  }

  for rule in @rules {
    subject = @gear_behind(rule).map(gear => "item{gear}") else activities[rule.subject % 2]
    var line = "{subject} needs {rule.sixths()}/6 item{rule.item}"
    if rule.per_child { line += " per child" }
    if @is_hourly(rule) { line += " per hour" }
    if @needs_rain(rule) { line += " if rain" }
    lines.push(line)
  }

  for event in @events {
    who = people.filter(name => people.find(name) != event.absent).join(", ")
    lines.push("Sat {event.start}:00-{event.end()}:00 {activities[Int(event.is_swim)]} with {who}")
  }

  for hour, is_wet in @rain {
    if is_wet { lines.push("forecast Sat {hour}:00-{hour + 1}:00: rain") }
  }

  lines
}

// How much is wanted in each hour, and how much of that carries on from the hour before.
data Hourly { wanted: [Int; hours] = [0; hours], carried: [Int; hours] = [0; hours] }

data Tally {
  gear: [Hourly; 4] = [Hourly {}; 4],
  consumed: [Int; 4] = [0; 4],
  users: Set<(Int, Int)> = Set(),  // Each is an event and a person.
}

fn during(events: [DrawnEvent]) -> Hourly {
  var busy = Hourly {}
  for hour in 0..hours {
    busy.wanted[hour] = Int(events.any(event => event.start <= hour < event.end()))
    busy.carried[hour] = Int(events.any(event => event.start < hour < event.end()))
  }

  busy
}

fn whole_pieces(sixths: Hourly) -> Hourly {
  var pieces = Hourly {}
  for hour in 0..hours {
    pieces.wanted[hour] = sixths.wanted[hour].ceil_div(6)
    pieces.carried[hour] = sixths.carried[hour].ceil_div(6)
  }

  pieces
}

// Adds a need of `sixths` for each of some things that are in use.
fn World.add(self, edit tally: Tally, rule: DrawnRule, person: Int, sixths: Int, things: Hourly) {
  item = @items[rule.item]
  owner = if item.is_personal { person } else { family }
  for hour in 0..hours {
    (wanted, carried) = (things.wanted[hour], things.carried[hour])
    match item.kind {
      :consumable if @is_hourly(rule) => if @rain[hour] or not @needs_rain(rule) {
        tally.consumed[owner] += sixths * wanted
      }
      :consumable => tally.consumed[owner] += sixths * (wanted - carried)
      :reusable => {
        tally.gear[owner].wanted[hour] += sixths * wanted
        tally.gear[owner].carried[hour] += sixths * carried
      }
      :shared => {
        edit gear = tally.gear[owner]
        if wanted > 0 { gear.wanted[hour] = max(gear.wanted[hour], sixths) }
        if carried > 0 { gear.carried[hour] = max(gear.carried[hour], sixths) }
      }
    }
  }
}

fn World.is_user(self, earlier: [Tally], rule: DrawnRule, e: Int, person: Int) -> Bool {
  event = @events[e]
  if person == event.absent or (rule.per_child and person == 0) { return false }
  if @needs_rain(rule) and not @rain[event.start..event.end()].has(true) { return false }
  gear = @gear_behind(rule) else return Int(event.is_swim) == rule.subject % 2
  earlier[gear].users.has((e, person))
}

fn World.apply(self, edit tally: Tally, earlier: [Tally], rule: DrawnRule) {
  var users = List<(Int, Int)>()
  for e in 0..@events.size {
    for person in 0..people.size {
      if @is_user(earlier, rule, e, person) { users.push((e, person)) }
    }
  }

  tally.users.extend(users)

  item = @items[rule.item]
  is_per_person = rule.per_child or item.is_personal
  if @gear_behind(rule) is some(gear)
      and not rule.per_child
      and (@items[gear].is_personal or not item.is_personal) {
    for owner, sixths in earlier[gear].gear {
      @add(edit tally, rule, owner, rule.sixths(), whole_pieces(sixths))
    }
  } else if is_per_person and item.kind is :reusable {
    for person, own in users.group_by(user => user.1) {
      @add(edit tally, rule, person, rule.sixths(), during(own.map(user => @events[user.0])))
    }
  } else if item.is_personal {
    for (e, person) in users {
      @add(edit tally, rule, person, rule.sixths(), during([@events[e]]))
    }
  } else {
    for e, present in users.group_by(user => user.0) {
      sixths = rule.sixths() * if is_per_person { present.size } else { 1 }
      @add(edit tally, rule, family, sixths, during([@events[e]]))
    }
  }
}

fn Tally.pieces(self, item: DrawnItem, owner: Int) -> Int {
  if item.kind is :consumable { return @consumed[owner].ceil_div(6) }

  pieces = whole_pieces(@gear[owner])
  var most = 0
  for hour in 0..hours {
    var busy = pieces.wanted[hour]
    for put_down in 1..=hour {
      if hour < put_down + item.rest {
        busy += pieces.wanted[put_down - 1] - pieces.carried[put_down]
      }
    }

    most = max(most, busy)
  }

  most
}

// Returns the lines of both lists, with single spaces and no reasons.
pub fn World.lists(self) -> List<Text> {
  var tallies = List<Tally>()
  for i in 0..item_count {
    var tally = Tally {}
    for rule in @rules {
      if rule.item == i { @apply(edit tally, tallies, rule) }
    }

    tallies.push(tally)
  }

  @packing_list(tallies) + @shopping_list(tallies)
}

fn DrawnItem.section(self, owner: Int) -> Text {
  if owner != family { return people[owner] }
  if @kind is :consumable { "Supplies" } else { "Gear" }
}

fn World.packing_list(self, tallies: [Tally]) -> List<Text> {
  var lines: List<Text> = ["PACKING LIST"]
  for section in ["Gear", "Supplies", "Ann", "Ben", "Cy"] {
    for i, item in @items {
      for owner in 0..=family {
        pieces = tallies[i].pieces(item, owner)
        if pieces == 0 or item.section(owner) != section { continue }
        lines.push_unique(section)
        lines.push("[ ] item{i} {pieces}")
      }
    }
  }

  if lines.size == 1 { lines.push("Nothing to pack.") }
  lines
}

fn World.shopping_list(self, tallies: [Tally]) -> List<Text> {
  var lines: List<Text> = ["SHOPPING LIST"]
  for i, item in @items {
    var short = 0
    for owner, stock in item.stock {
      pieces = tallies[i].pieces(item, owner)
      short += if item.is_personal and owner != family {
        max(pieces - stock, 0)
      } else {
        pieces - stock
      }
    }

    size = item.package + 1
    if short > 0 {
      lines.push("[ ] item{i} {short.ceil_div(size)} × box of {size}")
    }
  }

  if lines.size == 1 { lines.push("Nothing to buy.") }
  lines
}
