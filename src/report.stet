// Lays out the packing and shopping lists, and the leftovers.
import unicode
import ./amount { Count }
import ./calendar
import ./demand { Demand, Need }
import ./packing { Lot }
import ./plan { Entry, Plan }
import ./trip { Item, Rule, Trip, whole_trip }

type Row = List<Text>

// The heading, and any warning.
pub fn preamble(trip: Trip, plan: Plan) -> Text {
  if warning(trip, plan) is some(text) { "{heading(trip)}\n{text}" } else { heading(trip) }
}

fn heading(trip: Trip) -> Text {
  dates = "{calendar.full_text(trip.span.start)} to {calendar.full_text(trip.span.end)}"
  "{trip.title}\n{dates}\n{trip.people.join(", ")}\n"
}

fn warning(trip: Trip, plan: Plan) -> Text? {
  if plan.doubts.is_empty() and plan.unmet.is_empty() { return none }

  var text = "THE LISTS MAY BE SHORT\n"
  if not plan.doubts.is_empty() { text += "The forecast doesn't say enough at these times:\n" }
  for rule, minute in plan.doubts {
    text += "  {calendar.minute_text(minute, trip.span)}  {trip.rules[rule].text}\n"
  }

  if not plan.unmet.is_empty() { text += "Nothing is packed for these needs of spares:\n" }
  for rule in plan.unmet { text += "  {trip.rules[rule].text}\n" }
  text
}

pub fn packing_list(trip: Trip, plan: Plan) -> Text {
  if plan.entries.is_empty() { return "PACKING LIST\n\n  Nothing to pack.\n" }

  var gear = List<Row>(), supplies = List<Row>()
  var personal = List.filled(trip.people.size, List<Row>())
  for entry in plan.entries {
    item = trip.items[entry.item]
    for lot in entry.lots {
      rows = checklist_rows(item, item.quantity_text(lot.to_pack), reasons(trip, item, lot))
      match lot.owner {
        some(person) => personal[Int(person)].append(rows)
        none if item.kind is :consumable => supplies.append(rows)
        none => gear.append(rows)
      }
    }
  }

  var text = "PACKING LIST\n{section("Gear", gear)}{section("Supplies", supplies)}"
  for person, rows in personal { text += section(trip.people[person], rows) }
  text
}

fn section(title: Str, rows: [Row]) -> Text {
  if rows.is_empty() { "" } else { "\n{title}\n{unicode.format_table(rows, [:left, :right])}" }
}

// The first reason goes beside the item, and the others go under it.
fn checklist_rows(item: Item, quantity: Str, reasons: [Text]) -> List<Row> {
  require not reasons.is_empty()

  var rows: List<Row> = [["  [ ] {item.name}", quantity, reasons[0]]]
  for reason in reasons[1..] { rows.push(["", "", reason]) }
  rows
}

fn reasons(trip: Trip, item: Item, lot: Lot) -> List<Text> {
  var by_rule = (lot.used?.needs else []).group_by(need => need.rule)
  for need in lot.spare?.needs else [] { by_rule.get_or_insert(need.rule, []).push(need) }
  var lines = lot.rules().map(rule => reason(trip, trip.rules[rule], by_rule[rule]))
  if lot.used is some(used)
      and used.needs.size > 1
      and used.amount.rounded_up() > 1
      and busiest_text(trip, used) is some(busiest) {
    lines.push(busiest)
  }

  lines + spare_lines(item, lot)
}

// Gives the item's margin, and says how much is packed beyond what's used.
pub fn spare_lines(item: Item, lot: Lot) -> List<Text> {
  var lines = List<Text>()
  if item.percent_extra is some(percent) { lines.push("{percent}% extra") }
  if not lot.spares_and_margin.is_zero() {
    lines.push(
      "{item.quantity_text(lot.to_use)} to use, {item.quantity_text(lot.spares_and_margin)} spare"
    )
  }

  lines
}

// More times than this would crowd a line, so they're only counted.
const most_times_listed = 2

// Quotes a rule, and says when its activity happens or which activities need its item.
fn reason(trip: Trip, rule: Rule, needs: [Need]) -> Text {
  causes = needs.flat_map(need => need.usage.causes.map(cause => cause.event))
  events = Set.of(causes).keys().sorted_by(event => trip.timetable[event].span.start)
  activities = Set.of(events.map(event => trip.activities[trip.timetable[event].activity])).keys()
  if activities == [whole_trip] { return rule.text }
  if rule.subject is :item(_) { return "{rule.text} (for {activities.join(", ")})" }
  if events.size > most_times_listed { return "{rule.text} ({events.size} times)" }

  times = events.map(event => calendar.minute_text(trip.timetable[event].span.start, trip.span))
  "{rule.text} ({times.join(", ")})"
}

// Describes the moment that decides how much of some gear to bring.
pub fn busiest_text(trip: Trip, demand: Demand) -> Text? {
  minute = try demand.busiest
  in_use =
    demand.in_use.filter(usage => usage.span.covers(minute)).sum(usage => usage.amount.rounded_up())
  resting = demand.amount.rounded_up() - in_use
  text = "busiest on {calendar.minute_text(minute, trip.span)}: {in_use} in use"
  if resting == 0 { text } else { "{text}, {resting} not ready again yet" }
}

pub fn shopping_list(trip: Trip, plan: Plan) -> Text {
  var rows = List<Row>()
  for entry in plan.entries {
    if entry.purchase.packages == 0 { continue }
    item = trip.items[entry.item]
    subjects = entry.needed_by(trip).map(subject => trip.name_of(subject))
    why = "{subjects.join(", ")}: {balance_text(trip, entry)}"
    rows.append(checklist_rows(item, packages_text(item, entry.purchase.packages), [why]))
  }

  list = if rows.is_empty() { "  Nothing to buy.\n" } else { unicode.format_table(rows, []) }
  "SHOPPING LIST\n\n{list}"
}

pub fn packages_text(item: Item, packages: Count) -> Text {
  package = item.package else return item.quantity_text(amount.whole(packages))
  "{packages} × {package.name} of {item.quantity_text(package.size)}"
}

pub fn balance_text(trip: Trip, entry: Entry) -> Text {
  item = trip.items[entry.item]
  purchase = entry.purchase
  var text = "need {item.quantity_text(purchase.needed)}"
  if not purchase.at_home.is_zero() { text += ", have {item.quantity_text(purchase.at_home)}" }
  if purchase.packages > 0 and not purchase.short_of_it.is_empty() {
    text += " (for {purchase.short_of_it.sorted().map(person => trip.people[person]).join(", ")})"
  }

  text
}

// Makes a file that the next trip can be planned with, so the heading and warning are comments.
pub fn leftovers(trip: Trip, plan: Plan, statements: [Text]) -> Text {
  comments = preamble(trip, plan)
    .lines()
    .map(line => if line.is_empty() { "\n" } else { "# {line}\n" })
    .join("")
  if statements.is_empty() { comments } else { "{comments}\n{statements.join("\n")}\n" }
}
