// Traces one item back to the timetable, a need at a time.
import unicode
import ./calendar
import ./demand { Need }
import ./packing { Lot }
import ./plan { Entry, Plan }
import ./report
import ./trip { Item, ItemId, Kind, Trip }

// Explains the item, and then each item that led to it.
pub fn why(trip: Trip, plan: Plan, item: ItemId) -> Text {
  entries = Map.of(plan.entries, entry => (entry.item, entry))
  if not entries.has(item) { return why_not(trip, item) }

  var parts = List<Text>(), seen = Set.of([item]), waiting = Deque<ItemId>()
  waiting.push_back(item)
  while waiting.pop_front() is some(next) {
    parts.push(entry_text(trip, entries[next]))
    for subject in entries[next].needed_by(trip) {
      if subject is :item(earlier) and seen.add(earlier) { waiting.push_back(earlier) }
    }
  }

  parts.join("\n")
}

fn why_not(trip: Trip, item: ItemId) -> Text {
  name = trip.items[item].name
  lines = trip.rules.filter(rule => rule.item == item).map(rule => "  {rule.place}: {rule.text}\n")
  if lines.is_empty() { return "{name}: not needed, since no rule calls for it\n" }
  "{name}: not needed, since none of these rules applies to this trip\n{lines.join("")}"
}

fn entry_text(trip: Trip, entry: Entry) -> Text {
  item = trip.items[entry.item]
  packages = entry.purchase.packages
  to_buy = if packages == 0 { "nothing" } else { report.packages_text(item, packages) }
  entry.lots.map(lot => lot_text(trip, item, lot)).join("")
    + "{item.name}: buy {to_buy}; {report.balance_text(trip, entry)}\n"
}

table how_needs_combine(kind: Kind) -> Str {
  :consumable => "all of these add up"
  :reusable   => "those at the same time add up"
  :shared     => "those at the same time share"
}

fn lot_text(trip: Trip, item: Item, lot: Lot) -> Text {
  owner = lot.owner.map(person => " for {trip.people[person]}") else ""
  var how: Text = how_needs_combine(item.kind)
  if lot.spare is not none { how += ", with the most spares at one time on top" }
  rows = need_rows(trip, item, lot.used?.needs else [], "")
    + need_rows(trip, item, lot.spare?.needs else [], " spare")

  var notes = report.spare_lines(item, lot)
  if lot.used is some(used) and report.busiest_text(trip, used) is some(busiest) {
    notes.insert(0, busiest)
  }

  "{item.name}{owner}: pack {item.quantity_text(lot.to_pack)}; {how}\n"
    + unicode.format_table(rows, [:left, :right])
    + notes.map(note => "  {note}\n").join("")
}

// `mark` follows each amount.
fn need_rows(trip: Trip, item: Item, needs: [Need], mark: Str) -> List<List<Text>> {
  var rows = List<List<Text>>()
  for need in needs.sorted_by(each => each.usage.span.start) {
    rule = trip.rules[need.rule]
    rows.push([
      "  {calendar.span_text(need.usage.span, trip.span)}",
      "{item.quantity_text(need.usage.amount)}{mark}",
      "{rule.text} ({rule.place})",
    ])
  }

  rows
}
