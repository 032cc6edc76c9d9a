// Follows the rules from the timetable to everything that the trip needs.
//
// An item's needs are all combined before its own rules apply. So five people in tents for four
// bring the pegs for two tents, and not for one and a quarter.
part lemmas/expand

import graph
import ./amount { TooLarge }
import ./calendar { Minute, Span }
import ./demand { Cause, Demand, Need, Usage }
import ./trip { ActivityId, EventId, ItemId, Rule, RuleId, Subject, Trip }
import ./weather { Outlook }

// An item that nothing calls for has no demands.
pub data Expansion { demands: SideTable<ItemId, List<Demand>>, doubts: Doubts }

// The rules that might have called for more, each with the first time that it lacked a forecast.
pub type Doubts = Map<RuleId, Minute>

// Each of these rules needs the next one's subject, and the last needs the first one's.
pub data CircularRules { rules: List<RuleId> }

// This item's amounts are too large, or too finely divided, to work out exactly.
pub data Uncountable { item: ItemId }

pub fn expand(trip: Trip) -> Expansion {
  var rules_for = SideTable<ItemId, List<RuleId>>.filled(trip.items, [])
  for id: RuleId, rule in trip.rules { rules_for[rule.item].push(id) }

  var in_use = scheduled_activities(trip)
  var demands = SideTable<ItemId, List<Demand>>.filled(trip.items, [])
  var doubts: Doubts = Map()
  for item in items_in_order(trip) {
    {
      needs = rules_for[item].flat_map(rule => {
        needs_from(trip, rule, in_use.get(trip.rules[rule].subject) else [], edit doubts)
      })

      demands[item] = demand.combine(trip.items[item], needs)
    } catch TooLarge(_) {
      fail Uncountable { item }
    }

    in_use[:item(item)] = demands[item].flat_map(each => each.in_use)
  }

  Expansion { demands, doubts }
}

fn scheduled_activities(trip: Trip) -> Map<Subject, List<Usage>> {
  var in_use = Map<Subject, List<Usage>>()
  for id: EventId, event in trip.timetable {
    causes = Set.of(event.people.map(person => Cause { event: id, person }))
    usage = Usage { span: event.span, amount: amount.whole(1), causes }
    in_use.get_or_insert(:activity(event.activity), []).push(usage)
  }

  in_use
}

// Whether each item comes once, and after all the items that need it.
spec fn is_in_order(items: [ItemId], trip: Trip) -> Bool {
  opaque
  items.all_distinct(item => item)
    and (every item: ItemId { items.has(item) == (Int(item) < trip.items.size) })
    and every rule in trip.rules {
      every i, item in items {
        if rule.item == item and rule.subject is :item(subject) { items[..i].has(subject) }
      }
    }
}

fn items_in_order(trip: Trip) -> List<ItemId> {
  claim if succeeds { is_in_order(result, trip) }

  links = links_in(trip)
  needs = graph.Graph.from_edges(trip.items.size, links.keys())
    else panic("rules only name declared items")
  order = needs.reverse_toposort() catch cycle {
    nodes = cycle.nodes
    fail CircularRules {
      rules: List.filled_by(
        nodes.size,
        i => links[(Int(nodes[i]), Int(nodes[(i + 1) % nodes.size]))],
      ),
    }
  }

  prove every node in 0..trip.items.size { order.has(u32(node)) }
  prove every link in links.keys() {
    every i in 0..order.size {
      if Int(order[i]) == link.0 {
        any j in 0..i { Int(order[j]) == link.1 }
      }
    }
  }

  prove every rule in trip.rules {
    if rule.subject is :item(subject) { links.keys().has((Int(subject), Int(rule.item))) }
  }

  items = order.reversed().map(node => ItemId(node))
  proof none_twice(order)
  proof reversed_order(items, order, links.keys(), trip)
  items
}

// Returns each item and an item that it needs, with a rule that says so.
fn links_in(trip: Trip) -> Map<(Int, Int), RuleId> {
  claim every rule in trip.rules {
    if rule.subject is :item(subject) { result.has((Int(subject), Int(rule.item))) }
  }

  var links = Map<(Int, Int), RuleId>()
  for id: RuleId, rule in trip.rules {
    if rule.subject is :item(subject) { links[(Int(subject), Int(rule.item))] = id }
  }

  links
}

// Applies a rule to each use of its subject.
fn needs_from(trip: Trip, id: RuleId, in_use: [Usage], edit doubts: Doubts) -> List<Need> {
  // A need for a personal item is always somebody's own.
  claim if succeeds {
    every need in result {
      (need.usage.owner is not none) == trip.items[trip.rules[id].item].is_personal
    }
  }

  rule = trip.rules[id]
  item = trip.items[rule.item]
  is_per_person =
    rule.per_person is not none or (item.is_personal and in_use.any(usage => usage.owner is none))
  sources = if is_per_person { people_using(trip, rule, in_use) } else { copy in_use }

  var needs = List<Need>()
  for source in sources {
    outlook = outlook_for(trip, rule, source.span)
    if outlook.first_unknown is some(minute) and (rule.is_per_minute or outlook.minutes == 0) {
      doubts[id] = min(minute, doubts.get(id) else minute)
    }

    if outlook.minutes == 0 { continue }

    // Three tents each need the mallet, which is still a need for one mallet.
    var wanted = rule.amount
    if is_per_person or item.kind is not :shared { wanted = wanted.times(source.amount) }
    if rule.is_per_minute { wanted = wanted.times(amount.whole(outlook.minutes)) }
    owner = if item.is_personal { source.owner } else { none }
    needs.push(Need { rule: id, usage: Usage { ..source, amount: wanted, owner } })
  }

  needs
}

fn outlook_for(trip: Trip, rule: Rule, span: Span) -> Outlook {
  condition = rule.condition else return Outlook { minutes: span.minutes() }
  condition.outlook(trip.forecasts, span)
}

// Counts the people whom a rule is for, each time that they use its subject.
fn people_using(trip: Trip, rule: Rule, in_use: [Usage]) -> List<Usage> {
  claim if trip.items[rule.item].is_personal {
    every usage in result { usage.owner is not none }
  }

  var causes = Set.of(in_use.flat_map(usage => usage.causes.keys())).keys()
  if rule.per_person is some(people) { causes.retain(cause => people.has(cause.person)) }

  item = trip.items[rule.item]
  if item.kind is :reusable { return joined_turns(trip, causes) }
  if item.is_personal { return causes.map(cause => turn(trip, cause)) }

  causes.group_by(cause => cause.event).map((event, present) => Usage {
    span: trip.timetable[event].span,
    amount: amount.whole(present.size),
    causes: Set.of(present),
  })
}

// One person's part in one event.
fn turn(trip: Trip, cause: Cause) -> Usage {
  span = trip.timetable[cause.event].span
  Usage { span, amount: amount.whole(1), owner: cause.person, causes: Set.of([cause]) }
}

// Joins each person's overlapping turns. Someone who is at the table for both pancakes and coffee
// needs one chair.
fn joined_turns(trip: Trip, causes: [Cause]) -> List<Usage> {
  claim every usage in result { usage.owner is not none }

  var turns = List<Usage>()
  for cause in causes.sorted_by(each => (each.person, trip.timetable[each.event].span.start)) {
    next = turn(trip, cause)
    if edit turns.last() is some(last)
        and last.owner == next.owner
        and next.span.start < last.span.end {
      last.span = Span { start: last.span.start, end: max(last.span.end, next.span.end) }
      last.causes.add(cause)
    } else {
      turns.push(next)
    }
  }

  turns
}
