// Follows the rules from the timetable to everything that the trip needs.
//
// An item's needs are all combined before its own rules apply. So five people in tents for four
// bring the pegs for two tents, and not for one and a quarter.
part terms, order, needs, people, spares, lemmas/expand, lemmas/spares

import graph
import ../amount { TooLarge }
import ../calendar { Minute, Span }
import ../demand { Cause, Demand, Need, Usage }
import ../trip { ActivityId, EventId, ItemId, PersonId, Rule, RuleId, Subject, Trip }
import ../weather { Outlook }

// An item that nothing calls for has no demands.
pub type ByItem = SideTable<ItemId, List<Demand>>

pub data Expansion {
  demands: ByItem,  // What's for use.
  spares: ByItem,
  unmet: List<RuleId>,  // Spares skipped these, and their items are missing.
  doubts: Doubts,
}

// The rules that might have called for more, each with the first time that it lacked a forecast.
pub type Doubts = Map<RuleId, Minute>

// The uses of each activity, and of each item that has been worked out.
type InUse = Map<Subject, List<Usage>>

// This item's amounts are too large, or too finely divided, to work out exactly.
pub data Uncountable { item: ItemId }

pub fn expand(trip: Trip) -> Expansion {
  claim if succeeds {
    result.follows_rules(trip) and result.has_complete_spares(trip)
  }

  claim if succeeds { result.is_right_for(trip) }

  rules_for = rules_by_item(trip)
  order = items_in_order(trip)
  var in_use = scheduled_activities(trip)
  nothing = ByItem.filled(trip.items, [])
  var expansion = Expansion { demands: nothing, spares: nothing, unmet: [], doubts: Map() }
  proof nothing_is_done(expansion, trip, in_use, order)
  for done, item in order {
    invariant expansion.has_done(order[..done], trip, in_use)

    demands = demands_from(
      trip,
      item,
      rules_for[item],
      in_use,
      edit expansion.doubts,
    ) catch TooLarge(_) {
      fail Uncountable { item }
    }

    spec before = expansion
    spec used_before = in_use
    in_use[:item(item)] = uses_of(demands)
    expansion.demands[item] = demands
    proof one_more_item(before, used_before, expansion, in_use, trip, order, done)
  }

  spec used = expansion
  expansion.spares =
    all_spares(trip, order, rules_for, expansion.demands, in_use, edit expansion.doubts)
  expansion.unmet = unmet_rules(trip, expansion.demands, expansion.spares, edit expansion.doubts)
  proof all_is_done(expansion, used, trip, in_use, order)
  expansion
}

fn rules_by_item(trip: Trip) -> SideTable<ItemId, List<RuleId>> {
  claim trip.rules.all(rule => Int(rule.item) < trip.items.size)
  claim every item: ItemId {
    if result.get(item) is some(rules) { lists_rules(rules, trip, item) }
  }

  var rules_for = SideTable<ItemId, List<RuleId>>.filled(trip.items, [])
  for id: RuleId, rule in trip.rules { rules_for[rule.item].push(id) }

  rules_for
}

// `rules` are those that call for the item.
fn demands_from(
  trip: Trip,
  item: ItemId,
  rules: [RuleId],
  in_use: InUse,
  edit doubts: Doubts,
) -> List<Demand> {
  proved require lists_rules(rules, trip, item), all_have_true_causes(trip, in_use)
  claim if succeeds { are_worked_out(result, trip, item, in_use) }

  var needs = List<Need>()
  for done, id in rules {
    invariant every earlier in rules[..done] {
      is_spare(trip, earlier)
        or is_followed(trip, earlier, uses_of_subject(trip, earlier, in_use), needs)
    }

    if trip.rules[id].is_spare { continue }
    needs.append(needs_from(trip, id, in_use.get(trip.rules[id].subject) else [], edit doubts))
  }

  demands = demand.combine(trip.items[item], :use, needs, trip.timetable)
  proof combined_needs(demands, needs, trip, item, in_use)
  demands
}

fn uses_of(demands: [Demand]) -> List<Usage> {
  claim are_uses_of(result, demands)

  demands.flat_map(each => each.in_use)
}

fn scheduled_activities(trip: Trip) -> InUse {
  claim all_have_true_causes(trip, result) and has_events(result, trip, trip.timetable.size)

  var in_use: InUse = Map()
  for id: EventId, event in trip.timetable {
    invariant all_have_true_causes(trip, in_use) and has_events(in_use, trip, Int(id))

    in_use.get_or_insert(:activity(event.activity), []).push(whole_event(trip, id))
  }

  in_use
}

fn whole_event(trip: Trip, id: EventId) -> Usage {
  claim has_true_causes(trip, result) and serves_event(trip, result, id)

  event = trip.timetable[id]
  causes = event.people.keys().map(person => Cause { event: id, person })

  Usage { span: event.span, amount: amount.whole(1), causes: Set.of(causes) }
}
