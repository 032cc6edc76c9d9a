// What to pack and what to buy, for each item that the trip needs.
part lemmas/plan

import ./amount { TooLarge }
import ./calendar { Minute }
import ./demand { Cause, Demand }
import ./expand/expand { Doubts, Expansion, Uncountable }
import ./packing { Lot }
import ./shopping { Purchase }
import ./trip { Item, ItemId, Rule, RuleId, Stock, Subject, Trip }

// The entries are in the order in which their items were declared. `unmet` has the rules that
// spares skipped, and whose items are missing.
pub data Plan { entries: List<Entry>, unmet: List<RuleId>, doubts: Doubts }

pub data Entry { item: ItemId, lots: List<Lot>, purchase: Purchase }

spec fn Entry.demands(self) -> List<Demand> { @lots.filter_map(lot => lot.used) }

spec fn Entry.spares(self) -> List<Demand> { @lots.filter_map(lot => lot.spare) }

// Returns the activities and items that call for this item directly. They're in the files' order,
// an owner at a time, beginning with the owner whose rule comes first.
pub fn Entry.needed_by(self, trip: Trip) -> Set<Subject> {
  rules = @lots.map(lot => lot.rules()).sorted_by(own => own[0])
  Set.of(rules.flat_map(own => own.map(rule => trip.rules[rule].subject)))
}

spec fn Plan.is_using(self, trip: Trip, subject: Subject, cause: Cause, minute: Int) -> Bool {
  match subject {
    :activity(activity) => expand.is_scheduled(trip, activity, cause)
    :item(item) =>
      @entries.any(entry => entry.item == item and expand.is_needed(entry.demands(), cause, minute))
  }
}

// What to buy is worked out once, from all that's packed of an item and all that we have of it.
spec fn Entry.is_bought_at_once(self, trip: Trip) -> Bool {
  trip.items.get(Int(@item)) is some(item)
    and shopping.purchase(
      item,
      @lots,
      trip.stock.filter(each => each.item == @item),
    ) returns purchase
    and identical(@purchase, purchase)
}

// Whenever someone takes part in a rule's activity, or needs the item that's its subject, and the
// rule applies, what it calls for is listed for them with it as a reason. That's for use, unless
// the rule says "spare". Gear that's counted "per" some people is listed for all who are with them.
spec fn Plan.forgets_nothing(self, trip: Trip) -> Bool {
  opaque
  every id: RuleId {
    every cause: Cause {
      every minute: Minute {
        if trip.rules.get(Int(id)) is some(rule)
            and @is_using(trip, rule.subject, cause, minute)
            and (any counted: Cause {
              @is_using(trip, rule.subject, counted, minute)
                and expand.applies(trip, rule, cause, counted, minute)
            }) {
          any entry in @entries {
            listed = if rule.is_spare { entry.spares() } else { entry.demands() }
            entry.item == rule.item and expand.is_needed_by(id, listed, cause, minute)
          }
        }
      }
    }
  }
}

// Whether a spare that stands by for someone has what a rule calls for. That's a spare too, or
// shared gear that they have for use. If spares skip the rule, any of the item will do.
spec fn Entry.completes_spare(
  self,
  trip: Trip,
  id: RuleId,
  rule: Rule,
  cause: Cause,
  minute: Int,
) -> Bool {
  is_used = expand.is_packed_for(cause.person, @demands())
  @item == rule.item
    and if expand.goes_by_time_or_people(trip, rule) {
      is_used or expand.is_packed_for(cause.person, @spares())
    } else {
      expand.is_needed_by(id, @spares(), cause, minute)
        or (is_used and expand.is_not_doubled(trip, rule))
    }
}

// Whatever a spare needs is on the packing list, or else spares skip its rule and there's a
// warning.
spec fn Plan.has_complete_spares(self, trip: Trip) -> Bool {
  opaque
  every id: RuleId {
    every cause: Cause {
      every minute: Minute {
        if trip.rules.get(Int(id)) is some(rule)
            and (any entry in @entries {
              rule.subject == :item(entry.item)
                and expand.spare_calls_for(trip, rule, entry.spares(), cause, minute)
            }) {
          @entries.any(entry => entry.completes_spare(trip, id, rule, cause, minute))
            or (expand.goes_by_time_or_people(trip, rule) and @unmet.has(id))
        }
      }
    }
  }
}

// Each owner packs their use, margin and spares, and the spares outlast the use.
spec fn Entry.is_packed_in_full(self, trip: Trip) -> Bool {
  trip.items.get(Int(@item)) is some(item)
    and packing.are_by_owner(@lots)
    and @lots.all(lot => lot.is_added_up(item) and lot.leaves_spares())
}

// Whether each item is listed once, is packed and bought in full, and has owners if it's personal.
pub spec fn Plan.is_ready_for(self, trip: Trip) -> Bool {
  @entries.all_distinct(entry => entry.item) and every entry in @entries {
    entry.is_packed_in_full(trip)
      and entry.is_bought_at_once(trip)
      and entry.lots.all(lot => (lot.owner is not none) == expand.is_personal(trip, entry.item))
  }
}

pub fn make(trip: Trip) -> Plan {
  // Each item is listed once, and is packed and bought in full.
  claim if succeeds { result.is_ready_for(trip) }
  claim if succeeds {
    result.forgets_nothing(trip) and result.has_complete_spares(trip)
  }

  // Nobody shares a personal item: all that it's needed for is its owner's part in some events.
  claim if succeeds {
    every entry in result.entries {
      every demand in entry.demands() + entry.spares() {
        every cause: Cause {
          if expand.is_personal(trip, entry.item)
              and demand.needs.any(need => need.usage.causes.has(cause)) {
            demand.owner == cause.person and expand.takes_part(trip, cause)
          }
        }
      }
    }
  }

  // Each item's amounts, to use and to spare, are what its needs come to.
  claim if succeeds {
    every entry in result.entries {
      expand.are_right_for(trip, entry.item, entry.demands())
        and entry.spares().all(spare => expand.is_spare_for(trip, entry.item, spare))
    }
  }

  expansion = expand.expand(trip)
  spec found = expansion
  entries = entries_for(trip, expansion)
  plan = Plan { entries, unmet: expansion.unmet, doubts: expansion.doubts }
  proof rules_are_followed(plan, found, trip)
  proof spares_are_complete(plan, found, trip)
  proof needs_are_their_owners(plan.entries, found, trip)
  plan
}

fn entries_for(trip: Trip, expansion: Expansion) -> List<Entry> {
  proved require expansion.is_right_for(trip)
  claim if succeeds { are_entries_of(result, expansion) }
  claim if succeeds { result.all_distinct(entry => entry.item) }
  claim if succeeds {
    result.all(entry => entry.is_packed_in_full(trip) and entry.is_bought_at_once(trip))
  }

  stock = trip.stock.group_by(each => each.item)
  var entries = List<Entry>()
  for id: ItemId, item in trip.items {
    invariant entries.all(entry => Int(entry.item) < Int(id))

    demands = expansion.demands[id]
    spares = expansion.spares[id]
    if demands.is_empty() and spares.is_empty() { continue }
    entries.push(entry_for(id, item, demands, spares, stock.get(id) else []) catch TooLarge(_) {
      fail Uncountable { item: id }
    })
  }

  entries
}

fn entry_for(id: ItemId, item: Item, demands: [Demand], spares: [Demand], stock: [Stock]) -> Entry {
  proved require demands.all_distinct(each => each.owner), spares.all_distinct(each => each.owner)

  lots = packing.lots(item, demands, spares)
  purchase = shopping.purchase(item, lots, stock)
  Entry { item: id, lots, purchase }
}
