// What to pack and what to buy, for each item that the trip needs.
import ./amount { TooLarge }
import ./calendar { Minute }
import ./demand { Cause, Demand }
import ./expand { Doubts, Expansion, Uncountable }
import ./packing { Lot }
import ./shopping { Purchase }
import ./trip { ItemId, Item, RuleId, Stock, Subject, Trip }

// The entries are in the order in which their items were declared. `unmet` has the rules that
// spares skipped, and whose items are missing.
pub data Plan { entries: List<Entry>, unmet: List<RuleId>, doubts: Doubts }

pub data Entry { item: ItemId, lots: List<Lot>, purchase: Purchase }

spec fn Entry.demands(self) -> List<Demand> { @lots.filter_map(lot => lot.used) }

// Returns the activities and items that call for this item directly. They're in the files' order,
// an owner at a time, beginning with the owner whose rule comes first.
pub fn Entry.needed_by(self, trip: Trip) -> Set<Subject> {
  rules = @lots.map(lot => lot.rules()).sorted_by(own => own[0])
  Set.of(rules.flat_map(own => own.map(rule => trip.rules[rule].subject)))
}

spec fn Plan.is_using(self, trip: Trip, subject: Subject, cause: Cause, minute: Int) -> Bool {
  match subject {
    :activity(activity) => expand.is_scheduled(trip, activity, cause)
    :item(item) =>
      @entries.any(entry => entry.item == item and expand.is_needed(entry.demands(), cause, minute))
  }
}

// What to buy is worked out once, from all that's packed of an item and all that we have of it.
spec fn Entry.is_bought_at_once(self, trip: Trip) -> Bool {
  trip.items.get(Int(@item)) is some(item)
    and @lots.all(lot => lot.is_added_up(item))
    and shopping.purchase(
      item,
      @lots,
      trip.stock.filter(each => each.item == @item),
    ) returns purchase
    and identical(@purchase, purchase)
}

pub fn make(trip: Trip) -> Plan {
  // Nothing is forgotten. Whenever someone takes part in a rule's activity, or needs the item
  // that's its subject, and the rule applies, what it calls for is listed for them with it as a
  // reason. Gear that's counted "per" some people is listed for all who are with them.
  claim if succeeds {
    every id: RuleId {
      every cause: Cause {
        every minute: Minute {
          if trip.rules.get(Int(id)) is some(rule)
              and result.is_using(trip, rule.subject, cause, minute)
              and (any counted: Cause {
                result.is_using(trip, rule.subject, counted, minute)
                  and expand.applies(trip, rule, cause, counted, minute)
              }) {
            any entry in result.entries {
              entry.item == rule.item and expand.is_needed_by(id, entry.demands(), cause, minute)
            }
          }
        }
      }
    }
  }

  // Nobody shares a personal item: all that it's needed for is its owner's part in some events.
  claim if succeeds {
    every entry in result.entries {
      every demand in entry.demands() {
        every cause: Cause {
          if expand.is_personal(trip, entry.item)
              and demand.needs.any(need => need.usage.causes.has(cause)) {
            demand.owner == cause.person and expand.takes_part(trip, cause)
          }
        }
      }
    }
  }

  // Each item is listed once, with the amounts that its needs come to.
  claim if succeeds { result.entries.all_distinct(entry => entry.item) }
  claim if succeeds {
    every entry in result.entries {
      expand.are_right_for(trip, entry.item, entry.demands()) and entry.is_bought_at_once(trip)
    }
  }

  expansion = expand.expand(trip)
  Plan { entries: entries_for(trip, expansion), unmet: expansion.unmet, doubts: expansion.doubts }
}

fn entries_for(trip: Trip, expansion: Expansion) -> List<Entry> {
  claim if succeeds {
    every id: ItemId {
      if Int(id) < trip.items.size and expansion.demands_for(id).size > 0 {
        result.any(entry => entry.item == id)
      }
    }
  }

  claim if succeeds { result.all_distinct(entry => entry.item) }
  claim if succeeds {
    result.all(entry => identical(entry.demands(), expansion.demands_for(entry.item)))
  }

  claim if succeeds { result.all(entry => entry.is_bought_at_once(trip)) }

  stock = trip.stock.group_by(each => each.item)
  var entries = List<Entry>()
  for id: ItemId, item in trip.items {
    invariant entries.all(entry => Int(entry.item) < Int(id))

    demands = expansion.demands[id]
    spares = expansion.spares[id]
    if demands.is_empty() and spares.is_empty() { continue }
    entries.push(entry_for(id, item, demands, spares, stock.get(id) else []) catch TooLarge(_) {
      fail Uncountable { item: id }
    })
  }

  entries
}

fn entry_for(id: ItemId, item: Item, demands: [Demand], spares: [Demand], stock: [Stock]) -> Entry {
  lots = packing.lots(item, demands, spares)
  purchase = shopping.purchase(item, lots, stock)
  Entry { item: id, lots, purchase }
}
