// What to pack and what to buy, for each item that the trip needs.
import ./amount { TooLarge }
import ./demand { Demand }
import ./expand { Doubts, Uncountable }
import ./shopping { Purchase }
import ./trip { ItemId, Subject, Trip }

// The entries are in the order in which their items were declared.
pub data Plan { entries: List<Entry>, doubts: Doubts }

pub data Entry { item: ItemId, demands: List<Demand>, purchase: Purchase }

// Returns the activities and items that call for this item directly.
pub fn Entry.needed_by(self, trip: Trip) -> Set<Subject> {
  Set.of(@demands.flat_map(demand => demand.needs.map(need => trip.rules[need.rule].subject)))
}

pub fn make(trip: Trip) -> Plan {
  expansion = expand.expand(trip)
  stock = trip.stock.group_by(each => each.item)
  var entries = List<Entry>()
  for id: ItemId, item in trip.items {
    demands = expansion.demands[id]
    if demands.is_empty() { continue }
    purchase = shopping.purchase(item, demands, stock.get(id) else []) catch TooLarge(_) {
      fail Uncountable { item: id }
    }

    entries.push(Entry { item: id, demands, purchase })
  }

  Plan { entries, doubts: expansion.doubts }
}
