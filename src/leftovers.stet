// Works out what will be at home afterwards, if we buy the shopping list and the trip goes to plan.
import ./amount { Amount, Count, TooLarge }
import ./expand { Uncountable }
import ./packing { Lot }
import ./plan { Plan }
import ./shopping
import ./trip { Item, ItemId, PersonId, Stock, Trip, owner_order }

// How much of one item each owner has.
type Holdings = Map<PersonId?, Amount>

// The family's things come first, and then each person's, in the order of their declarations.
pub fn after(trip: Trip, plan: Plan) -> List<Stock> {
  stock = trip.stock.group_by(each => each.item)
  var positions = Map<ItemId, Size>()
  for position, entry in plan.entries { positions[entry.item] = position }

  var left = List<Stock>()
  for id: ItemId, item in trip.items {
    had = stock.get(id) else []
    holdings = (if positions.get(id) is some(position) {
      entry = plan.entries[position]
      left_of(item, had, entry.lots, entry.purchase.packages)
    } else {
      left_of(item, had, [], 0)
    }) catch TooLarge(_) {
      fail Uncountable { item: id }
    }

    for owner, held in holdings {
      if not held.is_zero() { left.push(Stock { item: id, owner, amount: held }) }
    }
  }

  left.sort_by(each => owner_order(each.owner))
  left
}

fn left_of(item: Item, had: [Stock], lots: [Lot], packages: Count) -> Holdings {
  var holdings = Holdings()
  for each in had {
    add(edit holdings, if item.is_personal { each.owner } else { none }, each.amount)
  }

  add(edit holdings, none, shopping.package_size(item).times(amount.whole(packages)))

  // What's dealt to someone stays theirs, so nobody gets it second-hand on the next trip.
  if item.is_personal {
    for position, share in shopping.shares(item, lots, had) {
      remove(edit holdings, none, share)
      add(edit holdings, lots[position].owner, share)
    }
  }

  if item.kind is :consumable {
    for lot in lots { remove(edit holdings, lot.owner, lot.to_use) }
  }

  holdings
}

fn held_by(holdings: Holdings, owner: PersonId?) -> Amount {
  holdings.get(owner) else amount.whole(0)
}

fn add(edit holdings: Holdings, owner: PersonId?, more: Amount) {
  holdings[owner] = amount.total([held_by(holdings, owner), more])
}

fn remove(edit holdings: Holdings, owner: PersonId?, less: Amount) {
  holdings[owner] = held_by(holdings, owner).excess_over(less)
}
