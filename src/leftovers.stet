// Works out what will be at home afterwards, if we buy the shopping list and the trip goes to plan.
part lemmas/leftovers

import ./amount { Amount, Count, Scale, TooLarge }
import ./expand/expand { Uncountable }
import ./packing { Lot }
import ./plan { Plan }
import ./shopping { owned }
import ./trip { Item, ItemId, PersonId, Stock, Trip }

// How much of one item each owner has.
type Holdings = Map<PersonId?, Amount>

spec fn fits_all(scale: Scale, item: Item, lots: [Lot], had: [Stock]) -> Bool {
  shopping.fits_all(scale, item, lots, had) and lots.all(lot => lot.fits(scale))
}

spec fn total(scale: Scale, stock: [Stock]) -> Int { stock.sum(each => scale.parts(each.amount)) }

spec fn used_up(scale: Scale, item: Item, lot: Lot) -> Int {
  if item.kind is :consumable { scale.parts(lot.to_use) } else { 0 }
}

spec fn used_up_by(scale: Scale, item: Item, lots: [Lot], owner: PersonId?) -> Int {
  lots.sum(lot => if lot.owner == owner { used_up(scale, item, lot) } else { 0 })
}

// What's left of an item is what we had, plus all that's in the packages, less what's used up.
// Whatever was packed and not used up comes home to its owner, and that includes every spare.
// Nobody loses what was their own.
spec fn is_left(left: [Stock], item: Item, had: [Stock], lots: [Lot], packages: Int) -> Bool {
  opaque
  every scale: Scale {
    if fits_all(scale, item, lots, had) {
      bought = packages * scale.parts(shopping.sold_in(item))
      left.all(each => scale.fits(each.amount))
        and total(scale, left)
          == total(scale, had) + bought - lots.sum(lot => used_up(scale, item, lot))
        and (every lot in lots {
          owned(scale, left, lot.owner) >= scale.parts(lot.to_pack) - used_up(scale, item, lot)
            and if lot.spare is some(spare) {
              owned(scale, left, lot.owner) >= scale.parts(spare.amount)
            }
        })
        and every owner: PersonId? {
          if item.is_personal and owner is not none {
            owned(scale, left, owner)
              >= owned(scale, had, owner) - used_up_by(scale, item, lots, owner)
          }
        }
    }
  }
}

spec fn is_left_after(left: [Stock], trip: Trip, plan: Plan, id: ItemId) -> Bool {
  opaque
  item = trip.items.get(Int(id)) else return left.is_empty()
  had = trip.stock.filter(each => each.item == id)
  (plan.entries.any(entry => entry.item == id) or is_left(left, item, had, [], 0))
    and every entry in plan.entries {
      if entry.item == id {
        is_left(left, item, had, entry.lots, entry.purchase.packages)
      }
    }
}

// The items are in the order of their declarations.
pub fn after(trip: Trip, plan: Plan) -> List<Stock> {
  proved require plan.is_ready_for(trip)
  claim if succeeds {
    every id: ItemId {
      is_left_after(result.filter(each => each.item == id), trip, plan, id)
    }
  }

  stock = trip.stock.group_by(each => each.item)
  positions = positions_in(plan)
  var left = List<Stock>()
  for id: ItemId, _ in trip.items {
    invariant left.all(each => Int(each.item) < Int(id))
    invariant every done: ItemId {
      if Int(done) < Int(id) {
        is_left_after(left.filter(each => each.item == done), trip, plan, done)
      }
    }

    more = left_after(trip, plan, id, stock.get(id) else [], positions.get(id)) catch TooLarge(_) {
      fail Uncountable { item: id }
    }

    left.append(more)
  }

  left
}

fn positions_in(plan: Plan) -> Map<ItemId, Size> {
  claim every id, position in result {
    position < plan.entries.size and plan.entries[position].item == id
  }

  claim plan.entries.all(entry => result.has(entry.item))

  var positions = Map<ItemId, Size>()
  for position, entry in plan.entries { positions[entry.item] = position }
  positions
}

// `position` is that of the item's entry, if the trip needs it.
fn left_after(trip: Trip, plan: Plan, id: ItemId, had: [Stock], position: Size?) -> List<Stock> {
  proved require plan.is_ready_for(trip), Int(id) < trip.items.size
  proved require identical(had, trip.stock.filter(each => each.item == id))
  proved require match position {
    some(at) => at < plan.entries.size and plan.entries[at].item == id
    none => plan.entries.all(entry => entry.item != id)
  }

  claim if succeeds {
    result.all(each => each.item == id) and is_left_after(result, trip, plan, id)
  }

  at = position else return left_of(id, trip.items[id], had, [], 0)
  entry = plan.entries[at]
  left_of(id, trip.items[id], had, entry.lots, entry.purchase.packages)
}

fn left_of(id: ItemId, item: Item, had: [Stock], lots: [Lot], packages: Count) -> List<Stock> {
  proved require can_be_packed(item, had, lots, packages)
  claim if succeeds {
    result.all(each => each.item == id) and is_left(result, item, had, lots, packages)
  }

  var holdings = at_home(item, had, packages)
  if item.is_personal { deal(edit holdings, lots, shopping.shares(item, lots, had)) }
  prove every scale: Scale {
    if fits_all(scale, item, lots, had) {
      all_fit(scale, holdings)
        and all_held(scale, holdings)
          == total(scale, had) + packages * scale.parts(shopping.sold_in(item))
        and lots.all(lot => held(scale, holdings, lot.owner) >= scale.parts(lot.to_pack))
        and every owner: PersonId? {
          if item.is_personal and owner is not none {
            held(scale, holdings, owner) >= owned(scale, had, owner)
          }
        }
    }
  }

  prove every scale: Scale {
    if fits_all(scale, item, lots, had) { can_use(scale, holdings, lots) }
  }

  use_up(edit holdings, item, lots)
  prove every scale: Scale {
    every lot in lots {
      used_up_by(scale, item, lots, lot.owner) == used_up(scale, item, lot)
    }
  }

  as_stock(id, holdings)
}

// What we have once the shopping is done. Only what's personal is kept apart by its owners.
fn at_home(item: Item, had: [Stock], packages: Count) -> Holdings {
  claim every scale: Scale {
    if succeeds
        and scale.fits(shopping.sold_in(item))
        and had.all(each => scale.fits(each.amount)) {
      bought = packages * scale.parts(shopping.sold_in(item))
      all_fit(scale, result)
        and all_held(scale, result) == total(scale, had) + bought
        and if item.is_personal {
          every owner: PersonId? {
            held(scale, result, owner)
              == owned(scale, had, owner) + if owner is none { bought } else { 0 }
          }
        } else {
          held(scale, result, none) == total(scale, had) + bought
        }
    }
  }

  var holdings = Holdings()
  for done, stock in had {
    invariant every scale: Scale {
      if had.all(each => scale.fits(each.amount)) {
        all_fit(scale, holdings)
          and all_held(scale, holdings) == total(scale, had[..done])
          and if item.is_personal {
            every owner: PersonId? {
              held(scale, holdings, owner) == owned(scale, had[..done], owner)
            }
          } else {
            held(scale, holdings, none) == total(scale, had[..done])
          }
      }
    }

    add(edit holdings, if item.is_personal { stock.owner } else { none }, stock.amount)
  }

  add(edit holdings, none, shopping.contents(item, packages))
  holdings
}

// What's dealt to someone stays theirs, so nobody gets it second-hand on the next trip.
fn deal(edit holdings: Holdings, lots: [Lot], shares: [Amount]) {
  require shares.size == lots.size
  proved require lots.all(lot => lot.owner is not none)
  claim every scale: Scale {
    if succeeds and can_give(scale, old holdings, shares) {
      is_dealt(scale, old holdings, holdings, lots, shares)
    }
  }

  for done, share in shares {
    invariant every scale: Scale {
      if can_give(scale, old holdings, shares) {
        is_dealt(scale, old holdings, holdings, lots, shares[..done])
      }
    }

    remove(edit holdings, none, share)
    add(edit holdings, lots[done].owner, share)
  }
}

fn use_up(edit holdings: Holdings, item: Item, lots: [Lot]) {
  proved require lots.all_distinct(lot => lot.owner)
  claim every scale: Scale {
    if succeeds and can_use(scale, old holdings, lots) {
      is_used_up(scale, old holdings, holdings, item, lots)
    }
  }

  if item.kind is not :consumable { return }
  for done, lot in lots {
    invariant every scale: Scale {
      if can_use(scale, old holdings, lots) {
        is_used_up(scale, old holdings, holdings, item, lots[..done])
      }
    }

    remove(edit holdings, lot.owner, lot.to_use)
  }
}

fn as_stock(id: ItemId, holdings: Holdings) -> List<Stock> {
  claim result.all(each => each.item == id)
  claim every scale: Scale {
    if all_fit(scale, holdings) {
      result.all(each => scale.fits(each.amount))
        and total(scale, result) == all_held(scale, holdings)
        and every owner: PersonId? { owned(scale, result, owner) >= held(scale, holdings, owner) }
    }
  }

  holdings
    .map((owner, each) => Stock { item: id, owner, amount: each })
    .filter(each => not each.amount.is_zero())
}

fn add(edit holdings: Holdings, owner: PersonId?, more: Amount) {
  claim every scale: Scale {
    if succeeds and all_fit(scale, old holdings) and scale.fits(more) {
      is_changed_by(scale, old holdings, holdings, owner, scale.parts(more))
    }
  }

  holdings[owner] = amount.total([holdings.get(owner) else amount.whole(0), more])
}

fn remove(edit holdings: Holdings, owner: PersonId?, less: Amount) {
  claim every scale: Scale {
    if succeeds
        and all_fit(scale, old holdings)
        and scale.fits(less)
        and scale.parts(less) <= held(scale, old holdings, owner) {
      is_changed_by(scale, old holdings, holdings, owner, -scale.parts(less))
    }
  }

  holdings[owner] = (holdings.get(owner) else amount.whole(0)).excess_over(less)
}
