// Works out what to buy, and who gets it. This is the only place where amounts are rounded up to
// packages.
part lemmas/shopping

import ./amount { Amount, Count, Scale }
import ./packing { Lot }
import ./trip { Item, PersonId, Stock, owner_order }

pub data Purchase {
  packages: Count,  // If the item has no package, this counts single pieces or units.
  needed: Amount,
  at_home: Amount,  // This leaves out a person's surplus, which is no use to anyone else.
  short_of_it: List<PersonId> = [],  // Who has too little of a personal item.
}

pub spec fn sold_in(item: Item) -> Amount {
  if item.package is some(package) { package.size } else { Amount { numerator: 1, denominator: 1 } }
}

pub spec fn fits_all(scale: Scale, item: Item, lots: [Lot], stock: [Stock]) -> Bool {
  scale.fits(sold_in(item))
    and lots.all(lot => scale.fits(lot.to_pack))
    and stock.all(each => scale.fits(each.amount))
}

pub spec fn owned(scale: Scale, stock: [Stock], owner: PersonId?) -> Int {
  stock.sum(each => if each.owner == owner { scale.parts(each.amount) } else { 0 })
}

// What one person has to pack, beyond what's their own.
pub spec fn lacks(scale: Scale, lot: Lot, stock: [Stock]) -> Int {
  max(scale.parts(lot.to_pack) - owned(scale, stock, lot.owner), 0)
}

spec fn is_fewest(packages: Int, item: Item, lacking: [Int], at_home: Int, size: Int) -> Bool {
  opaque
  supply = at_home + packages * size
  goes_round(item, lacking, supply, size)
    and (packages == 0 or not goes_round(item, lacking, supply - size, size))
}

// Whether some packages, with what's at home, cover all that's to be packed.
pub spec fn will_do(scale: Scale, packages: Int, item: Item, lots: [Lot], stock: [Stock]) -> Bool {
  opaque
  size = scale.parts(sold_in(item))
  if item.is_personal {
    lacking = lots.map(lot => lacks(scale, lot, stock))
    goes_round(item, lacking, owned(scale, stock, none) + packages * size, size)
  } else {
    lots.sum(lot => scale.parts(lot.to_pack))
      <= stock.sum(each => scale.parts(each.amount)) + packages * size
  }
}

// Whether a supply gives each person what they lack. A package of something measured isn't split,
// so all but one of them, who gets any that's open, have full packages.
spec fn goes_round(item: Item, lacking: [Int], supply: Int, size: Int) -> Bool {
  if item.unit is none or item.package is none { return lacking.sum() <= supply }
  goes_round_unsplit(lacking, supply, size)
}

spec fn goes_round_unsplit(lacking: [Int], supply: Int, size: Int) -> Bool {
  lacking.size == 0 or any last in lacking { handed_out(lacking, last, size) <= supply }
}

spec fn handed_out(lacking: [Int], last: Int, size: Int) -> Int {
  lacking.sum(each => in_full_packages(each, size)) - in_full_packages(last, size) + last
}

spec fn in_full_packages(parts: Int, size: Int) -> Int {
  opaque

  claim result >= parts

  if size > 0 { parts.ceil_div(size) * size } else { parts }
}

// `stock` is what the family has of this item.
pub fn purchase(item: Item, lots: [Lot], stock: [Stock]) -> Purchase {
  claim if succeeds {
    amount.is_exact_sum(result.needed, lots.map(lot => lot.to_pack))
  }

  // Of something that isn't personal, we buy the fewest packages that make up what we lack.
  claim if succeeds and not item.is_personal {
    amount.is_exact_sum(result.at_home, stock.map(each => each.amount))
      and is_enough(result.packages, result.needed, result.at_home, sold_in(item))
      and (result.packages == 0
        or not is_enough(result.packages - 1, result.needed, result.at_home, sold_in(item)))
  }

  // Of something personal, we buy the fewest packages that go round.
  claim every scale: Scale {
    if succeeds and item.is_personal and fits_all(scale, item, lots, stock) {
      lacking = lots.map(lot => lacks(scale, lot, stock))
      is_fewest(
        result.packages,
        item,
        lacking,
        owned(scale, stock, none),
        scale.parts(sold_in(item)),
      )
    }
  }

  // One person's surplus never covers another's shortfall: what we buy, and what belongs to nobody,
  // make up all that each person lacks.
  claim every scale: Scale {
    if succeeds and item.is_personal and fits_all(scale, item, lots, stock) {
      owned(scale, stock, none) + result.packages * scale.parts(sold_in(item))
        >= lots.sum(lot => lacks(scale, lot, stock))
    }
  } by {
    lacking = lots.map(lot => lacks(scale, lot, stock))
    fewest_covers_all(
      result.packages,
      item,
      lacking,
      owned(scale, stock, none),
      scale.parts(sold_in(item)),
    )
  }

  claim every scale: Scale {
    if succeeds and fits_all(scale, item, lots, stock) {
      will_do(scale, result.packages, item, lots, stock)
    }
  }

  needed = amount.total(lots.map(lot => lot.to_pack))
  size = package_size(item)
  if not item.is_personal {
    at_home = amount.total(stock.map(each => each.amount))
    return Purchase { packages: packages_for(needed, at_home, size), needed, at_home }
  }

  shortfalls = shortfalls_of(lots, stock)
  unclaimed = owned_by(stock, none)
  Purchase {
    packages: personal_packages_for(item, shortfalls, unclaimed, size),
    needed,
    at_home: amount.total([needed.excess_over(amount.total(shortfalls)), unclaimed]),
    short_of_it: people_short(lots, shortfalls),
  }
}

// What has no package is sold in single pieces or units.
fn package_size(item: Item) -> Amount { item.package?.size else amount.whole(1) }

// Returns all that's in some packages of the item.
pub fn contents(item: Item, packages: Count) -> Amount {
  claim every scale: Scale {
    if succeeds and scale.fits(sold_in(item)) {
      scale.fits(result) and scale.parts(result) == packages * scale.parts(sold_in(item))
    }
  } by {
    amount.multiple_in_parts(scale, sold_in(item), packages, result)
  }

  package_size(item).times(amount.whole(packages))
}

// Returns how much of a personal item each lot's owner is given, from what's bought and what
// belongs to nobody. That's what they lack, or the packages that hold it if those aren't split.
pub fn shares(item: Item, lots: [Lot], stock: [Stock]) -> List<Amount> {
  require item.is_personal
  claim if succeeds { result.size == lots.size }
  claim every scale: Scale {
    if succeeds and fits_all(scale, item, lots, stock) {
      every i, share in result {
        scale.fits(share) and scale.parts(share) >= lacks(scale, lots[i], stock)
      }
    }
  }

  // No more is given out than there is.
  claim every scale: Scale {
    every packages: Count {
      if succeeds
          and fits_all(scale, item, lots, stock)
          and will_do(scale, packages, item, lots, stock) {
        result.sum(share => scale.parts(share))
          <= owned(scale, stock, none) + packages * scale.parts(sold_in(item))
      }
    }
  }

  shortfalls = shortfalls_of(lots, stock)
  if not is_package_personal(item) { return shortfalls }
  unsplit_shares(lots, shortfalls, owned_by(stock, none), package_size(item))
}

// Everyone gets full packages, but one person may get the open one in place of their last.
fn unsplit_shares(
  lots: [Lot],
  shortfalls: [Amount],
  at_home: Amount,
  size: Amount,
) -> List<Amount> {
  require size.numerator > 0, lots.size == shortfalls.size
  claim if succeeds { result.size == shortfalls.size }
  claim every scale: Scale {
    if succeeds
        and shortfalls.all(each => scale.fits(each))
        and scale.fits(at_home)
        and scale.fits(size) {
      every i, share in result {
        scale.fits(share) and scale.parts(share) >= scale.parts(shortfalls[i])
      }
    }
  }

  claim every scale: Scale {
    every packages: Count {
      if succeeds
          and shortfalls.all(each => scale.fits(each))
          and scale.fits(at_home)
          and scale.fits(size) {
        supply = scale.parts(at_home) + packages * scale.parts(size)
        if goes_round_unsplit(
          shortfalls.map(each => scale.parts(each)),
          supply,
          scale.parts(size),
        ) {
          result.sum(share => scale.parts(share)) <= supply
        }
      }
    }
  }

  gone = rounded_to_packages(at_home, size).excess_over(at_home)
  full = shortfalls.map(short => rounded_to_packages(short, size))
  prove every scale: Scale {
    every packages: Count {
      lacking = shortfalls.map(each => scale.parts(each))
      supply = scale.parts(at_home) + packages * scale.parts(size)
      if shortfalls.all(each => scale.fits(each))
          and scale.fits(at_home)
          and scale.fits(size)
          and goes_round_unsplit(lacking, supply, scale.parts(size)) {
        all_full = full.sum(each => scale.parts(each))
        all_full - scale.parts(gone) <= supply
          and (all_full <= supply or any i in 0..full.size {
            scale.parts(full[i]) - scale.parts(gone) >= scale.parts(shortfalls[i])
          })
      }
    }
  } by {
    open_package_goes_round(
      shortfalls.map(each => scale.parts(each)),
      scale.parts(at_home),
      packages,
      scale.parts(size),
    )
  }

  taker = taker_of_open(lots, shortfalls, full, gone) else return full
  var given = full
  given[taker] = given[taker].excess_over(gone)
  given
}

// Finds the first person in the heading whose full packages would do with `gone` less in one.
fn taker_of_open(lots: [Lot], shortfalls: [Amount], full: [Amount], gone: Amount) -> Size? {
  require lots.size == shortfalls.size, full.size == shortfalls.size
  claim if succeeds and result is some(taker) { taker < full.size }
  claim every scale: Scale {
    if succeeds and scale.fits(gone) and every i, short in shortfalls {
      scale.fits(short) and scale.fits(full[i]) and scale.parts(full[i]) >= scale.parts(short)
    } {
      match result {
        some(taker) =>
          scale.parts(full[taker]) - scale.parts(gone) >= scale.parts(shortfalls[taker])
        none => every i, short in shortfalls {
          scale.parts(full[i]) - scale.parts(gone) < scale.parts(short)
        }
      }
    }
  }

  var takers = List<Size>()
  for position, short in shortfalls {
    invariant every scale: Scale {
      every i in 0..position {
        if takers.is_empty()
            and scale.fits(gone)
            and scale.fits(shortfalls[i])
            and scale.fits(full[i]) {
          scale.parts(full[i]) - scale.parts(gone) < scale.parts(shortfalls[i])
        }
      }
    }

    if gone.excess_over(full[position].excess_over(short)).is_zero() { takers.push(position) }
  }

  takers.min_by(position => owner_order(lots[position].owner))
}

fn shortfalls_of(lots: [Lot], stock: [Stock]) -> List<Amount> {
  claim every scale: Scale {
    if succeeds
        and lots.all(lot => scale.fits(lot.to_pack))
        and stock.all(each => scale.fits(each.amount)) {
      result.all(each => scale.fits(each))
        and result.map(each => scale.parts(each)) == lots.map(lot => lacks(scale, lot, stock))
    }
  }

  lots.map(lot => lot.to_pack.excess_over(owned_by(stock, lot.owner)))
}

fn people_short(lots: [Lot], shortfalls: [Amount]) -> List<PersonId> {
  var people = List<PersonId>()
  for position, lot in lots {
    if lot.owner is some(person) and not shortfalls[position].is_zero() { people.push(person) }
  }

  people
}

fn personal_packages_for(item: Item, shortfalls: [Amount], at_home: Amount, size: Amount) -> Count {
  require item.is_personal, size.numerator > 0
  claim every scale: Scale {
    if succeeds
        and shortfalls.all(each => scale.fits(each))
        and scale.fits(at_home)
        and scale.fits(size) {
      is_fewest(
        result,
        item,
        shortfalls.map(each => scale.parts(each)),
        scale.parts(at_home),
        scale.parts(size),
      )
    }
  }

  if is_package_personal(item) { return unshared_packages_for(shortfalls, at_home, size) }
  packages_for(amount.total(shortfalls), at_home, size)
}

// A pack of toothbrushes can be dealt out, but a tube of lip balm can't.
fn is_package_personal(item: Item) -> Bool {
  item.is_personal and item.unit is not none and item.package is not none
}

fn owned_by(stock: [Stock], owner: PersonId?) -> Amount {
  claim every scale: Scale {
    if succeeds and stock.all(each => scale.fits(each.amount)) {
      scale.fits(result) and scale.parts(result) == owned(scale, stock, owner)
    }
  }

  amount.total(stock.filter(each => each.owner == owner).map(each => each.amount))
}

// Whether at_home + packages * size >= needed, with the denominators multiplied out.
spec fn is_enough(packages: Int, needed: Amount, at_home: Amount, size: Amount) -> Bool {
  (at_home.numerator * size.denominator + packages * size.numerator * at_home.denominator)
      * needed.denominator
    >= needed.numerator * at_home.denominator * size.denominator
}

fn packages_for(needed: Amount, at_home: Amount, size: Amount) -> Count {
  require size.numerator > 0

  // We buy enough, and one package fewer wouldn't be.
  claim if succeeds { is_enough(result, needed, at_home, size) }
  claim if succeeds {
    result == 0 or not is_enough(result - 1, needed, at_home, size)
  }

  claim every scale: Scale {
    if succeeds and scale.fits(needed) and scale.fits(at_home) and scale.fits(size) {
      supply = scale.parts(at_home) + result * scale.parts(size)
      scale.parts(needed) <= supply
        and (result == 0 or supply - scale.parts(size) < scale.parts(needed))
    }
  } by {
    enough_in_parts(scale, result - 1, needed, at_home, size)
  }

  short = needed.excess_over(at_home)
  exact = short.divided_by(size)
  packages = exact.rounded_up()
  proof enough_from_exact_count(packages, needed, at_home, size, short, exact)
  proof enough_from_exact_count(max(packages - 1, 0), needed, at_home, size, short, exact)
  packages
}

// Gives each person packages of their own. What's at home is taken to be full packages and at most
// one open one, which goes to the person for whom it saves a purchase.
fn unshared_packages_for(shortfalls: [Amount], at_home: Amount, size: Amount) -> Count {
  require size.numerator > 0
  claim every scale: Scale {
    if succeeds
        and shortfalls.all(each => scale.fits(each))
        and scale.fits(at_home)
        and scale.fits(size) {
      lacking = shortfalls.map(each => scale.parts(each))
      supply = scale.parts(at_home) + result * scale.parts(size)
      goes_round_unsplit(lacking, supply, scale.parts(size))
        and (result == 0
          or not goes_round_unsplit(lacking, supply - scale.parts(size), scale.parts(size)))
    }
  }

  rounded = shortfalls.map(short => rounded_to_packages(short, size))
  all_rounded = amount.total(rounded)
  prove every scale: Scale {
    if shortfalls.all(each => scale.fits(each)) and scale.fits(size) {
      lacking = shortfalls.map(each => scale.parts(each))
      scale.fits(all_rounded)
        and scale.parts(all_rounded)
          == lacking.sum(each => in_full_packages(each, scale.parts(size)))
    }
  }

  var totals = List<Amount>()
  for taker, short in shortfalls {
    invariant totals.size == taker
    invariant every scale: Scale {
      if shortfalls.all(each => scale.fits(each)) and scale.fits(size) {
        lacking = shortfalls.map(each => scale.parts(each))
        every i, needed in totals {
          scale.fits(needed)
            and scale.parts(needed) == handed_out(lacking, lacking[i], scale.parts(size))
        }
      }
    }

    totals.push(with_term_replaced(all_rounded, rounded[taker], short))
  }

  choices = totals.map(needed => packages_for(needed, at_home, size))
  choices.min() else 0
}

fn with_term_replaced(sum: Amount, term: Amount, other: Amount) -> Amount {
  claim every scale: Scale {
    if succeeds and scale.fits(sum) and scale.fits(term) and scale.fits(other) {
      scale.fits(result)
        and scale.parts(result) == max(scale.parts(sum) - scale.parts(term), 0) + scale.parts(other)
    }
  }

  amount.total([sum.excess_over(term), other])
}

fn rounded_to_packages(short: Amount, size: Amount) -> Amount {
  require size.numerator > 0
  claim every scale: Scale {
    if succeeds and scale.fits(short) and scale.fits(size) {
      scale.fits(result)
        and scale.parts(result) == in_full_packages(scale.parts(short), scale.parts(size))
    }
  }

  packages = packages_for(short, amount.whole(0), size)
  rounded = size.times(amount.whole(packages))
  prove every scale: Scale {
    if scale.fits(size) {
      scale.fits(rounded) and scale.parts(rounded) == packages * scale.parts(size)
    }
  } by {
    amount.multiple_in_parts(scale, size, packages, rounded)
  }

  rounded
}
