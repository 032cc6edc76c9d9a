// Works out what to buy, and who gets it. This is the only place where amounts are rounded up to
// packages.
part unsplit, lemmas/shopping

import ./amount { Amount, Count, Scale }
import ./packing { Lot }
import ./trip { Item, PersonId, Stock, owner_order }

pub data Purchase {
  packages: Count,  // If the item has no package, this counts single pieces or units.
  needed: Amount,
  at_home: Amount,  // This leaves out a person's surplus, which is no use to anyone else.
  short_of_it: List<PersonId> = [],  // Who has too little of a personal item.
}

pub spec fn sold_in(item: Item) -> Amount {
  if item.package is some(package) { package.size } else { Amount { numerator: 1, denominator: 1 } }
}

pub spec fn fits_all(scale: Scale, item: Item, lots: [Lot], stock: [Stock]) -> Bool {
  scale.fits(sold_in(item))
    and lots.all(lot => scale.fits(lot.to_pack))
    and stock.all(each => scale.fits(each.amount))
}

pub spec fn owned(scale: Scale, stock: [Stock], owner: PersonId?) -> Int {
  stock.sum(each => if each.owner == owner { scale.parts(each.amount) } else { 0 })
}

// What one person has to pack, beyond what's their own.
pub spec fn lacks(scale: Scale, lot: Lot, stock: [Stock]) -> Int {
  max(scale.parts(lot.to_pack) - owned(scale, stock, lot.owner), 0)
}

// Whether some packages, with what's at home, cover all that's to be packed.
pub spec fn will_do(scale: Scale, packages: Int, item: Item, lots: [Lot], stock: [Stock]) -> Bool {
  opaque
  size = scale.parts(sold_in(item))
  if item.is_personal {
    lacking = lots.map(lot => lacks(scale, lot, stock))
    goes_round(item, lacking, owned(scale, stock, none) + packages * size, size)
  } else {
    lots.sum(lot => scale.parts(lot.to_pack))
      <= stock.sum(each => scale.parts(each.amount)) + packages * size
  }
}

// Whether a supply gives each person what they lack. A package of something measured isn't split,
// so all but one of them, who gets any that's open, have full packages.
spec fn goes_round(item: Item, lacking: [Int], supply: Int, size: Int) -> Bool {
  if item.unit is none or item.package is none { return lacking.sum() <= supply }
  goes_round_unsplit(lacking, supply, size)
}

spec fn goes_round_unsplit(lacking: [Int], supply: Int, size: Int) -> Bool {
  lacking.size == 0 or any last in lacking { handed_out(lacking, last, size) <= supply }
}

spec fn handed_out(lacking: [Int], last: Int, size: Int) -> Int {
  lacking.sum(each => in_full_packages(each, size)) - in_full_packages(last, size) + last
}

spec fn in_full_packages(parts: Int, size: Int) -> Int {
  opaque

  claim result >= parts

  if size > 0 { parts.ceil_div(size) * size } else { parts }
}

// `stock` is what the family has of this item.
pub fn purchase(item: Item, lots: [Lot], stock: [Stock]) -> Purchase {
  // What's needed is added up exactly, and so is what's at home if anyone may use it.
  claim if succeeds {
    amount.is_exact_sum(result.needed, lots.map(lot => lot.to_pack))
      and (item.is_personal or amount.is_exact_sum(result.at_home, stock.map(each => each.amount)))
  }

  // We buy enough, and one package fewer wouldn't do.
  claim every scale: Scale {
    if succeeds and fits_all(scale, item, lots, stock) {
      will_do(scale, result.packages, item, lots, stock)
        and (result.packages == 0 or not will_do(scale, result.packages - 1, item, lots, stock))
    }
  }

  // One person's surplus never covers another's shortfall: what we buy, and what belongs to nobody,
  // make up all that each person lacks.
  claim every scale: Scale {
    if succeeds and item.is_personal and fits_all(scale, item, lots, stock) {
      owned(scale, stock, none) + result.packages * scale.parts(sold_in(item))
        >= lots.sum(lot => lacks(scale, lot, stock))
    }
  } by {
    no_surplus_is_counted(scale, result.packages, item, lots, stock)
  }

  needed = amount.total(lots.map(lot => lot.to_pack))
  size = package_size(item)
  if not item.is_personal {
    at_home = amount.total(stock.map(each => each.amount))
    return Purchase { packages: packages_for(needed, at_home, size), needed, at_home }
  }

  shortfalls = shortfalls_of(lots, stock)
  unclaimed = owned_by(stock, none)
  Purchase {
    packages: personal_packages_for(item, shortfalls, unclaimed, size),
    needed,
    at_home: amount.total([needed.excess_over(amount.total(shortfalls)), unclaimed]),
    short_of_it: people_short(lots, shortfalls),
  }
}

// What has no package is sold in single pieces or units.
fn package_size(item: Item) -> Amount { item.package?.size else amount.whole(1) }

// Returns all that's in some packages of the item.
pub fn contents(item: Item, packages: Count) -> Amount {
  claim every scale: Scale {
    if succeeds and scale.fits(sold_in(item)) {
      scale.fits(result) and scale.parts(result) == packages * scale.parts(sold_in(item))
    }
  } by {
    amount.multiple_in_parts(scale, sold_in(item), packages, result)
  }

  package_size(item).times(amount.whole(packages))
}

// Returns how much of a personal item each lot's owner is given, from what's bought and what
// belongs to nobody. That's what they lack, or the packages that hold it if those aren't split.
pub fn shares(item: Item, lots: [Lot], stock: [Stock]) -> List<Amount> {
  require item.is_personal
  claim if succeeds { result.size == lots.size }
  claim every scale: Scale {
    if succeeds and fits_all(scale, item, lots, stock) {
      every i, share in result {
        scale.fits(share) and scale.parts(share) >= lacks(scale, lots[i], stock)
      }
    }
  }

  // No more is given out than there is.
  claim every scale: Scale {
    every packages: Count {
      if succeeds
          and fits_all(scale, item, lots, stock)
          and will_do(scale, packages, item, lots, stock) {
        result.sum(share => scale.parts(share))
          <= owned(scale, stock, none) + packages * scale.parts(sold_in(item))
      }
    }
  }

  shortfalls = shortfalls_of(lots, stock)
  if not is_unsplit(item) { return shortfalls }
  unsplit_shares(lots, shortfalls, owned_by(stock, none), package_size(item))
}

fn shortfalls_of(lots: [Lot], stock: [Stock]) -> List<Amount> {
  claim every scale: Scale {
    if succeeds
        and lots.all(lot => scale.fits(lot.to_pack))
        and stock.all(each => scale.fits(each.amount)) {
      result.all(each => scale.fits(each))
        and result.map(each => scale.parts(each)) == lots.map(lot => lacks(scale, lot, stock))
    }
  }

  lots.map(lot => lot.to_pack.excess_over(owned_by(stock, lot.owner)))
}

fn people_short(lots: [Lot], shortfalls: [Amount]) -> List<PersonId> {
  var people = List<PersonId>()
  for position, lot in lots {
    if lot.owner is some(person) and not shortfalls[position].is_zero() { people.push(person) }
  }

  people
}

spec fn is_fewest(packages: Int, item: Item, lacking: [Int], at_home: Int, size: Int) -> Bool {
  opaque
  supply = at_home + packages * size
  goes_round(item, lacking, supply, size)
    and (packages == 0 or not goes_round(item, lacking, supply - size, size))
}

fn personal_packages_for(item: Item, shortfalls: [Amount], at_home: Amount, size: Amount) -> Count {
  require item.is_personal, size.numerator > 0
  claim every scale: Scale {
    if succeeds
        and shortfalls.all(each => scale.fits(each))
        and scale.fits(at_home)
        and scale.fits(size) {
      is_fewest(
        result,
        item,
        shortfalls.map(each => scale.parts(each)),
        scale.parts(at_home),
        scale.parts(size),
      )
    }
  }

  if is_unsplit(item) { return unsplit_packages_for(shortfalls, at_home, size) }
  packages_for(amount.total(shortfalls), at_home, size)
}

fn owned_by(stock: [Stock], owner: PersonId?) -> Amount {
  claim every scale: Scale {
    if succeeds and stock.all(each => scale.fits(each.amount)) {
      scale.fits(result) and scale.parts(result) == owned(scale, stock, owner)
    }
  }

  amount.total(stock.filter(each => each.owner == owner).map(each => each.amount))
}

// Whether at_home + packages * size >= needed, with the denominators multiplied out.
spec fn is_enough(packages: Int, needed: Amount, at_home: Amount, size: Amount) -> Bool {
  (at_home.numerator * size.denominator + packages * size.numerator * at_home.denominator)
      * needed.denominator
    >= needed.numerator * at_home.denominator * size.denominator
}

fn packages_for(needed: Amount, at_home: Amount, size: Amount) -> Count {
  require size.numerator > 0

  // We buy enough, and one package fewer wouldn't be.
  claim if succeeds { is_enough(result, needed, at_home, size) }
  claim if succeeds {
    result == 0 or not is_enough(result - 1, needed, at_home, size)
  }

  claim every scale: Scale {
    if succeeds and scale.fits(needed) and scale.fits(at_home) and scale.fits(size) {
      supply = scale.parts(at_home) + result * scale.parts(size)
      scale.parts(needed) <= supply
        and (result == 0 or supply - scale.parts(size) < scale.parts(needed))
    }
  } by {
    enough_in_parts(scale, result - 1, needed, at_home, size)
  }

  short = needed.excess_over(at_home)
  exact = short.divided_by(size)
  packages = exact.rounded_up()
  proof enough_from_exact_count(packages, needed, at_home, size, short, exact)
  proof enough_from_exact_count(max(packages - 1, 0), needed, at_home, size, short, exact)
  packages
}
