// Works out what to buy. This is the only place where amounts are rounded up to packages.
import ./amount { Amount, Count }
import ./demand { Demand }
import ./trip { Item, PersonId, Stock }

pub data Purchase {
  packages: Count,  // If the item has no package, this counts single pieces or units.
  needed: Amount,
  at_home: Amount,  // This leaves out a person's spares, which are no use to anyone else.
  short_of_it: List<PersonId> = [],  // Who has too little of a personal item.
}

// A counted thing is packed in whole pieces, so 2.5 eggs are 3.
pub fn to_pack(item: Item, demand: Demand) -> Amount {
  // We never pack less than we need.
  claim result.numerator * demand.amount.denominator >= demand.amount.numerator * result.denominator

  if item.unit is none { amount.whole(demand.amount.rounded_up()) } else { demand.amount }
}

// `stock` is what the family has of this item.
pub fn purchase(item: Item, demands: [Demand], stock: [Stock]) -> Purchase {
  claim if succeeds {
    amount.is_exact_sum(result.needed, demands.map(demand => to_pack(item, demand)))
  }

  // Of something that isn't personal, we buy the fewest packages that make up what we lack.
  claim if succeeds and not item.is_personal and item.package is some(package) {
    amount.is_exact_sum(result.at_home, stock.map(each => each.amount))
      and is_enough(result.packages, result.needed, result.at_home, package.size)
      and (result.packages == 0
        or not is_enough(result.packages - 1, result.needed, result.at_home, package.size))
  }

  needed = amount.total(demands.map(demand => to_pack(item, demand)))
  size = item.package?.size else amount.whole(1)
  if not item.is_personal {
    at_home = amount.total(stock.map(each => each.amount))
    return Purchase { packages: packages_for(needed, at_home, size), needed, at_home }
  }

  shortfalls =
    demands.map(demand => to_pack(item, demand).excess_over(owned_by(stock, demand.owner)))
  short = amount.total(shortfalls)
  unclaimed = owned_by(stock, none)
  packages = if is_package_personal(item) {
    unshared_packages_for(shortfalls, unclaimed, size)
  } else {
    packages_for(short, unclaimed, size)
  }

  var short_of_it = List<PersonId>()
  for position, demand in demands {
    if demand.owner is some(person) and not shortfalls[position].is_zero() {
      short_of_it.push(person)
    }
  }

  at_home = amount.total([needed.excess_over(short), unclaimed])
  Purchase { packages, needed, at_home, short_of_it }
}

// A pack of toothbrushes can be dealt out, but a tube of lip balm can't.
fn is_package_personal(item: Item) -> Bool {
  item.is_personal and item.unit is not none and item.package is not none
}

fn owned_by(stock: [Stock], owner: PersonId?) -> Amount {
  amount.total(stock.filter(each => each.owner == owner).map(each => each.amount))
}

// Whether at_home + packages * size >= needed, with the denominators multiplied out.
spec fn is_enough(packages: Int, needed: Amount, at_home: Amount, size: Amount) -> Bool {
  (at_home.numerator * size.denominator + packages * size.numerator * at_home.denominator)
      * needed.denominator
    >= needed.numerator * at_home.denominator * size.denominator
}

fn packages_for(needed: Amount, at_home: Amount, size: Amount) -> Count {
  require size.numerator > 0

  // We buy enough, and one package fewer wouldn't be.
  claim if succeeds { is_enough(result, needed, at_home, size) }
  claim if succeeds {
    result == 0 or not is_enough(result - 1, needed, at_home, size)
  }

  short = needed.excess_over(at_home)
  exact = short.divided_by(size)
  packages = exact.rounded_up()
  proof enough_from_exact_count(packages, needed, at_home, size, short, exact)
  proof enough_from_exact_count(max(packages - 1, 0), needed, at_home, size, short, exact)
  packages
}

// If `exact` packages hold just what we're short of, then that many or more are enough.
proof fn enough_from_exact_count(
  packages: Int,
  needed: Amount,
  at_home: Amount,
  size: Amount,
  short: Amount,
  exact: Amount,
) {
  spec gap = needed.numerator * at_home.denominator - at_home.numerator * needed.denominator
  spec parts = needed.denominator * at_home.denominator

  require packages >= 0, size.numerator > 0
  require short.numerator * parts == max(gap, 0) * short.denominator
  require exact.numerator * (short.denominator * size.numerator)
    == short.numerator * size.denominator * exact.denominator

  claim is_enough(packages, needed, at_home, size)
    == (exact.numerator <= packages * exact.denominator)

  equal_fractions_compare_alike(
    exact.numerator,
    exact.denominator,
    short.numerator * size.denominator,
    short.denominator * size.numerator,
    packages,
    1,
  )
  equal_fractions_compare_alike(
    short.numerator,
    short.denominator,
    max(gap, 0),
    parts,
    packages * size.numerator,
    size.denominator,
  )
}

// If a/b is c/d, then both or neither are at most x/y.
proof fn equal_fractions_compare_alike(a: Int, b: Int, c: Int, d: Int, x: Int, y: Int) {
  require b > 0, d > 0, a * d == c * b
  claim (a * y <= x * b) == (c * y <= x * d)
}

// Gives each person packages of their own. What's at home is taken to be full packages and at most
// one open one, which goes to the person for whom it saves a purchase.
fn unshared_packages_for(shortfalls: [Amount], at_home: Amount, size: Amount) -> Count {
  rounded = shortfalls.map(short => size.times(amount.whole(short.divided_by(size).rounded_up())))
  all_rounded = amount.total(rounded)
  choices = List.filled_by(shortfalls.size, taker => {
    needed = amount.total([all_rounded.excess_over(rounded[taker]), shortfalls[taker]])
    packages_for(needed, at_home, size)
  })

  choices.min() else 0
}
