// Shows when some packages are enough.
part of shopping

// If `exact` packages hold just what we're short of, then that many or more are enough.
proof fn enough_from_exact_count(
  packages: Int,
  needed: Amount,
  at_home: Amount,
  size: Amount,
  short: Amount,
  exact: Amount,
) {
  spec gap = needed.numerator * at_home.denominator - at_home.numerator * needed.denominator
  spec parts = needed.denominator * at_home.denominator

  require packages >= 0, size.numerator > 0
  require short.numerator * parts == max(gap, 0) * short.denominator
  require exact.numerator * (short.denominator * size.numerator)
    == short.numerator * size.denominator * exact.denominator

  claim is_enough(packages, needed, at_home, size)
    == (exact.numerator <= packages * exact.denominator)

  equal_fractions_compare_alike(
    exact.numerator,
    exact.denominator,
    short.numerator * size.denominator,
    short.denominator * size.numerator,
    packages,
    1,
  )
  equal_fractions_compare_alike(
    short.numerator,
    short.denominator,
    max(gap, 0),
    parts,
    packages * size.numerator,
    size.denominator,
  )
}

// If a/b is c/d, then both or neither are at most x/y.
proof fn equal_fractions_compare_alike(a: Int, b: Int, c: Int, d: Int, x: Int, y: Int) {
  require b > 0, d > 0, a * d == c * b
  claim (a * y <= x * b) == (c * y <= x * d)
}

proof fn enough_in_parts(
  scale: Scale,
  packages: Int,
  needed: Amount,
  at_home: Amount,
  size: Amount,
) {
  require scale.fits(needed), scale.fits(at_home), scale.fits(size)
  claim is_enough(packages, needed, at_home, size)
    == (scale.parts(at_home) + packages * scale.parts(size) >= scale.parts(needed))

  common = needed.denominator * at_home.denominator * size.denominator
  surplus = (at_home.numerator * size.denominator + packages * size.numerator * at_home.denominator)
      * needed.denominator
    - needed.numerator * at_home.denominator * size.denominator
  prove (scale.parts(at_home) + packages * scale.parts(size) - scale.parts(needed)) * common
    == surplus * scale.parts_in_one
}

proof fn no_surplus_is_counted(
  scale: Scale,
  packages: Int,
  item: Item,
  lots: [Lot],
  stock: [Stock],
) {
  require item.is_personal, packages >= 0, will_do(scale, packages, item, lots, stock)
  claim lots.sum(lot => lacks(scale, lot, stock))
    <= owned(scale, stock, none) + packages * scale.parts(sold_in(item))
}

// A supply that goes round has full packages for everyone, unless someone can do with the open one.
proof fn open_package_goes_round(lacking: [Int], at_home: Int, packages: Int, size: Int) {
  spec supply = at_home + packages * size
  spec all_full = lacking.sum(each => in_full_packages(each, size))
  spec gone = in_full_packages(at_home, size) - at_home

  require size > 0, at_home >= 0, packages >= 0, goes_round_unsplit(lacking, supply, size)

  claim all_full - gone <= supply
  claim all_full <= supply or lacking.any(each => in_full_packages(each, size) - gone >= each)

  sum_scaled(lacking, size, each => each.ceil_div(size), each => in_full_packages(each, size))
  wanted = lacking.sum(each => each.ceil_div(size))
  there = at_home.ceil_div(size) + packages

  // The open one saves less than a whole package, so there are as many packages as are wanted.
  prove wanted <= there
}

spec fn are_full_packages(
  scale: Scale,
  full: [Amount],
  shortfalls: [Amount],
  size: Amount,
) -> Bool {
  full.size == shortfalls.size and every i, each in full {
    scale.parts(each) == in_full_packages(scale.parts(shortfalls[i]), scale.parts(size))
  }
}

spec fn go_round(scale: Scale, given: [Amount], shortfalls: [Amount], size: Amount) -> Bool {
  goes_round_unsplit(
    shortfalls.map(each => scale.parts(each)),
    given.sum(share => scale.parts(share)),
    scale.parts(size),
  )
}

proof fn full_packages_go_round(shortfalls: [Amount], full: [Amount], size: Amount) {
  claim every scale: Scale {
    if are_full_packages(scale, full, shortfalls, size) { go_round(scale, full, shortfalls, size) }
  }
}

proof fn one_may_be_open(
  shortfalls: [Amount],
  full: [Amount],
  given: [Amount],
  taker: Int,
  size: Amount,
) {
  require 0 <= taker < full.size, given.size == full.size, shortfalls.size == full.size
  require every i, share in given { i == taker or share == full[i] }
  claim every scale: Scale {
    if are_full_packages(scale, full, shortfalls, size)
        and scale.parts(given[taker]) >= scale.parts(shortfalls[taker]) {
      go_round(scale, given, shortfalls, size)
    }
  } by {
    lacking = shortfalls.map(each => scale.parts(each))
    all_full = full.sum(each => scale.parts(each))
    prove all_full == lacking.sum(each => in_full_packages(each, scale.parts(size)))
  }
}
