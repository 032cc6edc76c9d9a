// Shows what arithmetic on fractions does to their parts.
part of amount

proof fn has_parts(scale: Scale, amount: Amount, parts: Int) {
  require parts * amount.denominator == amount.numerator * scale.parts_in_one
  claim scale.fits(amount) and scale.parts(amount) == parts
}

proof fn cancel(a: Int, b: Int, factor: Int) {
  require factor > 0, a * factor == b * factor
  claim a == b
}

proof fn rounding_in_parts(scale: Scale, amount: Amount, rounded: Int) {
  require scale.fits(amount)
  require (rounded - 1) * amount.denominator < amount.numerator <= rounded * amount.denominator
  claim rounded == scale.parts(amount).ceil_div(scale.parts_in_one)

  prove scale.parts(amount) * amount.denominator == amount.numerator * scale.parts_in_one
  prove scale.parts(amount) <= rounded * scale.parts_in_one
}

// `a` and `b` are `own` and `others` parts of a common denominator.
proof fn excess_over_common(
  a: Amount,
  b: Amount,
  common: Int,
  own: Int,
  others: Int,
  excess: Amount,
) {
  require common > 0
  require own * a.denominator == a.numerator * common,
    others * b.denominator == b.numerator * common
  require excess.numerator * common == max(own - others, 0) * excess.denominator
  claim excess.numerator * (a.denominator * b.denominator)
    == max(a.numerator * b.denominator - b.numerator * a.denominator, 0) * excess.denominator

  both = a.denominator * b.denominator
  gap = a.numerator * b.denominator - b.numerator * a.denominator
  prove (own - others) * both == gap * common
}

proof fn excess_in_parts(scale: Scale, a: Amount, b: Amount, excess: Amount) {
  require scale.fits(a), scale.fits(b)
  require excess.numerator * (a.denominator * b.denominator)
    == max(a.numerator * b.denominator - b.numerator * a.denominator, 0) * excess.denominator
  claim scale.fits(excess) and scale.parts(excess) == max(scale.parts(a) - scale.parts(b), 0)

  both = a.denominator * b.denominator
  gap = a.numerator * b.denominator - b.numerator * a.denominator
  parts = scale.parts(a) - scale.parts(b)
  prove parts * both == gap * scale.parts_in_one
  prove max(parts, 0) * both == max(gap, 0) * scale.parts_in_one
  cancel(max(parts, 0) * excess.denominator, excess.numerator * scale.parts_in_one, both)
}

proof fn sum_in_parts(scale: Scale, amounts: [Amount], sum: Amount) {
  require is_exact_sum(sum, amounts), amounts.all(amount => scale.fits(amount))
  claim scale.fits(sum) and scale.parts(sum) == amounts.sum(amount => scale.parts(amount))

  prove every each in amounts {
    sum.denominator * scale.parts(each)
      == scale.parts_in_one * (each.numerator * (sum.denominator / each.denominator))
  } by {
    term_in_parts(scale, each, sum.denominator)
  }

  sum_scaled(
    amounts,
    sum.denominator,
    each => scale.parts(each),
    each => sum.denominator * scale.parts(each),
  )
  sum_scaled(
    amounts,
    scale.parts_in_one,
    each => each.numerator * (sum.denominator / each.denominator),
    each => sum.denominator * scale.parts(each),
  )
  has_parts(scale, sum, amounts.sum(amount => scale.parts(amount)))
}

proof fn term_in_parts(scale: Scale, term: Amount, common: Int) {
  require scale.fits(term), common > 0, common % term.denominator == 0
  claim common * scale.parts(term)
    == scale.parts_in_one * (term.numerator * (common / term.denominator))
}

spec fn all_denominators(amounts: [Amount]) -> Int {
  claim result > 0

  first = amounts.first() else return 1
  first.denominator * all_denominators(amounts[1..])
}

spec fn other_denominators(amounts: [Amount], skipped: Int) -> Int {
  require 0 <= skipped < amounts.size
  claim result * amounts[skipped].denominator == all_denominators(amounts)

  if skipped == 0 { return all_denominators(amounts[1..]) }
  amounts[0].denominator * other_denominators(amounts[1..], skipped - 1)
}

pub proof fn multiple_in_parts(scale: Scale, amount: Amount, count: Int, multiple: Amount) {
  require scale.fits(amount)
  require multiple.numerator * amount.denominator == amount.numerator * count * multiple.denominator
  claim scale.fits(multiple) and scale.parts(multiple) == count * scale.parts(amount)
}

pub proof fn whole_in_parts(scale: Scale, amount: Amount) {
  require amount.is_whole()
  claim scale.parts(amount) == scale.parts_in_one * amount.rounded_up()
}

pub proof fn scales_agree(a: Scale, b: Scale, amount: Amount) {
  require a.fits(amount), b.fits(amount)
  claim b.parts_in_one * a.parts(amount) == a.parts_in_one * b.parts(amount)
}
