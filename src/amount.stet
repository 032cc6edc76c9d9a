// Exact quantities. They're fractions, so that three thirds of a tent are one tent and nothing is
// rounded before the needs have been combined.
must only panic explicitly

part lemmas/amount

pub type Count = Int where it >= 0
pub type Positive = Int where it >= 1

// A fraction isn't always in its lowest terms, so `==` can tell two equal quantities apart.
pub data Amount { numerator: Count, denominator: Positive }

// An exact answer doesn't fit in an Amount.
pub data TooLarge {}

// Claims add and compare fractions by counting equal parts, such as sixths. Any amounts have a
// scale that fits them all, so a claim about every such scale is about their exact values.
pub spec data Scale { parts_in_one: Int } where parts_in_one > 0

pub spec fn Scale.parts(self, amount: Amount) -> Int {
  opaque

  claim result >= 0

  amount.numerator * @parts_in_one / amount.denominator
}

// Whether the amount is a whole number of parts.
pub spec fn Scale.fits(self, amount: Amount) -> Bool {
  opaque
  @parts(amount) * amount.denominator == amount.numerator * @parts_in_one
}

pub spec fn scale_for(amounts: [Amount]) -> Scale {
  opaque

  claim every i in 0..amounts.size { result.fits(amounts[i]) } by {
    has_parts(result, amounts[i], amounts[i].numerator * other_denominators(amounts, i))
  }

  Scale { parts_in_one: all_denominators(amounts) }
}

pub fn whole(count: Count) -> Amount {
  claim result.numerator == count and result.denominator == 1
  claim every scale: Scale {
    scale.fits(result) and scale.parts(result) == count * scale.parts_in_one
  }

  Amount { numerator: count, denominator: 1 }
}

pub fn Amount.is_zero(self) -> Bool {
  claim every scale: Scale {
    if scale.fits(self) { result == (scale.parts(self) == 0) }
  }

  @numerator == 0
}

pub fn Amount.is_whole(self) -> Bool { @numerator % @denominator == 0 }

pub fn Amount.rounded_up(self) -> Count {
  claim (result - 1) * @denominator < @numerator <= result * @denominator
  claim every scale: Scale {
    if scale.fits(self) { result == scale.parts(self).ceil_div(scale.parts_in_one) }
  } by {
    rounding_in_parts(scale, self, result)
  }

  @numerator.ceil_div(@denominator)
}

fn product(a: Count, b: Count) -> Count {
  claim if succeeds { result == a * b }
  claim fails == (a * b > Int.max_value())

  a.checked_mul(b) else fail TooLarge {}
}

// Returns a fraction in its lowest terms.
pub fn ratio(numerator: Count, denominator: Positive) -> Amount {
  claim result.numerator * denominator == numerator * result.denominator

  divisor = numerator.gcd(denominator)
  Amount { numerator: numerator / divisor, denominator: denominator / divisor }
}

pub fn Amount.times(self, other: Amount) -> Amount {
  claim if succeeds {
    result.numerator * (@denominator * other.denominator)
      == @numerator * other.numerator * result.denominator
  }

  // Canceling first keeps a conversion to cups and back from overflowing along the way.
  left = ratio(@numerator, other.denominator)
  right = ratio(other.numerator, @denominator)
  ratio(product(left.numerator, right.numerator), product(left.denominator, right.denominator))
}

pub fn Amount.divided_by(self, other: Amount) -> Amount {
  require other.numerator > 0

  @times(Amount { numerator: other.denominator, denominator: other.numerator })
}

// Returns how much more this is than `other`, which is nothing if `other` covers it.
pub fn Amount.excess_over(self, other: Amount) -> Amount {
  claim if succeeds {
    result.numerator * (@denominator * other.denominator)
      == max(@numerator * other.denominator - other.numerator * @denominator, 0)
        * result.denominator
  }

  claim every scale: Scale {
    if succeeds and scale.fits(self) and scale.fits(other) {
      scale.fits(result) and scale.parts(result) == max(scale.parts(self) - scale.parts(other), 0)
    }
  } by {
    excess_in_parts(scale, self, other, result)
  }

  denominator = common_denominator([self, other])
  own = product(@numerator, denominator / @denominator)
  others = product(other.numerator, denominator / other.denominator)
  excess = ratio(max(own - others, 0), denominator)
  proof excess_over_common(self, other, denominator, own, others, excess)
  excess
}

// Returns the numerator that the amount has over a multiple of its denominator.
pub fn Amount.numerator_over(self, denominator: Positive) -> Count {
  require denominator % @denominator == 0
  claim if succeeds { result == @numerator * (denominator / @denominator) }

  product(@numerator, denominator / @denominator)
}

pub fn common_denominator(amounts: [Amount]) -> Positive {
  claim if succeeds {
    every amount in amounts { result % amount.denominator == 0 }
  }

  var common: Positive = 1
  for amount in amounts {
    common = product(common, ratio(common, amount.denominator).denominator)
  }

  common
}

// Every amount is a whole number of the sum's parts, and the sum has just those parts.
pub spec fn is_exact_sum(sum: Amount, amounts: [Amount]) -> Bool {
  (every amount in amounts { sum.denominator % amount.denominator == 0 })
    and sum.numerator
      == amounts.sum(amount => amount.numerator * (sum.denominator / amount.denominator))
}

pub fn total(amounts: [Amount]) -> Amount {
  claim if succeeds { is_exact_sum(result, amounts) }
  claim every scale: Scale {
    if succeeds and amounts.all(amount => scale.fits(amount)) {
      scale.fits(result) and scale.parts(result) == amounts.sum(amount => scale.parts(amount))
    }
  } by {
    sum_in_parts(scale, amounts, result)
  }

  denominator = common_denominator(amounts)
  var numerator: Count = 0
  for amount in amounts {
    parts = product(amount.numerator, denominator / amount.denominator)
    numerator = numerator.checked_add(parts) else fail TooLarge {}
  }

  Amount { numerator, denominator }
}

// Shows up to three decimal places, and rounds the last one up so that a list never asks for too
// little.
pub Amount is Shown {
  fn text(self) -> Text {
    thousandths = (i128(@numerator) * 1000 + @denominator - 1) / @denominator
    "{thousandths / 1000}.{Int(thousandths % 1000).zero_pad(3)}".without_trailing_zeros()
  }
}

// `parse` reads no more decimal places than this, since the next power of ten isn't an Int.
const most_places = 18

// Writes the amount so that `parse` gives it back: as a decimal if one is exact, or else as "1/3".
pub fn Amount.exact_text(self) -> Text {
  lowest = ratio(@numerator, @denominator)
  for places in 0..=most_places {
    scale = Int(10).pow(places)
    if scale % lowest.denominator == 0
        and lowest.numerator.checked_mul(scale / lowest.denominator) is some(digits) {
      return "{digits / scale}.{(digits % scale).zero_pad(places)}".without_trailing_zeros()
    }
  }

  "{lowest.numerator}/{lowest.denominator}"
}

// Reads "3", "0.25" or "1/3".
pub fn parse(text: Str) -> Amount? {
  if text.cut('/') is (above, some(below)) {
    return ratio(try parse_count(above), try Positive.of(try parse_count(below)))
  }

  (units, some(decimals)) = text.cut('.') else return whole(try parse_count(text))
  if decimals.is_empty() { return none }
  scale = try Positive.of(try Int(10).checked_pow(decimals.size))
  ratio(try parse_count("{units}{decimals}"), scale)
}

fn parse_count(digits: Str) -> Count? { Count.of(try digits.parse_digits(10)) }
