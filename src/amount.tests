type Small = Int where 1 <= it <= 12

test "reads whole numbers, decimals and fractions" {
  expect parse("3") == whole(3)
  expect parse("0.25") == ratio(1, 4)
  expect parse("2/6") == ratio(1, 3)
}

test "refuses what isn't a whole number, a decimal or a fraction" {
  expect parse(each("", "-1", "1/0", "1.", "1.2.3", "1/2/3", "1.5/2", "9223372036854775808"))
    is none
}

test "three thirds are exactly one" {
  sum = total([ratio(1, 3), ratio(1, 3), ratio(1, 3)])
  expect sum.is_whole() and sum.rounded_up() == 1
}

test "everyday fractions always add up" (fractions: List<(u16, Small)>) {
  parts = 27_720  // Every Small divides this.
  sum = total(fractions.map(((above, below)) => ratio(above, below)))
  expected = fractions.sum(((above, below)) => Int(above) * parts / below)
  expect sum.numerator * parts == expected * sum.denominator
}

test "multiplies, divides and subtracts" {
  expect ratio(2, 3).times(ratio(3, 4)) == ratio(1, 2)
  expect whole(3).divided_by(ratio(1, 2)) == whole(6)
  expect whole(1).excess_over(ratio(1, 3)) == ratio(2, 3)
  expect whole(1).excess_over(whole(2)).is_zero()
}

test "an answer that doesn't fit is a failure" {
  most = whole(Int.max_value())
  expect total([most, whole(1)]) fails TooLarge {}
  expect most.times(whole(2)) fails TooLarge {}
}

test "never shows less than there is" {
  expect "{whole(0)} {whole(120)} {ratio(3, 2)}" == "0 120 1.5"
  expect "{ratio(1, 3)} {ratio(1, 5000)}" == "0.334 0.001"
}

test "an exact text is a decimal where one will do" {
  expect [whole(0), whole(1100), ratio(3, 4), ratio(1, 16)].map(each => each.exact_text())
    == ["0", "1100", "0.75", "0.0625"]
  expect Amount { numerator: 9, denominator: 6 }.exact_text() == "1.5"
  expect Amount { numerator: 400, denominator: 6 }.exact_text() == "200/3"
  expect ratio(1, 1 << 18).exact_text() == "0.000003814697265625"
  expect ratio(1, 1 << 19).exact_text() == "1/524288"
  expect ratio(Int.max_value(), 2).exact_text() == "9223372036854775807/2"
}

type Power = Int where 0 <= it <= 18

test "any amount is read back from its exact text" (drawn: Amount, twos: Power, fives: Power) {
  denominator = each(drawn.denominator, Int(2).pow(twos) * Int(5).pow(fives))
  text = Amount { numerator: drawn.numerator, denominator }.exact_text()
  expect parse(text) == ratio(drawn.numerator, denominator)
}
