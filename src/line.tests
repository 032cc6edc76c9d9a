test "a phrase ends at a reserved word or a mark" {
  var line = Line("camp   stove NEEDS gas hose, wind shield: x")
  expect line.phrase("a name") == "camp stove"
  expect line.eat("needs")
  expect line.phrases("a name") == ["gas hose", "wind shield"]
  expect line.phrase("a name") fails Mistake { message: `expected a name, but found ": x"` }
}

test "keywords are eaten whole or not at all" {
  var line = Line("sold by then")
  expect not line.eat("sold by the")
  expect line.rest() == "sold by then"
}

test "a phrase may begin with a number or an article" {
  expect split_number(each("60 g flour", "60g flour")) == (amount.whole(60), "g flour")
  expect split_number(each("axe", "an axe", "The axe")) == (amount.whole(1), "axe")
  expect split_number("1/0 eggs") fails Mistake { .. }
}
