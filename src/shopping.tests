import ./expand
import ./helpers { weekend }
import ./trip { ItemId }

// The statements declare just one item.
fn packages(statements: Str) -> Int {
  trip = weekend(statements)
  purchase(trip.items[0], expand.expand(trip).demands[ItemId(0)], trip.stock).packages
}

test "packages are rounded up once, after what's at home is taken off" {
  fuel = "consumable fuel: sold by the canister of 230 g; cook needs 100 g fuel; "
    + "Fri cook; Sat cook; Sun cook"
  expect packages(fuel) == 2
  expect packages("{fuel}; we have 69.9 g fuel") == 2
  expect packages("{fuel}; we have 30 g fuel; Ann has 0.04 kg fuel") == 1
  expect packages("{fuel}; we have 1 kg fuel") == 0
}

test "one person's spare doesn't go to another" {
  towels = "personal towel; trip needs a towel"
  expect packages("{towels}; Ann has 5 towels") == 2
  expect packages("{towels}; Ann has 5 towels; we have a towel") == 1
}

test "a pack of personal things is dealt out, in whole pieces" {
  expect packages("personal toothbrush: sold by the pack of 4; trip needs a toothbrush") == 1
  expect packages("personal consumable soap: sold by the pack of 2; trip needs 1/3 soap") == 2
}

test "a tube of something personal isn't split" {
  balm = "personal consumable balm: sold by the tube of 5 g; "
    + "trip needs 1 g balm per child, 3 g balm for Ann"
  expect packages(balm) == 3
  expect packages("{balm}; we have 0.5 g balm") == 3
  expect packages("{balm}; we have {each(1, 5)} g balm") == 2
  expect packages("{balm}; we have 6 g balm") == 1
  expect packages("{balm}; we have 6 g balm; Ann has 3 g balm") == 0
}

test "what has no package is bought in whole units" {
  expect packages("personal consumable water: measured in l; trip needs 0.5 l water") == 2
}

test "water can be listed in US cups and bought in litres" {
  expect packages(
    "unit gallon = 3.785411784 l; unit cup = 1/16 gallon; "
      + "consumable water: measured in cups, sold by the jug of 5 l; "
      + "trip needs 2 l water per person per day; we have 1 l water"
  ) == 3
}
