import ./helpers { weekend }
import ./leftovers
import ./plan

// The statements declare just one item.
fn packages(statements: Str) -> Int {
  trip = weekend(statements)
  plan.make(trip).entries[0].purchase.packages
}

test "packages are rounded up once, after what's at home is taken off" {
  fuel = "consumable fuel: sold by the canister of 230 g; cook needs 100 g fuel; "
    + "Fri cook; Sat cook; Sun cook"
  expect packages(fuel) == 2
  expect packages("{fuel}; we have 69.9 g fuel") == 2
  expect packages("{fuel}; we have 30 g fuel; Ann has 0.04 kg fuel") == 1
  expect packages("{fuel}; we have 1 kg fuel") == 0
}

test "one person's surplus doesn't go to another" {
  towels = "personal towel; trip needs a towel"
  expect packages("{towels}; Ann has 5 towels") == 2
  expect packages("{towels}; Ann has 5 towels; we have a towel") == 1
}

test "a pack of personal things is dealt out, in whole pieces" {
  expect packages("personal toothbrush: sold by the pack of 4; trip needs a toothbrush") == 1
  expect packages("personal consumable soap: sold by the pack of 2; trip needs 1/3 soap") == 2
}

test "a tube of something personal isn't split" {
  balm = "personal consumable balm: sold by the tube of 5 g; "
    + "trip needs 1 g balm per child, 3 g balm for Ann"
  expect packages(balm) == 3
  expect packages("{balm}; we have 0.5 g balm") == 3
  expect packages("{balm}; we have {each(1, 5)} g balm") == 2
  expect packages("{balm}; we have 6 g balm") == 1
  expect packages("{balm}; we have 6 g balm; Ann has 3 g balm") == 0
}

test "what has no package is bought in whole units" {
  expect packages("personal consumable water: measured in l; trip needs 0.5 l water") == 2
}

// Says what each person is given of the one item that the statements declare.
fn dealt(statements: Str) -> Text {
  trip = weekend(statements)
  lots = plan.make(trip).entries[0].lots
  var given = List<Text>()
  for position, share in shares(trip.items[0], lots, trip.stock) {
    given.push("{trip.people[lots[position].owner else panic("it's personal")]} {share}")
  }

  given.sorted().join(", ")
}

test "each person is dealt just what they lack" {
  expect dealt(
    "personal towel: sold by the pack of 4; trip needs 2 towels; Ann has 3 towels; "
      + "Ben has a towel"
  ) == "Ann 0, Ben 1, Cy 2"
  expect dealt("personal consumable water: measured in l; trip needs 0.5 l water")
    == "Ann 0.5, Ben 0.5, Cy 0.5"
}

test "tubes are dealt whole, and the open one goes to the first whom it saves a full one" {
  balm = "personal consumable balm: sold by the tube of 5 g; "
    + "trip needs 1 g balm for Cy, 6 g balm for Ben, 3 g balm for Ann"
  expect dealt("{balm}; we have {each("0", "0.5", "5", "20")} g balm") == "Ann 5, Ben 10, Cy 5"
  expect dealt("{balm}; we have {each(1, 21)} g balm") == "Ann 5, Ben 6, Cy 5"
  expect dealt("{balm}; we have 3 g balm") == "Ann 3, Ben 10, Cy 5"
  expect dealt("{balm}; we have 3 g balm; Ann has 3 g balm") == "Ann 0, Ben 8, Cy 5"
}

test "water can be listed in US cups and bought in litres" {
  expect packages(
    "unit gallon = 3.785411784 l; unit cup = 1/16 gallon; "
      + "consumable water: measured in cups, sold by the jug of 5 l; "
      + "trip needs 2 l water per person per day; we have 1 l water"
  ) == 3
}

// Sizes are exact, in hundred-billionths of a ml or a g. An amount is drawn as some `step`s.
table KitchenUnit | base: Str | size: Int           | step: Int {
  ml              | "ml"      | 100_000_000_000     | 35
  l               | "ml"      | 100_000_000_000_000 | 1
  tsp             | "ml"      | 492_892_159_375     | 1
  cup             | "ml"      | 23_658_823_650_000  | 1
  gallon          | "ml"      | 378_541_178_400_000 | 1
  g               | "g"       | 100_000_000_000     | 35
  kg              | "g"       | 100_000_000_000_000 | 1
  oz              | "g"       | 2_834_952_312_500   | 1
  lb              | "g"       | 45_359_237_000_000  | 1
}

const us_units = "unit gallon = 3.785411784 l; unit cup = 1/16 gallon; unit tsp = 1/48 cup; "
  + "unit lb = 453.59237 g; unit oz = 1/16 lb"

type Twelfths = Int where 1 <= it <= 60
type MinutesPast = Int where 1 <= it <= 59
data Quantity { twelfths: Twelfths, unit: u8 }

fn Quantity.unit_in(self, units: [KitchenUnit]) -> KitchenUnit { units[Int(@unit) % units.size] }

fn Quantity.written(self, units: [KitchenUnit]) -> Text {
  "{@twelfths * @unit_in(units).step}/12 {@unit_in(units).name}"
}

fn Quantity.size(self, units: [KitchenUnit]) -> i128 {
  i128(@twelfths) * @unit_in(units).step * @unit_in(units).size
}

test "everyday amounts get an exact answer in any mix of metric and US units" (
  drawn: [Quantity; 5],
  minutes: MinutesPast,
) {
  base = each("ml", "g")
  units = KitchenUnit.all.filter(unit => unit.base == base)
  [package, at_home, daily, hourly, each_time] = drawn
  listed_in = each(units).name
  statements = "{us_units}; Sat 8:00-8:{minutes.zero_pad(2)} cook; "
    + "consumable mix: measured in {listed_in}, sold by the pack of {package.written(units)}; "
    + "we have {at_home.written(units)} mix; "
    + "trip needs {daily.written(units)} mix per person per day; "
    + "cook needs {hourly.written(units)} mix per hour, {each_time.written(units)} mix per 7 people"

  // Three people are away for 45 hours. Each term is multiplied by 840, to keep it whole.
  short = daily.size(units) * 3 * 45 * (840 / 24)
    + hourly.size(units) * minutes * (840 / 60)
    + each_time.size(units) * 3 * (840 / 7)
    - at_home.size(units) * 840
  size = package.size(units) * 840
  expect packages(statements) == Int(max(short + size - 1, 0) / size)
}

type Percent = Int where 1 <= it <= 100

test "everyday amounts with margins and spares get an exact answer in any mix of units" (
  drawn: [Quantity; 5],
  minutes: MinutesPast,
  percent: Percent,
) {
  base = each("ml", "g")
  units = KitchenUnit.all.filter(unit => unit.base == base)
  [package, at_home, daily, hourly, spare] = drawn
  statements = "{us_units}; Sat 8:00-8:{minutes.zero_pad(2)} cook; "
    + "consumable mix: measured in {each(units).name}, {percent}% extra, "
    + "sold by the pack of {package.written(units)}; we have {at_home.written(units)} mix; "
    + "trip needs {daily.written(units)} mix per person per day; "
    + "cook needs {hourly.written(units)} mix per hour, {spare.written(units)} spare mix"

  // Each term is multiplied by 120, and then by 100, to keep it whole.
  used = daily.size(units) * 3 * 45 * (120 / 24) + hourly.size(units) * minutes * (120 / 60)
  short = used * (100 + percent) + (spare.size(units) - at_home.size(units)) * 12_000
  size = package.size(units) * 12_000
  expect packages(statements) == Int(max(short + size - 1, 0) / size)
}

test "the next trip gets an exact answer from this one's leftovers, in any mix of units" (
  drawn: [Quantity; 5],
  minutes: MinutesPast,
  percent: Percent,
) {
  base = each("ml", "g")
  units = KitchenUnit.all.filter(unit => unit.base == base)
  [package, at_home, daily, hourly, each_time] = drawn
  listed_in = each(units).name
  statements = "{us_units}; Sat 8:00-8:{minutes.zero_pad(2)} cook; "
    + "consumable mix: measured in {listed_in}, {percent}% extra, "
    + "sold by the pack of {package.written(units)}; "
    + "trip needs {daily.written(units)} mix per person per day; "
    + "cook needs {hourly.written(units)} mix per hour, {each_time.written(units)} mix per 7 people"
  first = weekend("{statements}; we have {at_home.written(units)} mix")
  left = leftovers.after(first, plan.make(first))[0].amount.exact_text()

  // Each term is multiplied by 840, and then by 100, to keep it whole.
  used = daily.size(units) * 3 * 45 * (840 / 24)
    + hourly.size(units) * minutes * (840 / 60)
    + each_time.size(units) * 3 * (840 / 7)
  size = package.size(units) * 84_000
  short = used * (100 + percent) - at_home.size(units) * 84_000
  still_short = short + used * 100 - max(short + size - 1, 0) / size * size
  expect packages("{statements}; we have {left} {listed_in} mix")
    == Int(max(still_short + size - 1, 0) / size)
}
