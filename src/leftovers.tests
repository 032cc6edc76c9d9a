import ./helpers { weekend }
import ./plan
import ./trip { owner_order }

fn left(statements: Str) -> Text {
  trip = weekend(statements)
  after(trip, plan.make(trip))
    .sorted_by(each => owner_order(each.owner))
    .map(each => {
      owner = each.owner.map(person => trip.people[person]) else "we"
      "{owner} {each.amount.exact_text()} {trip.items[each.item].name}"
    })
    .join(", ")
}

test "what's left is what we had and bought, less what's used up" {
  fuel = "consumable fuel: sold by the canister of 230 g; trip needs 400 g fuel"
  expect left(fuel) == "we 60 fuel"
  expect left("{fuel}; we have 100 g fuel") == "we 160 fuel"
  expect left("{fuel}; we have 0.1 kg fuel; Ben has 70 g fuel") == ""
  expect left("consumable oil: measured in l; trip needs 1/3 l oil") == "we 2/3 oil"
}

test "gear, spares and margins come home, but a piece that's begun doesn't" {
  expect left("reusable peg: sold by the bag of 10; trip needs 8 pegs, 3 spare pegs") == "we 20 peg"
  expect left("consumable egg: 100% extra; trip needs 2.5 eggs, a spare egg") == "we 3 egg"
}

test "what the trip doesn't need is still there" {
  expect left("shared sled; personal ski; consumable tea; Cy has a sled, 2 skis; we have a sled")
    == "we 2 sled, Cy 2 ski"
}

test "what's dealt to someone is theirs, and the rest is the family's" {
  expect left("personal brush: sold by the pack of 4; trip needs a brush; Ben has 2 brushes")
    == "we 2 brush, Ann 1 brush, Ben 2 brush, Cy 1 brush"
  expect left("personal towel; trip needs a towel for Cy; we have 3 towels")
    == "we 2 towel, Cy 1 towel"
  expect left("personal consumable soap: sold by the pack of 4; trip needs 1/3 soap") == "we 1 soap"
}

test "each person keeps the tube that they opened" {
  balm = "personal consumable balm: sold by the tube of 5 g; trip needs 2 g balm"
  expect left(balm) == "Ann 3 balm, Ben 3 balm, Cy 3 balm"
  expect left("{balm}; we have 1 g balm") == "we 1 balm, Ann 3 balm, Ben 3 balm, Cy 3 balm"
  expect left("{balm}; we have 18 g balm") == "we 5 balm, Ann 1 balm, Ben 3 balm, Cy 3 balm"
}

test "an amount that has too many digits is a failure" {
  expect left(
    "shared sled; we have 9000000000000000000 sleds, 9000000000000000000 sleds"
  ) fails Uncountable { .. }
}
