import ./helpers { weekend }
import ./world { UpTo7, World }

// Gives each lot as what's to use, plus the rest.
fn packed(statements: Str) -> Text {
  trip = weekend(statements)
  lots = make(trip).entries.flat_map(entry => entry.lots.map(lot => {
    owner = lot.owner.map(person => " ({trip.people[person]})") else ""
    "{lot.to_use}+{lot.spares_and_margin} {trip.items[entry.item].name}{owner}"
  }))

  lots.join(", ")
}

test "spares that are wanted together add up, unless the gear is shared" {
  (kind, most) = each(("consumable", 5), ("reusable", 5), ("shared", 3))
  rules = "{kind} x; cook needs 2 spare x; swim needs 3 spare x; Sat 8:00-9:00 cook"
  expect packed("{rules}; Sat 8:59-10:00 swim") == "0+{most} x"
  expect packed("{rules}; Sat 9:00-10:00 swim") == "0+3 x"
}

test "a spare never dries, and comes on top of what does" {
  rules = "{each("reusable", "shared")} mop: dries in 9 hours; swim needs a mop, a spare mop"
  expect packed("{rules}; Sat 8:00-9:00 swim; Sat 9:00-10:00 swim") == "2+1 mop"
}

test "spares are whole pieces of their own, unless they're measured" {
  rules = "trip needs 1/2 x, 1/4 spare x, 1/4 spare x"
  expect packed("{each("reusable", "shared", "consumable")} x; {rules}") == "1+1 x"
  expect packed("consumable x: {each(1, 100)}% extra; {rules}") == "1+1 x"
  expect packed("consumable x: 101% extra; {rules}") == "1+2 x"
  expect packed("consumable x: measured in g; trip needs 1/2 g x, 1/4 g spare x") == "0.5+0.25 x"
}

test "part of a spare consumable still calls for only that part of what it needs" {
  expect packed("consumable mix, egg; mix needs 4 eggs; trip needs 1/2 spare mix")
    == "0+1 mix, 0+2 egg"
}

test "each person has their own spares and margin" {
  rules = "personal consumable sock: 10% extra; trip needs 2 socks per child, a spare sock for Ann"
  expect packed("{rules}; trip needs a spare sock for Cy")
    == "2+1 sock (Ben), 2+2 sock (Cy), 0+1 sock (Ann)"
}

test "a margin leaves out spares, and a spare rate stands by for all of its use" {
  rules = "consumable gas: measured in g, 50% extra; daily 8:00-10:00 cook"
  expect packed("{rules}; cook needs 10 g gas, 7 g spare gas per hour") == "20+24 gas"
}

test "a spare comes complete, in whole pieces and all the way down" {
  rules = "reusable tent, pole; consumable tie; tent needs 2 poles; pole needs 3 ties, a spare tie"
  expect packed("{rules}; daily 22:00-7:00 sleep; sleep needs a spare tent per 2 people")
    == "0+2 tent, 0+4 pole, 0+16 tie"
}

test "a spare's rules go by the weather while it stands by" {
  rules = "weather rain; reusable stove, tarp; stove needs a tarp if rain; forecast Sat: rain; "
    + "forecast Sun: 9 degrees; cook needs a spare stove"
  expect packed("{rules}; Sat cook") == "0+1 stove, 0+1 tarp"
  expect packed("{rules}; Sun cook") == "0+1 stove"
}

test "a spare calls only for the shared gear that isn't packed for use" {
  rules = "reusable peg; shared mallet; consumable wedge; mallet needs a wedge; Sun cook; "
    + "Sat sleep; sleep needs 4 spare pegs"
  expect packed("{rules}; pegs need 2 mallets") == "0+4 peg, 0+2 mallet, 0+2 wedge"
  expect packed("{rules}; pegs need 2 mallets; cook needs a mallet")
    == "0+4 peg, 1+1 mallet, 1+1 wedge"
  expect packed("{rules}; pegs need 2 mallets; cook needs 3 mallets")
    == "0+4 peg, 3+0 mallet, 3+0 wedge"
  expect packed("{rules}; pegs need a spare mallet; cook needs a mallet")
    == "0+4 peg, 1+1 mallet, 1+1 wedge"
}

test "one person's gear doesn't cover another's spare" {
  rules = "personal lamp, strap; lamp needs a strap; trip needs a spare lamp per child"
  expect packed("{rules}; trip needs a strap for Cy")
    == "0+1 lamp (Ben), 0+1 lamp (Cy), 1+0 strap (Cy), 0+1 strap (Ben)"
}

test "a spare skips the rules that go by time or by people" {
  need =
    each("an egg per hour", "a spare egg per day", "an egg per person", "an egg for Ann", "a hat")
  expect packed(
    "reusable stove; consumable egg; personal hat; trip needs a spare stove; stove needs {need}"
  ) == "0+1 stove"
}

fn warned(statements: Str) -> List<Text> {
  trip = weekend(statements)
  plan = make(trip)
  plan.doubts.map((rule, _) => "maybe {trip.rules[rule].text}")
    + plan.unmet.map(rule => trip.rules[rule].text)
}

test "a skipped rule gets one warning, in the files' order, if its item is missing" {
  rules = "reusable canoe, paddle, bailer; canoe needs a bailer per child, a paddle per person; "
    + "daily 10:00-11:00 swim; swim needs a spare canoe"
  expect warned(rules) == ["canoe needs a bailer per child", "canoe needs a paddle per person"]
  expect warned("{rules}; trip needs a {each("", "spare ")}paddle")
    == ["canoe needs a bailer per child"]
}

test "a personal item has to be on the list of each person whom the spare stands by for" {
  rules = "reusable canoe; personal jacket; canoe needs a jacket; swim needs a spare canoe; "
    + "trip needs a jacket per child"
  expect warned("{rules}; Sat swim") == ["canoe needs a jacket"]
  expect warned("{rules}; Sat swim with children").is_empty()
}

test "a skipped rule that would have called for nothing gets no warning" {
  rules = "weather rain; reusable canoe, bailer; swim needs a spare canoe; Sat swim with Ann"
  expect warned("{rules}; canoe needs a bailer per child").is_empty()

  rainy = "{rules}; canoe needs a bailer per person if rain"
  expect warned("{rainy}; forecast Sat: 20 degrees").is_empty()
  expect warned("{rainy}; forecast Sat: rain") == ["canoe needs a bailer per person if rain"]
  expect warned(rainy) == ["maybe canoe needs a bailer per person if rain"]
  expect warned("{rainy}; trip needs a bailer").is_empty()
}

test "a skipped rule's amount is never too large" {
  rules = "reusable stove; consumable gas; trip needs 9 spare stoves"
  expect warned("{rules}; stove burns 999999999999999999 gas per minute").size == 1
}

fn plan_for(world: World, keeps: fn(Str) -> Bool) -> Plan {
  make(weekend(world.statements().filter(line => keeps(line)).join("; ")))
}

test "spares and margins never change what's counted for use, or shorten a list" (world: World) {
  var bare = copy world
  for edit item in bare.items { item.margin = none }
  without = plan_for(bare, line => not line.contains(" spare "))
  entries = Map.of(plan_for(world, _ => true).entries, entry => (entry.item, entry))

  for before in without.entries {
    after = entries[before.item]
    expect after.purchase.packages >= before.purchase.packages
    for lot in before.lots {
      expect after.lots.first_where(other => other.owner == lot.owner) is some(same)
        and same.to_use == lot.to_pack
        and same.used?.busiest == lot.used?.busiest
        and lot.to_pack.excess_over(same.to_pack).is_zero()
    }
  }

  expect entries.values().sum(entry => entry.lots.count(lot => not lot.to_use.is_zero()))
    == without.entries.sum(entry => entry.lots.size)
}

// It can regroup the other spares, and so lower an item further down. NOTES.md has an example.
test "one more spare never lowers its item, or takes anything off a list" (
  drawn: World,
  at: UpTo7,
) {
  var world = copy drawn
  world.rules[at].purpose = 2
  added = world.rules[at]
  entries = Map.of(plan_for(world, _ => true).entries, entry => (entry.item, entry))
  for before in plan_for(world, line => line != world.rule_text(added)).entries {
    for lot in before.lots {
      expect entries[before.item].lots.first_where(other => other.owner == lot.owner) is some(same)
        and (Int(before.item) > added.item or lot.to_pack.excess_over(same.to_pack).is_zero())
    }
  }
}

test "one more need for shared gear never lowers it, with the spares that it covers" (
  drawn: World,
  at: UpTo7,
) {
  var world = copy drawn
  added = drawn.rules[at]
  world.items[added.item].kind = :shared
  entries = Map.of(plan_for(world, _ => true).entries, entry => (entry.item, entry))
  without = plan_for(world, line => line != world.rule_text(added))
  before = without.entries.first_where(entry => Int(entry.item) == added.item) else return
  for lot in before.lots {
    expect entries[before.item].lots.first_where(other => other.owner == lot.owner) is some(same)
      and same.to_pack.rounded_up() >= lot.to_pack.rounded_up()
  }
}
