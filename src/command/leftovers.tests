// What --leftovers prints, and how the next trip reads it back.
import server/scenarios
import ../helpers { lake_dates }
import ../main {
  answer_for, lake_heading, lake_packing, lake_shopping, output_of, printed, refused, run,
  run_lake_with, run_on, with_tool,
}

test "one trip's leftovers are what we have for the next" with scenarios {
  kitchen = """
    activity cooking
    reusable stove
    consumable fuel: sold by the canister of 230 g
    cooking needs a stove
    a stove burns 200 g fuel per hour
    """
  first = """
    trip T: 2027-07-09 17:00 to 2027-07-11 14:00
    people Ann, Ben
    daily 08:00 to 09:00 cooking
    we have 100 g fuel
    """
  after_first = """
    # T
    # Fri 2027-07-09 17:00 to Sun 2027-07-11 14:00
    # Ann, Ben

    we have 1 stove
    we have 160 g fuel
    """
  second = """
    trip U: 2027-07-16 17:00 to 2027-07-17 14:00
    people Ann, Ben
    Sat 08:00 to 09:30 cooking
    """
  after_second = """
    # U
    # Fri 2027-07-16 17:00 to Sat 2027-07-17 14:00
    # Ann, Ben

    we have 1 stove
    we have 90 g fuel
    """
  with_tool(() => {
    outcome = run("t.pack --leftovers", [("t.pack", "{kitchen}\n{first}")])
    expect outcome == printed([after_first])
    expect run("rules.pack home.pack next.pack --leftovers", [
      ("rules.pack", kitchen),
      ("home.pack", outcome.stdout),
      ("next.pack", second),
    ]) == printed([after_second])
  })
}

test "spares, margins and the rest of each package are left over" with scenarios {
  statements = """
    people Ann, Ben
    activity pancakes
    consumable egg: sold by the box of 6
    reusable peg: sold by the bag of 10
    consumable flour: measured in g, sold by the bag of 1 kg, 20% extra
    consumable milk: measured in l, sold by the carton of 1 l
    consumable can of beans
    trip needs 8 pegs, 2 spare pegs, a can of beans, 2 spare cans of beans
    pancakes need 2.5 eggs, 900 g flour, 250 ml milk
    Sat 08:00 to 09:00 pancakes
    we have 3 pegs
    """
  left = """
    we have 3 egg
    we have 13 peg
    we have 1100 g flour
    we have 0.75 l milk
    we have 2 can of beans
    """
  with_tool(() => { expect answer_for(statements, "--leftovers") == left })
}

test "what isn't personal is left to the family, whoever owned it" with scenarios {
  statements = """
    people Ann, Ben
    reusable sled, chair
    consumable candle
    consumable rice: measured in g
    consumable tea bag
    trip needs a chair per person, 4 candles, 300 g rice
    Ann has 2 chairs, 1 kg rice
    we have 12 tea bags, 4 candles, a chair, 200 g rice
    Ben has a sled
    """
  left = """
    we have 1 sled
    we have 3 chair
    we have 900 g rice
    we have 12 tea bag
    """
  with_tool(() => { expect answer_for(statements, "--leftovers") == left })
}

test "the family's leftovers come first, and then each person's" with scenarios {
  statements = """
    people Ann, Ben
    personal towel
    personal consumable contact lens
    shared lantern
    personal snorkel
    trip needs a towel, 4 contact lenses, a lantern
    Ben has 4 contact lenses, a towel
    Ann has 10 contact lenses, 2 towels
    we have a snorkel
    """
  left = """
    we have 1 lantern
    we have 1 snorkel
    Ann has 2 towel
    Ann has 6 contact lens
    Ben has 1 towel
    """
  with_tool(() => { expect answer_for(statements, "--leftovers") == left })
}

test "the open tube saves buying one, and the tubes that are begun stay with their owners"
    with scenarios {
  statements = """
    people Ann, Ben, Cy
    personal consumable balm: sold by the tube of 5 g
    consumable oil: measured in l
    trip needs 1 g balm for Cy, 6 g balm for Ben, 3 g balm for Ann
    trip needs 1/3 l oil
    we have 8 g balm
    """
  list = """
    SHOPPING LIST

      [ ] balm  2 × tube of 5 g  trip: need 10 g, have 8 g (for Ann, Ben, Cy)
      [ ] oil   1 l              trip: need 0.334 l
    """
  left = """
    we have 2/3 l oil
    Ben has 4 g balm
    Cy has 4 g balm
    """
  with_tool(() => {
    expect answer_for(statements, "--only shopping") == list
    expect answer_for(statements, "--leftovers") == left
  })
}

test "a warning before the leftovers is a comment" with scenarios {
  statements = """
    people Ann, Ben
    weather rain
    activity hiking
    shared tarp, map
    hiking needs a map, a tarp if rain
    Sat 10:00 to 12:00 hiking
    """
  left = """
    # THE LISTS MAY BE SHORT
    # The forecast doesn't say enough at these times:
    #   Sat 10:00  hiking needs a tarp if rain

    we have 1 map
    """
  with_tool(() => { expect answer_for(statements, "--leftovers") == left })
}

test "with nothing left over, there's only the heading" with scenarios {
  statements = """
    people Ann, Ben
    consumable egg: sold by the box of 6
    trip needs 3 eggs per person
    """
  with_tool(() => {
    expect run_on(statements, "--leftovers")
      == printed(["# Lake\n# Fri 2027-07-09 17:00 to Sun 2027-07-11 14:00\n# Ann, Ben"])
  })
}

test "prints no leftovers if anything is wrong" with scenarios {
  bad = each("stove needs matches", "fuel needs a stove")
  with_tool(() => {
    expect run_lake_with(bad, "--leftovers") == run_lake_with(bad)

    hoard = "shared sled\nwe have 9000000000000000000 sleds, 9000000000000000000 sleds"
    expect run_lake_with(hoard) == printed([lake_heading, lake_packing, lake_shopping])
    expect run_lake_with(hoard, "--leftovers")
      == refused(1, "the amount of sled has too many digits to work out exactly")
  })
}

test "leftovers aren't rounded, so the next trip buys just enough" with scenarios {
  oil = "person Ann\nconsumable oil: measured in l"
  with_tool(() => {
    left = answer_for("{oil}\ntrip needs 1/3 l oil", "--leftovers")
    expect left == "we have 2/3 l oil"
    expect answer_for("{oil}\n{left}\ntrip needs 2/3 l oil").ends_with("Nothing to buy.")
    expect answer_for("{oil}\n{left}\ntrip needs 0.667 l oil").contains("[ ] oil  1 l")
  })
}

// Saves the leftovers, and checks that a trip that needs nothing leaves them just as they are.
pub fn expect_read_back(declarations: Str, others: Str) {
  declared = "{lake_dates}\n{declarations}"
  left = output_of(run("declared others --leftovers", [("declared", declared), ("others", others)]))
  again = output_of(run("declared home --leftovers", [("declared", declared), ("home", left)]))
  expect statements_of(again) == statements_of(left)
}

pub fn statements_of(leftovers: Str) -> List<Text> {
  leftovers.lines().filter(line => not line.is_empty() and line[0] != '#').map(line => "{line}")
}

test "leftovers are spelled another way only where they'd be misread" with scenarios {
  declarations = """
    people Ann, We, An Li
    unit cup = 200 g
    unit for = 4 g
    reusable pack, 6 pack, 9V battery, spare key, misc., cup
    consumable cup rice, cup oats, cup of oats
    consumable rice, oats, flour, of course: measured in cups
    consumable salt: measured in fors
    personal towel
    """
  had = """
    we have 2 packs, 4 packs, 3 6 packs, 9V battery, a spare key, misc., 2 cups
    we have 400 g rice, 400 g oats, 400 g flour, 400 g of of course, 1 g salt, a cup rice
    the We has a towel
    An Li has a towel
    """
  left = """
    we have 06 pack
    we have 3 6 pack
    we have 1 9V battery
    we have 1 spare key
    we have 1 misc..
    we have 2 cup
    we have 1 cup rice
    we have 2 cup of rice
    we have 2 cups oats
    we have 2 cup flour
    we have 2 cup of of course
    we have 0.25 fors salt
    each We has 1 towel
    An Li has 1 towel
    """
  with_tool(() => {
    expect answer_for("{declarations}\n{had}", "--leftovers") == left
    expect_read_back(declarations, had)
  })
}

test "leftovers that can't be spelled are a mistake, and not a wrong file" with scenarios {
  with_tool(() => {
    expect run_lake_with("reusable pack, 6 pack, 06 pack\nwe have 2 packs, 4 packs", "--leftovers")
      == refused(1, `"we have 6 pack" would be misread: rename what it's mistaken for`)
  })
}
