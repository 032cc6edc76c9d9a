// How gear is counted, whom it's for, and what it calls for in turn.
import server/scenarios
import ../main { answer_for, with_tool }

test "asking for a towel for the whole trip doesn't lose one" with scenarios {
  statements = """
    person Ann
    activity swimming
    personal towel: dries in 6 hours
    swimming needs a towel
    trip needs a towel
    Sat 10:00 to 11:00 swimming
    Sat 15:00 to 16:00 swimming
    """
  lists = """
    PACKING LIST

    Ann
      [ ] towel  2  swimming needs a towel (Sat 10:00, Sat 15:00)
                    trip needs a towel
                    busiest on Sat 15:00: 1 in use, 1 not ready again yet

    SHOPPING LIST

      [ ] towel  2  swimming, trip: need 2 (for Ann)
    """
  with_tool(() => { expect answer_for(statements) == lists })
}

test "a day at the beach takes a second towel only for swims that are close" with scenarios {
  statements = """
    people Ann, Ben, Cy
    activity swimming, beach
    personal towel: dries in 6 hours
    swimming needs a towel
    beach needs a towel
    Sat 09:00 to 19:00 beach
    Sat 10:00 to 11:00 swimming
    Sat 16:59 to 18:00 swimming with Ann
    Sat 17:00 to 18:00 swimming with Ben
    everyone has a towel
    """
  with_tool(() => {
    expect answer_for(statements, "--only shopping")
      == "SHOPPING LIST\n\n  [ ] towel  1  swimming, beach: need 4, have 3 (for Ann)"
  })
}

test "lamps that are never put down still recharge, but their own rules apply once" with scenarios {
  statements = """
    person Ann
    activity caving
    shared lamp: recharges in 4 hours
    consumable wipe
    trip needs 2 lamps
    caving needs a lamp
    a lamp uses a wipe
    Sat 09:00 to 10:00 caving
    Sat 11:00 to 12:00 caving
    Sat 13:00 to 14:00 caving
    """
  list = """
    PACKING LIST

    Gear
      [ ] lamp  3  trip needs 2 lamps
                   caving needs a lamp (3 times)
                   busiest on Sat 13:00: 2 in use, 1 not ready again yet

    Supplies
      [ ] wipe  2  a lamp uses a wipe (for trip, caving)
    """
  with_tool(() => { expect answer_for(statements, "--only packing") == list })
}

test "children in canoes that are counted per adult get life jackets" with scenarios {
  statements = """
    group adult, child
    people Ann, Ben: adult
    people Cleo, Dev: child
    person Eli: child
    activity paddling
    reusable canoe, cushion
    personal life jacket
    paddling needs a canoe per adult
    a canoe needs a life jacket, a cushion per child
    Sat 10:00 to 11:00 paddling with adults, Cleo, Dev
    Sat 14:00 to 15:00 paddling with Eli
    """
  list = """
    SHOPPING LIST

      [ ] canoe        2  paddling: need 2
      [ ] cushion      2  canoe: need 2
      [ ] life jacket  4  canoe: need 4 (for Ann, Ben, Cleo, Dev)
    """
  with_tool(() => { expect answer_for(statements, "--only shopping") == list })
}

test "a bike for each child is theirs alone, and so is a tea bag per adult" with scenarios {
  statements = """
    group adult, child
    people Ann, Ben: adult
    people Cleo, Dev: child
    activity outing
    reusable bike
    consumable tea bag
    personal helmet, mug
    outing needs a bike for each child, a tea bag per adult
    a bike needs a helmet
    a tea bag needs a mug
    Sat 10:00 to 12:00 outing
    """
  list = """
    SHOPPING LIST

      [ ] bike     2  outing: need 2
      [ ] tea bag  2  outing: need 2
      [ ] helmet   2  bike: need 2 (for Cleo, Dev)
      [ ] mug      2  tea bag: need 2 (for Ann, Ben)
    """
  with_tool(() => { expect answer_for(statements, "--only shopping") == list })
}

test "two parties at the same time get a filter and a flask each" with scenarios {
  statements = """
    people Ann, Ben
    activity hiking, fishing
    consumable coffee: measured in g
    consumable filter
    reusable flask
    hiking needs 20 g coffee
    fishing needs 20 g coffee, 10 g coffee for Ben
    coffee needs a filter, a flask
    Sat 10:00 to 12:00 hiking with Ann
    Sat {each("10:00", "10:01")} to 12:00 fishing with Ben
    """
  list = """
    SHOPPING LIST

      [ ] coffee  50 g  hiking, fishing: need 50 g
      [ ] filter  2     coffee: need 2
      [ ] flask   2     coffee: need 2
    """
  with_tool(() => { expect answer_for(statements, "--only shopping") == list })
}

test "two parties with a pot each get a filter each" with scenarios {
  statements = """
    people Ann, Ben
    activity breakfast
    reusable pot
    consumable coffee: measured in g
    consumable filter
    breakfast needs a pot
    a pot uses 20 g coffee
    coffee needs a filter
    Sat 08:00 to 09:00 breakfast with Ann
    Sat 08:00 to 09:00 breakfast with Ben
    """
  list = """
    SHOPPING LIST

      [ ] pot     2     breakfast: need 2
      [ ] coffee  40 g  pot: need 40 g
      [ ] filter  2     coffee: need 2
    """
  with_tool(() => { expect answer_for(statements, "--only shopping") == list })
}
