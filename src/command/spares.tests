// Spares and margins.
import server/scenarios
import ../main { answer_for, refused, run_on, with_tool }

test "spare pegs come on top of those in use" with scenarios {
  statements = """
    people Ann, Ben, Cy
    activity sleeping
    reusable tent
    reusable peg: sold by the bag of 10
    shared mallet
    sleeping needs a tent per 2 people
    a tent needs 8 pegs, 2 spare pegs
    pegs need a mallet
    daily 22:00 to 07:00 sleeping
    we have 2 tents, 16 pegs, a mallet
    """
  lists = """
    PACKING LIST

    Gear
      [ ] tent     2  sleeping needs a tent per 2 people (Fri 22:00, Sat 22:00)
                      busiest on Fri 22:00: 2 in use
      [ ] peg     20  a tent needs 8 pegs (for sleeping)
                      a tent needs 2 spare pegs (for sleeping)
                      busiest on Fri 22:00: 16 in use
                      16 to use, 4 spare
      [ ] mallet   1  pegs need a mallet (for sleeping)

    SHOPPING LIST

      [ ] peg  1 × bag of 10  tent: need 20, have 16
    """
  with_tool(() => { expect answer_for(statements) == lists })
}

test "a spare key may be an item of its own" with scenarios {
  statements = """
    person Ann
    shared key, spare key
    reusable tent, peg
    trip needs a key, a spare key
    a tent needs 2 spare pegs
    """
  lists = """
    PACKING LIST

    Gear
      [ ] key        1  trip needs a key
      [ ] spare key  1  trip needs a spare key
    """
  with_tool(() => { expect answer_for(statements, "--only packing") == lists })
}

test "a spare stove burns no fuel, and shares the lighter" with scenarios {
  statements = """
    people Ann, Ben
    activity cooking
    reusable stove
    shared lighter
    consumable fuel: sold by the canister of 230 g, 20% extra
    cooking needs a stove
    trip needs a spare stove
    a stove burns 150 g fuel per hour
    a stove needs a lighter, 50 g spare fuel
    daily 08:00 to 09:00 cooking
    we have a stove, a lighter
    """
  lists = """
    PACKING LIST

    Gear
      [ ] stove    2  cooking needs a stove (Sat 08:00, Sun 08:00)
                      trip needs a spare stove
                      1 to use, 1 spare
      [ ] lighter  1  a stove needs a lighter (for cooking)

    Supplies
      [ ] fuel  460 g  a stove burns 150 g fuel per hour (for cooking)
                       a stove needs 50 g spare fuel (for trip, cooking)
                       20% extra
                       300 g to use, 160 g spare

    SHOPPING LIST

      [ ] stove  1                      cooking, trip: need 2, have 1
      [ ] fuel   2 × canister of 230 g  stove: need 460 g
    """
  with_tool(() => { expect answer_for(statements) == lists })
}

test "a spare headlamp brings batteries, and a spare towel never dries" with scenarios {
  statements = """
    group child
    person Ann
    person Cy: child
    activity swimming
    personal towel: dries in 6 hours
    personal headlamp
    personal reusable battery
    swimming needs a towel, a spare towel for each child
    trip needs a headlamp, a spare headlamp for Ann
    a headlamp needs 3 batteries
    Sat 10:00 to 11:00 swimming
    Sat 15:00 to 16:00 swimming
    """
  lists = """
    PACKING LIST

    Ann
      [ ] towel     2  swimming needs a towel (Sat 10:00, Sat 15:00)
                       busiest on Sat 15:00: 1 in use, 1 not ready again yet
      [ ] headlamp  2  trip needs a headlamp
                       trip needs a spare headlamp for Ann
                       1 to use, 1 spare
      [ ] battery   6  a headlamp needs 3 batteries
                       3 to use, 3 spare

    Cy
      [ ] towel     3  swimming needs a towel (Sat 10:00, Sat 15:00)
                       swimming needs a spare towel for each child (Sat 10:00, Sat 15:00)
                       busiest on Sat 15:00: 1 in use, 1 not ready again yet
                       2 to use, 1 spare
      [ ] headlamp  1  trip needs a headlamp
      [ ] battery   3  a headlamp needs 3 batteries
    """
  with_tool(() => { expect answer_for(statements, "--only packing") == lists })
}

test "a spare canoe brings a rope, but no paddles or life jackets" with scenarios {
  statements = """
    people Ann, Ben, Cy
    activity paddling
    reusable canoe, paddle, rope
    personal life jacket
    paddling needs a canoe per 2 people, a spare canoe
    a canoe needs a life jacket, a paddle per person, a rope
    daily 10:00 to 12:00 paddling
    """
  lists = """
    SHOPPING LIST

      [ ] canoe        3  paddling: need 3
      [ ] paddle       3  canoe: need 3
      [ ] rope         3  canoe: need 3
      [ ] life jacket  3  canoe: need 3 (for Ann, Ben, Cy)
    """
  with_tool(() => { expect answer_for(statements, "--only shopping") == lists })
}

test "warns of the paraffin that a spare lantern would burn" with scenarios {
  statements = """
    person Ann
    weather rain
    shared lantern, lighter, tarp
    consumable mantle
    consumable paraffin: measured in ml
    trip needs a spare lantern, a spare tarp if rain
    a lantern needs a mantle, a lighter
    a lantern burns 30 ml paraffin per hour
    """
  lists = """
    THE LISTS MAY BE SHORT
    The forecast doesn't say enough at these times:
      Fri 17:00  trip needs a spare tarp if rain
    Nothing is packed for these needs of spares:
      a lantern burns 30 ml paraffin per hour

    PACKING LIST

    Gear
      [ ] lantern  1  trip needs a spare lantern
                      0 to use, 1 spare
      [ ] lighter  1  a lantern needs a lighter
                      0 to use, 1 spare

    Supplies
      [ ] mantle  1  a lantern needs a mantle
                     0 to use, 1 spare
    """
  with_tool(() => { expect answer_for(statements, "--only packing") == lists })
}

test "half a spare cartridge isn't burned with the half that's for use" with scenarios {
  statements = """
    people Ann, Ben
    consumable gas cartridge
    consumable egg: 10% extra
    personal consumable pill: sold by the box of 4, 10% extra
    trip needs 1/2 gas cartridge, a spare gas cartridge per 4 people
    trip needs 2.25 eggs, 1/4 spare egg, a spare egg per 8 people
    trip needs 1.5 pills, 1/4 spare pill
    """
  left = """
    we have 1 gas cartridge
    we have 1 egg
    we have 2 pill
    Ann has 1 pill
    Ben has 1 pill
    """
  with_tool(() => {
    expect answer_for(statements, "--leftovers") == left
    expect answer_for(statements, "--why egg").contains("\n  3 to use, 1 spare\n")
  })
}

test "a spare sausage brings a bun, and an extra one does not" with scenarios {
  statements = """
    people Ann, Ben, Cy, Dee
    activity pancakes, barbecue
    consumable egg: sold by the box of 6, 10% extra
    consumable sausage: 25% extra
    consumable bun
    pancakes need 2/3 egg per person
    barbecue needs 2 sausages per person, 2 spare sausages
    a sausage needs a bun
    daily 08:00 to 09:00 pancakes
    daily 18:00 to 19:00 barbecue
    """
  lists = """
    PACKING LIST

    Supplies
      [ ] egg       6  pancakes need 2/3 egg per person (Sat 08:00, Sun 08:00)
                       10% extra
      [ ] sausage  22  barbecue needs 2 sausages per person (Fri 18:00, Sat 18:00)
                       barbecue needs 2 spare sausages (Fri 18:00, Sat 18:00)
                       25% extra
                       16 to use, 6 spare
      [ ] bun      18  a sausage needs a bun (for barbecue)
                       16 to use, 2 spare

    SHOPPING LIST

      [ ] egg      1 × box of 6  pancakes: need 6
      [ ] sausage  22            barbecue: need 22
      [ ] bun      18            sausage: need 18
    """
  with_tool(() => { expect answer_for(statements) == lists })
}

test "a margin is added before rounding, and calls for nothing" with scenarios {
  statements = """
    people Ann, Ben, Cy, Dee
    activity pancakes, barbecue
    consumable egg: sold by the box of 6, 10% extra
    consumable sausage: 25% extra
    consumable bun
    pancakes need 2/3 egg per person
    barbecue needs 2 sausages per person
    a sausage needs a bun
    daily 08:00 to 09:00 pancakes
    daily 18:00 to 19:00 barbecue
    """
  list = """
    SHOPPING LIST

      [ ] egg      1 × box of 6  pancakes: need 6
      [ ] sausage  20            barbecue: need 20
      [ ] bun      16            sausage: need 16
    """
  with_tool(() => {
    expect answer_for(statements, "--only shopping") == list
    expect answer_for(statements, "--why sausage").contains("\n  25% extra\n  16 to use, 4 spare\n")
  })
}

test "a margin on gear is a mistake" with scenarios {
  with_tool(() => {
    expect run_on("person Ann\nreusable peg: 25% extra\ntrip needs 8 pegs")
      == refused(1, "t.pack:3: peg is gear, and only a consumable has 25% extra: ask for a spare")
  })
}
