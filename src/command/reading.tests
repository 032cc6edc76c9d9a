// Names, comments, units and circles, and the slips that could shorten a list.
import server/scenarios
import ../main { answer_for, refused, run_on, with_tool }

test "a stove's fuel isn't dropped because stoves are declared too" with scenarios {
  statements = """
    person Ann
    activity cooking
    reusable stove, stoves
    consumable fuel: measured in g
    cooking needs 2 stoves
    a stove burns 100 g fuel per hour
    Sat 10:00 to 11:00 cooking
    """
  with_tool(() => {
    expect run_on(statements) == refused(1, `t.pack:4: "stoves" is already declared, as "stove"`)
  })
}

test "two cream of tomato soups bring their can opener" with scenarios {
  statements = """
    people Ann, Ben
    consumable cream of tomato soup
    shared can opener
    trip needs 2 cream of tomato soups
    a cream of tomato soup needs a can opener
    """
  lists = """
    PACKING LIST

    Gear
      [ ] can opener  1  a cream of tomato soup needs a can opener

    Supplies
      [ ] cream of tomato soup  2  trip needs 2 cream of tomato soups

    SHOPPING LIST

      [ ] cream of tomato soup  2  trip: need 2
      [ ] can opener            1  cream of tomato soup: need 1
    """
  with_tool(() => {
    expect answer_for(statements) == lists
    expect run_on(statements.replace("soup\nshared", "soup, cream of tomato soups\nshared"))
      == refused(
        1,
        `t.pack:3: "cream of tomato soups" is already declared, as "cream of tomato soup"`,
      )
  })
}

test "a comma in place of the colon doesn't lose a towel" with scenarios {
  statements = """
    people Ann, Ben
    activity swimming
    personal towel, dries in 6 hours
    swimming needs a towel
    Sat 10:00 to 11:00 swimming
    Sat 12:00 to 13:00 swimming
    """
  with_tool(() => {
    expect run_on(statements)
      == refused(1, `t.pack:4: a property follows a colon, so "dries in 6 hours" can't be a name`)
    expect run_on("person Ann\nconsumable egg, 50% extra\ntrip needs 8 eggs")
      == refused(1, `t.pack:3: a property follows a colon, so "50% extra" can't be a name`)
  })
}

test "a # in a name doesn't lose the coffee, or a child" with scenarios {
  statements = """
    people Ann, Ben
    activity brewing
    consumable filter #4
    consumable coffee: measured in g
    brewing needs a filter #4, 20 g coffee
    Sat 08:00 to 08:15 brewing
    """
  message = `"#" begins a comment: take it out of the name, or put a space after it`
  with_tool(() => {
    expect run_on(statements) == refused(1, "t.pack:4: {message}\npacklist: t.pack:6: {message}")
    expect run_on("people Kid #1, Kid #2") == refused(1, "t.pack:2: {message}")
  })
}

test "a comment may have a number, and a name may have a percentage" with scenarios {
  statements = """
    people Ann, Ben
    #1 rule: bring breakfast
    consumable 2% milk, 100% extra virgin oil # from shelf #4
    reusable extra blanket #wool
    trip needs a 2% milk, a 100% extra virgin oil, an extra blanket
    """
  lists = """
    PACKING LIST

    Gear
      [ ] extra blanket  1  trip needs an extra blanket

    Supplies
      [ ] 2% milk                1  trip needs a 2% milk
      [ ] 100% extra virgin oil  1  trip needs a 100% extra virgin oil

    SHOPPING LIST

      [ ] 2% milk                1  trip: need 1
      [ ] 100% extra virgin oil  1  trip: need 1
      [ ] extra blanket          1  trip: need 1
    """
  with_tool(() => { expect answer_for(statements) == lists })
}

test "a load of water is two cases, though c is declared before cs" with scenarios {
  statements = """
    people Ann, Ben
    unit c = 240 ml
    unit load = 2 cs
    unit cs = 12 l
    consumable water: measured in l
    trip needs 1 load water
    """
  lists = """
    PACKING LIST

    Supplies
      [ ] water  24 l  trip needs 1 load water

    SHOPPING LIST

      [ ] water  24 l  trip: need 24 l
    """
  with_tool(() => { expect answer_for(statements) == lists })
}

test "units that go round in a circle are quoted, with their lines" with scenarios {
  circle = "these units go round in a circle:"
  with_tool(() => {
    expect run_on("people Ann, Ben\nunit cup = 16 tbsp\nunit tbsp = 1/16 cup")
      == refused(1, "{circle}\n  t.pack:3: unit cup = 16 tbsp\n  t.pack:4: unit tbsp = 1/16 cup")
    expect run_on("people Ann, Ben\nunit cup = 2 cups")
      == refused(1, "{circle}\n  t.pack:3: unit cup = 2 cups")
  })
}

test "rules that go round in a circle are refused, though the trip doesn't use them"
    with scenarios {
  statements = """
    person Ann
    reusable stove, pan
    shared map
    trip needs a map
    a stove needs a pan
    a pan needs a stove
    """
  circle = """
    these rules go round in a circle:
      t.pack:6: a stove needs a pan
      t.pack:7: a pan needs a stove
    """
  with_tool(() => { expect run_on(statements) == refused(1, circle) })
}
