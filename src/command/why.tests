// What --why says about an item.
import server/scenarios
import ../main { answer_for, lake_heading, printed, refused, run, run_lake_with, with_tool }

test "traces an item back to the timetable" with scenarios {
  fuel = """
    fuel: pack 400 g; all of these add up
      Sat 08:00 to 09:00  200 g  a stove burns 200 g fuel per hour (rules:7)
      Sun 08:00 to 09:00  200 g  a stove burns 200 g fuel per hour (rules:7)
    fuel: buy 2 × canister of 230 g; need 400 g, have 100 g

    stove: pack 1; those at the same time add up
      Sat 08:00 to 09:00  1  pancakes need a stove (rules:6)
      Sun 08:00 to 09:00  1  pancakes need a stove (rules:6)
      busiest on Sat 08:00: 1 in use
    stove: buy nothing; need 1, have 1
    """
  with_tool(() => {
    expect run("rules lake --why Fuel") == printed([lake_heading, fuel])
    expect run("rules lake --why towels").stdout.contains("towel for Ben: pack 2;")
  })
}

test "--why gives each use of a rate its own amount" with scenarios {
  statements = """
    people Ann, Ben
    activity cooking
    reusable stove
    consumable fuel: sold by the canister of 230 g
    cooking needs a stove
    a stove burns 150 g fuel per hour
    Sat 08:00 to 09:00 cooking
    Sun 08:00 to 08:30 cooking
    we have a stove, 100 g fuel
    """
  fuel = """
    fuel: pack 225 g; all of these add up
      Sat 08:00 to 09:00  150 g  a stove burns 150 g fuel per hour (t.pack:7)
      Sun 08:00 to 08:30   75 g  a stove burns 150 g fuel per hour (t.pack:7)
    fuel: buy 1 × canister of 230 g; need 225 g, have 100 g

    stove: pack 1; those at the same time add up
      Sat 08:00 to 09:00  1  cooking needs a stove (t.pack:6)
      Sun 08:00 to 08:30  1  cooking needs a stove (t.pack:6)
      busiest on Sat 08:00: 1 in use
    stove: buy nothing; need 1, have 1
    """
  with_tool(() => { expect answer_for(statements, "--why fuel") == fuel })
}

test "says why an item isn't on the list" with scenarios {
  boat = "reusable canoe, paddle\ncanoe needs 2 paddles"
  with_tool(() => {
    expect run_lake_with(boat, "--why canoe")
      == printed([lake_heading, "canoe: not needed, since no rule calls for it"])
    expect run_lake_with(boat, "--why paddle").stdout
      .ends_with("applies to this trip\n  more:2: canoe needs 2 paddles\n")
    expect run("rules lake --why kite") == refused(1, `no item called "kite" is declared`)
    expect run("rules lake --why fuel --only packing").exit_code == 2
  })
}

test "--why marks the needs that are spare" with scenarios {
  fuel = """
    fuel: pack 450 g; all of these add up, with the most spares at one time on top
      Sat 08:00 to 09:00       200 g  a stove burns 200 g fuel per hour (rules:7)
      Sun 08:00 to 09:00       200 g  a stove burns 200 g fuel per hour (rules:7)
      Sat 08:00 to 09:00  50 g spare  pancakes need 50 g spare fuel (more:1)
      Sun 08:00 to 09:00  50 g spare  pancakes need 50 g spare fuel (more:1)
      400 g to use, 50 g spare
    fuel: buy 2 × canister of 230 g; need 450 g, have 100 g
    """
  with_tool(() => {
    expect run_lake_with("pancakes need 50 g spare fuel", "--why fuel").stdout
      .starts_with("{lake_heading}\n\n{fuel}\n")
  })
}

test "--why picks one of two items that a name could be" with scenarios {
  with_tool(() => {
    expect answer_for("person Ann\npersonal scarfs, scarves\ntrip needs scarves", "--why scarf")
      == "scarfs: not needed, since no rule calls for it"
  })
}
