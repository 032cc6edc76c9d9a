// The two lists as a whole, and the warning that may come before them.
import server/scenarios { CommandResult }
import ../main {
  answer_for, lake_heading, lake_packing, lake_shopping, output_of, printed, run, run_lake_with,
  run_on, with_tool,
}

test "prints both lists, or just one" with scenarios {
  with_tool(() => {
    expect run("rules lake") == printed([lake_heading, lake_packing, lake_shopping])
    expect run("lake rules --only packing") == printed([lake_heading, lake_packing])
    expect run("lake rules --only shopping") == printed([lake_heading, lake_shopping])
  })
}

test "says when there's nothing to pack or buy" with scenarios {
  with_tool(() => {
    expect run_on("people Ann, Ben, Cy") == printed([
      lake_heading,
      "PACKING LIST",
      "  Nothing to pack.",
      "SHOPPING LIST",
      "  Nothing to buy.",
    ])
  })
}

test "warns before the lists if the forecast leaves a rule open" with scenarios {
  wet = "weather rain\nshared tarp\nstove needs a tarp if rain\nforecast Sat: 20 degrees"
  warning = """
    THE LISTS MAY BE SHORT
    The forecast doesn't say enough at these times:
      Sun 08:00  stove needs a tarp if rain
    """
  with_tool(() => {
    expect run_lake_with(wet) == printed([lake_heading, warning, lake_packing, lake_shopping])
  })
}

test "a rule goes by the weather while its activity lasts" with scenarios {
  statements = """
    people Ann, Ben
    activity hiking
    weather sun, rain, wind
    consumable sunscreen: sold by the bottle of 50 ml
    personal scarf, raincoat
    hiking uses 10 ml sunscreen per person per hour if sun
    hiking needs a scarf if rain or wind and below 5 degrees
    hiking needs a raincoat if rain
    Sat 10:00 to 16:00 hiking
    forecast Sat: wind, 4 to 12 degrees
    forecast Sat 09:00 to 12:00: sun
    forecast Sat 11:00 to 13:30: sun
    forecast Sat 16:00 to 18:00: rain
    """
  list = """
    SHOPPING LIST

      [ ] sunscreen  2 × bottle of 50 ml  hiking: need 70 ml
      [ ] scarf      2                    hiking: need 2 (for Ann, Ben)
    """
  raincoat = """
    raincoat: not needed, since none of these rules applies to this trip
      t.pack:9: hiking needs a raincoat if rain
    """
  with_tool(() => {
    expect answer_for(statements, "--only shopping") == list
    expect answer_for(statements, "--why Raincoats") == raincoat
  })
}

test "times have their dates on a trip where a weekday comes twice" with scenarios {
  week = """
    trip T: 2027-07-09 17:00 to 2027-07-16 09:00
    person Ann
    activity swimming
    personal towel: dries in 1 day
    swimming needs a towel
    Thu 10:00 to 11:00 swimming
    2027-07-16 07:00 to 08:00 swimming
    """
  list = """
    T
    Fri 2027-07-09 17:00 to Fri 2027-07-16 09:00
    Ann

    PACKING LIST

    Ann
      [ ] towel  2  swimming needs a towel (Thu 2027-07-15 10:00, Fri 2027-07-16 07:00)
                    busiest on Fri 2027-07-16 07:00: 1 in use, 1 not ready again yet
    """
  with_tool(() => {
    expect run("t.pack --only packing", [("t.pack", week)]) == printed([list])
  })
}

const example_rules: [u8] = embed "../../examples/camping.pack"
const example_trip: [u8] = embed "../../examples/lake.pack"
const example_lists: [u8] = embed "../../examples/lake.txt"

test "the example gives the lists that are kept beside it" with scenarios {
  camping = example_rules.utf8_lossy()
  plans = example_trip.utf8_lossy()
  with_tool(() => {
    expect run("camping.pack lake.pack", [("camping.pack", camping), ("lake.pack", plans)])
      == CommandResult { stdout: example_lists.utf8_lossy() }
  })
}

const readme: [u8] = embed "../../README.md"

test "README.md's first trip prints the lists that it shows" with scenarios {
  [_, trip, _, lists, ..] =
    readme.utf8_lossy().split_text("```\n") else panic("it begins with a trip and its lists")
  with_tool(() => {
    expect output_of(run("weekend.pack", [("weekend.pack", trip)])) == lists
  })
}
