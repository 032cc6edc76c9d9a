// The two lists as a whole, and the warning that may come before them.
import server/scenarios { CommandResult }
import ../main {
  lake_heading, lake_packing, lake_shopping, printed, run, run_lake_with, run_on, with_tool,
}

test "prints both lists, or just one" with scenarios {
  with_tool(() => {
    expect run("rules lake") == printed([lake_heading, lake_packing, lake_shopping])
    expect run("lake rules --only packing") == printed([lake_heading, lake_packing])
    expect run("lake rules --only shopping") == printed([lake_heading, lake_shopping])
  })
}

test "says when there's nothing to pack or buy" with scenarios {
  with_tool(() => {
    expect run_on("people Ann, Ben, Cy") == printed([
      lake_heading,
      "PACKING LIST",
      "  Nothing to pack.",
      "SHOPPING LIST",
      "  Nothing to buy.",
    ])
  })
}

test "warns before the lists if the forecast leaves a rule open" with scenarios {
  wet = "weather rain\nshared tarp\nstove needs a tarp if rain\nforecast Sat: 20 degrees"
  warning = """
    THE LISTS MAY BE SHORT
    The forecast doesn't say enough at these times:
      Sun 08:00  stove needs a tarp if rain
    """
  with_tool(() => {
    expect run_lake_with(wet) == printed([lake_heading, warning, lake_packing, lake_shopping])
  })
}

const example_rules: [u8] = embed "../../examples/camping.pack"
const example_trip: [u8] = embed "../../examples/lake.pack"
const example_lists: [u8] = embed "../../examples/lake.txt"

test "the example gives the lists that are kept beside it" with scenarios {
  camping = example_rules.utf8_lossy()
  plans = example_trip.utf8_lossy()
  with_tool(() => {
    expect run("camping.pack lake.pack", [("camping.pack", camping), ("lake.pack", plans)])
      == CommandResult { stdout: example_lists.utf8_lossy() }
  })
}
