// Runs the whole command on a simulated machine. The tests here are of its files and options, and
// those in command/ use the same helpers, with a file for each subject.
import server/scenarios { CommandResult, run_command, write_file }
import ./helpers { lake_dates }

const rules = """
  activity pancakes, swimming
  group swimmer
  reusable stove
  consumable fuel: sold by the canister of 230 g
  personal towel: dries in 6 hours
  pancakes need a stove
  a stove burns 200 g fuel per hour
  swimming needs a towel per swimmer
  """

const lake = """
  trip Lake: 2027-07-09 17:00 to 2027-07-11 14:00
  people Ann, Ben: swimmer
  person Cy
  daily 08:00 to 09:00 pancakes
  Sat 10:00 to 11:00 swimming
  Sat 15:00 to 16:00 swimming with Ben
  we have a stove, 100 g fuel
  Ann has 3 towels
  """

pub const lake_heading = "Lake\nFri 2027-07-09 17:00 to Sun 2027-07-11 14:00\nAnn, Ben, Cy"

pub const lake_packing = """
  PACKING LIST

  Gear
    [ ] stove  1  pancakes need a stove (Sat 08:00, Sun 08:00)

  Supplies
    [ ] fuel  400 g  a stove burns 200 g fuel per hour (for pancakes)

  Ann
    [ ] towel  1  swimming needs a towel per swimmer (Sat 10:00)

  Ben
    [ ] towel  2  swimming needs a towel per swimmer (Sat 10:00, Sat 15:00)
                  busiest on Sat 15:00: 1 in use, 1 not ready again yet
  """

pub const lake_shopping = """
  SHOPPING LIST

    [ ] fuel   2 × canister of 230 g  stove: need 400 g, have 100 g
    [ ] towel  2                      swimming: need 3, have 1 (for Ben)
  """

// Runs a scene on a machine that has the command, and the files "rules" and "lake". Give a test
// just one scene, since --thorough only damages the inputs of its first.
pub fn with_tool(scene: fn()) {
  scenarios.run(main, autostart: false, files: [("rules", rules), ("lake", lake)], scene)
}

// Writes some files, each a name and its text, and then runs the command.
pub fn run(arguments: Str, files: [(Str, Str)] = []) -> CommandResult {
  for (name, text) in files { write_file(name, text) }
  run_command(arguments)
}

// Runs it on t.pack alone, which has the lake weekend's dates and then these statements.
pub fn run_on(statements: Str, options: Str = "") -> CommandResult {
  run("t.pack {options}".trim(), [("t.pack", "{lake_dates}\n{statements}")])
}

// Runs it on "rules" and "lake", and a third file called "more" that has these statements.
pub fn run_lake_with(statements: Str, options: Str = "") -> CommandResult {
  run("rules lake more {options}".trim(), [("more", statements)])
}

// Expects that a run succeeded, and returns all that it printed.
pub fn output_of(outcome: CommandResult) -> Text {
  expect outcome.exit_code == 0 and outcome.stderr == ""
  outcome.stdout
}

// Returns what `run_on` prints below the heading.
pub fn answer_for(statements: Str, options: Str = "") -> Text {
  output = output_of(run_on(statements, options))
  output.cut_text("\n\n").1?.trim_suffix("\n") else panic("there's nothing below the heading")
}

pub fn printed(parts: [Str]) -> CommandResult {
  CommandResult { stdout: parts.join("\n\n") + "\n" }
}

pub fn refused(exit_code: u8, message: Str) -> CommandResult {
  CommandResult { exit_code, stderr: "packlist: {message}\n" }
}

test "naming a file twice doesn't double what we have" with scenarios {
  files: List<(Str, Str)> = [("shed", "we have 100 g fuel"), ("attic", "we have 100 g fuel")]
  with_tool(() => {
    expect run("rules lake shed shed ./shed rules", files) == run("rules lake shed", files)
    expect run("rules lake shed", files).stdout.contains("need 400 g, have 200 g")
    expect run("rules lake shed attic", files).stdout.contains("need 400 g, have 300 g")
  })
}

test "two files that say the same both count, and one that's named twice counts once"
    with scenarios {
  files: List<(Str, Str)> = [
    ("t.pack", "{lake_dates}\nperson Ann\nconsumable candle\ntrip needs 10 candles"),
    ("shed.pack", "we have 3 candles"),
    ("attic.pack", "we have 3 candles"),
  ]
  with_tool(() => {
    expect output_of(run("t.pack shed.pack attic.pack shed.pack --only shopping", files))
      .ends_with("\nAnn\n\nSHOPPING LIST\n\n  [ ] candle  4  trip: need 10, have 6\n")
  })
}

test "prints no list if anything is wrong" with scenarios {
  with_tool(() => {
    expect run_lake_with("\nstove needs matches")
      == refused(1, `more:2: no item called "matches" is declared`)

    expect run_lake_with("fuel needs a stove") == refused(
      1,
      "these rules go round in a circle:\n"
        + "  rules:7: a stove burns 200 g fuel per hour\n  more:1: fuel needs a stove",
    )

    expect run_lake_with("pancakes need 999999999999999999 stoves")
      == refused(1, "the amount of fuel has too many digits to work out exactly")

    hoard = "we have 9000000000000000000 stoves, 9000000000000000000 stoves"
    expect run_lake_with(hoard)
      == refused(1, "the amount of stove has too many digits to work out exactly")

    expect run("rules gone") == refused(2, `"gone": no such file or folder`)
    expect run("").exit_code == 2
  })
}

test "--leftovers doesn't go with --only or --why" with scenarios {
  with_tool(() => {
    outcome =
      run("rules lake --leftovers {each("--only shopping", "--only packing", "--why fuel")}")
    expect outcome.exit_code == 2 and outcome.stdout == ""
    expect outcome.stderr.contains("--leftovers doesn't go with --only or --why")
  })
}
