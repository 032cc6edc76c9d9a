// These run the whole command on a simulated machine.
import server/scenarios { CommandResult, run_command, write_file }
import ./helpers { lake_dates, people_and_activities }
import ./model { Printout }
import ./world { UpTo3, World }

const rules = """
  activity pancakes, swimming
  group swimmer
  reusable stove
  consumable fuel: sold by the canister of 230 g
  personal towel: dries in 6 hours
  pancakes need a stove
  a stove burns 200 g fuel per hour
  swimming needs a towel per swimmer
  """

const lake = """
  trip Lake: 2027-07-09 17:00 to 2027-07-11 14:00
  people Ann, Ben: swimmer
  person Cy
  daily 08:00 to 09:00 pancakes
  Sat 10:00 to 11:00 swimming
  Sat 15:00 to 16:00 swimming with Ben
  we have a stove, 100 g fuel
  Ann has 3 towels
  """

const heading = "Lake\nFri 2027-07-09 17:00 to Sun 2027-07-11 14:00\nAnn, Ben, Cy"

const packing = """
  PACKING LIST

  Gear
    [ ] stove  1  pancakes need a stove (Sat 08:00, Sun 08:00)

  Supplies
    [ ] fuel  400 g  a stove burns 200 g fuel per hour (for pancakes)

  Ann
    [ ] towel  1  swimming needs a towel per swimmer (Sat 10:00)

  Ben
    [ ] towel  2  swimming needs a towel per swimmer (Sat 10:00, Sat 15:00)
                  busiest on Sat 15:00: 1 in use, 1 not ready again yet
  """

const shopping = """
  SHOPPING LIST

    [ ] fuel   2 × canister of 230 g  stove: need 400 g, have 100 g
    [ ] towel  2                      swimming: need 3, have 1 (for Ben)
  """

// Runs a scene on a machine that has the command, and the files "rules" and "lake". Give a test
// just one scene, since --thorough only damages the inputs of its first.
fn with_tool(scene: fn()) {
  scenarios.run(main, autostart: false, files: [("rules", rules), ("lake", lake)], scene)
}

// Writes some files, each a name and its text, and then runs the command.
fn run(arguments: Str, files: [(Str, Str)] = []) -> CommandResult {
  for (name, text) in files { write_file(name, text) }
  run_command(arguments)
}

// Runs it on t.pack alone, which has the lake weekend's dates and then these statements.
fn run_on(statements: Str, options: Str = "") -> CommandResult {
  run("t.pack {options}".trim(), [("t.pack", "{lake_dates}\n{statements}")])
}

// Runs it on "rules" and "lake", and a third file called "more" that has these statements.
fn run_lake_with(statements: Str, options: Str = "") -> CommandResult {
  run("rules lake more {options}".trim(), [("more", statements)])
}

// Expects that a run succeeded, and returns all that it printed.
fn output_of(outcome: CommandResult) -> Text {
  expect outcome.exit_code == 0 and outcome.stderr == ""
  outcome.stdout
}

// Returns what `run_on` prints below the heading.
fn answer_for(statements: Str, options: Str = "") -> Text {
  output = output_of(run_on(statements, options))
  output.cut_text("\n\n").1?.trim_suffix("\n") else panic("there's nothing below the heading")
}

fn printed(parts: [Str]) -> CommandResult { CommandResult { stdout: parts.join("\n\n") + "\n" } }

fn refused(exit_code: u8, message: Str) -> CommandResult {
  CommandResult { exit_code, stderr: "packlist: {message}\n" }
}

test "prints both lists, or just one" with scenarios {
  with_tool(() => {
    expect run("rules lake") == printed([heading, packing, shopping])
    expect run("lake rules --only packing") == printed([heading, packing])
    expect run("lake rules --only shopping") == printed([heading, shopping])
  })
}

test "naming a file twice doesn't double what we have" with scenarios {
  files: List<(Str, Str)> = [("shed", "we have 100 g fuel"), ("attic", "we have 100 g fuel")]
  with_tool(() => {
    expect run("rules lake shed shed ./shed rules", files) == run("rules lake shed", files)
    expect run("rules lake shed", files).stdout.contains("need 400 g, have 200 g")
    expect run("rules lake shed attic", files).stdout.contains("need 400 g, have 300 g")
  })
}

test "says when there's nothing to pack or buy" with scenarios {
  with_tool(() => {
    expect run_on("people Ann, Ben, Cy") == printed([
      heading,
      "PACKING LIST",
      "  Nothing to pack.",
      "SHOPPING LIST",
      "  Nothing to buy.",
    ])
  })
}

test "prints no list if anything is wrong" with scenarios {
  with_tool(() => {
    expect run_lake_with("\nstove needs matches")
      == refused(1, `more:2: no item called "matches" is declared`)

    expect run_lake_with("fuel needs a stove") == refused(
      1,
      "these rules go round in a circle:\n"
        + "  rules:7: a stove burns 200 g fuel per hour\n  more:1: fuel needs a stove",
    )

    expect run_lake_with("pancakes need 999999999999999999 stoves")
      == refused(1, "the amount of fuel has too many digits to work out exactly")

    hoard = "we have 9000000000000000000 stoves, 9000000000000000000 stoves"
    expect run_lake_with(hoard)
      == refused(1, "the amount of stove has too many digits to work out exactly")

    expect run("rules gone") == refused(2, `"gone": no such file or folder`)
    expect run("").exit_code == 2
  })
}

test "warns before the lists if the forecast leaves a rule open" with scenarios {
  wet = "weather rain\nshared tarp\nstove needs a tarp if rain\nforecast Sat: 20 degrees"
  warning = """
    THE LISTS MAY BE SHORT
    The forecast doesn't say enough at these times:
      Sun 08:00  stove needs a tarp if rain
    """
  with_tool(() => {
    expect run_lake_with(wet) == printed([heading, warning, packing, shopping])
  })
}

test "traces an item back to the timetable" with scenarios {
  fuel = """
    fuel: pack 400 g; all of these add up
      Sat 08:00 to 09:00  200 g  a stove burns 200 g fuel per hour (rules:7)
      Sun 08:00 to 09:00  200 g  a stove burns 200 g fuel per hour (rules:7)
    fuel: buy 2 × canister of 230 g; need 400 g, have 100 g

    stove: pack 1; those at the same time add up
      Sat 08:00 to 09:00  1  pancakes need a stove (rules:6)
      Sun 08:00 to 09:00  1  pancakes need a stove (rules:6)
      busiest on Sat 08:00: 1 in use
    stove: buy nothing; need 1, have 1
    """
  with_tool(() => {
    expect run("rules lake --why Fuel") == printed([heading, fuel])
    expect run("rules lake --why towels").stdout.contains("towel for Ben: pack 2;")
  })
}

test "says why an item isn't on the list" with scenarios {
  boat = "reusable canoe, paddle\ncanoe needs 2 paddles"
  with_tool(() => {
    expect run_lake_with(boat, "--why canoe")
      == printed([heading, "canoe: not needed, since no rule calls for it"])
    expect run_lake_with(boat, "--why paddle").stdout
      .ends_with("applies to this trip\n  more:2: canoe needs 2 paddles\n")
    expect run("rules lake --why kite") == refused(1, `no item called "kite" is declared`)
    expect run("rules lake --why fuel --only packing").exit_code == 2
  })
}

const example_rules: [u8] = embed "../examples/camping.pack"
const example_trip: [u8] = embed "../examples/lake.pack"
const example_lists: [u8] = embed "../examples/lake.txt"

test "the example gives the lists that are kept beside it" with scenarios {
  camping = example_rules.utf8_lossy()
  plans = example_trip.utf8_lossy()
  with_tool(() => {
    expect run("camping.pack lake.pack", [("camping.pack", camping), ("lake.pack", plans)])
      == CommandResult { stdout: example_lists.utf8_lossy() }
  })
}

fn world_output(statements: [Text], options: Str = "") -> Text {
  output_of(run_on("{people_and_activities}\n{statements.join("\n")}", options))
}

// Returns what's printed below the heading, in the form that the model gives it.
fn printout(statements: [Text]) -> Printout {
  output = world_output(statements)
  expect output.starts_with(heading)

  lines = output.lines()
  lists_start = lines.find("PACKING LIST") else panic("there's no packing list")
  var lists = List<Text>()
  for line in lines[lists_start..] {
    var cells = line.split_text("  ").map(cell => cell.trim()).filter(cell => not cell.is_empty())
    last = cells.pop() else continue
    if not cells.is_empty() { lists.push(cells.join(" ")) }
    lists.push(with_names_sorted(last))
  }

  warnings = lines[..lists_start].filter_map(line => line.strip_prefix("  ")).sorted()
  Printout { warnings: warnings.map(line => "{line}"), lists }
}

// No rule says in which order a reason names its activities and items.
fn with_names_sorted(reason: Str) -> Text {
  (names, some(balance)) =
    reason.cut_text(": need ") else return reason.replace("swim, cook", "cook, swim")
  "{names.split_text(", ").list().sorted().join(", ")}: need {balance}"
}

test "the printed lists and warnings match the model's" (world: World) with scenarios {
  with_tool(() => { expect printout(world.statements()) == model.printout(world) })
}

test "they match when everything is crowded into one afternoon" (drawn: World) with scenarios {
  var world = copy drawn
  for edit event in world.events { event.time.form = :saturday }
  with_tool(() => { expect printout(world.statements()) == model.printout(world) })
}

test "they match when entries have the same times" (drawn: World) with scenarios {
  var world = copy drawn
  for edit event in world.events { event.time = drawn.events[event.time.start % 2].time }
  with_tool(() => { expect printout(world.statements()) == model.printout(world) })
}

// Most drawn rules go by people, so spares would seldom get far.
test "they match when spares call for chains of things" (drawn: World) with scenarios {
  var world = copy drawn
  for position, edit rule in world.rules {
    if rule.item_behind() is none {
      if position % 2 == 0 { rule.purpose = 2 }
    } else if position % 4 != 0 {
      rule.whom = :anyone
      rule.hourly = false
    }
  }

  with_tool(() => { expect printout(world.statements()) == model.printout(world) })
}

test "the order of the statements doesn't change any amount" (world: World) with scenarios {
  statements = world.statements()
  with_tool(() => {
    expect by_section(printout(statements.reversed()).lists)
      == by_section(printout(statements).lists)
  })
}

test "--why gives the model's amounts to pack and to buy" (world: World, item: UpTo3)
    with scenarios {
  lists = model.printout(world).lists
  shopping_start = lists.find("SHOPPING LIST") else panic("there's no shopping list")
  to_pack = lists[..shopping_start].filter_map(line => line.strip_prefix("[ ] item{item} "))
  to_buy = lists[shopping_start..].filter_map(line => line.strip_prefix("[ ] item{item} "))
  with_tool(() => {
    why = world_output(world.statements(), "--why item{item}")
    lines = why.lines().filter(line => line.starts_with("item{item}"))
    expect amounts_after(": pack ", lines) == to_pack.map(each => "{each}").sorted()
    expect amounts_after(": buy ", lines).filter(each => each != "nothing")
      == to_buy.map(each => "{each}")
    expect why.contains("not needed") == to_pack.is_empty()
  })
}

fn amounts_after(label: Str, lines: [Str]) -> List<Text> {
  lines.filter_map(line => line.cut_text(label).1).map(rest => "{rest.cut(';').0}").sorted()
}

test "the built-in activity needs what one from start to end does" (world: World) with scenarios {
  built_in = world.statements().map(line => line.replace("cook needs", "trip needs"))
  spelled_out = built_in.map(line => line.replace("trip needs", "sleep needs"))
    + ["Fri 17:00 to Sun 14:00 sleep"]
  with_tool(() => {
    expect printout(built_in).lists.filter(line => line.starts_with("[ ]"))
      == printout(spelled_out).lists.filter(line => line.starts_with("[ ]"))
  })
}

fn by_section(lines: [Text]) -> List<Text> {
  var section = "", rows = List<Text>()
  for line in lines {
    if line[0] is 'A'..='Z' { section = line } else { rows.push("{section} {line}") }
  }

  rows.sorted()
}

test "asking for a towel for the whole trip doesn't lose one" with scenarios {
  statements = """
    person Ann
    activity swimming
    personal towel: dries in 6 hours
    swimming needs a towel
    trip needs a towel
    Sat 10:00 to 11:00 swimming
    Sat 15:00 to 16:00 swimming
    """
  lists = """
    PACKING LIST

    Ann
      [ ] towel  2  swimming needs a towel (Sat 10:00, Sat 15:00)
                    trip needs a towel
                    busiest on Sat 15:00: 1 in use, 1 not ready again yet

    SHOPPING LIST

      [ ] towel  2  swimming, trip: need 2 (for Ann)
    """
  with_tool(() => { expect answer_for(statements) == lists })
}

test "a day at the beach takes a second towel only for swims that are close" with scenarios {
  statements = """
    people Ann, Ben, Cy
    activity swimming, beach
    personal towel: dries in 6 hours
    swimming needs a towel
    beach needs a towel
    Sat 09:00 to 19:00 beach
    Sat 10:00 to 11:00 swimming
    Sat 16:59 to 18:00 swimming with Ann
    Sat 17:00 to 18:00 swimming with Ben
    everyone has a towel
    """
  with_tool(() => {
    expect answer_for(statements, "--only shopping")
      == "SHOPPING LIST\n\n  [ ] towel  1  swimming, beach: need 4, have 3 (for Ann)"
  })
}

test "lamps that are never put down still recharge, but their own rules apply once" with scenarios {
  statements = """
    person Ann
    activity caving
    shared lamp: recharges in 4 hours
    consumable wipe
    trip needs 2 lamps
    caving needs a lamp
    a lamp uses a wipe
    Sat 09:00 to 10:00 caving
    Sat 11:00 to 12:00 caving
    Sat 13:00 to 14:00 caving
    """
  list = """
    PACKING LIST

    Gear
      [ ] lamp  3  trip needs 2 lamps
                   caving needs a lamp (3 times)
                   busiest on Sat 13:00: 2 in use, 1 not ready again yet

    Supplies
      [ ] wipe  2  a lamp uses a wipe (for trip, caving)
    """
  with_tool(() => { expect answer_for(statements, "--only packing") == list })
}

test "children in canoes that are counted per adult get life jackets" with scenarios {
  statements = """
    group adult, child
    people Ann, Ben: adult
    people Cleo, Dev: child
    person Eli: child
    activity paddling
    reusable canoe, cushion
    personal life jacket
    paddling needs a canoe per adult
    a canoe needs a life jacket, a cushion per child
    Sat 10:00 to 11:00 paddling with adults, Cleo, Dev
    Sat 14:00 to 15:00 paddling with Eli
    """
  list = """
    SHOPPING LIST

      [ ] canoe        2  paddling: need 2
      [ ] cushion      2  canoe: need 2
      [ ] life jacket  4  canoe: need 4 (for Ann, Ben, Cleo, Dev)
    """
  with_tool(() => { expect answer_for(statements, "--only shopping") == list })
}

test "a bike for each child is theirs alone, and so is a tea bag per adult" with scenarios {
  statements = """
    group adult, child
    people Ann, Ben: adult
    people Cleo, Dev: child
    activity outing
    reusable bike
    consumable tea bag
    personal helmet, mug
    outing needs a bike for each child, a tea bag per adult
    a bike needs a helmet
    a tea bag needs a mug
    Sat 10:00 to 12:00 outing
    """
  list = """
    SHOPPING LIST

      [ ] bike     2  outing: need 2
      [ ] tea bag  2  outing: need 2
      [ ] helmet   2  bike: need 2 (for Cleo, Dev)
      [ ] mug      2  tea bag: need 2 (for Ann, Ben)
    """
  with_tool(() => { expect answer_for(statements, "--only shopping") == list })
}

test "a stove's fuel isn't dropped because stoves are declared too" with scenarios {
  statements = """
    person Ann
    activity cooking
    reusable stove, stoves
    consumable fuel: measured in g
    cooking needs 2 stoves
    a stove burns 100 g fuel per hour
    Sat 10:00 to 11:00 cooking
    """
  with_tool(() => {
    expect run_on(statements) == refused(1, `t.pack:4: "stoves" is already declared, as "stove"`)
  })
}

test "two parties at the same time get a filter and a flask each" with scenarios {
  statements = """
    people Ann, Ben
    activity hiking, fishing
    consumable coffee: measured in g
    consumable filter
    reusable flask
    hiking needs 20 g coffee
    fishing needs 20 g coffee, 10 g coffee for Ben
    coffee needs a filter, a flask
    Sat 10:00 to 12:00 hiking with Ann
    Sat {each("10:00", "10:01")} to 12:00 fishing with Ben
    """
  list = """
    SHOPPING LIST

      [ ] coffee  50 g  hiking, fishing: need 50 g
      [ ] filter  2     coffee: need 2
      [ ] flask   2     coffee: need 2
    """
  with_tool(() => { expect answer_for(statements, "--only shopping") == list })
}

test "two parties with a pot each get a filter each" with scenarios {
  statements = """
    people Ann, Ben
    activity breakfast
    reusable pot
    consumable coffee: measured in g
    consumable filter
    breakfast needs a pot
    a pot uses 20 g coffee
    coffee needs a filter
    Sat 08:00 to 09:00 breakfast with Ann
    Sat 08:00 to 09:00 breakfast with Ben
    """
  list = """
    SHOPPING LIST

      [ ] pot     2     breakfast: need 2
      [ ] coffee  40 g  pot: need 40 g
      [ ] filter  2     coffee: need 2
    """
  with_tool(() => { expect answer_for(statements, "--only shopping") == list })
}

test "a margin is added before rounding, and calls for nothing" with scenarios {
  statements = """
    people Ann, Ben, Cy, Dee
    activity pancakes, barbecue
    consumable egg: sold by the box of 6, 10% extra
    consumable sausage: 25% extra
    consumable bun
    pancakes need 2/3 egg per person
    barbecue needs 2 sausages per person
    a sausage needs a bun
    daily 08:00 to 09:00 pancakes
    daily 18:00 to 19:00 barbecue
    """
  list = """
    SHOPPING LIST

      [ ] egg      1 × box of 6  pancakes: need 6
      [ ] sausage  20            barbecue: need 20
      [ ] bun      16            sausage: need 16
    """
  with_tool(() => {
    expect answer_for(statements, "--only shopping") == list
    expect answer_for(statements, "--why sausage").contains("\n  25% extra\n  16 to use, 4 spare\n")
  })
}

test "a margin on gear is a mistake" with scenarios {
  with_tool(() => {
    expect run_on("person Ann\nreusable peg: 25% extra\ntrip needs 8 pegs")
      == refused(1, "t.pack:3: peg is gear, and only a consumable has 25% extra: ask for a spare")
  })
}

test "--why marks the needs that are spare" with scenarios {
  fuel = """
    fuel: pack 450 g; all of these add up, with the most spares at one time on top
      Sat 08:00 to 09:00       200 g  a stove burns 200 g fuel per hour (rules:7)
      Sun 08:00 to 09:00       200 g  a stove burns 200 g fuel per hour (rules:7)
      Sat 08:00 to 09:00  50 g spare  pancakes need 50 g spare fuel (more:1)
      Sun 08:00 to 09:00  50 g spare  pancakes need 50 g spare fuel (more:1)
      400 g to use, 50 g spare
    fuel: buy 2 × canister of 230 g; need 450 g, have 100 g
    """
  with_tool(() => {
    expect run_lake_with("pancakes need 50 g spare fuel", "--why fuel").stdout
      .starts_with("{heading}\n\n{fuel}\n")
  })
}

test "spare pegs come on top of those in use" with scenarios {
  statements = """
    people Ann, Ben, Cy
    activity sleeping
    reusable tent
    reusable peg: sold by the bag of 10
    shared mallet
    sleeping needs a tent per 2 people
    a tent needs 8 pegs, 2 spare pegs
    pegs need a mallet
    daily 22:00 to 07:00 sleeping
    we have 2 tents, 16 pegs, a mallet
    """
  lists = """
    PACKING LIST

    Gear
      [ ] tent     2  sleeping needs a tent per 2 people (Fri 22:00, Sat 22:00)
                      busiest on Fri 22:00: 2 in use
      [ ] peg     20  a tent needs 8 pegs (for sleeping)
                      a tent needs 2 spare pegs (for sleeping)
                      busiest on Fri 22:00: 16 in use
                      16 to use, 4 spare
      [ ] mallet   1  pegs need a mallet (for sleeping)

    SHOPPING LIST

      [ ] peg  1 × bag of 10  tent: need 20, have 16
    """
  with_tool(() => { expect answer_for(statements) == lists })
}

test "a spare key may be an item of its own" with scenarios {
  statements = """
    person Ann
    shared key, spare key
    reusable tent, peg
    trip needs a key, a spare key
    a tent needs 2 spare pegs
    """
  lists = """
    PACKING LIST

    Gear
      [ ] key        1  trip needs a key
      [ ] spare key  1  trip needs a spare key
    """
  with_tool(() => { expect answer_for(statements, "--only packing") == lists })
}

test "a spare stove burns no fuel, and shares the lighter" with scenarios {
  statements = """
    people Ann, Ben
    activity cooking
    reusable stove
    shared lighter
    consumable fuel: sold by the canister of 230 g, 20% extra
    cooking needs a stove
    trip needs a spare stove
    a stove burns 150 g fuel per hour
    a stove needs a lighter, 50 g spare fuel
    daily 08:00 to 09:00 cooking
    we have a stove, a lighter
    """
  lists = """
    PACKING LIST

    Gear
      [ ] stove    2  cooking needs a stove (Sat 08:00, Sun 08:00)
                      trip needs a spare stove
                      1 to use, 1 spare
      [ ] lighter  1  a stove needs a lighter (for cooking)

    Supplies
      [ ] fuel  460 g  a stove burns 150 g fuel per hour (for cooking)
                       a stove needs 50 g spare fuel (for trip, cooking)
                       20% extra
                       300 g to use, 160 g spare

    SHOPPING LIST

      [ ] stove  1                      cooking, trip: need 2, have 1
      [ ] fuel   2 × canister of 230 g  stove: need 460 g
    """
  with_tool(() => { expect answer_for(statements) == lists })
}

test "a spare headlamp brings batteries, and a spare towel never dries" with scenarios {
  statements = """
    group child
    person Ann
    person Cy: child
    activity swimming
    personal towel: dries in 6 hours
    personal headlamp
    personal reusable battery
    swimming needs a towel, a spare towel for each child
    trip needs a headlamp, a spare headlamp for Ann
    a headlamp needs 3 batteries
    Sat 10:00 to 11:00 swimming
    Sat 15:00 to 16:00 swimming
    """
  lists = """
    PACKING LIST

    Ann
      [ ] towel     2  swimming needs a towel (Sat 10:00, Sat 15:00)
                       busiest on Sat 15:00: 1 in use, 1 not ready again yet
      [ ] headlamp  2  trip needs a headlamp
                       trip needs a spare headlamp for Ann
                       1 to use, 1 spare
      [ ] battery   6  a headlamp needs 3 batteries
                       3 to use, 3 spare

    Cy
      [ ] towel     3  swimming needs a towel (Sat 10:00, Sat 15:00)
                       swimming needs a spare towel for each child (Sat 10:00, Sat 15:00)
                       busiest on Sat 15:00: 1 in use, 1 not ready again yet
                       2 to use, 1 spare
      [ ] headlamp  1  trip needs a headlamp
      [ ] battery   3  a headlamp needs 3 batteries
    """
  with_tool(() => { expect answer_for(statements, "--only packing") == lists })
}

test "a spare sausage brings a bun, and an extra one does not" with scenarios {
  statements = """
    people Ann, Ben, Cy, Dee
    activity pancakes, barbecue
    consumable egg: sold by the box of 6, 10% extra
    consumable sausage: 25% extra
    consumable bun
    pancakes need 2/3 egg per person
    barbecue needs 2 sausages per person, 2 spare sausages
    a sausage needs a bun
    daily 08:00 to 09:00 pancakes
    daily 18:00 to 19:00 barbecue
    """
  lists = """
    PACKING LIST

    Supplies
      [ ] egg       6  pancakes need 2/3 egg per person (Sat 08:00, Sun 08:00)
                       10% extra
      [ ] sausage  22  barbecue needs 2 sausages per person (Fri 18:00, Sat 18:00)
                       barbecue needs 2 spare sausages (Fri 18:00, Sat 18:00)
                       25% extra
                       16 to use, 6 spare
      [ ] bun      18  a sausage needs a bun (for barbecue)
                       16 to use, 2 spare

    SHOPPING LIST

      [ ] egg      1 × box of 6  pancakes: need 6
      [ ] sausage  22            barbecue: need 22
      [ ] bun      18            sausage: need 18
    """
  with_tool(() => { expect answer_for(statements) == lists })
}

test "a spare canoe brings a rope, but no paddles or life jackets" with scenarios {
  statements = """
    people Ann, Ben, Cy
    activity paddling
    reusable canoe, paddle, rope
    personal life jacket
    paddling needs a canoe per 2 people, a spare canoe
    a canoe needs a life jacket, a paddle per person, a rope
    daily 10:00 to 12:00 paddling
    """
  lists = """
    SHOPPING LIST

      [ ] canoe        3  paddling: need 3
      [ ] paddle       3  canoe: need 3
      [ ] rope         3  canoe: need 3
      [ ] life jacket  3  canoe: need 3 (for Ann, Ben, Cy)
    """
  with_tool(() => { expect answer_for(statements, "--only shopping") == lists })
}

test "warns of the paraffin that a spare lantern would burn" with scenarios {
  statements = """
    person Ann
    weather rain
    shared lantern, lighter, tarp
    consumable mantle
    consumable paraffin: measured in ml
    trip needs a spare lantern, a spare tarp if rain
    a lantern needs a mantle, a lighter
    a lantern burns 30 ml paraffin per hour
    """
  lists = """
    THE LISTS MAY BE SHORT
    The forecast doesn't say enough at these times:
      Fri 17:00  trip needs a spare tarp if rain
    Nothing is packed for these needs of spares:
      a lantern burns 30 ml paraffin per hour

    PACKING LIST

    Gear
      [ ] lantern  1  trip needs a spare lantern
                      0 to use, 1 spare
      [ ] lighter  1  a lantern needs a lighter
                      0 to use, 1 spare

    Supplies
      [ ] mantle  1  a lantern needs a mantle
                     0 to use, 1 spare
    """
  with_tool(() => { expect answer_for(statements, "--only packing") == lists })
}

test "one trip's leftovers are what we have for the next" with scenarios {
  kitchen = """
    activity cooking
    reusable stove
    consumable fuel: sold by the canister of 230 g
    cooking needs a stove
    a stove burns 200 g fuel per hour
    """
  first = """
    trip T: 2027-07-09 17:00 to 2027-07-11 14:00
    people Ann, Ben
    daily 08:00 to 09:00 cooking
    we have 100 g fuel
    """
  after_first = """
    # T
    # Fri 2027-07-09 17:00 to Sun 2027-07-11 14:00
    # Ann, Ben

    we have 1 stove
    we have 160 g fuel
    """
  second = """
    trip U: 2027-07-16 17:00 to 2027-07-17 14:00
    people Ann, Ben
    Sat 08:00 to 09:30 cooking
    """
  after_second = """
    # U
    # Fri 2027-07-16 17:00 to Sat 2027-07-17 14:00
    # Ann, Ben

    we have 1 stove
    we have 90 g fuel
    """
  with_tool(() => {
    outcome = run("t.pack --leftovers", [("t.pack", "{kitchen}\n{first}")])
    expect outcome == printed([after_first])
    expect run("rules.pack home.pack next.pack --leftovers", [
      ("rules.pack", kitchen),
      ("home.pack", outcome.stdout),
      ("next.pack", second),
    ]) == printed([after_second])
  })
}

test "spares, margins and the rest of each package are left over" with scenarios {
  statements = """
    people Ann, Ben
    activity pancakes
    consumable egg: sold by the box of 6
    reusable peg: sold by the bag of 10
    consumable flour: measured in g, sold by the bag of 1 kg, 20% extra
    consumable milk: measured in l, sold by the carton of 1 l
    consumable can of beans
    trip needs 8 pegs, 2 spare pegs, a can of beans, 2 spare cans of beans
    pancakes need 2.5 eggs, 900 g flour, 250 ml milk
    Sat 08:00 to 09:00 pancakes
    we have 3 pegs
    """
  left = """
    we have 3 egg
    we have 13 peg
    we have 1100 g flour
    we have 0.75 l milk
    we have 2 can of beans
    """
  with_tool(() => { expect answer_for(statements, "--leftovers") == left })
}

test "what isn't personal is left to the family, whoever owned it" with scenarios {
  statements = """
    people Ann, Ben
    reusable sled, chair
    consumable candle
    consumable rice: measured in g
    consumable tea bag
    trip needs a chair per person, 4 candles, 300 g rice
    Ann has 2 chairs, 1 kg rice
    we have 12 tea bags, 4 candles, a chair, 200 g rice
    Ben has a sled
    """
  left = """
    we have 1 sled
    we have 3 chair
    we have 900 g rice
    we have 12 tea bag
    """
  with_tool(() => { expect answer_for(statements, "--leftovers") == left })
}

test "the family's leftovers come first, and then each person's" with scenarios {
  statements = """
    people Ann, Ben
    personal towel
    personal consumable contact lens
    shared lantern
    personal snorkel
    trip needs a towel, 4 contact lenses, a lantern
    Ben has 4 contact lenses, a towel
    Ann has 10 contact lenses, 2 towels
    we have a snorkel
    """
  left = """
    we have 1 lantern
    we have 1 snorkel
    Ann has 2 towel
    Ann has 6 contact lens
    Ben has 1 towel
    """
  with_tool(() => { expect answer_for(statements, "--leftovers") == left })
}

test "a warning before the leftovers is a comment" with scenarios {
  statements = """
    people Ann, Ben
    weather rain
    activity hiking
    shared tarp, map
    hiking needs a map, a tarp if rain
    Sat 10:00 to 12:00 hiking
    """
  left = """
    # THE LISTS MAY BE SHORT
    # The forecast doesn't say enough at these times:
    #   Sat 10:00  hiking needs a tarp if rain

    we have 1 map
    """
  with_tool(() => { expect answer_for(statements, "--leftovers") == left })
}

test "with nothing left over, there's only the heading" with scenarios {
  statements = """
    people Ann, Ben
    consumable egg: sold by the box of 6
    trip needs 3 eggs per person
    """
  with_tool(() => {
    expect run_on(statements, "--leftovers")
      == printed(["# Lake\n# Fri 2027-07-09 17:00 to Sun 2027-07-11 14:00\n# Ann, Ben"])
  })
}

test "--leftovers doesn't go with --only or --why" with scenarios {
  with_tool(() => {
    outcome =
      run("rules lake --leftovers {each("--only shopping", "--only packing", "--why fuel")}")
    expect outcome.exit_code == 2 and outcome.stdout == ""
    expect outcome.stderr.contains("--leftovers doesn't go with --only or --why")
  })
}

test "prints no leftovers if anything is wrong" with scenarios {
  bad = each("stove needs matches", "fuel needs a stove")
  with_tool(() => {
    expect run_lake_with(bad, "--leftovers") == run_lake_with(bad)

    hoard = "shared sled\nwe have 9000000000000000000 sleds, 9000000000000000000 sleds"
    expect run_lake_with(hoard) == printed([heading, packing, shopping])
    expect run_lake_with(hoard, "--leftovers")
      == refused(1, "the amount of sled has too many digits to work out exactly")
  })
}

// Saves the leftovers, and checks that a trip that needs nothing leaves them just as they are.
fn expect_read_back(declarations: Str, others: Str) {
  declared = "{lake_dates}\n{declarations}"
  left = output_of(run("declared others --leftovers", [("declared", declared), ("others", others)]))
  again = output_of(run("declared home --leftovers", [("declared", declared), ("home", left)]))
  expect statements_of(again) == statements_of(left)
}

fn statements_of(leftovers: Str) -> List<Text> {
  leftovers.lines().filter(line => not line.is_empty() and line[0] != '#').map(line => "{line}")
}

test "leftovers are spelled another way only where they'd be misread" with scenarios {
  declarations = """
    people Ann, We, An Li
    unit cup = 200 g
    unit for = 4 g
    reusable pack, 6 pack, 9V battery, spare key, misc., cup
    consumable cup rice, cup oats, cup of oats
    consumable rice, oats, flour, of course: measured in cups
    consumable salt: measured in fors
    personal towel
    """
  had = """
    we have 2 packs, 4 packs, 3 6 packs, 9V battery, a spare key, misc., 2 cups
    we have 400 g rice, 400 g oats, 400 g flour, 400 g of of course, 1 g salt, a cup rice
    the We has a towel
    An Li has a towel
    """
  left = """
    we have 06 pack
    we have 3 6 pack
    we have 1 9V battery
    we have 1 spare key
    we have 1 misc..
    we have 2 cup
    we have 1 cup rice
    we have 2 cup of rice
    we have 2 cups oats
    we have 2 cup flour
    we have 2 cup of of course
    we have 0.25 fors salt
    each We has 1 towel
    An Li has 1 towel
    """
  with_tool(() => {
    expect answer_for("{declarations}\n{had}", "--leftovers") == left
    expect_read_back(declarations, had)
  })
}

test "leftovers that can't be spelled are a mistake, and not a wrong file" with scenarios {
  with_tool(() => {
    expect run_lake_with("reusable pack, 6 pack, 06 pack\nwe have 2 packs, 4 packs", "--leftovers")
      == refused(1, `"we have 6 pack" would be misread: rename what it's mistaken for`)
  })
}

test "leftovers aren't rounded, so the next trip buys just enough" with scenarios {
  oil = "person Ann\nconsumable oil: measured in l"
  with_tool(() => {
    left = answer_for("{oil}\ntrip needs 1/3 l oil", "--leftovers")
    expect left == "we have 2/3 l oil"
    expect answer_for("{oil}\n{left}\ntrip needs 2/3 l oil").ends_with("Nothing to buy.")
    expect answer_for("{oil}\n{left}\ntrip needs 0.667 l oil").contains("[ ] oil  1 l")
  })
}

fn leftover_statements(world: World) -> List<Text> {
  statements_of(world_output(world.statements(), "--leftovers"))
}

test "the leftovers match the model's" (world: World) with scenarios {
  with_tool(() => { expect leftover_statements(world) == model.leftovers(world) })
}

test "they match when everything is personal, and comes in tubes" (drawn: World) with scenarios {
  var world = copy drawn
  for edit item in world.items {
    item.kind = :consumable
    item.is_personal = true
    item.unit = item.unit else :g
    item.package = item.package else 1
  }

  with_tool(() => { expect leftover_statements(world) == model.leftovers(world) })
}

test "any trip's leftovers are read back as they are" (world: World) with scenarios {
  others = world.statements().filter(line => line.contains(" have ") or line.contains(" needs "))
  declarations = world.statements().filter(line => not others.has(line))
  with_tool(() => {
    expect_read_back("{people_and_activities}\n{declarations.join("\n")}", others.join("\n"))
  })
}

test "the same trip again, with its leftovers, buys no gear" (world: World) with scenarios {
  plans = world.statements().filter(line => not line.contains(" have "))
  with_tool(() => {
    lists = printout(plans + leftover_statements(world)).lists
    shopping_start = lists.find("SHOPPING LIST") else panic("there's no shopping list")
    for i, item in world.items {
      is_bought = lists[shopping_start..].any(line => line.starts_with("[ ] item{i} "))
      expect item.kind is :consumable or not is_bought
    }
  })
}

test "a comma in place of the colon doesn't lose a towel" with scenarios {
  statements = """
    people Ann, Ben
    activity swimming
    personal towel, dries in 6 hours
    swimming needs a towel
    Sat 10:00 to 11:00 swimming
    Sat 12:00 to 13:00 swimming
    """
  with_tool(() => {
    expect run_on(statements)
      == refused(1, `t.pack:4: a property follows a colon, so "dries in 6 hours" can't be a name`)
    expect run_on("person Ann\nconsumable egg, 50% extra\ntrip needs 8 eggs")
      == refused(1, `t.pack:3: a property follows a colon, so "50% extra" can't be a name`)
  })
}

test "a # in a name doesn't lose the coffee, or a child" with scenarios {
  statements = """
    people Ann, Ben
    activity brewing
    consumable filter #4
    consumable coffee: measured in g
    brewing needs a filter #4, 20 g coffee
    Sat 08:00 to 08:15 brewing
    """
  message = `"#" begins a comment: take it out of the name, or put a space after it`
  with_tool(() => {
    expect run_on(statements) == refused(1, "t.pack:4: {message}\npacklist: t.pack:6: {message}")
    expect run_on("people Kid #1, Kid #2") == refused(1, "t.pack:2: {message}")
  })
}

test "a comment may have a number, and a name may have a percentage" with scenarios {
  statements = """
    people Ann, Ben
    #1 rule: bring breakfast
    consumable 2% milk, 100% extra virgin oil # from shelf #4
    reusable extra blanket #wool
    trip needs a 2% milk, a 100% extra virgin oil, an extra blanket
    """
  lists = """
    PACKING LIST

    Gear
      [ ] extra blanket  1  trip needs an extra blanket

    Supplies
      [ ] 2% milk                1  trip needs a 2% milk
      [ ] 100% extra virgin oil  1  trip needs a 100% extra virgin oil

    SHOPPING LIST

      [ ] 2% milk                1  trip: need 1
      [ ] 100% extra virgin oil  1  trip: need 1
      [ ] extra blanket          1  trip: need 1
    """
  with_tool(() => { expect answer_for(statements) == lists })
}

test "half a spare cartridge isn't burned with the half that's for use" with scenarios {
  statements = """
    people Ann, Ben
    consumable gas cartridge
    consumable egg: 10% extra
    personal consumable pill: sold by the box of 4, 10% extra
    trip needs 1/2 gas cartridge, a spare gas cartridge per 4 people
    trip needs 2.25 eggs, 1/4 spare egg, a spare egg per 8 people
    trip needs 1.5 pills, 1/4 spare pill
    """
  left = """
    we have 1 gas cartridge
    we have 1 egg
    we have 2 pill
    Ann has 1 pill
    Ben has 1 pill
    """
  with_tool(() => {
    expect answer_for(statements, "--leftovers") == left
    expect answer_for(statements, "--why egg").contains("\n  3 to use, 1 spare\n")
  })
}

test "two cream of tomato soups bring their can opener" with scenarios {
  statements = """
    people Ann, Ben
    consumable cream of tomato soup
    shared can opener
    trip needs 2 cream of tomato soups
    a cream of tomato soup needs a can opener
    """
  lists = """
    PACKING LIST

    Gear
      [ ] can opener  1  a cream of tomato soup needs a can opener

    Supplies
      [ ] cream of tomato soup  2  trip needs 2 cream of tomato soups

    SHOPPING LIST

      [ ] cream of tomato soup  2  trip: need 2
      [ ] can opener            1  cream of tomato soup: need 1
    """
  with_tool(() => {
    expect answer_for(statements) == lists
    expect run_on(statements.replace("soup\nshared", "soup, cream of tomato soups\nshared"))
      == refused(
        1,
        `t.pack:3: "cream of tomato soups" is already declared, as "cream of tomato soup"`,
      )
  })
}

test "a load of water is two cases, though c is declared before cs" with scenarios {
  statements = """
    people Ann, Ben
    unit c = 240 ml
    unit load = 2 cs
    unit cs = 12 l
    consumable water: measured in l
    trip needs 1 load water
    """
  lists = """
    PACKING LIST

    Supplies
      [ ] water  24 l  trip needs 1 load water

    SHOPPING LIST

      [ ] water  24 l  trip: need 24 l
    """
  with_tool(() => { expect answer_for(statements) == lists })
}

test "units that go round in a circle are quoted, with their lines" with scenarios {
  circle = "these units go round in a circle:"
  with_tool(() => {
    expect run_on("people Ann, Ben\nunit cup = 16 tbsp\nunit tbsp = 1/16 cup")
      == refused(1, "{circle}\n  t.pack:3: unit cup = 16 tbsp\n  t.pack:4: unit tbsp = 1/16 cup")
    expect run_on("people Ann, Ben\nunit cup = 2 cups")
      == refused(1, "{circle}\n  t.pack:3: unit cup = 2 cups")
  })
}
