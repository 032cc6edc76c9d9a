// The trips that world.tests generates, most of them compared with model.tests.
import server/scenarios
import ../helpers { people_and_activities }
import ../main { lake_heading, output_of, run_on, with_tool }
import ../model { Printout }
import ../world { UpTo3, World }
import ./leftovers { expect_read_back, statements_of }

fn world_output(statements: [Text], options: Str = "") -> Text {
  output_of(run_on("{people_and_activities}\n{statements.join("\n")}", options))
}

// Returns what's printed below the heading, in the form that the model gives it.
fn printout(statements: [Text]) -> Printout {
  output = world_output(statements)
  expect output.starts_with(lake_heading)

  lines = output.lines()
  lists_start = lines.find("PACKING LIST") else panic("there's no packing list")
  var lists = List<Text>()
  for line in lines[lists_start..] {
    var cells = line.split_text("  ").map(cell => cell.trim()).filter(cell => not cell.is_empty())
    last = cells.pop() else continue
    if not cells.is_empty() { lists.push(cells.join(" ")) }
    lists.push(with_names_sorted(last))
  }

  warnings = lines[..lists_start].filter_map(line => line.strip_prefix("  ")).sorted()
  Printout { warnings: warnings.map(line => "{line}"), lists }
}

// No rule says in which order a reason names its activities and items.
fn with_names_sorted(reason: Str) -> Text {
  (names, some(balance)) =
    reason.cut_text(": need ") else return reason.replace("swim, cook", "cook, swim")
  "{names.split_text(", ").list().sorted().join(", ")}: need {balance}"
}

test "the printed lists and warnings match the model's" (world: World) with scenarios {
  with_tool(() => { expect printout(world.statements()) == model.printout(world) })
}

test "the lists match the model's on one crowded afternoon" (drawn: World) with scenarios {
  var world = copy drawn
  for edit event in world.events { event.time.form = :saturday }
  with_tool(() => { expect printout(world.statements()) == model.printout(world) })
}

test "the lists match the model's when entries have the same times" (drawn: World) with scenarios {
  var world = copy drawn
  for edit event in world.events { event.time = drawn.events[event.time.start % 2].time }
  with_tool(() => { expect printout(world.statements()) == model.printout(world) })
}

// Most drawn rules go by people, so spares would seldom get far.
test "the lists match the model's when spares call for chains of things" (drawn: World)
    with scenarios {
  var world = copy drawn
  for position, edit rule in world.rules {
    if rule.item_behind() is none {
      if position % 2 == 0 { rule.purpose = 2 }
    } else if position % 4 != 0 {
      rule.whom = :anyone
      rule.hourly = false
    }
  }

  with_tool(() => { expect printout(world.statements()) == model.printout(world) })
}

test "the order of the statements doesn't change any amount" (world: World) with scenarios {
  statements = world.statements()
  with_tool(() => {
    expect by_section(printout(statements.reversed()).lists)
      == by_section(printout(statements).lists)
  })
}

fn by_section(lines: [Text]) -> List<Text> {
  var section = "", rows = List<Text>()
  for line in lines {
    if line[0] is 'A'..='Z' { section = line } else { rows.push("{section} {line}") }
  }

  rows.sorted()
}

test "the built-in activity needs what one from start to end does" (world: World) with scenarios {
  built_in = world.statements().map(line => line.replace("cook needs", "trip needs"))
  spelled_out = built_in.map(line => line.replace("trip needs", "sleep needs"))
    + ["Fri 17:00 to Sun 14:00 sleep"]
  with_tool(() => {
    expect printout(built_in).lists.filter(line => line.starts_with("[ ]"))
      == printout(spelled_out).lists.filter(line => line.starts_with("[ ]"))
  })
}

test "--why gives the model's amounts to pack and to buy" (world: World, item: UpTo3)
    with scenarios {
  lists = model.printout(world).lists
  shopping_start = lists.find("SHOPPING LIST") else panic("there's no shopping list")
  to_pack = lists[..shopping_start].filter_map(line => line.strip_prefix("[ ] item{item} "))
  to_buy = lists[shopping_start..].filter_map(line => line.strip_prefix("[ ] item{item} "))
  with_tool(() => {
    why = world_output(world.statements(), "--why item{item}")
    lines = why.lines().filter(line => line.starts_with("item{item}"))
    expect amounts_after(": pack ", lines) == to_pack.map(each => "{each}").sorted()
    expect amounts_after(": buy ", lines).filter(each => each != "nothing")
      == to_buy.map(each => "{each}")
    expect why.contains("not needed") == to_pack.is_empty()
  })
}

fn amounts_after(label: Str, lines: [Str]) -> List<Text> {
  lines.filter_map(line => line.cut_text(label).1).map(rest => "{rest.cut(';').0}").sorted()
}

fn leftover_statements(world: World) -> List<Text> {
  statements_of(world_output(world.statements(), "--leftovers"))
}

test "the leftovers match the model's" (world: World) with scenarios {
  with_tool(() => { expect leftover_statements(world) == model.leftovers(world) })
}

test "the leftovers match the model's when everything is personal, and comes in tubes" (
  drawn: World,
) with scenarios {
  var world = copy drawn
  for edit item in world.items {
    item.kind = :consumable
    item.is_personal = true
    item.unit = item.unit else :g
    item.package = item.package else 1
  }

  with_tool(() => { expect leftover_statements(world) == model.leftovers(world) })
}

test "any trip's leftovers are read back as they are" (world: World) with scenarios {
  others = world.statements().filter(line => line.contains(" have ") or line.contains(" needs "))
  declarations = world.statements().filter(line => not others.has(line))
  with_tool(() => {
    expect_read_back("{people_and_activities}\n{declarations.join("\n")}", others.join("\n"))
  })
}

test "the same trip again, with its leftovers, buys no gear" (world: World) with scenarios {
  plans = world.statements().filter(line => not line.contains(" have "))
  with_tool(() => {
    lists = printout(plans + leftover_statements(world)).lists
    shopping_start = lists.find("SHOPPING LIST") else panic("there's no shopping list")
    for i, item in world.items {
      is_bought = lists[shopping_start..].any(line => line.starts_with("[ ] item{i} "))
      expect item.kind is :consumable or not is_bought
    }
  })
}
