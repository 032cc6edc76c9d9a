// A model of the whole command, which command/generated.tests compares with what's printed. It
// steps through the trip an hour at a time, and uses none of the program's code.
import ./world {
  DrawnForecast, DrawnItem, DrawnRule, DrawnTest, Hours, Whom, World, activities, family, hours,
  people, time_text,
}

// The parts in one piece. A chain has at most four rules, and each asks for some sixths. A margin
// is some eighths.
const one = 6 * 6 * 6 * 6 * 8

// One person's part in one event.
data Turn { event: Int, activity: Text, when: Hours, person: Int }

// Some of an item is needed, or is in use, by some parties who each have their own.
data Use { when: Hours, parts: Int, owner: Int, turns: Set<Turn>, parties: Int = 1 }

// Each need has the position of its rule.
data Tally {
  needs: List<(Int, Use)> = [],
  in_use: List<Use> = [],
  spare_needs: List<(Int, Use)> = [],
  standing_by: List<Use> = [],
}

fn all_turns(uses: [Use]) -> Set<Turn> { Set.of(uses.flat_map(use => use.turns.keys())) }

fn timetable(world: World, activity: Str) -> List<Use> {
  var uses = List<Use>()
  for event, drawn in world.events {
    if activities[Int(drawn.is_swim)] != activity { continue }
    present = [0, 1, 2].filter(person => person != drawn.absent)
    for when in drawn.time.spelled().1 {
      turns = Set.of(present.map(person => Turn { event, activity, when, person }))
      uses.push(Use { when, parts: one, owner: family, turns })
    }
  }

  uses
}

// The whole pieces that are wanted in each hour, and how many of them carry on from the hour
// before.
data Hourly { wanted: List<Int>, carried: List<Int> }

fn hourly(uses: [Use], is_shared: Bool) -> Hourly {
  Hourly {
    wanted: List.filled_by(hours + 1, hour => pieces_throughout(uses, is_shared, hour, hour)),
    carried: List.filled_by(hours + 1, hour => pieces_throughout(uses, is_shared, hour - 1, hour)),
  }
}

fn pieces_throughout(uses: [Use], is_shared: Bool, first: Int, last: Int) -> Int {
  var parts = 0
  for use in uses {
    if use.when.start <= first and last < use.when.end {
      parts = if is_shared { max(parts, use.parts) } else { parts + use.parts }
    }
  }

  parts.ceil_div(one)
}

// Numbers the pieces, and has piece n in use for as long as n or more are wanted with no break.
fn whole_pieces(uses: [Use], is_shared: Bool) -> List<Use> {
  if uses.is_empty() { return [] }
  Hourly { wanted, carried } = hourly(uses, is_shared)
  var pieces = List<Use>()
  for start in 0..hours {
    var lasting = wanted[start]
    for end in start + 1..=hours {
      count = lasting - max(carried[start], carried[end])
      lasting = min(lasting, carried[end])
      if count <= 0 { continue }
      turns = all_turns(uses.filter(use => use.when.start < end and start < use.when.end))
      takers = uses.filter(use => use.when.start == start).map(use => use.parties)
      pieces.push(Use {
        when: Hours { start, end },
        parts: count * one,
        owner: uses[0].owner,
        turns,
        parties: if is_shared { 1 } else { min(count, takers.max() else 1) },
      })
    }
  }

  pieces
}

// The entries that have a use's own times, or else all of those that it goes back to.
fn entries(use: Use) -> Set<(Int, Hours)> {
  all = use.turns.map(turn => (turn.event, turn.when))
  exact = all.filter(((_, when)) => when == use.when)
  Set.of(if exact.is_empty() { all } else { exact })
}

// Joins needs that have the same times and an entry in common, until there are no more.
fn by_party(needs: [Use]) -> List<Use> {
  var groups = List<List<Use>>()
  for need in needs {
    own = entries(need)
    met = groups.filter(
      group => group.any(use => use.when == need.when and entries(use).has_any(own))
    )
    groups.retain(group => not met.has(group))
    groups.push(met.flat_map(group => group) + [need])
  }

  groups.map(group => {
    alone = Set.of(group.flat_map(use => {
      if use.parties >= entries(use).size { entries(use).keys() } else { [] }
    }))

    others = group.any(use => not alone.has_all(entries(use)))
    parties = max(alone.size + Int(others), group.map(use => use.parties).max() else 1)
    Use { ..added_up(group), parties }
  })
}

fn added_up(uses: [Use]) -> Use {
  Use {
    ..uses[0],
    parts: uses.sum(use => use.parts),
    turns: all_turns(uses),
    parties: uses.sum(use => use.parties),
  }
}

// What an item's own rules apply to, given one owner's needs for it.
fn in_use(item: DrawnItem, needs: [Use]) -> List<Use> {
  together = by_party(needs).group_by(use => use.when).map((_, same) => added_up(same))
  gear = together.map(use => Use { ..use, parties: min(use.parties, use.parts.ceil_div(one)) })
  match item.kind {
    :consumable if item.measure() is none => together
    :consumable => by_party(needs).map(use => Use { ..use, parts: use.parties * one })
    :shared => whole_pieces(needs, true)
    :reusable => gear.filter(use => use.parts % one == 0)
      + whole_pieces(gear.filter(use => use.parts % one != 0), false)
  }
}

table is_for(whom: Whom, person: Int) -> Bool {
  :ann or :adult      | _ => person == 0
  :child or :children | _ => person != 0
  _                   | _ => true
}

fn people_using(item: DrawnItem, whom: Whom, uses: [Use]) -> List<Use> {
  turns = all_turns(uses).keys().filter(turn => is_for(whom, turn.person))
  singly = turns.map(turn => Use {
    when: turn.when,
    parts: one,
    owner: turn.person,
    turns: Set.of([turn]),
  })

  if item.kind is :reusable {
    return singly.group_by(use => use.owner).values().flat_map(own => whole_pieces(own, true))
  }

  if item.is_personal { return singly }
  turns.group_by(turn => (turn.event, turn.when)).map((_, present) => Use {
    when: present[0].when,
    parts: present.size * one,
    owner: family,
    turns: Set.of(present),
  })
}

// Gear that `per` has counted is used by all who use the subject in the same entries. Whoever has
// no piece of their own joins the others.
fn with_everyone(needs: [Use], uses: [Use]) -> List<Use> {
  left_out = all_turns(uses).difference(all_turns(needs)).keys()
  needs.map(need => {
    joining = left_out.filter(
      turn => need.turns.any(other => other.event == turn.event and other.when == turn.when)
    )
    Use { ..need, turns: need.turns.union(Set.of(joining)) }
  })
}

// `guess` stands in for a test that no forecast settles.
fn passes(drawn: DrawnTest, forecasts: [DrawnForecast], guess: Bool) -> Bool {
  degrees = forecasts.filter_map(forecast => forecast.degrees)
  match drawn {
    :rain | :wind if forecasts.is_empty() => guess
    :rain => forecasts.any(forecast => forecast.rain)
    :wind => forecasts.any(forecast => forecast.wind)
    _ if degrees.is_empty() => guess
    :below(limit) => degrees.any(ends => ends.any(end => end < limit))
    :above(limit) => degrees.any(ends => ends.any(end => end > limit))
  }
}

// Whether a rule's weather holds in each hour. That's none if it depends on the guess.
fn weather_for(world: World, rule: DrawnRule) -> List<Bool?> {
  alternatives = rule.alternatives()
  if alternatives.is_empty() { return List.filled(hours, some(true)) }

  var by_hour = List.filled(hours, List<DrawnForecast>())
  for forecast in world.forecasts.filter_map(drawn => drawn) {
    for when in forecast.time.spelled().1 {
      for hour in when.start..when.end { by_hour[hour].push(forecast) }
    }
  }

  by_hour.map(forecasts => {
    answers = [false, true].map(
      guess => alternatives.any(tests => tests.all(drawn => passes(drawn, forecasts, guess)))
    )
    if answers[0] == answers[1] { some(answers[0]) } else { none }
  })
}

// Whether something that isn't personal needs something personal.
fn turns_personal(world: World, rule: DrawnRule) -> Bool {
  world.items[rule.item].is_personal
    and not (rule.item_behind() is some(i) and world.items[i].is_personal)
}

// Applies a rule to its subject's uses. `doubts` gets the hours that lack a forecast.
fn needs_from(world: World, rule: DrawnRule, uses: [Use], edit doubts: List<Int>) -> List<Use> {
  item = world.items[rule.item]
  is_per_person = rule.whom is not :anyone or turns_personal(world, rule)
  sources = if is_per_person { people_using(item, rule.whom, uses) } else { copy uses }

  weather = weather_for(world, rule)
  var needs = List<Use>()
  for source in sources {
    answers = weather[source.when.start..source.when.end]
    length = answers.count(answer => answer == true)
    if answers.find_where(answer => answer is none) is some(gap)
        and (length == 0 or world.is_hourly(rule)) {
      doubts.push(source.when.start + gap)
    }

    if length == 0 { continue }
    things = if item.kind is :shared and not is_per_person { one } else { source.parts }
    parts = things * rule.sixths() / 6 * if world.is_hourly(rule) { length } else { 1 }
    needs.push(Use { ..source, parts, owner: if item.is_personal { source.owner } else { family } })
  }

  is_family_gear = not item.is_personal and item.kind is not :consumable
  if is_family_gear and rule.whom is :person | :child | :adult { return with_everyone(needs, uses) }
  needs
}

fn Tally.needs_of(self, owner: Int) -> List<Use> {
  @needs.map(need => need.1).filter(use => use.owner == owner)
}

fn Tally.spares_of(self, owner: Int) -> List<Use> {
  @spare_needs.map(need => need.1).filter(use => use.owner == owner)
}

fn Tally.all_needs(self) -> List<(Int, Use)> { (@needs + @spare_needs).sorted_by(need => need.0) }

fn Tally.lists(self, owner: Int) -> Bool { @all_needs().any(need => need.1.owner == owner) }

fn Tally.parts_to_use(self, item: DrawnItem, owner: Int) -> Int {
  needs = @needs_of(owner)
  if item.kind is not :consumable {
    return one * (moments(item, needs).map(moment => moment.busy()).max() else 0)
  }

  parts = needs.sum(need => need.parts)
  if item.measure() is none { parts.round_up(one) } else { parts }
}

fn Tally.parts_to_pack(self, item: DrawnItem, owner: Int) -> Int {
  spares = @spares_of(owner)
  spare = spares
      .map(first => {
        together = spares.filter(use => use.when.start <= first.when.start < use.when.end)
        if item.kind is :shared { first.parts } else { together.sum(use => use.parts) }
      })
      .max()
    else 0
  if item.kind is not :consumable { return @parts_to_use(item, owner) + spare.round_up(one) }

  used = @needs_of(owner).sum(need => need.parts)
  parts = used + used * (item.eighths_extra() else 0) / 8
  if item.measure() is none { parts.round_up(one) + spare.round_up(one) } else { parts + spare }
}

fn quantity_text(item: DrawnItem, parts: Int) -> Text {
  thousandths = (parts * 1000).ceil_div(one)
  number = "{F64(thousandths) / 1000.0}"
  if item.measure() is some(unit) { "{number} {unit.name}" } else { number }
}

data Gear { hour: Int, in_use: Int, resting: Int }

fn Gear.busy(self) -> Int { @in_use + @resting }

fn moments(item: DrawnItem, needs: [Use]) -> List<Gear> {
  pieces = hourly(needs, item.kind is :shared)
  List.filled_by(hours, hour => {
    if item.kind is :shared {
      busy = most_apart(needs.filter(need => need.when.start <= hour < need.when.end + item.rest))
      return Gear { hour, in_use: pieces.wanted[hour], resting: busy - pieces.wanted[hour] }
    }

    var resting = 0
    for put_down in max(hour + 1 - item.rest, 1)..=hour {
      resting += pieces.wanted[put_down - 1] - pieces.carried[put_down]
    }

    Gear { hour, in_use: pieces.wanted[hour], resting }
  })
}

// The most pieces in any choice of needs that don't overlap. It tries each need as the first.
fn most_apart(needs: [Use]) -> Int {
  needs
      .map(first => {
        first.parts.ceil_div(one)
          + most_apart(needs.filter(need => first.when.end <= need.when.start))
      })
      .max()
    else 0
}

// The warnings are sorted. The lists have single spaces, and each reason is on a line of its own.
pub data Printout { warnings: List<Text>, lists: List<Text> }

fn is_skipped(world: World, rule: DrawnRule) -> Bool {
  world.is_hourly(rule) or rule.whom is not :anyone or turns_personal(world, rule)
}

// Works out the next item. `doubts` has each rule's hours that lack a forecast.
fn next_tally(world: World, earlier: [Tally], edit doubts: List<List<Int>>) -> Tally {
  item = world.items[earlier.size]
  var tally = Tally {}
  for position, rule in world.rules {
    if rule.item != earlier.size { continue }
    uses = rule.item_behind().map(i => earlier[i].in_use) else timetable(world, rule.subject_name())
    needs = needs_from(world, rule, uses, edit doubts[position]).map(need => (position, need))
    if rule.is_spare() { tally.spare_needs.append(needs) } else { tally.needs.append(needs) }
  }

  for position, rule in world.rules {
    behind = rule.item_behind() else continue
    if rule.item != earlier.size or is_skipped(world, rule) { continue }
    for need in needs_from(world, rule, earlier[behind].standing_by, edit doubts[position]) {
      var parts = need.parts
      if item.kind is :shared and not rule.is_spare() {
        parts -= tally.parts_to_use(item, need.owner)
      }

      if parts > 0 { tally.spare_needs.push((position, Use { ..need, parts })) }
    }
  }

  for owner in 0..=family {
    tally.in_use.append(in_use(item, tally.needs_of(owner)))
    tally.standing_by.append(in_use(item, tally.spares_of(owner)))
  }

  tally
}

// Whether a rule that spares skip would have called for something that's missing.
fn is_unmet(world: World, tallies: [Tally], rule: DrawnRule, edit doubts: List<Int>) -> Bool {
  behind = rule.item_behind() else return false
  if not is_skipped(world, rule) { return false }

  // Those who have their own anyway are left out.
  is_personal = world.items[rule.item].is_personal
  idle = tallies[behind].standing_by.filter_map(use => {
    turns = use.turns.filter(
      turn => not tallies[rule.item].lists(if is_personal { turn.person } else { family })
    )
    if turns.is_empty() { none } else { some(Use { ..use, turns }) }
  })

  var gaps = List<Int>()
  if not needs_from(world, rule, idle, edit gaps).is_empty() { return true }
  doubts.append(gaps)
  false
}

pub fn printout(world: World) -> Printout {
  var tallies = List<Tally>(), doubts = List.filled(world.rules.size, List<Int>())
  for _ in world.items { tallies.push(next_tally(world, tallies, edit doubts)) }

  var warnings = List<Text>()
  for position, rule in world.rules {
    text = world.rule_text(rule)
    if is_unmet(world, tallies, rule, edit doubts[position]) { warnings.push(text) }
    if doubts[position].min() is some(hour) { warnings.push("{time_text(hour)}  {text}") }
  }

  lists = packing_list(world, tallies) + shopping_list(world, tallies)
  Printout { warnings: warnings.sorted(), lists }
}

fn section_of(item: DrawnItem, owner: Int) -> Text {
  if owner != family { return people[owner] }
  if item.kind is :consumable { "Supplies" } else { "Gear" }
}

fn packing_list(world: World, tallies: [Tally]) -> List<Text> {
  var lines: List<Text> = ["PACKING LIST"]
  for section in ["Gear", "Supplies", "Ann", "Ben", "Cy"] {
    for i, item in world.items {
      for owner, needs in tallies[i].all_needs().group_by(need => need.1.owner) {
        if section_of(item, owner) != section { continue }
        lines.push_unique(section)
        lines.push("[ ] item{i} {quantity_text(item, tallies[i].parts_to_pack(item, owner))}")
        for rule, own in needs.group_by(need => need.0) {
          lines.push(reason(world, world.rules[rule], all_turns(own.map(need => need.1))))
        }

        if busiest(item, tallies[i].needs_of(owner)) is some(line) { lines.push(line) }
        lines.append(spare_lines(item, tallies[i], owner))
      }
    }
  }

  if lines.size == 1 { lines.push("Nothing to pack.") }
  lines
}

fn spare_lines(item: DrawnItem, tally: Tally, owner: Int) -> List<Text> {
  var lines = List<Text>()
  if item.eighths_extra() is some(eighths) { lines.push("{12.5 * F64(eighths)}% extra") }
  to_use = tally.parts_to_use(item, owner)
  more = tally.parts_to_pack(item, owner) - to_use
  if more > 0 {
    lines.push("{quantity_text(item, to_use)} to use, {quantity_text(item, more)} spare")
  }

  lines
}

fn busiest(item: DrawnItem, needs: [Use]) -> Text? {
  if item.kind is :consumable or needs.size <= 1 { return none }
  gear = try moments(item, needs).max_by(moment => (moment.busy(), -moment.hour))
  if gear.busy() == 1 { return none }
  text = "busiest on {time_text(gear.hour)}: {gear.in_use} in use"
  if gear.resting == 0 { text } else { "{text}, {gear.resting} not ready again yet" }
}

fn reason(world: World, rule: DrawnRule, turns: Set<Turn>) -> Text {
  events = Set.of(turns.map(turn => (turn.when.start, turn.event))).keys().sorted()
  detail = if rule.item_behind() is not none {
    "for {Set.of(turns.map(turn => turn.activity)).keys().sorted().join(", ")}"
  } else if events.size > 2 {
    "{events.size} times"
  } else {
    events.map(((hour, _)) => time_text(hour)).join(", ")
  }

  "{world.rule_text(rule)} ({detail})"
}

fn shopping_list(world: World, tallies: [Tally]) -> List<Text> {
  var lines: List<Text> = ["SHOPPING LIST"]
  for i, item in world.items {
    var needed = 0, have = 0, shortfalls = List<Int>(), lacking = List<Text>()
    for owner in 0..=family {
      parts = tallies[i].parts_to_pack(item, owner)
      stock = item.sixths_owned(owner) * one / 6
      is_own = item.is_personal and owner != family
      needed += parts
      have += if is_own { min(stock, parts) } else { stock }
      if is_own and stock < parts {
        shortfalls.push(parts - stock)
        lacking.push(people[owner])
      }
    }

    size = one * (1 + (item.package else 0))
    count = if item.is_personal and item.measure() is not none and item.package is not none {
      tubes_to_buy(shortfalls, item.sixths_owned(family) * one / 6, size)
    } else {
      (needed - have).ceil_div(size)
    }

    if count <= 0 { continue }
    lines.push(
      if item.package is none {
        "[ ] item{i} {quantity_text(item, count * one)}"
      } else {
        "[ ] item{i} {count} × box of {quantity_text(item, size)}"
      }
    )

    subjects = Set.of(tallies[i].all_needs().map(need => world.rules[need.0].subject_name()))
    var why = "{subjects.keys().sorted().join(", ")}: need {quantity_text(item, needed)}"
    if have > 0 { why += ", have {quantity_text(item, have)}" }
    if not lacking.is_empty() { why += " (for {lacking.join(", ")})" }
    lines.push(why)
  }

  if lines.size == 1 { lines.push("Nothing to buy.") }
  lines
}

// Hands each person tubes until they have enough. The open one goes to the first whom it finishes.
fn tubes_to_buy(shortfalls: [Int], at_home: Int, size: Int) -> Int {
  var handed_out = 0, open = at_home % size
  for shortfall in shortfalls {
    var left = shortfall
    while left > open {
      left -= size
      handed_out += 1
    }

    if left > 0 { open = 0 }
  }

  handed_out - at_home / size
}

// The statements that --leftovers prints.
pub fn leftovers(world: World) -> List<Text> {
  var tallies = List<Tally>(), doubts = List.filled(world.rules.size, List<Int>())
  for _ in world.items { tallies.push(next_tally(world, tallies, edit doubts)) }

  var lines = List<Text>()
  for owner in [family, 0, 1, 2] {
    who = people.get(owner).map(name => "{name} has") else "we have"
    for i, item in world.items {
      parts = parts_left(item, tallies[i])[owner]
      if parts != 0 { lines.push("{who} {exact_text(item, parts)} item{i}") }
    }
  }

  lines
}

// Everyone takes what they pack from the family's shelf, and a package is bought when it runs out.
fn parts_left(item: DrawnItem, tally: Tally) -> List<Int> {
  var held = List.filled(family + 1, 0)
  for owner in 0..=family {
    held[if item.is_personal { owner } else { family }] += item.sixths_owned(owner) * one / 6
  }

  size = one * (1 + (item.package else 0))
  is_in_tubes = item.measure() is not none and item.package is not none
  for owner in 0..=family {
    while held[owner] < tally.parts_to_pack(item, owner) {
      if owner == family {
        held[family] += size
        continue
      }

      lacking = tally.parts_to_pack(item, owner) - held[owner]
      open = held[family] % size
      taken = if not is_in_tubes { lacking } else if lacking <= open { open } else { size }
      while held[family] < taken { held[family] += size }
      held[family] -= taken
      held[owner] += taken
    }

    if item.kind is :consumable { held[owner] -= tally.parts_to_use(item, owner) }
  }

  held
}

// Only thirds have no exact decimal, since `one` is made of twos and threes.
fn exact_text(item: DrawnItem, parts: Int) -> Text {
  common = parts.gcd(one)
  number = if (one / common) % 3 == 0 {
    "{parts / common}/{one / common}"
  } else {
    "{F64(parts) / F64(one)}"
  }

  if item.measure() is some(unit) { "{number} {unit.name}" } else { number }
}
