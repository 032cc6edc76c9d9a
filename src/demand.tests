import ./trip { Kind }

fn halves(count: Size, start: Int, end: Int, owner: PersonId? = none) -> Need {
  usage = Usage { span: Span { start, end }, amount: amount.ratio(count, 2), owner, causes: Set() }
  Need { rule: RuleId(0), usage }
}

fn amounts(item: Item, needs: [Need]) -> List<Text> {
  combine(item, :use, needs, []).map(demand => "{demand.amount}")
}

test "the same needs combine differently for each kind" {
  needs = [halves(3, 0, 10), halves(3, 5, 15), halves(1, 20, 30)]
  expect Kind.all.flat_map(kind => amounts(Item { name: "x", kind }, needs)) == ["3.5", "3", "2"]
}

test "people don't share, even at different times" {
  towel = Item { name: "towel", kind: each(Kind.all), is_personal: true }
  expect amounts(towel, [halves(2, 0, 10, PersonId(0)), halves(2, 50, 60, PersonId(1))])
    == ["1", "1"]
}

test "a whole piece rests, even if only half of it was used" {
  pot = Item { name: "pot", kind: each(:reusable, :shared), rest_minutes: 30 }
  expect amounts(pot, [halves(1, 0, 10), halves(1, 10, 20)]) == ["2"]
  expect amounts(pot, [halves(1, 0, 10), halves(1, 40, 50)]) == ["1"]
}

type Small = Int where 1 <= it <= 9
data Drawn { start: Small, length: Small, halves: Small }

fn needs_of(drawn: [Drawn]) -> List<Need> {
  drawn.map(one => halves(one.halves, one.start, one.start + one.length))
}

fn lamps_for(drawn: [Drawn], rest: Small) -> Demand {
  combine(
    Item { name: "lamp", kind: :shared, rest_minutes: rest - 1 },
    :use,
    needs_of(drawn),
    [],
  )[0]
}

test "one more need for shared gear never lowers its count" (drawn: [Drawn; 8], rest: Small) {
  counts = List.filled_by(drawn.size, last => lamps_for(drawn[..=last], rest).amount.rounded_up())
  expect counts.is_sorted()
}

test "shared gear covers every choice of needs that don't overlap, and no more" (
  drawn: [Drawn; 7],
  rest: Small,
) {
  var choices: List<List<Drawn>> = [[]]
  for next in drawn.sorted_by(one => one.start) {
    open = choices.filter(chosen => chosen.all(one => one.start + one.length <= next.start))
    choices.append(open.map(chosen => chosen + [next]))
  }

  most_by_minute = List.filled_by(30, minute => {
    busy = choices.map(
      chosen => chosen.filter(one => one.start <= minute < one.start + one.length + rest - 1)
    )
    busy.map(chosen => chosen.sum(one => Int(one.halves).ceil_div(2))).max() else 0
  })

  lamps = lamps_for(drawn, rest)
  expect most_by_minute.max() == lamps.amount.rounded_up()
  expect most_by_minute.find(lamps.amount.rounded_up()) == lamps.busiest.map(at => Int(at))
}
