import ./trip { Kind }

fn halves(count: Size, start: Int, end: Int, owner: PersonId? = none) -> Need {
  usage = Usage { span: Span { start, end }, amount: amount.ratio(count, 2), owner, causes: Set() }
  Need { rule: RuleId(0), usage }
}

fn amounts(item: Item, needs: [Need]) -> List<Text> {
  combine(item, needs).map(demand => "{demand.amount}")
}

test "the same needs combine differently for each kind" {
  needs = [halves(3, 0, 10), halves(3, 5, 15), halves(1, 20, 30)]
  expect Kind.all.flat_map(kind => amounts(Item { name: "x", kind }, needs)) == ["3.5", "3", "2"]
}

test "people don't share, even at different times" {
  towel = Item { name: "towel", kind: each(Kind.all), is_personal: true }
  expect amounts(towel, [halves(2, 0, 10, PersonId(0)), halves(2, 50, 60, PersonId(1))])
    == ["1", "1"]
}

test "a whole piece rests, even if only half of it was used" {
  pot = Item { name: "pot", kind: each(:reusable, :shared), rest_minutes: 30 }
  expect amounts(pot, [halves(1, 0, 10), halves(1, 10, 20)]) == ["2"]
  expect amounts(pot, [halves(1, 0, 10), halves(1, 40, 50)]) == ["1"]
}
