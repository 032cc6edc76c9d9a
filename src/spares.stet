// Works out the spares, once all that's used is known. So they can't change what's counted for use.
part of expand

// Returns each item's spares.
fn all_spares(
  trip: Trip,
  order: [ItemId],
  rules_for: SideTable<ItemId, List<RuleId>>,
  in_use: InUse,
  edit doubts: Doubts,
) -> SideTable<ItemId, List<Demand>> {
  var spares = SideTable<ItemId, List<Demand>>.filled(trip.items, [])
  for item in order {
    spares[item] = spares_from(trip, item, rules_for[item], in_use, edit doubts) catch TooLarge(_) {
      fail Uncountable { item }
    }
  }

  spares
}

// `rules` are those that call for the item.
fn spares_from(
  trip: Trip,
  item: ItemId,
  rules: [RuleId],
  in_use: InUse,
  edit doubts: Doubts,
) -> List<Demand> {
  var needs = List<Need>()
  for id in rules {
    rule = trip.rules[id]
    if rule.is_spare {
      needs.append(needs_from(trip, id, in_use.get(rule.subject) else [], edit doubts))
    }
  }

  demand.combine_spares(trip.items[item], needs, trip.timetable)
}
