// Works out the spares, once all that's used is known. So they can't change what's counted for use.
part of expand

// Returns each item's spares. `demands` and `in_use` are what's for use.
fn all_spares(
  trip: Trip,
  order: [ItemId],
  rules_for: SideTable<ItemId, List<RuleId>>,
  demands: ByItem,
  in_use: InUse,
  edit doubts: Doubts,
) -> ByItem {
  var spares = ByItem.filled(trip.items, [])
  for item in order {
    spares[item] = spares_from(
      trip,
      item,
      rules_for[item],
      demands[item],
      in_use,
      spares,
      edit doubts,
    ) catch TooLarge(_) {
      fail Uncountable { item }
    }
  }

  spares
}

// `rules` are those that call for the item, and `used` is what's packed of it for use.
fn spares_from(
  trip: Trip,
  item: ItemId,
  rules: [RuleId],
  used: [Demand],
  in_use: InUse,
  spares: ByItem,
  edit doubts: Doubts,
) -> List<Demand> {
  var needs = List<Need>()
  for id in rules {
    rule = trip.rules[id]
    if rule.is_spare {
      needs.append(needs_from(trip, id, in_use.get(rule.subject) else [], edit doubts))
    }

    if rule.subject is :item(subject) and not is_skipped(trip, rule) {
      needs.append(needs_of_spares(trip, id, spares[subject], used, edit doubts))
    }
  }

  demand.combine_spares(trip.items[item], needs, trip.timetable)
}

// A spare is idle, so it skips the rules that go by time or by people.
fn is_skipped(trip: Trip, rule: Rule) -> Bool {
  is_personal_subject = rule.subject is :item(subject) and trip.items[subject].is_personal
  rule.is_per_minute
    or rule.per_person is not none
    or (trip.items[rule.item].is_personal and not is_personal_subject)
}

// Applies a rule to the spares of its subject. Shared gear isn't doubled unless the rule says so.
fn needs_of_spares(
  trip: Trip,
  id: RuleId,
  idle: [Demand],
  used: [Demand],
  edit doubts: Doubts,
) -> List<Need> {
  if idle.is_empty() { return [] }
  rule = trip.rules[id]
  needs = needs_from(trip, id, uses_of(idle), edit doubts)
  if rule.is_spare or trip.items[rule.item].kind is not :shared { return needs }
  beyond_use(needs, used)
}

// Takes what its owner packs for use off each need, and leaves out the needs that this covers.
fn beyond_use(needs: [Need], used: [Demand]) -> List<Need> {
  counts = Map.of(used, each => (each.owner, each.amount))
  var left = List<Need>()
  for need in needs {
    more = need.usage.amount.excess_over(counts.get(need.usage.owner) else amount.whole(0))
    if not more.is_zero() {
      left.push(Need { ..need, usage: Usage { ..need.usage, amount: more } })
    }
  }

  left
}

// Returns the rules that spares skipped, and that would have called for something that's missing
// from the list. One that only might have is a doubt.
fn unmet_rules(trip: Trip, demands: ByItem, spares: ByItem, edit doubts: Doubts) -> List<RuleId> {
  var unmet = List<RuleId>()
  for id: RuleId, rule in trip.rules {
    :item(subject) = rule.subject else continue
    if spares[subject].is_empty() or not is_skipped(trip, rule) { continue }

    owners = owners_of(demands[rule.item]).union(owners_of(spares[rule.item]))
    outlooks = outlooks_without(trip, rule, uses_of(spares[subject]), owners)
    if outlooks.any(outlook => outlook.minutes > 0) {
      unmet.push(id)
    } else if outlooks.filter_map(outlook => outlook.first_unknown).min() is some(minute) {
      note_doubt(edit doubts, id, minute)
    }
  }

  unmet
}

fn owners_of(demands: [Demand]) -> Set<PersonId?> { Set.of(demands.map(each => each.owner)) }

// Returns a rule's weather each time that it could call for its item for none of the `owners`.
fn outlooks_without(
  trip: Trip,
  rule: Rule,
  idle: [Usage],
  owners: Set<PersonId?>,
) -> List<Outlook> {
  is_personal_item = trip.items[rule.item].is_personal
  sources = if goes_by_people(trip, rule, idle) {
    people_using(trip, rule, idle)
  } else {
    copy idle
  }

  sources
    .filter(source => not owners.has(if is_personal_item { source.owner } else { none }))
    .map(source => outlook_for(trip, rule, source.span))
}
