// Works out the spares, once all that's used is known. So they can't change what's counted for use.
part of expand

// Returns each item's spares. `demands` and `in_use` are what's for use. The order matters: a
// rule's subject has all its spares before the rule is applied to them.
fn all_spares(
  trip: Trip,
  order: [ItemId],
  rules_for: SideTable<ItemId, List<RuleId>>,
  demands: ByItem,
  in_use: InUse,
  edit doubts: Doubts,
) -> ByItem {
  proved require is_in_order(order, trip), all_have_true_causes(trip, in_use)
  proved require every item: ItemId {
    if rules_for.get(item) is some(rules) { lists_rules(rules, trip, item) }
  }

  claim if succeeds { spares_are_done(result, order, trip, demands, in_use) }

  var spares = ByItem.filled(trip.items, [])
  for done, item in order {
    invariant spares_are_done(spares, order[..done], trip, demands, in_use)

    spares[item] = spares_from(
      trip,
      item,
      rules_for[item],
      demands[item],
      in_use,
      spares,
      edit doubts,
    ) catch TooLarge(_) {
      fail Uncountable { item }
    }
  }

  spares
}

// `rules` are those that call for the item, and `used` is what's packed of it for use.
fn spares_from(
  trip: Trip,
  item: ItemId,
  rules: [RuleId],
  used: [Demand],
  in_use: InUse,
  spares: ByItem,
  edit doubts: Doubts,
) -> List<Demand> {
  proved require lists_rules(rules, trip, item), all_have_true_causes(trip, in_use)
  proved require all_are_spares(trip, spares)
  claim if succeeds {
    spares_are_worked_out(result, trip, item, used, in_use, spares)
  }

  var needs = List<Need>()
  for done, id in rules {
    invariant rules[..done].all(
      earlier => has_spare_needs(trip, earlier, used, in_use, spares, needs)
    )
    invariant every need in needs {
      is_need_for(trip, item, need) and (need.usage.owner is not none) == is_personal(trip, item)
    }

    rule = trip.rules[id]
    if rule.is_spare {
      needs.append(needs_from(trip, id, in_use.get(rule.subject) else [], edit doubts))
    }

    if rule.subject is :item(subject) and not is_skipped(trip, rule) {
      needs.append(needs_of_spares(trip, id, spares[subject], used, edit doubts))
    }
  }

  found = demand.combine(trip.items[item], :spare, needs, trip.timetable)
  proof combined_spares(found, needs, trip, item, used, in_use, spares)
  found
}

// A spare is idle, so it skips the rules that go by time or by people.
fn is_skipped(trip: Trip, rule: Rule) -> Bool {
  claim result == goes_by_time_or_people(trip, rule)

  is_personal_subject = rule.subject is :item(subject) and trip.items[subject].is_personal
  rule.is_per_minute
    or rule.per_person is not none
    or (trip.items[rule.item].is_personal and not is_personal_subject)
}

// Applies a rule to the spares of its subject. Shared gear isn't doubled unless the rule says so.
fn needs_of_spares(
  trip: Trip,
  id: RuleId,
  idle: [Demand],
  used: [Demand],
  edit doubts: Doubts,
) -> List<Need> {
  proved require Int(id) < trip.rules.size, can_stand_by(trip, idle)
  claim if succeeds {
    are_needs_from(trip, id, result) and is_followed_idle(trip, id, idle, used, result)
  }

  if idle.is_empty() { return [] }
  rule = trip.rules[id]
  item = trip.items[rule.item]
  standing_by = uses_of(idle)
  proof spares_stand_by(standing_by, idle, trip)
  needs = needs_from(trip, id, standing_by, edit doubts)
  if rule.is_spare or item.kind is not :shared { return needs }
  left = beyond_use(needs, used)
  proof the_rest_is_packed(trip, id, idle, standing_by, used, needs, left)
  left
}

// Takes what its owner packs for use off each need, and leaves out the needs that this covers.
fn beyond_use(needs: [Need], used: [Demand]) -> List<Need> {
  claim if succeeds {
    result.all(kept => needs.any(need => is_same_but_amount(kept, need)))
  }

  claim if succeeds {
    every need in needs {
      result.any(kept => is_same_but_amount(kept, need))
        or used.any(each => each.owner == need.usage.owner)
    }
  }

  counts = Map.of(used, each => (each.owner, each.amount))
  var left = List<Need>()
  for need in needs {
    more = need.usage.amount.excess_over(counts.get(need.usage.owner) else amount.whole(0))
    if not more.is_zero() {
      left.push(Need { ..need, usage: Usage { ..need.usage, amount: more } })
    }
  }

  left
}

// Returns the rules that spares skipped, and that would have called for something that's missing
// from the list. One that only might have is a doubt.
fn unmet_rules(trip: Trip, demands: ByItem, spares: ByItem, edit doubts: Doubts) -> List<RuleId> {
  proved require all_are_spares(trip, spares)
  claim every id: RuleId {
    if trip.rules.get(Int(id)) is some(rule) and goes_by_time_or_people(trip, rule) {
      result.has(id) or is_packed_anyway(trip, id, demands, spares)
    }
  }

  var unmet = List<RuleId>()
  for id: RuleId, rule in trip.rules {
    invariant every earlier: RuleId {
      if Int(earlier) < Int(id)
          and trip.rules.get(Int(earlier)) is some(other)
          and goes_by_time_or_people(trip, other) {
        unmet.has(earlier) or is_packed_anyway(trip, earlier, demands, spares)
      }
    }

    :item(subject) = rule.subject else continue
    if spares[subject].is_empty() or not is_skipped(trip, rule) { continue }

    owners = owners_of(demands[rule.item]).union(owners_of(spares[rule.item]))
    outlooks = outlooks_without(trip, rule, spares[subject], owners)
    prove outlooks.any(outlook => outlook.minutes > 0)
      or is_packed_anyway(trip, id, demands, spares)
    if outlooks.any(outlook => outlook.minutes > 0) {
      unmet.push(id)
    } else if outlooks.filter_map(outlook => outlook.first_unknown).min() is some(minute) {
      note_doubt(edit doubts, id, minute)
    }
  }

  unmet
}

fn owners_of(demands: [Demand]) -> Set<PersonId?> {
  claim every owner: PersonId? {
    result.has(owner) == demands.any(each => each.owner == owner)
  }

  Set.of(demands.map(each => each.owner))
}

// Returns a rule's weather each time that it could call for its item for none of the `owners`.
fn outlooks_without(
  trip: Trip,
  rule: Rule,
  spares: [Demand],
  owners: Set<PersonId?>,
) -> List<Outlook> {
  proved require can_stand_by(trip, spares)
  claim every cause: Cause {
    every minute: Minute {
      if spare_calls_for(trip, rule, spares, cause, minute) {
        owners.has(none) or owners.has(cause.person) or result.any(outlook => outlook.minutes > 0)
      }
    }
  }

  idle = uses_of(spares)
  proof spares_stand_by(idle, spares, trip)
  sources = sources_for(trip, rule, idle)

  var outlooks = List<Outlook>()
  for done, source in sources {
    invariant every cause: Cause {
      every minute: Minute {
        if sources[..done].any(each => each.serves(cause, minute))
            and is_due(trip, rule, cause, minute) {
          owners.has(none)
            or owners.has(cause.person)
            or outlooks.any(outlook => outlook.minutes > 0)
        }
      }
    }

    if not owners.has(source.owner) { outlooks.push(outlook_for(trip, rule, source.span)) }
  }

  outlooks
}
