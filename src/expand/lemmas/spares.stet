// Shows that working out the spares in order follows every rule that they don't skip.
part of expand

spec fn demands_in(all: ByItem, id: ItemId) -> [Demand] {
  if Int(id) < all.items.size { all.items[Int(id)] } else { [] }
}

spec fn all_are_spares(trip: Trip, spares: ByItem) -> Bool {
  spares.items.size == trip.items.size
    and every item: ItemId { are_spares_for(trip, item, demands_in(spares, item)) }
}

spec fn are_needs_from(trip: Trip, id: RuleId, needs: [Need]) -> Bool {
  trip.rules.get(Int(id)) is some(rule) and every need in needs {
    need.rule == id
      and has_true_causes(trip, need.usage)
      and (need.usage.owner is not none) == is_personal(trip, rule.item)
  }
}

spec fn is_same_but_amount(need: Need, other: Need) -> Bool {
  need.rule == other.rule
    and need.usage.span == other.usage.span
    and need.usage.owner == other.usage.owner
    and identical(need.usage.causes, other.usage.causes)
}

// The spares of a rule's subject.
spec fn idle_for(trip: Trip, id: RuleId, spares: ByItem) -> [Demand] {
  if trip.rules.get(Int(id)) is some(rule) and rule.subject is :item(subject) {
    demands_in(spares, subject)
  } else {
    []
  }
}

// Whether the needs have all that a rule calls for from some spares, unless it's packed for use.
spec fn is_followed_idle(
  trip: Trip,
  id: RuleId,
  idle: [Demand],
  used: [Demand],
  needs: [Need],
) -> Bool {
  opaque
  trip.rules.get(Int(id)) is some(rule) and every cause: Cause {
    every minute: Minute {
      if spare_calls_for(trip, rule, idle, cause, minute) {
        needs.any(need => need.rule == id and need.usage.serves(cause, minute))
          or (is_not_doubled(trip, rule) and is_packed_for(cause.person, used))
      }
    }
  }
}

proof fn the_rest_is_packed(
  trip: Trip,
  id: RuleId,
  idle: [Demand],
  usages: [Usage],
  used: [Demand],
  needs: [Need],
  left: [Need],
) {
  require trip.rules.get(Int(id)) is some(rule) and is_not_doubled(trip, rule)
  require are_uses_of(usages, idle), can_stand_by(trip, idle)
  require are_needs_from(trip, id, needs), is_followed(trip, id, usages, needs)
  require left.all(kept => needs.any(need => is_same_but_amount(kept, need)))
  require every need in needs {
    left.any(kept => is_same_but_amount(kept, need))
      or used.any(each => each.owner == need.usage.owner)
  }

  claim are_needs_from(trip, id, left) and is_followed_idle(trip, id, idle, used, left)

  spares_stand_by(usages, idle, trip)
  prove every need in needs {
    every cause: Cause {
      every minute: Minute {
        if need.usage.serves(cause, minute) {
          left.any(kept => kept.rule == id and kept.usage.serves(cause, minute))
            or is_packed_for(cause.person, used)
        }
      }
    }
  }
}

spec fn has_spare_needs(
  trip: Trip,
  id: RuleId,
  used: [Demand],
  in_use: InUse,
  spares: ByItem,
  needs: [Need],
) -> Bool {
  trip.rules.get(Int(id)) is some(rule)
    and (if rule.is_spare {
      is_followed(trip, id, uses_of_subject(trip, id, in_use), needs)
    })
    and (goes_by_time_or_people(trip, rule)
      or is_followed_idle(trip, id, idle_for(trip, id, spares), used, needs))
}

spec fn is_met_idle(
  trip: Trip,
  id: RuleId,
  idle: [Demand],
  used: [Demand],
  found: [Demand],
) -> Bool {
  opaque
  trip.rules.get(Int(id)) is some(rule) and every cause: Cause {
    every minute: Minute {
      if spare_calls_for(trip, rule, idle, cause, minute) {
        is_needed_by(id, found, cause, minute)
          or (is_not_doubled(trip, rule) and is_packed_for(cause.person, used))
      }
    }
  }
}

// Whether `found`, which are the spares of a rule's item, have all that it calls for.
spec fn has_spares(
  trip: Trip,
  id: RuleId,
  used: [Demand],
  in_use: InUse,
  spares: ByItem,
  found: [Demand],
) -> Bool {
  trip.rules.get(Int(id)) is some(rule)
    and (if rule.is_spare { is_met(trip, id, uses_of_subject(trip, id, in_use), found) })
    and (goes_by_time_or_people(trip, rule)
      or is_met_idle(trip, id, idle_for(trip, id, spares), used, found))
}

spec fn spares_are_worked_out(
  found: [Demand],
  trip: Trip,
  item: ItemId,
  used: [Demand],
  in_use: InUse,
  spares: ByItem,
) -> Bool {
  opaque
  are_spares_for(trip, item, found) and every id: RuleId {
    if trip.rules.get(Int(id)) is some(rule) and rule.item == item {
      has_spares(trip, id, used, in_use, spares, found)
    }
  }
}

proof fn combined_spares(
  found: [Demand],
  needs: [Need],
  trip: Trip,
  item: ItemId,
  used: [Demand],
  in_use: InUse,
  spares: ByItem,
) {
  require Int(item) < trip.items.size
  require needs.all(
    need => is_need_for(trip, item, need)
      and (need.usage.owner is not none) == is_personal(trip, item)
  )
  require every id: RuleId {
    if trip.rules.get(Int(id)) is some(rule) and rule.item == item {
      has_spare_needs(trip, id, used, in_use, spares, needs)
    }
  }

  require needs.all(need => found.any(each => each.owner == need.usage.owner))
  require found.all_distinct(each => each.owner)
  require every each in found {
    each.needs.size > 0
      and identical(each.needs, needs.filter(need => need.usage.owner == each.owner))
      and each.is_counted_as_spare(trip.items[Int(item)])
      and demand.stand_in_for(each.in_use, each.needs.map(need => need.usage))
  }

  claim spares_are_worked_out(found, trip, item, used, in_use, spares)

  prove are_spares_for(trip, item, found)
}

// Whether the rules for the items in `done` have their spares.
spec fn spares_are_done(
  spares: ByItem,
  done: [ItemId],
  trip: Trip,
  demands: ByItem,
  in_use: InUse,
) -> Bool {
  opaque
  all_are_spares(trip, spares) and every id: RuleId {
    if trip.rules.get(Int(id)) is some(rule) and done.has(rule.item) {
      has_spares(
        trip,
        id,
        demands_in(demands, rule.item),
        in_use,
        spares,
        demands_in(spares, rule.item),
      )
    }
  }
}

spec fn can_stand_by(trip: Trip, spares: [Demand]) -> Bool {
  every each in spares {
    each.needs.all(need => need.usage.owner == each.owner and has_true_causes(trip, need.usage))
      and demand.stand_in_for(each.in_use, each.needs.map(need => need.usage))
  }
}

proof fn spares_stand_by(usages: [Usage], spares: [Demand], trip: Trip) {
  require are_uses_of(usages, spares), can_stand_by(trip, spares)
  claim usages.all(usage => has_true_causes(trip, usage))
  claim every rule: Rule {
    every cause: Cause {
      every minute: Minute {
        if spare_calls_for(trip, rule, spares, cause, minute) {
          calls_for(trip, rule, usages, cause, minute)
        }
      }
    }
  }

  prove every each in spares { each.in_use.all(usage => has_true_causes(trip, usage)) } by {
    causes_stay_true(each.in_use, each.needs.map(need => need.usage), each.owner, trip)
  }
}

// Whether all that a rule calls for from the spares of its subject is packed anyway.
spec fn is_packed_anyway(trip: Trip, id: RuleId, demands: ByItem, spares: ByItem) -> Bool {
  opaque
  trip.rules.get(Int(id)) is some(rule) and every cause: Cause {
    every minute: Minute {
      if spare_calls_for(trip, rule, idle_for(trip, id, spares), cause, minute) {
        is_packed_for(cause.person, demands_in(demands, rule.item))
          or is_packed_for(cause.person, demands_in(spares, rule.item))
      }
    }
  }
}

// Whether a rule has all that it calls for from the spares of its subject, given what's packed of
// its item for use and as spares. If spares skip it, the item is packed anyway or there's a
// warning.
spec fn leaves_spares_complete(
  trip: Trip,
  id: RuleId,
  idle: [Demand],
  used: [Demand],
  spares: [Demand],
  unmet: [RuleId],
) -> Bool {
  opaque
  trip.rules.get(Int(id)) is some(rule) and every cause: Cause {
    every minute: Minute {
      if spare_calls_for(trip, rule, idle, cause, minute) {
        if goes_by_time_or_people(trip, rule) {
          is_packed_for(cause.person, used) or is_packed_for(cause.person, spares) or unmet.has(id)
        } else {
          is_needed_by(id, spares, cause, minute)
            or (is_not_doubled(trip, rule) and is_packed_for(cause.person, used))
        }
      }
    }
  }
}

proof fn all_is_done(
  expansion: Expansion,
  used: Expansion,
  trip: Trip,
  in_use: InUse,
  order: [ItemId],
) {
  require is_in_order(order, trip), trip.rules.all(rule => Int(rule.item) < trip.items.size)
  require used.has_done(order, trip, in_use), identical(expansion.demands, used.demands)
  require spares_are_done(expansion.spares, order, trip, expansion.demands, in_use)
  require every id: RuleId {
    if trip.rules.get(Int(id)) is some(rule) and goes_by_time_or_people(trip, rule) {
      expansion.unmet.has(id) or is_packed_anyway(trip, id, expansion.demands, expansion.spares)
    }
  }

  claim expansion.follows_rules(trip) and expansion.has_complete_spares(trip)
}
