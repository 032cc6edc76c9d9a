// Shows that working out the items in order follows every rule.
part of expand

proof fn none_twice(nodes: [u32]) {
  require nodes.size < 1 << 32, every node in 0..nodes.size { nodes.has(u32(node)) }
  claim every j in 0..nodes.size {
    every i in 0..j { nodes[i] != nodes[j] }
  } by {
    others = nodes.without(j).map(node => Int(node))

    pigeonhole(range_list(0, nodes.size), node => node, others)
  }
}

proof fn reversed_order(items: [ItemId], nodes: [u32], links: [(Int, Int)], trip: Trip) {
  require items.size == nodes.size, nodes.size == trip.items.size, nodes.size < 1 << 32
  require every i, item in items { Int(item) == Int(nodes[nodes.size - 1 - i]) }
  require nodes.all_distinct(node => node), nodes.all(node => Int(node) < nodes.size)
  require every node in 0..nodes.size { nodes.has(u32(node)) }
  require every rule in trip.rules {
    if rule.subject is :item(subject) { links.has((Int(subject), Int(rule.item))) }
  }

  require every link in links {
    0 <= link.0 < nodes.size and every i in 0..nodes.size {
      if Int(nodes[i]) == link.0 {
        any j in 0..i { Int(nodes[j]) == link.1 }
      }
    }
  }

  claim is_in_order(items, trip)

  prove every link in links { nodes.has(u32(link.0)) }
}

spec fn serves_throughout(trip: Trip, usage: Usage, cause: Cause) -> Bool {
  opaque
  usage.causes.has(cause)
    and trip.timetable.get(Int(cause.event)) is some(event)
    and usage.span.start <= event.span.start
    and event.span.end <= usage.span.end
}

// Whether the sources serve each person whom a rule is for, whenever they use its subject.
spec fn serves_users(trip: Trip, rule: Rule, sources: [Usage], in_use: [Usage]) -> Bool {
  opaque
  every cause: Cause {
    every minute: Minute {
      if calls_for(trip, rule, in_use, cause, minute) {
        sources.any(source => source.serves(cause, minute))
      }
    }
  }
}

spec fn are_last_turns(last: Map<(EventId, Span), Size>, turns: [Usage]) -> Bool {
  (every key, position in last { position < turns.size and turns[position].span == key.1 })
    and every turn in turns {
      every cause: Cause {
        if turn.causes.has(cause) { last.has((cause.event, turn.span)) }
      }
    }
}

// Whether the usages are the turns, with no owner, and perhaps with more people.
spec fn are_widened(trip: Trip, usages: [Usage], turns: [Usage]) -> Bool {
  usages.size == turns.size and every i, usage in usages {
    usage.span == turns[i].span and usage.owner is none and every cause: Cause {
      (if turns[i].causes.has(cause) { usage.causes.has(cause) })
        and if usage.causes.has(cause) { takes_part(trip, cause) }
    }
  }
}

// Whether the usages serve all whom the turns do, and the passengers in the same events.
spec fn carry(trip: Trip, usages: [Usage], turns: [Usage], passengers: [Cause]) -> Bool {
  opaque
  every counted: Cause {
    every cause: Cause {
      if turns.any(turn => serves_throughout(trip, turn, counted))
          and (cause == counted or (passengers.has(cause) and cause.event == counted.event)) {
        usages.any(usage => serves_throughout(trip, usage, cause))
      }
    }
  }
}

proof fn all_aboard(
  trip: Trip,
  usages: [Usage],
  turns: [Usage],
  passengers: [Cause],
  carriers: Map<(EventId, Span), Size>,
) {
  require are_widened(trip, usages, turns), are_last_turns(carriers, turns)
  require every key, at in carriers {
    every cause in passengers {
      if cause.event == key.0 { usages[at].causes.has(cause) }
    }
  }

  claim carry(trip, usages, turns, passengers)
}

proof fn passengers_are_served(
  trip: Trip,
  rule: Rule,
  usages: [Usage],
  turns: [Usage],
  counted: [Cause],
  passengers: [Cause],
  in_use: [Usage],
) {
  require are_turns_of(trip, turns, counted), carry(trip, usages, turns, passengers)
  require every cause: Cause {
    if in_use.any(usage => usage.causes.has(cause)) {
      if is_for(rule, cause.person) { counted.has(cause) } else { passengers.has(cause) }
    }
  }

  claim serves_users(trip, rule, usages, in_use)
}

// Whether the needs have one from this rule for everyone whom the sources serve, while it's due.
spec fn each_has_need(trip: Trip, id: RuleId, sources: [Usage], needs: [Need]) -> Bool {
  opaque
  trip.rules.get(Int(id)) is some(rule) and every cause: Cause {
    every minute: Minute {
      if sources.any(usage => usage.serves(cause, minute)) and is_due(trip, rule, cause, minute) {
        needs.any(need => need.rule == id and need.usage.serves(cause, minute))
      }
    }
  }
}

proof fn one_more_source(trip: Trip, sources: [Usage], done: Int, needs: [Need], need: Need) {
  require 0 <= done < sources.size, has_true_causes(trip, sources[done])
  require each_has_need(trip, need.rule, sources[..done], needs)
  require need.usage.span == sources[done].span, identical(need.usage.causes, sources[done].causes)
  require need.usage.owner is none or need.usage.owner == sources[done].owner
  claim has_true_causes(trip, need.usage)
  claim each_has_need(trip, need.rule, sources[..done + 1], needs + [need])
}

spec fn lists_rules(rules: [RuleId], trip: Trip, item: ItemId) -> Bool {
  every id: RuleId {
    rules.has(id) == (trip.rules.get(Int(id)) is some(rule) and rule.item == item)
  }
}

spec fn all_have_true_causes(trip: Trip, in_use: InUse) -> Bool {
  every subject: Subject {
    (in_use.get(subject) else []).all(usage => has_true_causes(trip, usage))
  }
}

spec fn serves_event(trip: Trip, usage: Usage, id: EventId) -> Bool {
  opaque
  every cause: Cause {
    if cause.event == id and takes_part(trip, cause) { serves_throughout(trip, usage, cause) }
  }
}

// Whether the first `count` events are among the uses of their activities.
spec fn has_events(in_use: InUse, trip: Trip, count: Int) -> Bool {
  every id: EventId {
    if Int(id) < count and trip.timetable.get(Int(id)) is some(event) {
      (in_use.get(:activity(event.activity)) else []).any(usage => serves_event(trip, usage, id))
    }
  }
}

spec fn uses_of_subject(trip: Trip, id: RuleId, in_use: InUse) -> [Usage] {
  rule = trip.rules.get(Int(id)) else return []
  in_use.get(rule.subject) else []
}

spec fn are_uses_of(usages: [Usage], demands: [Demand]) -> Bool {
  opaque
  (every usage in usages {
    demands.any(each => each.in_use.any(other => identical(other, usage)))
  })
    and every each in demands {
      each.in_use.all(usage => usages.any(other => identical(other, usage)))
    }
}

spec fn is_met(trip: Trip, id: RuleId, sources: [Usage], demands: [Demand]) -> Bool {
  opaque
  trip.rules.get(Int(id)) is some(rule) and every cause: Cause {
    every minute: Minute {
      if calls_for(trip, rule, sources, cause, minute) { is_needed_by(id, demands, cause, minute) }
    }
  }
}

spec fn are_worked_out(demands: [Demand], trip: Trip, item: ItemId, in_use: InUse) -> Bool {
  opaque
  are_right_for(trip, item, demands)
    and demands.all(each => demand.stand_in_for(each.in_use, each.needs.map(need => need.usage)))
    and every id: RuleId {
      if trip.rules.get(Int(id)) is some(rule) and rule.item == item and not rule.is_spare {
        is_met(trip, id, uses_of_subject(trip, id, in_use), demands)
      }
    }
}

proof fn combined_needs(demands: [Demand], needs: [Need], trip: Trip, item: ItemId, in_use: InUse) {
  require Int(item) < trip.items.size
  require needs.all(
    need => is_need_for(trip, item, need)
      and not is_spare(trip, need.rule)
      and (need.usage.owner is not none) == is_personal(trip, item)
  )
  require every id: RuleId {
    if trip.rules.get(Int(id)) is some(rule) and rule.item == item and not rule.is_spare {
      is_followed(trip, id, uses_of_subject(trip, id, in_use), needs)
    }
  }

  require needs.all(need => demands.any(each => each.owner == need.usage.owner))
  require demands.all_distinct(each => each.owner)
  require every each in demands {
    each.needs.size > 0
      and identical(each.needs, needs.filter(need => need.usage.owner == each.owner))
      and each.is_counted_as(trip.items[Int(item)])
      and demand.stand_in_for(each.in_use, each.needs.map(need => need.usage))
  }

  claim are_worked_out(demands, trip, item, in_use)

  prove are_right_for(trip, item, demands)
}

// Whether all that's in use so far is recorded, and the rules for the items in `done` are met.
spec fn Expansion.has_done(self, done: [ItemId], trip: Trip, in_use: InUse) -> Bool {
  opaque
  @demands.items.size == trip.items.size
    and all_have_true_causes(trip, in_use)
    and (every item: ItemId { are_right_for(trip, item, @demands_for(item)) })
    and @is_recorded(trip, in_use)
    and @meets_rules_for(done, trip, in_use)
}

spec fn Expansion.is_recorded(self, trip: Trip, in_use: InUse) -> Bool {
  every subject: Subject {
    every cause: Cause {
      every minute: Minute {
        if @is_using(trip, subject, cause, minute) {
          (in_use.get(subject) else []).any(usage => usage.serves(cause, minute))
        }
      }
    }
  }
}

spec fn Expansion.meets_rules_for(self, done: [ItemId], trip: Trip, in_use: InUse) -> Bool {
  every id: RuleId {
    if trip.rules.get(Int(id)) is some(rule) and done.has(rule.item) and not rule.is_spare {
      is_met(trip, id, uses_of_subject(trip, id, in_use), @demands_for(rule.item))
    }
  }
}

proof fn nothing_is_done(expansion: Expansion, trip: Trip, in_use: InUse, order: [ItemId]) {
  require expansion.demands.items.size == trip.items.size,
    expansion.demands.items.all(each => each.size == 0)
  require all_have_true_causes(trip, in_use), has_events(in_use, trip, trip.timetable.size)
  claim expansion.has_done(order[..0], trip, in_use)
}

proof fn uses_stand_in(usages: [Usage], demands: [Demand], trip: Trip, item: ItemId) {
  require are_uses_of(usages, demands), are_right_for(trip, item, demands)
  require demands.all(each => demand.stand_in_for(each.in_use, each.needs.map(need => need.usage)))
  claim usages.all(usage => has_true_causes(trip, usage))
  claim every cause: Cause {
    every minute: Minute {
      if is_needed(demands, cause, minute) { usages.any(usage => usage.serves(cause, minute)) }
    }
  }

  prove every each in demands { each.in_use.all(usage => has_true_causes(trip, usage)) } by {
    causes_stay_true(each.in_use, each.needs.map(need => need.usage), each.owner, trip)
  }
}

proof fn causes_stay_true(usages: [Usage], sources: [Usage], owner: PersonId?, trip: Trip) {
  require sources.all(source => source.owner == owner)
  require demand.stand_in_for(usages, sources), sources.all(source => has_true_causes(trip, source))
  claim every usage in usages { has_true_causes(trip, usage) }
}

proof fn one_more_item(
  before: Expansion,
  used_before: InUse,
  after: Expansion,
  in_use: InUse,
  trip: Trip,
  order: [ItemId],
  done: Int,
) {
  require 0 <= done < order.size, is_in_order(order, trip)
  require before.has_done(order[..done], trip, used_before)
  require are_worked_out(after.demands_for(order[done]), trip, order[done], used_before)
  require are_uses_of(in_use.get(:item(order[done])) else [], after.demands_for(order[done]))
  require after.demands.items.size == before.demands.items.size
  require every item: ItemId {
    item == order[done] or identical(after.demands_for(item), before.demands_for(item))
  }

  require every subject: Subject {
    subject == :item(order[done]) or identical(in_use.get(subject), used_before.get(subject))
  }

  claim after.has_done(order[..done + 1], trip, in_use)

  uses_stand_in(
    in_use.get(:item(order[done])) else [],
    after.demands_for(order[done]),
    trip,
    order[done],
  )

  // This is why the order matters: no rule that has been applied is about the new item.
  prove every rule in trip.rules {
    if order[..done + 1].has(rule.item) { rule.subject != :item(order[done]) }
  }
}
