// The words in which claims speak of rules, needs and spares. None of this is ever run, and the
// code that it judges doesn't call it.
part of expand

pub spec fn takes_part(trip: Trip, cause: Cause) -> Bool {
  trip.timetable.get(Int(cause.event)) is some(event) and event.people.has(cause.person)
}

pub spec fn is_under_way(trip: Trip, cause: Cause, minute: Int) -> Bool {
  trip.timetable.get(Int(cause.event)) is some(event)
    and event.span.start <= minute < event.span.end
}

spec fn is_for(rule: Rule, person: PersonId) -> Bool {
  if rule.per_person is some(people) { people.has(person) } else { true }
}

// Whether a rule's item is gear that everyone uses, whomever the rule counts.
spec fn is_for_all(trip: Trip, rule: Rule) -> Bool {
  rule.only_counts
    and trip.items.get(Int(rule.item)) is some(item)
    and not item.is_personal
    and item.kind is not :consumable
}

// Whether a rule calls for its item at a minute of someone's event, if they and `counted` are using
// its subject. That's the same person, unless the item is for all who are there.
pub spec fn applies(trip: Trip, rule: Rule, cause: Cause, counted: Cause, minute: Int) -> Bool {
  is_due(trip, rule, cause, minute)
    and is_for(rule, counted.person)
    and (counted == cause or (is_for_all(trip, rule) and counted.event == cause.event))
}

spec fn is_due(trip: Trip, rule: Rule, cause: Cause, minute: Int) -> Bool {
  is_under_way(trip, cause, minute)
    and if rule.condition is some(condition) {
      condition.holds_at(trip.forecasts, minute)
    } else {
      true
    }
}

pub spec fn is_personal(trip: Trip, id: ItemId) -> Bool {
  trip.items.get(Int(id)) is some(item) and item.is_personal
}

// Whether a usage goes back to at least one person, and only to those who take part in its events.
// If it has an owner, it's for that person alone.
pub spec fn has_true_causes(trip: Trip, usage: Usage) -> Bool {
  opaque
  (any cause: Cause { usage.causes.has(cause) }) and every cause: Cause {
    if usage.causes.has(cause) {
      takes_part(trip, cause) and (usage.owner is none or usage.owner == cause.person)
    }
  }
}

spec fn calls_for(trip: Trip, rule: Rule, in_use: [Usage], cause: Cause, minute: Int) -> Bool {
  opaque
  in_use.any(usage => usage.serves(cause, minute)) and any counted: Cause {
    in_use.any(usage => usage.serves(counted, minute))
      and applies(trip, rule, cause, counted, minute)
  }
}

// Whether the needs have one from this rule for each use of its subject that it applies to.
spec fn is_followed(trip: Trip, id: RuleId, in_use: [Usage], needs: [Need]) -> Bool {
  opaque
  trip.rules.get(Int(id)) is some(rule) and every cause: Cause {
    every minute: Minute {
      if calls_for(trip, rule, in_use, cause, minute) {
        needs.any(need => need.rule == id and need.usage.serves(cause, minute))
      }
    }
  }
}

pub spec fn is_scheduled(trip: Trip, activity: ActivityId, cause: Cause) -> Bool {
  takes_part(trip, cause) and trip.timetable[Int(cause.event)].activity == activity
}

// Whether someone's part in an event needs the item whose demands these are, at a minute.
pub spec fn is_needed(demands: [Demand], cause: Cause, minute: Int) -> Bool {
  opaque
  demands.any(each => each.needs.any(need => need.usage.serves(cause, minute)))
}

// The same, with a rule as its reason, and in a demand that isn't someone else's.
pub spec fn is_needed_by(id: RuleId, demands: [Demand], cause: Cause, minute: Int) -> Bool {
  opaque
  any each in demands {
    (each.owner is none or each.owner == cause.person)
      and each.needs.any(need => need.rule == id and need.usage.serves(cause, minute))
  }
}

// Whether an item has at most one demand for the family, or if it's personal for each person, whose
// amount comes from needs that are really that owner's, and aren't spare.
pub spec fn are_right_for(trip: Trip, id: ItemId, demands: [Demand]) -> Bool {
  opaque
  demands.all_distinct(each => each.owner) and every each in demands {
    trip.items.get(Int(id)) is some(item)
      and each.is_counted_as(item)
      and (each.owner is not none) == item.is_personal
      and each.needs.size > 0
      and each.needs.all(need => need.usage.owner == each.owner and is_need_for(trip, id, need))
      and each.needs.all(need => not is_spare(trip, need.rule))
  }
}

spec fn is_spare(trip: Trip, id: RuleId) -> Bool {
  trip.rules.get(Int(id)) is some(rule) and rule.is_spare
}

spec fn is_need_for(trip: Trip, id: ItemId, need: Need) -> Bool {
  trip.rules.get(Int(need.rule)) is some(rule)
    and rule.item == id
    and has_true_causes(trip, need.usage)
}

// Whether some spares of an item are the family's, or if it's personal one person's, and their
// amount comes from needs that are really that owner's.
pub spec fn is_spare_for(trip: Trip, id: ItemId, spare: Demand) -> Bool {
  trip.items.get(Int(id)) is some(item)
    and spare.is_counted_as_spare(item)
    and (spare.owner is not none) == item.is_personal
    and spare.needs.size > 0
    and spare.needs.all(need => need.usage.owner == spare.owner and is_need_for(trip, id, need))
    and demand.stand_in_for(spare.in_use, spare.needs.map(need => need.usage))
}

pub spec fn are_spares_for(trip: Trip, id: ItemId, spares: [Demand]) -> Bool {
  opaque
  spares.all_distinct(each => each.owner) and spares.all(each => is_spare_for(trip, id, each))
}

// Whether a rule applies to someone at a minute when spares of its subject stand by for them.
pub spec fn spare_calls_for(
  trip: Trip,
  rule: Rule,
  idle: [Demand],
  cause: Cause,
  minute: Int,
) -> Bool {
  opaque
  is_needed(idle, cause, minute) and any counted: Cause {
    is_needed(idle, counted, minute) and applies(trip, rule, cause, counted, minute)
  }
}

pub spec fn goes_by_time_or_people(trip: Trip, rule: Rule) -> Bool {
  rule.is_per_minute
    or rule.per_person is not none
    or (is_personal(trip, rule.item) and not (rule.subject is :item(id) and is_personal(trip, id)))
}

pub spec fn is_not_doubled(trip: Trip, rule: Rule) -> Bool {
  not rule.is_spare and trip.items.get(Int(rule.item)) is some(item) and item.kind is :shared
}

pub spec fn is_packed_for(person: PersonId, demands: [Demand]) -> Bool {
  demands.any(each => each.owner is none or each.owner == person)
}

pub spec fn Expansion.demands_for(self, id: ItemId) -> [Demand] { demands_in(@demands, id) }

pub spec fn Expansion.spares_for(self, id: ItemId) -> [Demand] { demands_in(@spares, id) }

pub spec fn Expansion.is_using(
  self,
  trip: Trip,
  subject: Subject,
  cause: Cause,
  minute: Int,
) -> Bool {
  match subject {
    :activity(activity) => is_scheduled(trip, activity, cause) and is_under_way(trip, cause, minute)
    :item(item) => is_needed(@demands_for(item), cause, minute)
  }
}

// Whenever someone uses a rule's subject and the rule applies, its item is needed for them, as a
// spare if the rule says so.
pub spec fn Expansion.follows_rules(self, trip: Trip) -> Bool {
  opaque
  every id: RuleId {
    every cause: Cause {
      every minute: Minute {
        if trip.rules.get(Int(id)) is some(rule)
            and @is_using(trip, rule.subject, cause, minute)
            and (any counted: Cause {
              @is_using(trip, rule.subject, counted, minute)
                and applies(trip, rule, cause, counted, minute)
            }) {
          listed = if rule.is_spare { @spares_for(rule.item) } else { @demands_for(rule.item) }
          is_needed_by(id, listed, cause, minute)
        }
      }
    }
  }
}

pub spec fn Expansion.has_complete_spares(self, trip: Trip) -> Bool {
  opaque
  every id: RuleId {
    if trip.rules.get(Int(id)) is some(rule) and rule.subject is :item(subject) {
      leaves_spares_complete(
        trip,
        id,
        @spares_for(subject),
        @demands_for(rule.item),
        @spares_for(rule.item),
        @unmet,
      )
    }
  }
}

pub spec fn Expansion.is_right_for(self, trip: Trip) -> Bool {
  @demands.items.size == trip.items.size
    and @spares.items.size == trip.items.size
    and every id: ItemId {
      are_right_for(trip, id, @demands_for(id)) and are_spares_for(trip, id, @spares_for(id))
    }
}
