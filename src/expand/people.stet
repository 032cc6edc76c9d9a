// Counts people, for the rules that go by them. A turn is a time that they spend using a rule's
// subject, and a passenger is someone who shares the piece that another's turn calls for.
part of expand

// Counts the people whom a rule names, each time that they use its subject.
fn people_using(trip: Trip, rule: Rule, in_use: [Usage]) -> List<Usage> {
  proved require in_use.all(usage => has_true_causes(trip, usage))
  claim result.all(usage => has_true_causes(trip, usage))
  claim serves_users(trip, rule, result, in_use)
  claim if trip.items[rule.item].is_personal {
    every usage in result { usage.owner is not none }
  }

  users = demand.causes_of(in_use).keys()
  prove users.all(cause => takes_part(trip, cause))
  counted = users.filter(cause => counts(rule, cause.person))
  prove every cause: Cause {
    counted.has(cause)
      == (is_for(rule, cause.person) and in_use.any(usage => usage.causes.has(cause)))
  }

  item = trip.items[rule.item]
  turns = if item.kind is :reusable {
    joined_turns(trip, counted)
  } else if item.is_personal {
    single_turns(trip, counted)
  } else {
    turns_by_event(trip, counted)
  }

  if not rule.only_counts or item.is_personal or item.kind is :consumable { return turns }

  // Someone who counts is a passenger too, if the weather gives them no piece of their own.
  without_a_piece =
    demand.causes_of(turns.filter(turn => outlook_for(trip, rule, turn.span).minutes == 0))
  passengers = users.filter(cause => not counts(rule, cause.person) or without_a_piece.has(cause))
  joined = with_passengers(trip, turns, passengers)
  proof passengers_are_served(trip, rule, joined, turns, counted, passengers, in_use)
  joined
}

fn counts(rule: Rule, person: PersonId) -> Bool {
  if rule.per_person is some(people) { people.has(person) } else { true }
}

// Adds those with no piece of their own to the turns in their events, as with children in canoes
// that are counted per adult. Turns with the same span fare alike, so one of them can take all of
// an event's passengers, which saves listing every child with every adult.
fn with_passengers(trip: Trip, turns: [Usage], passengers: [Cause]) -> List<Usage> {
  proved require turns.all(usage => has_true_causes(trip, usage))
  proved require passengers.all(cause => takes_part(trip, cause))
  claim result.all(usage => has_true_causes(trip, usage))
  claim carry(trip, result, turns, passengers)

  waiting = passengers.group_by(cause => cause.event)
  carriers = last_turns(turns)
  var joined = turns.map(turn => Usage { ..turn, owner: none })
  for (event, _), position in carriers {
    invariant are_widened(trip, joined, turns)
    invariant every key, at in carriers {
      _rest.has(key) or every cause in passengers {
        if cause.event == key.0 { joined[at].causes.has(cause) }
      }
    }

    joined[position].causes.extend(waiting.get(event) else [])
  }

  proof all_aboard(trip, joined, turns, passengers, carriers)
  joined
}

// Returns the position of each event's last turn with each span.
fn last_turns(turns: [Usage]) -> Map<(EventId, Span), Size> {
  claim are_last_turns(result, turns)

  var last = Map<(EventId, Span), Size>()
  for position, turn in turns {
    for cause in turn.causes { last[(cause.event, turn.span)] = position }
  }

  last
}

// Whether the usages serve each of the causes for all of its event.
spec fn are_turns_of(trip: Trip, usages: [Usage], causes: [Cause]) -> Bool {
  usages.all(usage => has_true_causes(trip, usage))
    and causes.all(cause => usages.any(usage => serves_throughout(trip, usage, cause)))
}

// One person's part in one event.
fn turn(trip: Trip, cause: Cause) -> Usage {
  claim serves_throughout(trip, result, cause)
  claim if takes_part(trip, cause) { has_true_causes(trip, result) }

  span = trip.timetable[cause.event].span
  Usage { span, amount: amount.whole(1), owner: cause.person, causes: Set.of([cause]) }
}

fn single_turns(trip: Trip, causes: [Cause]) -> List<Usage> {
  proved require causes.all(cause => takes_part(trip, cause))
  claim are_turns_of(trip, result, causes)
  claim every usage in result { usage.owner is not none }

  causes.map(cause => turn(trip, cause))
}

fn turns_by_event(trip: Trip, causes: [Cause]) -> List<Usage> {
  proved require causes.all(cause => takes_part(trip, cause))
  claim are_turns_of(trip, result, causes)

  causes.group_by(cause => cause.event).map((event, present) => turn_together(trip, event, present))
}

fn turn_together(trip: Trip, event: EventId, present: [Cause]) -> Usage {
  claim every cause in present {
    if cause.event == event { serves_throughout(trip, result, cause) }
  }

  claim if present.all(cause => takes_part(trip, cause)) { has_true_causes(trip, result) }

  span = trip.timetable[event].span
  Usage { span, amount: amount.whole(present.size), causes: Set.of(present) }
}

// Joins each person's overlapping turns. Someone who is at the table for both pancakes and coffee
// needs one chair.
fn joined_turns(trip: Trip, causes: [Cause]) -> List<Usage> {
  proved require causes.all(cause => takes_part(trip, cause))
  claim are_turns_of(trip, result, causes)
  claim every usage in result { usage.owner is not none }

  var turns = List<Usage>()
  in_order = causes.sorted_by(each => (each.person, trip.timetable[each.event].span.start))
  for done, cause in in_order {
    invariant are_turns_of(trip, turns, in_order[..done])

    add_turn(trip, edit turns, cause)
  }

  turns
}

fn add_turn(trip: Trip, edit turns: List<Usage>, cause: Cause) {
  proved require takes_part(trip, cause)
  proved require turns.all(usage => has_true_causes(trip, usage) and usage.owner is not none)
  claim turns.all(usage => has_true_causes(trip, usage) and usage.owner is not none)
  claim turns.size >= old turns.size
    and turns.size > 0
    and serves_throughout(trip, turns[turns.size - 1], cause)
  claim every i, usage in old turns {
    every other: Cause {
      if serves_throughout(trip, usage, other) { serves_throughout(trip, turns[i], other) }
    }
  }

  next = turn(trip, cause)
  if edit turns.last() is some(last)
      and last.owner == next.owner
      and last.span.covers(next.span.start) {
    last.span = Span { start: last.span.start, end: max(last.span.end, next.span.end) }
    last.causes.add(cause)
  } else {
    turns.push(next)
  }
}
