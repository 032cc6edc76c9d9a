// Follows the rules from the timetable to everything that the trip needs.
//
// An item's needs are all combined before its own rules apply. So five people in tents for four
// bring the pegs for two tents, and not for one and a quarter.
part spares, lemmas/expand, lemmas/spares

import graph
import ./amount { TooLarge }
import ./calendar { Minute, Span }
import ./demand { Cause, Demand, Need, Usage }
import ./trip { ActivityId, EventId, ItemId, PersonId, Rule, RuleId, Subject, Trip }
import ./weather { Outlook }

// An item that nothing calls for has no demands.
pub type ByItem = SideTable<ItemId, List<Demand>>

pub data Expansion {
  demands: ByItem,  // What's for use.
  spares: ByItem,
  unmet: List<RuleId>,  // Spares skipped these, and their items are missing.
  doubts: Doubts,
}

// The rules that might have called for more, each with the first time that it lacked a forecast.
pub type Doubts = Map<RuleId, Minute>

// The uses of each activity, and of each item that has been worked out.
type InUse = Map<Subject, List<Usage>>

// Each of these rules needs the next one's subject, and the last needs the first one's.
pub data CircularRules { rules: List<RuleId> }

// This item's amounts are too large, or too finely divided, to work out exactly.
pub data Uncountable { item: ItemId }

pub spec fn takes_part(trip: Trip, cause: Cause) -> Bool {
  trip.timetable.get(Int(cause.event)) is some(event) and event.people.has(cause.person)
}

pub spec fn is_under_way(trip: Trip, cause: Cause, minute: Int) -> Bool {
  trip.timetable.get(Int(cause.event)) is some(event)
    and event.span.start <= minute < event.span.end
}

spec fn is_for(rule: Rule, person: PersonId) -> Bool {
  if rule.per_person is some(people) { people.has(person) } else { true }
}

// Whether a rule's item is gear that everyone uses, whomever the rule counts.
spec fn is_for_all(trip: Trip, rule: Rule) -> Bool {
  rule.only_counts
    and trip.items.get(Int(rule.item)) is some(item)
    and not item.is_personal
    and item.kind is not :consumable
}

// Whether a rule calls for its item at a minute of someone's event, if they and `counted` are using
// its subject. That's the same person, unless the item is for all who are there.
pub spec fn applies(trip: Trip, rule: Rule, cause: Cause, counted: Cause, minute: Int) -> Bool {
  is_due(trip, rule, cause, minute)
    and is_for(rule, counted.person)
    and (counted == cause or (is_for_all(trip, rule) and counted.event == cause.event))
}

spec fn is_due(trip: Trip, rule: Rule, cause: Cause, minute: Int) -> Bool {
  is_under_way(trip, cause, minute)
    and if rule.condition is some(condition) {
      condition.holds_at(trip.forecasts, minute)
    } else {
      true
    }
}

pub spec fn is_personal(trip: Trip, id: ItemId) -> Bool {
  trip.items.get(Int(id)) is some(item) and item.is_personal
}

// Whether a usage goes back to at least one person, and only to those who take part in its events.
// If it has an owner, it's for that person alone.
pub spec fn has_true_causes(trip: Trip, usage: Usage) -> Bool {
  opaque
  (any cause: Cause { usage.causes.has(cause) }) and every cause: Cause {
    if usage.causes.has(cause) {
      takes_part(trip, cause) and (usage.owner is none or usage.owner == cause.person)
    }
  }
}

spec fn calls_for(trip: Trip, rule: Rule, in_use: [Usage], cause: Cause, minute: Int) -> Bool {
  opaque
  in_use.any(usage => usage.serves(cause, minute)) and any counted: Cause {
    in_use.any(usage => usage.serves(counted, minute))
      and applies(trip, rule, cause, counted, minute)
  }
}

// Whether the needs have one from this rule for each use of its subject that it applies to.
spec fn is_followed(trip: Trip, id: RuleId, in_use: [Usage], needs: [Need]) -> Bool {
  opaque
  trip.rules.get(Int(id)) is some(rule) and every cause: Cause {
    every minute: Minute {
      if calls_for(trip, rule, in_use, cause, minute) {
        needs.any(need => need.rule == id and need.usage.serves(cause, minute))
      }
    }
  }
}

pub spec fn is_scheduled(trip: Trip, activity: ActivityId, cause: Cause) -> Bool {
  takes_part(trip, cause) and trip.timetable[Int(cause.event)].activity == activity
}

// Whether someone's part in an event needs the item whose demands these are, at a minute.
pub spec fn is_needed(demands: [Demand], cause: Cause, minute: Int) -> Bool {
  opaque
  demands.any(each => each.needs.any(need => need.usage.serves(cause, minute)))
}

// The same, with a rule as its reason, and in a demand that isn't someone else's.
pub spec fn is_needed_by(id: RuleId, demands: [Demand], cause: Cause, minute: Int) -> Bool {
  opaque
  any each in demands {
    (each.owner is none or each.owner == cause.person)
      and each.needs.any(need => need.rule == id and need.usage.serves(cause, minute))
  }
}

// Whether an item has at most one demand for the family, or if it's personal for each person, whose
// amount comes from needs that are really that owner's, and aren't spare.
pub spec fn are_right_for(trip: Trip, id: ItemId, demands: [Demand]) -> Bool {
  opaque
  demands.all_distinct(each => each.owner) and every each in demands {
    trip.items.get(Int(id)) is some(item)
      and each.is_counted_as(item)
      and (each.owner is not none) == item.is_personal
      and each.needs.size > 0
      and each.needs.all(need => need.usage.owner == each.owner and is_need_for(trip, id, need))
      and each.needs.all(need => not is_spare(trip, need.rule))
  }
}

spec fn is_spare(trip: Trip, id: RuleId) -> Bool {
  trip.rules.get(Int(id)) is some(rule) and rule.is_spare
}

spec fn is_need_for(trip: Trip, id: ItemId, need: Need) -> Bool {
  trip.rules.get(Int(need.rule)) is some(rule)
    and rule.item == id
    and has_true_causes(trip, need.usage)
}

pub spec fn Expansion.demands_for(self, id: ItemId) -> [Demand] { demands_in(@demands, id) }

pub spec fn Expansion.spares_for(self, id: ItemId) -> [Demand] { demands_in(@spares, id) }

pub spec fn Expansion.is_using(
  self,
  trip: Trip,
  subject: Subject,
  cause: Cause,
  minute: Int,
) -> Bool {
  match subject {
    :activity(activity) => is_scheduled(trip, activity, cause) and is_under_way(trip, cause, minute)
    :item(item) => is_needed(@demands_for(item), cause, minute)
  }
}

// Whenever someone uses a rule's subject and the rule applies, its item is needed for them, as a
// spare if the rule says so.
pub spec fn Expansion.follows_rules(self, trip: Trip) -> Bool {
  opaque
  every id: RuleId {
    every cause: Cause {
      every minute: Minute {
        if trip.rules.get(Int(id)) is some(rule)
            and @is_using(trip, rule.subject, cause, minute)
            and (any counted: Cause {
              @is_using(trip, rule.subject, counted, minute)
                and applies(trip, rule, cause, counted, minute)
            }) {
          listed = if rule.is_spare { @spares_for(rule.item) } else { @demands_for(rule.item) }
          is_needed_by(id, listed, cause, minute)
        }
      }
    }
  }
}

pub spec fn Expansion.has_complete_spares(self, trip: Trip) -> Bool {
  opaque
  every id: RuleId {
    if trip.rules.get(Int(id)) is some(rule) and rule.subject is :item(subject) {
      leaves_spares_complete(
        trip,
        id,
        @spares_for(subject),
        @demands_for(rule.item),
        @spares_for(rule.item),
        @unmet,
      )
    }
  }
}

pub spec fn Expansion.is_right_for(self, trip: Trip) -> Bool {
  @demands.items.size == trip.items.size
    and @spares.items.size == trip.items.size
    and every id: ItemId {
      are_right_for(trip, id, @demands_for(id)) and are_spares_for(trip, id, @spares_for(id))
    }
}

pub fn expand(trip: Trip) -> Expansion {
  claim if succeeds {
    result.follows_rules(trip) and result.has_complete_spares(trip)
  }

  claim if succeeds { result.is_right_for(trip) }

  rules_for = rules_by_item(trip)
  order = items_in_order(trip)
  var in_use = scheduled_activities(trip)
  nothing = ByItem.filled(trip.items, [])
  var expansion = Expansion { demands: nothing, spares: nothing, unmet: [], doubts: Map() }
  proof nothing_is_done(expansion, trip, in_use, order)
  for done, item in order {
    invariant expansion.has_done(order[..done], trip, in_use)

    demands = demands_from(
      trip,
      item,
      rules_for[item],
      in_use,
      edit expansion.doubts,
    ) catch TooLarge(_) {
      fail Uncountable { item }
    }

    spec before = expansion
    spec used_before = in_use
    in_use[:item(item)] = uses_of(demands)
    expansion.demands[item] = demands
    proof one_more_item(before, used_before, expansion, in_use, trip, order, done)
  }

  spec used = expansion
  expansion.spares =
    all_spares(trip, order, rules_for, expansion.demands, in_use, edit expansion.doubts)
  expansion.unmet = unmet_rules(trip, expansion.demands, expansion.spares, edit expansion.doubts)
  proof all_is_done(expansion, used, trip, in_use, order)
  expansion
}

fn rules_by_item(trip: Trip) -> SideTable<ItemId, List<RuleId>> {
  claim trip.rules.all(rule => Int(rule.item) < trip.items.size)
  claim every item: ItemId {
    if result.get(item) is some(rules) { lists_rules(rules, trip, item) }
  }

  var rules_for = SideTable<ItemId, List<RuleId>>.filled(trip.items, [])
  for id: RuleId, rule in trip.rules { rules_for[rule.item].push(id) }

  rules_for
}

// `rules` are those that call for the item.
fn demands_from(
  trip: Trip,
  item: ItemId,
  rules: [RuleId],
  in_use: InUse,
  edit doubts: Doubts,
) -> List<Demand> {
  proved require lists_rules(rules, trip, item), all_have_true_causes(trip, in_use)
  claim if succeeds { are_worked_out(result, trip, item, in_use) }

  var needs = List<Need>()
  for done, id in rules {
    invariant every earlier in rules[..done] {
      is_spare(trip, earlier)
        or is_followed(trip, earlier, sources_of(trip, earlier, in_use), needs)
    }

    if trip.rules[id].is_spare { continue }
    needs.append(needs_from(trip, id, in_use.get(trip.rules[id].subject) else [], edit doubts))
  }

  demands = demand.combine(trip.items[item], needs, trip.timetable)
  proof combined_needs(demands, needs, trip, item, in_use)
  demands
}

fn uses_of(demands: [Demand]) -> List<Usage> {
  claim are_uses_of(result, demands)

  demands.flat_map(each => each.in_use)
}

fn scheduled_activities(trip: Trip) -> InUse {
  claim all_have_true_causes(trip, result) and has_events(result, trip, trip.timetable.size)

  var in_use: InUse = Map()
  for id: EventId, event in trip.timetable {
    invariant all_have_true_causes(trip, in_use) and has_events(in_use, trip, Int(id))

    in_use.get_or_insert(:activity(event.activity), []).push(whole_event(trip, id))
  }

  in_use
}

fn whole_event(trip: Trip, id: EventId) -> Usage {
  claim has_true_causes(trip, result) and serves_event(trip, result, id)

  event = trip.timetable[id]
  causes = event.people.keys().map(person => Cause { event: id, person })

  Usage { span: event.span, amount: amount.whole(1), causes: Set.of(causes) }
}

// Whether each item comes once, and after all the items that need it.
spec fn is_in_order(items: [ItemId], trip: Trip) -> Bool {
  opaque
  items.all_distinct(item => item)
    and (every item: ItemId { items.has(item) == (Int(item) < trip.items.size) })
    and every rule in trip.rules {
      every i, item in items {
        if rule.item == item and rule.subject is :item(subject) { items[..i].has(subject) }
      }
    }
}

fn items_in_order(trip: Trip) -> List<ItemId> {
  claim if succeeds { is_in_order(result, trip) }

  links = links_in(trip)
  needs = graph.Graph.from_edges(trip.items.size, links.keys())
    else panic("rules only name declared items")
  order = needs.reverse_toposort() catch cycle {
    nodes = cycle.nodes
    fail CircularRules {
      rules: List.filled_by(
        nodes.size,
        i => links[(Int(nodes[i]), Int(nodes[(i + 1) % nodes.size]))],
      ),
    }
  }

  items = order.reversed().map(node => ItemId(node))
  proof none_twice(order)
  proof reversed_order(items, order, links.keys(), trip)
  items
}

// Returns each item and an item that it needs, with a rule that says so.
fn links_in(trip: Trip) -> Map<(Int, Int), RuleId> {
  claim every rule in trip.rules {
    if rule.subject is :item(subject) { result.has((Int(subject), Int(rule.item))) }
  }

  var links = Map<(Int, Int), RuleId>()
  for id: RuleId, rule in trip.rules {
    if rule.subject is :item(subject) { links[(Int(subject), Int(rule.item))] = id }
  }

  links
}

// Applies a rule to each use of its subject.
fn needs_from(trip: Trip, id: RuleId, in_use: [Usage], edit doubts: Doubts) -> List<Need> {
  proved require in_use.all(usage => has_true_causes(trip, usage))
  claim if succeeds { is_followed(trip, id, in_use, result) }
  claim if succeeds {
    result.all(need => need.rule == id and has_true_causes(trip, need.usage))
  }

  // A need for a personal item is always somebody's own.
  claim if succeeds {
    every need in result {
      (need.usage.owner is not none) == trip.items[trip.rules[id].item].is_personal
    }
  }

  rule = trip.rules[id]
  item = trip.items[rule.item]
  is_per_person = goes_by_people(trip, rule, in_use)
  sources = if is_per_person { people_using(trip, rule, in_use) } else { copy in_use }

  var needs = List<Need>()
  for done, source in sources {
    invariant needs.all(need => need.rule == id and has_true_causes(trip, need.usage))
    invariant each_has_need(trip, id, sources[..done], needs)

    outlook = outlook_for(trip, rule, source.span)
    if outlook.first_unknown is some(minute) and (rule.is_per_minute or outlook.minutes == 0) {
      note_doubt(edit doubts, id, minute)
    }

    if outlook.minutes == 0 { continue }

    // Three tents each need the mallet, which is still a need for one mallet.
    var wanted = rule.amount
    if is_per_person or item.kind is not :shared { wanted = wanted.times(source.amount) }
    if rule.is_per_minute { wanted = wanted.times(amount.whole(outlook.minutes)) }
    owner = if item.is_personal { source.owner } else { none }
    need = Need { rule: id, usage: Usage { ..source, amount: wanted, owner } }
    proof one_more_source(trip, sources, done, needs, need)
    needs.push(need)
  }

  needs
}

fn goes_by_people(trip: Trip, rule: Rule, in_use: [Usage]) -> Bool {
  rule.per_person is not none
    or (trip.items[rule.item].is_personal and in_use.any(usage => usage.owner is none))
}

fn note_doubt(edit doubts: Doubts, id: RuleId, minute: Minute) {
  doubts[id] = min(minute, doubts.get(id) else minute)
}

fn outlook_for(trip: Trip, rule: Rule, span: Span) -> Outlook {
  claim every cause: Cause {
    every minute in span.start..span.end {
      if is_due(trip, rule, cause, minute) { result.minutes > 0 }
    }
  }

  condition = rule.condition else return Outlook { minutes: span.minutes() }
  condition.outlook(trip.forecasts, span)
}

// Counts the people whom a rule names, each time that they use its subject.
fn people_using(trip: Trip, rule: Rule, in_use: [Usage]) -> List<Usage> {
  proved require in_use.all(usage => has_true_causes(trip, usage))
  claim result.all(usage => has_true_causes(trip, usage))
  claim serves_users(trip, rule, result, in_use)
  claim if trip.items[rule.item].is_personal {
    every usage in result { usage.owner is not none }
  }

  users = demand.causes_of(in_use).keys()
  prove users.all(cause => takes_part(trip, cause))
  counted = users.filter(cause => counts(rule, cause.person))
  prove every cause: Cause {
    counted.has(cause)
      == (is_for(rule, cause.person) and in_use.any(usage => usage.causes.has(cause)))
  }

  item = trip.items[rule.item]
  turns = if item.kind is :reusable {
    joined_turns(trip, counted)
  } else if item.is_personal {
    single_turns(trip, counted)
  } else {
    turns_by_event(trip, counted)
  }

  if not rule.only_counts or item.is_personal or item.kind is :consumable { return turns }

  // Someone who counts is a passenger too, if the weather gives them no piece of their own.
  unmet = demand.causes_of(turns.filter(turn => outlook_for(trip, rule, turn.span).minutes == 0))
  passengers = users.filter(cause => not counts(rule, cause.person) or unmet.has(cause))
  joined = with_passengers(trip, turns, passengers)
  proof passengers_are_served(trip, rule, joined, turns, counted, passengers, in_use)
  joined
}

fn counts(rule: Rule, person: PersonId) -> Bool {
  if rule.per_person is some(people) { people.has(person) } else { true }
}

// Adds those with no piece of their own to the turns in their events, as with children in canoes
// that are counted per adult. Turns with the same span fare alike, so one of them can take all of
// an event's passengers, which saves listing every child with every adult.
fn with_passengers(trip: Trip, turns: [Usage], passengers: [Cause]) -> List<Usage> {
  proved require turns.all(usage => has_true_causes(trip, usage))
  proved require passengers.all(cause => takes_part(trip, cause))
  claim result.all(usage => has_true_causes(trip, usage))
  claim carry(trip, result, turns, passengers)

  waiting = passengers.group_by(cause => cause.event)
  carriers = last_turns(turns)
  var joined = turns.map(turn => Usage { ..turn, owner: none })
  for (event, _), position in carriers {
    invariant are_widened(trip, joined, turns)
    invariant every key, at in carriers {
      _rest.has(key) or every cause in passengers {
        if cause.event == key.0 { joined[at].causes.has(cause) }
      }
    }

    joined[position].causes.extend(waiting.get(event) else [])
  }

  proof all_aboard(trip, joined, turns, passengers, carriers)
  joined
}

// Returns the position of each event's last turn with each span.
fn last_turns(turns: [Usage]) -> Map<(EventId, Span), Size> {
  claim are_last_turns(result, turns)

  var last = Map<(EventId, Span), Size>()
  for position, turn in turns {
    for cause in turn.causes { last[(cause.event, turn.span)] = position }
  }

  last
}

// Whether the usages serve each of the causes for all of its event.
spec fn are_turns_of(trip: Trip, usages: [Usage], causes: [Cause]) -> Bool {
  usages.all(usage => has_true_causes(trip, usage))
    and causes.all(cause => usages.any(usage => serves_throughout(trip, usage, cause)))
}

// One person's part in one event.
fn turn(trip: Trip, cause: Cause) -> Usage {
  claim serves_throughout(trip, result, cause)
  claim if takes_part(trip, cause) { has_true_causes(trip, result) }

  span = trip.timetable[cause.event].span
  Usage { span, amount: amount.whole(1), owner: cause.person, causes: Set.of([cause]) }
}

fn single_turns(trip: Trip, causes: [Cause]) -> List<Usage> {
  proved require causes.all(cause => takes_part(trip, cause))
  claim are_turns_of(trip, result, causes)
  claim every usage in result { usage.owner is not none }

  causes.map(cause => turn(trip, cause))
}

fn turns_by_event(trip: Trip, causes: [Cause]) -> List<Usage> {
  proved require causes.all(cause => takes_part(trip, cause))
  claim are_turns_of(trip, result, causes)

  causes.group_by(cause => cause.event).map((event, present) => turn_together(trip, event, present))
}

fn turn_together(trip: Trip, event: EventId, present: [Cause]) -> Usage {
  claim every cause in present {
    if cause.event == event { serves_throughout(trip, result, cause) }
  }

  claim if present.all(cause => takes_part(trip, cause)) { has_true_causes(trip, result) }

  span = trip.timetable[event].span
  Usage { span, amount: amount.whole(present.size), causes: Set.of(present) }
}

// Joins each person's overlapping turns. Someone who is at the table for both pancakes and coffee
// needs one chair.
fn joined_turns(trip: Trip, causes: [Cause]) -> List<Usage> {
  proved require causes.all(cause => takes_part(trip, cause))
  claim are_turns_of(trip, result, causes)
  claim every usage in result { usage.owner is not none }

  var turns = List<Usage>()
  in_order = causes.sorted_by(each => (each.person, trip.timetable[each.event].span.start))
  for done, cause in in_order {
    invariant are_turns_of(trip, turns, in_order[..done])

    add_turn(trip, edit turns, cause)
  }

  turns
}

fn add_turn(trip: Trip, edit turns: List<Usage>, cause: Cause) {
  proved require takes_part(trip, cause)
  proved require turns.all(usage => has_true_causes(trip, usage) and usage.owner is not none)
  claim turns.all(usage => has_true_causes(trip, usage) and usage.owner is not none)
  claim turns.size >= old turns.size
    and turns.size > 0
    and serves_throughout(trip, turns[turns.size - 1], cause)
  claim every i, usage in old turns {
    every other: Cause {
      if serves_throughout(trip, usage, other) { serves_throughout(trip, turns[i], other) }
    }
  }

  next = turn(trip, cause)
  if edit turns.last() is some(last)
      and last.owner == next.owner
      and last.span.covers(next.span.start) {
    last.span = Span { start: last.span.start, end: max(last.span.end, next.span.end) }
    last.causes.add(cause)
  } else {
    turns.push(next)
  }
}
