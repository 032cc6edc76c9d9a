// Combines all the needs for one item, in the way that suits its kind.
part lemmas/demand

import ./amount { Amount, Count, Scale }
import ./apart
import ./calendar { Minute, Span }
import ./parties { Group }
import ./peak { Booking, Peak }
import ./pooling { Overlap, Pooled, Request }
import ./trip { Event, EventId, Item, PersonId, RuleId }

// One person at one event in the timetable. Every need goes back to some of these.
pub data Cause { event: EventId, person: PersonId }

// An amount of something that's wanted, or in use, for a span. Only what's personal has an owner.
pub data Usage {
  span: Span,
  amount: Amount,
  owner: PersonId? = none,
  causes: Set<Cause>,
  // How many have some of their own, if entries with the same times are merged.
  parties: Count = 1,
} where amount.numerator > 0

pub data Need { rule: RuleId, usage: Usage }

// Whether some needs are for use, or are spares that only stand by.
pub type Purpose = use | spare

// All that the family needs of an item, or that one person needs of a personal item. Its needs are
// either all for use or all spare.
pub data Demand {
  owner: PersonId?,
  needs: List<Need>,
  amount: Amount,
  busiest: Minute?,     // For gear, the first time that all of it is busy.
  in_use: List<Usage>,  // What the item's own rules apply to. Spares only stand by at these times.
}

pub spec fn Usage.serves(self, cause: Cause, minute: Int) -> Bool {
  @causes.has(cause) and @span.start <= minute < @span.end
}

// Whether a usage has the owner and the causes of one of its sources, and no cause from elsewhere.
pub spec fn Usage.comes_from(self, sources: [Usage]) -> Bool {
  opaque
  (every cause: Cause {
    if @causes.has(cause) { sources.any(source => source.causes.has(cause)) }
  })
    and any source in sources {
      source.owner == @owner and every cause: Cause {
        if source.causes.has(cause) { @causes.has(cause) }
      }
    }
}

// Whether some usages serve everyone whom their sources did, at the same times, and nobody else.
pub spec fn stand_in_for(usages: [Usage], sources: [Usage]) -> Bool {
  opaque
  usages.all(usage => usage.comes_from(sources)) and every cause: Cause {
    every minute: Minute {
      if sources.any(source => source.serves(cause, minute)) {
        usages.any(usage => usage.serves(cause, minute))
      }
    }
  }
}

spec fn as_requests(usages: [Usage]) -> List<Request> {
  usages.map(usage => Request { span: usage.span, amount: usage.amount })
}

spec fn as_bookings(usages: [Usage]) -> List<Booking> {
  usages.map(usage => Booking { span: usage.span, pieces: usage.amount.rounded_up() })
}

spec fn pieces_at(in_use: [Usage], tick: Int) -> Int {
  in_use.sum(usage => if usage.span.has_tick(tick) { Int(usage.amount.rounded_up()) } else { 0 })
}

// Whether the pieces in use are always the fewest that meet what's wanted.
spec fn is_just_enough(in_use: [Usage], wanted: [Usage], overlap: Overlap) -> Bool {
  opaque
  every tick: Int {
    pieces_at(in_use, tick) == pooling.wanted_at(as_requests(wanted), overlap, tick)
  }
}

spec fn in_use_or_resting(in_use: [Usage], rest: Int, minute: Int) -> Int {
  in_use.sum(usage => {
    if usage.span.start <= minute < usage.span.end + rest {
      Int(usage.amount.rounded_up())
    } else {
      0
    }
  })
}

spec fn Demand.is_always_enough(self, rest: Int) -> Bool {
  @amount.denominator == 1 and every minute: Int {
    in_use_or_resting(@in_use, rest, minute) <= @amount.numerator
  }
}

// Whether the amount is enough for every minute, and is all taken at the busiest one.
spec fn Demand.is_peak(self, rest: Int) -> Bool {
  opaque
  pieces = @amount.numerator
  @is_always_enough(rest)
    and (pieces == 0 or (@busiest is some(at) and in_use_or_resting(@in_use, rest, at) == pieces))
}

// Whether the amount is enough for every minute, and is the most that any choice of the needs, none
// overlapping another, has in use or resting. The busiest minute is the first that takes it all.
spec fn Demand.is_busiest_choice(self, rest: Int) -> Bool {
  opaque
  @is_always_enough(rest)
    and @busiest is some(at)
    and apart.is_busiest(
      Peak { pieces: @amount.numerator, at },
      as_bookings(@needs.map(need => need.usage)),
      rest,
    )
}

// Whether the amount follows from the needs, in the way that suits the item's kind.
pub spec fn Demand.is_counted_as(self, item: Item) -> Bool {
  opaque
  wanted = @needs.map(need => need.usage)
  match item.kind {
    :consumable => amount.is_exact_sum(@amount, @needs.map(need => need.usage.amount))
    :reusable => is_just_enough(@in_use, wanted, :adds_up) and @is_peak(item.rest_minutes)
    :shared =>
      is_just_enough(@in_use, wanted, :largest_serves_all) and @is_busiest_choice(item.rest_minutes)
  }
}

spec fn parts_wanted(wanted: [Usage], denominator: Int, minute: Int) -> Int {
  wanted.sum(usage => {
    if usage.span.start <= minute < usage.span.end {
      usage.amount.numerator * (denominator / usage.amount.denominator)
    } else {
      0
    }
  })
}

// Whether `most` is exactly the most that's wanted at any one minute.
spec fn is_most_at_once(most: Amount, wanted: [Usage]) -> Bool {
  opaque
  wanted.all(usage => most.denominator % usage.amount.denominator == 0)
    and (every minute: Int {
      parts_wanted(wanted, most.denominator, minute) <= most.numerator
    })
    and (most.numerator == 0 or any minute: Int {
      parts_wanted(wanted, most.denominator, minute) == most.numerator
    })
}

// Whether the amount is the most that's wanted at one minute, with nothing used up or left to dry.
pub spec fn Demand.is_counted_as_spare(self, item: Item) -> Bool {
  opaque
  if item.kind is :consumable {
    return is_most_at_once(@amount, @needs.map(need => need.usage))
  }

  @is_counted_as(Item { ..item, rest_minutes: 0 })
}

spec fn Demand.is_counted_for(self, purpose: Purpose, item: Item) -> Bool {
  match purpose {
    :use => @is_counted_as(item)
    :spare => @is_counted_as_spare(item)
  }
}

pub fn combine(item: Item, purpose: Purpose, needs: [Need], timetable: [Event]) -> List<Demand> {
  // No need is dropped, and nobody's need is counted along with another person's.
  claim if succeeds {
    every need in needs {
      any demand in result { demand.owner == need.usage.owner }
    }
  }

  claim if succeeds {
    every demand in result {
      demand.needs.size > 0
        and identical(demand.needs, needs.filter(need => need.usage.owner == demand.owner))
    }
  }

  // Nobody is counted twice.
  claim if succeeds { result.all_distinct(demand => demand.owner) }

  // A consumable's needs add up with no rounding. Gear is counted at its busiest minute, along with
  // the pieces that are still resting. Spares are the most that are wanted at one minute.
  claim if succeeds { result.all(demand => demand.is_counted_for(purpose, item)) }

  // The item's own rules get to see everyone who needed it.
  claim if succeeds {
    result.all(demand => stand_in_for(demand.in_use, demand.needs.map(need => need.usage)))
  }

  var demands = List<Demand>()
  for owner, own_needs in needs.group_by(need => need.usage.owner) {
    demands.push(match purpose {
      :use => combine_own(item, owner, own_needs, timetable)
      :spare => combine_own_spares(item, owner, own_needs, timetable)
    })
  }

  demands
}

fn combine_own(item: Item, owner: PersonId?, needs: [Need], timetable: [Event]) -> Demand {
  claim if succeeds { result.owner == owner and identical(result.needs, needs) }
  claim if succeeds { result.is_counted_as(item) }
  claim if succeeds { stand_in_for(result.in_use, needs.map(need => need.usage)) }

  wanted = needs.map(need => need.usage)
  match item.kind {
    :consumable => {
      total = amount.total(needs.map(need => need.usage.amount))
      in_use = helpings(item, wanted, timetable)
      Demand { owner, needs, amount: total, busiest: none, in_use }
    }
    :reusable => {
      in_use = separate_pieces(item, wanted, timetable)
      gear(owner, needs, peak.busiest(bookings_for(in_use), item.rest_minutes), in_use)
    }
    :shared => {
      // The pieces in use can't give the count, since a long need joins the short ones there.
      in_use = pooled(wanted, :largest_serves_all)
      most = apart.busiest(bookings_for(wanted), item.rest_minutes)
      proof choices_cover_use(most, in_use, wanted, item.rest_minutes)
      gear(owner, needs, most, in_use)
    }
  }
}

// A spare is never used up or left to dry, so the same one can stand by each time.
fn combine_own_spares(item: Item, owner: PersonId?, needs: [Need], timetable: [Event]) -> Demand {
  claim if succeeds { result.owner == owner and identical(result.needs, needs) }
  claim if succeeds { result.is_counted_as_spare(item) }
  claim if succeeds { stand_in_for(result.in_use, needs.map(need => need.usage)) }

  if item.kind is not :consumable {
    return combine_own(Item { ..item, rest_minutes: 0 }, owner, needs, timetable)
  }

  wanted = needs.map(need => need.usage)
  in_use = helpings(item, wanted, timetable)
  Demand { owner, needs, amount: most_at_once(wanted), busiest: none, in_use }
}

// Counts equal parts of the amounts, such as sixths, as if they were pieces of gear.
fn most_at_once(wanted: [Usage]) -> Amount {
  claim if succeeds { is_most_at_once(result, wanted) }

  denominator = amount.common_denominator(wanted.map(usage => usage.amount))
  parts = wanted.map(usage => Booking {
    span: usage.span,
    pieces: usage.amount.numerator_over(denominator),
  })

  most = peak.busiest(parts, 0)
  prove every minute: Int {
    parts_wanted(wanted, denominator, minute) == peak.busy_at(parts, 0, minute)
  }

  Amount { numerator: most.pieces, denominator }
}

fn helpings(item: Item, wanted: [Usage], timetable: [Event]) -> List<Usage> {
  claim if succeeds { stand_in_for(result, wanted) }

  if item.unit is none { return merged_by_span(item, wanted, timetable) }
  parties.groups(wanted, timetable).map(group => times_made(group, wanted))
}

// Coffee needs a filter each time that a party makes it, and not for each gram.
fn times_made(group: Group, wanted: [Usage]) -> Usage {
  proved require group.is_of(wanted)
  claim result.span == group.span and result.comes_from(wanted)
  claim every position in group.positions {
    every cause: Cause {
      if wanted[position].causes.has(cause) { result.causes.has(cause) }
    }
  }

  var causes = Set<Cause>()
  for position in group.positions { causes.add_all(wanted[position].causes) }
  Usage {
    span: group.span,
    amount: amount.whole(group.parties),
    owner: wanted[group.positions[0]].owner,
    causes,
    parties: group.parties,
  }
}

fn bookings_for(usages: [Usage]) -> List<Booking> {
  claim result == as_bookings(usages)

  usages.map(usage => Booking { span: usage.span, pieces: usage.amount.rounded_up() })
}

fn gear(owner: PersonId?, needs: [Need], most: Peak, take in_use: List<Usage>) -> Demand {
  Demand { owner, needs, amount: amount.whole(most.pieces), busiest: most.at, in_use }
}

// Needs for whole pieces have nothing to share, so they keep their own spans and causes.
fn separate_pieces(item: Item, wanted: [Usage], timetable: [Event]) -> List<Usage> {
  claim if succeeds {
    stand_in_for(result, wanted) and is_just_enough(result, wanted, :adds_up)
  }

  merged = merged_by_span(item, wanted, timetable)
  whole = merged.filter(usage => usage.amount.is_whole())
  pools = pooled(merged.filter(usage => not usage.amount.is_whole()), :adds_up)
  proof wholes_and_pools_stand_in(merged, pools)
  proof stand_in_again(whole + pools, merged, wanted)
  proof wholes_and_pools_are_enough(wanted, merged, pools)
  whole + pools
}

// Without this, rules that branch and join again would double the needs at every join.
fn merged_by_span(item: Item, wanted: [Usage], timetable: [Event]) -> List<Usage> {
  claim if succeeds {
    stand_in_for(result, wanted) and add_up_alike(result, wanted)
  }

  groups = wanted.group_by(usage => usage.span)
  merged = groups.map((span, usages) => merge(item, span, usages, timetable))
  proof mergers_stand_in(merged, groups, wanted)
  proof mergers_add_up(merged, groups, wanted)
  merged
}

fn merge(item: Item, span: Span, usages: [Usage], timetable: [Event]) -> Usage {
  require usages.size > 0
  claim if succeeds { result.is_merger_of(usages, span) }

  total = amount.total(usages.map(usage => usage.amount))
  var count = parties.count(usages, timetable)

  // Two parties that each want half a pot have one between them.
  if item.kind is :reusable { count = min(count, total.rounded_up()) }
  Usage { span, amount: total, owner: usages[0].owner, causes: causes_of(usages), parties: count }
}

pub fn causes_of(usages: [Usage]) -> Set<Cause> {
  claim every cause: Cause {
    result.has(cause) == usages.any(usage => usage.causes.has(cause))
  }

  var causes = Set<Cause>()
  for usage in usages { causes.add_all(usage.causes) }
  causes
}

fn pooled(wanted: [Usage], overlap: Overlap) -> List<Usage> {
  claim if succeeds {
    stand_in_for(result, wanted) and is_just_enough(result, wanted, overlap)
  }

  requests = wanted.map(usage => Request { span: usage.span, amount: usage.amount })
  pools = pooling.pool(requests, overlap)
  in_use = pools.map(pool => usage_of(pool, wanted, overlap))
  proof pools_stand_in(in_use, pools, wanted, overlap)
  in_use
}

fn usage_of(pool: Pooled, wanted: [Usage], overlap: Overlap) -> Usage {
  claim result.is_use_of(pool, wanted)

  Booking { span, pieces } = pool.booking
  var causes = Set<Cause>(), count: Count = 1
  for position in pool.serves {
    served = wanted[position]
    causes.add_all(served.causes)

    // Parties that take reusable pieces together have one each, as far as those go.
    if overlap is :adds_up and served.span.start == span.start {
      count = max(count, min(served.parties, pieces))
    }
  }

  owner = wanted[pool.serves[0]].owner
  Usage { span, amount: amount.whole(pieces), owner, causes, parties: count }
}
