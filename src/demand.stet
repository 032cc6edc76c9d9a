// Combines all the needs for one item, in the way that suits its kind.
import ./amount { Amount }
import ./calendar { Minute, Span }
import ./peak { Booking }
import ./pooling { Overlap, Request }
import ./trip { EventId, Item, PersonId, RuleId }

// One person at one event in the timetable. Every need goes back to some of these.
pub data Cause { event: EventId, person: PersonId }

// An amount of something that's wanted, or in use, for a span. Only what's personal has an owner.
pub data Usage { span: Span, amount: Amount, owner: PersonId? = none, causes: Set<Cause> }

pub data Need { rule: RuleId, usage: Usage }

// All that the family needs of an item, or that one person needs of a personal item.
pub data Demand {
  owner: PersonId?,
  needs: List<Need>,
  amount: Amount,
  busiest: Minute?,     // For gear, the first time that all of it is busy.
  in_use: List<Usage>,  // What the item's own rules apply to.
}

pub fn combine(item: Item, needs: [Need]) -> List<Demand> {
  // No need is dropped, and nobody's need is counted along with another person's.
  claim if succeeds {
    every need in needs {
      any demand in result { demand.owner == need.usage.owner }
    }
  }

  claim if succeeds {
    every demand in result {
      identical(demand.needs, needs.filter(need => need.usage.owner == demand.owner))
    }
  }

  // A consumable's needs add up across the trip, with no rounding.
  claim if succeeds and item.kind is :consumable {
    every demand in result {
      amount.is_exact_sum(demand.amount, demand.needs.map(need => need.usage.amount))
    }
  }

  var demands = List<Demand>()
  for owner, own_needs in needs.group_by(need => need.usage.owner) {
    demands.push(match item.kind {
      :consumable => consumed(item, owner, own_needs)
      :reusable => reused(item, owner, own_needs, separate_pieces(own_needs))
      :shared => reused(item, owner, own_needs, shared_pieces(own_needs))
    })
  }

  demands
}

fn consumed(item: Item, owner: PersonId?, needs: [Need]) -> Demand {
  var in_use = merged_by_span(needs)

  // Coffee needs a filter each time that it's made, and not for each gram.
  if item.unit is not none {
    for edit usage in in_use { usage.amount = amount.whole(1) }
  }

  total = amount.total(needs.map(need => need.usage.amount))
  Demand { owner, needs, amount: total, busiest: none, in_use }
}

fn reused(item: Item, owner: PersonId?, needs: [Need], take in_use: List<Usage>) -> Demand {
  bookings = in_use.map(usage => Booking { span: usage.span, pieces: usage.amount.rounded_up() })
  most = peak.busiest(bookings, item.rest_minutes)
  Demand { owner, needs, amount: amount.whole(most.pieces), busiest: most.at, in_use }
}

// Needs for whole pieces have nothing to share, so they keep their own spans and causes.
fn separate_pieces(needs: [Need]) -> List<Usage> {
  wanted = merged_by_span(needs)
  wanted.filter(usage => usage.amount.is_whole())
    + pooled(wanted.filter(usage => not usage.amount.is_whole()), :adds_up)
}

fn shared_pieces(needs: [Need]) -> List<Usage> {
  pooled(needs.map(need => need.usage), :largest_serves_all)
}

// Without this, rules that branch and join again would double the needs at every join.
fn merged_by_span(needs: [Need]) -> List<Usage> {
  needs.map(need => need.usage).group_by(usage => usage.span).map((span, usages) => Usage {
    span,
    amount: amount.total(usages.map(usage => usage.amount)),
    owner: usages[0].owner,
    causes: Set.of(usages.flat_map(usage => usage.causes.keys())),
  })
}

fn pooled(wanted: [Usage], overlap: Overlap) -> List<Usage> {
  requests = wanted.map(usage => Request { span: usage.span, amount: usage.amount })
  pooling.pool(requests, overlap).map(each => Usage {
    span: each.booking.span,
    amount: amount.whole(each.booking.pieces),
    owner: wanted[0].owner,
    causes: Set.of(each.serves.flat_map(position => wanted[position].causes.keys())),
  })
}
