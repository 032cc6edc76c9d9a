// Shows that merging and pooling needs keeps their amounts and their causes.
part of demand

spec fn all_fit(usages: [Usage], scale: Scale) -> Bool {
  usages.all(usage => scale.fits(usage.amount))
}

spec fn Usage.parts_at(self, scale: Scale, tick: Int) -> Int {
  if @span.has_tick(tick) { scale.parts(@amount) } else { 0 }
}

spec fn add_up_alike(usages: [Usage], sources: [Usage]) -> Bool {
  opaque
  every scale: Scale {
    if all_fit(sources, scale) {
      all_fit(usages, scale) and every tick: Int {
        usages.sum(usage => usage.parts_at(scale, tick))
          == sources.sum(usage => usage.parts_at(scale, tick))
      }
    }
  }
}

spec fn Usage.is_merger_of(self, usages: [Usage], span: Span) -> Bool {
  opaque
  usages.size > 0
    and @owner == usages[0].owner
    and @span == span
    and (every cause: Cause {
      @causes.has(cause) == usages.any(usage => usage.causes.has(cause))
    })
    and every scale: Scale {
      if all_fit(usages, scale) {
        scale.fits(@amount)
          and scale.parts(@amount) == usages.sum(usage => scale.parts(usage.amount))
      }
    }
}

spec fn Usage.is_use_of(self, pool: Pooled, wanted: [Usage]) -> Bool {
  opaque
  pool.serves.size > 0
    and pool.serves.all(position => position < wanted.size)
    and @span == pool.booking.span
    and @amount.rounded_up() == pool.booking.pieces
    and @owner == wanted[pool.serves[0]].owner
    and every cause: Cause {
      @causes.has(cause) == pool.serves.any(position => wanted[position].causes.has(cause))
    }
}

proof fn stand_in_again(last: [Usage], middle: [Usage], first: [Usage]) {
  require stand_in_for(last, middle), stand_in_for(middle, first)
  claim stand_in_for(last, first)
}

spec fn are_mergers(merged: [Usage], groups: Map<Span, List<Usage>>, wanted: [Usage]) -> Bool {
  merged.size == groups.size
    and (every usage in wanted { groups.has(usage.span) })
    and (every span, group in groups {
      identical(group, wanted.filter(usage => usage.span == span))
    })
    and every i, group in groups.entry_list() { merged[i].is_merger_of(group.value, group.key) }
}

proof fn mergers_stand_in(merged: [Usage], groups: Map<Span, List<Usage>>, wanted: [Usage]) {
  require are_mergers(merged, groups, wanted)
  claim stand_in_for(merged, wanted)

  prove every i, group in groups.entry_list() {
    merged[i].span == group.key
      and merged[i].comes_from(wanted)
      and merged[i].has_causes_from(wanted)
  } by {
    merger_stands_in(merged[i], wanted, group.key)
  }
}

spec fn Usage.has_causes_from(self, wanted: [Usage]) -> Bool {
  every source in wanted {
    every cause: Cause {
      if source.span == @span and source.causes.has(cause) { @causes.has(cause) }
    }
  }
}

proof fn merger_stands_in(merger: Usage, wanted: [Usage], span: Span) {
  require merger.is_merger_of(wanted.filter(usage => usage.span == span), span)
  claim merger.span == span and merger.comes_from(wanted) and merger.has_causes_from(wanted)
}

proof fn mergers_add_up(merged: [Usage], groups: Map<Span, List<Usage>>, wanted: [Usage]) {
  require are_mergers(merged, groups, wanted)
  claim add_up_alike(merged, wanted)

  prove every scale: Scale {
    if all_fit(wanted, scale) { all_fit(merged, scale) }
  } by {
    mergers_add_up_at(merged, groups, wanted, scale, 0)
  }

  prove every scale: Scale {
    every tick: Int {
      if all_fit(wanted, scale) {
        merged.sum(usage => usage.parts_at(scale, tick))
          == wanted.sum(usage => usage.parts_at(scale, tick))
      }
    }
  } by {
    mergers_add_up_at(merged, groups, wanted, scale, tick)
  }
}

proof fn mergers_add_up_at(
  merged: [Usage],
  groups: Map<Span, List<Usage>>,
  wanted: [Usage],
  scale: Scale,
  tick: Int,
) {
  require are_mergers(merged, groups, wanted), all_fit(wanted, scale)
  claim all_fit(merged, scale)
  claim merged.sum(usage => usage.parts_at(scale, tick))
    == wanted.sum(usage => usage.parts_at(scale, tick))

  prove every i, group in groups.entry_list() {
    scale.fits(merged[i].amount)
      and merged[i].parts_at(scale, tick) == group.value.sum(usage => usage.parts_at(scale, tick))
  } by {
    merger_adds_up(merged[i], wanted, group.key, scale, tick)
  }

  sum_by_groups(wanted, usage => usage.span, groups, usage => usage.parts_at(scale, tick))
}

proof fn merger_adds_up(merger: Usage, wanted: [Usage], span: Span, scale: Scale, tick: Int) {
  spec group = wanted.filter(usage => usage.span == span)

  require merger.is_merger_of(group, span), all_fit(wanted, scale)

  claim scale.fits(merger.amount)
  claim merger.parts_at(scale, tick) == group.sum(usage => usage.parts_at(scale, tick))

  prove all_fit(group, scale)
}

proof fn pools_stand_in(in_use: [Usage], pools: [Pooled], wanted: [Usage], overlap: Overlap) {
  spec requests = as_requests(wanted)

  require in_use.size == pools.size
  require every i, pool in pools { pool.is_for(requests) and in_use[i].is_use_of(pool, wanted) }
  require every tick: Int {
    pooling.booked_at(pools, tick) == pooling.wanted_at(requests, overlap, tick)
  }

  claim stand_in_for(in_use, wanted) and is_just_enough(in_use, wanted, overlap)

  prove every tick: Int { pieces_at(in_use, tick) == pooling.booked_at(pools, tick) }
  prove every position, source in wanted {
    every cause: Cause {
      every minute: Minute {
        if source.serves(cause, minute) { in_use.any(usage => usage.serves(cause, minute)) }
      }
    }
  } by {
    pooling.some_wanted(requests, overlap, 2 * minute + 1, position)
    prove pooling.booked_at(pools, 2 * minute + 1) > 0
    prove pools.any(pool => pool.booking.span.has_tick(2 * minute + 1))
    if pools.find_where(pool => pool.booking.span.has_tick(2 * minute + 1)) is some(i) {
      prove pools[i].serves.has(position)
    }
  }
}

proof fn wholes_and_pools_stand_in(merged: [Usage], pools: [Usage]) {
  require stand_in_for(pools, merged.filter(usage => not usage.amount.is_whole()))
  claim stand_in_for(merged.filter(usage => usage.amount.is_whole()) + pools, merged)

  prove every pool in pools { pool.comes_from(merged) } by {
    prove pool.comes_from(merged.filter(usage => not usage.amount.is_whole()))
  }
}

proof fn wholes_and_pools_are_enough(wanted: [Usage], merged: [Usage], pools: [Usage]) {
  spec whole = merged.filter(usage => usage.amount.is_whole())
  spec partial = merged.filter(usage => not usage.amount.is_whole())

  require add_up_alike(merged, wanted), is_just_enough(pools, partial, :adds_up)

  claim is_just_enough(whole + pools, wanted, :adds_up)

  scale = amount.scale_for(wanted.map(usage => usage.amount))
  prove all_fit(wanted, scale)
  prove all_fit(merged, scale)
  prove every tick: Int {
    pieces_at(whole + pools, tick) == pooling.wanted_at(as_requests(wanted), :adds_up, tick)
  } by {
    wanted_in_parts(partial, scale, tick)
    wholes_in_parts(whole, scale, tick)
    filter_sum(merged, usage => usage.amount.is_whole(), usage => usage.parts_at(scale, tick))
    wholes_round_alone(
      pieces_at(whole, tick),
      partial.sum(usage => usage.parts_at(scale, tick)),
      scale.parts_in_one,
    )
  }
}

proof fn wanted_in_parts(wanted: [Usage], scale: Scale, tick: Int) {
  require all_fit(wanted, scale)
  claim pooling.wanted_at(as_requests(wanted), :adds_up, tick)
    == wanted.sum(usage => usage.parts_at(scale, tick)).ceil_div(scale.parts_in_one)

  pooling.any_scale_will_do(as_requests(wanted), scale, tick)
}

proof fn wholes_in_parts(whole: [Usage], scale: Scale, tick: Int) {
  require whole.all(usage => usage.amount.is_whole())
  claim whole.sum(usage => usage.parts_at(scale, tick))
    == scale.parts_in_one * pieces_at(whole, tick)

  prove every usage in whole {
    scale.parts(usage.amount) == scale.parts_in_one * usage.amount.rounded_up()
  } by {
    amount.whole_in_parts(scale, usage.amount)
  }
}

proof fn wholes_round_alone(pieces: Int, parts: Int, one: Int) {
  require one > 0
  claim (one * pieces + parts).ceil_div(one) == pieces + parts.ceil_div(one)
}

proof fn choices_cover_use(most: Peak, in_use: [Usage], wanted: [Usage], rest: Count) {
  spec held = as_bookings(in_use)
  spec needs = as_bookings(wanted)

  require is_just_enough(in_use, wanted, :largest_serves_all), apart.is_busiest(most, needs, rest)

  claim every minute: Int { in_use_or_resting(in_use, rest, minute) <= most.pieces }

  prove every tick: Int { apart.follows_largest(held, needs, tick) } by {
    pooling.largest_is_wanted(as_requests(wanted), tick)
  }

  prove every minute: Int { in_use_or_resting(in_use, rest, minute) <= most.pieces } by {
    apart.covers_pieces_in_use(most.pieces, held, needs, rest, minute)
  }
}
