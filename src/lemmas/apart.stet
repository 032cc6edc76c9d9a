// Shows that the table of resting needs finds the best choice.
part of apart

spec fn is_by_end(needs: [Booking]) -> Bool {
  every j in 0..needs.size {
    every i in 0..j { needs[i].span.end <= needs[j].span.end }
  }
}

spec fn counts_ended(count: Int, by_end: [Booking], minute: Int) -> Bool {
  0 <= count <= by_end.size and every i, need in by_end { (i < count) == (need.span.end <= minute) }
}

spec fn are_ended_before(counts: [Size], by_end: [Booking]) -> Bool {
  is_by_end(by_end)
    and counts.size == by_end.size
    and every i, need in by_end { counts_ended(counts[i], by_end, need.span.start) }
}

spec fn Choice.pieces(self) -> Int { @chosen.sum(each => Int(each.pieces)) }

spec fn Choice.without_last(self) -> Choice {
  Choice { chosen: @chosen[..max(@chosen.size - 1, 0)] }
}

spec fn Choice.followed_by(self, last: Booking) -> Choice { Choice { chosen: @chosen + [last] } }

// Whether these are the most pieces in any choice among `by_end[first..end]`.
spec fn is_most(pieces: Int, by_end: [Booking], first: Int, end: Int) -> Bool {
  opaque
  0 <= first <= end <= by_end.size
    and (every choice: Choice {
      if choice.is_from(by_end[first..end]) { choice.pieces() <= pieces }
    })
    and any choice: Choice {
      choice.is_from(by_end[first..end]) and choice.pieces() == pieces
    }
}

proof fn most_of_none(by_end: [Booking], first: Int) {
  require 0 <= first <= by_end.size
  claim is_most(0, by_end, first, first)

  nothing = Choice { chosen: [] }
  prove nothing.is_from(by_end[first..first]) and nothing.pieces() == 0
  prove every choice: Choice {
    if choice.is_from(by_end[first..first]) { choice.chosen.size == 0 }
  } by {
    if choice.chosen.size > 0 { prove by_end[first..first].has(choice.chosen[0]) }
  }
}

spec fn Resting.is_right(self, by_end: [Booking]) -> Bool {
  @most.size > 0
    and @first + @most.size - 1 <= by_end.size
    and every n, pieces in @most { is_most(pieces, by_end, @first, @first + n) }
}

proof fn one_more_need(
  by_end: [Booking],
  first: Int,
  earlier: Int,
  next: Int,
  before: Int,
  without: Int,
) {
  require is_by_end(by_end), 0 <= first <= earlier <= next < by_end.size
  require every i in first..by_end.size {
    (i < earlier) == (by_end[i].span.end <= by_end[next].span.start)
  }

  require is_most(before, by_end, first, earlier), is_most(without, by_end, first, next)
  claim is_most(max(without, by_end[next].pieces + before), by_end, first, next + 1)

  spec among = by_end[first..next + 1]
  spec with_next = by_end[next].pieces + before
  prove every choice: Choice {
    if choice.is_from(among) { choice.pieces() <= max(without, with_next) }
  } by {
    with_or_without(choice, by_end, first, earlier, next)
  }

  prove every choice: Choice {
    if choice.is_from(by_end[first..earlier]) and choice.pieces() == before {
      any longer: Choice { longer.is_from(among) and longer.pieces() == with_next }
    }
  } by {
    longer = choice.followed_by(by_end[next])
    prove longer.is_from(among) and longer.pieces() == with_next
  }

  prove every choice: Choice {
    if choice.is_from(by_end[first..next]) { choice.is_from(among) }
  }
}

// A choice that has the need that ends last has it as its own last.
proof fn with_or_without(choice: Choice, by_end: [Booking], first: Int, earlier: Int, next: Int) {
  require is_by_end(by_end), 0 <= first <= earlier <= next < by_end.size
  require every i in first..by_end.size {
    (i < earlier) == (by_end[i].span.end <= by_end[next].span.start)
  }

  require choice.is_from(by_end[first..next + 1])
  claim choice.is_from(by_end[first..next])
    or (choice.without_last().is_from(by_end[first..earlier])
      and choice.pieces() == choice.without_last().pieces() + by_end[next].pieces)
}

// Whether a choice ends with a need, and all of it is still busy when that one starts.
spec fn Choice.is_busy_with(self, last: Booking, rest: Int) -> Bool {
  @chosen.last() == last and @chosen.all(each => last.span.start < each.span.end + rest)
}

spec fn is_enough_with(pieces: Int, last: Booking, needs: [Booking], rest: Int) -> Bool {
  opaque
  every choice: Choice {
    if choice.is_from(needs) and choice.is_busy_with(last, rest) { choice.pieces() <= pieces }
  }
}

proof fn best_ending_with(
  last: Booking,
  by_end: [Booking],
  rest: Count,
  first: Int,
  ended: Int,
  drying: Int,
) {
  require by_end.has(last), is_most(drying, by_end, first, ended), first <= ended
  require counts_ended(first, by_end, last.span.start - rest)
  require counts_ended(ended, by_end, last.span.start)
  claim every pieces: Int {
    if pieces >= last.pieces + drying { is_enough_with(pieces, last, by_end, rest) }
  }

  claim not is_enough_at(last.pieces + drying - 1, by_end, rest, last.span.start)

  prove every choice: Choice {
    if choice.is_from(by_end) and choice.is_busy_with(last, rest) {
      choice.pieces() <= last.pieces + drying
    }
  }

  prove every choice: Choice {
    if choice.is_from(by_end[first..ended]) and choice.pieces() == drying {
      not is_enough_at(last.pieces + drying - 1, by_end, rest, last.span.start)
    }
  } by {
    longer = choice.followed_by(last)
    prove longer.is_from(by_end)
  }
}

// As `is_busiest`, but only for the choices that end with a need that has been tried.
spec fn is_busiest_after(peak: Peak, tried: [Booking], needs: [Booking], rest: Int) -> Bool {
  tried.all(last => is_enough_with(peak.pieces, last, needs, rest))
    and (peak.pieces == 0
      or (not is_enough_at(peak.pieces - 1, needs, rest, peak.at)
        and tried.any(last => last.span.start == peak.at)
        and every last in tried {
          if last.span.start < peak.at { is_enough_with(peak.pieces - 1, last, needs, rest) }
        }))
}

// Leaving out what isn't busy at a minute leaves a choice that's all busy when its last one starts.
proof fn trimmed(choice: Choice, pieces: Int, needs: [Booking], rest: Count, minute: Int) {
  require choice.is_from(needs), pieces >= 0
  require every last in needs {
    if last.span.start <= minute { is_enough_with(pieces, last, needs, rest) }
  }

  claim busy_at(choice.chosen, rest, minute) <= pieces
  decreases choice.chosen.size

  last = choice.chosen.last() else return
  if minute < last.span.start {
    trimmed(choice.without_last(), pieces, needs, rest, minute)
  } else if choice.chosen[0].span.end + rest <= minute {
    trimmed(Choice { chosen: choice.chosen[1..] }, pieces, needs, rest, minute)
  }
}

proof fn enough_with_each(
  pieces: Int,
  by_end: [Booking],
  needs: [Booking],
  rest: Count,
  minute: Int,
) {
  require pieces >= 0, needs.all(need => by_end.has(need))
  require every last in by_end {
    if last.span.start <= minute { is_enough_with(pieces, last, by_end, rest) }
  }

  claim is_enough_at(pieces, needs, rest, minute)

  prove every choice: Choice {
    if choice.is_from(needs) { busy_at(choice.chosen, rest, minute) <= pieces }
  } by {
    trimmed(choice, pieces, by_end, rest, minute)
  }
}

proof fn all_were_tried(
  peak: Peak,
  tried: [Booking],
  by_end: [Booking],
  needs: [Booking],
  rest: Count,
) {
  require is_busiest_after(peak, tried, by_end, rest)
  require by_end.all(need => tried.has(need) and needs.has(need))
  require needs.all(need => by_end.has(need))
  claim is_busiest(peak, needs, rest)

  prove every minute: Int { is_enough_at(peak.pieces, needs, rest, minute) } by {
    enough_with_each(peak.pieces, by_end, needs, rest, minute)
  }

  prove every minute: Int {
    if peak.pieces > 0 and minute < peak.at { is_enough_at(peak.pieces - 1, needs, rest, minute) }
  } by {
    enough_with_each(peak.pieces - 1, by_end, needs, rest, minute)
  }
}

// The pieces that are in use at a tick.
pub spec fn held_at(bookings: [Booking], tick: Int) -> Int {
  bookings.sum(each => if each.span.has_tick(tick) { Int(each.pieces) } else { 0 })
}

// Whether the pieces in use at each tick are just those of the largest need.
pub spec fn follows_largest(in_use: [Booking], needs: [Booking], tick: Int) -> Bool {
  held = held_at(in_use, tick)
  (every need in needs {
    if need.span.has_tick(tick) { need.pieces <= held }
  }) and (held == 0 or needs.any(need => need.span.has_tick(tick) and need.pieces == held))
}

spec fn put_down(in_use: [Booking], after: Int, until: Int) -> Int {
  in_use.sum(each => if after < each.span.end <= until { Int(each.pieces) } else { 0 })
}

// What's enough for every choice is enough for the pieces that are really taken and put down.
pub proof fn covers_pieces_in_use(
  pieces: Int,
  in_use: [Booking],
  needs: [Booking],
  rest: Count,
  minute: Int,
) {
  require is_enough_at(pieces, needs, rest, minute)
  require every tick: Int { follows_largest(in_use, needs, tick) }
  claim busy_at(in_use, rest, minute) <= pieces

  held = held_at(in_use, 2 * minute + 1)
  if needs.first_where(need => need.span.has_tick(2 * minute + 1) and need.pieces == held)
      is some(largest) {
    going_back(Choice { chosen: [largest] }, minute, pieces, in_use, needs, rest, minute)
  } else {
    going_back(Choice { chosen: [] }, minute, pieces, in_use, needs, rest, minute)
  }
}

// Goes back from `now`, a minute at a time. When pieces are put down, the largest need has just
// ended, so it joins the choice, in place of any need there that it overlaps.
proof fn going_back(
  choice: Choice,
  now: Int,
  pieces: Int,
  in_use: [Booking],
  needs: [Booking],
  rest: Count,
  minute: Int,
) {
  require is_enough_at(pieces, needs, rest, minute)
  require every tick: Int { follows_largest(in_use, needs, tick) }
  require minute - rest <= now <= minute, choice.is_from(needs)
  require choice.chosen.all(each => each.span.start <= minute and now < each.span.end)
  claim put_down(in_use, minute - rest, now) + choice.pieces() <= pieces
  decreases now - (minute - rest)

  if now == minute - rest { return }

  (before, after) = (held_at(in_use, 2 * now - 1), held_at(in_use, 2 * now))
  if before <= after {
    going_back(choice, now - 1, pieces, in_use, needs, rest, minute)
    return
  }

  ended =
    needs.first_where(need => need.span.has_tick(2 * now - 1) and need.pieces == before) else return
  overlaps = choice.chosen.first() is some(first) and first.span.start < now
  kept = Choice { chosen: if overlaps { choice.chosen[1..] } else { choice.chosen } }
  longer = Choice { chosen: [ended] + kept.chosen }

  // The swap gains at least the pieces that were put down now.
  prove longer.pieces() >= choice.pieces() + before - after
  going_back(longer, now - 1, pieces, in_use, needs, rest, minute)
}
