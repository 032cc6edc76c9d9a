// Describes a sweep that's partway through its requests.
part of pooling

// Later than any Minute.
const end_of_time = 5_000_000_001

spec fn time_of(changes: [Change], position: Int) -> Int {
  if 0 <= position < changes.size { changes[position].now } else { end_of_time }
}

// Whether no request starts or ends from one time until just before another.
spec fn is_quiet(requests: [Request], from: Int, until: Int) -> Bool {
  from <= until and every each in requests {
    not (from <= each.span.start < until) and not (from <= each.span.end < until)
  }
}

spec fn lists_starts(starting: [Size], requests: [Request], now: Int) -> Bool {
  every i: Size {
    starting.count_of(i) == Int(i < requests.size and requests[i].span.start == now)
  }
}

spec fn lists_active(active: [Size], requests: [Request], tick: Int) -> Bool {
  every i: Size {
    active.count_of(i) == Int(i < requests.size and requests[i].span.has_tick(tick))
  }
}

spec fn held_at(held: [Held], tick: Int) -> Int {
  held.sum(each => if 2 * each.since < tick { Int(each.pieces) } else { 0 })
}

spec fn Held.is_for(self, requests: [Request], until: Int) -> Bool {
  opaque
  @pieces > 0 and @since < until and lists_overlaps(@serves, requests, @since, until)
}

spec fn Sweep.is_right_until(self, until: Int, requests: [Request], overlap: Overlap) -> Bool {
  opaque
  lists_active(@active, requests, 2 * until - 1)
    and @pooled.all(each => each.is_for(requests) and each.booking.span.end < until)
    and @held.all(each => each.is_for(requests, until))
    and every tick: Int {
      if tick < 2 * until {
        booked_at(@pooled, tick) + held_at(@held, tick) == wanted_at(requests, overlap, tick)
      }
    }
}

proof fn only_held(sweep: Sweep, requests: [Request], overlap: Overlap, until: Int, tick: Int) {
  require sweep.is_right_until(until, requests, overlap), 2 * until - 1 <= tick
  claim booked_at(sweep.pooled, tick) == 0
  claim held_at(sweep.held, tick) == sweep.held.sum(each => each.pieces)
}

proof fn sweep_waits(sweep: Sweep, requests: [Request], overlap: Overlap, from: Int, until: Int) {
  require -end_of_time <= from, until <= end_of_time
  require sweep.is_right_until(from, requests, overlap), is_quiet(requests, from, until)
  claim sweep.is_right_until(until, requests, overlap)

  only_held(sweep, requests, overlap, from, 2 * from - 1)
  prove every tick in 2 * from..2 * until {
    booked_at(sweep.pooled, tick) + held_at(sweep.held, tick) == wanted_at(requests, overlap, tick)
  } by {
    only_held(sweep, requests, overlap, from, tick)
    fewer_want_fewer(requests, overlap, 2 * from - 1, tick)
  }
}

proof fn sweep_ends(sweep: Sweep, requests: [Request], overlap: Overlap) {
  require sweep.is_right_until(end_of_time, requests, overlap)
  claim sweep.pooled.all(each => each.is_for(requests))
  claim every tick: Int {
    booked_at(sweep.pooled, tick) == wanted_at(requests, overlap, tick)
  } by {
    last = 2 * end_of_time - 1
    none_wanted(requests, overlap, last)
  }
}

proof fn none_wanted(requests: [Request], overlap: Overlap, tick: Int) {
  require requests.all(each => not each.span.has_tick(tick))
  claim wanted_at(requests, overlap, tick) == 0
}

proof fn fewer_want_fewer(requests: [Request], overlap: Overlap, quieter: Int, busier: Int) {
  require every each in requests {
    if each.span.has_tick(quieter) { each.span.has_tick(busier) }
  }

  claim wanted_at(requests, overlap, quieter) <= wanted_at(requests, overlap, busier)
}

proof fn active_parts(active: [Size], requests: [Request], scale: Scale, tick: Int) {
  require lists_active(active, requests, tick)
  claim active.all(i => i < requests.size)
  claim active.sum(i => parts_of(requests, scale, i)) == parts_at(requests, scale, tick)

  first_active_parts(active, requests, scale, tick, requests.size)
}

proof fn first_active_parts(
  active: [Size],
  requests: [Request],
  scale: Scale,
  tick: Int,
  count: Size,
) {
  require lists_active(active, requests, tick), count <= requests.size
  claim active.sum(i => if i < count { parts_of(requests, scale, i) } else { 0 })
    == parts_at(requests[..count], scale, tick)

  if count > 0 {
    first_active_parts(active, requests, scale, tick, count - 1)
    one_more_position(active, requests, scale, count - 1)
  }
}

proof fn one_more_position(active: [Size], requests: [Request], scale: Scale, next: Size) {
  claim active.sum(i => if i < next + 1 { parts_of(requests, scale, i) } else { 0 })
    == active.sum(i => if i < next { parts_of(requests, scale, i) } else { 0 })
      + active.count_of(next) * parts_of(requests, scale, next)
}

spec fn parts_of(requests: [Request], scale: Scale, position: Int) -> Int {
  if 0 <= position < requests.size { scale.parts(requests[position].amount) } else { 0 }
}

proof fn active_amounts(active: [Size], requests: [Request], tick: Int, amounts: [Amount]) {
  spec scale = amount.scale_for(requests.map(request => request.amount))

  require lists_active(active, requests, tick), amounts.size == active.size
  require every k, i in active { i < requests.size and amounts[k] == requests[i].amount }

  claim every each in requests {
    if each.span.has_tick(tick) { amounts.has(each.amount) }
  }

  claim every one in amounts {
    any each in requests { each.span.has_tick(tick) and each.amount == one }
  }

  claim amounts.all(each => scale.fits(each))
  claim amounts.sum(each => scale.parts(each)) == parts_at(requests, scale, tick)

  active_parts(active, requests, scale, tick)
}

// The pieces that are taken at a change serve all that's active after it.
proof fn newly_held(held: Held, requests: [Request]) {
  require held.pieces > 0, lists_active(held.serves, requests, 2 * held.since + 1)
  claim held.is_for(requests, held.since + 1)
}

proof fn still_held(was: Held, held: Held, requests: [Request], change: Change) {
  require was.is_for(requests, change.now), lists_starts(change.starting, requests, change.now)
  require held.since == was.since,
    held.pieces == was.pieces,
    held.serves == was.serves + change.starting
  claim held.is_for(requests, change.now + 1)
}

pub proof fn some_wanted(requests: [Request], overlap: Overlap, tick: Int, position: Int) {
  require 0 <= position < requests.size
  require requests[position].span.has_tick(tick), requests[position].amount.numerator > 0
  claim wanted_at(requests, overlap, tick) > 0
}

pub proof fn any_scale_will_do(requests: [Request], scale: Scale, tick: Int) {
  require requests.all(request => scale.fits(request.amount))
  claim wanted_at(requests, :adds_up, tick)
    == parts_at(requests, scale, tick).ceil_div(scale.parts_in_one)

  own = amount.scale_for(requests.map(request => request.amount))
  prove every each in requests {
    own.parts_in_one * scale.parts(each.amount) == scale.parts_in_one * own.parts(each.amount)
  }

  sum_scaled(
    requests,
    own.parts_in_one,
    each => if each.span.has_tick(tick) { scale.parts(each.amount) } else { 0 },
    each => if each.span.has_tick(tick) { own.parts_in_one * scale.parts(each.amount) } else { 0 },
  )
  sum_scaled(
    requests,
    scale.parts_in_one,
    each => if each.span.has_tick(tick) { own.parts(each.amount) } else { 0 },
    each => if each.span.has_tick(tick) { own.parts_in_one * scale.parts(each.amount) } else { 0 },
  )
  equal_fractions_round_alike(
    parts_at(requests, scale, tick),
    scale.parts_in_one,
    parts_at(requests, own, tick),
    own.parts_in_one,
  )
}

proof fn equal_fractions_round_alike(a: Int, b: Int, c: Int, d: Int) {
  require b > 0, d > 0, a * d == c * b
  claim a.ceil_div(b) == c.ceil_div(d)

  prove (a.ceil_div(b) - 1) * d < c <= a.ceil_div(b) * d
}

pub proof fn largest_is_wanted(requests: [Request], tick: Int) {
  spec wanted = wanted_at(requests, :largest_serves_all, tick)

  claim every each in requests {
    if each.span.has_tick(tick) { each.amount.rounded_up() <= wanted }
  }

  claim wanted == 0 or any each in requests {
    each.span.has_tick(tick) and each.amount.rounded_up() == wanted
  }
}
