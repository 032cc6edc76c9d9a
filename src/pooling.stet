// Turns overlapping requests for gear, which may be for part of a piece, into bookings of whole
// pieces. Two halves of a tent that are wanted at the same time become one tent.
part lemmas/pooling

import ./amount { Amount, Count, Scale }
import ./calendar { Minute, Span }
import ./peak { Booking }

pub data Request { span: Span, amount: Amount }

// How the requests for one moment combine.
pub type Overlap = adds_up | largest_serves_all

// `serves` has the positions of the requests that overlap the booking.
pub data Pooled { booking: Booking, serves: List<Size> }

// Pieces that are in use and haven't been released yet.
data Held { since: Minute, pieces: Count, serves: List<Size> }

// A time at which some request starts or ends, with the positions of those that start.
data Change { now: Minute, starting: List<Size> }

// The fewest whole pieces that meet all the requests at a tick.
pub spec fn wanted_at(requests: [Request], overlap: Overlap, tick: Int) -> Int {
  opaque
  scale = amount.scale_for(requests.map(request => request.amount))
  match overlap {
    :adds_up => parts_at(requests, scale, tick).ceil_div(scale.parts_in_one)
    :largest_serves_all => largest_at(requests, tick)
  }
}

pub spec fn parts_at(requests: [Request], scale: Scale, tick: Int) -> Int {
  requests.sum(request => if request.span.has_tick(tick) { scale.parts(request.amount) } else { 0 })
}

spec fn largest_at(requests: [Request], tick: Int) -> Int {
  opaque

  claim result >= 0
  claim every each in requests {
    if each.span.has_tick(tick) { each.amount.rounded_up() <= result }
  }

  claim result == 0 or any each in requests {
    each.span.has_tick(tick) and each.amount.rounded_up() == result
  }

  last = requests.last() else return 0
  others = largest_at(requests[..requests.size - 1], tick)
  if last.span.has_tick(tick) { max(others, last.amount.rounded_up()) } else { others }
}

pub spec fn booked_at(pooled: [Pooled], tick: Int) -> Int {
  pooled.sum(each => if each.booking.span.has_tick(tick) { Int(each.booking.pieces) } else { 0 })
}

// Whether `serves` has the positions of just those requests that overlap a time.
pub spec fn lists_overlaps(serves: [Size], requests: [Request], start: Int, end: Int) -> Bool {
  serves.all(position => position < requests.size) and every position, request in requests {
    serves.has(position) == (request.span.start < end and start < request.span.end)
  }
}

pub spec fn Pooled.is_for(self, requests: [Request]) -> Bool {
  opaque
  @booking.pieces > 0 and lists_overlaps(@serves, requests, @booking.span.start, @booking.span.end)
}

pub fn pool(requests: [Request], overlap: Overlap) -> List<Pooled> {
  // Enough pieces are booked in each minute, and no more. That holds between minutes too, so a
  // piece is put down, and starts to rest, just when no request carries on with it.
  claim if succeeds {
    every tick: Int {
      booked_at(result, tick) == wanted_at(requests, overlap, tick)
    }
  }

  claim if succeeds { result.all(each => each.is_for(requests)) }

  changes = changes_in_order(requests)
  var sweep = Sweep {}
  for done, change in changes {
    invariant sweep.is_right_until(time_of(changes, done), requests, overlap)

    sweep.advance(change, requests, overlap)
    proof sweep_waits(sweep, requests, overlap, change.now + 1, time_of(changes, done + 1))
  }

  proof sweep_ends(sweep, requests, overlap)
  sweep.pooled
}

fn changes_in_order(requests: [Request]) -> List<Change> {
  claim result.all(change => lists_starts(change.starting, requests, change.now))
  claim requests.all(request => time_of(result, 0) <= request.span.start)
  claim every i, change in result { is_quiet(requests, change.now + 1, time_of(result, i + 1)) }

  starting_at = starts_by_time(requests)
  times = sorted_times(starting_at)
  times.map(now => Change { now, starting: starting_at[now] })
}

fn sorted_times(starting_at: Map<Minute, List<Size>>) -> List<Minute> {
  claim every j in 0..result.size {
    every i in 0..j { result[i] < result[j] }
  }

  claim every now: Minute { result.has(now) == starting_at.has(now) }

  starting_at.keys().sorted()
}

fn starts_by_time(requests: [Request]) -> Map<Minute, List<Size>> {
  claim requests.all(request => result.has(request.span.start) and result.has(request.span.end))
  claim every now, starting in result { lists_starts(starting, requests, now) }

  var starting_at = Map<Minute, List<Size>>()
  for position, request in requests {
    invariant every i in 0..position {
      starting_at.has(requests[i].span.start) and starting_at.has(requests[i].span.end)
    }

    invariant every now, starting in starting_at {
      every i: Size {
        starting.count_of(i) == Int(i < position and requests[i].span.start == now)
      }
    }

    starting_at.get_or_insert(request.span.start, []).push(position)
    _ = starting_at.get_or_insert(request.span.end, [])
  }

  starting_at
}

// `active` has the positions of the requests that have started and not yet ended.
data Sweep { pooled: List<Pooled> = [], held: List<Held> = [], active: List<Size> = [] }

// Ends the requests that end at a change, and begins those that start then.
fn Sweep.advance(edit self, change: Change, requests: [Request], overlap: Overlap) {
  proved require @is_right_until(change.now, requests, overlap)
  proved require lists_starts(change.starting, requests, change.now)
  claim if succeeds { @is_right_until(change.now + 1, requests, overlap) }

  now = change.now
  proof fewer_want_fewer(requests, overlap, 2 * now, 2 * now - 1)
  proof fewer_want_fewer(requests, overlap, 2 * now, 2 * now + 1)
  proof only_held(self, requests, overlap, now, 2 * now - 1)

  // Pieces are released before any are taken, so that gear that's wanted twice in a row is booked
  // twice, and gets its rest in between.
  @active.retain(position => requests[position].span.end > now)
  kept = pieces_for(requests, @active, overlap)
  @pooled.append(release(edit @held, kept, now))

  @active.extend(change.starting)
  wanted = pieces_for(requests, @active, overlap)

  prove @pooled.all(each => each.is_for(requests) and each.booking.span.end <= now)
  prove @held.all(each => each.since < now)
  prove booked_at(@pooled, 2 * now) == 0 and booked_at(@pooled, 2 * now + 1) == 0
  prove held_at(@held, 2 * now) == kept and held_at(@held, 2 * now + 1) == kept

  also_serve(edit @held, change)
  if wanted > kept {
    taken = Held { since: now, pieces: wanted - kept, serves: @active }
    proof newly_held(taken, requests)
    @held.push(taken)
  }
}

fn also_serve(edit held: List<Held>, change: Change) {
  claim every tick: Int { held_at(held, tick) == held_at(old held, tick) }
  claim every requests: List<Request> {
    if lists_starts(change.starting, requests, change.now)
        and (old held).all(each => each.is_for(requests, change.now)) {
      held.all(each => each.is_for(requests, change.now + 1))
    }
  } by {
    prove every i, each in held { each.is_for(requests, change.now + 1) } by {
      still_held((old held)[i], each, requests, change)
    }
  }

  for edit each in held { each.serves.extend(change.starting) }
}

fn pieces_for(requests: [Request], active: [Size], overlap: Overlap) -> Count {
  claim every tick: Int {
    if succeeds and lists_active(active, requests, tick) {
      result == wanted_at(requests, overlap, tick)
    }
  } by {
    wanted = active.map(position => requests[position].amount)
    active_amounts(active, requests, tick, wanted)
    unfold wanted_at(requests, overlap, tick)
  }

  amounts = active.map(position => requests[position].amount)
  match overlap {
    :adds_up => pieces_for_all(amounts)
    :largest_serves_all => pieces_for_largest(amounts)
  }
}

fn pieces_for_all(amounts: [Amount]) -> Count {
  claim every scale: Scale {
    if succeeds and amounts.all(each => scale.fits(each)) {
      result == amounts.sum(each => scale.parts(each)).ceil_div(scale.parts_in_one)
    }
  }

  amount.total(amounts).rounded_up()
}

fn pieces_for_largest(amounts: [Amount]) -> Count {
  claim amounts.all(each => each.rounded_up() <= result)
  claim result == 0 or amounts.any(each => each.rounded_up() == result)

  amounts.map(each => each.rounded_up()).max() else 0
}

// Ends the bookings of all but `kept` pieces, beginning with those that were taken last.
fn release(edit held: List<Held>, kept: Count, now: Minute) -> List<Pooled> {
  proved require kept <= held.sum(each => each.pieces)
  claim held.sum(each => each.pieces) == kept
  claim result.all(each => each.booking.span.end == now)
  claim every tick: Int {
    if tick < 2 * now {
      booked_at(result, tick) + held_at(held, tick) == held_at(old held, tick)
    }
  }

  claim every requests: List<Request> {
    if (old held).all(each => each.is_for(requests, now)) {
      held.all(each => each.is_for(requests, now)) and result.all(each => each.is_for(requests))
    }
  }

  var released = List<Pooled>(), surplus = held.sum(each => each.pieces) - kept
  while surplus > 0 {
    invariant surplus >= 0 and surplus == held.sum(each => each.pieces) - kept

    last = held.pop() else panic("the surplus is part of what's held")
    pieces = min(surplus, last.pieces)
    booking = Booking { span: Span { start: last.since, end: now }, pieces }
    released.push(Pooled { booking, serves: last.serves })
    if pieces < last.pieces { held.push(Held { ..last, pieces: last.pieces - pieces }) }
    surplus -= pieces
  }

  released
}
