// Finds the greatest simultaneous need for a piece of gear.
must only panic explicitly

import ./amount { Count, TooLarge }
import ./calendar { Minute, Span }

// Some whole pieces of gear are in use for a span.
pub data Booking { span: Span, pieces: Count }

// `at` is the first minute at which that many pieces are busy.
pub data Peak { pieces: Count, at: Minute }

// A time is an i128 here, since gear may rest for any number of minutes.
data Change { at: i128, pieces: Int }

// How many pieces are in use at a minute, or still resting after their use.
pub spec fn busy_at(bookings: [Booking], rest: Int, minute: Int) -> Int {
  bookings.sum(booking => {
    if booking.span.start <= minute < booking.span.end + rest { Int(booking.pieces) } else { 0 }
  })
}

spec fn level_at(changes: [Change], minute: Int) -> Int {
  changes.sum(change => if change.at <= minute { change.pieces } else { 0 })
}

// `rest` is how many minutes a piece takes to be ready again after a booking.
pub fn busiest(bookings: [Booking], rest: Count) -> Peak {
  // There's never a minute with too few pieces, and there's one when they're all busy.
  claim if succeeds {
    every minute: Int { busy_at(bookings, rest, minute) <= result.pieces }
  }

  claim if succeeds {
    result.pieces == 0 or busy_at(bookings, rest, result.at) == result.pieces
  }

  highest_level(changes_in_order(bookings, rest))
}

fn changes_in_order(bookings: [Booking], rest: Count) -> List<Change> {
  claim every minute: Int { level_at(result, minute) == busy_at(bookings, rest, minute) }
  claim is_in_order(result)

  var changes = List<Change>()
  for booking in bookings {
    changes.push(Change { at: booking.span.start, pieces: booking.pieces })
    changes.push(Change { at: i128(booking.span.end) + rest, pieces: -booking.pieces })
  }

  changes.sort_by(change => change.at)
  changes
}

spec fn is_in_order(changes: [Change]) -> Bool {
  every i in 0..changes.size {
    every j in i..changes.size { changes[i].at <= changes[j].at }
  }
}

fn highest_level(changes: [Change]) -> Peak {
  proved require is_in_order(changes)
  claim if succeeds {
    every minute: Int { level_at(changes, minute) <= result.pieces }
  }

  claim if succeeds {
    result.pieces == 0 or level_at(changes, result.at) == result.pieces
  }

  var peak = Peak { pieces: 0, at: 0 }, level = 0
  for done, change in changes {
    invariant level == changes[..done].sum(each => each.pieces)
    invariant every minute: Int {
      if done == changes.size or minute < changes[done].at {
        level_at(changes, minute) <= peak.pieces
      }
    }

    level = level.checked_add(change.pieces) else fail TooLarge {}
    is_last_of_minute = done + 1 == changes.size or change.at < changes[done + 1].at
    if is_last_of_minute and level > peak.pieces {
      at = Minute.of(change.at) else panic("the level only rises when a booking starts")
      peak = Peak { pieces: level, at }
    }

    proof level_between_changes(changes, done + 1)
  }

  peak
}

// Between one change and the next, the level is the sum of the changes so far.
proof fn level_between_changes(changes: [Change], done: Int) {
  require is_in_order(changes), 0 < done <= changes.size
  claim every minute: Int {
    if changes[done - 1].at <= minute and (done == changes.size or minute < changes[done].at) {
      level_at(changes, minute) == changes[..done].sum(each => each.pieces)
    }
  }
}
