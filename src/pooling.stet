// Turns overlapping requests for gear, which may be for part of a piece, into bookings of whole
// pieces. Two halves of a tent that are wanted at the same time become one tent.
import ./amount { Amount, Count }
import ./calendar { Minute, Span }
import ./peak { Booking }

pub data Request { span: Span, amount: Amount }

// How the requests for one moment combine.
pub type Overlap = adds_up | largest_serves_all

// `serves` has the positions of the requests that overlap the booking.
pub data Pooled { booking: Booking, serves: List<Size> }

// Pieces that are in use and haven't been released yet.
data Held { since: Minute, pieces: Count, serves: List<Size> }

pub fn pool(requests: [Request], overlap: Overlap) -> List<Pooled> {
  var starting_at = Map<Minute, List<Size>>()
  for position, request in requests {
    starting_at.get_or_insert(request.span.start, []).push(position)
    _ = starting_at.get_or_insert(request.span.end, [])
  }

  var pooled = List<Pooled>(), held = List<Held>(), active = List<Size>()
  for now in starting_at.keys().sorted() {
    // Pieces are released before any are taken, so that gear that's wanted twice in a row is
    // booked twice, and gets its rest in between.
    active.retain(position => requests[position].span.end > now)
    kept = pieces_for(active.map(position => requests[position].amount), overlap)
    pooled.append(release(edit held, kept, now))

    starting = starting_at[now]
    active.extend(starting)
    for edit each in held { each.serves.extend(starting) }
    wanted = pieces_for(active.map(position => requests[position].amount), overlap)
    if wanted > kept {
      held.push(Held { since: now, pieces: wanted - kept, serves: active })
    }
  }

  pooled
}

fn pieces_for(amounts: [Amount], overlap: Overlap) -> Count {
  match overlap {
    :adds_up => amount.total(amounts).rounded_up()
    :largest_serves_all => amounts.map(each => each.rounded_up()).max() else 0
  }
}

// Ends the bookings of all but `kept` pieces, beginning with those that were taken last.
fn release(edit held: List<Held>, kept: Count, now: Minute) -> List<Pooled> {
  var released = List<Pooled>(), surplus = held.sum(each => each.pieces) - kept
  while surplus > 0 {
    last = held.pop() else panic("the surplus is part of what's held")
    pieces = min(surplus, last.pieces)
    booking = Booking { span: Span { start: last.since, end: now }, pieces }
    released.push(Pooled { booking, serves: last.serves })
    if pieces < last.pieces { held.push(Held { ..last, pieces: last.pieces - pieces }) }
    surplus -= pieces
  }

  released
}
