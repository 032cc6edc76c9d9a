type Small = Int where 1 <= it <= 9

fn quarters(start: Int, end: Int, count: Count) -> Request {
  Request { span: Span { start, end }, amount: amount.ratio(count, 4) }
}

fn pooled(start: Int, end: Int, pieces: Count, take serves: List<Size>) -> Pooled {
  Pooled { booking: Booking { span: Span { start, end }, pieces }, serves }
}

test "two halves at the same time share a piece" {
  expect pool([quarters(0, 9, 2), quarters(2, 11, 2)], :adds_up) == [pooled(0, 11, 1, [0, 1])]
}

test "two halves in a row are booked separately" {
  expect pool([quarters(5, 9, 2), quarters(0, 5, 2)], each(Overlap.all))
    == [pooled(0, 5, 1, [1]), pooled(5, 9, 1, [0])]
}

test "the largest request serves the others while it lasts" {
  expect pool([quarters(0, 5, 12), quarters(2, 9, 4)], :largest_serves_all)
    == [pooled(0, 5, 2, [0, 1]), pooled(0, 9, 1, [0, 1])]
}

test "every minute has just the pieces that it needs" (
  drawn: List<(Small, Small, Small)>,
  overlap: Overlap,
) {
  requests = drawn.map(((start, length, count)) => quarters(start, start + length, count))
  bookings = pool(requests, overlap)
  for minute in 0..20 {
    counts = drawn.filter(d => d.0 <= minute < d.0 + d.1).map(d => Int(d.2))
    wanted = if overlap is :adds_up { counts.sum() } else { counts.max() else 0 }
    booked = bookings.filter(p => p.booking.span.covers(minute)).sum(p => p.booking.pieces)
    expect booked == wanted.ceil_div(4)
  }

  for one in bookings {
    for position, request in requests {
      expect one.serves.has(position) == (request.span.overlap(one.booking.span) is not none)
    }
  }
}
