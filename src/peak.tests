fn booking(start: Int, end: Int, pieces: Count = 1) -> Booking {
  Booking { span: Span { start, end }, pieces }
}

test "nothing booked needs nothing" { expect busiest([], 60).pieces == 0 }

test "overlapping bookings add up, in any order" {
  bookings = [booking(50, 60, 2), booking(5, 20, 2), booking(0, 10)]
  expect busiest(bookings, 0) == Peak { pieces: 3, at: 5 }
}

test "gear is free in the minute that its booking ends" {
  expect busiest([booking(10, 20), booking(0, 10)], 0) == Peak { pieces: 1, at: 0 }
}

test "gear isn't free until it has rested" {
  swims = [booking(0, 60), booking(300, 360)]
  expect busiest(swims, 240).pieces == 1
  expect busiest(swims, each(241, Int.max_value())) == Peak { pieces: 2, at: 300 }
}

test "more pieces than can be counted is a failure" {
  expect busiest([booking(0, 9, Int.max_value()), booking(0, 9)], 0) fails TooLarge {}
}
