fn july(day: Int, hour: Int) -> Minute {
  midnight(time.Date { year: 2027, month: 7, day }) + hour * 60
}

test "reads weekdays and times of day" {
  expect parse_weekday(each("Sat", "saturday")) == 6
  expect parse_weekday(each("", "S", "Saturn")) is none
  expect parse_clock(each("8:30", "08:30")) == 510
  expect parse_clock(each("8", "8:3", "24:00", "08:60", "-1:00")) is none
}

test "spans that only touch don't overlap" {
  expect Span { start: 0, end: 5 }.overlap(Span { start: 5, end: 9 }) is none
  expect Span { start: 0, end: 6 }.overlap(Span { start: 5, end: 9 }) == Span { start: 5, end: 6 }
}

test "a date is shown only if its weekday is ambiguous" {
  weekend = Span { start: july(9, 17), end: july(11, 14) }
  expect span_text(weekend, weekend) == "Fri 17:00 to Sun 14:00"
  expect span_text(Span { start: july(10, 8), end: july(10, 9) }, weekend) == "Sat 08:00 to 09:00"

  friday_to_friday = Span { start: july(9, 17), end: july(16, 9) }
  expect minute_text(july(9, 18), friday_to_friday) == "Fri 2027-07-09 18:00"
}
