// Times as a wall clock shows them, to the minute and with no time zone.
import time

pub const minutes_per_hour = 60
pub const minutes_per_day = 24 * minutes_per_hour

// Minutes since 1970 began. The range has room for every date that has a four-digit year.
pub type Minute = Int where -5_000_000_000 <= it <= 5_000_000_000

// A span doesn't include its end, so one that ends at 09:00 doesn't overlap one that starts then.
pub data Span { start: Minute, end: Minute } where start < end

pub fn Span.covers(self, minute: Minute) -> Bool { @start <= minute < @end }

// Claims count time in half minutes. Tick 2m is the instant at which minute m begins, and 2m + 1 is
// its middle. So there's a tick between two spans in a row that belongs to neither.
pub spec fn Span.has_tick(self, tick: Int) -> Bool { 2 * @start < tick < 2 * @end }

pub fn Span.overlap(self, other: Span) -> Span? {
  start = max(@start, other.start)
  end = min(@end, other.end)
  if start < end { Span { start, end } } else { none }
}

pub fn Span.minutes(self) -> Int { @end - @start }

pub const weekdays: List<Text> = [
  "Monday", "Tuesday", "Wednesday", "Thursday", "Friday", "Saturday", "Sunday",
]

// Reads "Sat" or "Saturday" as a weekday's number, where Monday is 1.
pub fn parse_weekday(word: Str) -> Int? {
  if word.size < 3 { return none }
  1 + (try weekdays.find_where(name => name.lower_ascii().starts_with(word.lower_ascii())))
}

// Reads "8:30" or "08:30" as minutes since midnight.
pub fn parse_clock(word: Str) -> Int? {
  (hours_text, some(minutes_text)) = word.cut(':') else return none
  hours = try hours_text.parse_digits(10)
  minutes = try minutes_text.parse_digits(10)
  if hours > 23 or minutes > 59 or minutes_text.size != 2 { return none }
  hours * minutes_per_hour + minutes
}

pub fn midnight(date: time.Date) -> Minute { date.day_number() * minutes_per_day }

pub fn date_of(minute: Minute) -> time.Date {
  time.Date.from_day_number(minute.floor_div(minutes_per_day))
}

// Returns every date that the span touches.
pub fn Span.dates(self) -> List<time.Date> { date_of(@start).through(date_of(@end)) }

fn weekday_text(minute: Minute) -> Text { weekdays[date_of(minute).weekday() - 1].first_bytes(3) }

fn clock_text(minute: Minute) -> Text {
  of_day = minute.floor_mod(minutes_per_day)
  "{(of_day / minutes_per_hour).zero_pad(2)}:{(of_day % minutes_per_hour).zero_pad(2)}"
}

pub fn full_text(minute: Minute) -> Text {
  "{weekday_text(minute)} {date_of(minute)} {clock_text(minute)}"
}

// Leaves out the date if no weekday comes twice in the trip.
pub fn minute_text(minute: Minute, trip: Span) -> Text {
  if time.days_between(date_of(trip.start), date_of(trip.end)) >= weekdays.size {
    return full_text(minute)
  }

  "{weekday_text(minute)} {clock_text(minute)}"
}

pub fn span_text(span: Span, trip: Span) -> Text {
  is_one_day = date_of(span.start) == date_of(span.end)
  end = if is_one_day { clock_text(span.end) } else { minute_text(span.end, trip) }
  "{minute_text(span.start, trip)} to {end}"
}
