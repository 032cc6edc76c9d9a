// Reads the trip's dates, its activities and when they happen.
part of reader

// trip Lake weekend: 2027-07-09 17:00 to 2027-07-11 14:00
fn Reader.read_heading(edit self, edit line: Line) {
  if @has_heading {
    fail Mistake("there's already a trip, and one is planned at a time")
  }

  _ = line.eat("trip")
  title = line.run_of(c => c != ':')
  if not line.eat_mark(":") { fail Mistake(heading_help) }
  start = read_date_and_time(edit line)
  if not line.eat("to") { fail Mistake(heading_help) }

  @trip.span = span_between(start, read_date_and_time(edit line))
  @trip.title = title.trim()
  @has_heading = true
}

const heading_help =
  "a trip is written as in: trip Lake weekend: 2027-07-09 17:00 to 2027-07-11 14:00"

fn read_date_and_time(edit line: Line) -> Minute {
  date = time.Date.parse(line.word()) else fail Mistake("expected a real date; {heading_help}")
  calendar.midnight(date) + read_clock(edit line)
}

fn read_clock(edit line: Line) -> Int {
  mistake = line.expected("a time from 00:00 to 23:59")
  calendar.parse_clock(line.run_of(c => c is '0'..='9' | ':').trim_suffix(":")) else fail mistake
}

fn span_between(start: Minute, end: Minute) -> Span {
  if end <= start { fail Mistake("the end has to come after the start") }
  Span { start, end }
}

// activity pancakes, swimming
fn Reader.read_activities(edit self, edit line: Line) {
  _ = line.eat("activity")
  for name in line.phrases("an activity's name") { @declare_activity(name) }
}

fn Reader.declare_activity(edit self, name: Str) {
  @activities.declare(name, ActivityId(@trip.activities.size))
  @trip.activities.push(name)
}

// Sat 10:00 to 11:30 swimming with Ann, children
fn Reader.read_event(edit self, edit line: Line) {
  spans = @read_when(edit line)
  if spans.is_empty() or spans.any(span => span.overlap(@trip.span) != span) {
    fail @outside_the_trip()
  }

  _ = line.eat_mark(":")
  activities = line.phrases("an activity").map(name => ActivityId(@activities.lookup(name)))
  who: List<Text> = if line.eat("with") {
    line.phrases("a person or a group")
  } else {
    ["everyone"]
  }

  var people = Set<PersonId>()
  for name in who { people.add_all(@people_called(name)) }
  if people.is_empty() {
    fail Mistake("nobody is in {who.join(" or ")}, so nobody would take part")
  }

  for span in spans {
    for activity in activities { @trip.timetable.push(Event { activity, span, people }) }
  }
}

fn Reader.outside_the_trip(self) -> Mistake {
  Mistake("this isn't within the trip, {calendar.span_text(@trip.span, @trip.span)}")
}

// Reads "Sat", "Sat 22:00 to 07:00", "Fri 18:00 to Sun 09:00" or "daily 08:00 to 09:00". A whole
// day and a daily time are cut to fit the trip.
fn Reader.read_when(self, edit line: Line) -> List<Span> {
  if line.eat("daily") { return @read_daily(edit line) }

  midnight = @read_day(edit line)
  if not is_clock_next(line) {
    return @cut_to_trip([Span { start: midnight, end: midnight + minutes_per_day }])
  }

  start = read_start(edit line)
  end = if is_day(line.peek_word()) {
    @read_day(edit line) + read_clock(edit line)
  } else {
    midnight + read_end(edit line, start)
  }

  [span_between(midnight + start, end)]
}

fn Reader.read_daily(self, edit line: Line) -> List<Span> {
  start = read_start(edit line)
  end = read_end(edit line, start)

  // The night before counts too, for a family that arrives after midnight.
  var midnights = @trip.span.dates().map(date => calendar.midnight(date))
  midnights.insert(0, midnights[0] - minutes_per_day)
  @cut_to_trip(midnights.map(midnight => span_between(midnight + start, midnight + end)))
}

fn Reader.cut_to_trip(self, spans: [Span]) -> List<Span> {
  spans.filter_map(span => span.overlap(@trip.span))
}

fn is_clock_next(line: Line) -> Bool { line.rest().get(0) is some('0'..='9') }

fn read_start(edit line: Line) -> Int {
  start = read_clock(edit line)
  if not (line.eat("to") or line.eat_mark("-")) { fail line.expected("\"to\" and an end time") }
  start
}

// An end that's earlier than the start is on the next day.
fn read_end(edit line: Line, start: Int) -> Int {
  end = read_clock(edit line)
  if end < start { end + minutes_per_day } else { end }
}

fn is_day(word: Str) -> Bool {
  calendar.parse_weekday(word) is not none or time.Date.parse(word) is not none
}

// Reads a date or a weekday, and returns the midnight that begins it.
fn Reader.read_day(self, edit line: Line) -> Minute {
  mistake = line.expected("a weekday, a date or \"daily\"")
  word = line.word()
  if time.Date.parse(word) is some(date) { return calendar.midnight(date) }

  weekday = calendar.parse_weekday(word) else fail mistake
  match @trip.span.dates().filter(date => date.weekday() == weekday) {
    [date] => calendar.midnight(date)
    [] => fail Mistake("the trip has no {word}")
    else => fail Mistake("the trip has more than one {word}, so write the date")
  }
}
