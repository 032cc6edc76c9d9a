// Reads the language that README.md describes. Each line is one statement, and they may come in any
// order and be spread over several files.
part forecast, items, people, properties, rules, timetable

import time
import unicode
import ../amount { Amount, Count, TooLarge }
import ../calendar { Minute, Span, minutes_per_day }
import ../line {
  Line, Mistake, rule_verbs, split_number, stock_verbs, too_many_digits, without_article,
}
import ../names { Names }
import ../trip {
  ActivityId, Event, Item, ItemId, Kind, Package, PersonId, Rule, Stock, Subject, Trip, Unit,
  whole_trip,
}
import ../weather { Condition, Degrees, Forecast, Test, WeatherId }
import ./units { Measure, Units }

pub data SourceFile { name: Text, text: Text }

// Each message begins with the file and line that it's about, if there is one.
pub data Mistakes { messages: List<Text> }

// Statements are read a pass at a time, and only use names that an earlier pass has declared.
type Pass = words | things | plans

table StatementKind | pass: Pass {
  unknown           | :words
  several_lines     | :words
  cut_short         | :words
  unit              | :words
  heading           | :words
  group             | :words
  activity          | :words
  weather           | :words
  person            | :things
  item              | :things
  event             | :plans
  forecast          | :plans
  rule              | :plans
  stock             | :plans
}

// `place` is a file and a line, as in "rules.pack:12".
data Statement { kind: StatementKind, text: Text, place: Text }

// A group holds its position in `Reader.members`.
type Who = person(PersonId) | group(Size)

pub type Reader {
  // The title and the span mean nothing until `has_heading` is set.
  pub readonly trip: Trip = Trip { title: "", span: Span { start: 0, end: 1 } },
  has_heading: Bool = false,
  people: Map<Text, PersonId> = Map(),  // By `unicode.name_key`, since a person has no plural.
  groups: Names<Size> = names.new("group"),
  members: List<Set<PersonId>> = [],
  activities: Names<ActivityId> = names.new("activity"),
  weather: Names<WeatherId> = names.new("weather"),
  units: Units = units.new(),
  items: Names<ItemId> = names.new("item"),
}

// The reader that this returns has the trip, and still knows the names that were declared.
pub fn read_files(files: [SourceFile]) -> Reader {
  var reader = Reader {}
  reader.declare_built_ins() catch _ { panic("the built-in names are all different") }

  statements = files.flat_map(file => statements_in(file))
  in_words = reader.read_pass(statements, :words)
  fail_if_any(in_words + reader.units.work_out_sizes())
  fail_if_any(reader.read_pass(statements, :things))
  reader.schedule_whole_trip() catch e { fail Mistakes { messages: [e.message] } }
  fail_if_any(reader.read_pass(statements, :plans))
  reader
}

// Unlike a statement, this takes the first of two items that a name could be.
pub fn Reader.item_called(self, name: Str) -> ItemId { @items.lookup(name) }

// Whether one more file with this text would add just this to what we have, with no mistake.
pub fn Reader.reads_as(self, text: Str, stock: Stock) -> Bool {
  [statement] = statements_in(SourceFile { name: "", text }) else return false
  var line = Line(statement.text)
  found = @stock_in(edit line) catch _ { return false }
  statement.kind is :stock and line.rest().is_empty() and found == [stock]
}

fn Reader.declare_built_ins(edit self) {
  @units.declare_metric()
  @declare_activity(whole_trip)
  for name in names_for_everyone { @declare_group(name) }
}

fn Reader.schedule_whole_trip(edit self) {
  if not @has_heading {
    fail Mistake("no file says when the trip is; {heading_help}")
  }

  if @trip.people.is_empty() {
    fail Mistake("nobody is coming; add a line such as: person Ann")
  }

  activity = @activities.lookup(whole_trip)
  @trip.timetable.push(Event { activity, span: @trip.span, people: @people_called("everyone") })
}

fn statements_in(file: SourceFile) -> List<Statement> {
  var statements = List<Statement>()
  for index, raw in file.text.trim_prefix("\u{feff}").lines() {
    (code, comment) = raw.cut('#')
    text = unicode.words(code).join(" ").trim_suffix(".").trim()
    place = "{file.name}:{index + 1}"
    if has_stray_line_ending(raw) {
      statements.push(Statement { kind: :several_lines, text, place })
    } else if not text.is_empty() {
      // In "filter #4, 20 g coffee", the rest of the line isn't meant as a comment.
      is_cut_short = comment?.chars.first() is some(first) and unicode.is_digit(first)
      kind: StatementKind = if is_cut_short { :cut_short } else { kind_of(text) }
      statements.push(Statement { kind, text, place })
    }
  }

  statements
}

// An editor may start a new line at these, and what follows mustn't vanish into a comment or a
// name.
fn has_stray_line_ending(line: Str) -> Bool {
  unicode.trim(line).chars
    .any(c => c is '\u{b}' | '\u{c}' | '\r' | '\u{85}' | '\u{2028}' | '\u{2029}')
}

fn kind_of(text: Str) -> StatementKind {
  lower = text.lower_ascii()
  first = Line(lower).peek_word()

  // A title may have any words in it, and only a heading has a date after a colon.
  after_colon = Line(lower.cut(':').1 else "").peek_word()
  if first == "trip" and time.Date.parse(after_colon) is not none { return :heading }

  // The verbs come next, since a rule may be about a "weather radio" or a "sun hat".
  words = lower.words().list()
  if words.any(word => rule_verbs.has(word)) { return :rule }
  if words.any(word => stock_verbs.has(word)) { return :stock }

  match first {
    "trip" => :heading
    "group" => :group
    "person" | "people" => :person
    "activity" => :activity
    "weather" => :weather
    "forecast" => :forecast
    "unit" => :unit
    "consumable" | "reusable" | "shared" | "personal" => :item
    else => if first == "daily" or is_day(first) { :event } else { :unknown }
  }
}

// Later passes would mostly repeat a pass's mistakes, as missing names.
fn fail_if_any(take messages: List<Text>) {
  if not messages.is_empty() { fail Mistakes { messages } }
}

// Returns a message for each statement that has a mistake.
fn Reader.read_pass(edit self, statements: [Statement], pass: Pass) -> List<Text> {
  var messages = List<Text>()
  for statement in statements {
    if statement.kind.pass != pass { continue }
    @read_statement(statement) catch e {
      message: Text = match e {
        Mistake(mistake) => mistake.message
        TooLarge(_) => too_many_digits
      }

      messages.push("{statement.place}: {message}")
    }
  }

  messages
}

fn Reader.read_statement(edit self, statement: Statement) {
  if statement.text.chars.any(c => c.is_unsafe_to_print()) {
    fail Mistake("this line has an invisible control character in it")
  }

  var line = Line(statement.text)
  match statement.kind {
    :unknown => fail line.expected("a declaration, a rule with \"needs\" or a timetable entry")
    :several_lines => fail Mistake("there's a line ending here that isn't LF or CR LF")
    :cut_short =>
      fail Mistake(`"#" begins a comment: take it out of the name, or put a space after it`)
    :unit => @units.read_definition(edit line, statement.place)
    :heading => @read_heading(edit line)
    :group => @read_groups(edit line)
    :activity => @read_activities(edit line)
    :weather => @read_weather_kinds(edit line)
    :person => @read_people(edit line)
    :item => @read_items(edit line)
    :event => @read_event(edit line)
    :forecast => @read_forecast(edit line)
    :rule => @read_rules(edit line, statement.place)
    :stock => @trip.stock.append(@stock_in(edit line))
  }

  line.expect_end()
}

fn set_once<T>(edit property: T?, take value: T, what: Str) {
  if property is not none { fail Mistake("the {what} is given twice") }
  property = value
}
