// Reads the language that README.md describes. Each line is one statement, and they may come in any
// order and be spread over several files.
part items

import unicode
import ../amount { Amount, Count, TooLarge }
import ../calendar
import ../line { Line, Mistake, split_number }
import ../names { Names }
import ../trip { Item, ItemId, Kind, Package, Trip, Unit }

pub data SourceFile { name: Text, text: Text }

// Each message begins with the file and line that it's about, if there is one.
pub data Mistakes { messages: List<Text> }

// Statements are read a pass at a time, and only use names that an earlier pass has declared.
table StatementKind | pass: Int {
  unknown           | 0
  unit              | 0
  item              | 1
}

// `place` is a file and a line, as in "rules.pack:12".
data Statement { kind: StatementKind, text: Text, place: Text }

type Reader {
  trip: Trip = Trip {},
  units: Names<Unit> = names.new("unit"),
  items: Names<ItemId> = names.new("item"),
}

pub fn read_trip(files: [SourceFile]) -> Trip {
  var reader = Reader {}
  reader.declare_metric_units() catch _ { panic("the built-in names are all different") }

  statements = files.flat_map(file => statements_in(file)).sorted_by(each => each.kind.pass)
  for pass in statements.chunks_by(each => each.kind.pass) { reader.read_pass(pass) }
  reader.trip
}

fn statements_in(file: SourceFile) -> List<Statement> {
  var statements = List<Statement>()
  for index, raw in file.text.trim_prefix("\u{feff}").lines() {
    (code, _) = raw.cut('#')
    text = unicode.words(code).join(" ").trim_suffix(".").trim()
    if text.is_empty() { continue }
    statements.push(Statement { kind: kind_of(text), text, place: "{file.name}:{index + 1}" })
  }

  statements
}

fn kind_of(text: Str) -> StatementKind {
  match Line(text).peek_word().lower_ascii() {
    "unit" => :unit
    "consumable" | "reusable" | "shared" | "personal" => :item
    else => :unknown
  }
}

// Reports all of a pass's mistakes. Later passes would mostly repeat them, as missing names.
fn Reader.read_pass(edit self, statements: [Statement]) {
  var messages = List<Text>()
  for statement in statements {
    @read_statement(statement) catch e {
      message: Text = match e {
        Mistake(mistake) => mistake.message
        TooLarge(_) => "a number here has too many digits to work with exactly"
      }

      messages.push("{statement.place}: {message}")
    }
  }

  if not messages.is_empty() { fail Mistakes { messages } }
}

fn Reader.read_statement(edit self, statement: Statement) {
  if statement.text.chars.any(c => c.is_unsafe_to_print()) {
    fail Mistake("this line has an invisible control character in it")
  }

  var line = Line(statement.text)
  match statement.kind {
    :unknown => fail line.expected("a declaration, a rule with \"needs\" or a timetable entry")
    :unit => @read_unit(edit line)
    :item => @read_items(edit line)
  }

  line.expect_end()
}
