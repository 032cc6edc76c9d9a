// The command. This is the only module that reads files or prints.
import cli
import io
import ./expand/expand { CircularRules, Uncountable }
import ./explain
import ./leftovers
import ./line
import ./plan { Plan }
import ./reader/reader { Mistakes, Reader, SourceFile }
import ./report
import ./spelling
import ./trip { Trip }

// Works out what to pack and what to buy for a trip, and why.
data Options {
  files: Files,     // the rules and the trip, in any order
  only: ListName?,  // print just one of the lists
  why: Text?,       // trace one item back to the timetable, in place of the lists
  leftovers: Bool,  // print what will be at home afterwards, in place of the lists
}
  where only is none or why is none, "--only and --why don't go together",
    not leftovers or (only is none and why is none), "--leftovers doesn't go with --only or --why"

Options is cli.Cli { files as "FILE", only as "--only", why as "--why ITEM" }

type Files = List<cli.File> where it.size > 0
type ListName = packing | shopping

const exit_mistake: u8 = 1
const exit_unreadable: u8 = 2
const exit_output_lost: u8 = 3

fn answer(sources: [SourceFile], options: Options) -> Text {
  declared = reader.read_files(sources)
  trip = declared.trip
  planned = plan_or_mistakes(trip)
  if options.leftovers { return leftovers_text(declared, planned) }

  var parts: List<Text> = [report.preamble(trip, planned)]
  if options.why is some(name) {
    item = declared.item_called(name) catch e { fail Mistakes { messages: [e.message] } }
    parts.push(explain.why(trip, planned, item))
  } else {
    if options.only != :shopping { parts.push(report.packing_list(trip, planned)) }
    if options.only != :packing { parts.push(report.shopping_list(trip, planned)) }
  }

  parts.join("\n")
}

fn leftovers_text(declared: Reader, planned: Plan) -> Text {
  proved require planned.is_ready_for(declared.trip)

  trip = declared.trip
  left = leftovers.after(trip, planned) catch e { fail too_many_digits(trip, e) }
  statements = spelling.statements(declared, left) catch e {
    fail Mistakes { messages: [e.message] }
  }

  report.leftovers(trip, planned, statements)
}

fn plan_or_mistakes(trip: Trip) -> Plan {
  plan.make(trip) catch e {
    fail match e {
      CircularRules(circle) => circle_of_rules(trip, circle)
      Uncountable(uncountable) => too_many_digits(trip, uncountable)
    }
  }
}

fn too_many_digits(trip: Trip, uncountable: Uncountable) -> Mistakes {
  name = trip.items[uncountable.item].name
  Mistakes { messages: ["the amount of {name} has too many digits to work out exactly"] }
}

fn circle_of_rules(trip: Trip, circle: CircularRules) -> Mistakes {
  statements = circle.rules.map(rule => (trip.rules[rule].place[..], trip.rules[rule].text[..]))
  Mistakes { messages: [line.circle_of("rules", statements).message] }
}

// A file that's named twice counts once, or we'd seem to have twice what's at home.
fn read_sources(files: [cli.File]) -> List<SourceFile> {
  var sources = List<SourceFile>(), files_with = Map<Text, List<cli.File>>()
  for file in files {
    text = io.read_text(file.path())
    edit alike = files_with.get_or_insert(text, [])
    if alike.any(earlier => io.is_same_file(earlier.path(), file.path())) { continue }
    alike.push(file)
    sources.push(SourceFile { name: file.text(), text })
  }

  sources
}

fn main() -> u8 {
  options = cli.read<Options>("packlist") catch e { return cli.report(e) }
  sources = read_sources(options.files) catch e {
    return io.report(exit_unreadable, "packlist: {e}")
  }

  text = answer(sources, options) catch mistakes {
    for message in mistakes.messages { io.print_error("packlist: {message}") }
    return exit_mistake
  }

  io.with_stdout(add => add(text)) catch e {
    return io.report(exit_output_lost, "packlist: the output is incomplete: {e}")
  }

  0
}
