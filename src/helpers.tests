// The weekend on which most tests try a few statements.
import ./expand/expand
import ./reader/reader { SourceFile }
import ./trip { ItemId, Trip }

pub const lake_dates = "trip Lake: 2027-07-09 17:00 to 2027-07-11 14:00"

pub const people_and_activities = """
  group adult, child
  person Ann: adult
  people Ben, Cy: child
  activity cook, swim, sleep
  """

// Reads some statements about the family's weekend, with "; " between them.
pub fn weekend(statements: Str) -> Trip {
  reader.read_files([
    SourceFile { name: "base", text: "{lake_dates}\n{people_and_activities}" },
    SourceFile { name: "a", text: statements.replace("; ", "\n") },
  ]).trip
}

// Lists what those statements call for, to use, as in "1 stove, 2 towel (Ann)".
pub fn needed(statements: Str) -> Text {
  trip = weekend(statements)
  expansion = expand.expand(trip)
  var found = List<Text>()
  for id: ItemId, item in trip.items {
    for each in expansion.demands[id] {
      owner = each.owner.map(person => " ({trip.people[person]})") else ""
      found.push("{each.amount} {item.name}{owner}")
    }
  }

  found.join(", ")
}
