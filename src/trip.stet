// Everything that a family's files say, with each name resolved.
import ./amount { Amount, Count }
import ./calendar { Span }

pub type PersonId = index of Trip.people
pub type ActivityId = index of Trip.activities
pub type ItemId = index of Trip.items
pub type EventId = index of Trip.timetable

pub data Trip {
  title: Text,
  span: Span,
  people: List<Text> = [],
  activities: List<Text> = [],
  items: List<Item> = [],
  timetable: List<Event> = [],
}

pub data Event { activity: ActivityId, span: Span, people: Set<PersonId> }

// How the needs for an item combine. A personal item's are combined separately for each person.
pub type Kind =
  | consumable  // All of them add up.
  | reusable    // Those at the same time add up.
  | shared      // Of those at the same time, the largest serves them all.

pub data Item {
  name: Text,
  kind: Kind,
  is_personal: Bool = false,
  unit: Unit? = none,  // All of its amounts are in this unit. Without one, it's counted in pieces.
  package: Package? = none,
  rest_minutes: Count = 0,  // How long gear takes to be ready again after each use.
}

// `size` is in the unit named by `base`, which is g or ml.
pub data Unit { name: Text, base: Text, size: Amount } where size.numerator > 0

pub data Package { name: Text, size: Amount } where size.numerator > 0
