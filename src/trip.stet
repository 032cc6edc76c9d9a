// Everything that a family's files say, with each name resolved.
import ./amount { Amount, Count }
import ./calendar { Span }
import ./weather { Condition, Forecast }

pub type PersonId = index of Trip.people
pub type ActivityId = index of Trip.activities
pub type ItemId = index of Trip.items
pub type RuleId = index of Trip.rules
pub type EventId = index of Trip.timetable

pub data Trip {
  title: Text,
  span: Span,
  people: List<Text> = [],
  activities: List<Text> = [],
  items: List<Item> = [],
  rules: List<Rule> = [],
  timetable: List<Event> = [],
  forecasts: List<Forecast> = [],
  stock: List<Stock> = [],
}

// This activity is built in. It lasts from start to end, and everyone takes part.
pub const whole_trip = "trip"

pub data Event { activity: ActivityId, span: Span, people: Set<PersonId> } where people.size > 0

// How the needs for an item combine. A personal item's are combined separately for each person.
pub type Kind =
  | consumable  // All of them add up.
  | reusable    // Those at the same time add up.
  | shared      // Of those at the same time, the largest serves them all.

pub data Item {
  name: Text,
  kind: Kind,
  is_personal: Bool = false,
  unit: Unit? = none,  // All of its amounts are in this unit. Without one, it's counted in pieces.
  package: Package? = none,
  rest_minutes: Count = 0,        // How long gear takes to be ready again after each use.
  percent_extra: Amount? = none,  // A consumable's margin.
}

pub fn Item.quantity_text(self, quantity: Amount) -> Text {
  if @unit is some(unit) { "{quantity} {unit.name}" } else { "{quantity}" }
}

// `size` is in the unit named by `base`, which is g or ml.
pub data Unit { name: Text, base: Text, size: Amount } where size.numerator > 0

pub data Package { name: Text, size: Amount } where size.numerator > 0

pub type Subject = activity(ActivityId) | item(ItemId)

pub fn Trip.name_of(self, subject: Subject) -> Text {
  match subject {
    :activity(activity) => @activities[activity]
    :item(item) => @items[item].name
  }
}

// The subject needs an amount of the item. "1 tent per 4 people" is kept as 1/4 for each person.
pub data Rule {
  subject: Subject,
  item: ItemId,
  amount: Amount,
  per_person: Set<PersonId>? = none,  // The amount is for each of these who takes part.
  only_counts: Bool = false,          // It says "per" of those people, and not "for".
  is_per_minute: Bool = false,
  is_spare: Bool = false,
  condition: Condition? = none,
  text: Text = "",  // The rule in its author's words.
  place: Text,
} where amount.numerator > 0

// Something that the family already has. If it has no owner, anyone may be given it.
pub data Stock { item: ItemId, owner: PersonId?, amount: Amount }

// A key that sorts the family first, and then the people as they are in the heading.
pub fn owner_order(owner: PersonId?) -> Int { owner.map(person => Int(person)) else -1 }
