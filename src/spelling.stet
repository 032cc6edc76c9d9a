// Writes statements of what we have.
import ./trip { Stock, Trip }

pub fn statement(trip: Trip, stock: Stock) -> Text {
  item = trip.items[stock.item]
  owner = stock.owner.map(person => "{trip.people[person]} has") else "we have"
  unit = item.unit.map(unit => "{unit.name} ") else ""
  "{owner} {stock.amount.exact_text()} {unit}{item.name}"
}
