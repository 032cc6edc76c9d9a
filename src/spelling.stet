// Writes statements of what we have, so that they're read back as they were meant.
import ./amount
import ./line { Mistake }
import ./reader/reader { Reader }
import ./trip { Stock, owner_order }

// The family's things come first, and then each person's. Each owner's keep their order.
pub fn statements(declared: Reader, stock: [Stock]) -> List<Text> {
  stock.sorted_by(each => owner_order(each.owner)).map(each => statement(declared, each))
}

// The plain spelling comes first, and nearly always does. But "we have 6 pack" is one "6 pack" if
// that's an item too, so each part has other spellings, and the reader itself judges them.
fn statement(declared: Reader, stock: Stock) -> Text {
  item = declared.trip.items[stock.item]
  number = stock.amount.exact_text()
  owners: List<Text> = match stock.owner.map(person => declared.trip.people[person]) {
    some(name) => ["{name} has", "each {name} has"]
    none => ["we have"]
  }

  units: List<Text> = match item.unit {
    some(unit) => [" {unit.name}", " {unit.name} of", " {unit.name}s"]
    none => [""]
  }

  // The reader gives amounts in their lowest terms.
  meant = Stock { ..stock, amount: amount.ratio(stock.amount.numerator, stock.amount.denominator) }
  for owner in owners {
    for quantity in [number, "0{number}"].flat_map(digits => units.map(unit => digits + unit)) {
      for ending in ["", "."] {
        text = "{owner} {quantity} {item.name}{ending}"
        if declared.reads_as(text, meant) { return text }
      }
    }
  }

  fail Mistake(
    "\"{owners[0]} {number}{units[0]} {item.name}\" would be misread: rename what it's mistaken for"
  )
}
