// Works out how much of an item to pack. This is the only place where a consumable is rounded up
// to whole pieces.
import ./amount { Amount, Scale }
import ./demand { Demand }
import ./trip { Item, PersonId }

// All that the family packs of an item, or that one person packs of a personal item.
pub data Lot {
  owner: PersonId?,
  used: Demand,
  margin: Amount,
  to_pack: Amount,
  to_use: Amount,    // What would be packed with no margin.
  to_spare: Amount,  // The rest of what's packed.
}

// Whether `margin` is the item's percentage of `used`, with the denominators multiplied out.
spec fn is_margin(margin: Amount, item: Item, used: Amount) -> Bool {
  opaque
  percent = item.percent_extra else return margin.numerator == 0
  margin.numerator * used.denominator * percent.denominator * 100
    == used.numerator * percent.numerator * margin.denominator
}

spec fn rounded_parts(item: Item, parts: Int, scale: Scale) -> Int {
  if item.unit is none { parts.ceil_div(scale.parts_in_one) * scale.parts_in_one } else { parts }
}

// Whether the use and the margin are added exactly, and only then rounded up.
pub spec fn Lot.is_added_up(self, item: Item) -> Bool {
  opaque
  used = @used.amount
  is_margin(@margin, item, used) and every scale: Scale {
    if scale.fits(used) and scale.fits(@margin) {
      scale.fits(@to_pack)
        and scale.parts(@to_pack)
          == rounded_parts(item, scale.parts(used) + scale.parts(@margin), scale)
        and scale.parts(@to_use) == rounded_parts(item, scale.parts(used), scale)
        and scale.parts(@to_use) + scale.parts(@to_spare) == scale.parts(@to_pack)
    }
  }
}

pub fn lots(item: Item, demands: [Demand]) -> List<Lot> {
  claim if succeeds { identical(result.map(lot => lot.used), demands) }
  claim if succeeds { result.all(lot => lot.is_added_up(item)) }

  demands.map(used => lot_of(item, used))
}

fn lot_of(item: Item, used: Demand) -> Lot {
  claim if succeeds { identical(result.used, used) and result.is_added_up(item) }

  margin = margin_on(item, used.amount)
  to_pack = rounded(item, amount.total([used.amount, margin]))
  to_use = rounded(item, used.amount)
  Lot { owner: used.owner, used, margin, to_pack, to_use, to_spare: to_pack.excess_over(to_use) }
}

fn margin_on(item: Item, used: Amount) -> Amount {
  claim if succeeds { is_margin(result, item, used) }

  percent = item.percent_extra else return amount.whole(0)
  used.times(percent.divided_by(amount.whole(100)))
}

// A counted thing is packed in whole pieces, so 2.5 eggs are 3.
fn rounded(item: Item, exact: Amount) -> Amount {
  // We never pack less than we need.
  claim result.numerator * exact.denominator >= exact.numerator * result.denominator

  // Nor do we pack more, except to make up a last whole piece.
  claim if item.unit is none {
    result.denominator == 1 and (result.numerator - 1) * exact.denominator < exact.numerator
  } else {
    result == exact
  }

  if item.unit is none { amount.whole(exact.rounded_up()) } else { exact }
}
