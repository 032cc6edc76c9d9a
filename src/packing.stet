// Works out how much of an item to pack. This is the only place where a consumable is rounded up
// to whole pieces.
part lemmas/packing

import ./amount { Amount, Scale }
import ./demand { Demand }
import ./trip { Item, PersonId, RuleId }

// All that the family packs of an item, or that one person packs of a personal item.
pub data Lot {
  owner: PersonId?,
  used: Demand?,
  spare: Demand?,
  margin: Amount,
  to_pack: Amount,
  to_use: Amount,             // What would be packed with no spares and no margin.
  spares_and_margin: Amount,  // The rest of what's packed, after rounding.
}

// Returns the rules that called for some of it, in the files' order.
pub fn Lot.rules(self) -> List<RuleId> {
  Set.of(rules_of(@used) + rules_of(@spare)).keys().sorted()
}

fn rules_of(wanted: Demand?) -> List<RuleId> { (wanted?.needs else []).map(need => need.rule) }

fn amount_of(wanted: Demand?) -> Amount { wanted?.amount else amount.whole(0) }

pub spec fn Lot.fits(self, scale: Scale) -> Bool {
  scale.fits(amount_of(@used))
    and scale.fits(@margin)
    and scale.fits(amount_of(@spare))
    and scale.fits(@to_pack)
    and scale.fits(@to_use)
}

// Whether `margin` is the item's percentage of `used`, with the denominators multiplied out.
spec fn is_margin(margin: Amount, item: Item, used: Amount) -> Bool {
  opaque
  percent = item.percent_extra else return margin.numerator == 0
  margin.numerator * used.denominator * percent.denominator * 100
    == used.numerator * percent.numerator * margin.denominator
}

spec fn rounded_parts(item: Item, parts: Int, scale: Scale) -> Int {
  opaque

  claim result >= parts

  if item.unit is none { parts.ceil_div(scale.parts_in_one) * scale.parts_in_one } else { parts }
}

// Whether the use and the margin are added exactly, and only then rounded up. The spares are
// rounded up by themselves, and come on top.
pub spec fn Lot.is_added_up(self, item: Item) -> Bool {
  opaque
  used = amount_of(@used)
  spare = amount_of(@spare)
  is_margin(@margin, item, used) and every scale: Scale {
    if scale.fits(used) and scale.fits(@margin) and scale.fits(spare) {
      scale.fits(@to_pack)
        and scale.parts(@to_pack)
          == rounded_parts(item, scale.parts(used) + scale.parts(@margin), scale)
            + rounded_parts(item, scale.parts(spare), scale)
        and scale.parts(@to_use) == rounded_parts(item, scale.parts(used), scale)
        and scale.parts(@to_use) + scale.parts(@spares_and_margin) == scale.parts(@to_pack)
    }
  }
}

// Whether the spares are all still there once all that's for use has been taken, with the whole of
// any piece that's begun.
pub spec fn Lot.leaves_spares(self) -> Bool {
  opaque
  every scale: Scale {
    if scale.fits(amount_of(@used)) and scale.fits(@margin) and scale.fits(amount_of(@spare)) {
      scale.parts(@to_use) >= scale.parts(amount_of(@used))
        and scale.parts(@to_pack) - scale.parts(@to_use) >= scale.parts(amount_of(@spare))
    }
  }
}

spec fn Lot.is_one_owners(self) -> Bool {
  (@used is not none or @spare is not none)
    and (if @used is some(used) { used.owner == @owner })
    and if @spare is some(spare) { spare.owner == @owner }
}

// Whether each owner has one lot, and nobody's use or spares are in another's.
pub spec fn are_by_owner(all: [Lot]) -> Bool {
  opaque
  all.all_distinct(lot => lot.owner) and all.all(lot => lot.is_one_owners())
}

// Pairs each owner's use of an item with their spares of it.
pub fn lots(item: Item, demands: [Demand], spares: [Demand]) -> List<Lot> {
  proved require demands.all_distinct(each => each.owner), spares.all_distinct(each => each.owner)
  claim if succeeds {
    result.all(lot => lot.is_added_up(item) and lot.leaves_spares())
  }

  claim if succeeds { are_by_owner(result) }
  claim if succeeds { identical(result.filter_map(lot => lot.used), demands) }
  claim if succeeds { are_same(result.filter_map(lot => lot.spare), spares) }

  var unpaired = Map.of(spares, spare => (spare.owner, spare))
  var paired = List<Lot>()
  for done, used in demands {
    invariant paired.size == done and every i, lot in paired { lot.owner == demands[i].owner }
    invariant identical(paired.filter_map(lot => lot.used), demands[..done])
    invariant every owner, spare in unpaired { spare.owner == owner and is_among(spare, spares) }

    paired.push(lot_of(item, used.owner, used, unpaired.swap_remove(used.owner)))
  }

  for owner, spare in unpaired {
    invariant paired.all(lot => lot.is_one_owners() and not _rest.has(lot.owner))
    invariant every lot in paired {
      if lot.spare is some(one) { is_among(one, spares) }
    }

    invariant every one in spares {
      (_rest.has(one.owner) and identical(unpaired.get(one.owner), some(one)))
        or has_spare(paired, one)
    }

    paired.push(lot_of(item, owner, none, spare))
  }

  paired
}

fn lot_of(item: Item, owner: PersonId?, take used: Demand?, take spare: Demand?) -> Lot {
  claim if succeeds { result.is_added_up(item) and result.leaves_spares() }
  claim if succeeds {
    result.owner == owner
      and identical(result.used, old used)
      and identical(result.spare, old spare)
  }

  margin = margin_on(item, amount_of(used))
  with_margin = amount.total([amount_of(used), margin])

  // Spares are whole pieces of their own, since a piece that's begun doesn't come home.
  to_pack = amount.total([rounded(item, with_margin), rounded(item, amount_of(spare))])
  to_use = rounded(item, amount_of(used))
  prove every scale: Scale {
    if scale.fits(amount_of(used)) and scale.fits(margin) {
      scale.fits(with_margin)
        and scale.parts(with_margin) == scale.parts(amount_of(used)) + scale.parts(margin)
    }
  }

  prove every scale: Scale {
    if scale.fits(amount_of(used)) and scale.fits(margin) and scale.fits(amount_of(spare)) {
      scale.parts(to_use) + scale.parts(amount_of(spare)) <= scale.parts(to_pack)
    }
  } by {
    rounding_keeps_order(item, scale.parts(amount_of(used)), scale.parts(with_margin), scale)
  }

  Lot {
    owner,
    used,
    spare,
    margin,
    to_pack,
    to_use,
    spares_and_margin: to_pack.excess_over(to_use),
  }
}

fn margin_on(item: Item, used: Amount) -> Amount {
  claim if succeeds { is_margin(result, item, used) }

  percent = item.percent_extra else return amount.whole(0)
  used.times(percent.divided_by(amount.whole(100)))
}

// A counted thing is packed in whole pieces, so 2.5 eggs are 3.
fn rounded(item: Item, exact: Amount) -> Amount {
  // We never pack less than we need.
  claim result.numerator * exact.denominator >= exact.numerator * result.denominator

  // Nor do we pack more, except to make up a last whole piece.
  claim if item.unit is none {
    result.denominator == 1 and (result.numerator - 1) * exact.denominator < exact.numerator
  } else {
    result == exact
  }

  claim every scale: Scale {
    if scale.fits(exact) {
      scale.fits(result) and scale.parts(result) == rounded_parts(item, scale.parts(exact), scale)
    }
  }

  if item.unit is none { amount.whole(exact.rounded_up()) } else { exact }
}
