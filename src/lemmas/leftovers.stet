// Says what each step does to the holdings, in parts of a scale.
part of leftovers

spec fn can_be_packed(item: Item, had: [Stock], lots: [Lot], packages: Int) -> Bool {
  lots.all_distinct(lot => lot.owner)
    and lots.all(lot => lot.leaves_spares() and (lot.owner is not none) == item.is_personal)
    and every scale: Scale {
      if fits_all(scale, item, lots, had) { shopping.will_do(scale, packages, item, lots, had) }
    }
}

spec fn all_fit(scale: Scale, holdings: Holdings) -> Bool {
  every _, each in holdings { scale.fits(each) }
}

spec fn all_held(scale: Scale, holdings: Holdings) -> Int {
  holdings.values().sum(each => scale.parts(each))
}

spec fn held(scale: Scale, holdings: Holdings, owner: PersonId?) -> Int {
  if holdings.get(owner) is some(each) { scale.parts(each) } else { 0 }
}

spec fn can_give(scale: Scale, holdings: Holdings, shares: [Amount]) -> Bool {
  all_fit(scale, holdings)
    and shares.all(share => scale.fits(share))
    and shares.sum(share => scale.parts(share)) <= held(scale, holdings, none)
}

spec fn is_dealt(
  scale: Scale,
  before: Holdings,
  now: Holdings,
  lots: [Lot],
  shares: [Amount],
) -> Bool {
  all_fit(scale, now)
    and all_held(scale, now) == all_held(scale, before)
    and held(scale, now, none)
      == held(scale, before, none) - shares.sum(share => scale.parts(share))
    and (every owner: PersonId? {
      if owner is not none { held(scale, now, owner) >= held(scale, before, owner) }
    })
    and every i, share in shares {
      i < lots.size
        and held(scale, now, lots[i].owner)
          >= held(scale, before, lots[i].owner) + scale.parts(share)
    }
}

spec fn can_use(scale: Scale, holdings: Holdings, lots: [Lot]) -> Bool {
  all_fit(scale, holdings) and every lot in lots {
    scale.fits(lot.to_use) and scale.parts(lot.to_use) <= held(scale, holdings, lot.owner)
  }
}

spec fn is_used_up(scale: Scale, before: Holdings, now: Holdings, item: Item, lots: [Lot]) -> Bool {
  all_fit(scale, now)
    and all_held(scale, now) == all_held(scale, before) - lots.sum(lot => used_up(scale, item, lot))
    and every owner: PersonId? {
      held(scale, now, owner) == held(scale, before, owner) - used_up_by(scale, item, lots, owner)
    }
}

spec fn is_changed_by(
  scale: Scale,
  before: Holdings,
  now: Holdings,
  owner: PersonId?,
  parts: Int,
) -> Bool {
  all_fit(scale, now)
    and all_held(scale, now) == all_held(scale, before) + parts
    and every each: PersonId? {
      held(scale, now, each) == held(scale, before, each) + if each == owner { parts } else { 0 }
    }
}
