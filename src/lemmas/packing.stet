// Helps to show that rounding and pairing lose nothing.
part of packing

proof fn rounding_keeps_order(item: Item, less: Int, more: Int, scale: Scale) {
  require less <= more
  claim rounded_parts(item, less, scale) <= rounded_parts(item, more, scale)
}

// Whether two lists have the same demands, in any order.
pub spec fn are_same(these: [Demand], those: [Demand]) -> Bool {
  these.all(one => is_among(one, those)) and those.all(one => is_among(one, these))
}

spec fn is_among(one: Demand, all: [Demand]) -> Bool { all.any(other => identical(one, other)) }

spec fn has_spare(all: [Lot], spare: Demand) -> Bool {
  all.any(lot => identical(lot.spare, some(spare)))
}
