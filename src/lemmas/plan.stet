// Shows that what holds of the expansion holds of the entries that are made from it.
part of plan

spec fn Entry.is_from(self, expansion: Expansion) -> Bool {
  identical(@demands(), expansion.demands_for(@item))
    and packing.are_same(@spares(), expansion.spares_for(@item))
}

spec fn are_entries_of(entries: [Entry], expansion: Expansion) -> Bool {
  entries.all(entry => entry.is_from(expansion)) and every id: ItemId {
    if expansion.demands_for(id).size > 0 or expansion.spares_for(id).size > 0 {
      entries.any(entry => entry.item == id)
    }
  }
}

proof fn rules_are_followed(plan: Plan, expansion: Expansion, trip: Trip) {
  require are_entries_of(plan.entries, expansion), expansion.follows_rules(trip)
  claim plan.forgets_nothing(trip)
}

proof fn spares_are_complete(plan: Plan, expansion: Expansion, trip: Trip) {
  require are_entries_of(plan.entries, expansion), expansion.has_complete_spares(trip)
  require plan.unmet == expansion.unmet
  claim plan.has_complete_spares(trip)
}

proof fn needs_are_their_owners(entries: [Entry], expansion: Expansion, trip: Trip) {
  require are_entries_of(entries, expansion), expansion.is_right_for(trip)
  claim every entry in entries {
    every each in entry.demands() + entry.spares() {
      (each.owner is not none) == expand.is_personal(trip, entry.item)
        and each.needs.all(
          need => need.usage.owner == each.owner and expand.has_true_causes(trip, need.usage)
        )
    }
  }
}
