# Notes

## Open questions
- **Can a package of a personal item be split between people?** SPEC.md says both that personal items are never shared and that packages are rounded up once. Here a pack of counted things, such as four toothbrushes, is dealt out, and a package of something measured, such as a tube of lip balm, goes whole to one person.
- **How does "shared" differ from "reusable"?** SPEC.md names both, and only says how to count reusable gear. Here a shared thing, such as a lantern, serves everything that needs it at the same time, so its largest need counts and not their sum.

## Rules that must always hold
1. Nothing is forgotten: whatever our plans need, and whatever that needs in turn, is on the packing list with its reason.
2. We never run out: a consumable's needs add up exactly, across the whole trip.
3. There's enough gear at every moment, counting what's still drying, and no more than the busiest moment needs.
4. Nobody has to share a personal item.
5. We buy enough, and not one package too many: rounding up comes once, after all needs are combined.
6. A mistake in our files is pointed out, and never silently shortens a list.
