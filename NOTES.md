# Notes

## Open questions
- **Whose is a personal item once it has been dealt out?** Here what's bought for someone, or given to them from `we have`, is theirs in the leftovers, and only the rest is the family's. So a used toothbrush never goes to someone else next time (rule 4), but nor does a family towel. The alternative is to put whatever came from `we have` back there, and keep only what was bought.
- **May leftovers have more than three decimal places?** Here they're exact, as in `0.0625 l` or `200/3 g`, since the next trip is planned from them. Rounding up, as the lists do, could leave that trip short, and rounding down could buy a package too many (rule 5). The alternative is to round down, which is easier to read.

## Rules that must always hold
1. Nothing is forgotten: whatever our plans need, and whatever that needs in turn, is on the packing list with its reason.
2. We never run out: a consumable's needs add up exactly, across the whole trip.
3. There's enough gear at every moment, counting what's still drying, and apart from spares no more than the busiest moment needs. For shared and plain personal gear, that's the busiest moment of any choice of its needs that don't overlap.
4. Nobody has to share a personal item.
5. We buy enough, and not one package too many: rounding up to packages comes once, after all needs are combined.
6. A mistake in our files is pointed out, and never silently shortens a list.
7. One more need for shared or plain personal gear never lowers how many of it we pack.
8. Whoever is in the canoe gets what the canoe's rules call for, however the canoes were counted.
9. A rule about an item never misses it because of a plural, and a regular plural of an item's name never changes an amount.
10. Spares and margins never change what's counted for use, so asking for one never shortens a list.
11. If the trip goes to plan, every spare comes home unused, even after the busiest moment, and even if we asked for part of one.
12. Whatever a spare needs is on the packing list or in a warning. For spares, this takes the place of rule 1.
13. The leftovers can be read back as they are, with the same declarations and people.
14. No gear that we had or bought is missing from the leftovers.
15. A property that we wrote on an item's line either takes effect or is pointed out.
16. The order of our unit lines, or of their files, never changes an amount.

## Other rules that a user would notice
- A shared thing, such as a lantern, serves everything that needs it at the same time, so its largest need counts and not their sum.
- Gear is free again in the minute that its use, or its drying, ends.
- In the "busiest on" line for shared or plain personal gear, the minute is the first that takes them all, "in use" is the largest need at that minute, and the rest are "not ready again yet".
- Parts of a reusable item combine across activities at the same time, and its own rules then apply to whole pieces: five people in tents for four bring pegs for two tents.
- Needs for reusable gear that have the same times, and come to whole pieces, keep those pieces to themselves. Of other pieces, the last to be taken is the first to be put down.
- The people who use an item are those whom it was needed for. Gear that isn't personal, and is counted `per` a group or a person, is needed for everyone who uses the rule's subject in that timetable entry. Someone who's counted uses their own piece, if the weather gives them one, and the rest use everyone's. An entry with nobody to count gets none.
- An item's need that says `per` or `for` someone goes by people, and not by pieces: `a ski needs a strap for children` is one strap for each child.
- Gear needs other things only while it's in use, and not while it dries.
- Gear uses a consumable that has no rate once each time that a piece is taken into use. Shared gear isn't taken again while it's still in use.
- A counted consumable's rules apply to each piece (a bun for each sausage). A measured one's apply once each time that it's used (a filter for each brew of coffee).
- A line with two activities, such as `Sat 10:00 to 12:00 hiking, fishing`, is two timetable entries.
- Needs for a measured consumable that have the same times are one use within a timetable entry, and separate uses in separate entries. That also holds where they come through a counted consumable, or through a reusable pot of each entry's own.
- Entries with the same times that reach a measured consumable only through one shared pot are one use between them. If they pool parts of reusable pots, they're a use each, but no more uses than there are pots.
- A need for shared gear isn't multiplied by the pieces that have it: three tents need one mallet.
- Two rules that call for the same reusable item at the same time add up, even within one activity.
- Someone who uses a thing for two activities at once counts once for its reusable needs per person, and twice for its consumable ones.
- A spare need is as large, and lasts as long, as it would without `spare`. So `10 g spare fuel per hour` is 20 g that stands by for all of a two-hour use.
- A spare's own rules see it as they would see the same needs in use: whole pieces of gear, the exact amount of a counted consumable, and each use of a measured one.
- A spare skips a rule that goes by time or by people even if that rule says `spare`.
- Where the shared or plain personal gear that's packed for use covers a spare's need, the rule isn't quoted for that spare, and that gear's own rules apply only to its use.
- One more spare never lowers its own item or takes anything off a list, but it can regroup the other spares, and so lower something further down. If a kettle uses coffee and coffee needs a filter, one spare kettle all trip and a second at breakfast are two filters, while two all trip are one. Once parts of a reusable spare make whole pieces, each has only the weather of its own times.
- A rule that a spare skips, and whose weather is unknown, is listed with the lines about the forecast only if its item is missing from the packing list.
- `spare` belongs only in a need. `we have a spare stove` is a mistake, unless an item has that name.
- A personal consumable's margin and spares are worked out, and rounded up, for each person.
- Rules that go round in a circle are refused, even if this trip doesn't use them, or they only ask for spares.
- A circle of units is one mistake, which quotes just the lines in the circle. A unit that's defined by its own plural, as in `unit cup = 2 cups`, is a circle too.
- A timetable entry has to lie within the trip, and a forecast has to overlap it. Whole days and `daily` times are cut to fit.
- Where forecasts overlap, all of them count. Weather that they don't name is taken not to happen, but a temperature that they don't give is unknown.
- A rule doesn't apply while its weather is unknown. That gets a warning, and the exit code is still 0.
- A pack of a counted personal item, such as four toothbrushes, is dealt out. A package of a measured one, such as a tube of lip balm, goes whole to one person.
- What one person owns of a personal item never goes to another. What's under `we have` is dealt out. If it's measured and has a package, that's taken to be full packages and at most one open one.
- The family's open package of something personal goes to the first person in the heading for whom it takes the place of a full one. If there's nobody like that, it stays the family's.
- Two items, groups, activities or kinds of weather whose names differ only as singular and plural are a mistake, and so is a person who's named like a group. Two such units are different things.
- In a name with `of` more than once, a plural may come before any of them, as in `out of date cans of beans`.
- A name that could be the singular or the plural of two items, as `scarf` is of `scarfs` and `scarves`, is a mistake where it's used. So is a rule's subject that could be an item or an activity.
- An item with no package is bought in whole pieces or whole units.
- Except in the leftovers, amounts and margins are shown to three decimal places, rounded up. Items are listed in the order of their declarations.
- If a statement of leftovers would be misread, it's spelled another way: `06 pack` if there's also an item called `6 pack`, `2 cup of rice` or `2 cups rice` if there's one called `cup rice`, `each We has` for a person called We, and with one more full stop after a name that ends in one. If none of those will do, it's a mistake, and nothing is printed.
- So that several people aren't taken for one, a person's name can't begin with a digit, or have the word `and` or a mark such as `&`, `;`, `/` or `+`. After `people`, a lone name of several words is a mistake too.
- Marks don't hide a property in a name, so `towel (dries in 6 hours)` and `egg (50% extra)` are mistakes. A package's name can't have a property in it either.
- Lines end with LF or CR LF. Any other line ending between two statements is a mistake, even after a comment.
- Statements of what we have add up, but a file that's named twice on the command line counts once.
- Mistakes in declarations are reported before, and in place of, those in the statements that could depend on them.
