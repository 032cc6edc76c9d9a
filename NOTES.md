# Notes

## Rules that must always hold
1. Nothing is forgotten: whatever our plans need, and whatever that needs in turn, is on the packing list with its reason. Whoever is in the canoe gets what the canoe's rules call for, however the canoes were counted. What a spare needs may be in a warning instead.
2. We never run out: a consumable's needs add up exactly, across the whole trip.
3. There's enough gear at every moment, counting what's still drying, and apart from spares no more than the busiest moment needs. For shared and plain personal gear, that's the busiest moment of any choice of its needs that don't overlap, and one more need never lowers how many of it we pack.
4. Nobody has to share a personal item.
5. We buy enough, and not one package too many: rounding up to packages comes once, after all needs are combined.
6. A mistake in our files is pointed out, and never silently shortens a list. So a property that we wrote on an item's line either takes effect or is pointed out.
7. A rule about an item never misses it because of a plural, and a regular plural of an item's name never changes an amount.
8. The order of our unit lines, or of their files, never changes an amount.
9. Spares and margins never change what's counted for use, so asking for one never shortens a list.
10. If the trip goes to plan, the leftovers have all the gear that we had or bought. Every spare comes home unused, even after the busiest moment, and even if we asked for part of one.
11. The leftovers can be read back as they are, with the same declarations and people.

## Other rules that a user would notice

### Gear
- Gear is free again in the minute that its use, or its drying, ends.
- Parts of a reusable item combine across activities at the same time, and its own rules then apply to whole pieces: five people in tents for four bring pegs for two tents. Needs that have the same times, and come to whole pieces, keep those pieces to themselves. Of other pieces, the last to be taken is the first to be put down.
- Gear needs nothing while it dries. It uses a consumable that has no rate once each time that a piece is taken into use.
- A need for shared gear isn't multiplied by the pieces that have it: three tents need one mallet.

### People
- The people who use an item are those whom it was needed for. Where `per` counts gear that isn't personal, someone who's counted uses their own piece, if the weather gives them one, and the rest of that timetable entry use everyone's.
- An item's need that says `per` or `for` someone goes by people, and not by pieces: `a ski needs a strap for children` is one strap for each child. Someone who uses the item for two activities at once counts once for its reusable needs, and twice for its consumable ones.

### Consumables
- A counted consumable's rules apply to each piece, so there's a bun for each sausage.
- Needs for a measured consumable that have the same times are one use within a timetable entry, and separate uses in separate entries. That also holds where they come through a counted consumable, or through a reusable pot of each entry's own. Entries that reach it only through one shared pot are one use between them. If they pool parts of reusable pots, they're a use each, but no more uses than there are pots.
- A personal consumable's margin and spares are worked out, and rounded up, for each person.

### Spares
- `spare` belongs only in a need. `we have a spare stove` is a mistake, unless an item has that name.
- A spare need is as large, and lasts as long, as it would without `spare`. So `10 g spare fuel per hour` is 20 g that stands by for all of a two-hour use.
- A spare's own rules see it as they would see the same needs in use: whole pieces of gear, the exact amount of a counted consumable, and each use of a measured one.
- A spare skips a rule that goes by time or by people even if that rule says `spare`. If that rule's weather is unknown, it's listed with the lines about the forecast only if its item is missing from the packing list.
- Where the shared or plain personal gear that's packed for use covers a spare's need, the rule isn't quoted for that spare, and that gear's own rules apply only to its use.
- One more spare never lowers its own item or takes anything off a list, but it can regroup the other spares, and so lower something further down. If a kettle uses coffee and coffee needs a filter, one spare kettle all trip and a second at breakfast are two filters, while two all trip are one. Once parts of a reusable spare make whole pieces, each has only the weather of its own times.

### The timetable and the forecast
- A line with two activities, such as `Sat 10:00 to 12:00 hiking, fishing`, is two timetable entries.
- A timetable entry has to lie within the trip, and a forecast has to overlap it. Whole days and `daily` times are cut to fit.
- Where forecasts overlap, all of them count. Weather that they don't name is taken not to happen, but a temperature that they don't give is unknown.

### Shopping
- Statements of what we have add up, but a file that's named twice on the command line counts once.
- What `we have` of a personal item is dealt out, and so is a pack of a counted one, such as four toothbrushes.
- The family's open package of something personal and measured goes to the first person in the heading for whom it takes the place of a full one. If there's nobody like that, it stays the family's.

### Names
- Two groups, activities or kinds of weather whose names differ only as singular and plural are a mistake, as two such items are. So is a person who's named like a group.
- In a name with `of` more than once, a plural may come before any of them, as in `out of date cans of beans`.
- A name that could be the singular or the plural of two items, as `scarf` is of `scarfs` and `scarves`, is a mistake wherever it's used, except after `--why`. So is a rule's subject that could be an item or an activity.
- So that several people aren't taken for one, a person's name can't begin with a digit, or have the word `and` or a mark such as `&`, `;`, `/` or `+`. After `people`, a lone name of several words is a mistake too.
- Marks don't hide a property in a name, so `towel (dries in 6 hours)` and `egg (50% extra)` are mistakes. A package's name can't have a property in it either.

### Mistakes
- Rules that go round in a circle are refused, even if this trip doesn't use them, or they only ask for spares. A circle of units is one mistake, which quotes just the lines in the circle. A unit that's defined by its own plural, as in `unit cup = 2 cups`, is a circle too.
- Lines end with LF or CR LF. Any other line ending between two statements is a mistake, even after a comment.
- Mistakes in declarations are reported before, and in place of, those in the statements that could depend on them.

### What's printed
- Items are listed in the order of their declarations. Except in the leftovers, amounts and margins are shown to three decimal places, rounded up.
- A warning leaves the exit code at 0.
- In the "busiest on" line for shared or plain personal gear, "in use" is the largest need at that minute, and the rest are "not ready again yet".
- If a statement of leftovers would be misread, it's spelled another way: `06 pack` if there's also an item called `6 pack`, `2 cup of rice` or `2 cups rice` if there's one called `cup rice`, `each We has` for a person called We, and with one more full stop after a name that ends in one. If none of those will do, it's a mistake, and nothing is printed.
