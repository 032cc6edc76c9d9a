# Reviews

## 2027-01-08, at de9f15d

Two small bugs, both with names that differ by a plural. I found nothing wrong in the arithmetic, or in reading leftovers back.

### What I tried
- About 50 trips by hand: odd names of items and people, fractions, drying, weather, spares, open tubes, the years 0000 and 9999, and the largest numbers.
- 6,000 random trips with six people and times to the minute. Shuffling the lines changed no amount, and the leftovers were always read back unchanged.
- 4,000 runs of five trips in a row, in US and metric units, each planned from the last one's leftovers. None ran out of digits.
- 4,000 copies of the example with a word or two damaged. None crashed.
- A file named twice, linked or copied, leftovers piped into the next run, a folder for a file, and a full disk.
- 500 people for two months, with hourly forecasts or a bedtime for each tent. The slowest took 1.5 s.

Each input below also has `trip T: 2027-07-09 17:00 to 2027-07-11 14:00` and `person Ann`.

### Bugs
**1. The order of two `unit` lines changes an amount, with no warning.**

```
unit c = 240 ml
unit load = 2 cs
unit cs = 12 l
consumable water: measured in l
trip needs 1 load water
```

The right answer is 24 l. README.md says that statements may come in any order, and NOTES.md that two units whose names differ as singular and plural are different things. The program packs 0.48 l, and exits with 0. With the second and third lines swapped, it packs 24 l.

**2. `--why` takes a name that fits two items, and can say that a packed item isn't needed.**

```
personal scarfs, scarves
trip needs scarves
```

`--why scarf` should be a mistake, with exit code 1. NOTES.md says that this very name is a mistake where it's used, and in a rule it is one. The program prints `scarfs: not needed, since no rule calls for it`, and exits with 0, though Ann's list has scarves.

### For the owner to decide
Each of these follows a written rule, and could still leave a family short. All but the last exit with 0 and no warning.

1. **Part of a spare can be used up.** With `consumable gas cartridge` and `trip needs 1/2 gas cartridge, 1/2 spare gas cartridge`, one is packed and none is left over. `a spare gas cartridge per 4 people` does the same for two people. Use and spares are added before they're rounded up, and then the use takes a whole piece. Both were asked for, but together they break rule 11, that every spare comes home unused. Should counted spares be whole pieces of their own, as spare gear is? A whole number of spares is safe.
2. **`--leftovers > home.pack` loses what we have.** If home.pack says `we have 2 stoves, a sled` and the trip needs a stove, it ends up as `we have 1 stove`, which looks sound. Naming both the old file and the new one counts things twice, as `*.pack` would. README.md warns of both. Should an empty file get a warning?
3. **A `#` in a name drops the rest of the line.** `consumable filter #4` with `brewing needs a filter #4, 20 g coffee` packs no coffee, and `people Kid #1, Kid #2` is one person. Should a `#` just before a digit be a mistake (rule 6)?
4. **Children on their own get no canoe and no life jackets.** With `paddling needs a canoe per adult` and `a canoe needs a life jacket`, an entry `paddling with children` gives `Nothing to pack.` Should an entry with nobody to count get a warning?
5. **Asking for a swimsuit loses a towel.** With `swimming needs a swimsuit` and `a swimsuit needs a towel`, both plain `personal`, two swims an hour apart take two towels that dry in 6 hours. Add `trip needs a swimsuit`, and there's one. It's README.md's grill that's lit only once, but here it lowers gear.
6. **A missing colon takes someone out of a group.** `person Cy child` is a person called Cy child, who gets nothing that's `per child`. Should a name that ends in a group's name be a mistake?
7. **A forecast with only a temperature counts as dry,** so `a raincoat if rain` is left out.
8. **Two open tubes count as a full one.** `we have 3 g balm` and `we have 2 g balm` cover one person's 5 g, if it's sold by the tube of 5 g.
9. **Someone who misses a trip loses their things from the leftovers.** `Ben has 2 towel` is a mistake if Ben isn't coming. Taking the line out, as README.md suggests, means that his towels are bought again the time after.

## 2027-01-08, a second look, at 59724d0

Three more bugs, all in reading names. The first two shorten a list with no warning. I found nothing wrong in the arithmetic.

### What I tried
- About 45 trips by hand: slips of punctuation, names with `of` or a full stop, names in other scripts, rules from one kind of item to another, and the gaps that README.md and NOTES.md name.
- 1,500 random trips against a minute-by-minute model of my own, with up to nine people, overlapping entries and forecasts, rates, margins and tubes. Some crossed New Year, a leap day or the start of 1970. The fuel to buy, the consumables left over and whether there was a warning all agreed exactly. Gear was never below its busiest minute, but that model leaves out drying.
- Files in UTF-16 and Latin-1, or with CR endings, which are refused. A byte-order mark with CR LF, and a file name that isn't UTF-8, which work.
- Camps of up to 500 people, where gear that's needed all trip is also needed by many short entries. See question 8.

Each input below also has `trip T: 2027-07-09 17:00 to 2027-07-11 14:00` and `people Ann, Ben`.

### Bugs
**1. A comma in place of a declaration's colon loses the property, with no warning.**

```
activity swimming
personal towel, dries in 6 hours
swimming needs a towel
Sat 10:00 to 11:00 swimming
Sat 15:00 to 16:00 swimming
```

This should be a mistake, or else give two towels each, as it does with a colon. Rule 6 says that a mistake never silently shortens a list. The program packs one towel each, and exits with 0. In the same way, `consumable egg, 50% extra` with `trip needs 8 eggs` packs 8 and not 12, and `consumable egg, sold by the box of 6` buys single eggs.

**2. A name with `of` in it can't have its plural at the end, and a rule can miss it for that.**

```
consumable cream of tomato soup
shared can opener
trip needs 2 cream of tomato soups
a cream of tomato soup needs a can opener
```

The right answer is two soups and a can opener, since README.md says that regular plurals are understood. The program says `no item called "cream of tomato soups" is declared`, and exits with 1.

Now add that name to the first line, as the message invites. That should be a mistake, as `consumable tomato soup, tomato soups` is. The program packs two soups and no can opener, and exits with 0. Rule 9 says that a rule never misses an item because of a plural.

**3. A name that ends in a full stop is refused, though it's spelled just as it was declared.**

```
person Cy Jr.
personal hat
Cy Jr. has a hat
```

This should be read, since NOTES.md allows for a name that ends in a full stop. The program says `no person or group called "Cy Jr." is declared`, and exits with 1. It also refuses `Sat hiking with P.J.` after `person P.J.: child`, and `sold by the tin of 4 oz.` after `unit oz. = 28 g`. README.md doesn't say that a full stop at the end of a line is special.

### For the owner to decide
All but the last exit with 0 and no warning, and could leave a family short.

1. **Six sausages get two buns, if buns are personal.** With `consumable sausage`, `personal consumable bun`, `3 sausages per person` and `a sausage needs a bun`, each person gets one bun. If sausages are personal too, each gets three. Likewise two `reusable` headlamps for Ann get one set of personal batteries. README.md says that a personal item is for each person, but NOTES.md says "a bun for each sausage". Which should win?
2. **Part of a counted consumable brings only part of what it needs.** `trip needs a cake mix per 8 people` and `a cake mix needs 3 eggs` pack a whole mix and one egg. The leftovers then count the whole mix as used. Should its rules see whole pieces, as gear's do?
3. **A cool box is cold only at breakfast.** In the example, `milk needs a cool box`. With two breakfasts of 45 minutes, `a cool box uses 2 kg ice per day` packs 125 g, where the whole trip takes 3.75 kg. Should README.md say to write `trip needs a cool box` for whatever stores food?
4. **Asking for a towel still loses a towel, if it's `reusable`.** With `personal reusable towel: dries in 6 hours` and the swims in bug 1, Ann gets two. Add `Sat swimming with Ann`, and she gets one. A `reusable` radio `per 4 people` that recharges in 6 hours also drops from two to one, when a third person hikes from 09:00 to 17:00 across those two times. Should rule 7 cover reusable gear?
5. **`per day` doesn't count dates.** `trip needs a pill per day for Ann` packs two for Friday to Sunday. `2 sandwiches per person per day` on a six-hour hike is one sandwich between two. README.md does say that a day is 24 hours. Should there be a way to ask for one on each date?
6. **A spare canoe can come without its paddles.** With `trip needs a spare canoe, a paddle` and `a canoe needs a paddle per person`, there's one paddle for two people. One gram of fuel on the list hides the warning for a spare stove in the same way. Should every skipped rule be warned of if none of its subject is packed for use?
7. **Times on a 12-hour clock are taken as they stand.** `daily 6:00 to 7:00 dinner` misses Friday's dinner, and `Sat 10:00 to 2:00 hiking` lasts 16 hours. Should an hour of one digit be a mistake?
8. **One large camp takes gigabytes.** It has `shared lamp`, `reusable charger`, `trip needs a lamp`, `caving needs 2 lamps` and `a lamp needs 2/3 charger`. Its 500 people cave daily for 62 days, in groups of ten, one after another. That took 5 GB and about 5 s, against 0.4 GB with a whole charger. With groups of four, I stopped it at 8 GB. A fortnight for 100 people is instant. Do camps of that size matter?
