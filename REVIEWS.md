# Reviews

## 2027-01-08, at de9f15d

Two small bugs, both with names that differ by a plural. I found nothing wrong in the arithmetic, or in reading leftovers back.

### What I tried
- About 50 trips by hand: odd names of items and people, fractions, drying, weather, spares, open tubes, the years 0000 and 9999, and the largest numbers.
- 6,000 random trips with six people and times to the minute. Shuffling the lines changed no amount, and the leftovers were always read back unchanged.
- 4,000 runs of five trips in a row, in US and metric units, each planned from the last one's leftovers. None ran out of digits.
- 4,000 copies of the example with a word or two damaged. None crashed.
- A file named twice, linked or copied, leftovers piped into the next run, a folder for a file, and a full disk.
- 500 people for two months, with hourly forecasts or a bedtime for each tent. The slowest took 1.5 s.

Each input below also has `trip T: 2027-07-09 17:00 to 2027-07-11 14:00` and `person Ann`.

### Bugs
**1. The order of two `unit` lines changes an amount, with no warning.**

```
unit c = 240 ml
unit load = 2 cs
unit cs = 12 l
consumable water: measured in l
trip needs 1 load water
```

The right answer is 24 l. README.md says that statements may come in any order, and NOTES.md that two units whose names differ as singular and plural are different things. The program packs 0.48 l, and exits with 0. With the second and third lines swapped, it packs 24 l.

**2. `--why` takes a name that fits two items, and can say that a packed item isn't needed.**

```
personal scarfs, scarves
trip needs scarves
```

`--why scarf` should be a mistake, with exit code 1. NOTES.md says that this very name is a mistake where it's used, and in a rule it is one. The program prints `scarfs: not needed, since no rule calls for it`, and exits with 0, though Ann's list has scarves.

### For the owner to decide
Each of these follows a written rule, and could still leave a family short. All but the last exit with 0 and no warning.

1. **Part of a spare can be used up.** With `consumable gas cartridge` and `trip needs 1/2 gas cartridge, 1/2 spare gas cartridge`, one is packed and none is left over. `a spare gas cartridge per 4 people` does the same for two people. Use and spares are added before they're rounded up, and then the use takes a whole piece. Both were asked for, but together they break rule 11, that every spare comes home unused. Should counted spares be whole pieces of their own, as spare gear is? A whole number of spares is safe.
2. **`--leftovers > home.pack` loses what we have.** If home.pack says `we have 2 stoves, a sled` and the trip needs a stove, it ends up as `we have 1 stove`, which looks sound. Naming both the old file and the new one counts things twice, as `*.pack` would. README.md warns of both. Should an empty file get a warning?
3. **A `#` in a name drops the rest of the line.** `consumable filter #4` with `brewing needs a filter #4, 20 g coffee` packs no coffee, and `people Kid #1, Kid #2` is one person. Should a `#` just before a digit be a mistake (rule 6)?
4. **Children on their own get no canoe and no life jackets.** With `paddling needs a canoe per adult` and `a canoe needs a life jacket`, an entry `paddling with children` gives `Nothing to pack.` Should an entry with nobody to count get a warning?
5. **Asking for a swimsuit loses a towel.** With `swimming needs a swimsuit` and `a swimsuit needs a towel`, both plain `personal`, two swims an hour apart take two towels that dry in 6 hours. Add `trip needs a swimsuit`, and there's one. It's README.md's grill that's lit only once, but here it lowers gear.
6. **A missing colon takes someone out of a group.** `person Cy child` is a person called Cy child, who gets nothing that's `per child`. Should a name that ends in a group's name be a mistake?
7. **A forecast with only a temperature counts as dry,** so `a raincoat if rain` is left out.
8. **Two open tubes count as a full one.** `we have 3 g balm` and `we have 2 g balm` cover one person's 5 g, if it's sold by the tube of 5 g.
9. **Someone who misses a trip loses their things from the leftovers.** `Ben has 2 towel` is a mistake if Ben isn't coming. Taking the line out, as README.md suggests, means that his towels are bought again the time after.
