# packlist

`packlist` is a command that works out what to pack and what to buy for a camping trip. You write down once that pancakes need a stove, that a stove burns fuel and that a towel takes hours to dry. Then you give it a trip's people, forecast and timetable, and it prints a packing list and a shopping list, with the reason for every item.

## A first trip

Save this as `weekend.pack`. It declares some names, gives three rules, and then describes one trip.

```
activity pancakes, swimming
group swimmer
reusable stove
consumable fuel: sold by the canister of 230 g
personal towel: dries in 6 hours

pancakes need a stove
a stove burns 200 g fuel per hour
swimming needs a towel for each swimmer

trip Lake: 2027-07-09 17:00 to 2027-07-11 14:00
person Ann
person Ben: swimmer
daily 08:00 to 09:00 pancakes
Sat 10:00 to 11:00 swimming
Sat 15:00 to 16:00 swimming
we have a stove, 100 g fuel, a towel
```

Build the program, and run it on that file:

    stet release -o out/packlist
    out/packlist weekend.pack

It prints both lists:

```
Lake
Fri 2027-07-09 17:00 to Sun 2027-07-11 14:00
Ann, Ben

PACKING LIST

Gear
  [ ] stove  1  pancakes need a stove (Sat 08:00, Sun 08:00)

Supplies
  [ ] fuel  400 g  a stove burns 200 g fuel per hour (for pancakes)

Ben
  [ ] towel  2  swimming needs a towel for each swimmer (Sat 10:00, Sat 15:00)
                busiest on Sat 15:00: 1 in use, 1 not ready again yet

SHOPPING LIST

  [ ] fuel   2 × canister of 230 g  stove: need 400 g, have 100 g
  [ ] towel  1                      swimming: need 2, have 1 (for Ben)
```

The same stove does for both breakfasts, but the fuel adds up. Ben needs a second towel, because his first is still wet at 15:00.

## Running it

Name as many files as you like, in any order. You can keep your rules in one file and each trip in another, as the larger example in `examples/` does. The first of these commands prints [examples/lake.txt](examples/lake.txt):

    out/packlist examples/camping.pack examples/lake.pack
    out/packlist examples/*.pack --only shopping
    out/packlist examples/*.pack --why mallet
    out/packlist examples/*.pack --leftovers

- `--only packing` or `--only shopping` prints just that list.
- `--why` traces an item back to the timetable, or says why it isn't needed.
- `--leftovers` prints what will be at home afterwards, so that you can [plan the next trip](#two-trips-in-a-row) from it.

Only one of those options can be given at a time. The exit code is 1 for a mistake in the files or an unknown item, 2 for a bad option or an unreadable file, and 3 if the output was lost.

## How far you can trust it

It's proved that every rule that applies to what you do or use puts its item in the plan, that consumables add up, that there's enough gear at the busiest moment, that nobody shares a personal item, and that you buy the fewest packages that will do. Reading your files, working out how large each need is and printing the lists are only tested. [The last section](#whats-proved-and-whats-tested) gives the details, and [Limits](#limits) lists what may surprise you.

## The language

Each line is a statement, and statements may come in any order and in any number of files. A `#` begins a comment. After a statement, it can't have a digit straight after it, so `filter #4` is a mistake and doesn't cut its line short.

Every name has to be declared, so a typo is an error and not a missing stove. A name may have several words, in any case, but it can't contain `need`, `needs`, `use`, `uses`, `burns`, `has`, `have`, `per`, `for`, `if` or `with`.

Regular plurals are understood, except of a person's name. A name with `of` may have its plural before the `of`, at its end, or in both places, as in `cans of beans` and `cream of tomato soups`. So two items can't differ only as singular and plural. If you have both `glass` and `glasses`, rename one, as in `drinking glass`.

### Items

| Declaration | How its needs combine |
|-|-|
| `consumable egg` | They all add up. |
| `reusable stove, pot` | Those at the same time add up, and the busiest moment decides. |
| `shared lantern` | One serves everything at the same time, so the largest need decides. |
| `personal sun hat` | Each person has their own, which serves all that they're doing. |
| `personal reusable battery` | They combine as for `reusable`, but separately for each person. |
| `personal consumable clean shirt` | They combine as for `consumable`, but separately for each person. |

Properties follow a colon, with commas between them:

| Property | Meaning |
|-|-|
| `sold by the box of 6`, `sold by the bag of 1 kg` | It's bought in this package. A unit here makes a consumable measured, and not counted. |
| `measured in g` | A consumable is listed in this unit. |
| `20% extra` | A consumable gets this margin, which may be any number above zero. |
| `dries in 6 hours`, `recharges in 1 day`, `ready again in 30 minutes` | Gear is out of action for this long after each use. |

So that a missing colon can't lose a property, an item's name can't contain the words `sold by`, `measured in`, `dries in`, `recharges in` or `ready again in`, or end in a percentage and `extra`. `2% milk` and `100% extra virgin oil` are good names.

For `shared` and plain `personal` gear, we pack the most that any choice of its needs, none overlapping another, would have in use or drying at one minute. So two swims that are close together take two towels, even if the whole `trip` needs a towel too. But the item's own rules see needs that overlap as one use, so a shared grill that's never put down is lit only once. Write `barbecue needs charcoal`, and not `a grill needs charcoal`.

The units are `g`, `kg`, `ml` and `l`. Add your own with `unit cup = 240 ml`. One may be defined by another, in any order, so long as they don't go round in a circle. A unit that's declared with just that spelling is always the one that's meant, so `cs` is the plural of `c` only if there's no unit called `cs`.

### Rules

A rule begins with an activity or an item, and then `needs`, `uses` or `burns`, which all mean the same. Declare activities with `activity hiking, sleeping`. The activity `trip` is built in, and includes everyone from start to end.

| Rule | Meaning |
|-|-|
| `a tent needs 8 pegs, a mallet` | Each tent needs these while it's in use. Numbers may be like `3`, `0.25` or `1/3`. |
| `sleeping needs a tent per 3 people` | The number goes by how many take part. `per child` counts only that group. |
| `trip needs an inhaler for Ann` | It's just for that person, or for each member of a group. |
| `hiking needs a sun hat` | A personal item is for each person who takes part. |
| `a stove burns 150 g fuel per hour` | The amount is in proportion to the time. It may also be `per 20 minutes` or `per day`, which is 24 hours. |
| `coffee needs a filter` | Each use of a measured consumable needs one. Two timetable entries are two uses, even if their times are the same. |
| `hiking needs a raincoat if rain` | The rule applies if it rains at any time in the hike. A rate counts only the time that it rains. |
| `a tent needs a heater if snow or wind and below 5 degrees` | `and` binds more tightly than `or`. There's also `above`. |

For gear that isn't personal, `per` only counts, and `for` says whose it is. Personal items and consumables stay with those whom they were counted for. If two adults and two children take part:

| Rules | Result |
|-|-|
| `paddling needs a canoe per adult`, `a canoe needs a life jacket` | We pack two canoes, which everyone uses, and four life jackets. |
| `cycling needs a bike for each child`, `a bike needs a helmet` | We pack two bikes, which only the children use, and two helmets. |

`per`, `for` and `if` belong to one need, and not to the whole line. So write `a plate per person, a fork per person`.

### Spares and margins

Any need may say `spare` just before the item's name, unless an item is called that, as a `spare key` may be. A consumable may have a margin.

```
activity cooking
reusable stove
shared lighter
consumable fuel: sold by the canister of 230 g, 20% extra

cooking needs a stove
trip needs a spare stove
a stove burns 150 g fuel per hour
a stove needs a lighter, 50 g spare fuel
daily 08:00 to 09:00 cooking
```

For a weekend, that packs:

```
Gear
  [ ] stove    2  cooking needs a stove (Sat 08:00, Sun 08:00)
                  trip needs a spare stove
                  1 to use, 1 spare
  [ ] lighter  1  a stove needs a lighter (for cooking)

Supplies
  [ ] fuel  460 g  a stove burns 150 g fuel per hour (for cooking)
                   a stove needs 50 g spare fuel (for trip, cooking)
                   20% extra
                   300 g to use, 160 g spare
```

Spares come on top of what's used, for each person if the item is personal. They're never used up or left to dry, so we pack the most that are wanted at one minute. Those wanted together add up, except for `shared` and plain `personal` gear, where the largest need decides. Spares of gear, or of a counted consumable, are whole pieces of their own. So half a gas cartridge to use and half a spare are two, and one comes home.

A margin is a share of the exact amount that's used, and calls for nothing. A counted consumable's use and margin are added before they're rounded up, and its spares come on top. Packages are rounded up once, from the total.

A spare comes complete. Its own rules apply, for the times and people that it stands by for, and what they call for is spare too. There are two exceptions:

- `shared` and plain `personal` gear isn't doubled. Unless the rule says `spare`, it calls only for what's beyond the count that's packed for use. So the spare stove brings no second lighter.
- A spare is idle, so it skips rules with `per` or `for`, and those by which something that isn't personal needs something personal. So the spare stove burns nothing. If that leaves an item off the packing list, or off the list of someone who'd need it, a warning before the lists quotes the rule.

### The trip

| Statement | Meaning |
|-|-|
| `trip Lake: 2027-07-09 17:00 to 2027-07-11 14:00` | This gives the trip's title, start and end. |
| `group adult, swimmer` | This declares groups. |
| `person Ann: adult, swimmer`, `people Ben, Cy` | These people are coming, and are in these groups. |
| `Sat 10:00 to 11:30 swimming with Ann, children` | This is an entry in the timetable. Without `with`, everyone takes part. |
| `weather sun, rain` | This declares kinds of weather. Their names can't contain `and`, `or`, `below`, `above` or `degrees`. |
| `forecast Sat: sun, 11 to 26 degrees` | Temperatures are in whole degrees, on the scale that your rules use. |
| `we have 2 tents, 100 g fuel`, `Ann has a towel` | These things needn't be bought. For a group, write `each child has` or `everyone has`. |

Activities and forecasts take the same times: `Sat`, `Sat 22:00 to 07:00`, `Fri 18:00 to Sun 09:00` or `daily 08:00 to 09:00`. A date can stand for a weekday, and has to if that weekday comes twice. If the forecast leaves a rule unsettled, a warning comes before the lists.

## Two trips in a row

Keep what you have in a file of its own. Say that `weekend.pack` is split into `rules.pack`, with the declarations and rules, `lake.pack`, with the trip, people and timetable, and `home.pack`, with the last line. This command saves what will be at home if we buy the shopping list and the trip goes to plan:

    out/packlist rules.pack lake.pack home.pack --leftovers > after-lake.pack

```
# Lake
# Fri 2027-07-09 17:00 to Sun 2027-07-11 14:00
# Ann, Ben

we have 1 stove
we have 160 g fuel
Ben has 2 towel
```

Next weekend is in `river.pack`:

```
trip River: 2027-07-16 17:00 to 2027-07-17 14:00
person Ann
person Ben: swimmer
Sat 08:00 to 09:30 pancakes
Sat 10:00 to 11:00 swimming
```

Plan it with the new file in place of `home.pack`. With both, what we had would count twice.

    out/packlist rules.pack river.pack after-lake.pack --only shopping

```
River
Fri 2027-07-16 17:00 to Sat 2027-07-17 14:00
Ann, Ben

SHOPPING LIST

  [ ] fuel  1 × canister of 230 g  stove: need 300 g, have 160 g
```

Its own `--leftovers` have the stove, the towels and 90 g of fuel. Save them under a new name, since `>` empties a file before `packlist` can read it.

What's left is what we had, plus all that's in the packages that we buy, less what's used up. Gear, spares and margins aren't used up, and using 2.5 eggs takes 3. An item that isn't personal is the family's, whoever owned it. A personal item stays with whoever it was dealt to, so take out or change the lines of anyone who isn't on the next trip. Amounts are exact, so one may be a fraction such as `2/3 l`. Any warning is kept as a comment.

## Limits

- A full stop that ends a line is dropped, so a name such as `P.J.` needs two there.
- `person Cy child` is one name, `consumable egg, 50% extra milk` is two items, and times are on a 24-hour clock.
- If there are both `scarfs` and `scarves`, `--why scarf` picks one of them.
- When something that isn't personal needs a personal item, that goes by people and not by pieces. Part of a cake mix brings only part of its eggs.
- Two rules for a reusable stove at the same time add up, even within one activity.
- `per adult` gives nothing if no adult takes part. `per day` counts 24 hours, and not dates. A forecast that has only degrees is taken to be dry.
- Whatever stores food should be needed by `trip`, or its ice counts only at meals.
- One more need can lower the count of reusable gear that dries, or of gear further down a chain.
- Hundreds of people for months can take gigabytes of memory, if shared gear that's out all trip needs a fraction of other gear.

## What's proved, and what's tested

Amounts are exact fractions. If one, or a step in working it out, has too many digits for 64 bits, the command says so and prints no list.

The rules below are proved of every plan that it makes. The proofs begin once the files have been read, and end before the plan is printed. They show that no need is missed, and that needs are combined rightly. How large each need is, such as a rate times its hours, is only tested.

- **Nothing is forgotten.** If a rule applies to someone's activity, or to an item that they use, its item is in the plan for them, with that rule as a reason. It's for use, unless the rule says `spare`. That goes for chains of any length. A canoe that's counted `per adult` is for everyone in that timetable entry, so its own rules reach the children too. A rule doesn't apply while its weather is unknown.
- **Nobody shares a personal item.** Each person who needs one, to use or as a spare, has their own amount of it, and that amount is only for what they take part in.
- **Consumables add up.** What's used is the exact sum of the needs for use, and a margin is exactly its share of that. We pack the use and the margin, rounded up once to a whole piece if the item is counted, and then the spares.
- **Gear for use is counted at its busiest.** At every moment, the pieces in use are the fewest that meet the needs. The count covers those and the pieces that are still drying. For reusable gear, there's a minute that takes them all.
- **One more need for shared or plain personal gear never lowers that item's count for use.** The count is exactly the one described under [Items](#items), and its busiest minute is the first that takes them all. What the item needs in turn can go down, as with the grill that's lit only once.
- **Spares come on top of what's used.** They're exactly the most that are wanted at one minute, rounded up to whole pieces unless the item is measured. They're all in their owner's leftovers, even though a piece that's begun is used up.
- **Whatever a spare needs is packed, or in a warning.** If a spare's rule applies, its item is a spare too, or is shared or plain personal gear that's already packed for use. If spares skip the rule, some of its item is on the list anyway, however little, or the rule is among those to warn of.
- **We buy the fewest packages that will do,** or single pieces or units if there's no package. That's worked out once for each item, from all that's to be packed and all that's at home. What one person owns of a personal item never covers another's shortfall. A package of something personal and measured isn't split, and what `we have` of it is taken to be full packages and at most one open one.
- **Nothing is lost from the leftovers, or added to them.** What's left of each item is exactly what we had, plus all that's in the packages to buy, less what's used up. So all the gear is there, even if this trip doesn't need it. Whatever someone packs of a personal item and doesn't use up is theirs afterwards, and they have at least what they owned, less what they used.
- **Weather is counted exactly.** Each minute in which a condition holds counts once, however the forecasts overlap.

With `--leftovers`, each statement is checked on every run, by reading it back before anything is printed.

The rest is only tested.

- **Reading.** Tests cover reading the files, with their names, units and times, and pointing out mistakes.
- **The size of each need.** They cover how large each need is, how long it lasts and how many uses a measured consumable has, and that there are no needs beyond those that the rules call for.
- **What spares leave alone.** They check that spares and margins change nothing in what's counted for use. They also check how much shared gear a spare calls for beyond that, and that one more need never lowers the two together.
- **What's printed.** They cover `--why`, the warnings about the forecast and the layout of the lists, which includes what the shopping list says about who has a personal item and who lacks it. They check that no warning about spares is needless.
- **Who is left with what.** They check that nobody is dealt more of a personal item than they lack, or than the packages that hold it, and who gets an open package. They also check the leftovers' order, that an owner has one line for an item, and that the whole file is read back.
- **Getting an answer at all.** They check that a sound trip gets a plan, with no error or crash.

The tests run the command on generated trips, and compare its lists, reasons, warnings and leftovers with a separate hour-by-hour model. Those trips have three people, four items and whole hours, with spares and margins. They also check the amounts that `--why` gives, the built-in activity `trip`, and that entries with the same times need what they would a minute apart. Rates such as `per day` and `per 7 people` are generated for one consumable, in metric and US units, and for gear they only have examples. Other tests put each property at each place on an item's line, and a `#` with a number after each word of the example. They generate names with plurals before each `of` and at the end, and units in any order, some in circles. The tests also run 500 people for two months, and chains of 100,000 rules and units.
