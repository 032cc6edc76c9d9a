Lake weekend
Fri 2027-07-09 17:00 to Sun 2027-07-11 14:00
Ann, Ben, Cleo, Dev

PACKING LIST

Gear
  [ ] first aid kit   1  trip needs a first aid kit
  [ ] tent            2  sleeping needs a tent per 3 people (4 times)
                         busiest on Fri 22:30: 2 in use
  [ ] peg            16  a tent needs 8 pegs (for sleeping)
                         a tarp needs 4 pegs (for pancakes)
                         busiest on Fri 22:30: 16 in use
  [ ] mallet          1  pegs need a mallet (for sleeping, pancakes)
  [ ] tarp            1  a stove needs a tarp if rain (for pancakes)
  [ ] stove           1  pancakes need a stove (Sat 08:00, Sun 08:00)
                         chili night needs a stove (Sat 18:00)
  [ ] frying pan      1  pancakes need a frying pan (Sat 08:00, Sun 08:00)
  [ ] pot             1  chili night needs a pot (Sat 18:00)
  [ ] plate           4  pancakes need a plate per person (Sat 08:00, Sun 08:00)
                         chili night needs a plate per person (Sat 18:00)
                         busiest on Sat 08:00: 4 in use
  [ ] lighter         1  a stove needs a lighter (for pancakes, chili night)
  [ ] can opener      1  a can of beans needs a can opener (for chili night)
  [ ] cool box        1  milk needs a cool box (for pancakes)

Supplies
  [ ] water            15 l  trip needs 2 l water per person per day
  [ ] fuel            375 g  a stove burns 150 g fuel per hour (for pancakes, chili night)
  [ ] flour           480 g  pancakes need 60 g flour per person (Sat 08:00, Sun 08:00)
  [ ] milk           960 ml  pancakes need 120 ml milk per person (Sat 08:00, Sun 08:00)
  [ ] oil             60 ml  a frying pan uses 2 tbsp oil (for pancakes)
  [ ] egg                 6  pancakes need 2/3 egg per person (Sat 08:00, Sun 08:00)
  [ ] can of beans        2  chili night needs a can of beans per 2 people (Sat 18:00)
  [ ] sunscreen     97.5 ml  swimming uses 15 ml sunscreen per person per hour if sun (Sat 10:00, Sat 15:00)

Ann
  [ ] toothbrush    1  trip needs a toothbrush
  [ ] sleeping bag  1  sleeping needs a sleeping bag (Fri 22:30, Sat 22:30)
  [ ] headlamp      1  sleeping needs a headlamp (Fri 22:30, Sat 22:30)
  [ ] battery       3  a headlamp needs 3 batteries (for sleeping)
                       busiest on Fri 22:30: 3 in use
  [ ] towel         1  swimming needs a towel per swimmer (Sat 10:00)
  [ ] swimsuit      1  swimming needs a swimsuit per swimmer (Sat 10:00)
  [ ] raincoat      1  hiking needs a raincoat if rain (Sun 10:00)

Ben
  [ ] toothbrush    1  trip needs a toothbrush
  [ ] sleeping bag  1  sleeping needs a sleeping bag (Fri 22:30, Sat 22:30)
  [ ] headlamp      1  sleeping needs a headlamp (Fri 22:30, Sat 22:30)
  [ ] battery       3  a headlamp needs 3 batteries (for sleeping)
                       busiest on Fri 22:30: 3 in use
  [ ] raincoat      1  hiking needs a raincoat if rain (Sun 10:00)

Cleo
  [ ] toothbrush    1  trip needs a toothbrush
  [ ] sleeping bag  1  sleeping needs a sleeping bag (Fri 20:30, Sat 20:30)
  [ ] blanket       1  sleeping needs a blanket per child if below 10 degrees (Sat 20:30)
  [ ] headlamp      1  sleeping needs a headlamp (Fri 20:30, Sat 20:30)
  [ ] battery       3  a headlamp needs 3 batteries (for sleeping)
                       busiest on Fri 20:30: 3 in use
  [ ] towel         2  swimming needs a towel per swimmer (Sat 10:00, Sat 15:00)
                       busiest on Sat 15:00: 1 in use, 1 not ready again yet
  [ ] swimsuit      1  swimming needs a swimsuit per swimmer (Sat 10:00, Sat 15:00)
  [ ] raincoat      1  hiking needs a raincoat if rain (Sun 10:00)

Dev
  [ ] toothbrush    1  trip needs a toothbrush
  [ ] sleeping bag  1  sleeping needs a sleeping bag (Fri 20:30, Sat 20:30)
  [ ] blanket       1  sleeping needs a blanket per child if below 10 degrees (Sat 20:30)
  [ ] headlamp      1  sleeping needs a headlamp (Fri 20:30, Sat 20:30)
  [ ] battery       3  a headlamp needs 3 batteries (for sleeping)
                       busiest on Fri 20:30: 3 in use
  [ ] towel         2  swimming needs a towel per swimmer (Sat 10:00, Sat 15:00)
                       busiest on Sat 15:00: 1 in use, 1 not ready again yet
  [ ] swimsuit      1  swimming needs a swimsuit per swimmer (Sat 10:00, Sat 15:00)
  [ ] raincoat      1  hiking needs a raincoat if rain (Sun 10:00)

SHOPPING LIST

  [ ] water         3 × jug of 5 l         trip: need 15 l
  [ ] peg           1 × bag of 10          tent, tarp: need 16, have 12
  [ ] battery       2 × pack of 8          headlamp: need 12 (for Ann, Ben, Cleo, Dev)
  [ ] can opener    1                      can of beans: need 1
  [ ] fuel          2 × canister of 230 g  stove: need 375 g, have 100 g
  [ ] flour         1 × bag of 1000 g      pancakes: need 480 g
  [ ] milk          1 × carton of 1000 ml  pancakes: need 960 ml
  [ ] egg           1 × box of 6           pancakes: need 6
  [ ] can of beans  2                      chili night: need 2
  [ ] towel         1                      swimming: need 5, have 4 (for Ann, Cleo, Dev)
  [ ] raincoat      1                      hiking: need 4, have 3 (for Dev)
  [ ] sunscreen     1 × bottle of 200 ml   swimming: need 97.5 ml
