# What our family has learned about camping. This file is the same for every trip.

group adult, child, swimmer
weather sun, cloud, rain, wind
activity sleeping, pancakes, chili night, swimming, hiking
unit tbsp = 15 ml

# Always
shared first aid kit
consumable water: measured in l, sold by the jug of 5 l
personal toothbrush: sold by the pack of 4
trip needs a first aid kit, a toothbrush, 2 l water per person per day

# At night
reusable tent
reusable peg: sold by the bag of 10
shared mallet, tarp
personal sleeping bag, blanket, headlamp
personal reusable battery: sold by the pack of 8
sleeping needs a tent per 3 people, a sleeping bag, a headlamp
sleeping needs a blanket per child if below 10 degrees
a tent needs 8 pegs, 4 pegs if wind
pegs need a mallet
a tarp needs 4 pegs
a headlamp needs 3 batteries

# In the kitchen
reusable stove, frying pan, pot
reusable plate: ready again in 30 minutes
shared lighter, can opener, cool box
consumable fuel: sold by the canister of 230 g
consumable flour: measured in g, sold by the bag of 1 kg
consumable milk: measured in ml, sold by the carton of 1 l
consumable oil: sold by the bottle of 250 ml
consumable egg: sold by the box of 6
consumable can of beans
pancakes need a stove, a frying pan, a plate per person
pancakes need 60 g flour per person, 120 ml milk per person, 2/3 egg per person
chili night needs a stove, a pot, a plate per person, a can of beans per 2 people
a stove burns 150 g fuel per hour
a stove needs a lighter, a tarp if rain
a frying pan uses 2 tbsp oil
a can of beans needs a can opener
milk needs a cool box

# Out and about
personal towel: dries in 6 hours
personal swimsuit, raincoat
consumable sunscreen: sold by the bottle of 200 ml
swimming needs a towel per swimmer, a swimsuit per swimmer
swimming uses 15 ml sunscreen per person per hour if sun
hiking uses 10 ml sunscreen per person per hour if sun
hiking needs a raincoat if rain
