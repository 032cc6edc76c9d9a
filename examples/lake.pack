# One weekend. Plan it along with camping.pack.

trip Lake weekend: 2027-07-09 17:00 to 2027-07-11 14:00

person Ann: adult, swimmer
person Ben: adult
people Cleo, Dev: child, swimmer

forecast Fri: cloud, 12 to 19 degrees
forecast Sat: sun, 11 to 26 degrees
forecast Sun: cloud, 8 to 17 degrees
forecast Sun 08:30 to 12:00: rain

daily 20:30 to 07:00 sleeping with children
daily 22:30 to 07:30 sleeping with adults
daily 08:00 to 08:45 pancakes
Sat 10:00 to 11:30 swimming with swimmers
Sat 15:00 to 16:00 swimming with children
Sat 18:00 to 19:00 chili night
Sun 10:00 to 13:00 hiking

we have a first aid kit, 2 tents, 12 pegs, a mallet, a tarp, 2 blankets
we have a stove, a frying pan, a pot, 6 plates, a lighter, a cool box
we have 100 g fuel, 200 ml oil, 4 towels
everyone has a sleeping bag, a headlamp, a toothbrush
each swimmer has a swimsuit
each adult has a raincoat
Cleo has a raincoat
