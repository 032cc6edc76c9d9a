#!/bin/sh
# Runs the built program, $PROGRAM, on trips far larger than a family's.
set -e

expect_line() {
  grep -qE -- "$1" out || { echo "expected '$1' in:"; tail -n 20 out; exit 1; }
}

# A summer camp: 500 people swim twice a day, and have breakfast, for 62 days.
cat > camp.pack <<'END'
trip Camp: 2027-07-01 06:00 to 2027-08-31 20:00
activity breakfast, swimming
reusable stove
consumable fuel: sold by the canister of 230 g
personal towel: dries in 6 hours
breakfast needs a stove per 7 people
a stove burns 100 g fuel per hour
swimming needs a towel
daily 08:00 to 08:30 breakfast
daily 10:00 to 11:00 swimming
daily 15:00 to 16:00 swimming
END
awk 'BEGIN { for (i = 0; i < 500; i++) print "person Camper" i }' > campers.pack
"$PROGRAM" camp.pack campers.pack --only shopping > out
expect_line 'stove +72 '
expect_line 'fuel +971 .* need 223200 g'
expect_line 'towel +1000 '

# The same camp, where 10 more adults paddle with everyone, and each camper also has outings alone.
cat > outings.pack <<'END'
activity paddling, hiking, caving
group adult
people A0, A1, A2, A3, A4, A5, A6, A7, A8, A9: adult
reusable canoe, pot
personal life jacket
shared lamp: recharges in 1 day
consumable coffee: measured in g
consumable filter
trip needs a towel, a lamp
paddling needs a canoe per adult
a canoe needs a life jacket
hiking needs a pot
a pot uses 20 g coffee
coffee needs a filter
caving needs a lamp
daily 12:00 to 13:00 paddling
END
awk 'BEGIN {
  for (i = 0; i < 500; i++) {
    print "daily 17:00 to 18:00 hiking with Camper" i
    from = 7 * 60 + i
    printf "daily %d:%02d to %d:%02d caving with Camper%d\n", from / 60, from % 60, (from + 1) / 60, (from + 1) % 60, i
  }
}' >> outings.pack
"$PROGRAM" camp.pack campers.pack outings.pack --only shopping > out
expect_line 'towel +1020 '
expect_line 'life jacket +510 '
expect_line 'lamp +501 '
expect_line 'filter +31000 '

# The same again, with spares and a margin.
cat > spares.pack <<'END'
consumable match: 10% extra
swimming needs a spare towel
breakfast needs a spare stove
a stove needs a match, 50 g spare fuel
hiking needs a spare pot
caving needs a spare lamp
paddling needs a spare canoe per 4 adults
END
"$PROGRAM" camp.pack campers.pack outings.pack spares.pack --only shopping > out
expect_line 'towel +1530 '
expect_line 'lamp +502 '
expect_line 'canoe +13 '
expect_line 'filter +31500 '
expect_line 'match +4980 '  # 73 stoves on 62 days, a tenth more, and one for the spare stove.

# Its leftovers are all the gear that the same camp needs again. Each camper keeps an open tube.
cat > balm.pack <<'END'
personal consumable balm: sold by the tube of 5 g
trip needs 2 g balm
END
"$PROGRAM" camp.pack campers.pack outings.pack spares.pack balm.pack --leftovers > out
expect_line '^we have 502 lamp$'
expect_line '^Camper499 has 3 towel$'
expect_line '^Camper499 has 3 g balm$'
mv out home.pack
"$PROGRAM" camp.pack campers.pack outings.pack spares.pack balm.pack home.pack --only shopping > out
[ "$(awk '/\[ \]/ { printf "%s ", $3 }' out)" = "fuel coffee filter match " ]

# A chain of rules that's deeper than any stack.
awk 'BEGIN {
  print "reusable link0"
  print "trip needs link0"
  for (i = 1; i <= 100000; i++) { print "reusable link" i; print "link" (i - 1) " needs link" i }
}' > chain.pack
echo "person Ann" > ann.pack
"$PROGRAM" camp.pack ann.pack chain.pack --why link100000 > out
expect_line 'trip needs link0'

echo "trip needs 2 spare link0" > spare.pack
"$PROGRAM" camp.pack ann.pack chain.pack spare.pack --only shopping > out
expect_line 'link100000 +3 '

"$PROGRAM" camp.pack ann.pack chain.pack spare.pack --leftovers > out
[ "$(grep -c '^we have 3 link' out)" = 100001 ]

# Closing that chain into a circle is a mistake, and no list is printed.
echo "link100000 needs link0" > circle.pack
code=0
"$PROGRAM" camp.pack ann.pack chain.pack circle.pack > list 2> out || code=$?
[ "$code" = 1 ]
[ ! -s list ]
expect_line 'go round in a circle'

# A long chain of units, each of which is defined by the next.
awk 'BEGIN { for (i = 0; i < 100000; i++) print "unit u" i " = 1 u" (i + 1) }' > units.pack
printf 'unit u100000 = 2 g\ntrip needs 230 u0 fuel\n' > sized.pack
"$PROGRAM" camp.pack ann.pack units.pack sized.pack --why fuel > out
expect_line ' 460 g  trip needs 230 u0 fuel'
