#!/bin/sh
# A list that's cut short by a full disk mustn't pass for a whole one.
set -e

[ -c /dev/full ] || { echo "there's no /dev/full" > "$SKIP_FILE"; exit 0; }

printf 'trip Lake: 2027-07-09 17:00 to 2027-07-11 14:00\nperson Ann\n' > lake.pack
code=0
"$PROGRAM" lake.pack > /dev/full 2> errors || code=$?
[ "$code" = 3 ]
grep -q 'the output is incomplete' errors
