#!/bin/sh
set -e
# Weaves a large blanket that's written out in full, and uses every lift of four frames.

awk 'BEGIN {
  for (row = 0; row < 2000; row++) {
    line = ""
    for (thread = 0; thread < 1000; thread++) line = line int(row / 2 ^ (thread % 4)) % 2
    print line
  }
}' > blanket.txt
"$PROGRAM" blanket.txt --max-float 8 -o blanket.svg > out
grep -q '1,000 lengthwise threads and 2,000 rows, on 4 frames and 6 pedals' out
grep -q 'Rows that take both feet: 1125 of 2000' out
grep -q 'Start the shuttle from the right' out
grep -q 'Turns to wrap: 750 of 1999' out
grep -q 'turns to wrap by hand: 750<' blanket.svg
grep -q 'Loose stretches: 250,' out
test "$(tail -n 1 blanket.svg)" = '</svg>'

# The blanket's card has the pedals of all its rows, and all its turns to wrap.
"$PROGRAM" blanket.txt --max-float 8 --card -o card.svg > card
sed -n '/^  row *[0-9]*:/ { s/.*no pedal.*/-/; s/.* on //; s/,.*//; s/ and /+/; p; }' out > pedals
test "$(wc -l < pedals)" = 2000
sed -n '/^Pedal sequence/,/^$/p' card | grep '^  [-0-9]' | tr -s ' ' '\n' | grep . | cmp - pedals
test "$(grep '^  Wrap the ' card | tr -cd '0-9 \n' | wc -w)" = 750
