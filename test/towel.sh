#!/bin/sh
set -e
# Weaves the largest cloth that can be asked for with the built program, $PROGRAM.

cp "$(dirname "$0")/../patterns/waffle-repeat.txt" waffle.txt
"$PROGRAM" waffle.txt --frames 5 --threads 4000 --rows 10000 -o waffle.svg > out
grep -q '^4,000 lengthwise threads and 10,000 rows, on 5 frames and 5 pedals' out
grep -q 'until you have 4000 threads. Whole repeats: 500. Extra threads: 0.$' out
grep -q 'Threads on each frame: 500 1000 1000 1000 500$' out
grep -q 'until you have 10000 rows. Whole repeats: 1250. Extra rows: 0.$' out
grep -q 'row 1 is loose on the front over threads 2 to 8, and 624999 more like it$' out
test "$(wc -l < out)" -lt 50

# The stretches that are listed or counted add up to the heading's number.
total=$(awk '/ is loose on / { n += 1 + (/more like it$/ ? $(NF - 3) : 0) } END { print n }' out)
grep -q "^Loose stretches: $total," out

grep -q 'a swatch of 24 threads by 24 rows' waffle.svg
test "$(wc -c < waffle.svg)" -lt 200000
test "$(tail -n 1 waffle.svg)" = '</svg>'

# Its card is still one round, and only the rows' lines give way to it.
"$PROGRAM" waffle.txt --frames 5 --threads 4000 --rows 10000 --card -o card.svg > card
cmp card.svg waffle.svg
grep -qx '  3 4 2 5 1   5 2 4' card
test "$(grep -v -e '^  3 4 2 5 1 ' -e '^  Wrap the ' card)" = "$(grep -v '^  row [0-9]*:' out)"
