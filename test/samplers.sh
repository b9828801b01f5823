#!/bin/sh
set -e
# Samplers of twills on eight frames, which are too hard for the search to get through at once.
. "$(dirname "$0")/patterns.sh"

for pattern in two_twills.txt three_twills.txt; do
  "$PROGRAM" "$pattern" --frames 8 --pedals 12 -o cloth.svg > out
  grep -q 'on 8 frames and 12 pedals' out

  code=0
  "$PROGRAM" "$pattern" --frames 8 -o refused.svg > out 2> err || code=$?
  test "$code" = 1
  test ! -s out
  grep -q 'but the loom has 10$' err
done

# Twelve pedals weave all of these twills, and plain weave: eight that lift three frames in a row,
# and four that lift two opposite frames. So she has to be told how, for any two of them.
set -- '##..##..' '###..#..' '###.#...' '####....' '#####...' '###.###.' '###.....' '######..'
for first in "$@"; do
  shift
  for second in "$@"; do
    sampler "$first" "$second" | "$PROGRAM" - --frames 8 --pedals 12 -o cloth.svg > out
  done
done

# Nor does it matter in what order she weaves the rows.
for column in 2 4 6; do
  sort -k "1.$column" three_twills.txt | "$PROGRAM" - --frames 8 --pedals 12 -o cloth.svg > out
done

# With too few frames, they're refused before any search.
for refusal in 'three_twills.txt 6 8' 'blocks.txt 8 12'; do
  set -- $refusal
  code=0
  "$PROGRAM" "$1" --frames "$2" -o refused.svg > out 2> err || code=$?
  test "$code" = 1
  test ! -s out
  grep -q "needs $3 frames" err
done
