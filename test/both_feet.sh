#!/bin/sh
set -e
# How many rows take both feet when the search is cut short.
. "$(dirname "$0")/patterns.sh"

# Prints how many rows take both feet, and leaves the instructions in `out`.
both_feet() {
  "$PROGRAM" "$@" -o cloth.svg > out
  sed -n 's/^  Rows that take both feet: \([0-9]*\) of .*/\1/p' out
}

cut_short='  The search was cut short. A higher --effort may find fewer rows that take both feet.'

test "$(both_feet three_twills.txt --frames 8 --pedals 16)" -le 20
grep -qx "$cut_short" out

for effort in 1 10; do
  test "$(both_feet blocks.txt --frames 12 --pedals 16 --effort "$effort")" -le 24
done

# On these looms, another pedal never leaves more such rows, and nor does a higher effort.
for loom in 'three_twills.txt 8' 'blocks.txt 12'; do
  set -- $loom
  with_fewer=$(wc -l < "$1")
  for pedals in 15 16 17 18; do
    usual=$(both_feet "$1" --frames "$2" --pedals "$pedals")
    test "$usual" -le "$with_fewer"
    test "$(both_feet "$1" --frames "$2" --pedals "$pedals" --effort 2)" -le "$usual"
    with_fewer=$usual
  done
done
