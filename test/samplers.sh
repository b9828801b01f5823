#!/bin/sh
set -e
# Samplers of twills and of summer and winter, which are too hard for the search to get through at once.

# Writes eight rows of each twill that's named by its first row, and then two of plain weave.
sampler() {
  for twill in "$@"; do
    awk -v row="$twill" 'BEGIN { for (at = 1; at <= 8; at++) print substr(row row, at, 8) }'
  done

  printf '.#.#.#.#\n#.#.#.#.\n'
}

sampler '###..#..' '###.#...' > two_twills.txt
{ printf '##..##..\n#..##..#\n..##..##\n.##..##.\n%.0s' 1 2; cat two_twills.txt; } > three_twills.txt

for pattern in two_twills.txt three_twills.txt; do
  "$PROGRAM" "$pattern" --frames 8 --pedals 12 -o cloth.svg > out
  grep -q 'on 8 frames and 12 pedals' out

  code=0
  "$PROGRAM" "$pattern" --frames 8 -o refused.svg > out 2> err || code=$?
  test "$code" = 1
  test ! -s out
  grep -q 'but the loom has 10$' err
done

# Twelve pedals weave all of these twills, and plain weave: eight that lift three frames in a row,
# and four that lift two opposite frames. So she has to be told how, for any two of them.
set -- '##..##..' '###..#..' '###.#...' '####....' '#####...' '###.###.' '###.....' '######..'
for first in "$@"; do
  shift
  for second in "$@"; do
    sampler "$first" "$second" | "$PROGRAM" - --frames 8 --pedals 12 -o cloth.svg > out
  done
done

# Nor does it matter in what order she weaves the rows.
for column in 2 4 6; do
  sort -k "1.$column" three_twills.txt | "$PROGRAM" - --frames 8 --pedals 12 -o cloth.svg > out
done

# Prints how many rows take both feet, and leaves the instructions in `out`.
both_feet() {
  "$PROGRAM" "$@" -o cloth.svg > out
  sed -n 's/^  Rows that take both feet: \([0-9]*\) of .*/\1/p' out
}

cut_short='  The search was cut short. A higher --effort may find fewer rows that take both feet.'

test "$(both_feet three_twills.txt --frames 8 --pedals 16)" -le 20
grep -qx "$cut_short" out

# Writes four rows of summer and winter for each block.
summer_and_winter() {
  for block in "$@"; do printf '..........##\n%s.#\n##########..\n%s#.\n' "$block" "$block"; done
}

summer_and_winter '##....#.##' '#.##.#....' '.#.#....##' '.##.#.####' '####..###.' '#.##...###' \
  '.##.#.##.#' '.###.##...' '.....#..##' '..#####.##' '..###.....' '#...#..#.#' > blocks.txt
for effort in 1 10; do
  test "$(both_feet blocks.txt --frames 12 --pedals 16 --effort "$effort")" -le 24
done

# On these looms, another pedal never leaves more such rows, and nor does a higher effort.
for loom in 'three_twills.txt 8' 'blocks.txt 12'; do
  set -- $loom
  with_fewer=$(wc -l < "$1")
  for pedals in 15 16 17 18; do
    usual=$(both_feet "$1" --frames "$2" --pedals "$pedals")
    test "$usual" -le "$with_fewer"
    test "$(both_feet "$1" --frames "$2" --pedals "$pedals" --effort 2)" -le "$usual"
    with_fewer=$usual
  done
done
