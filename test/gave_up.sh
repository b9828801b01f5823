#!/bin/sh
set -e
# Makes the search give up, which takes too long for a test that isn't optimized.

# Writes a pattern with no order to it, of $1 threads and $2 rows.
noise() {
  awk -v threads="$1" -v rows="$2" 'BEGIN {
    state = 1
    for (row = 0; row < rows; row++) {
      line = ""
      for (thread = 0; thread < threads; thread++) {
        state = state * 75 % 65537
        line = line int(state / 256) % 2
      }
      print line
    }
  }'
}

noise 12 30 > noise.txt

# Expects exit code $2 on a loom of $1 pedals, and the message $3, where \(…\) is a number of pedals
# that she's told is enough. Then tries that number.
expect_refusal() {
  code=0
  "$PROGRAM" noise.txt -o refused.svg --frames 12 --pedals "$1" > out 2> err || code=$?
  test "$code" = "$2"
  test ! -s out
  test ! -e refused.svg

  enough=$(sed -n "s/^loom: $3\$/\\1/p" err)
  test "$enough" -gt "$1"
  "$PROGRAM" noise.txt -o woven.svg --frames 12 --pedals "$enough" > out
  grep -q "on 12 frames and $enough pedals" out
}

expect_refusal 14 4 '\([0-9]*\) pedals can weave this pattern, but the search for a way with 14 gave up\. A higher --effort searches longer'
expect_refusal 5 1 'this pattern needs from 6 to \([0-9]*\) pedals, but the loom has 5'

# It can give up on the usual loom too, which has two more pedals than frames.
printf '%s\n' \
  '##..##....##' '.#.###.#....' '##...##..#..' '#####.##.#.#' '#.....###..#' '.#.#.#...#.#' \
  '#.#.##.#.#..' '..##.#####..' '##.###.##...' '###..#.##...' '.#.#..#.##.#' '####.##.####' \
  '#.#.#..#.#..' '#.#.##.#.###' '.###....#.#.' '#.#...#.###.' '..#.#.#....#' '##..........' \
  '######.#.##.' '.#.#..###.##' '.....#.....#' '.##.###.###.' '....#..###..' '##..###..##.' \
  '##...#......' '..#####.....' '....#..#..##' '#.#####.#.##' > uneven.txt
code=0
"$PROGRAM" uneven.txt -o refused.svg --frames 12 > out 2> err || code=$?
test "$code" = 4
test ! -s out
grep -q 'the search for a way with 14 gave up' err
