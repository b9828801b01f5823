#!/bin/sh
set -e
# Patterns that a loom is known to weave, and that are too large for the search to try every tie-up.

# Two twills of six threads, whose threads alternate. Six pedals for each foot weave them.
awk 'BEGIN {
  for (row = 0; row < 36; row++) {
    line = ""
    for (at = 0; at < 6; at++) line = line ((at + int(row / 6)) % 6 < 3) ((at + row) % 6 < 3)
    print line
  }
}' > twills.txt
"$PROGRAM" twills.txt --frames 12 -o twills.svg > out
grep -q 'on 12 frames and 14 pedals' out

# Weaves 100 rows on a loom of $1 frames and $2 pedals, with a tie-up and presses drawn from seed $3.
weave() {
  awk -v frames="$1" -v pedals="$2" -v state="$3" '
    function below(count) {
      state = state * 16807 % 2147483647
      return int(state / 16) % count
    }

    BEGIN {
      for (pedal = 0; pedal < pedals; pedal++) {
        for (ties = 1 + below(frames / 2); ties > 0; ties--) is_tied[pedal, below(frames)] = 1
      }

      for (row = 0; row < 100; row++) {
        left = below(pedals)
        right = below(pedals)
        line = ""
        for (at = 0; at < frames; at++) line = line (is_tied[left, at] || is_tied[right, at])
        print line
      }
    }'
}

# Whatever a loom has woven, she's told how to weave on that loom.
for loom in '8 10' '8 14' '12 14' '16 18'; do
  set -- $loom
  for seed in 1 2 3 4 5 6; do
    weave "$1" "$2" "$seed" > cloth.txt
    "$PROGRAM" cloth.txt --frames "$1" --pedals "$2" -o cloth.svg > out
  done
done
