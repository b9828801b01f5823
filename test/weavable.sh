#!/bin/sh
set -e
# Patterns that a loom is known to weave, and that are too large for the search to try every tie-up.

# Two twills of six threads, whose threads alternate. Six pedals for each foot weave them.
awk 'BEGIN {
  for (row = 0; row < 36; row++) {
    line = ""
    for (at = 0; at < 6; at++) line = line ((at + int(row / 6)) % 6 < 3) ((at + row) % 6 < 3)
    print line
  }
}' > twills.txt
"$PROGRAM" twills.txt --frames 12 -o twills.svg > out
grep -q 'on 12 frames and 14 pedals' out
