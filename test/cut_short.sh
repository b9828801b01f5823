#!/bin/sh
set -e
# Whole pages from searches that are cut short. They show any change in what the search tries.
. "$(dirname "$0")/patterns.sh"

"$PROGRAM" three_twills.txt -o cloth.svg -f 8 -p 16 --card > out
diff out - <<'END'
8 lengthwise threads and 26 rows, on 8 frames and 16 pedals.

Threading: each lengthwise thread's frame, from the left. Frame 1 is nearest you.
  1 2 3 4 5   6 7 8

Tie-up: the frames that each pedal lifts. Pedal 1 is on your left.
  pedal 1 (left foot): frames 3 8
  pedal 2 (left foot): frames 2 3
  pedal 3 (left foot): frames 2 8
  pedal 4 (left foot): frames 1 5
  pedal 5 (right foot): frames 1 3 7
  pedal 6 (right foot): frames 4 6
  pedal 7 (right foot): frames 3 4 5 7
  pedal 8 (right foot): frames 4 5 8
  pedal 9 (right foot): frames 6 7
  pedal 10 (right foot): frames 1 2 4 8
  pedal 11 (right foot): frames 2 3 4 7
  pedal 12 (right foot): frames 2 5 6 7
  pedal 13 (right foot): frames 1 4 7 8
  pedal 14 (right foot): frames 1 2 3 6
  pedal 15 (right foot): frames 3 4 7 8
  pedal 16 (right foot): frames 1 2 5 6

Pedal sequence: row 1 is the bottom line of your grid, as cloth grows away from you.
  Start the shuttle from the left.
  4+5 3+6 2+6 7 6+8   4+9 3+9 1+5 10 2+4   11 1+8 4+6 12 1+9   13 3+4 14 2+9 15
  4+8 16 2+9 15 4+8   16
  Wrap the left edge before rows 3 5 9 15 17 of the card.
  Wrap the right edge before rows 4 8 14 16 of the card.
  Rows that take both feet: 16 of 26.
  Rows where one foot reaches across: 3 of 26. Put your left foot on the lower number.
  The search was cut short. A higher --effort may find fewer rows that take both feet.
  Turns to wrap: 9 of 25. Pass the shuttle around the edge thread by hand.

Loose stretches: 1, which may snag.
  lengthwise thread 6 is loose on the back over rows 8 to 12
END

"$PROGRAM" blocks.txt -o cloth.svg -f 12 -p 16 --effort 2 --max-float 12 --card > out
diff out - <<'END'
12 lengthwise threads and 48 rows, on 12 frames and 16 pedals.

Threading: each lengthwise thread's frame, from the left. Frame 1 is nearest you.
  1 2 3 4 5   6 7 8 9 10   11 12

Tie-up: the frames that each pedal lifts. Pedal 1 is on your left.
  pedal 1 (left foot): frames 1 2 7 9 10
  pedal 2 (left foot): frames 1 3 4 6
  pedal 3 (left foot): frames 2 4 9 10
  pedal 4 (left foot): frames 2 3 5 7 8 9 10
  pedal 5 (left foot): frames 1 2 3 4 7 8 9
  pedal 6 (left foot): frames 1 3 4 8 9 10
  pedal 7 (left foot): frames 2 3 5 7 8 10
  pedal 8 (left foot): frames 2 3 4 6 7
  pedal 9 (left foot): frames 6 9 10
  pedal 10 (left foot): frames 3 4 5 6 7 9 10
  pedal 11 (left foot): frames 3 4 5
  pedal 12 (left foot): frames 11 12
  pedal 13 (left foot): frames 1 2 3 4 5 6 7 8 9 10
  pedal 14 (left foot): frames 1 5 8 10
  pedal 15 (right foot): frame 11
  pedal 16 (right foot): frame 12

Pedal sequence: row 1 is the bottom line of your grid, as cloth grows away from you.
  Start the shuttle from the right.
  14+15 13 14+16 12 11+15   13 11+16 12 10+15 13   10+16 12 9+15 13 9+16   12 8+15 13 8+16 12
  7+15 13 7+16 12 6+15   13 6+16 12 5+15 13   5+16 12 4+15 13 4+16   12 3+15 13 3+16 12
  2+15 13 2+16 12 1+15   13 1+16 12
  Wrap the left edge before rows 2 8 12 16 20 24 26 30 36 40 42 46 of the card.
  Rows that take both feet: 24 of 48.
  The search was cut short. A higher --effort may find fewer rows that take both feet.
  Turns to wrap: 12 of 47. Pass the shuttle around the edge thread by hand.

Loose stretches: none.
END
