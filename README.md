# Loom in Slow Motion

Give it a cloth pattern, and it works out how to weave it: which frame each lengthwise thread goes
on, which frames each pedal lifts, and which foot presses what for each row. It also writes an
animated SVG of the loom at work, from above and from the side, with long loose stretches of thread
outlined in red. Open that in a browser. A viewer that can't animate shows the finished cloth.

## Running it

    stet build -o tmp/loom
    tmp/loom patterns/goose-eye.txt -o tmp/goose-eye.svg
    tmp/loom patterns/sampler.txt -o tmp/sampler.svg           # some rows take both feet
    tmp/loom patterns/waffle.txt -o tmp/waffle.svg             # refused, since it needs 5 frames
    tmp/loom patterns/waffle.txt -o tmp/waffle.svg --frames 8  # has loose stretches

A pattern is a text file, or `-` for standard input. Write `#` (or `X` or `1`) where the lengthwise
thread lies on top, and `.` (or `-` or `0`) where it's underneath. The bottom line is woven first.

    #..##..#
    ..##..##
    .##..##.
    ##..##..

| Option | Meaning | Default |
|-|-|-|
| `-o`, `--out PATH` | Save the SVG here, and print the instructions | The SVG is printed, and the instructions go to standard error |
| `-f`, `--frames N` | The frames that your loom has | 4 |
| `-p`, `--pedals N` | The pedals that it has | Two more than its frames |
| `--max-float N` | Flag a thread that passes more than N others loosely | 4 |
| `--pace TIME` | How long a row takes in the animation | `3s` |
| `--effort N` | Search N times as long for a way to manage with few pedals | 1 |

It exits with 1 if the loom has too few frames or pedals, 2 for a bad pattern or option, and 3 if the
output can't be written. It exits with 4 if the search for a tie-up gave up without an answer, which
can happen when an irregular pattern has more kinds of row than a large loom has pedals.

## What's sure

**Proved,** for every grid and loom:
- In any plan that's made, each row's pedals lift just the threads that the grid has on top, and no
  row has more than two pedals. Part of this is checked on every run instead: that the chosen pedals
  can make every row, and that none is lost as they're arranged. If that check failed, the program
  would stop without writing anything.
- Each lengthwise thread is on exactly one frame, and two share a frame just when their columns are
  identical.
- A plan uses no more frames or pedals than the loom has.
- A pattern is refused for its frames just when it has more different columns than the loom has
  frames, and the refusal holds that number.
- Along any one thread, every loose stretch is found, and nothing else is.

**Only tested:**
- Reading the pattern and the options, and the wording of refusals.
- The printed instructions, by following them as a weaver would.
- That a tie-up is found when there is one, with the fewest two-pedal rows, and the number of pedals
  in a refusal. On four frames, the search is compared with trying every tie-up.
- How well the feet alternate.
- Gathering the loose stretches of all the threads, and saying which face each is on.
- The picture. Its cloth, lifted threads, frames, shuttle, feet and flags are read back from the SVG.
