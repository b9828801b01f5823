# Loom in Slow Motion

This program tells a beginning weaver how to weave a pattern on her loom. You give it a grid that
shows where the lengthwise threads lie over the crosswise ones. It prints a page of instructions, and
writes an animated SVG of the loom at work, from above and from the side. Long loose stretches of
thread, which may snag, are listed on the page and outlined in red in the picture.

A loom lifts its lengthwise threads in groups. Each thread goes through one *frame*, and all the
threads on a frame rise together. A *pedal* lifts the frames that are tied to it, and the *tie-up*
says which those are. For each row of cloth you press one pedal, two or none, and send the *shuttle*,
which carries the crosswise thread, under the raised threads.

## Weaving a pattern

A pattern is a text file, or `-` for standard input. Write `#` (or `X` or `1`) where the lengthwise
thread lies on top, and `.` (or `-` or `0`) where it's underneath. The bottom line is woven first.
This is patterns/twill.txt:

    #..##..#
    ..##..##
    .##..##.
    ##..##..

Build the program, and run it on that pattern:

    stet build -o tmp/loom
    tmp/loom patterns/twill.txt -o tmp/twill.svg

It prints this page:

    8 lengthwise threads and 4 rows, on 4 frames and 4 pedals.

    Threading: each lengthwise thread's frame, from the left. Frame 1 is nearest you.
      1 2 3 4 1   2 3 4

    Tie-up: the frames that each pedal lifts. Pedal 1 is on your left.
      pedal 1 (left foot): frames 3 4
      pedal 2 (left foot): frames 1 2
      pedal 3 (right foot): frames 2 3
      pedal 4 (right foot): frames 1 4

    Pedal sequence: row 1 is the bottom line of your grid, as cloth grows away from you.
      Start the shuttle from the right.
      row 1: left foot on 2, lifting frames 1 2
      row 2: right foot on 3, lifting frames 2 3
      row 3: left foot on 1, lifting frames 3 4
      row 4: right foot on 4, lifting frames 1 4
      Steps from one pedal to another that change feet: 3 of 3.

    Loose stretches: none.

Open tmp/twill.svg in a browser to watch it being woven. A viewer that can't animate shows the
finished cloth. There are more patterns to try in patterns/.

## A whole towel from one repeat

Write just one repeat of the pattern, and say how large the cloth is. The grid repeats rightward and
upward from its bottom left corner, and its last repeat may be cut short.

    tmp/loom patterns/waffle-repeat.txt -o tmp/towel.svg --frames 5 --threads 433 --rows 721

**Leave out the closing thread and row.** Books often end a pattern with a copy of its first thread
and its first row, which would be doubled at every join. Get them by asking for one more of each.
This towel is 54 repeats of 8 threads and one more, by 90 repeats of 8 rows and one more.

The page lists one repeat of the threads and one *round* of the rows, and says how often to repeat
them. For the extra threads or rows, start the list again and stop after that many. A round is the
grid's rows, or twice them if their number is odd, so that the shuttle ends where it began. The page
also counts the threads on each frame, from frame 1, so that you can set out a heddle for each. The
picture weaves a swatch from the cloth's bottom left corner.

## At the loom

**Holding the edges.** The shuttle crosses for every row, even one that lifts nothing. As it turns,
its thread should loop around the outermost lengthwise thread. If it goes out and comes back on the
same face of that thread, it misses, and the edge hangs free. So the page says which side to start
from, and which turns you have to *wrap*. The picture puts a green ring on those turns.

    row 2: left foot on 1, lifting frame 1; first wrap the right edge

To wrap, pass the shuttle around the outermost thread by hand before you send it across. If the last
row came out over that thread, take the shuttle down on its outside, under it, and up on its inside.
If it came out under, go up, over and down. A wrap between rounds is told with row 1, and adds
"except the first time".

**Using both feet.** If your pattern has more kinds of row than your loom has pedals, some rows take
two. The pedals are shared between your feet so that few rows have both on one side, and after that
so that your feet alternate. The page counts any rows where a foot still has to reach across. For
those, put your left foot on the lower number.

**A card for the beater.** `--card` gives just the pedals, to tape to the beater, which is the bar
that you pull to pack each row in. For patterns/sampler.txt, the card is:

    3 4 2+5 1+5 1+6   2+6 1+6 1+5 2+5 3   4 2 5 1 6   3+5 1+4 3+6 3 4
    Wrap the left edge before rows 5 15 19 of the card.
    Wrap the right edge before rows 8 10 14 of the card.

Read it like a book. Each entry is one row, and the gaps after every five help you to count. `3` means
pedal 3, and `2+5` means your left foot on 2 and your right on 5. For `-`, press nothing and still send
the shuttle across. Keep any "Wrap" lines with the card, and count its rows from 1 each time that you
go back to its start.

## Options and exit codes

| Option | Meaning | Default |
|-|-|-|
| `-o`, `--out PATH` | Save the SVG here, and print the instructions | The SVG is printed, and the instructions go to standard error |
| `--threads N` | The cloth's lengthwise threads, from the grid's number up to 4,000 | The grid's |
| `--rows N` | The cloth's rows, from the grid's number up to 10,000 | The grid's |
| `--card` | Give the pedal sequence as a card of pedal numbers | A sentence for each row |
| `-f`, `--frames N` | The frames that your loom has | 4 |
| `-p`, `--pedals N` | The pedals that it has | Two more than its frames |
| `--max-float N` | Flag a thread that passes more than N others loosely | 4 |
| `--pace TIME` | How long a row takes in the animation | `3s` |
| `--effort N` | Search N times as long for a way to manage with few pedals | 1 |

`--out` replaces only a file that's empty or begins with `<svg`. Any other file, or one that can't be
read, is left untouched. Pipes, terminals and `/dev/stdout` are written to.

| Exit code | Meaning |
|-|-|
| 1 | Your loom has too few frames or pedals, and you're told how many the pattern needs |
| 2 | The pattern or an option is wrong, or `--out` names a file that it won't replace |
| 3 | The output can't be written |
| 4 | The search for a tie-up gave up without an answer |

## Limits

- When pedals are short, the program searches for the tie-up that leaves the fewest rows taking both
  feet. If it stops before it's sure, you get the best that it found, and the page says that the
  search was cut short. A higher `--effort` may do better, and never does worse than the usual one.
- **The search may give up** after a few seconds, even if your loom can weave the pattern. It then
  names a number of pedals that's enough, and a higher `--effort` may settle the question. Expect this
  from six frames up, with a dozen pedals or more and about twice as many kinds of row. That includes
  some ordinary samplers.
- With more than 16 pedals, the split between your feet is just one that moving a single pedal can't
  improve.
- The largest cloth, 4,000 threads by 10,000 rows, takes about 1.3 GB of memory for a twill with
  `--max-float 1`.

## What's proved, and what's only tested

The program first works out a *plan*, which has the threading, the tie-up, each row's pedals, the side
to start from and the turns to wrap. These things are **proved** for every pattern and loom:

- The plan weaves your grid cell for cell, repeated to the size that you asked for. Each lengthwise
  thread is on one frame, which it shares with just the threads whose columns match its own.
- The plan fits your loom, and no row takes more than two pedals. With enough frames and a pedal for
  each kind of row, there's always a plan, and no row takes two.
- Unless the plan is marked as cut short, no plan for your loom has fewer rows that take two pedals.
  With up to 16 pedals, no other split between your feet has a foot reach across less often.
- Your loom is called too small only if no plan fits it. The number of frames that's worked out for a
  refusal is exact, and the fewest pedals that would do lie within the range that's worked out.
- The plan holds every edge, wraps no turn that catches by itself, and starts from a side that needs
  the fewest wraps. Repeating its first repeat and its first round gives the plan for the whole cloth.
- Every long loose stretch is found, on the correct face, and nothing else is.

`stet prove --list-claims` prints the exact claims, along with some smaller ones.

Reading your file and options, the exit codes, and turning the plan into the page, the card and the
picture are **only tested.** Tests follow the page as a weaver would, and read the picture back from its
SVG. Also only tested are how well your feet alternate, how good a plan is when the search was cut
short, and that a higher `--effort` never does worse. So is the check on `--out`. It's made before the
search and again just before saving, so only a file that's written in that last moment could be lost.

It isn't proved that you get a plan whenever there is one, or that a run finishes. A tie-up that's
found by trial and error is checked against every row on each run. Indexes and arithmetic that aren't
proved safe are checked as it runs, and a slip there would stop it with exit code 101. Nothing checks
how the picture looks in a browser, or the beater's timing in the side view.
