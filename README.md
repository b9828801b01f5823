# Loom in Slow Motion

Give it a cloth pattern, and it works out how to weave it: which frame each lengthwise thread goes
on, which frames each pedal lifts, which foot presses what for each row, and how to keep the edges
held. It also writes an animated SVG of the loom at work, from above and from the side, with long
loose stretches of thread outlined in red. Open that in a browser. A viewer that can't animate shows
the finished cloth.

## Running it

    stet build -o tmp/loom
    tmp/loom patterns/goose-eye.txt -o tmp/goose-eye.svg
    tmp/loom patterns/sampler.txt -o tmp/sampler.svg           # some rows take both feet
    tmp/loom patterns/waffle.txt -o tmp/waffle.svg             # refused, since it needs 5 frames
    tmp/loom patterns/waffle.txt -o tmp/waffle.svg --frames 8  # has loose stretches

A pattern is a text file, or `-` for standard input. Write `#` (or `X` or `1`) where the lengthwise
thread lies on top, and `.` (or `-` or `0`) where it's underneath. The bottom line is woven first.

    #..##..#
    ..##..##
    .##..##.
    ##..##..

| Option | Meaning | Default |
|-|-|-|
| `-o`, `--out PATH` | Save the SVG here, and print the instructions | The SVG is printed, and the instructions go to standard error |
| `--threads N` | The cloth's lengthwise threads, from the grid's number up to 4,000 | The grid's |
| `--rows N` | The cloth's rows, from the grid's number up to 10,000 | The grid's |
| `--card` | Give the pedal sequence as a card of pedal numbers | A sentence for each row |
| `-f`, `--frames N` | The frames that your loom has | 4 |
| `-p`, `--pedals N` | The pedals that it has | Two more than its frames |
| `--max-float N` | Flag a thread that passes more than N others loosely | 4 |
| `--pace TIME` | How long a row takes in the animation | `3s` |
| `--effort N` | Search N times as long for a way to manage with few pedals | 1 |

`--out` replaces only a file that's empty or begins with `<svg`. Any other file, or one that can't be
read, is left untouched, and the run exits with 2. Pipes, terminals and `/dev/stdout` are written to.

It exits with 1 if the loom has too few frames or pedals, 2 for a bad pattern or option, and 3 if the
output can't be written. It exits with 4 if the search for a tie-up gave up without an answer, as
"When pedals are short" explains.

## When pedals are short

If your pattern has more kinds of row than your loom has pedals, some rows take two, one under each
foot. The pedals are shared between your feet so that as few rows as possible have both on one side,
and after that so that your feet alternate as often as they can. With more than 16 pedals, the split
is just one that moving a single pedal can't improve. If any such rows remain, the page counts them:

    Rows that take both feet: 11 of 20.
    Rows where one foot reaches across: 2 of 20. Put your left foot on the lower number.

The program searches for the tie-up that leaves the fewest rows taking both feet. If it stops before
it's sure, you get the best that it found, and the page adds:

    The search was cut short. A higher --effort may find fewer rows that take both feet.

A higher `--effort` never does worse than the usual one, by giving up or by leaving more such rows.

**The search may give up,** after a few seconds, and that doesn't mean that your loom can't weave the
pattern. It names a number of pedals that's enough, and a higher `--effort` may settle the question.
Expect it from six frames up, when you have a dozen pedals or more and the pattern has about twice as
many kinds of row, or more. That includes some ordinary samplers. In trials it gave up on:

| Patterns | Gave up |
|-|-|
| Random rows on four or five frames | None of 160 |
| Random rows on six frames | 4 of 60, all with 12 or 13 pedals |
| Random rows on eight frames | 21 of 50, all with 14 pedals or more |
| 30 samplers of two to four twills, on eight frames | None with 10 pedals, 1 with 12, 7 with 14 and none with 16 |
| Cloths that a loom of 8 to 24 frames is known to weave | 2 of 70, on 16 and 24 frames |

## A whole towel from one repeat

Write just one repeat of the pattern, and say how large the cloth is. The grid repeats rightward and
upward from its bottom left corner, and its last repeat may be cut short.
patterns/waffle-repeat.txt holds one repeat of a waffle, 8 threads by 8 rows:

    .#.....#
    #.#...#.
    ##.#.#.#
    ###.#.##
    ##.#.#.#
    #.#...#.
    .#.....#
    #.......

This makes a towel of it:

    tmp/loom patterns/waffle-repeat.txt -o tmp/towel.svg --frames 5 --threads 433 --rows 721

**Leave out the closing thread and row.** Books often end a pattern with a copy of its first thread
and its first row, so that it looks symmetrical. Those belong to the next repeat, and if you write
them in your grid they're doubled at every join. Get them by asking for one more of each. This towel
is 54 repeats of 8 threads and one more, which makes 433, by 90 repeats of 8 rows and one more, 721.

Everything is worked out and counted for the whole cloth, but told briefly. These are some of the
towel's lines:

    1 2 3 4 5   4 3 2
    Repeat these until you have 433 threads. Whole repeats: 54. Extra threads: 1.
    Threads on each frame: 55 108 108 108 54

    row 8: right foot on 4, lifting frame 2
    Repeat these until you have 721 rows. Whole repeats: 90. Extra rows: 1.

    lengthwise thread 1 is loose on the front over rows 3 to 7, and 4949 more like it

- For the extra threads or rows, start the list again and stop after that many. The threads on each
  frame, from frame 1, are the heddles to set out.
- The rows that are listed are one *round*. That's the grid's rows, or twice them if their number is
  odd, so that the shuttle ends where it began. If you have to wrap an edge between rounds, row 1
  says so, and adds "except the first time".
- Loose stretches are alike if they run the same way, are equally long and start on the same cell of
  the grid. Only the first of each kind is listed.
- The picture weaves a swatch from the cloth's bottom left corner, 25 by 25 for this towel. It leaves
  out whole repeats and rounds for as long as two remain, and at least 24 threads or rows, so its
  edges are the cloth's. Its subtitle and its legend count the whole cloth.
- Counting loose stretches takes memory. The largest cloth, 4,000 threads by 10,000 rows, takes about
  1.3 GB for a twill with `--max-float 1`.

## Holding the edges

The shuttle carries the crosswise thread across the loom, and comes back with the next row, even if
that row lifts nothing. As it turns, its thread should loop around the outermost lengthwise thread.
That happens by itself if it went out over that thread and comes back under it, or the other way
round. If it goes over both times, or under both times, it misses. The edge thread then hangs free,
and if the two rows are the same, the second pulls the first straight back out.

So the instructions say which side to start from, and which turns you have to *wrap*:

    Start the shuttle from the left.
    row 1: left foot on 1, lifting frame 1
    row 2: left foot on 1, lifting frame 1; first wrap the right edge

To wrap, pass the shuttle around the outermost thread at that edge by hand, before you send it
across. If the last row came out over that thread, take the shuttle down on its outside, under it,
and up again on its inside. If it came out under, go up, over and down. Then send the shuttle between
the raised threads and the others, as usual.

The side that you're given is the one with fewer turns to wrap, or the left if it makes no
difference. In the picture, a wrapped turn has a green ring on it.

## A card for the beater

At the loom there's no time to read a sentence for each row. `--card` gives just the pedals, to tape
to the beater, which is the bar that you pull to pack each row in:

    tmp/loom patterns/sampler.txt -o tmp/sampler.svg --card

Its pedal sequence begins:

    Start the shuttle from the left.
    3 4 2+5 1+5 1+6   2+6 1+6 1+5 2+5 3   4 2 5 1 6   3+5 1+4 3+6 3 4
    Wrap the left edge before rows 5 15 19 of the card.
    Wrap the right edge before rows 8 10 14 of the card.

Read the card like a book, from left to right and then down. Each entry is one row of cloth, starting
with the bottom line of your grid. Press what it says, send the shuttle across, beat, and go on.

| Entry | What to do |
|-|-|
| `3` | Press pedal 3. Pedal 1 is on your left, and the tie-up says which foot to use |
| `2+5` | Press both at once, with your left foot on 2 and your right foot on 5 |
| `-` | Press nothing, and still send the shuttle across |

- Rows come in fives, twenty to a line. The wider gaps only help you to keep your place and count, so
  here row 5 is `1+6`, the last of the first group.
- **Keep any "Wrap" lines with the card,** or ring those rows on it in pencil. They name the turns to
  wrap, as in "Holding the edges" above. A cloth with nothing to wrap has no such lines.
- If a line below says "Repeat these", go back to the card's start each time that you reach its end,
  and count its rows from 1 again, so that you wrap at the same places each time. If you have to wrap
  between rounds, a line says so for row 1, and adds "except the first time".

## What's sure

The program first works out a *plan*: each thread's frame, the frames that each pedal lifts (the
*tie-up*), each row's pedals, the side to start from and the turns to wrap. The proofs cover the way
from your pattern's text to that plan. Reading your file and options, and turning the plan into the
words, card and picture that you see, are only tested.

**Proved,** for every pattern and loom:
- Your grid is read cell for cell, from the bottom line up. Any rectangle of cells is accepted, and
  nothing else is, apart from blank lines and spaces at a line's end.
- The cloth has the size that you asked for, and is your grid repeated from its bottom left corner.
- Each row's pedals lift just the threads that the cloth has on top, and no row takes more than two.
- Each lengthwise thread is on exactly one frame. Identical columns share a frame, and no others do.
- A plan uses no more frames or pedals than your loom has. If any row takes two pedals, the plan ties
  up all of your loom's pedals.
- Unless the plan is marked as cut short, no plan for your loom has fewer rows that take two pedals,
  however it's threaded and tied up.
- With up to 16 pedals, no other way to share them between your feet leaves fewer rows with both
  pedals on one side.
- With enough frames, and a pedal for each kind of row that lifts something, the pattern isn't
  refused and no row takes two pedals.
- A pattern is refused for too few frames just when it has more different columns than your loom has
  frames. The number that it's said to need is the number of those columns.
- A refusal for too few pedals gives a number, or a range. Fewer pedals than the low end can't weave
  the pattern, however it's threaded, and the high end is enough.
- Your loom is called too small only if no plan for the pattern fits it.
- Every loose stretch in the cloth is found, along both kinds of thread and on the correct face, and
  nothing else is. Where alike ones are grouped, each is counted once, with the first of its kind.
- If you start from the plan's side and wrap where it says, every turn holds its edge thread. No turn
  that catches by itself is wrapped. The other side would never need fewer wraps, and if both need
  as many, you start from the left.
- Repeating the first repeat's threading, and the first round's pedals and wraps, gives the plan for
  the whole cloth. There's no wrap before the very first row.
- The card's entries are the plan's pedals, in order, and from row 2 on its rows to wrap are the
  plan's. How many rows the card has, and its wrap between rounds, are only tested.
- The instructions and the picture are made from the same plan and the same loose stretches.
- The swatch is the cloth's bottom left corner, of the size given under "A whole towel from one
  repeat". It has the cloth's right edge thread, threading, tie-up, pedals, side and wraps.
- Nothing is saved under a name that hasn't passed the check on `--out`.

It isn't proved that you get a plan whenever there is one. With fewer pedals than kinds of row, the
search may give up (exit code 4), even on a pattern that it solved for a smaller loom. A tie-up that
it finds by trial and error is checked against every row on each run.

Nor is it proved that a run finishes. Indexes and arithmetic that aren't proved safe are checked as it
runs, and a slip there would stop it with exit code 101.

**Only tested:**
- Reading the file and the options, the wording of refusals, the exit codes, and that the
  instructions stay out of the picture.
- That the check on `--out` passes only an empty file, a picture or a stream. It's made before the
  search and again just before saving, so only a file that's written in that last moment could be lost.
- The printed instructions, by following them as a weaver would, with rows of no pedal, one and two.
  The feet, the lifted frames and the totals that they name have to agree with the tie-up. The side
  and the wraps that they name have to agree with a model that carries the shuttle to and fro.
- The short instructions, by repeating as they say and comparing that with the page for the cloth
  written out in full. That covers the totals, the heddles and the lines of loose stretches.
- The printed card, by copying one out from the rows' sentences. The lines below it have to name the
  same wraps as those do, and the rest of the page, the picture and the refusals have to stay the same.
- That the search settles small patterns without giving up, and leaves the fewest two-pedal rows. On
  four frames, and with a few pedals on five and six, it's compared with trying every tie-up.
- That the page says so when the plan is marked as cut short, and how good such a plan is.
- That a higher `--effort` never does worse than the usual one.
- That it finds a tie-up for some sample cloths that were woven on looms of 8 to 16 frames, and for
  twill samplers that twelve pedals can weave. It gives up on a few others.
- That a run with the number of pedals that a refusal calls enough then succeeds.
- That the page counts the rows where a foot reaches across, how well the feet alternate, and that
  with more than 16 pedals, moving one across doesn't help.
- That no loose stretch is listed twice.
- The picture, which is read back from the SVG: the cloth and its flags, the legend, the threads,
  frames and shuttle in both views, the cut through the cloth, the pedals, the feet and the sequence.
  So are the trailing thread, the beater's timing from above, and the labels on the parts that move.
- That the picture draws the swatch, gives its size, flags the parts of loose stretches that fall in
  it, and counts the whole cloth in its subtitle and legend.
- That the picture starts from the same side and wraps the same turns as the instructions, and that
  its list of rows is wide enough, going by the widths of Helvetica's letters.

Nothing checks how the picture looks in a browser, or the beater's timing in the side view.
