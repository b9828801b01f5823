# Reviews

## 2027-01-08, after `--card`

**No bug found.**

### What I tried
- 2,400 random patterns, looms and cloth sizes, with and without `--card`, against a model written
  apart from the program. It wove from the printed card, round after round, and checked the cloth,
  heddles, side, wraps, totals, loose stretches and refusals, and the SVG's swatch and flags. On up to
  four frames it tried every tie-up. On 3,000 more patterns, another tried every split between the feet.
- About 700 patterns on 6 to 16 frames, most of them woven from a known tie-up. No loom was wrongly
  called too small, and the number of pedals that a refusal called enough always worked.
- The largest cloth, 4,000 by 10,000, grids of up to 2,000 by 5,000, and looms of up to 200 frames.
  The slowest run took 7 seconds.
- The options' limits, odd line ends and spaces, a file cut short, and the SVG piped back in. `--out`
  through links and pipes, from two runs at once, and with a write that fails partway, which leaves
  the old picture whole.
- Four pictures in Chromium, each paused at one moment, with 0 to 24 pedals.

### For the owner to decide
README.md or NOTES.md allows each of these, but they could hurt a weaver.

1. **`--out` replaces a pattern that has a typo or a title, without warning.** Put the lines `#..#`,
   `..##`, `.##.`, `##..` and `my twill` in mine.txt. Then `loom patterns/twill.txt -o mine.txt` exits
   with 0, and mine.txt is an SVG. Only a file that could be woven as it stands is protected. Should
   `--out` replace nothing but an earlier picture?
2. **Two pedals that are pressed together may both belong to one foot.** On the default loom, the
   pattern whose lines are `.#..` `..#.` `#.##` `###.` `..##` `##.#` `.#.#` `##..` `#..#` has `1+4` on
   its card, and the tie-up gives both 1 and 4 to the left foot. Her right foot has to reach across,
   and nothing says so. Putting 1 and 6 on one side, and 4 and 5 on the other, would part all three of
   its pairs, at the cost of fewer changes of feet. It happened in 381 of 3,000 random four-frame
   patterns of 7 to 16 rows. Should keeping pairs apart always come first?
3. **The search can give up on a loom that can weave the pattern, even when fewer pedals worked.** It
   says that it gave up, and exits with 4. In these patterns each number is a line of 0s and 1s, in hex.
   - With `--frames 12`, it gives up on the 14 pedals, and `--effort 10` finds a way:
     `786 ccf 034 31f ccd aaf 72f c8f ede e17 8b5 69d 696 e86 397 a13 e0d b17 6dc 2ae a37 fde 889 794
     f93 22e`. It gave up on 3 of 160 cloths that were woven on 12 or 16 frames, and on none of 327
     from 6 or 8.
   - With `--frames 8`, `--pedals 19` works, but `--pedals 20` gives up and says that 21 can weave it:
     `b4 bd 57 39 9d 84 3d b4 67 34 33 51 35 5d a6 8c 62 d3 2a c0 11 36 2c d0 f4 7a 9a 2c 2d 97 a0 af
     c5 aa 8c 98 d6 6c b0 f0 04 19 f8 56 1e 59 19 8b`.
4. **Counting the loose stretches of the largest cloth can take 1.3 GB of memory.** That's for
   patterns/twill.txt with `--threads 4000 --rows 10000 --max-float 1`. An eight-frame satin of that
   size takes 390 MB at the default limit. Neither takes much over 2 seconds.

The question in NOTES.md about the "Wrap" lines below the card is still open. They were right in every
case that I tried.

## 2027-01-08, a second look

**No bug found.** I looked where the review above didn't.

### What I tried
- The animation as Chromium plays it: 150 pictures of up to 1,500 rows, at four paces, stopped four
  times in each of 5,692 rows, over two plays. The frames in both views, the feet, the list of rows, the
  shuttle and the growing cloth agreed with the grid and the instructions. Both beaters kept time.
- "Without `--card`, I get just what I get today": 1,000 random runs gave the same page, picture and
  exit code as a build from before the card. The 23 given cases print what they should.
- How few rows take both feet. On five frames with 6 to 10 pedals, 500 patterns agreed with trying
  every tie-up. Of 630 cloths from a known tie-up on 5 to 16 frames, none was refused, and 3 got more
  such rows than that tie-up has. Then 116 twill samplers, block twills and summer-and-winter cloths,
  each with several numbers of pedals, which showed the gaps below.
- The split between the feet on 200 patterns of 17 to 40 kinds of row. Moving one pedal never helped.
- Patterns with no order to them, of up to 10,000 rows or 1,000 frames. The slowest took 15 seconds.
- Odd file names, ways to spell the options, extremes of `--pace`, UTF-16 and stray marks in a pattern,
  closed streams, and `--out` to a terminal, a hard link or a stream that's being appended to.

### For the owner to decide
README.md or NOTES.md allows both. The cloth is right whenever there's a plan. Each number in these
patterns is a line of 0s and 1s, in hex.

5. **The search can settle for many more two-pedal rows than are needed, and doesn't say so.** More
   pedals or more effort can even make it worse. Should the page say when the search was cut short?
   - Three twills and plain weave, with `--frames 8`: `cc 99 33 66 cc 99 33 66 e4 c9 93 27 4e 9c 39 72
     e8 d1 a3 47 8e 1d 3a 74 55 aa`. Of its 26 rows, 22 take both feet with `--pedals 14`, but 25 do
     with `--pedals 16`, where `--effort 10` finds 17.
   - Summer and winter, with `--frames 12`: `003 c2d ffc c2e 003 b41 ffc b42 003 50d ffc 50e 003 6bd
     ffc 6be 003 f39 ffc f3a 003 b1d ffc b1e 003 6b5 ffc 6b6 003 761 ffc 762 003 04d ffc 04e 003 3ed ffc
     3ee 003 381 ffc 382 003 895 ffc 896`. Of its 48 rows, 24 take both feet with `--pedals 16`. Adding
     `--effort 10` makes that 34, and `--pedals 18` at the usual effort makes it 30.
6. **Gap 3 also meets ordinary samplers on eight frames.** Two twills and plain weave,
   `e4 c9 93 27 4e 9c 39 72 e8 d1 a3 47 8e 1d 3a 74 55 aa`, exit with 4 on `--frames 8 --pedals 12`, and
   `--effort 3` weaves them. Of 45 such samplers, it gave up on none with the usual 10 pedals, on 7 with
   12, and on 1 with 14. `--effort 3` settled seven of those eight: it wove two, and showed that five
   need more pedals. README.md expects this only "on a large loom with far fewer pedals than the
   pattern has kinds of row". Should the usual effort be higher?
