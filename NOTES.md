# Notes

## Rules that must always hold
1. If I thread the loom and press the pedals as I'm told, my cloth matches my grid cell for cell,
   repeated rightward and upward to the size that I asked for.
2. Each lengthwise thread is on exactly one frame, and identical columns share a frame.
3. No row needs more than two pedals, and none needs two if my loom has a pedal for each kind of row.
   Unless I'm told that the search was cut short, no tie-up for my loom has fewer two-pedal rows.
4. I'm never told to use more frames or pedals than my loom has, or that my loom can't weave a pattern
   that it can. If it has too few frames, I'm told how many the pattern needs.
5. I'm told whenever a foot has to reach across. Up to 16 pedals, no other split would need that less
   often.
6. Every long loose stretch of the whole cloth, on either face, is flagged exactly once: it's listed,
   or counted on the line of one like it. Nothing else is flagged.
7. If I start from the side that I'm told and wrap where I'm told, every turn holds its edge thread.
   I never wrap a turn that catches by itself, and the other side would never need fewer wraps.
8. If I follow the short instructions or the card, repeating as I'm told, I do just what I'd be told
   row by row for the cloth written out in full.
9. The animation weaves the cloth, or a swatch from its bottom left corner, just as the instructions
   do: by the same pedals, from the same side and with the same wraps.
10. `--out` never replaces a file of mine, unless it's empty or a picture.

## Other rules
**The pattern**
- Blank lines and spaces at a line's end are ignored. Any other space is refused, since it could mean
  a gap or an empty cell.
- The grid is one repeat, even if it holds a smaller one several times.
- A grid that has more than 4,000 threads or 10,000 rows is woven at its own size, if `--threads` or
  `--rows` is left out.

**Frames, pedals and feet**
- A pedal raises its frames, as on a jack loom, so two pedals raise all the frames of both.
- A row that lifts nothing takes no pedal. A thread that never rises still takes a frame.
- Each row's pedals are chosen first, and then shared between the feet. So where two different pairs
  lift the same frames, the pair isn't chosen to spare a reach.
- The feet may have different numbers of pedals.
- If the search is cut short, its best tie-up is improved by trial and error, and any pedals left over
  go to the commonest rows that take two. Even so, more pedals may now and then leave more such rows.
- Before the search gives up on her loom, it tries again for eight times as long. It doesn't do that
  for the number of pedals in a refusal, which may be a range.

**The page**
- The threads on each frame are counted just if the cloth is larger than its grid, either way.
- The shuttle starts from the left if both sides need as many wraps.
- The card has twenty rows to a line.
- A cloth one thread wide has that thread at both edges.
- Below the card, the wrap between rounds comes first, on a line of its own. Then come the left edge's
  rows and the right edge's, up to twenty to a line.
- The count of turns to wrap, on the page and in the picture's legend, is left out if there are none.
- Loose stretches go by the cloth's cells, whatever is wrapped. They run across the joins between
  repeats, and end at the cloth's edges.
- A thread that crosses two or more others and never changes face is flagged, however short it is.
- Loose stretches are alike if they run the same way, are equally long and start on the same cell of
  the grid. Only the first of each kind is listed.

**The picture**
- The swatch leaves out whole repeats and rounds for as long as two remain, and at least 24 threads or
  rows, so its edges are the cloth's. The subtitle and the legend count the whole cloth.
- A loose stretch that's partly in the swatch is outlined as far as the swatch goes, however short
  that part is. Its tooltip gives the whole stretch.
- The labels "beater" and "shuttle" stay with their parts. From the side the shuttle is out of sight
  between throws, and so is its label.
- A refused pattern writes no picture.

**`--out`**
- It may name standard output or standard error, or a link straight to one, even if that stream is
  being added to a file. That file's own name is refused like any other.
- If it's another name for standard output, the instructions go to standard error.
- If it names a folder, or is in one that can't be entered, the run exits with 3.
