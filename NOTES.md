# Notes

## Open questions
- Where two different pairs of pedals would lift the same frames, should the choice go to a pair that
  spares a reach? Each row's pedals are chosen first, and then shared between the feet, so rule 16
  compares splits and not pairs. Choosing both at once could spare more reaches, but it would change
  the pages that she gave as examples, which have the pairs as they're chosen now.

## Rules that must always hold
1. If I thread the loom and press the pedals as I'm told, my cloth matches my grid cell for cell,
   repeated rightward and upward to the size that I asked for.
2. Each lengthwise thread is on exactly one frame, and identical columns share a frame.
3. No row needs more than two pedals, and none needs two if my loom has a pedal for each kind of row.
4. I'm never told to use more frames or pedals than my loom has.
5. If my loom has too few frames, I'm told how many the pattern needs. I'm never told that my loom
   can't weave a pattern that it can.
6. Every long loose stretch is flagged, on either face of the cloth, and nothing else is.
7. The animation weaves the same cloth as the instructions do, or a swatch of it.
8. If I start from the side that I'm told and wrap where I'm told, every turn holds its edge thread.
9. I'm never told to wrap a turn that catches by itself, and the other side would never need fewer
   wraps.
10. The animation starts from the same side and wraps the same turns as the instructions, as far as
    its swatch goes.
11. If I follow the short instructions, repeating as I'm told, I do just what I'd be told for the
    cloth written out in full.
12. Every loose stretch of the whole cloth is listed, or counted on the line of one like it, exactly
    once.
13. The swatch is the cloth's bottom left corner, woven by the same pedals, from the same side, with
    the same wraps.
14. The card names the same pedals, in the same order, as the lines that it replaces.
15. `--out` never replaces a file of mine, unless it's empty or a picture.
16. I'm told whenever a foot has to reach across. Up to 16 pedals, no other split would need that less
    often.
17. Unless I'm told that the search was cut short, no tie-up for my loom has fewer two-pedal rows.

## Other rules
- The grid is one repeat, even if it holds a smaller one several times. Loose stretches run across the
  joins between repeats, and end at the cloth's edges.
- A cloth that's larger than its grid either way has its threads counted for each frame. One of the
  grid's own size doesn't, even if she gives that size.
- The limits of 4,000 threads and 10,000 rows apply only to what `--threads` and `--rows` ask for. A
  grid that's larger already is woven at its own size, if that option is left out.
- A loose stretch that's partly in the swatch is outlined as far as the swatch goes, however short
  that part is. Its tooltip gives the whole stretch.
- The "Wrap" lines go below the card, which holds only pedals. The wrap between rounds comes first, on
  a line of its own. Then come the left edge's rows and the right edge's, up to twenty to a line.
- The list beside the pedals has each of the swatch's rows in turn, and says nothing of rounds.
- A pattern that needs more pedals than the loom has, even two at a time, is refused with the number.
- A cloth one thread wide has that thread at both edges.
- Loose stretches go by the cells alone, so an edge thread's is still flagged where it's wrapped.
- The count of turns to wrap, in the instructions and in the legend, is left out if there are none.
- The labels "beater" and "shuttle" stay with their parts. From the side the shuttle is out of sight
  between throws, and so is its label.
- A pedal raises its frames, as on a jack loom, so two pedals raise all the frames of both.
- A thread that crosses two or more others and never changes face is flagged, however short it is.
- A row that lifts nothing takes no pedal. A thread that never rises still takes a frame.
- Blank lines and spaces at a line's end are ignored. Any other space is refused, since it could mean
  a gap or an empty cell.
- If the search is cut short, its best tie-up is improved by trial and error, and any pedals left over
  go to the commonest rows that take two. Even so, more pedals may now and then leave more such rows.
- Before the search gives up on her loom, it tries again for eight times as long. It doesn't do that
  for the number in a refusal, which may be a range.
- The feet may have different numbers of pedals.
- A refused pattern writes no picture.
- `--out` may name standard output or standard error, or a link straight to one, even if that stream
  is being added to a file. That file's own name is refused like any other.
- If `--out` names a folder, or is in one that can't be entered, the run exits with 3.
- If `--out` is another name for standard output, the instructions go to standard error.
