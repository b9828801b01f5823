# Notes

## Open questions
- **Should an edge thread that's never caught be flagged?** The shuttle only holds the outermost
  thread if that changes face as it turns. In patterns/twill.txt, starting from the left as the
  animation does, neither edge is ever caught, so on a real loom both would hang free. She's told of
  no loose stretches, and the picture draws the turns around them. Starting from the right would
  catch both. The command could flag this, or choose the side and tell her.
- **Should a loose stretch be followed across a repeat?** The grid is taken as the whole cloth. If she
  repeats it, two short stretches can meet at the seam and make a long one that isn't flagged.
- **Should she be told when the search was cut short?** A plan doesn't say whether it has the fewest
  two-pedal rows or just the fewest found. From about 12 frames, a loom with more pedals can get a
  plan with more such rows.
- **Which row is woven first?** The spec doesn't say. Cloth grows away from the weaver, so starting
  with the grid's top line would give her its mirror image. The bottom line is therefore row 1.
- **What if the loom has too few pedals, even two at a time?** The spec only refuses for frames. Such
  a pattern is refused too, with the number of pedals required.
- **How long is a "long" loose stretch?** More than 4 threads, unless she chooses another number.

## Rules that must always hold
1. If I thread the loom and press the pedals as I'm told, my cloth matches my grid cell for cell.
2. Each lengthwise thread is on exactly one frame, and identical columns share a frame.
3. No row needs more than two pedals, and none needs two if my loom has a pedal for each kind of row.
4. I'm never told to use more frames or pedals than my loom has.
5. If my loom has too few frames, I'm told how many the pattern needs. I'm never told that my loom
   can't weave a pattern that it can.
6. Every long loose stretch is flagged, on either face of the cloth, and nothing else is.
7. The animation weaves the same cloth as the instructions do.

## Other rules
- A pedal raises its frames, as on a jack loom, so two pedals raise all the frames of both.
- A thread that crosses two or more others and never changes face is flagged, however short it is.
- A row that lifts nothing takes no pedal. A thread that never rises still takes a frame.
- Blank lines and spaces at a line's end are ignored. Any other space is refused, since it could mean
  a gap or an empty cell.
- When pedals are short, as few rows as possible take two. If the search runs out of effort, she gets
  the best tie-up that it found, with any pedals left over given to the commonest rows that take two.
  A refusal may then give a range for the pedals required.
- The feet may have different numbers of pedals. Putting two pedals that are pressed together on
  different sides counts twice as much as one change of feet, so such a pair may still share a side.
  Up to 16 pedals, the best split is used. With more, it's one that moving a single pedal can't improve.
- A refused pattern writes no picture, and `--out` can't name a file that holds a pattern, whether or
  not it's the one being woven. It replaces any other file.
- If `--out` is another name for standard output, the instructions go to standard error.
