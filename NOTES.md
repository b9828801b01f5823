# Notes

## Open questions
- **Which row is woven first?** The spec doesn't say. Cloth grows away from the weaver, so starting
  with the grid's top line would give her its mirror image. The bottom line is therefore row 1.
- **What if the loom has too few pedals, even two at a time?** The spec only refuses for frames. Such
  a pattern is refused too, with the number of pedals required.
- **How long is a "long" loose stretch?** More than 4 threads, unless she chooses another number.

## Rules that must always hold
1. If I thread the loom and press the pedals as I'm told, my cloth matches my grid cell for cell.
2. Each lengthwise thread is on exactly one frame, and identical columns share a frame.
3. No row needs more than two pedals, and none needs two if my loom has a pedal for each kind of row.
4. I'm never told to use more frames or pedals than my loom has.
5. If my loom has too few frames, I'm told how many the pattern needs. I'm never told that my loom
   can't weave a pattern that it can.
6. Every long loose stretch is flagged, on either face of the cloth, and nothing else is.
7. The animation weaves the same cloth as the instructions do.
