# Notes

## Open questions
- **What is a line, and who chooses the order that lines arrive in?** SPEC.md doesn't say. Here a line is one band's samples across the detector, and a frame is one line of every band. The camera reads a frame out in band order, and the encoder can't ask for another order. So a line has to be held while it waits for its parent, and while a band that it predicts is still to come.
- **Does the limit on lines cover the tables too?** Here it counts lines of samples, including the one that has just arrived. It doesn't count the plan, which is never written to in flight and has a bias for each column of each band, or the buffer for one coded line.
- **Is a column's bias learned in flight?** Here it's measured from the sample strips and only applied in flight, so that each frame decodes by itself. If the detector drifts, the output grows until a new plan is sent up, but it stays exact.

## Rules that must always hold
1. I get every sample back exactly, including saturated ones and dead columns.
2. A band is always decoded after the band that predicts it, and no band is left out.
3. The chosen tree never needs more lines in memory than I allowed.
4. A line is never overwritten while a band still needs it.
5. Working memory is fixed before the first line arrives. It's the lines that I allowed and one coded line, whatever the tree is.
6. Damaged data, or the wrong plan, gets me an error, and not a crash or a wrong picture.
7. The encoder never panics in flight, if I give it lines and a buffer of the right sizes, and take all its output after each line.
8. A plan that I send up is the same plan when it's read there.
9. The ground can always read what an older encoder packed, so the format never changes, and nor does the order of a frame's bands.

## Other rules
- A tree has one root, so a camera with several bands needs at least 2 lines, and training refuses a lower limit.
- Training needs a strip of at least two frames, since it compares bands by how they change between frames.
- Training takes each band's highest sample to be its saturation level, and leaves such samples out where it can.
- Training uses another line for any estimated saving, however small. More lines nearly always give a tree that's as good or better, but that isn't promised.
- A gain lies between -8 and 8. A pair of bands that differ by more is predicted less well, and is still exact.
- A line never takes more than 129 bytes for each 64 columns, or part of 64.
- A plan holds up to 65,535 bands, but training's memory grows with the square of their number, and its time faster still: 2,000 bands take about 15 s.
- A line, buffer or frame of the wrong size is the caller's bug, and panics. A strip that isn't whole frames is refused with an error.
- The encoder can't skip a line. If the camera drops one, the caller passes any line in its place.
