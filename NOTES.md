# Notes

## Open questions
- **Does "today's calls still compile" cover a `match` on an unpacking error?** An error of its own has to be new to some type. Here it's a third case of `BadFrame`, so every call still compiles, but a `match` that lists just `:truncated` and `:damaged` needs another arm, and `BadFrame` has lost `name`, `all` and `from_name`. A separate type would break that `match` on `unpack` too, as well as each caller of it that declares `fails BadFrame`.

## Rules that must always hold
1. I get every sample back exactly, including saturated ones and dead columns.
2. A band is always decoded after the band that predicts it, and no band is left out.
3. The chosen tree never needs more lines in memory than I allowed.
4. A line is never overwritten while a band still needs it.
5. Working memory is fixed before the first line arrives. It's the lines that I allowed and one coded line, whatever the tree is.
6. Damaged data, or the wrong plan, gets me an error, and not a crash or a wrong picture.
7. The encoder never panics in flight, if I give it lines and a buffer of the right sizes, and take all its output after each line.
8. A plan that I send up is the same plan when it's read there.
9. The ground can always read what an older encoder packed.
10. Under a new plan, `unpack` gives me the frames that were pushed, from the first and in order, or an error. Only frames at the very end can be missing unnoticed.
11. Under a new plan, if a held line, a gain or a bias changes in flight, each frame is either restored exactly or refused as damaged, unless a 32-bit checksum matches by chance.

## Other rules
- A new kind of plan may have a new format. The format of an existing kind never changes, and nor does the order of its frames' bands.
- Rule 10 is for the frames of one encoder, or one `pack`. A new encoder counts from 0 again, so its frames start a new strip.
- Lines arrive in band order, so a line is held while it waits for its parent, and while a band that it predicts is still to come.
- The limit on lines counts lines of samples, including the one that has just arrived. It doesn't count the plan or the buffer.
- Biases stay as they were trained. If the detector drifts, the output grows until a new plan is sent up, but it stays exact.
- A tree has one root, so a camera with several bands needs at least 2 lines, and training refuses a lower limit.
- Training needs a strip of at least two frames, since it compares bands by how they change between frames. So the ground has to move: strips that change by no more than their noise give a poor plan.
- Training takes each band's highest sample that isn't wild to be its saturation level, and leaves such samples out where it can. That guess can cost bits, as on a test pattern of two levels, but never exactness.
- Training only learns a column's bias from wild samples if it has no others.
- Training uses another line for any estimated saving, however small. More lines nearly always give a tree that's as good or better, but that isn't promised.
- A gain lies between -8 and 8. A pair of bands that differ by more is predicted less well, and is still exact.
- A line never takes more than 129 bytes for each 64 columns, or part of 64.
- A plan holds up to 65,535 bands, but training's memory grows with the square of their number, and its time faster still. A high limit on lines adds to that: 2,000 bands take about 15 s with 4 lines, and 1,000 bands can take 2 minutes with 400.
- Parents that don't form a tree may be refused as needing too many lines, since the check stops at the first problem.
- A line, buffer or frame of the wrong size is the caller's bug, and panics. A strip that isn't whole frames is refused with an error.
- The encoder can't skip a line. If the camera drops one, the caller passes any line in its place. Otherwise each later line is taken for the wrong band, with no error.
