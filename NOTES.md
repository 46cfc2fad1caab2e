# Notes

## Open questions
None.

## Rules that must always hold
1. I get every sample of a finished frame back exactly, including saturated ones and dead columns.
2. A band is always decoded after the band that predicts it, and no band is left out.
3. The chosen tree never needs more lines in memory than I allowed, and no line is overwritten while a band still needs it.
4. Working memory is fixed before the first line arrives. It's the lines that I allowed and one coded line, whatever the tree is. An encoder and its plan hold one set of biases between them, and a receiver's memory is fixed when it's made.
5. Salvage and unpacking take memory in proportion to the bytes and the saved plan that I give them.
6. I never get a wrong picture, unless a 32-bit checksum matches by chance. Every frame that I'm given is exactly one that was pushed, with its own number, though a v1 frame has no number.
   - Damaged data, or the wrong plan, gets me an error, or in salvage a count of the bytes left out, and not a crash.
   - I'm never given an abandoned frame, or any of its lines as part of another.
   - One flipped bit in an encoder's count of frames or of lines gives no wrong picture or number, under any plan.
   - Under a v2 or following plan, if a held line, a gain or a bias changes in flight, each frame is either restored exactly or refused as damaged. A v1 frame can't show a fault in the encoder's memory.
   - Under a v2 or following plan, `unpack` gives me the frames of one encoder or one `pack`, from the first and in order, or an error. Only frames at the very end, or a gap of exactly 2^32 numbers, can be missing unnoticed.
7. The encoder never panics in flight, if I give it lines and a buffer of the right sizes, and take all its output after each line. Abandoning never fails or panics, whenever and however often I do it, and nor does salvage.
8. A plan that I send up is the same plan when it's read there, and packing never changes it.
9. The ground can always read what an older encoder packed. A new kind of plan may have a new format, but that of an existing kind never changes, and nor does the order of its frames' bands.
10. Under a following plan, harm stops at the next key frame. A lost or damaged frame costs me only the frames from it up to there, and a bit that flips in the encoder's bias, or in a held line, spoils nothing from there on. A lost byte that could be from either of two frames counts as the later one's.
11. A frame that's refused, for any reason, leaves a receiver as it was.
12. Within one flight, the frames that salvage restores don't depend on the order in which whole frames arrive.
13. After one bit flips in an encoder's gains, trained biases, fingerprint or key interval, it says that its plan has changed. Asking changes no bytes, needs no more memory and never panics.

## Other rules
Training:
- Training needs a strip of at least two frames, since it compares bands by how they change between frames. So the ground has to move: strips that change by no more than their noise give a poor plan.
- It takes each band's highest sample that isn't wild to be its saturation level, and leaves such samples out where it can. That guess can cost bits, as on a test pattern of two levels, but never exactness.
- It only learns a column's bias from wild samples if it has no others.
- It uses another line for any estimated saving, however small. More lines nearly always give a tree that's as good or better, but that isn't promised.
- A plan holds up to 65,535 bands, but training's memory grows with the square of their number, and its time faster still. A high limit on lines adds to that: 2,000 bands take about 15 s with 4 lines, and 1,000 bands can take 2 minutes with 400.

Plans:
- Lines arrive in band order, so a line is held while it waits for its parent, and while a band that it predicts is still to come.
- The limit on lines counts lines of samples, including the one that has just arrived. It doesn't count the plan or the buffer.
- A tree has one root, so a camera with several bands needs at least 2 lines, and training refuses a lower limit.
- Parents that don't form a tree may be refused as needing too many lines, since the check stops at the first problem.
- A gain lies between -8 and 8. A pair of bands that differ by more is predicted less well, and is still exact.
- Plans that differ only in their biases or their format make the same following plan.

Mistakes and errors:
- A line, buffer or frame of the wrong size is the caller's bug, and panics. A strip that isn't whole frames is refused with an error.
- `Plan.new` takes no biases for a following plan, and no interval but 1 for any other. Anything else is the caller's bug, and panics.
- A key interval outside 1 to 65,535 is the caller's bug, as a camera with no bands is. A saved plan with an interval of 0 is refused as damaged.
- An existing error may gain a new case.

Salvage:
- A frame with the right checksum of its bytes and the wrong one of its samples is damaged, so salvage moves on by one byte. If it needs a frame that's missing, or that isn't the last one restored in turn, salvage steps over it whatever its samples are.
- If a frame's samples come out wrong after one flight's frame, salvage still tries it against another's, unless a later frame starts inside its bytes.
