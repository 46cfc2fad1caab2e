# Reviews

## 2027-01-09, of 56b1504
**No bug was found.**

### What was tried
- 150,000 random flights of every format, in optimized builds with and without AVX-512. They had trained and hand-made trees, the largest gains, extreme samples, widths on each side of a block's edge, and 315,000 frames abandoned between any two calls. The receiver, `salvage` and `unpack` always did as README.md says. After bytes were flipped, lost, added or cut off, salvage never made up a frame.
- Training on bands built from known gains, identical bands, noise, zeros, a stuck column, blank frames, empty and one-frame strips, and the same strips twice. Then 200 and 480 bands in four orders, with limits from 2 lines to all of them, which took under 2 s each. README.md's figures for cosmic-ray hits hold.
- Trees of 65,535 bands in three shapes (6 s at most), 5 million one-sample frames, and README.md's example from another project.

### For the owner to decide
These could hurt a user, worst first. Each follows from a limit that README.md or NOTES.md gives, so none is counted as a bug. The small cases use the ticket's camera and frames.

1. **Should salvage be quicker in v2, now that it's a way to read a flight with abandoned frames?** The docs say that it may be slow, but their only figure is 0.1 s. The cost can grow with the square of a frame's size, and comes again for each abandoned frame. Below are four frames of the demo's ground, with the second abandoned before its last line. Each takes about 10 ms at most with nothing abandoned, or under a following plan. For the demo's camera, 1 MB of the byte 1 also takes 81 s in v2.

   | Bands × columns | 200 × 640 | 425 × 1,280 | 200 × 4,096 | 200 × 12,288 |
   |-|-|-|-|-|
   | Salvage in v2 | 0.2 s | 3 s | 9 s | 83 s |
2. **Should a flipped bit in the encoder's frame counter be caught?** In v2, with bit 2 of it flipped after frame 0, frames 1 and 2 are restored as 5 and 6, with no error. Restored one at a time, that looks like four lost frames, and all later ground is in the wrong place. Rule 14 promises each frame's own number, and README.md warned only of a panic. (In v1, a flipped held line still gives 10, 11, 8, 13, as the docs say.)
3. **Should a key frame that arrives twice cost good frames?** With an interval of 32, frames 0, 1, 2, 0, 3, 4, 5, 6, 7 are salvaged as 0, 1, 2, 0. Frames 0, 2, 1, 3, 4, 5, 6, 7 give just 0 and 1. Nothing was lost or damaged, and that's the receiver's rule, but a link that resends or reorders frames loses the rest of the interval.
4. **Should a long outage be able to reuse numbers?** With an interval of 65,535, send two frames, abandon once for each of 65,538 missed frames, and send two more. Salvage numbers them 0, 1, 0, 1. If the outage comes first, `unpack` accepts the strip as whole. At 200 frames a second, that outage is under 6 minutes.
5. **Are these wrong pictures with no error acceptable?** In v1, frames 0 and 2, with frame 1 abandoned and none of its bytes sent, unpack as a whole strip. In v2, so do frames 0 and 1 of one flight followed by frame 2 of another. And if a dropped line isn't abandoned, later lines come back as the wrong bands, with good checksums.
6. **Should `Plan.from_bytes` limit a camera's size?** A following plan of 816 bytes can name 200 bands of 4,294,967,295 columns. It loads, and `salvage` of no bytes at all then ends the program, out of memory.
7. **Should the encoder share its plan?** If the caller still uses a v1 or v2 plan after `Encoder.new(plan)`, there are two sets of biases in memory. With a 40 MB plan, a flight held 79 MB in place of 43. Loading that plan peaked at 123 MB.
8. **Are salvage's two limits acceptable?** With an interval of 3, a frame 2 that ends in the byte b9 and loses it costs frames 3 to 5. And a line whose samples spell a frame is salvaged as that frame, which was never pushed. That no longer takes damage on the way down, since abandoning its frame is enough.
9. **Should training warn of poor strips?** The demo's flight takes 5.94 bits a sample. It takes 10.08 if trained at night, and 7.59 if trained on two-frame strips with 1 hit in 1,000. Both are still exact.
