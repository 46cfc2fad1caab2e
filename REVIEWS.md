# Reviews

## 2027-01-09, of 56b1504
**No bug was found.**

### What was tried
- 150,000 random flights of every format, in optimized builds with and without AVX-512. They had trained and hand-made trees, the largest gains, extreme samples, widths on each side of a block's edge, and 315,000 frames abandoned between any two calls. The receiver, `salvage` and `unpack` always did as README.md says. After bytes were flipped, lost, added or cut off, salvage never made up a frame.
- Training on bands built from known gains, identical bands, noise, zeros, a stuck column, blank frames, empty and one-frame strips, and the same strips twice. Then 200 and 480 bands in four orders, with limits from 2 lines to all of them, which took under 2 s each. README.md's figures for cosmic-ray hits hold.
- Trees of 65,535 bands in three shapes (6 s at most), 5 million one-sample frames, and README.md's example from another project.

### For the owner to decide
These could hurt a user, worst first. Each follows from a limit that README.md or NOTES.md gives, so none is counted as a bug. The small cases use the ticket's camera and frames.

1. **Should salvage be quicker in v2, now that it's a way to read a flight with abandoned frames?** The docs say that it may be slow, but their only figure is 0.1 s. The cost can grow with the square of a frame's size, and comes again for each abandoned frame. Below are four frames of the demo's ground, with the second abandoned before its last line. Each takes about 10 ms at most with nothing abandoned, or under a following plan. For the demo's camera, 1 MB of the byte 1 also takes 81 s in v2.

   | Bands × columns | 200 × 640 | 425 × 1,280 | 200 × 4,096 | 200 × 12,288 |
   |-|-|-|-|-|
   | Salvage in v2 | 0.2 s | 3 s | 9 s | 83 s |
2. **Should a flipped bit in the encoder's frame counter be caught?** In v2, with bit 2 of it flipped after frame 0, frames 1 and 2 are restored as 5 and 6, with no error. Restored one at a time, that looks like four lost frames, and all later ground is in the wrong place. Rule 14 promises each frame's own number, and README.md warned only of a panic. (In v1, a flipped held line still gives 10, 11, 8, 13, as the docs say.)
3. **Should a key frame that arrives twice cost good frames?** With an interval of 32, frames 0, 1, 2, 0, 3, 4, 5, 6, 7 are salvaged as 0, 1, 2, 0. Frames 0, 2, 1, 3, 4, 5, 6, 7 give just 0 and 1. Nothing was lost or damaged, and that's the receiver's rule, but a link that resends or reorders frames loses the rest of the interval.
4. **Should a long outage be able to reuse numbers?** With an interval of 65,535, send two frames, abandon once for each of 65,538 missed frames, and send two more. Salvage numbers them 0, 1, 0, 1. If the outage comes first, `unpack` accepts the strip as whole. At 200 frames a second, that outage is under 6 minutes.
5. **Are these wrong pictures with no error acceptable?** In v1, frames 0 and 2, with frame 1 abandoned and none of its bytes sent, unpack as a whole strip. In v2, so do frames 0 and 1 of one flight followed by frame 2 of another. And if a dropped line isn't abandoned, later lines come back as the wrong bands, with good checksums.
6. **Should `Plan.from_bytes` limit a camera's size?** A following plan of 816 bytes can name 200 bands of 4,294,967,295 columns. It loads, and `salvage` of no bytes at all then ends the program, out of memory.
7. **Should the encoder share its plan?** If the caller still uses a v1 or v2 plan after `Encoder.new(plan)`, there are two sets of biases in memory. With a 40 MB plan, a flight held 79 MB in place of 43. Loading that plan peaked at 123 MB.
8. **Are salvage's two limits acceptable?** With an interval of 3, a frame 2 that ends in the byte b9 and loses it costs frames 3 to 5. And a line whose samples spell a frame is salvaged as that frame, which was never pushed. That no longer takes damage on the way down, since abandoning its frame is enough.
9. **Should training warn of poor strips?** The demo's flight takes 5.94 bits a sample. It takes 10.08 if trained at night, and 7.59 if trained on two-frame strips with 1 hit in 1,000. Both are still exact.

## 2027-01-09, a second review, of cffd7be
**No bug was found.** This one looked where the first didn't, and the nine questions above still stand.

### What was tried
- A separate coder, written in Python to the formats' descriptions, on 3,000 flights of every format. Each side read the other's bytes exactly, including blocks with shifts that this encoder wouldn't choose and padding that isn't 0.
- Five earlier versions, back to the first, each built from the history. On 600 to 3,000 flights each, they packed the same bytes as today's. So did `--min`, `--dev` and `--no-avx512` builds, and the tests pass as Wasm and as JavaScript. Builds for ARM and RISC-V compile, but weren't run.
- Every run of bytes deleted, zeroed or added, in 90 small flights, which is 8.9 million salvages. None made up a frame, or lost one beyond README.md's limits. Every cut and every flipped bit of 12 frames was refused with the right error.
- A packed flight of 4.4 GB, a line of 2^31 + 65 columns, and the wrap of the numbers, reached by really abandoning up to 4 billion frames. Another project's release flew 16 tasks at once from two shared plans, and copied each encoder in mid-frame.
- Training on chains, stars and random trees of 200 and 480 bands, under 11 limits each (4 s at most). Then on inverted, shifted, saturated and 4-bit samples, dead bands, telemetry among the samples, and filled, garbled or dropped lines. Every flight was exact.

### For the owner to decide
These could hurt a user, worst first. None breaks a rule, and none gives a wrong sample. Unless it says otherwise, each uses the demo's camera, sample strips and 512 frames, which take 5.87 bits a sample.

1. **Should an encoder be able to check its own plan?** With an interval of 32, flip the lowest bit of band 100's gain after frame 9, and salvage gives just 10 frames of 512. README.md says to load the plan again, but nothing on board shows that it's needed, and the new encoder counts from 0. A flip in the plan's fingerprint leaves 11 frames, and one that makes its interval 96 leaves 192. README.md doesn't warn of those two losses. (The bits were flipped by a hook in a scratch copy.)
2. **Should signed samples be supported, or warned of?** Subtract a dark level of 300, and pass the results as 16-bit words, of which 6% are negative. The flight then takes 12.27 bits, or 8.38 under a following plan, with no warning. Adding 32,768 to every sample brings it back to 5.87. The calls take `u16`, but README.md only says "up to 16 bits".
3. **Should training withstand garbled frames?** One frame of random words among the 128 gives 5.96 bits, but two neighboring ones give 9.61. Added as a strip of its own, one gives 10.13, since nothing in a one-frame strip is ever wild. README.md names that gap only for strips of two frames.
4. **Is the saturation guess worth this much on a test pattern?** Take 128 frames of a checkerboard of 1,000 and 9,000, in squares of 8 columns by 4 frames, with every band the same. Trained on itself, it takes 14.23 bits. A hand-made chain of bands, with gains of 4096 and no biases, takes 0.20. NOTES.md only says that the guess "can cost bits".
5. **Should a very narrow camera be warned of?** Each line has a byte or more of overhead, so 200 bands take 6.9 bits at 8 columns, 14.5 at 3 and 43.4 at 1, which is 2.7 times the raw size. Training on 16 million samples takes 32 s at 1 column, and 0.7 s at 640.
6. **Should salvage notice a wrong plan sooner?** In v2, with a plan that was trained on just the first strip, it takes 41 s to find no frames. Under a following plan of the wrong interval, it takes 0.2 s. This has the same limit behind it as the first review's question 1.
