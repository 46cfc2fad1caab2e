# bandpack
This Stet package packs many-band satellite images without losing anything. From sample strips, it works out which band should predict which, within the few lines that an onboard computer can hold. In flight it subtracts each column's bias and the parent band's prediction, and writes what's left as Rice codes, in memory that's fixed before the first line arrives. The demo's made-up 14-bit camera takes 5.9 bits a sample. The package hasn't been tried on a real camera's data.

A *sample* is an unsigned number of up to 16 bits. A *line* is one band's samples across the detector, a *frame* is a line of each band in band order, and a *strip* is a run of frames (the layout known as BIL). A *flight* is the frames that one encoder sends.

## Training, packing and unpacking
Add the package to your project with `stet add PATH/TO/THIS/FOLDER space/bandpack`. This program prints `restored: true`.

```stet
import space/bandpack { Camera, Encoder, Plan }

fn main() {
  camera = Camera { bands: 3, columns: 64 }
  strip = List.filled_by(10 * camera.frame_size(), i => u16(i * i % 1000))

  // Before launch: train a plan that needs at most 2 lines, and save it.
  plan = bandpack.train(camera, [strip], 2)
  uplink = plan.to_bytes()

  // In flight: pass each line as it arrives, and send all that's ready.
  var encoder = Encoder.new(Plan.from_bytes(uplink, 2))
  var buffer = List.filled(encoder.buffer_size, u8(0)), downlink = List<u8>()
  for line in strip.chunks(camera.columns) {
    encoder.push(line)
    while encoder.next(edit buffer) is some(size) { downlink.extend(buffer[..size]) }
  }

  // On the ground, with the same plan.
  Console.print("restored: {bandpack.unpack(plan, downlink) == strip}")
}
```

Keep the plan, since nothing can be unpacked without it. After each `push`, call `next` until it returns none, or the next `push` panics. These are the other everyday calls.

| Call | What it does |
|-|-|
| `pack(plan, strip)` | Packs a whole strip that's already in memory. |
| `Receiver.new(plan)`, `receiver.receive(bytes, edit frame)` | Restore frames as they arrive, and give each one's number and size. |
| `unpack_frame(plan, bytes, edit frame)` | Restores one frame alone, and gives its size. Read `max_frame_bytes(plan)` ahead. |
| `unpack_numbered_frame(plan, bytes, edit frame)` | Does the same, and gives the frame's number too. |
| `Plan.new(camera, parents, gains, biases, max_lines)` | Makes a plan from a tree and a calibration of your own. |
| `plan.parent(band)`, `plan.lines()` | Say what predicts a band, and how many lines an encoder holds. |

### Getting a good plan
Train on a hundred frames or more. The following things cost bits, but never exactness. The figures are for the demo.

- **Negative samples pack badly.** With a dark level of 300 subtracted, so that some samples are negative, the flight takes 12.3 bits a sample, unless you add 32,768 to every sample.
- **Training withstands only a few wild samples,** such as cosmic-ray hits. One in 1,000 costs under 1% more bytes, 3 cost about 3%, and 10 cost about 11%. Training compares each sample with those of its band and column in the two nearest frames. It sets the sample aside if it's above both, or below both, by more than 4 times the band's mean change between frames. That rule misses smaller hits, two alike in neighboring frames, and any in a strip of only two frames. It also sets aside real ground that stands out that far for just one frame.
- **Garbled frames in the sample strips can get past that rule.** Two neighboring ones give 9.6 bits, and one that's a strip of its own gives 10.1.
- **A camera of 3 columns or fewer hardly packs, or grows.**

### Memory
An encoder holds `plan.lines()` lines of samples, and uses a few KB of stack. Its buffer is for one coded line, which is up to 129 bytes for each 64 columns or part of 64, and has 376 bytes to spare. The encoder and its plan hold one set of biases between them, with two bytes for each column of each band, and so do a receiver and its plan. If you go on using a plan after `Encoder.new(plan)`, yours is a second copy. While `Plan.from_bytes` runs, it needs room for both the plan and its saved bytes.

### The demo
    stet build demo/main.stet -o tmp/demo && tmp/demo 512 4

The demo's camera has 200 bands and 640 columns, with stripes, dead columns and saturating clouds. This command flies 512 frames with a limit of 4 lines. On one core of a 2.6 GHz AMD EPYC, training on 128 frames takes 0.6 s. Packing runs at about 1,200 million samples a second, or 880 million without AVX-512, and unpacking at about 1,600 million.

## Choosing a kind of plan
There are three kinds of plan, and `plan.format` says which you have. None accepts another's frames.

- **Choose a v2 plan if each frame has to stand alone.** It's what `train` and `Plan.new` make. Its biases stay as they were trained, so the output grows if the ground is unlike the samples or the detector drifts.
- **Choose a following plan if the ground or the detector will change.** Make one from any plan with `plan.following(key_interval)`. It keeps the camera, tree, gains and lines, and both ends learn the biases from the frames themselves. It runs at about nine tenths of v2's speed. `tmp/demo 512 4 32` flies one.
- **Choose a v1 plan only for an encoder that already flies with it.** A plan that the first version saved loads as v1. If you kept only its parts, pass `format: :v1` to `Plan.new`. It unpacks about a tenth faster than v2, but it can't show a lost, repeated or swapped frame, or a fault in the encoder's memory.

| Each frame has, in 4 bytes each | v1 | v2 | following |
|-|-|-|-|
| A checksum of its bytes and the plan, which shows damage on the way down | yes | yes | yes |
| A checksum of the samples as they were pushed, which shows a fault in the encoder | no | yes | yes |
| A number | no | yes | yes |
| A marker, which makes it quick to find | no | no | yes |

Each new encoder, and each `pack`, numbers its frames from 0, and after 4,294,967,295 comes 0 again. The formats are described at the tops of plans.stet, frames.stet, following.stet, planning/schedule.stet, coding/lines.stet and coding/rice.stet.

### Choosing a key interval
A *key frame* can be restored alone, and any other frame needs the one before it. Under a following plan, the key frames are those whose number is a multiple of `plan.key_interval`, which is from 1 to 65,535. In v1 and v2, it's 1.

A key frame is larger than the others, so a longer interval saves bits. But a lost or damaged frame costs the frames from it up to the next key frame. This table gives bits a sample, over 128 frames of the demo's camera. In the last four flights, the detector's gains vary by 2%.

| Interval | v2 | 1 | 4 | 8 | 16 | 32 | 128 |
|-|-|-|-|-|-|-|-|
| The demo | 5.90 | 7.58 | 6.27 | 6.01 | 5.87 | 5.80 | 5.76 |
| Gains vary | 6.81 | 8.57 | 6.77 | 6.44 | 6.27 | 6.19 | 6.13 |
| All water | 7.48 | 7.39 | 5.47 | 5.08 | 4.88 | 4.78 | 4.71 |
| Night | 7.61 | 7.18 | 5.31 | 4.92 | 4.73 | 4.63 | 4.56 |
| Biases drifted by 15 | 7.56 | 8.69 | 6.80 | 6.45 | 6.28 | 6.19 | 6.13 |
| *Frames that one loss costs, on average* | 1 | 1 | 2.5 | 4.5 | 8.5 | 16.5 | 64.5 |
| *And at most* | 1 | 1 | 4 | 8 | 16 | 32 | 128 |

Start with 32, since going on to 128 saves less than 0.1 bits. If one frame in N is lost, an interval near the square root of N gets about the most frames down for each byte.

## When something goes wrong in flight
### The camera drops a line
The encoder can't notice a missing line, and would take each later one for the wrong band. Don't make the line up. Call `encoder.abandon()`, discard the rest of that frame's lines, and go on with band 0 of the next. If the camera misses whole frames, call it once for each.

You can abandon between any two calls. A frame is finished once `next` has returned its last bytes, and it's the first unfinished frame that's abandoned, even if it has no lines yet. No more bytes come for it, including any that were ready, so take all of a good frame's bytes first. Any that you took from the abandoned frame can go down or be thrown away.

The abandoned frame uses up its number. The next frame gets the next key frame's number, which `abandon` returns. Log it, since under a following plan the numbers then no longer count the camera's frames, though no more of those are lost. In v1, only your log shows the gap. Skipped numbers count toward the wrap, so with the longest interval, abandoning 65,538 times goes all the way round and leaves no gap to see.

### A bit flips in the encoder's memory
Except in v1, a changed line, gain or bias gives frames that are either restored exactly or refused as damaged. In v1 they may be restored wrongly, with no error.

**A flip in a held line or a following encoder's biases needs nothing from you.** It spoils nothing from the next key frame on.

**Nor does a flip in a count.** The encoder keeps three copies of its frame's number, and of its counts of the lines pushed and coded. Every `push`, `next` and `abandon` goes by their vote and mends the odd one. So it takes two flips in one count, with no call between them, to do harm. The fields `encoder.frame_number` and `encoder.next_band` show a flip until the next of those calls, but `encoder.voted_frame_number()` and `encoder.voted_next_band()` don't.

**A flip in the plan goes on spoiling frames until you load the plan again.** So ask `encoder.is_plan_unchanged()` between any two calls, such as after each frame. One flipped bit in a gain, a trained bias, the key interval or the plan's fingerprint (its checksum) always gives false, even if it flipped before `Encoder.new`. Larger changes do too, unless the checksum matches by chance. Asking changes nothing, and takes about 2 KB of stack. For the demo's camera it takes up to 8 µs in v1 and v2, and under 1 µs with a following plan. If it gives false:

1. Drop the encoder, with any frame that it hasn't finished. It won't stop by itself.
2. Load the plan again with `Plan.from_bytes`, which refuses the saved bytes if they've changed too.
3. Make a new encoder, start at band 0 of the camera's next frame, and log that a new flight has begun.
4. Expect the ground to refuse the frames since it last gave true, and in v1 discard them yourself. If you abandoned a frame in that time, a changed interval may have made the numbers jump, even back to 0.

**Other flips may make any call panic.** Those are flips in the plan's camera, format or tree, in the order and slots that come from the tree, in the sizes and addresses of lists, or in a count during a call. `is_plan_unchanged` doesn't check the order, the slots or the lists' sizes and addresses, or anything outside the plan.

## When something goes wrong on the ground
| Error | What it means |
|-|-|
| `:truncated` or `:damaged` | The frame is cut short, damaged or abandoned, or the plan is the wrong one. A damaged number is damage like any other. |
| `:out_of_turn(Turn { expected, found })` | `unpack` met an undamaged frame that isn't the next, as after a loss or an abandoned frame that sent nothing. |
| `:needs_previous(Stranded { number, size })` | A single frame's bytes are undamaged, but it needs the frame before it. Step over `size` bytes. |

**`unpack` is for a flight that arrived whole.** It accepts only frames 0, 1, 2 and so on. Numbers can't show frames that are missing from the very end, a gap of exactly 2^32 frames, or a frame of the same number from another flight under the same plan. If you restore frames one at a time, comparing their numbers is up to you.

**A receiver picks up again after a loss.** It restores any key frame, and any other frame whose number is one more than that of the last frame it restored. A frame that's refused leaves it as it was, so a good copy that's sent again is accepted.

**`salvage(plan, bytes)` is for bytes that have parts damaged, missing, added or out of order.** It restores every undamaged key frame, and every other undamaged frame whose previous frame it restores, wherever in the bytes that one lies. It returns `frames`, in order of arrival and with every copy, each with its `number`, `size` and `samples`. It also returns `unused_bytes`, which counts the bytes that are in none of them. It has four limits.

- Two flights under one plan share numbers, as does one whose numbers have gone all the way round. Flights that arrive one after another are restored, each in any order, but interleaved ones can lose frames, though none is ever wrong. Salvage first gives all that one receiver would, if it were tried at each byte in turn and stepped over each undamaged frame. It tries any other frame against just the nearest restored frame of the number before it, on each side.
- If a frame loses its last byte, and the next frame starts with that same byte, it looks as if the next had lost its first. The loss then runs from the second frame, for a whole interval if that's a key frame. About one frame in 256 ends in that byte.
- If samples were chosen to spell a frame, salvage could find it inside their own damaged or abandoned one. Whether it does can depend on the order of arrival.
- Searching takes time. Under a following plan, 10 MB of noise or of one repeated byte takes about 1 ms, but bytes that are made to look like the starts of frames can take thousands of times as long. In v1 and v2, whatever the camera, noise takes about 0.01 s a megabyte, and anything else that isn't whole frames takes up to about 0.2 s. That search covers up to about six times `max_frame_bytes` at once, even for one damaged frame, and takes about 20 times as much memory as the bytes that it covers. So one of the demo's abandoned frames costs about 0.06 s. Forged v2 bytes can be much slower, if they hold many overlapping frames with the right checksums of their bytes.

**Check `plan.camera` if you don't trust where a plan came from.** A following plan is small however wide its camera is, and an encoder or a receiver needs that camera's memory. `unpack` and `salvage` take none for a frame that their bytes are too short to hold.

## What's proved
These hold for every plan and every input, and are proved of the vector code that runs. A *sound* frame is one that was packed correctly and has arrived unchanged. The rules that span several calls are in proved.stet.

**Samples**
- `unpack(plan, pack(plan, strip))` is exactly `strip`, for any strip of whole frames.
- The bytes that `next` returns for a finished frame hold just the lines that were pushed, whatever was in the buffer. `unpack_frame` restores any sound key frame, whatever follows it.
- The encoder and the decoder each keep to the format, and the decoder reads whatever the format allows. The files named `*_format.stet` state it without their code or constants, so the same slip in both wouldn't pass.

**Order and memory**
- A plan's order has every band once, and is the format's order for its tree. Whatever bytes it's given, the decoder only decodes a band after the band that predicts it.
- When the encoder codes a band, neither that line nor its parent's has been overwritten.
- An encoder's lines, biases and buffer have the sizes given under Memory.
- `push`, `next`, `abandon`, `is_plan_unchanged`, `receive`, `unpack_frame` and `unpack_numbered_frame` never allocate.
- No frame is packed in more than `max_frame_bytes`, and reading that far ahead is enough to restore a key frame. It's the longest coded line for each band, and the frame's 4, 12 or 16 other bytes.

**Panics**
- `pack`, `unpack`, `salvage`, `abandon` and `Plan.from_bytes` can't panic or run forever. `Encoder.new` and `Receiver.new` can't panic.
- Given a line, a buffer and a frame of the right sizes, `next`, `receive`, `unpack_frame` and `unpack_numbered_frame` can't panic or run forever. Nor can `push`, once `next` has returned none.

**Plans**
- `Plan.new` and `plan.following` keep the parts that they're given, and `train` makes v2 plans.
- A plan that's read from its own bytes is the same plan, under any `max_lines` that it fits. If any one of those bytes is changed, it's refused.
- While a plan is unchanged, `is_plan_unchanged` says so, and can't panic or run forever.
- A plan's lines are checked against `max_lines` on every call that trains, makes or loads one. What's proved is that no plan gets past that check.

**Damage and numbers**
- No frame is accepted, or gets `:needs_previous`, without the right checksum of its bytes. That checksum always shows one changed byte, unless the change moves where the frame seems to end.
- Except in v1, the encoder sends the checksum of the samples that were pushed, and no frame is accepted unless what was restored has the checksum that it carries.
- Except in v1, frames are numbered from 0, and only abandoning skips a number. A restored frame is given the number that it carries.
- If `unpack` succeeds, its input was nothing but frames that pass those checks and are in their turn, one for each frame that it returns. If a sound frame is out of turn, and those before it are sound and in turn, it fails with the numbers expected and found.

**Recovering**
- If one copy of a count changes between two calls, the vote stays the same, and all that's proved of the encoder still holds. Each `push`, `next` and `abandon` leaves the three copies equal.
- `abandon` returns the number of the first key frame after the abandoned one. The encoder then has no bytes to give, and expects band 0. The next frame is restored alone as just its own lines, and except in v1 with that number.
- A receiver restores any sound key frame exactly, and then each of that flight's frames that it's given in turn. It accepts no other frame out of turn, and a sound one gets `:needs_previous`, with its own number and size. No refusal changes the receiver.
- For each frame from `salvage`, the bytes have a frame of that size and number whose checksums are right. The frames' sizes and `unused_bytes` add up to the size of the bytes.

The proofs rely on the claims of Stet's standard library, such as those of its CRC. They don't cover running out of memory or stack, any other bits that flip in memory, or the compiler.

## What's only tested
The tests are in tests/ and beside the modules. The scripts in test/ run the demo, and the checks in full_size/.

- Training always finds a tree that fits, doesn't panic, and sets wild samples aside. Nothing is proved of its gains, biases or costs.
- The output is small. The tree is the cheapest of all, by training's estimates, whenever that one fits. Otherwise it comes from a search that can miss the best. On cameras of five bands, it averages within 0.2% of trying every tree.
- `Plan.new` accepts every tree that fits, and `plan.lines()` is no more than the tree needs. Tests try every tree of up to five bands, and random ones of up to 40.
- Flips in a held line, a bias or the plan do only the harm described above, and `is_plan_unchanged` sees those in the plan. The flips that may make a call panic aren't tested.
- Other damage, a frame that's cut short or abandoned, and a wrong plan are refused, with the errors above. That rests on 32-bit checksums, which can match by chance and aren't proof against forgery.
- Salvage finds the frames described above, in order and with exact samples, and in about the times given.
- `unpack` and `salvage` take memory in proportion to the bytes and the saved plan.
- The `*_format.stet` files say what the descriptions do, padding bits are 0, and each format packs what its first version did. Tests have bytes that were worked by hand, a plain bit-by-bit coder, and recorded plans and frames.
- The optimized build is exact, with and without AVX-512.
