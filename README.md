# bandpack
A lossless coder for many-band satellite images, as a Stet package. From sample strips, it works out which band should predict which, within the few lines that an onboard computer can hold. In flight it subtracts each column's bias and the parent band's prediction, and writes Rice codes in memory that's fixed before the first line arrives.

Samples have up to 16 bits. A *line* is one band's samples across the detector, a *frame* is a line of each band in band order, and a *strip* is a run of frames (the layout known as BIL).

## Using it
Add it with `stet add PATH/TO/THIS/FOLDER space/bandpack`.

```stet
import space/bandpack { Camera, Encoder, Plan }

fn main() {
  camera = Camera { bands: 3, columns: 64 }
  strip = List.filled_by(10 * camera.frame_size(), i => u16(i * i % 1000))

  // Before launch: choose a tree that needs at most 2 lines.
  plan = bandpack.train(camera, [strip], 2)
  uplink = plan.to_bytes()

  // In flight: pass each line as it arrives, and send all that's ready.
  var encoder = Encoder.new(Plan.from_bytes(uplink, 2))
  var buffer = List.filled(encoder.buffer_size, u8(0)), downlink = List<u8>()
  for line in strip.chunks(camera.columns) {
    encoder.push(line)
    while encoder.next(edit buffer) is some(size) { downlink.extend(buffer[..size]) }
  }

  // On the ground, with the same plan.
  Console.print("restored: {bandpack.unpack(plan, downlink) == strip}")
}
```

| Call | What it does |
|-|-|
| `train(camera, strips, max_lines)` | Makes a plan. A hundred frames or more give good biases. |
| `Plan.new(camera, parents, gains, biases, max_lines)` | Makes one from a tree and a calibration of your own. Add `format: :v1` for the old kind. |
| `plan.following(key_interval)` | Makes a following plan from any plan. The interval is from 1 to 65,535 frames, and `plan.key_interval` gives it back. |
| `plan.to_bytes()`, `Plan.from_bytes(bytes, max_lines)` | Save and load a plan. Keep it, since nothing can be unpacked without it. |
| `plan.parent(band)`, `plan.lines()` | Say what predicts a band, and how many lines an encoder holds. |
| `Encoder.new(plan)`, `encoder.push(line)`, `encoder.next(edit buffer)` | Pack a line at a time. After each `push`, call `next` until it returns none, or the next `push` panics. |
| `encoder.abandon()` | Gives up the unfinished frame, as when the camera drops a line, and returns the next frame's number. |
| `encoder.is_plan_unchanged()` | Says whether the encoder's plan is still as it was loaded. |
| `unpack_frame(plan, bytes, edit frame)` | Restores one frame alone, into your memory. `max_frame_bytes(plan)` is how far to read ahead. |
| `unpack_numbered_frame(plan, bytes, edit frame)` | Does the same, and gives the frame's number as well as its size. |
| `pack(plan, strip)`, `unpack(plan, bytes)` | Pack and restore a whole strip in memory. |
| `Receiver.new(plan)`, `receiver.receive(bytes, edit frame)` | Restore frames as they arrive, and give each one's number and size. |
| `salvage(plan, bytes)` | Restores what it can from bytes that have parts damaged, missing, added or out of order. |

**Memory in flight** is `plan.lines()` lines of samples, a buffer for one coded line and a few KB of stack. Beside those is the plan, which is only read, and has two bytes of bias for each column of each band. A following plan has no biases, and its encoder holds that one set instead. While `Plan.from_bytes` runs, it needs room for a second copy of the plan, as well as the bytes that it's given.

**Each frame has two 32-bit checksums.** One is of its coded bytes and the plan, and shows damage on the way down. The other is of its samples as they were pushed, and the ground checks what it restores against that. So if a held line, a gain or a bias changes in flight, each frame is restored exactly or refused as damaged, unless a checksum matches by chance. A changed gain or trained bias goes on spoiling frames until you load the plan again, and `encoder.is_plan_unchanged()` tells you when to. Under a following plan, a changed bias or held line spoils nothing from the next key frame on.

**A flipped count costs nothing.** An encoder keeps three copies of its frame's number, and of its counts of the lines that it has been given and has coded. Every `push`, `next` and `abandon` goes by their vote and mends the odd one, so it takes two flips in one count, with no call between them, to do harm. The fields `encoder.frame_number` and `encoder.next_band` are each just one copy, and show a flip until the next call. `encoder.voted_frame_number()` and `encoder.voted_next_band()` are right at any moment.

**Frames are numbered.** Each new encoder, and each `pack`, counts from 0, and after 4,294,967,295 comes 0 again. `unpack` accepts only frames 0, 1, 2 and so on. At the first sound frame that's out of turn, it fails with `:out_of_turn(Turn { expected, found })`. A damaged number is damage, like any other. Numbers can't show frames that are missing from the very end, or a frame of the same number from another flight under the same plan. Nor can they show a gap of exactly 2^32 frames. If you restore frames one at a time, comparing their numbers is up to you.

**The format belongs to the plan,** as `plan.format`. `train` and `Plan.new` make `:v2` plans, and `plan.following` makes `:following` ones. One that was saved by an earlier version is `:v1`, and loads, saves, packs and unpacks as it always did. Its frames are 8 bytes shorter, with no number and no checksum of their samples, so a lost, repeated or swapped frame goes unnoticed, and so does a fault in the encoder's memory. If you kept only the parts of such a plan, pass `format: :v1` to `Plan.new`, since no format accepts another's frames.

**Training sets wild samples aside,** such as cosmic-ray hits. A sample is wild if it's above both of the samples that its band and column have in the two nearest frames, or below both, by more than 4 times its band's mean change between frames. The rule misses smaller hits, two alike in neighboring frames, and any in a strip of only two frames. It also sets aside real ground that stands out that far for just one frame. Hits raise the mean change too, so it suits up to a few in 1,000: for the demo's camera, 1 in 1,000 costs under 1% more bytes, 3 in 1,000 about 3%, and 10 in 1,000 about 11%. Wild samples in flight are restored exactly, like any others.

**The formats** are described at the tops of plans.stet, frames.stet, following.stet, coding/lines.stet and coding/rice.stet. The order of a frame's bands is part of them: the root is first, and next is always the lowest band that isn't coded yet and whose parent is.

## Following the biases
Trained biases only suit ground like the samples, and a detector that hasn't drifted. A following plan keeps the camera, tree, gains and lines, and drops the biases. Its encoder learns them from the frames that it packs, and the ground does the same from the frames that it restores.

**A key frame** is one whose number is a multiple of the interval. It's coded with biases of 0, and each bias then becomes its sample's error. After any other frame, each bias gains half of its sample's error, rounded toward 0. So a key frame can be restored alone, and any other needs the frame before it. Alone, such a frame fails with `:needs_previous(Stranded { number, size })` if its bytes are undamaged. `unpack` reports it as out of turn instead. In v1 and v2, every frame counts as a key frame, and `plan.key_interval` is 1.

Each frame starts with a marker, which makes it 4 bytes longer than in v2. A following plan is small however wide its camera is, so if you don't trust where one came from, check `plan.camera` before you make an encoder or a receiver, which need that camera's memory. `unpack` and `salvage` take none for a frame that their bytes are too short to hold.

**Choosing an interval.** A key frame is larger than the others, so a longer interval saves bits. But a lost or damaged frame costs the frames from it up to the next key frame. These are bits a sample over 128 frames of the demo's camera, from test/full_size/check_interval_sizes.stet. In the last four flights, the detector's gains vary by 2%.

| Interval | v2 | 1 | 4 | 8 | 16 | 32 | 128 |
|-|-|-|-|-|-|-|-|
| The demo | 5.90 | 7.58 | 6.27 | 6.01 | 5.87 | 5.80 | 5.76 |
| Gains vary | 6.81 | 8.57 | 6.77 | 6.44 | 6.27 | 6.19 | 6.13 |
| All water | 7.48 | 7.39 | 5.47 | 5.08 | 4.88 | 4.78 | 4.71 |
| Night | 7.61 | 7.18 | 5.31 | 4.92 | 4.73 | 4.63 | 4.56 |
| Biases drifted by 15 | 7.56 | 8.69 | 6.80 | 6.45 | 6.28 | 6.19 | 6.13 |
| *Frames that one loss costs, on average* | 1 | 1 | 2.5 | 4.5 | 8.5 | 16.5 | 64.5 |
| *And at most* | 1 | 1 | 4 | 8 | 16 | 32 | 128 |

Start with 32, since going on to 128 saves less than 0.1 bits. If one frame in N is lost, an interval near the square root of N gets about the most frames down for each byte: 32 for one in 1,000, and 10 for one in 100.

## Picking up after a loss
**A receiver** restores any key frame, whatever came before, and any other frame whose number is one more than that of the last frame it restored. Other undamaged frames get `:needs_previous`. A frame that's refused leaves it as it was, so a good copy that's sent again is accepted. It holds the plan, and under a following plan one set of biases.

**Salvage** restores every undamaged key frame, and every other undamaged frame whose previous frame it restores, wherever in the bytes that one lies. So frames can be resent or reordered. It returns `frames`, in order of arrival and with every copy, each with its `number`, `size` and `samples`, and `unused_bytes`, the count of bytes that are in none of them. Under a following plan, it gets through 10 MB of noise in about 1 ms, and any one repeated byte as fast. Bytes that are made to look like the starts of frames can take thousands of times as long.

In v1 and v2 there's no marker to search for, and v1 gives no numbers. The time still grows in step with the bytes, whatever the camera: a stretch that isn't whole frames takes up to about 0.2 s a megabyte, and noise about 0.01 s. It searches up to about six times `max_frame_bytes` at once, even for one damaged frame, and takes about 20 times as much memory as the bytes that it's searching. Only forged v2 bytes can be much slower, if they hold many overlapping frames with the right checksums of their bytes, since each has to be decoded.

It has three limits:
- Two flights under one plan share numbers, as does one whose numbers have gone all the way round. Salvage gives all that one receiver would restore, if it were tried at each byte in turn and stepped over each undamaged frame. Any other frame is tried against just two restored frames of the number before it: the nearest on each side. That restores flights that arrive one after another, each in any order. Where they're interleaved, a frame can be lost to a nearer one of the other flight, along with those that need it, but it's never wrong.
- If a frame loses its last byte, and the next frame starts with that same byte, it looks just as if the next had lost its first. The first is then restored, and the loss runs from the second, for a whole interval if that's a key frame. About one frame in 256 ends in that byte.
- Checksums aren't proof against forgery. If samples were chosen to spell a frame, salvage could find it inside their own damaged one, and whether it does can depend on the order of arrival.

## When the camera drops a line
Don't make the line up. Call `encoder.abandon()`, discard any more lines that the camera gives for that frame, and go on with band 0 of its next. If it misses whole frames, call it once for each. The encoder can't notice a missing line by itself, and would take each later one for the wrong band.

You can abandon between any two calls, under any plan. A frame is finished once `next` has returned its last bytes, and it's the first unfinished frame that's abandoned, even if none of its lines has been pushed. No more bytes come for it, including any that were ready, so take all of a good frame's bytes before you abandon the one after it. Those that you've already taken can go down or be thrown away.

**The numbers.** The abandoned frame uses up its number, and `abandon` returns the next frame's, for your log. In v1 and v2 that's one more, though v1 doesn't send it. Under a following plan it's the next key frame's, since any other frame would need the abandoned one. With an interval of 32, abandoning any of frames 32 to 63 gives 64, and abandoning again gives 96. That loses no more of the camera's frames, but the numbers no longer count them, so use your log to tell when a frame was taken. Skipped numbers count toward the wrap too: with the longest interval, abandoning 65,538 times goes all the way round, and leaves no gap to see.

**The ground** needs nothing new. It never gives you the abandoned frame, or its lines as part of another, unless a checksum matches by chance.

| | If the abandoned frame's bytes went down | If none did |
|-|-|-|
| A receiver | Refuses them as `:truncated`, or perhaps as `:damaged` if other bytes follow, and restores the next frame | Restores the next frame |
| `salvage` | Gives every finished frame, and counts those bytes in `unused_bytes` | Gives every finished frame |
| `unpack` | Fails with `:damaged` or `:truncated` | Fails with `:out_of_turn` at the next frame, if there is one |

So restore such a flight with a receiver or `salvage`, whose frames' numbers show the gap. In v1 there are no numbers, so only your log says where frames are missing, and `unpack` succeeds if none of their bytes went down. For the demo's camera, the bytes of an abandoned frame cost salvage about 0.06 s in v1 and v2, and next to nothing under a following plan.

## When the plan changes in flight
Ask `encoder.is_plan_unchanged()` between any two calls, such as after each frame. It works out the plan's CRC-32C again, and compares that with the fingerprint. One flipped bit in a gain, a trained bias, the fingerprint or the key interval always gives false, even if it flipped before `Encoder.new`. Larger changes do too, unless the checksum matches by chance.

**What it costs.** It reads the whole plan once, changes nothing and allocates nothing, and takes about 2 KB of stack. For the demo's camera that's 8 µs in v1 and v2, which is under a tenth of the time to pack a frame, and about 1 µs under a following plan.

**What it doesn't cover.** It says nothing of the held lines or a following encoder's own biases, whose flips spoil frames only up to the next key frame, or in v1 give one wrong frame. Nor does it cover the order and slots that were worked out from the tree, or the sizes and addresses of the plan's lists. A flip in those, or in the camera, the format or the tree, may make any call panic.

**On a no,** drop the encoder, with any frame that it hasn't finished. Load the plan again from its saved bytes, by `Plan.from_bytes`, which refuses them if they've changed too. Then make a new encoder, and start at band 0 of the camera's next frame. It counts from 0, so log that a new flight has begun. The ground may refuse the frames since the last yes. In v1 it may restore them wrongly with no error, so discard them. If you abandoned a frame in that time, a changed interval may have made the numbers jump, even back to 0.

## The demo
    stet build demo/main.stet -o tmp/demo && tmp/demo 512 4

It trains on a made-up 14-bit camera of 200 bands and 640 columns, with stripes, dead columns and saturating clouds, and then flies 512 frames with a limit of 4 lines. On one core of a 2.6 GHz AMD EPYC, training on 128 frames takes 0.6 s, packing runs at about 1,200 million samples a second (880 million without AVX-512) and unpacking at about 1,600 million. A v1 plan packs at the same speed, and unpacks at about 1,750 million. A sample takes 5.87 bits. `tmp/demo 512 4 32` flies a following plan with an interval of 32, which takes 5.78 bits, and packs and unpacks at about nine tenths of v2's speed. The package hasn't been tried on a real camera's data.

## What's proved
These hold for every plan, of any format, and every input, and are proved of the vector code that runs. A *sound* frame is one that was packed correctly and has arrived unchanged. The rules that span several calls are in proved.stet.

**Samples**
- Every sample is restored exactly: `unpack(plan, pack(plan, strip))` is `strip`, for any strip of whole frames.
- The bytes that `Encoder.next` returns for a finished frame hold just the lines that were pushed, whatever was in the buffer. `unpack_frame` restores any sound key frame, whatever follows it.
- The encoder and the decoder each keep to the format, including its rule for following the biases. The files named `*_format.stet` state it without their code or constants, so the same slip in both wouldn't pass. The decoder reads whatever the format allows, and not just what this encoder writes.

**Order and memory**
- A plan's order has every band once, and is the format's order for its tree. The encoder and the decoder both follow it.
- Whatever bytes it's given, the decoder only decodes a band after the band that predicts it.
- When the encoder codes a band, neither that line nor its parent's has been overwritten.
- An encoder holds just `plan.lines()` lines and one set of biases, counting those in its own plan. If you go on using a v1 or v2 plan after `Encoder.new(plan)`, yours is a second copy, biases and all.
- Whatever the tree is, `buffer_size` is 129 bytes for each 64 columns, or part of 64, and 376 more.
- `Encoder.push`, `Encoder.next`, `Encoder.abandon`, `Encoder.is_plan_unchanged`, `Receiver.receive`, `unpack_frame` and `unpack_numbered_frame` never allocate.

**Panics and sizes**
- `pack`, `unpack`, `salvage` and `Plan.from_bytes` can't panic or run forever. `Encoder.new` and `Receiver.new` can't panic.
- Given a line, a buffer and a frame of the right sizes, `Encoder.next`, `Receiver.receive`, `unpack_frame` and `unpack_numbered_frame` can't panic or run forever. Nor can `Encoder.push`, once `next` has returned none.
- No frame is packed in more than `max_frame_bytes`, and reading that far ahead is enough to restore a key frame alone. Each band adds 129 bytes to it for each 64 columns, or part of 64. The frame adds 4 more in v1, 12 in v2 and 16 under a following plan.

**Plans**
- `Plan.new` keeps the format, camera, tree, gains and biases that it's given, and `train` makes v2 plans. `plan.following` keeps the camera, tree, gains and lines, and has the interval that it's given.
- A plan that's read from its own bytes is the same plan, under any `max_lines` that it fits. If any one of those bytes is changed, it's refused.
- While a plan is unchanged, `Encoder.is_plan_unchanged` says so, and can't panic or run forever. What it does after a flip is only tested.

**Damage**
- `unpack_frame` and a receiver accept no frame without the right checksum of its bytes. That checksum always shows one changed byte, unless the change moves where the frame seems to end.
- Except in v1, the encoder sends the checksum of the samples that were pushed, and no frame is accepted unless what was restored has the checksum that it carries.
- If `unpack` succeeds, its input was nothing but frames that pass those checks, one for each frame that it returns.

**Numbers, except in v1**
- An encoder and `pack` number their frames from 0, modulo 2^32, and only abandoning skips a number. `unpack_numbered_frame` restores a key frame of any number, and gives that number.
- Whatever bytes it's given, `unpack` only succeeds if their frames are numbered 0, 1, 2 and so on. If a sound frame is out of turn, and those before it are sound and in turn, it fails with the numbers expected and found.

**Flipped counts**
- If one copy of a count changes between two calls, however it does, the vote stays the same, and all that's proved of the encoder still holds. Each `push`, `next` and `abandon` leaves the three copies equal.

**Losses**
- A receiver restores any key frame exactly, whatever came before, and then each of that flight's frames that it's given in turn. A frame that's refused leaves it as it was.
- It only accepts a frame that isn't a key frame if its number is one more than that of the last frame restored. A sound one with any other number gets `:needs_previous`, with its own number and size. No frame gets that error without the right checksum of its bytes.
- For each frame from `salvage`, the bytes have a frame of that size and number, with the right checksum of its bytes. Except in v1, the samples that you get match its other checksum. The frames' sizes and `unused_bytes` add up to the size of the bytes. Which frames salvage finds, their order, and that their samples are exact are only tested.

**Abandoning**
- `Encoder.abandon` can't panic or run forever, whenever it's called. The encoder then has no bytes to give, and expects band 0.
- It returns the number of the first key frame after the abandoned one.
- Whatever the encoder was doing, the next frame's bytes are restored alone as just the lines that were pushed for it, and except in v1 with that number. What the ground makes of the abandoned frame's bytes is only tested.

The proofs rely on the claims of Stet's standard library, such as those of its CRC. They don't cover running out of memory or stack, any other bits that flip in memory, or the compiler.

## What's checked on every call
- A plan never has more lines than the `max_lines` that it was trained, made or loaded with. It's proved that no plan gets past that check.

## What's only tested
- Training always finds a tree that fits, and doesn't panic. Nothing is proved of its gains, biases or costs, but a poor plan can only cost bits.
- `Plan.new` accepts every tree that fits, and `plan.lines()` is no more than the tree needs. Tests try every tree of up to five bands, and random ones of up to 40.
- Except in v1, a held line, a gain or a bias that changes in flight gives an exact frame or an error. Under a following plan, a changed bias or line spoils nothing from the next key frame on. Tests flip their bits between the encoder's calls. They flip the counts too. Faults elsewhere in its memory, such as in the plan's tree, or in a count during a call, aren't tested, and may make it panic.
- After any one bit of a gain, a trained bias, the fingerprint or the key interval flips, `is_plan_unchanged` says no, and no call panics. Tests flip every such bit of a small plan, and random ones of others.
- A damaged frame is reported as damaged or cut short, and not as out of turn or as needing the frame before it.
- Salvage loses only the frames from a lost or damaged one up to the next key frame, within the limits above, and in any order of arrival. Scripts check its speed, and the table's sizes at an interval of 32.
- In v1 and v2, salvage gives just what a receiver would, if it were tried at each byte in turn. A script times it on cameras of five shapes.
- `unpack` and `salvage` take memory in proportion to the bytes and the saved plan. Tests give them a few bytes under plans whose frames no computer could hold.
- An abandoned frame's bytes are refused as cut short, and salvage gives just the finished frames around them. Tests abandon frames between any two calls, under random plans of every format, and a script does it at full size.
- Training sets wild samples aside by the rule above. A script checks that one in 1,000 costs the demo's camera no more than 5%.
- Other damage, a frame that's cut short and a wrong plan, even of the same parts in another format, are refused. Damage can move where a frame seems to end, and the refusal then rests on a 32-bit checksum, which can match by chance and isn't proof against forgery.
- The `*_format.stet` files say what the descriptions do, and a v1 plan packs what the first version did. Tests have bytes that were worked by hand, a plain bit-by-bit coder, and recorded plans and frames of every format in tests/. That padding bits are 0 is only tested too.
- The optimized build is exact, with and without AVX-512. A script runs the demo at full size.
- The output is small. The tree is the cheapest of all, by training's estimate of each pair's cost, whenever that one fits. Otherwise it comes from a search that can miss the best. On cameras of five bands, it averages within 0.2% of trying every tree.
