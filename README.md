# bandpack
A lossless coder for many-band satellite images, as a Stet package. From sample strips, it works out which band should predict which, within the few lines that an onboard computer can hold. In flight it subtracts each column's bias and the parent band's prediction, and writes Rice codes in memory that's fixed before the first line arrives.

Samples have up to 16 bits. A *line* is one band's samples across the detector, a *frame* is a line of each band in band order, and a *strip* is a run of frames (the layout known as BIL).

## Using it
Add it with `stet add PATH/TO/THIS/FOLDER space/bandpack`.

```stet
import space/bandpack { Camera, Encoder, Plan }

fn main() {
  camera = Camera { bands: 3, columns: 64 }
  strip = List.filled_by(10 * camera.frame_size(), i => u16(i * i % 1000))

  // Before launch: choose a tree that needs at most 2 lines.
  plan = bandpack.train(camera, [strip], 2)
  uplink = plan.to_bytes()

  // In flight: pass each line as it arrives, and send what's ready.
  var encoder = Encoder.new(Plan.from_bytes(uplink, 2))
  var buffer = List.filled(encoder.buffer_size, u8(0)), downlink = List<u8>()
  for line in strip.chunks(camera.columns) {
    size = encoder.push(line, edit buffer)
    downlink.extend(buffer[..size])
  }

  // On the ground, with the same plan.
  Console.print("restored: {bandpack.unpack(plan, downlink) == strip}")
}
```

| Call | What it does |
|-|-|
| `train(camera, strips, max_lines)` | Makes a plan. A hundred frames or more give good biases. |
| `Plan.new(camera, parents, gains, biases, max_lines)` | Makes one from a tree and a calibration of your own. |
| `plan.to_bytes()`, `Plan.from_bytes(bytes, max_lines)` | Save and load it. Keep it, since nothing can be unpacked without it. |
| `plan.parent(band)`, `plan.lines()` | Say what predicts a band, and how many lines an encoder holds. |
| `Encoder.new(plan)`, `encoder.push(line, edit buffer)` | Pack a line at a time. |
| `unpack_frame(plan, bytes, edit frame)` | Restores one frame into your memory. `max_frame_bytes(plan)` is how far to read ahead. |
| `pack(plan, strip)`, `unpack(plan, bytes)` | Do the same for a whole strip in memory. |

**Memory in flight** is `plan.lines()` lines of samples, the buffer and a few KB of stack. Beside those is the plan, which is only read, and has two bytes of bias for each column of each band.

**Each frame stands alone,** and has a checksum that also covers the plan. Frames have no numbers or markers, so noticing a lost frame, and finding the next after a damaged one, are the downlink's jobs. The formats are described at the tops of plans.stet, frames.stet and the files in coding/.

## The demo
    stet build demo/main.stet -o tmp/demo && tmp/demo 512 4

It trains on a made-up 14-bit camera of 200 bands and 640 columns, with stripes, dead columns and saturating clouds, and then flies 512 frames with a limit of 4 lines. On one core of a 2.1 GHz Xeon, training on 128 frames takes under 2 s, packing runs at about 600 million samples a second (450 million without AVX-512) and unpacking at about 1,000 million. A sample takes 5.88 bits. The package hasn't been tried on a real camera's data.

## What's proved
- A plan's order has every band once, with one root, and each other band after the band that predicts it.
- A plan never has more lines than the `max_lines` that it was trained, made or loaded with. That's checked on every call, and an encoder holds just that plan's lines. That training always finds a tree that fits is only tested.
- A plan never gives a line's place in memory to another while a band still needs it.
- `Encoder.push` and `unpack_frame` never allocate.
- No bytes can make `unpack_frame` panic or run forever, or make `Plan.from_bytes` panic.

## What's only tested
- Every sample is restored exactly, and the encoder and decoder follow the plan's order and places. Tests compare them with a plain bit-by-bit decoder, under every tree of up to four bands and under generated ones, and run the demo at full size.
- Damage and wrong plans are refused. That rests on a 32-bit checksum, which isn't proof against forgery.
- `buffer_size` and `max_frame_bytes` are enough. A write beyond the buffer would panic.
- The tree is the cheapest of all, by training's estimate of each pair's cost, whenever that one fits. Otherwise it comes from a search that can miss the best. On cameras of five bands, it averages within 0.2% of trying every tree.
