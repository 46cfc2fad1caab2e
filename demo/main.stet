// Trains on two sample strips, flies over new ground, and checks what arrives on the ground.
// It takes the number of frames to fly, and optionally the lines that the computer can hold and a
// key interval, for a following plan.
import bandpack { Camera, Encoder, KeyInterval, Plan, Receiver }
import ./scene

const camera = Camera { bands: 200, columns: 640 }
const sample_frames = 64

fn main() -> u8 {
  (frames, max_lines, key_interval) = settings() else {
    Log.line("usage: demo [FRAMES [MAX_LINES [KEY_INTERVAL]]]")
    return 2
  }

  // Before launch.
  samples = [scene.strip(camera, sample_frames, 1), scene.strip(camera, sample_frames, 2)]
  training_start = Clock.monotonic()
  trained = bandpack.train(camera, samples, max_lines)
  training_time = Clock.monotonic() - training_start
  plan = if key_interval is some(interval) { trained.following(interval) } else { trained }
  uplink = plan.to_bytes()
  Console.print("Trained on {2 * sample_frames} frames in {training_time.ms()} ms.")
  Console.print("The plan is {uplink.size.with_commas()} bytes, and holds {plan.lines()} lines.")
  Console.print("These bands predict the most others: {busiest_parents(plan)}.")

  // In flight.
  flight = scene.strip(camera, frames, 3)
  var encoder = Encoder.new(Plan.from_bytes(uplink, max_lines))
  var buffer = List.filled(encoder.buffer_size, u8(0))
  var downlink = List.filled(frames * bandpack.max_frame_bytes(plan), u8(0xff)), sent: Size = 0
  packing_start = Clock.monotonic()
  for line in flight.chunks(camera.columns) {
    encoder.push(line)
    while encoder.next(edit buffer) is some(size) {
      downlink[sent..sent + size].copy_from(buffer[..size])
      sent += size
    }
  }

  report("Packed", flight.size, Clock.monotonic() - packing_start)
  Console.print("They take {(F64(8 * sent) / F64(flight.size)).to_fixed(2)} bits each, of 14.")

  // On the ground.
  var restored = List.filled(flight.size, u16(0xffff)), received: Size = 0
  var receiver = Receiver.new(plan)
  unpacking_start = Clock.monotonic()
  for number in 0..frames {
    edit frame = restored.chunk(number, camera.frame_size())
    unpacked = receiver.receive(downlink[received..sent], edit frame)
    if unpacked.number != u32.wrap(number) { panic("a frame arrived out of turn") }
    received += unpacked.size
  }

  report("Unpacked", flight.size, Clock.monotonic() - unpacking_start)
  if restored != flight or received != sent { panic("what arrived isn't what the camera saw") }
  saturated = flight.count(sample => sample == scene.saturated)
  Console.print("Every sample is exact, including {saturated.with_commas()} saturated ones.")
  0
}

type FrameCount = Int where it >= 1

fn settings() -> (FrameCount, Int, KeyInterval?)? {
  match Env.args() {
    [] => (512, 4, none)
    [frames] => (try FrameCount.of(try frames.to_int()), 4, none)
    [frames, lines] => (try FrameCount.of(try frames.to_int()), try lines.to_int(), none)
    [frames, lines, interval] => {
      key_interval = try KeyInterval.of(try interval.to_int())
      (try FrameCount.of(try frames.to_int()), try lines.to_int(), key_interval)
    }
    else => none
  }
}

fn busiest_parents(plan: Plan) -> Text {
  var children = Map<Size, Int>()
  for band in 0..camera.bands {
    if plan.parent(band) is some(parent) { children.increment(parent) }
  }

  busiest = children.entry_list().sorted_by(entry => -entry.value)
  busiest.first_items(3).map(entry => "{entry.key} ({entry.value})").join(", ")
}

fn report(verb: Str, samples: Size, time: Duration) {
  rate = F64(samples) / time.float_seconds() / 1e6
  Console.print("{verb} {samples.with_commas()} samples, at {rate.to_fixed(0)} million a second.")
}
