// Times salvage under the older plans, whose frames have no marker to search for. It panics if that
// gives the wrong frames or takes too long.
import bandpack { Camera, Encoder, Format, Plan, Salvaged, SalvagedFrame }
import random
import ../tests/chains { chained_plan }
import ./scene

fn main() {
  for format in [Format.v1, :v2] {
    for (bands, columns) in [(1, 300_001), (200, 640), (5000, 3), (2, 2)] {
      check_rate(Camera { bands, columns }, format)
    }

    check_abandoned_frame(trained(Camera { bands: 200, columns: 12_288 }, 2, format))

    plan = trained(Camera { bands: 200, columns: 640 }, 64, format)
    for byte in [u8(1), 16, 17] {
      name = "A million of the byte {byte}"
      report(name, plan, time_salvage(name, plan, List.filled(1_000_000, byte), [], 5s))
    }
  }
}

fn trained(camera: Camera, frames: Size, format: Format) -> Plan {
  plan = bandpack.train(camera, [scene.strip(camera, frames, 1), scene.strip(camera, frames, 2)], 4)
  Plan.new(camera, plan.schedule.parents, plan.gains, plan.biases, 4, format)
}

// Whatever the camera is, and however much they look like frames, bytes take a limited time each.
fn check_rate(camera: Camera, format: Format) {
  size = 500_000
  var rng = random.new(1), inputs = List<(Text, List<u8>)>()
  for byte in 0..64 { inputs.push(("Runs of {byte}", List.filled(size, u8(byte)))) }
  inputs.push(("Noise", List.filled_by(size, _ => u8.wrap(rng.next()))))
  inputs.push(("Blocks' headers", List.filled_by(size, _ => u8(1 + rng.below(17)))))

  other = chained_plan(camera, format, bias: 1)
  flight = List.filled_by(size.round_up(camera.frame_size()), _ => u16(rng.below(40)))
  inputs.push(("Another plan's frames", bandpack.pack(other, flight)))

  plan = chained_plan(camera, format)
  frame = bandpack.pack(plan, flight[..camera.frame_size()])
  inputs.push(("Frames cut short", frame[..frame.size - 5].repeat(size.ceil_div(frame.size))))

  var slowest = 0ms
  for (name, bytes) in inputs {
    slowest = max(slowest, time_salvage(name, plan, bytes, [], 4us * bytes.size))
  }

  report("The slowest half megabyte", plan, slowest)
}

// Of four frames, the second is abandoned before its last line.
fn check_abandoned_frame(plan: Plan) {
  (camera, flight) = (plan.camera, scene.strip(plan.camera, 4, 3))
  var encoder = Encoder.new(plan), buffer = List.filled(encoder.buffer_size, u8(0))
  var downlink = List<u8>(), finished = List<SalvagedFrame>()
  for place in 0..4 {
    (samples, start) = (flight.chunk(place, camera.frame_size()), downlink.size)
    for band in 0..camera.bands - Int(place == 1) {
      encoder.push(samples.chunk(band, camera.columns))
      while encoder.next(edit buffer) is some(size) { downlink.extend(buffer[..size]) }
    }

    if place == 1 {
      _ = encoder.abandon()
    } else {
      number = if plan.format is :v1 { none } else { u32(place) }
      finished.push(SalvagedFrame { number, size: downlink.size - start, samples })
    }
  }

  name = "A flight with an abandoned frame"
  report(name, plan, time_salvage(name, plan, downlink, finished, 5s))
}

// Salvage has to give these frames within the limit.
fn time_salvage(
  name: Str,
  plan: Plan,
  bytes: [u8],
  frames: [SalvagedFrame],
  limit: Duration,
) -> Duration {
  start = Clock.monotonic()
  salvaged = bandpack.salvage(plan, bytes)
  time = Clock.monotonic() - start
  if time >= limit {
    report(name, plan, time)
    panic("that's too slow")
  }

  unused_bytes = bytes.size - frames.sum(frame => frame.size)
  if salvaged != (Salvaged { frames, unused_bytes }) { panic("those aren't the right frames") }
  time
}

fn report(name: Str, plan: Plan, time: Duration) {
  camera = "{plan.camera.bands} by {plan.camera.columns}"
  Console.print("{name}, in {plan.format} at {camera}, took {time.ms()} ms.")
}
