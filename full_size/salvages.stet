// What the checks of salvage share. Each panics if it gives the wrong frames or takes too long.
import bandpack { Encoder, Plan, Salvaged, SalvagedFrame }
import /demo/scene

// Flies over the demo's ground, and abandons each frame for which `lines_at` gives too few lines.
pub fn check_dropped_lines(plan: Plan, frames: Size, limit: Duration, lines_at: fn(Size) -> Size) {
  (camera, flight) = (plan.camera, scene.strip(plan.camera, frames, 3))
  var encoder = Encoder.new(plan), buffer = List.filled(encoder.buffer_size, u8(0))
  var downlink = List<u8>(), finished = List<SalvagedFrame>()
  for place in 0..frames {
    (samples, start) = (flight.chunk(place, camera.frame_size()), downlink.size)
    number: u32? = match plan.format {
      :v1 => none
      :v2 => u32(place)
      :following => encoder.frame_number
    }

    for band in 0..lines_at(place) {
      encoder.push(samples.chunk(band, camera.columns))
      while encoder.next(edit buffer) is some(size) { downlink.extend(buffer[..size]) }
    }

    if lines_at(place) < camera.bands {
      _ = encoder.abandon()
    } else {
      finished.push(SalvagedFrame { number, size: downlink.size - start, samples })
    }
  }

  check_salvage("A flight with dropped lines", plan, downlink, finished, limit)
}

// Salvage has to give just these frames, within the limit. This prints how long it took.
pub fn check_salvage(name: Str, plan: Plan, bytes: [u8], frames: [SalvagedFrame], limit: Duration) {
  report(name, plan, time_salvage(name, plan, bytes, frames, limit))
}

// Checks the same, but returns the time.
pub fn time_salvage(
  name: Str,
  plan: Plan,
  bytes: [u8],
  frames: [SalvagedFrame],
  limit: Duration,
) -> Duration {
  start = Clock.monotonic()
  salvaged = bandpack.salvage(plan, bytes)
  time = Clock.monotonic() - start
  if time >= limit {
    report(name, plan, time)
    panic("that's too slow")
  }

  unused_bytes = bytes.size - frames.sum(frame => frame.size)
  if salvaged != (Salvaged { frames, unused_bytes }) { panic("those aren't the right frames") }
  time
}

pub fn report(name: Str, plan: Plan, time: Duration) {
  camera = "{plan.camera.bands} by {plan.camera.columns}"
  Console.print("{name}, in {plan.format} at {camera}, took {time.ms()} ms.")
}
