// Times salvage under the older plans, whose frames have no marker to search for. It panics if that
// gives the wrong frames or takes too long.
import bandpack { Camera, Encoder, Format, Plan, Salvaged, SalvagedFrame }
import ./scene

fn main() {
  for format in [Format.v1, :v2] {
    check_abandoned_frame(trained(Camera { bands: 200, columns: 12_288 }, 2, format))

    plan = trained(Camera { bands: 200, columns: 640 }, 64, format)
    for byte in [u8(1), 16, 17] {
      check("A million of the byte {byte}", plan, List.filled(1_000_000, byte), [], 5s)
    }
  }
}

fn trained(camera: Camera, frames: Size, format: Format) -> Plan {
  plan = bandpack.train(camera, [scene.strip(camera, frames, 1), scene.strip(camera, frames, 2)], 4)
  Plan.new(camera, plan.schedule.parents, plan.gains, plan.biases, 4, format)
}

// Of four frames, the second is abandoned before its last line.
fn check_abandoned_frame(plan: Plan) {
  (camera, flight) = (plan.camera, scene.strip(plan.camera, 4, 3))
  var encoder = Encoder.new(plan), buffer = List.filled(encoder.buffer_size, u8(0))
  var downlink = List<u8>(), finished = List<SalvagedFrame>()
  for place in 0..4 {
    (samples, start) = (flight.chunk(place, camera.frame_size()), downlink.size)
    for band in 0..camera.bands - Int(place == 1) {
      encoder.push(samples.chunk(band, camera.columns))
      while encoder.next(edit buffer) is some(size) { downlink.extend(buffer[..size]) }
    }

    if place == 1 {
      _ = encoder.abandon()
    } else {
      number = if plan.format is :v1 { none } else { u32(place) }
      finished.push(SalvagedFrame { number, size: downlink.size - start, samples })
    }
  }

  check("A flight with an abandoned frame", plan, downlink, finished, 5s)
}

fn check(name: Str, plan: Plan, bytes: [u8], frames: [SalvagedFrame], limit: Duration) {
  start = Clock.monotonic()
  salvaged = bandpack.salvage(plan, bytes)
  time = Clock.monotonic() - start
  Console.print(
    "{name}, in {plan.format} at {plan.camera.bands} by {plan.camera.columns}, took {time.ms()} ms."
  )
  if time >= limit { panic("that's too slow") }

  unused_bytes = bytes.size - frames.sum(frame => frame.size)
  if salvaged != (Salvaged { frames, unused_bytes }) { panic("those aren't the right frames") }
}
