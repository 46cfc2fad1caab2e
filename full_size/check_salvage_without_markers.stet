// Times salvage in v1 and v2, whose frames have no marker to search for. It panics if that gives
// the wrong frames or takes too long.
import bandpack { Camera, Format, Plan }
import random
import /demo/scene
import /tests/chains { chained_plan }
import ./salvages { check_dropped_lines, check_salvage, report, time_salvage }

fn main() {
  for format in [Format.v1, :v2] {
    for (bands, columns) in [(1, 300_001), (200, 640), (5000, 3), (2, 2)] {
      check_rate(Camera { bands, columns }, format)
    }

    // Of four frames, the second is abandoned before its last line.
    wide = trained(Camera { bands: 200, columns: 12_288 }, 2, format)
    check_dropped_lines(wide, 4, 5s, place => if place == 1 { 199 } else { 200 })

    plan = trained(Camera { bands: 200, columns: 640 }, 64, format)
    for byte in [u8(1), 16, 17] {
      check_salvage("A million of the byte {byte}", plan, List.filled(1_000_000, byte), [], 5s)
    }
  }
}

fn trained(camera: Camera, frames: Size, format: Format) -> Plan {
  plan = bandpack.train(camera, [scene.strip(camera, frames, 1), scene.strip(camera, frames, 2)], 4)
  Plan.new(camera, plan.schedule.parents, plan.gains, plan.biases, 4, format)
}

// Whatever the camera is, and however much they look like frames, bytes take a limited time each.
fn check_rate(camera: Camera, format: Format) {
  size = 500_000
  var rng = random.new(1), inputs = List<(Text, List<u8>)>()
  for byte in 0..64 { inputs.push(("Runs of {byte}", List.filled(size, u8(byte)))) }
  inputs.push(("Noise", List.filled_by(size, _ => u8.wrap(rng.next()))))
  inputs.push(("Blocks' headers", List.filled_by(size, _ => u8(1 + rng.below(17)))))

  other = chained_plan(camera, format, bias: 1)
  flight = List.filled_by(size.round_up(camera.frame_size()), _ => u16(rng.below(40)))
  inputs.push(("Another plan's frames", bandpack.pack(other, flight)))

  plan = chained_plan(camera, format)
  frame = bandpack.pack(plan, flight[..camera.frame_size()])
  inputs.push(("Frames cut short", frame[..frame.size - 5].repeat(size.ceil_div(frame.size))))

  var slowest = 0ms
  for (name, bytes) in inputs {
    slowest = max(slowest, time_salvage(name, plan, bytes, [], 4us * bytes.size))
  }

  report("The slowest half megabyte", plan, slowest)
}
