// Salvages a full-size flight that has two flipped bits and a long burst of noise, flights that
// arrive out of order or in which the camera drops lines, and then bytes that hold no frame at all.
// It panics if that gives the wrong frames or takes too long.
import bandpack { Camera, Plan, SalvagedFrame }
import random
import /demo/scene
import ./salvages { check_dropped_lines, check_salvage, report, time_salvage }

const camera = Camera { bands: 200, columns: 640 }

fn main() {
  samples = [scene.strip(camera, 64, 1), scene.strip(camera, 64, 2)]
  trained = bandpack.train(camera, samples, 4)
  plan = trained.following(32)
  var rng = random.new(1)
  noise = List.filled_by(10_000_000, _ => u8.wrap(rng.next()))
  check_flight(plan, noise)
  check_last_first(plan, [scene.strip(camera, 512, 3)])
  check_many_flights()

  // The camera stops partway through one frame in 20, each time at another band.
  for flown in [trained, plan] {
    check_dropped_lines(flown, 200, 10s, at => if at % 20 == 10 { at } else { camera.bands })
  }

  check_without_frames(plan, noise)
}

fn check_flight(plan: Plan, noise: [u8]) {
  flight = scene.strip(camera, 512, 3)
  var packed = bandpack.pack(plan, flight)
  sizes = bandpack.salvage(plan, packed).frames.map(frame => frame.size)
  for number in [40, 96] { packed[sizes[..number].sum() + sizes[number] / 2] ^= 8 }
  gap = sizes[..201].sum()

  kept = List.filled_by(512, number => number).filter(number => number is not 40..=63 | 96..=127)
  expected = kept.map(number => {
    samples = flight.chunk(number, camera.frame_size())
    SalvagedFrame { number: u32(number), size: sizes[number], samples }
  })

  downlink = concat([packed[..gap], noise, packed[gap..]])
  check_salvage("A flight with flipped bits and noise", plan, downlink, expected, 10s)
}

// The flights arrive one after another, each with its last frame first.
fn check_last_first(plan: Plan, flights: [List<u16>]) {
  var downlink = List<u8>(), expected = List<SalvagedFrame>()
  for flight in flights {
    packed = bandpack.pack(plan, flight)
    var end = packed.size
    for number, frame in reverse bandpack.salvage(plan, packed).frames {
      downlink.extend(packed[end - frame.size..end])
      end -= frame.size
      samples = flight.chunk(number, plan.camera.frame_size())
      expected.push(SalvagedFrame { number: u32(number), size: frame.size, samples })
    }

    if end != 0 { panic("a frame was lost in order") }
  }

  check_salvage("{expected.size} frames with the last first", plan, downlink, expected, 5s)
}

// Neither a long chain of frames nor many of one number may cost the square of their count.
fn check_many_flights() {
  plan = Plan.new(Camera { bands: 1, columns: 1 }, [none], [0], [0], 1).following(65_535)
  check_last_first(plan, [List.filled_by(200_000, i => u16.wrap(i * i))])
  check_last_first(plan, List.filled_by(60_000, i => [u16(i), 7, 9].list()))
}

fn check_without_frames(plan: Plan, noise: [u8]) {
  check_salvage("10 MB of noise", plan, noise, [], 1s)

  var slowest = 0ms
  for byte in 0..256 {
    run = List.filled(4_000_000, u8(byte))
    slowest = max(slowest, time_salvage("4 MB of the byte {byte}", plan, run, [], 1s))
  }

  report("The slowest 4 MB of one byte", plan, slowest)
}
