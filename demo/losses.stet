// Salvages a full-size flight that has two flipped bits and a long burst of noise, flights that
// arrive out of order or in which the camera drops lines, and then bytes that hold no frame at all.
// It panics if that gives the wrong frames or takes too long.
import bandpack { Camera, Encoder, Plan, Salvaged, SalvagedFrame }
import random
import ./scene

const camera = Camera { bands: 200, columns: 640 }

fn main() {
  samples = [scene.strip(camera, 64, 1), scene.strip(camera, 64, 2)]
  trained = bandpack.train(camera, samples, 4)
  plan = trained.following(32)
  var rng = random.new(1)
  noise = List.filled_by(10_000_000, _ => u8.wrap(rng.next()))
  check_flight(plan, noise)
  check_last_first(plan, [scene.strip(camera, 512, 3)])
  check_many_flights()
  check_dropped_lines(trained)
  check_dropped_lines(plan)

  var slowest = time_without_frames(plan, noise)
  for byte in 0..256 {
    slowest = max(slowest, time_without_frames(plan, List.filled(4_000_000, u8(byte))))
  }

  Console.print("10 MB of noise, or 4 MB of any one byte, took at most {slowest.ms()} ms.")
  if slowest >= 1s { panic("that's too slow") }
}

fn check_flight(plan: Plan, noise: [u8]) {
  flight = scene.strip(camera, 512, 3)
  var packed = bandpack.pack(plan, flight)
  sizes = bandpack.salvage(plan, packed).frames.map(frame => frame.size)
  for number in [40, 96] { packed[sizes[..number].sum() + sizes[number] / 2] ^= 8 }
  gap = sizes[..201].sum()

  (salvaged, time) = timed_salvage(plan, concat([packed[..gap], noise, packed[gap..]]))
  Console.print("Salvaged {salvaged.frames.size} frames of 512 in {time.ms()} ms.")
  if time >= 10s { panic("that's too slow") }

  kept = List.filled_by(512, number => number).filter(number => number is not 40..=63 | 96..=127)
  if salvaged.frames.size != 456 { panic("that's the wrong number of frames") }
  for i, frame in salvaged.frames {
    if frame.number != u32(kept[i]) or frame.samples != flight.chunk(kept[i], camera.frame_size()) {
      panic("a frame isn't what the camera saw")
    }
  }

  if salvaged.unused_bytes != packed.size + noise.size - kept.sum(number => sizes[number]) {
    panic("the count of unused bytes is wrong")
  }
}

// The flights arrive one after another, each with its last frame first.
fn check_last_first(plan: Plan, flights: [List<u16>]) {
  var downlink = List<u8>(), expected = List<SalvagedFrame>()
  for flight in flights {
    packed = bandpack.pack(plan, flight)
    var end = packed.size
    for number, frame in reverse bandpack.salvage(plan, packed).frames {
      downlink.extend(packed[end - frame.size..end])
      end -= frame.size
      samples = flight.chunk(number, plan.camera.frame_size())
      expected.push(SalvagedFrame { number: u32(number), size: frame.size, samples })
    }

    if end != 0 { panic("a frame was lost in order") }
  }

  (salvaged, time) = timed_salvage(plan, downlink)
  Console.print("With the last first, salvaged {salvaged.frames.size} frames in {time.ms()} ms.")
  if time >= 5s { panic("that's too slow") }
  if salvaged != (Salvaged { frames: expected, unused_bytes: 0 }) { panic("a frame is wrong") }
}

// Neither a long chain of frames nor many of one number may cost the square of their count.
fn check_many_flights() {
  plan = Plan.new(Camera { bands: 1, columns: 1 }, [none], [0], [0], 1).following(65_535)
  check_last_first(plan, [List.filled_by(200_000, i => u16.wrap(i * i))])
  check_last_first(plan, List.filled_by(60_000, i => [u16(i), 7, 9].list()))
}

// The camera stops partway through one frame in 20, each time at another band.
fn check_dropped_lines(plan: Plan) {
  flight = scene.strip(camera, 200, 3)
  var encoder = Encoder.new(plan), buffer = List.filled(encoder.buffer_size, u8(0))
  var downlink = List<u8>(), finished = List<SalvagedFrame>()
  for place in 0..200 {
    samples = flight.chunk(place, camera.frame_size())
    (number, start) = (encoder.frame_number, downlink.size)
    lines = if place % 20 == 10 { place } else { camera.bands }
    for band in 0..lines {
      encoder.push(samples.chunk(band, camera.columns))
      while encoder.next(edit buffer) is some(size) { downlink.extend(buffer[..size]) }
    }

    if lines < camera.bands {
      _ = encoder.abandon()
    } else {
      finished.push(SalvagedFrame { number, size: downlink.size - start, samples })
    }
  }

  (salvaged, time) = timed_salvage(plan, downlink)
  Console.print("With 10 frames abandoned, salvaged {salvaged.frames.size} in {time.ms()} ms.")
  if time >= 10s { panic("that's too slow") }
  if salvaged.frames != finished { panic("those aren't the frames that were finished") }
}

fn time_without_frames(plan: Plan, bytes: [u8]) -> Duration {
  (salvaged, time) = timed_salvage(plan, bytes)
  if salvaged != (Salvaged { frames: [], unused_bytes: bytes.size }) {
    panic("a frame was made up")
  }

  time
}

fn timed_salvage(plan: Plan, bytes: [u8]) -> (Salvaged, Duration) {
  start = Clock.monotonic()
  salvaged = bandpack.salvage(plan, bytes)
  (salvaged, Clock.monotonic() - start)
}
