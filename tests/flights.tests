// A small camera and a short flight, and ways to send and salvage one.
import bandpack { Camera, ColumnCount, Encoder, Format, Plan, Receiver, SalvagedFrame }

pub const seven_frames: List<List<u16>> =
  List.filled_by(7, number => List.filled_by(4, i => u16(10 + 10 * number + i)))

pub fn small_plan(format: Format = :v2) -> Plan {
  Plan.new(Camera { bands: 2, columns: 2 }, [none, 0], [0, 4096], [0, 0, 0, 0], 2, format)
}

pub fn following_plan() -> Plan { small_plan().following(3) }

// Pushes some lines, and returns all the bytes that are then ready. It stops short if that takes
// more than `max_calls` calls of `push` and `next`.
pub fn send(
  edit encoder: Encoder,
  samples: [u16],
  columns: ColumnCount = 2,
  max_calls: Int? = none,
) -> List<u8> {
  send_with(edit encoder, samples, (edit _, _) => {}, columns, max_calls)
}

// Does the same, and before each call gives `before_call` the encoder and the count of calls so
// far.
pub fn send_with(
  edit encoder: Encoder,
  samples: [u16],
  before_call: fn(edit Encoder, Int),
  columns: ColumnCount = 2,
  max_calls: Int? = none,
) -> List<u8> {
  var buffer = List.filled(encoder.buffer_size, u8(0)), sent = List<u8>(), calls = 0
  for line in samples.chunks(columns) {
    var is_pushed = false
    while calls != max_calls {
      before_call(edit encoder, calls)
      calls += 1
      if is_pushed {
        size = encoder.next(edit buffer) else break
        sent.extend(buffer[..size])
      } else {
        encoder.push(line)
        is_pushed = true
      }
    }
  }

  sent
}

// Returns the bytes that one encoder sends for each frame.
pub fn fly(plan: Plan, flight: [List<u16>]) -> List<List<u8>> {
  var encoder = Encoder.new(plan)
  flight.map(frame => send(edit encoder, frame, plan.camera.columns))
}

// Salvage gives these of the seven frames, and this count.
pub fn expect_salvage(plan: Plan, bytes: [u8], places: [Int], unused_bytes: Int) {
  salvaged = bandpack.salvage(plan, bytes)
  numbers = places.map(place => if plan.format is :v1 { none } else { u32(place) })
  expect salvaged.frames.map(frame => frame.number) == numbers
  expect salvaged.frames.map(frame => frame.samples) == places.map(place => seven_frames[place])
  expect salvaged.unused_bytes == unused_bytes
  expect salvaged.frames.sum(frame => frame.size) == bytes.size - unused_bytes
}

// What one receiver restores if it's tried at each byte in turn, and steps over undamaged frames.
pub fn received(plan: Plan, bytes: [u8]) -> List<SalvagedFrame> {
  var receiver = Receiver.new(plan), samples = List.filled(plan.camera.frame_size(), u16(0))
  var restored = List<SalvagedFrame>(), at = 0
  while at < bytes.size {
    unpacked = receiver.receive(bytes[at..], edit samples) catch refusal {
      at += if refusal is :needs_previous(stranded) { stranded.size } else { 1 }
      continue
    }

    restored.push(SalvagedFrame { number: unpacked.number, size: unpacked.size, samples })
    at += unpacked.size
  }

  restored
}

pub fn flipped(take bytes: List<u8>, bit: Size) -> List<u8> {
  bytes[bit / 8] ^= u8(1) << (bit % 8)
  bytes
}
