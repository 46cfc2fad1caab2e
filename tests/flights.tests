// A small camera and a short flight, for the tests in this folder.
import bandpack { Camera, Encoder, Format, Plan }

pub const seven_frames: List<List<u16>> =
  List.filled_by(7, number => List.filled_by(4, i => u16(10 + 10 * number + i)))

pub fn small_plan(format: Format = :v2) -> Plan {
  Plan.new(Camera { bands: 2, columns: 2 }, [none, 0], [0, 4096], [0, 0, 0, 0], 2, format)
}

pub fn following_plan() -> Plan { small_plan().following(3) }

// Returns the bytes that one encoder sends for each frame.
pub fn fly(plan: Plan, flight: [List<u16>]) -> List<List<u8>> {
  var encoder = Encoder.new(plan)
  var buffer = List.filled(encoder.buffer_size, u8(0))
  flight.map(frame => {
    var sent = List<u8>()
    for line in frame.chunks(plan.camera.columns) {
      encoder.push(line)
      while encoder.next(edit buffer) is some(size) { sent.extend(buffer[..size]) }
    }

    sent
  })
}

pub fn flipped(take bytes: List<u8>, bit: Size) -> List<u8> {
  bytes[bit / 8] ^= u8(1) << (bit % 8)
  bytes
}
