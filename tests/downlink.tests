// What the ground makes of frames that were lost, repeated, swapped or damaged on the way down.
import bandpack { Camera, Encoder, Plan }

const frames: List<List<u16>> = [[10, 11, 12, 13], [20, 21, 22, 23], [30, 31, 32, 33]]

fn small_plan() -> Plan {
  Plan.new(Camera { bands: 2, columns: 2 }, [none, 0], [0, 4096], [0, 0, 0, 0], 2)
}

// Returns the bytes that one encoder sends for each frame.
fn fly(plan: Plan, flight: [List<u16>]) -> List<List<u8>> {
  var encoder = Encoder.new(plan)
  var buffer = List.filled(encoder.buffer_size, u8(0))
  flight.map(frame => {
    var sent = List<u8>()
    for line in frame.chunks(plan.camera.columns) {
      encoder.push(line)
      while encoder.next(edit buffer) is some(size) { sent.extend(buffer[..size]) }
    }

    sent
  })
}

test "a strip that has lost its second frame is refused" {
  sent = fly(small_plan(), frames)
  expect bandpack.unpack(small_plan(), sent[0] + sent[2]) fails
}

type Place = Int where 0 <= it < 3

test "whichever frames arrive, the ground gets the start of the flight or an error" (
  arrivals: List<Place>,
  in_turn: Place,
  flight: [[u16; 4]; 3],
) {
  // Few drawn lists would start well by chance.
  order = List.filled_by(in_turn, place => place) + arrivals.map(place => Int(place))
  pushed = flight.list().map(frame => frame.list())
  sent = fly(small_plan(), pushed)
  received = order.flat_map(place => sent[place])
  if order == List.filled_by(order.size, place => place) {
    expect bandpack.unpack(small_plan(), received) == pushed[..order.size].flatten()
  } else {
    expect bandpack.unpack(small_plan(), received) fails
  }
}
