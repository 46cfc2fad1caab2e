// What the ground makes of frames that were lost, repeated, swapped or damaged on the way down.
import bandpack { BadFrame, Encoder, Format, Plan, Turn, Unpacked }
import ../encoding
import ./flights { expect_salvage, fly, following_plan, send, seven_frames, small_plan }

const three_frames: List<List<u16>> = [[10, 11, 12, 13], [20, 21, 22, 23], [30, 31, 32, 33]]

test "frames in their turn are restored, and so is each one alone, with its number" {
  (plan, sent) = (small_plan(), fly(small_plan(), three_frames))
  expect bandpack.pack(plan, three_frames.flatten()) == sent.flatten()
  for count in 0..=3 {
    expect bandpack.unpack(plan, sent[..count].flatten()) == three_frames[..count].flatten()
  }

  var frame = [u16(0); 4]
  for number, bytes in sent {
    expect bandpack.unpack_numbered_frame(plan, bytes, edit frame)
      == Unpacked { size: bytes.size, number: u32(number) }
    expect frame == three_frames[number]
  }
}

test "after frame 4,294,967,295 comes frame 0" {
  var encoder = Encoder.new(small_plan()), frame = [u16(0); 4]
  encoding.skip_to(edit encoder, 4_294_967_294)
  for number in [u32(4_294_967_294), 4_294_967_295, 0, 1] {
    expect bandpack.unpack_numbered_frame(
      small_plan(),
      send(edit encoder, [10, 11, 12, 13]),
      edit frame,
    ).number == number
    expect frame == [10, 11, 12, 13]
  }
}

// Returns what the ground says of a strip in which the frames arrive in this order.
fn complaint(order: [Int]) -> Turn? {
  sent = fly(small_plan(), three_frames)
  _ = bandpack.unpack(small_plan(), order.flat_map(place => sent[place])) catch :out_of_turn(turn) {
    return turn
  }

  none
}

test "a lost, swapped or repeated frame is refused, with the numbers expected and found" {
  expect complaint([0, 2]) == Turn { expected: 1, found: 2 }
  expect complaint([0, 2, 1]) == Turn { expected: 1, found: 2 }
  expect complaint([0, 1, 1, 2]) == Turn { expected: 2, found: 1 }
  expect complaint([1, 2]) == Turn { expected: 0, found: 1 }
  expect "{BadFrame.out_of_turn(Turn { expected: 1, found: 2 })}"
    == "expected frame 1, but found frame 2"
}

test "a flipped bit is damage and never a frame out of turn, even in the number" {
  var sent = fly(small_plan(), three_frames), frame = [u16(0); 4]
  bit = each(0..8 * sent[1].size)
  sent[1][bit / 8] ^= u8(1) << (bit % 8)
  expect bandpack.unpack(small_plan(), sent.flatten()) fails :damaged | :truncated
  expect bandpack.unpack_frame(small_plan(), sent[1], edit frame) fails :damaged | :truncated
}

type Place = Int where 0 <= it < 3

test "whichever frames arrive, the ground gets the start of the flight or an error" (
  arrivals: List<Place>,
  in_turn: Place,
  flight: [[u16; 4]; 3],
) {
  // Few drawn lists would start well by chance.
  order = List.filled_by(in_turn, place => place) + arrivals.map(place => Int(place))
  pushed = flight.list().map(frame => frame.list())
  sent = fly(small_plan(), pushed)
  received = order.flat_map(place => sent[place])
  if order == List.filled_by(order.size, place => place) {
    expect bandpack.unpack(small_plan(), received) == pushed[..order.size].flatten()
  } else {
    expect bandpack.unpack(small_plan(), received) fails :out_of_turn(_)
  }
}

fn expect_stray_bytes(plan: Plan, stray: [u8], refusal: BadFrame) {
  bytes = bandpack.pack(plan, seven_frames[0]) + stray
  expect bandpack.unpack(plan, bytes) fails refusal
  expect_salvage(plan, bytes, [0], stray.size)
}

test "a few stray bytes after a frame are cut short, unless a whole header or block is wrong" {
  expect_stray_bytes(following_plan(), [0; 7], :truncated)
  expect_stray_bytes(following_plan(), fly(following_plan(), seven_frames)[1][..8], :truncated)
  expect_stray_bytes(following_plan(), [0; 8], :damaged)
  for format in [Format.v1, :v2] {
    expect_stray_bytes(small_plan(format), [17], :truncated)
    expect_stray_bytes(small_plan(format), [63], :damaged)
  }
}
