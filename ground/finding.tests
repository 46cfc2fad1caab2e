import crc
import random
import ../encoding
import ../plans { Camera, Format }
import ../tests/chains { chained_plan }
import ./decoding

test "a sweep finds just the places where the decoder finds a frame" (seed: u32) {
  var rng = random.new(seed), bytes = List<u8>()
  camera = Camera { bands: 1 + rng.below(7), columns: [1, 63, 64, 65, 128, 330][rng.below(6)] }
  plan = chained_plan(camera, each(Format.v1, :v2), gain: 0)
  for _ in 0..2 {
    spread = 1 << rng.below(9)
    frame =
      encoding.encode_all(plan, List.filled_by(camera.frame_size(), _ => u16(rng.below(spread))))
    bytes.append(frame[..rng.below(frame.size)] + frame)
  }

  is_start = sweep(plan, bytes)
  var samples = List.filled(camera.frame_size(), u16(0))
  for at in 0..bytes.size {
    expect is_start[at]
      == ((decoding.decode(plan, bytes[at..], edit samples).size catch _ { 0 }) > 0)
  }

  expect is_start.count(it => it) == 2
}

test "the longest frame that the decoder accepts is found wherever it lies in a window" {
  plan = chained_plan(Camera { bands: 3, columns: 64 }, :v1, gain: 0)

  // Each block has 15 planes, and then 64 codes of 14 bits that each have an escape.
  codes = [u8(0), 0x20, 0, 8, 0, 2, 0x80].repeat(16)
  body = concat([[15], List.filled(120, u8(0xff)), codes, List.filled(128, u8(0xff))]).repeat(3)
  frame = concat([body, crc.crc32c(plan.fingerprint, body).le_bytes()])
  var samples = List.filled(3 * 64, u16(0))
  expect decoding.decode(plan, frame, edit samples).size == frame.size

  for start in 0..2 * longest_frame(plan) by 37 {
    bytes = List.filled(start, u8(0xff)) + frame + List.filled(2 * longest_frame(plan), u8(0xff))
    var finder = Finder { wasted: bytes.size }
    expect finder.next_start(plan, bytes, 0) == start and not finder.is_start.is_empty()
  }
}
