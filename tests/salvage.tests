// What's salvaged from bytes that have parts damaged, missing or added.
import bandpack { Camera, Format, Plan }
import crc
import random
import ./chains { chained_plan }
import ./drawn { noise }
import ./flights {
  expect_salvage, flipped, fly, following_plan, received, seven_frames, small_plan,
}

test "a flipped bit costs the frames up to the next key frame" {
  var sent = fly(following_plan(), seven_frames)
  sent[1] = flipped(sent[1], each(0..8 * sent[1].size))
  expect_salvage(following_plan(), sent.flatten(), [0, 3, 4, 5, 6], sent[1].size + sent[2].size)
}

test "in v1 and v2, a flipped bit costs just its frame" {
  plan = small_plan(each(Format.v1, :v2))
  var sent = fly(plan, seven_frames)
  sent[1] = flipped(sent[1], each(0..8 * sent[1].size))
  expect_salvage(plan, sent.flatten(), [0, 2, 3, 4, 5, 6], sent[1].size)
}

test "a key frame without its first byte costs its whole interval" {
  var sent = fly(following_plan(), seven_frames)
  _ = sent[3].remove(0)
  expect_salvage(following_plan(), sent.flatten(), [0, 1, 2, 6], sent[3..6].flatten().size)
}

test "a frame that loses its last byte takes the next frame's first, if they're the same" {
  var flight = copy seven_frames, sent = fly(following_plan(), flight)
  while sent[2].last() != sent[3][0] {
    flight[2][0] += 1
    sent = fly(following_plan(), flight)
  }

  _ = sent[2].pop()
  salvaged = bandpack.salvage(following_plan(), sent.flatten())
  expect salvaged.frames.map(frame => frame.samples) == flight[..3] + flight[6..]
}

test "a flight without its first frame or its last byte gives the interval between" {
  var sent = fly(following_plan(), seven_frames)
  _ = sent[6].pop()
  unused_bytes = sent[1].size + sent[2].size + sent[6].size
  expect_salvage(following_plan(), sent[1..].flatten(), [3, 4, 5], unused_bytes)
}

test "bytes that are added between frames cost none" {
  var sent = fly(following_plan(), seven_frames)
  sent.insert(2, List.filled(1000, u8(each(0..256))))
  expect_salvage(following_plan(), sent.flatten(), [0, 1, 2, 3, 4, 5, 6], 1000)
}

test "in v1 and v2, a frame of zeros is found among bytes that all look like its lines" {
  (format, size) = each((Format.v1, 6), (Format.v2, 14))
  (plan, run) = (small_plan(format), List.filled(1000, u8(17)))
  salvaged = bandpack.salvage(plan, run + bandpack.pack(plan, [0, 0, 0, 0]) + run)
  expect salvaged.frames.size == 1 and salvaged.unused_bytes == 2000
  expect salvaged.frames[0].samples == [0, 0, 0, 0] and salvaged.frames[0].size == size
}

test "a flight that arrives twice is restored twice, and no bytes give no frames" {
  (plan, times) = (each(following_plan(), small_plan(:v1), small_plan(:v2)), each(0, 1, 2))
  packed = bandpack.pack(plan, seven_frames.flatten())
  expect_salvage(plan, packed.repeat(times), [0, 1, 2, 3, 4, 5, 6].repeat(times), 0)
}

test "an undamaged frame that can't be restored is stepped over, whatever is inside it" {
  zeros = List.filled(64, u16(0))
  plan = Plan.new(Camera { bands: 1, columns: 64 }, [none], [0], zeros, 1).following(3)

  // This is frame 1, with a block of 16 planes that spell a key frame.
  var planes = bandpack.pack(plan, zeros)
  planes.grow_to(128, 0)
  body = concat([[0xb9, 0x50, 0x4b, 0xe6], [1, 0, 0, 0], [16], planes, [0, 0, 0, 0]])
  bytes = concat([body, crc.crc32c(plan.fingerprint, body).le_bytes()])
  expect_salvage(plan, bytes, [], bytes.size)
}

type Harm = lost | flipped_bit(Size) | lost_inner_byte(Size) | cut_in_half

// What's added before a frame, and what happens to the frame itself.
data Passage { noise: List<u8>, harm: Harm? }

test "whatever happens to a frame, it costs only the frames from it up to the next key frame" (
  passages: [Passage; 7],
) {
  plan = each([small_plan(:v1), small_plan(:v2)] + [1, 2, 3, 7].map(n => small_plan().following(n)))
  sent = fly(plan, seven_frames)
  var downlink = List<u8>(), kept = List<Int>()
  for place, passage in passages {
    var bytes = copy sent[place]
    match passage.harm {
      some(:lost) => bytes.clear()
      some(:flipped_bit(bit)) => bytes = flipped(sent[place], bit % (8 * bytes.size))
      // Noise could stand in for a byte near either end, and the frame would be whole again.
      some(:lost_inner_byte(at)) => _ = bytes.remove(4 + at % (bytes.size - 8))
      some(:cut_in_half) => bytes.truncate(bytes.size / 2)
      none => if place % plan.key_interval == 0 or kept.last() == place - 1 { kept.push(place) }
    }

    downlink.append(passage.noise + bytes)
  }

  expect_salvage(plan, downlink, kept, downlink.size - kept.sum(place => sent[place].size))
}

type Piece = frame | cut_frame | flipped_frame | wrong_samples | run | headers | noise

test "in v1 and v2, salvage gives just what a receiver does at each byte in turn" (
  pieces: List<Piece>,
  seed: u32,
) {
  var rng = random.new(seed), bytes = List<u8>()
  camera = Camera { bands: 1 + rng.below(4), columns: 1 + rng.below([3, 64, 200][rng.below(3)]) }
  plan = chained_plan(camera, each(Format.v1, :v2), gain: 0)
  for piece in pieces.first_items(8) {
    (frame, size) = (bandpack.pack(plan, noise(camera.frame_size(), edit rng)), rng.below(1500))
    bytes.append(match piece {
      :frame => frame
      :cut_frame => frame[..rng.below(frame.size)].list()
      :flipped_frame => flipped(frame, rng.below(8 * frame.size))
      :wrong_samples => {
        body = flipped(frame[..frame.size - 4].list(), 8 * max(frame.size - 12, 0))
        concat([body, crc.crc32c(plan.fingerprint, body).le_bytes()])
      }
      :run => List.filled(size, u8(rng.below(18)))
      :headers => List.filled_by(size, _ => u8(rng.below(18)))
      :noise => List.filled_by(size, _ => u8.wrap(rng.next()))
    })

    if rng.chance(0.5) { bytes.append(frame) }
  }

  expect bandpack.salvage(plan, bytes).frames == received(plan, bytes)
}
