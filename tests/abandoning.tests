// Abandoning a frame in flight, and what the ground then sees.
import bandpack { Encoder, Format, Plan, Receiver, SalvagedFrame, Turn, Unpacked }
import random
import ../encoding
import ../plans
import ./drawn { any_plan, noise }
import ./flights { expect_salvage, fly, following_plan, send, seven_frames, small_plan }

// Under these, every frame is a key frame.
fn key_plans() -> List<Plan> {
  [small_plan(:v1), small_plan(:v2), small_plan().following(1)]
}

fn send_frames(edit encoder: Encoder, from: Size, to: Size) -> List<u8> {
  send(edit encoder, seven_frames[from..to].flatten())
}

fn take_once(edit encoder: Encoder) -> List<u8>? {
  var buffer = List.filled(encoder.buffer_size, u8(0))
  size = try encoder.next(edit buffer)
  buffer[..size].list()
}

test "the frames after an abandoned one keep their bytes, and the ground sees the gap" {
  plan = each(key_plans())
  var encoder = Encoder.new(plan)
  before = send_frames(edit encoder, 0, 1)
  abandoned = send(edit encoder, [20, 21])
  expect not abandoned.is_empty() and encoder.abandon() == 2
  after = send_frames(edit encoder, 2, 4)
  expect after == fly(plan, seven_frames)[2..4].flatten()

  expect_salvage(plan, before + abandoned + after, [0, 2, 3], abandoned.size)
  expect bandpack.unpack(plan, before + abandoned + after) fails :damaged | :truncated
  if plan.format is :v1 {
    expect bandpack.unpack(plan, before + after)
      == (seven_frames[..1] + seven_frames[2..4]).flatten()
  } else {
    refusal = bandpack.BadFrame.out_of_turn(Turn { expected: 1, found: 2 })
    expect bandpack.unpack(plan, before + after) fails refusal
  }
}

test "a frame can be abandoned between any two calls, until its last bytes are taken" {
  plan = each(key_plans())
  var encoder = Encoder.new(plan)
  before = send_frames(edit encoder, 0, 1)

  // A whole frame takes two pushes, a call of `next` for each line, its trailer and any header, and
  // one that returns none between its lines.
  all_calls = if plan.format is :following { 7 } else { 6 }
  abandoned = send(edit encoder, seven_frames[1], max_calls: each(0..all_calls))
  expect encoder.abandon() == 2
  expect encoder.next_band == 0 and not encoder.has_output() and take_once(edit encoder) is none
  after = send_frames(edit encoder, 2, 4)
  expect_salvage(plan, before + abandoned + after, [0, 2, 3], abandoned.size)
}

test "once a frame's last bytes are taken, it's the next frame that's abandoned" {
  plan = each(key_plans())
  var encoder = Encoder.new(plan)
  before = send_frames(edit encoder, 0, 2)
  expect encoder.abandon() == 3
  expect_salvage(plan, before + send_frames(edit encoder, 3, 4), [0, 1, 3], 0)
}

test "frames that the camera missed altogether use up their numbers" {
  var encoder = Encoder.new(small_plan()), frame = [u16(0); 4]
  for number in [u32(1), 2] {
    expect encoder.abandon() == number and take_once(edit encoder) is none
  }

  sent = send_frames(edit encoder, 2, 3)
  expect bandpack.unpack_numbered_frame(small_plan(), sent, edit frame)
    == Unpacked { size: sent.size, number: 2 }
  expect frame == [30, 31, 32, 33]
}

test "a line that was waiting for its parent is never sent" {
  plan = Plan.new(small_plan().camera, [1, none], [4096, 0], [0, 0, 0, 0], 2)
  var encoder = Encoder.new(plan)
  before = send_frames(edit encoder, 0, 1)
  expect send(edit encoder, [20, 21]).is_empty() and encoder.abandon() == 2
  expect_salvage(plan, before + send_frames(edit encoder, 2, 3), [0, 2], 0)
}

test "under a following plan, the ground restores every frame but the abandoned one" {
  var encoder = Encoder.new(following_plan()), sent = List<List<u8>>()
  for place, frame in seven_frames {
    sent.push(send(edit encoder, if place == 2 { frame[..2] } else { frame[..] }))
    if place == 2 { expect encoder.abandon() == 3 }
  }

  expect_salvage(following_plan(), sent.flatten(), [0, 1, 3, 4, 5, 6], sent[2].size)

  var receiver = Receiver.new(following_plan()), restored = [u16(0); 4]
  for place, bytes in sent {
    if place == 2 {
      expect receiver.receive(bytes, edit restored) fails :truncated
    } else {
      expect receiver.receive(bytes, edit restored).number == u32(place)
      expect restored == seven_frames[place]
    }
  }
}

test "under a following plan, the numbers skip to the next key frame, even from a key frame" {
  (place, next_key) = each((0, 3), (1, 3), (2, 3), (3, 6), (4, 6), (5, 6))
  var encoder = Encoder.new(following_plan())
  before = send_frames(edit encoder, 0, place)
  abandoned = send(edit encoder, seven_frames[place][..each(0, 2)])
  expect encoder.abandon() == u32(next_key)

  downlink = before + abandoned + send_frames(edit encoder, next_key, 7)
  kept = [0, 1, 2, 3, 4, 5, 6].filter(number => number < place or number >= next_key)
  expect_salvage(following_plan(), downlink, kept, abandoned.size)
}

test "with the longest interval, abandoning again and again takes the numbers all the way round" {
  plan = small_plan().following(65_535)
  var encoder = Encoder.new(plan)
  for times in 1..=65_537 { expect encoder.abandon() == u32(times * 65_535) }
  expect encoder.abandon() == 0
  expect send_frames(edit encoder, 0, 7) == bandpack.pack(plan, seven_frames.flatten())
}

test "abandoning frame 4,294,967,295 gives 0, and the next frame is restored alone" {
  plan = plans.in_format(small_plan(), each(Format.v2, :following), each(1, 3, 7, 65_535))
  var encoder = Encoder.new(plan), restored = [u16(0); 4]
  encoding.skip_to(edit encoder, 4_294_967_295)
  _ = send(edit encoder, [10, 11])
  expect encoder.abandon() == 0
  expect bandpack.unpack_numbered_frame(
    plan,
    send(edit encoder, [20, 21, 22, 23]),
    edit restored,
  ).number == 0
  expect restored == [20, 21, 22, 23]
}

test "abandoning skips to the last key frame before the numbers wrap, and from there to frame 0" {
  var encoder = Encoder.new(small_plan().following(7))
  encoding.skip_to(edit encoder, 4_294_967_291)
  expect encoder.abandon() == 4_294_967_292
  for _ in 0..each(0..4) { _ = send(edit encoder, [10, 11, 12, 13]) }
  expect encoder.abandon() == 0
  expect encoder.abandon() == 7
}

// For each frame, how many calls are made before it's abandoned, if it's still unfinished. Five
// bands take up to 17.
type Calls = Int where 0 <= it <= 17

test "whenever frames are abandoned, under any plan, the ground gets just the finished ones" (
  flight: List<Calls?>,
  seed: u32,
) {
  var rng = random.new(seed)
  plan = plans.in_format(any_plan(5, 70, edit rng), each(Format.all), 1 + rng.below(5))
  var encoder = Encoder.new(plan), receiver = Receiver.new(plan), number = u32(0)
  var restored = List.filled(plan.camera.frame_size(), u16(0))
  var downlink = List<u8>(), finished = List<SalvagedFrame>()
  for calls in flight.first_items(12) {
    samples = noise(restored.size, edit rng)
    sent = send(edit encoder, samples, plan.camera.columns, calls)
    if encoder.frame_number == number {
      number += 1
      while Int(number) % plan.key_interval != 0 { number += 1 }
      expect encoder.abandon() == number and not encoder.has_output()
      expect receiver.receive(sent, edit restored) fails :truncated
      if rng.chance(0.7) { downlink.append(sent) }
    } else {
      unpacked = receiver.receive(sent, edit restored)
      expect restored == samples
      expect unpacked.number == if plan.format is :v1 { none } else { number }
      finished.push(SalvagedFrame { number: unpacked.number, size: sent.size, samples })
      downlink.append(sent)
      number += 1
    }
  }

  expect bandpack.salvage(plan, downlink).frames == finished
}
