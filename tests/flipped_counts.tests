// Bits that flip in an encoder's counts, and what the ground then sees.
import bandpack { Encoder, Format, Plan }
import random
import ../encoding { Count, Spare }
import ../plans
import ./drawn { any_plan, any_samples, max_widths }
import ./flights { expect_salvage, following_plan, send, send_with, seven_frames, small_plan }

test "after bit 2 of the frame count flips, the frames keep their numbers" {
  var encoder = Encoder.new(small_plan())
  before = send(edit encoder, seven_frames[0])
  encoding.upset_count(edit encoder, :frames, 2)
  after = send(edit encoder, seven_frames[1..].flatten())
  expect_salvage(small_plan(), before + after, [0, 1, 2, 3, 4, 5, 6], 0)
}

test "a flip shows in the field until a call that changes the encoder, but never in the vote" {
  var encoder = Encoder.new(small_plan()), buffer = List.filled(encoder.buffer_size, u8(0))
  _ = send(edit encoder, seven_frames[0])
  encoding.upset_count(edit encoder, :frames, 2)
  expect encoder.frame_number == 5 and encoder.voted_frame_number() == 1
  expect encoder.is_plan_unchanged() and not encoder.has_output() and encoder.frame_number == 5
  expect encoder.next(edit buffer) is none and encoder.frame_number == 1
}

test "after the lowest bit of the count of lines flips, no picture mixes two frames" {
  var encoder = Encoder.new(small_plan())
  before = send(edit encoder, seven_frames.flatten()[..6])
  encoding.upset_count(edit encoder, :lines_pushed, 0)
  after = send(edit encoder, seven_frames.flatten()[6..])
  expect_salvage(small_plan(), before + after, [0, 1, 2, 3, 4, 5, 6], 0)
}

// Pushes the flight, and flips a bit before one of the calls for each of these frames.
fn fly_with_flips(plan: Plan, places: [Int], call: Int, count: Count, bit: Size) -> List<u8> {
  var encoder = Encoder.new(plan), downlink = List<u8>()
  for place, frame in seven_frames {
    downlink.append(send_with(edit encoder, frame, (edit it, calls) => {
      if places.has(place) and calls == call { encoding.upset_count(edit it, count, bit) }
    }))
  }

  downlink
}

test "any bit of a count can flip at any moment of frame 1, and again in frame 3" {
  plan = each(small_plan(:v1), small_plan(:v2), following_plan())
  (places, count) = (each([1].list(), [1, 3].list()), each(Count.all))

  // A frame takes two pushes and up to six calls of `next`.
  for call in 0..8 {
    for bit in 0..count.bits {
      downlink = fly_with_flips(plan, places, call, count, bit)
      expect_salvage(plan, downlink, [0, 1, 2, 3, 4, 5, 6], 0)
    }
  }
}

test "after any bit of the frame count flips, abandoning gives the true number" {
  (plan, number) = each((small_plan(), u32(2)), (following_plan(), u32(3)))
  var encoder = Encoder.new(plan)
  _ = send(edit encoder, seven_frames[0])
  encoding.upset_count(edit encoder, :frames, each(0..32))
  expect encoder.abandon() == number
}

data Flip { count: Count, bit: Size, spare: Spare? }

// A caller either pushes a line or takes bytes, whichever is due.
type Call = carry_on | take_bytes | abandon

test "with a bit flipped in a count before any call, an encoder does just what a sound one does" (
  calls: List<(Flip?, Call)>,
  seed: u32,
) {
  var rng = random.new(seed)
  plan = plans.in_format(any_plan(4, max_widths[rng.below(3)], edit rng), each(Format.all))
  var sound = Encoder.new(plan), upset = Encoder.new(plan)
  var expected = List.filled(sound.buffer_size, u8(0)), buffer = copy expected
  for (flip, call) in calls {
    // Few drawn lists would get through several frames by chance.
    for _ in 0..if call is :carry_on { 1 + rng.below(12) } else { 1 } {
      if flip is some(it) {
        encoding.upset_count(edit upset, it.count, it.bit % it.count.bits, it.spare)
      }

      expect upset.has_output() == sound.has_output()
      expect upset.voted_frame_number() == sound.frame_number
      expect upset.voted_next_band() == sound.next_band
      if call is :abandon {
        expect upset.abandon() == sound.abandon()
      } else if call is :take_bytes or sound.has_output() {
        size = sound.next(edit expected)
        expect upset.next(edit buffer) == size and buffer[..size else 0] == expected[..size else 0]
      } else {
        line = any_samples(plan.camera.columns, edit rng)
        sound.push(line)
        upset.push(line)
      }

      expect upset.frame_number == sound.frame_number and upset.next_band == sound.next_band
    }
  }
}
