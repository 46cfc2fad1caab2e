// Packing and unpacking under a following plan.
import bandpack { Encoder, Plan, Receiver, Stranded, Turn, Unpacked }
import ../encoding
import ./flights { fly, following_plan, send, seven_frames, small_plan }

test "a flight is restored, and has the same bytes however it's packed" {
  (plan, strip) = (following_plan(), seven_frames.flatten())
  packed = bandpack.pack(plan, strip)
  expect strip.size == 28 and bandpack.unpack(plan, packed) == strip
  expect bandpack.pack(plan, strip) == packed
  expect fly(plan, seven_frames).flatten() == packed
  expect bandpack.pack(Plan.from_bytes(plan.to_bytes(), 2), strip) == packed
  expect plan == following_plan()
}

test "a flight is refused under the plan that its own was made from, or another interval" {
  packed = bandpack.pack(following_plan(), seven_frames.flatten())
  expect bandpack.unpack(each(small_plan(), small_plan().following(4)), packed) fails :damaged
}

test "the buffer is no larger, and the largest frame is 4 bytes more" {
  expect Encoder.new(following_plan()).buffer_size == Encoder.new(small_plan()).buffer_size
  expect bandpack.max_frame_bytes(following_plan()) == bandpack.max_frame_bytes(small_plan()) + 4
}

test "alone, a key frame is restored, and any other gives its number and its size" {
  (interval, keys) = each((3, [0, 3, 6].list()), (1, [0, 1, 2, 3, 4, 5, 6].list()))
  plan = small_plan().following(interval)
  sent = fly(plan, seven_frames)
  var frame = [u16(0); 4]
  for place, bytes in sent {
    (rest, number, size) = (sent[place..].flatten(), u32(place), bytes.size)
    if keys.has(place) {
      expect bandpack.unpack_numbered_frame(plan, rest, edit frame) == Unpacked { size, number }
      expect frame == seven_frames[place]
    } else {
      refusal = bandpack.BadFrame.needs_previous(Stranded { number, size })
      expect bandpack.unpack_numbered_frame(plan, rest, edit frame) fails refusal
      expect bandpack.unpack_frame(plan, bytes, edit frame) fails refusal
      expect "{refusal}" == "frame {number} can't be restored without the frame before it"
    }
  }
}

test "in a whole strip, a frame that's out of turn is reported as that, key frame or not" {
  (plan, sent) = (following_plan(), fly(following_plan(), seven_frames))
  (expected, found) = (each(0..7), each(0..7))
  if found == expected { return }
  refusal = bandpack.BadFrame.out_of_turn(Turn { expected: u32(expected), found: u32(found) })
  expect bandpack.unpack(plan, sent[..expected].flatten() + sent[found]) fails refusal
}

test "frame 0 is a key frame when the numbers wrap, though the interval isn't over" {
  plan = small_plan().following(7)
  var encoder = Encoder.new(plan), receiver = Receiver.new(plan), restored = [u16(0); 4]
  encoding.skip_to(edit encoder, 4_294_967_292)
  for place, number in [u32(4_294_967_292), 4_294_967_293, 4_294_967_294, 4_294_967_295, 0, 1] {
    frame = seven_frames[place]
    sent = send(edit encoder, frame)
    expect receiver.receive(sent, edit restored).number == number and restored == frame
    if place is 0 | 4 {
      expect bandpack.unpack_numbered_frame(plan, sent, edit restored).number == number
        and restored == frame
    } else {
      refusal = bandpack.BadFrame.needs_previous(Stranded { number, size: sent.size })
      expect bandpack.unpack_numbered_frame(plan, sent, edit restored) fails refusal
    }
  }
}
