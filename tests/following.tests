// Packing and unpacking under a following plan.
import bandpack { Encoder, Plan }
import ./flights { fly, following_plan, seven_frames, small_plan }

test "a flight is restored, and has the same bytes however it's packed" {
  (plan, strip) = (following_plan(), seven_frames.flatten())
  packed = bandpack.pack(plan, strip)
  expect strip.size == 28 and bandpack.unpack(plan, packed) == strip
  expect bandpack.pack(plan, strip) == packed
  expect fly(plan, seven_frames).flatten() == packed
  expect bandpack.pack(Plan.from_bytes(plan.to_bytes(), 2), strip) == packed
  expect plan == following_plan()
}

test "a flight is refused under the plan that its own was made from, or another interval" {
  packed = bandpack.pack(following_plan(), seven_frames.flatten())
  expect bandpack.unpack(each(small_plan(), small_plan().following(4)), packed) fails :damaged
}

test "the buffer is no larger, and the largest frame is 4 bytes more" {
  expect Encoder.new(following_plan()).buffer_size == Encoder.new(small_plan()).buffer_size
  expect bandpack.max_frame_bytes(following_plan()) == bandpack.max_frame_bytes(small_plan()) + 4
}
