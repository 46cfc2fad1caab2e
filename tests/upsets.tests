// Bits that flip in an encoder's counts, and what the ground then sees.
import bandpack { Encoder }
import ../frames
import ./flights { expect_salvage, send, seven_frames, small_plan }

test "after bit 2 of the frame count flips, the frames keep their numbers" {
  var encoder = Encoder.new(small_plan())
  before = send(edit encoder, seven_frames[0])
  frames.upset_count(edit encoder, :frames, 2)
  after = send(edit encoder, seven_frames[1..].flatten())
  expect_salvage(small_plan(), before + after, [0, 1, 2, 3, 4, 5, 6], 0)
}

test "after the lowest bit of the count of lines flips, no picture mixes two frames" {
  var encoder = Encoder.new(small_plan())
  before = send(edit encoder, seven_frames.flatten()[..6])
  frames.upset_count(edit encoder, :lines_pushed, 0)
  after = send(edit encoder, seven_frames.flatten()[6..])
  expect_salvage(small_plan(), before + after, [0, 1, 2, 3, 4, 5, 6], 0)
}
