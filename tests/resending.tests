// What's salvaged when the link resends and reorders frames, under a following plan.
import bandpack { Plan }
import ./flights { expect_salvage, flipped, fly, seven_frames, small_plan }

fn long_plan() -> Plan { small_plan().following(32) }

test "frames that are resent or reordered are all restored, in order of arrival" {
  orders: List<List<Int>> = [
    [0, 1, 2, 0, 3, 4, 5, 6],
    [0, 2, 1, 3, 4, 5, 6],
    [6, 5, 4, 3, 2, 1, 0],
    [0, 1, 2, 1, 3],
  ]
  (order, sent) = (each(orders), fly(long_plan(), seven_frames))
  expect_salvage(long_plan(), order.flat_map(place => sent[place]), order, 0)
}

test "a good copy of a damaged frame restores those that arrived before it" {
  sent = fly(long_plan(), seven_frames)
  bytes = sent[0] + flipped(sent[1], each(0..8 * sent[1].size)) + sent[2..].flatten()
  expect_salvage(long_plan(), bytes, [0], bytes.size - sent[0].size)
  expect_salvage(long_plan(), bytes + sent[1], [0, 2, 3, 4, 5, 6, 1], sent[1].size)
}
