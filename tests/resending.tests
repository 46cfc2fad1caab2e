// What's salvaged when the link resends and reorders frames, under a following plan.
import bandpack { Plan }
import random
import ./flights { expect_salvage, flipped, fly, received, seven_frames, small_plan }

fn long_plan() -> Plan { small_plan().following(32) }

test "frames that are resent or reordered are all restored, in order of arrival" {
  orders: List<List<Int>> = [
    [0, 1, 2, 0, 3, 4, 5, 6],
    [0, 2, 1, 3, 4, 5, 6],
    [6, 5, 4, 3, 2, 1, 0],
    [0, 1, 2, 1, 3],
  ]
  (order, sent) = (each(orders), fly(long_plan(), seven_frames))
  expect_salvage(long_plan(), order.flat_map(place => sent[place]), order, 0)
}

test "a good copy of a damaged frame restores those that arrived before it" {
  sent = fly(long_plan(), seven_frames)
  bytes = sent[0] + flipped(sent[1], each(0..8 * sent[1].size)) + sent[2..].flatten()
  expect_salvage(long_plan(), bytes, [0], bytes.size - sent[0].size)
  expect_salvage(long_plan(), bytes + sent[1], [0, 2, 3, 4, 5, 6, 1], sent[1].size)
}

type Place = Int where 0 <= it < 7

// Whether a frame and all those back to its key frame are among these.
fn is_restorable(plan: Plan, arrived: [Int], place: Int) -> Bool {
  every needed in place - place % plan.key_interval..=place { arrived.has(needed) }
}

// Every frame of the flight, with some left out and some repeated, in any order.
fn any_order(lost: Place?, resent: [Place], edit rng: random.Rng) -> List<Int> {
  var order = List.filled_by(7, place => place).filter(place => place != lost)
  for place in resent { order.push(place) }
  rng.shuffle(edit order)
  order
}

test "in any order, a frame is restored if it and those back to its key frame arrive whole" (
  lost: Place?,
  resent: List<Place>,
  seed: u32,
) {
  var rng = random.new(seed), downlink = List<u8>()
  plan = small_plan().following(each(1, 2, 3, 32))
  (sent, order) = (fly(plan, seven_frames), any_order(lost, resent, edit rng))
  for place in order {
    stray = sent[rng.below(7)]
    if rng.chance(0.2) { downlink.append(flipped(stray, rng.below(8 * stray.size))) }
    if rng.chance(0.2) { downlink.extend(stray[..stray.size / 2]) }
    downlink.extend(sent[place])
  }

  kept = order.filter(place => is_restorable(plan, order, place))
  expect_salvage(plan, downlink, kept, downlink.size - kept.sum(place => sent[place].size))
}

fn higher_flight(by: u16) -> List<List<u16>> {
  seven_frames.map(frame => frame.map(sample => sample + by))
}

test "a second flight is restored after the first, but not from the first's frames" {
  (first, second) = (fly(long_plan(), seven_frames), fly(long_plan(), higher_flight(1000)))
  salvaged = bandpack.salvage(long_plan(), first.flatten() + second.flatten())
  expect salvaged.frames.map(frame => frame.samples) == seven_frames + higher_flight(1000)
  expect_salvage(long_plan(), first[0] + second[1], [0], second[1].size)
}

test "a frame that comes just after another flight's frame before it is restored from its own" {
  (first, second) = (fly(long_plan(), seven_frames), fly(long_plan(), higher_flight(1000)))
  salvaged = bandpack.salvage(long_plan(), first[0] + second[1] + second[0])
  expect salvaged.frames.map(frame => frame.samples)
    == [seven_frames[0], higher_flight(1000)[1], higher_flight(1000)[0]]
  expect salvaged.unused_bytes == 0
}

test "such a frame gives way to the next, if it lost its last byte and the next starts with that" {
  var other = higher_flight(1000), second = fly(long_plan(), other)
  while second[1].last() != second[0][0] {
    other[1][0] += 1
    second = fly(long_plan(), other)
  }

  _ = second[1].pop()
  salvaged =
    bandpack.salvage(long_plan(), fly(long_plan(), seven_frames)[0] + second[1] + second[0])
  expect salvaged.frames.map(frame => frame.samples) == [seven_frames[0], other[0]]
  expect salvaged.unused_bytes == second[1].size
}

test "where flights are interleaved, a frame is only tried against the nearest on each side" {
  (a, b) = (fly(long_plan(), seven_frames), fly(long_plan(), higher_flight(1000)))
  (a0, a1) = (seven_frames[0], seven_frames[1])
  (b0, b1) = (higher_flight(1000)[0], higher_flight(1000)[1])
  mixed = a[0] + b[0] + a[1] + b[1]
  salvaged = bandpack.salvage(long_plan(), mixed)
  expect salvaged.frames.map(frame => frame.samples) == [a0, b0, b1] and salvaged.unused_bytes == 22

  resent = bandpack.salvage(long_plan(), mixed + a[0])
  expect resent.frames.map(frame => frame.samples) == [a0, b0, a1, b1, a0]
  expect resent.unused_bytes == 0
}

test "flights that arrive one after another are each restored as if alone, in any order" (
  flights: [(Place?, List<Place>); 3],
  seed: u32,
) {
  var rng = random.new(seed), downlink = List<u8>(), expected = List<List<u16>>()
  plan = small_plan().following(each(3, 32))
  for i, (lost, resent) in flights {
    pushed = higher_flight(u16(1000 * i))
    (sent, order) = (fly(plan, pushed), any_order(lost, resent, edit rng))
    for place in order {
      downlink.extend(sent[place])
      if is_restorable(plan, order, place) { expected.push(pushed[place]) }
    }
  }

  expect bandpack.salvage(plan, downlink).frames.map(frame => frame.samples) == expected
}

test "however flights are mixed, no frame is wrong, and none that a receiver restores is lost" (
  seed: u32,
) {
  var rng = random.new(seed), downlink = List<u8>(), flight = 0, place = 0
  plan = small_plan().following(each(3, 32))
  pushed = List.filled_by(3, i => higher_flight(u16(1000 * i)))
  sent = pushed.map(frames => fly(plan, frames))
  for _ in 0..rng.below(40) {
    downlink.extend(sent[flight][place])
    if rng.chance(0.3) { flight = rng.below(3) }
    place = if rng.chance(0.3) { rng.below(7) } else { (place + 1) % 7 }
  }

  var unmatched = received(plan, downlink).reversed()
  for frame in bandpack.salvage(plan, downlink).frames {
    expect frame.number is some(number) and pushed.any(it => it[Int(number)] == frame.samples)
    if unmatched.last() == frame { _ = unmatched.pop() }
  }

  expect unmatched.is_empty()
}
