import crc
import random
import ./coding/plain
import ./demo/scene
import ./planning/small_trees
import ./tests/drawn { any_plan, any_samples, noise, plan_for_tree }
import ./tests/flights { fly, seven_frames, small_plan }

// Decodes by the format's description, and panics if a band comes before its parent.
fn plain_unpack(plan: Plan, packed: [u8]) -> List<u16> {
  var strip = List<u16>(), at = 0, all_biases = copy plan.biases
  while at < packed.size {
    var decoded = Map<Size, List<u16>>()
    (start, number) = (at, u32(strip.size / plan.camera.frame_size()))
    is_key = Int(number) % plan.key_interval == 0
    if plan.format is :following {
      expect packed[at..at + 4] == [0xb9, 0x50, 0x4b, 0xe6] and packed.le32(at + 4) == number
      at += 8
      if is_key { all_biases = List.filled(plan.camera.frame_size(), u16(0)) }
    }

    for band in small_trees.coding_order(plan.schedule.parents) {
      parent_line = if plan.parent(band) is some(parent) {
        copy decoded.get(parent) else panic("a band came before its parent")
      } else {
        List.filled(plan.camera.columns, u16(0))
      }

      edit biases = all_biases.chunk(band, plan.camera.columns)
      (line, size) = plain.read_line(packed[at..], parent_line, plan.gains[band], biases)
      if plan.format is :following {
        plain.follow(line, parent_line, plan.gains[band], is_key, edit biases)
      }

      decoded[band] = line
      at += size
    }

    var frame = List<u16>()
    for band in 0..plan.camera.bands { frame.extend(decoded.get(band) else panic("no such band")) }
    if plan.format is not :v1 {
      expect packed.le32(at) == crc.crc32c(0, frame.flat_map(it => it.le_bytes().list()))
      at += 4
    }

    if plan.format is :v2 {
      expect packed.le32(at) == number
      at += 4
    }

    expect packed.le32(at) == crc.crc32c(plan.fingerprint, packed[start..at])
    at += 4
    strip.append(frame)
  }

  strip
}

fn expect_round_trip(plan: Plan, strip: [u16]) {
  packed = pack(plan, strip)
  expect unpack(plan, packed) == strip
  expect plain_unpack(plan, packed) == strip
  expect packed.size <= strip.size / plan.camera.frame_size() * max_frame_bytes(plan)
}

test "a strip is restored under every tree of up to four bands" {
  var rng = random.new(1)
  format = each(Format.all)
  for parents in small_trees.all_trees(each(1..=4)) {
    plan = plans.in_format(plan_for_tree(parents, 5, edit rng), format)
    expect_round_trip(plan, any_samples(2 * plan.camera.frame_size(), edit rng))
  }
}

test "any strip is restored under any plan" (seed: u32) {
  var rng = random.new(seed), strip = List<u16>()
  plan = plans.in_format(any_plan(12, 150, edit rng), each(Format.all))
  for _ in 0..rng.below(4) * plan.camera.bands {
    strip.append(noise(plan.camera.columns, edit rng))
  }

  expect_round_trip(plan, strip)
}

test "any strip is restored under a following plan, across several key frames" (seed: u32) {
  var rng = random.new(seed), strip = List<u16>()
  plan = any_plan(5, 70, edit rng).following(1 + rng.below(6))
  for _ in 0..rng.below(12) * plan.camera.bands {
    strip.append(noise(plan.camera.columns, edit rng))
  }

  expect_round_trip(plan, strip)
}

test "the buffer is large enough when every band is due at once and none can be predicted" {
  var rng = random.new(2)
  parts = plan_for_tree([1, 2, 3, 4, 5, 6, 7, none], 640, edit rng)
  plan = plans.in_format(parts, each(Format.all))
  strip = any_samples(plan.camera.frame_size(), edit rng)
  expect pack(plan, strip).size == max_frame_bytes(plan)
  expect_round_trip(plan, strip)
}

test "bands that wait for the same parent are sent lowest first, worked by hand" {
  format = each(Format.all)
  parts = Plan.new(Camera { bands: 3, columns: 1 }, [2, 2, none], [0, 0, 0], [0, 0, 0], 3)
  plan = plans.in_format(parts, format)

  // Each line is a shift, that many planes and a quotient of 1. The numbers are 60, 20 and 40.
  lines = concat([[5, 0, 0, 1, 1, 1, 0b10], [4, 0, 0, 1, 0, 0b10], [5, 0, 0, 0, 1, 0, 0b10]])
  samples_checksum = crc.crc32c(0, [10, 0, 20, 0, 30, 0]).le_bytes()
  body = match format {
    :v1 => lines
    :v2 => concat([lines, samples_checksum, [0, 0, 0, 0]])
    :following => concat([[0xb9, 0x50, 0x4b, 0xe6], [0, 0, 0, 0], lines, samples_checksum])
  }

  packed = concat([body, crc.crc32c(plan.fingerprint, body).le_bytes()])
  expect pack(plan, [10, 20, 30]) == packed
  expect unpack(plan, packed) == [10, 20, 30]
}

fn sample(format: Format) -> (Plan, List<u16>) {
  var rng = random.new(3)
  plan =
    Plan.new(Camera { bands: 3, columns: 9 }, [none, 2, 0], [0, 4096, 4096], [u16(7)].repeat(27), 3)
  (
    plans.in_format(plan, format),
    List.filled_by(54, i => u16(if i == 20 { 4000 } else { rng.below(40) })),
  )
}

test "a frame can be unpacked without those before it" {
  (plan, strip) = sample(each(Format.v1, :v2))
  var frame = List.filled(27, u16(0))
  skipped = pack(plan, strip[..27]).size
  packed = pack(plan, strip)
  expect unpack_frame(plan, packed[skipped..], edit frame) == packed.size - skipped
  expect frame == strip[27..]
}

test "a frame that's cut short anywhere is refused" {
  (plan, strip) = sample(each(Format.all))
  packed = pack(plan, strip[..27])
  for size in 1..packed.size { expect unpack(plan, packed[..size]) fails :truncated }
}

test "a change to any one bit is refused" {
  (plan, strip) = sample(each(Format.all))
  var packed = pack(plan, strip)
  for bit in 0..8 * packed.size {
    packed[bit / 8] ^= u8(1) << (bit % 8)
    expect unpack(plan, packed) fails :damaged | :truncated
    packed[bit / 8] ^= u8(1) << (bit % 8)
  }
}

test "a plan that differs in one bias is refused" {
  (plan, strip) = sample(each(Format.v1, :v2))
  other =
    Plan.new(plan.camera, [none, 2, 0], plan.gains, [u16(8)] + plan.biases[1..], 3, plan.format)
  expect unpack(other, pack(plan, strip)) fails :damaged
}

test "the root's gain changes nothing but the plan's fingerprint" {
  format = each(Format.all)
  parts = Plan.new(small_plan().camera, [none, 0], [4096, 4096], [0, 0, 0, 0], 2)
  (plan, usual) = (plans.in_format(parts, format), plans.in_format(small_plan(), format))
  sent = fly(plan, seven_frames)
  for place, bytes in fly(usual, seven_frames) {
    end = bytes.size - 4
    expect sent[place].size == bytes.size and sent[place][..end] == bytes[..end]
    expect sent[place][end..] != bytes[end..]
  }

  expect unpack(plan, sent.flatten()) == seven_frames.flatten()
  expect unpack(usual, sent.flatten()) fails :damaged
}

test "a frame is refused under a plan of the same parts in any other format" {
  (sent_in, read_in) = (each(Format.all), each(Format.all))
  if sent_in == read_in { return }
  ((plan, strip), (other, _)) = (sample(sent_in), sample(read_in))
  packed = pack(plan, strip[..each(27, 54)])

  // A v1 frame can end before a v2 frame's trailer would.
  if (sent_in, read_in) is (:v1, :v2) {
    expect unpack(other, packed) fails :damaged | :truncated
  } else {
    expect unpack(other, packed) fails :damaged
  }
}

test "a plan is v2 unless the caller asks for v1" {
  camera = Camera { bands: 1, columns: 1 }
  expect train(camera, [[1, 2]], 1).format is :v2
  expect Plan.new(camera, [none], [0], [0], 1).format is :v2
  expect Plan.new(camera, [none], [0], [0], 1, format: :v1).format is :v1
}

test "a strip has to be whole frames, and may be empty" {
  (plan, strip) = sample(each(Format.all))
  expect pack(plan, strip[..each(1, 9, 53)]) fails PartialFrame {}
  expect pack(plan, []).is_empty() and unpack(plan, []).is_empty()
}

fn bits_per_sample(plan: Plan, strip: [u16]) -> F64 {
  F64(8 * pack(plan, strip).size) / F64(strip.size)
}

test "a trained plan fits, and restores new ground with clouds and dead columns" {
  camera = Camera { bands: 30, columns: 100 }
  max_lines = each(2, 3, 30)
  plan = train(camera, [scene.strip(camera, 20, 1), scene.strip(camera, 10, 2)], max_lines)
  expect small_trees.lines_needed(plan.schedule.parents) == plan.lines() <= max_lines
  expect Encoder.new(plan).held.size == plan.lines() * camera.columns

  flight = scene.strip(camera, 20, 6)  // This ground has a cloud.
  expect flight.count(it => it == scene.saturated) > 100 and flight.count(it => it == 0) >= 30 * 20
  expect_round_trip(Plan.from_bytes(plan.to_bytes(), max_lines), flight)
  expect_round_trip(plan.following(8), flight)
}

test "one wild sample in 1,000 barely changes a plan, and is restored in flight" {
  camera = Camera { bands: 30, columns: 100 }
  var rng = random.new(1)
  (clean, flight) = (scene.strip(camera, 64, 1), scene.strip(camera, 20, 3))
  plan = train(camera, [scene.with_hits(clean, 0.001, edit rng)], 4)
  expect bits_per_sample(plan, flight) <= 1.05 * bits_per_sample(train(camera, [clean], 4), flight)
  expect_round_trip(plan, scene.with_hits(flight, 0.001, edit rng))
}

test "training finds the parents and the stripes of bands that are exact copies" {
  // The even bands see one thing, and the odd bands another.
  camera = Camera { bands: 8, columns: 128 }
  var rng = random.new(4), strip = List<u16>()
  stripes = List.filled_by(camera.frame_size(), _ => rng.below(500))
  for _ in 0..40 {
    ground = List.filled_by(2 * camera.columns, _ => rng.below(4096))
    strip.append(List.filled_by(stripes.size, i => u16(ground[i % ground.size] + stripes[i])))
  }

  samples = [strip[..strip.size / 2].list()]
  flight = strip[strip.size / 2..]

  // Two bands of the eight take about 13 bits, and the copies next to nothing.
  expect bits_per_sample(train(camera, samples, 3), flight) < 3.5

  // With a line fewer, only one kind can be held at a time.
  expect 7.5 < bits_per_sample(train(camera, samples, 2), flight) < 8.5
}

test "any samples make a plan that restores any strip" (seed: u32) {
  var rng = random.new(seed)
  camera = Camera { bands: 1 + rng.below(8), columns: 1 + rng.below(70) }
  strips = List.filled_by(3, i => noise((2 - i) * camera.frame_size(), edit rng))
  max_lines = 2 + rng.below(4)
  plan = train(camera, strips, max_lines)
  expect small_trees.lines_needed(plan.schedule.parents) <= max_lines
  expect_round_trip(plan, noise(2 * camera.frame_size(), edit rng))
}

test "a camera that was dead or saturated in every sample still gets a plan" {
  camera = Camera { bands: 3, columns: 2 }
  plan = train(camera, [List.filled(12, each(u16(0), 0xffff))], 2)
  expect_round_trip(plan, [0, 0xffff, 0xffff, 0, 1, 0x8000])
}

test "training refuses what it can't work with" {
  camera = Camera { bands: 2, columns: 1 }
  expect train(camera, [[1, 2, 3, 4]], each(1, 0, -1)) fails CannotTrain.too_few_lines
  expect train(camera, [], 2) fails CannotTrain.too_few_frames
  expect train(camera, [[1, 2], [3, 4]], 2) fails CannotTrain.too_few_frames
  expect train(camera, [[1, 2, 3, 4], [5]], 2) fails PartialFrame {}
  expect train(Camera { bands: 1, columns: 1 }, [[1, 2]], 1).lines() == 1
}
