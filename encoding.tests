// An encoder's calls and memory, and bits that flip in its lines, its biases and its plan.
import random
import ./ground/decoding { decode }
import ./ground/receiving { Receiver }
import ./ground/salvaging
import ./planning/small_trees
import ./plans { Camera, Format }
import ./tests/drawn { any_plan, any_samples, max_widths, plan_for_tree }
import ./tests/flights { following_plan, send, send_with, seven_frames, small_plan }

test "an encoder sends each band as soon as its parent has arrived" {
  (format, trailer) = each((Format.v1, 4), (Format.v2, 12))
  plan = Plan.new(
    Camera { bands: 4, columns: 1 },
    [none, 2, 0, 2],
    [0, 0, 0, 0],
    [0, 0, 0, 0],
    3,
    format,
  )
  var encoder = Encoder.new(plan), sizes = List<List<Int>>()
  var buffer = List.filled(encoder.buffer_size, u8(0))
  for line in 0..8 {
    expect encoder.next_band == line % 4 and encoder.next(edit buffer) is none
    encoder.push([0])
    sizes.push([])
    while encoder.next(edit buffer) is some(size) { sizes[line].push(size) }
  }

  // Each line takes one byte.
  expect sizes == [[1], [], [1, 1], [1, trailer], [1], [], [1, 1], [1, trailer]]
}

// The next push would panic, so that mistake shows before launch and not with a later plan.
test "a caller who doesn't loop over next can't get through one frame, under any tree" {
  var rng = random.new(1)
  parts = plan_for_tree(each(small_trees.all_trees(3)), 1, edit rng)
  var encoder = Encoder.new(plans.in_format(parts, each(Format.all)))
  var buffer = List.filled(encoder.buffer_size, u8(0))
  for _ in 0..3 {
    encoder.push([0])
    _ = encoder.next(edit buffer)
    if encoder.has_output() { break }
  }

  expect encoder.has_output()
}

test "bands that wait for a parent need no more buffer than those that don't" {
  var rng = random.new(2)
  format = each(Format.all)
  waiting = plans.in_format(plan_for_tree([1, 2, 3, none], 640, edit rng), format)
  prompt = plans.in_format(plan_for_tree([none, 0, 1, 2], 640, edit rng), format)
  expect Encoder.new(waiting).buffer_size == Encoder.new(prompt).buffer_size < 2 * 2 * 640
}

test "a following encoder and its plan hold one set of biases, as any other does" {
  var encoder = Encoder.new(plans.in_format(small_plan(), each(Format.all)))
  _ = send(edit encoder, List.filled(4 * each(0, 7), u16(9)))
  expect encoder.biases.size + encoder.plan.biases.size == 4 and encoder.held.size == 4
}

test "a frame whose held line has changed is refused, and the next one is restored" {
  var encoder = Encoder.new(small_plan()), frame = [u16(0); 4]
  start = send(edit encoder, [10, 11])
  expect encoder.held[0] == 10
  encoder.held[0] = 14
  (first, second) = (start + send(edit encoder, [12, 13]), send(edit encoder, [20, 21, 22, 23]))
  expect decode(small_plan(), first, edit frame) fails :damaged
  expect decode(small_plan(), second, edit frame).number == 1 and frame == [20, 21, 22, 23]
}

type Memory = held_line | gain | bias

fn Encoder.flip_a_bit(edit self, memory: Memory, edit rng: random.Rng) {
  bit = u16(1) << rng.below(16)
  match memory {
    :held_line => @held[rng.below(@held.size)] ^= bit
    :gain => plans.upset_gain(edit @plan, rng.below(@plan.gains.size), bit)
    :bias if @plan.format is :following => @biases[rng.below(@biases.size)] ^= bit
    :bias => plans.upset_bias(edit @plan, rng.below(@plan.biases.size), bit)
  }
}

// Sends a frame, and may flip a bit before each call.
fn Encoder.send_with_upsets(
  edit self,
  frame: [u16],
  memory: Memory,
  edit rng: random.Rng,
) -> List<u8> {
  columns = @plan.camera.columns
  send_with(edit self, frame, (edit encoder, _) => {
    if rng.chance(0.3) { encoder.flip_a_bit(memory, edit rng) }
  }, columns)
}

test "whatever changes in an encoder's memory, and whenever, a frame is exact or refused" (
  upsets: List<Memory>,
  seed: u32,
) {
  var rng = random.new(seed)
  plan = any_plan(4, max_widths[rng.below(3)], edit rng)
  var encoder = Encoder.new(plan), restored = List.filled(plan.camera.frame_size(), u16(0))
  for memory in upsets.first_items(3) {
    frame = any_samples(restored.size, edit rng)
    sent = encoder.send_with_upsets(frame, memory, edit rng)
    _ = decode(plan, sent, edit restored) catch :damaged { continue }
    expect restored == frame
  }
}

test "a bias that flips after frame 0 spoils nothing from frame 3 on" {
  plan = following_plan()
  var encoder = Encoder.new(plan), receiver = Receiver.new(plan), restored = [u16(0); 4]
  for number, frame in seven_frames {
    sent = send(edit encoder, frame)
    if number == 0 { encoder.biases[each(0..4)] ^= u16(1) << each(0..16) }
    _ = receiver.receive(sent, edit restored) catch _ {
      expect number is 1 | 2
      continue
    }

    expect restored == frame
  }
}

test "under a following plan, only a flipped gain spoils frames past the next key frame" (
  upsets: [Memory?; 8],
  seed: u32,
) {
  var rng = random.new(seed)
  interval = 1 + rng.below(4)
  plan = any_plan(4, max_widths[rng.below(3)], edit rng).following(interval)
  var encoder = Encoder.new(plan), receiver = Receiver.new(plan)
  var restored = List.filled(plan.camera.frame_size(), u16(0))
  for number, upset in upsets {
    frame = any_samples(restored.size, edit rng)

    // The last flip may come after the trailer, just before a key frame's first line.
    sent = if upset is some(memory) {
      encoder.send_with_upsets(frame, memory, edit rng)
    } else {
      send(edit encoder, frame, plan.camera.columns)
    }

    unpacked = receiver.receive(sent, edit restored) catch _ {
      since_key = upsets[number - number % interval..number + 1]
      expect since_key.any(it => it is not none) or upsets[..number].has(Memory.gain)
      continue
    }

    expect restored == frame and unpacked.number == u32(number)
  }
}

test "a key frame is restored even if every bias changes before each of its lines" {
  plan = following_plan()
  var encoder = Encoder.new(plan), restored = [u16(0); 4]
  encoder.biases.fill(0x55)
  start = send(edit encoder, [10, 11])
  encoder.biases.fill(0xaa)
  expect decode(plan, start + send(edit encoder, [12, 13]), edit restored).number == 0
  expect restored == [10, 11, 12, 13]
}

test "an encoder shows that a gain has changed, which spoils every later frame" {
  var encoder = Encoder.new(small_plan()), frame = [u16(0); 4]
  _ = send(edit encoder, [10, 11, 12, 13])
  plans.upset_gain(edit encoder.plan, 1, 1 << 12)
  expect decode(small_plan(), send(edit encoder, [20, 21, 22, 23]), edit frame) fails :damaged
  expect not encoder.is_plan_unchanged()
}

test "once a changed plan is loaded again, only the frame that it spoiled is lost" {
  plan = each(small_plan(), following_plan())
  saved = plan.to_bytes()
  var encoder = Encoder.new(Plan.from_bytes(saved, 2))
  before = send(edit encoder, seven_frames[0])
  plans.upset_gain(edit encoder.plan, 1, 1 << 12)
  spoiled = send(edit encoder, seven_frames[1])
  expect not encoder.is_plan_unchanged()

  encoder = Encoder.new(Plan.from_bytes(saved, 2))
  expect encoder.is_plan_unchanged()
  after = send(edit encoder, seven_frames[2..4].flatten())
  salvaged = salvaging.salvage(plan, before + spoiled + after)
  expect salvaged.frames.map(frame => frame.samples) == seven_frames[..1] + seven_frames[2..4]
  expect salvaged.frames.map(frame => frame.number) == [0, 0, 1]
  expect salvaged.unused_bytes == spoiled.size
}

// Asks before and after every call, and returns the bytes of a flight in which frame 1 is
// abandoned.
fn fly_asking(plan: Plan, ask: fn(Encoder)) -> List<u8> {
  var encoder = Encoder.new(plan)
  before = send_with(edit encoder, seven_frames.flatten()[..6], (edit it, _) => ask(it))
  ask(encoder)
  _ = encoder.abandon()
  after = send_with(edit encoder, seven_frames[2..].flatten(), (edit it, _) => ask(it))
  ask(encoder)
  before + after
}

test "at any moment, the plan is unchanged unless one of its own bits has flipped" {
  plan = plans.in_format(small_plan(), each(Format.all), each(1, 3, 32, 65_535))
  sent = fly_asking(plan, encoder => {
    expect encoder.is_plan_unchanged()
    for bit in 0..plans.bit_count(plan) {
      var upset = copy encoder
      plans.upset_plan(edit upset.plan, bit)
      expect not upset.is_plan_unchanged()
    }

    var upset = copy encoder
    for edit sample in upset.held { sample ^= 1 }
    for edit bias in upset.biases { bias ^= 1 }
    expect upset.is_plan_unchanged()
  })

  expect sent == fly_asking(plan, _ => {})
}

test "any one flipped bit shows in a plan of any shape, even before the encoder is made" (
  seed: u32,
) {
  var rng = random.new(seed)
  plan = plans.in_format(
    any_plan(4, max_widths[rng.below(3)], edit rng),
    each(Format.all),
    1 + rng.below(65_535),
  )
  expect Encoder.new(Plan.from_bytes(plan.to_bytes(), plan.lines())).is_plan_unchanged()

  count = plans.bit_count(plan)
  for bit in [rng.below(96), rng.below(count), count - 1] {
    var upset = copy plan
    plans.upset_plan(edit upset, bit)
    expect not Encoder.new(upset).is_plan_unchanged()
  }
}

test "whichever bit of its plan has flipped, an encoder keeps going until it's asked" {
  plan = plans.in_format(small_plan(), each(Format.all), each(1, 3, 32))
  for bit in 0..plans.bit_count(plan) {
    var encoder = Encoder.new(plan)
    plans.upset_plan(edit encoder.plan, bit)
    _ = send(edit encoder, [10, 11, 12, 13, 20, 21])
    _ = encoder.abandon()
    expect not send(edit encoder, [30, 31, 32, 33]).is_empty() and not encoder.is_plan_unchanged()
  }
}
