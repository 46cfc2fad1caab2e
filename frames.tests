import random
import ./receiving { Receiver }
import ./salvaging
import ./tests/drawn { any_plan, any_samples }
import ./tests/flights { following_plan, send, send_with, seven_frames, small_plan }

// Lines of a few samples, of about a block, and of several groups of blocks.
const max_widths = [3, 70, 1200]

fn Encoder.skip_to(edit self, number: u32) {
  (@frame_number, @frame_number_spares) = (number, [number; 2])
}

test "after frame 4,294,967,295 comes frame 0" {
  var encoder = Encoder.new(small_plan()), frame = [u16(0); 4]
  encoder.skip_to(4_294_967_294)
  for number in [u32(4_294_967_294), 4_294_967_295, 0, 1] {
    expect decode(small_plan(), send(edit encoder, [10, 11, 12, 13]), edit frame).number == number
    expect frame == [10, 11, 12, 13]
  }
}

test "a frame whose held line has changed is refused, and the next one is restored" {
  var encoder = Encoder.new(small_plan()), frame = [u16(0); 4]
  start = send(edit encoder, [10, 11])
  expect encoder.held[0] == 10
  encoder.held[0] = 14
  (first, second) = (start + send(edit encoder, [12, 13]), send(edit encoder, [20, 21, 22, 23]))
  expect decode(small_plan(), first, edit frame) fails :damaged
  expect decode(small_plan(), second, edit frame).number == 1 and frame == [20, 21, 22, 23]
}

type Memory = held_line | gain | bias

fn Encoder.flip_a_bit(edit self, memory: Memory, edit rng: random.Rng) {
  bit = u16(1) << rng.below(16)
  match memory {
    :held_line => @held[rng.below(@held.size)] ^= bit
    :gain => plans.upset_gain(edit @plan, rng.below(@plan.gains.size), bit)
    :bias if @plan.format is :following => @biases[rng.below(@biases.size)] ^= bit
    :bias => plans.upset_bias(edit @plan, rng.below(@plan.biases.size), bit)
  }
}

// Sends a frame, and may flip a bit before each call.
fn Encoder.send_with_upsets(
  edit self,
  frame: [u16],
  memory: Memory,
  edit rng: random.Rng,
) -> List<u8> {
  columns = @plan.camera.columns
  send_with(edit self, frame, (edit encoder, _) => {
    if rng.chance(0.3) { encoder.flip_a_bit(memory, edit rng) }
  }, columns)
}

test "whatever changes in an encoder's memory, and whenever, a frame is exact or refused" (
  upsets: List<Memory>,
  seed: u32,
) {
  var rng = random.new(seed)
  plan = any_plan(4, max_widths[rng.below(3)], edit rng)
  var encoder = Encoder.new(plan), restored = List.filled(plan.camera.frame_size(), u16(0))
  for memory in upsets.first_items(3) {
    frame = any_samples(restored.size, edit rng)
    sent = encoder.send_with_upsets(frame, memory, edit rng)
    _ = decode(plan, sent, edit restored) catch :damaged { continue }
    expect restored == frame
  }
}

data Flip { count: Count, bit: Size, spare: Spare? }

// A caller either pushes a line or takes bytes, whichever is due.
type Call = carry_on | take_bytes | abandon

test "with a bit flipped in a count before any call, an encoder does just what a sound one does" (
  calls: List<(Flip?, Call)>,
  seed: u32,
) {
  var rng = random.new(seed)
  plan = plans.in_format(any_plan(4, max_widths[rng.below(3)], edit rng), each(Format.all))
  var sound = Encoder.new(plan), upset = Encoder.new(plan)
  var expected = List.filled(sound.buffer_size, u8(0)), buffer = copy expected
  for (flip, call) in calls {
    // Few drawn lists would get through several frames by chance.
    for _ in 0..if call is :carry_on { 1 + rng.below(12) } else { 1 } {
      if flip is some(it) {
        upset_count(edit upset, it.count, it.bit % it.count.bits, it.spare)
      }

      expect upset.has_output() == sound.has_output()
      expect upset.voted_frame_number() == sound.frame_number
      expect upset.voted_next_band() == sound.next_band
      if call is :abandon {
        expect upset.abandon() == sound.abandon()
      } else if call is :take_bytes or sound.has_output() {
        size = sound.next(edit expected)
        expect upset.next(edit buffer) == size and buffer[..size else 0] == expected[..size else 0]
      } else {
        line = any_samples(plan.camera.columns, edit rng)
        sound.push(line)
        upset.push(line)
      }

      expect upset.frame_number == sound.frame_number and upset.next_band == sound.next_band
    }
  }
}

test "an encoder shows that a gain has changed, which spoils every later frame" {
  var encoder = Encoder.new(small_plan()), frame = [u16(0); 4]
  _ = send(edit encoder, [10, 11, 12, 13])
  plans.upset_gain(edit encoder.plan, 1, 1 << 12)
  expect decode(small_plan(), send(edit encoder, [20, 21, 22, 23]), edit frame) fails :damaged
  expect not encoder.is_plan_unchanged()
}

test "once a changed plan is loaded again, only the frame that it spoiled is lost" {
  plan = each(small_plan(), following_plan())
  saved = plan.to_bytes()
  var encoder = Encoder.new(Plan.from_bytes(saved, 2))
  before = send(edit encoder, seven_frames[0])
  plans.upset_gain(edit encoder.plan, 1, 1 << 12)
  spoiled = send(edit encoder, seven_frames[1])
  expect not encoder.is_plan_unchanged()

  encoder = Encoder.new(Plan.from_bytes(saved, 2))
  expect encoder.is_plan_unchanged()
  after = send(edit encoder, seven_frames[2..4].flatten())
  salvaged = salvaging.salvage(plan, before + spoiled + after)
  expect salvaged.frames.map(frame => frame.samples) == seven_frames[..1] + seven_frames[2..4]
  expect salvaged.frames.map(frame => frame.number) == [0, 0, 1]
  expect salvaged.unused_bytes == spoiled.size
}

// Asks before and after every call, and returns the bytes of a flight in which frame 1 is
// abandoned.
fn fly_asking(plan: Plan, ask: fn(Encoder)) -> List<u8> {
  var encoder = Encoder.new(plan)
  before = send_with(edit encoder, seven_frames.flatten()[..6], (edit it, _) => ask(it))
  ask(encoder)
  _ = encoder.abandon()
  after = send_with(edit encoder, seven_frames[2..].flatten(), (edit it, _) => ask(it))
  ask(encoder)
  before + after
}

test "at any moment, the plan is unchanged unless one of its own bits has flipped" {
  plan = plans.in_format(small_plan(), each(Format.all), each(1, 3, 32, 65_535))
  sent = fly_asking(plan, encoder => {
    expect encoder.is_plan_unchanged()
    for bit in 0..plans.bit_count(plan) {
      var upset = copy encoder
      plans.upset_plan(edit upset.plan, bit)
      expect not upset.is_plan_unchanged()
    }

    var upset = copy encoder
    for edit sample in upset.held { sample ^= 1 }
    for edit bias in upset.biases { bias ^= 1 }
    expect upset.is_plan_unchanged()
  })

  expect sent == fly_asking(plan, _ => {})
}

test "any one flipped bit shows in a plan of any shape, even before the encoder is made" (
  seed: u32,
) {
  var rng = random.new(seed)
  plan = plans.in_format(
    any_plan(4, max_widths[rng.below(3)], edit rng),
    each(Format.all),
    1 + rng.below(65_535),
  )
  expect Encoder.new(Plan.from_bytes(plan.to_bytes(), plan.lines())).is_plan_unchanged()

  count = plans.bit_count(plan)
  for bit in [rng.below(96), rng.below(count), count - 1] {
    var upset = copy plan
    plans.upset_plan(edit upset, bit)
    expect not Encoder.new(upset).is_plan_unchanged()
  }
}

test "whichever bit of its plan has flipped, an encoder keeps going until it's asked" {
  plan = plans.in_format(small_plan(), each(Format.all), each(1, 3, 32))
  for bit in 0..plans.bit_count(plan) {
    var encoder = Encoder.new(plan)
    plans.upset_plan(edit encoder.plan, bit)
    _ = send(edit encoder, [10, 11, 12, 13, 20, 21])
    _ = encoder.abandon()
    expect not send(edit encoder, [30, 31, 32, 33]).is_empty() and not encoder.is_plan_unchanged()
  }
}

test "a following encoder and its plan hold one set of biases, as any other does" {
  var encoder = Encoder.new(plans.in_format(small_plan(), each(Format.all)))
  _ = send(edit encoder, List.filled(4 * each(0, 7), u16(9)))
  expect encoder.biases.size + encoder.plan.biases.size == 4 and encoder.held.size == 4
}

test "a bias that flips after frame 0 spoils nothing from frame 3 on" {
  plan = following_plan()
  var encoder = Encoder.new(plan), receiver = Receiver.new(plan), restored = [u16(0); 4]
  for number, frame in seven_frames {
    sent = send(edit encoder, frame)
    if number == 0 { encoder.biases[each(0..4)] ^= u16(1) << each(0..16) }
    _ = receiver.receive(sent, edit restored) catch _ {
      expect number is 1 | 2
      continue
    }

    expect restored == frame
  }
}

test "under a following plan, only a flipped gain spoils frames past the next key frame" (
  upsets: [Memory?; 8],
  seed: u32,
) {
  var rng = random.new(seed)
  interval = 1 + rng.below(4)
  plan = any_plan(4, max_widths[rng.below(3)], edit rng).following(interval)
  var encoder = Encoder.new(plan), receiver = Receiver.new(plan)
  var restored = List.filled(plan.camera.frame_size(), u16(0))
  for number, upset in upsets {
    frame = any_samples(restored.size, edit rng)

    // The last flip may come after the trailer, just before a key frame's first line.
    sent = if upset is some(memory) {
      encoder.send_with_upsets(frame, memory, edit rng)
    } else {
      send(edit encoder, frame, plan.camera.columns)
    }

    unpacked = receiver.receive(sent, edit restored) catch _ {
      since_key = upsets[number - number % interval..number + 1]
      expect since_key.any(it => it is not none) or upsets[..number].has(Memory.gain)
      continue
    }

    expect restored == frame and unpacked.number == u32(number)
  }
}

test "a key frame is restored even if every bias changes before each of its lines" {
  plan = following_plan()
  var encoder = Encoder.new(plan), restored = [u16(0); 4]
  encoder.biases.fill(0x55)
  start = send(edit encoder, [10, 11])
  encoder.biases.fill(0xaa)
  expect decode(plan, start + send(edit encoder, [12, 13]), edit restored).number == 0
  expect restored == [10, 11, 12, 13]
}

test "frame 0 is a key frame when the numbers wrap, though the interval isn't over" {
  plan = small_plan().following(7)
  var encoder = Encoder.new(plan), receiver = Receiver.new(plan), restored = [u16(0); 4]
  encoder.skip_to(4_294_967_292)
  for place, number in [u32(4_294_967_292), 4_294_967_293, 4_294_967_294, 4_294_967_295, 0, 1] {
    frame = seven_frames[place]
    sent = send(edit encoder, frame)
    expect receiver.receive(sent, edit restored).number == number and restored == frame
    if place is 0 | 4 {
      expect decode(plan, sent, edit restored).number == number and restored == frame
    } else {
      refusal = BadFrame.needs_previous(Stranded { number, size: sent.size })
      expect decode(plan, sent, edit restored) fails refusal
    }
  }
}

test "abandoning frame 4,294,967,295 gives 0, and the next frame is restored alone" {
  plan = plans.in_format(small_plan(), each(Format.v2, :following), each(1, 3, 7, 65_535))
  var encoder = Encoder.new(plan), restored = [u16(0); 4]
  encoder.skip_to(4_294_967_295)
  _ = send(edit encoder, [10, 11])
  expect encoder.abandon() == 0
  expect decode(plan, send(edit encoder, [20, 21, 22, 23]), edit restored).number == 0
  expect restored == [20, 21, 22, 23]
}

test "abandoning skips to the last key frame before the numbers wrap, and from there to frame 0" {
  var encoder = Encoder.new(small_plan().following(7))
  encoder.skip_to(4_294_967_291)
  expect encoder.abandon() == 4_294_967_292
  for _ in 0..each(0..4) { _ = send(edit encoder, [10, 11, 12, 13]) }
  expect encoder.abandon() == 0
  expect encoder.abandon() == 7
}
