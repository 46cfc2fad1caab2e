import random
import ./planning/small_trees
import ./plans { Camera }

fn small_plan() -> Plan {
  Plan.new(Camera { bands: 2, columns: 2 }, [none, 0], [0, 4096], [0, 0, 0, 0], 2)
}

// Pushes some lines, and returns all the bytes that are then ready.
fn Encoder.send(edit self, samples: [u16]) -> List<u8> {
  var buffer = List.filled(@buffer_size, u8(0)), sent = List<u8>()
  for line in samples.chunks(@plan.camera.columns) {
    @push(line)
    while @next(edit buffer) is some(size) { sent.extend(buffer[..size]) }
  }

  sent
}

test "after frame 4,294,967,295 comes frame 0" {
  var encoder = Encoder.new(small_plan()), frame = [u16(0); 4]
  encoder.frame_number = 4_294_967_294
  for number in [u32(4_294_967_294), 4_294_967_295, 0, 1] {
    expect decode(small_plan(), encoder.send([10, 11, 12, 13]), edit frame).number == number
    expect frame == [10, 11, 12, 13]
  }
}

test "a frame whose held line has changed is refused, and the next one is restored" {
  var encoder = Encoder.new(small_plan()), frame = [u16(0); 4]
  start = encoder.send([10, 11])
  expect encoder.held[0] == 10
  encoder.held[0] = 14
  (first, second) = (start + encoder.send([12, 13]), encoder.send([20, 21, 22, 23]))
  expect decode(small_plan(), first, edit frame) fails :damaged
  expect decode(small_plan(), second, edit frame).number == 1 and frame == [20, 21, 22, 23]
}

type Memory = held_line | gain | bias

fn Encoder.flip_a_bit(edit self, memory: Memory, edit rng: random.Rng) {
  bit = u16(1) << rng.below(16)
  match memory {
    :held_line => @held[rng.below(@held.size)] ^= bit
    :gain => plans.upset_gain(edit @plan, rng.below(@plan.gains.size), bit)
    :bias => plans.upset_bias(edit @plan, rng.below(@plan.biases.size), bit)
  }
}

test "whatever changes in an encoder's memory, and whenever, a frame is exact or refused" (
  upsets: List<Memory>,
  seed: u32,
) {
  var rng = random.new(seed)
  parents = rng.choice(small_trees.all_trees(1 + rng.below(4))) else panic("there's always a tree")
  camera = Camera { bands: parents.size, columns: 1 + rng.below([3, 70, 1200][rng.below(3)]) }
  gains = List.filled_by(camera.bands, _ => i16.wrap(rng.next()))
  biases = List.filled_by(camera.frame_size(), _ => u16.wrap(rng.next()))
  plan = Plan.new(camera, parents, gains, biases, camera.bands)

  var encoder = Encoder.new(plan), buffer = List.filled(encoder.buffer_size, u8(0))
  var restored = List.filled(camera.frame_size(), u16(0))
  for memory in upsets.first_items(3) {
    frame = List.filled_by(camera.frame_size(), _ => u16.wrap(rng.next()))
    var sent = List<u8>()
    for line in frame.chunks(camera.columns) {
      encoder.push(line)
      loop {
        if rng.chance(0.3) { encoder.flip_a_bit(memory, edit rng) }
        size = encoder.next(edit buffer) else break
        sent.extend(buffer[..size])
      }
    }

    _ = decode(plan, sent, edit restored) catch :damaged { continue }
    expect restored == frame
  }
}

test "a following encoder and its plan hold one set of biases, as any other does" {
  var encoder = Encoder.new(plans.in_format(small_plan(), each(Format.all)))
  _ = encoder.send(List.filled(4 * each(0, 7), u16(9)))
  expect encoder.biases.size + encoder.plan.biases.size == 4 and encoder.held.size == 4
}
