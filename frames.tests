import ./plans { Camera }

fn small_plan() -> Plan {
  Plan.new(Camera { bands: 2, columns: 2 }, [none, 0], [0, 4096], [0, 0, 0, 0], 2)
}

// Pushes some lines, and returns all the bytes that are then ready.
fn Encoder.send(edit self, samples: [u16]) -> List<u8> {
  var buffer = List.filled(@buffer_size, u8(0)), sent = List<u8>()
  for line in samples.chunks(@plan.camera.columns) {
    @push(line)
    while @next(edit buffer) is some(size) { sent.extend(buffer[..size]) }
  }

  sent
}

test "after frame 4,294,967,295 comes frame 0" {
  var encoder = Encoder.new(small_plan()), frame = [u16(0); 4]
  encoder.frame_number = 4_294_967_294
  for number in [u32(4_294_967_294), 4_294_967_295, 0, 1] {
    expect decode(small_plan(), encoder.send([10, 11, 12, 13]), edit frame).number == number
    expect frame == [10, 11, 12, 13]
  }
}

test "a frame whose held line has changed is refused, and the next one is restored" {
  var encoder = Encoder.new(small_plan()), frame = [u16(0); 4]
  start = encoder.send([10, 11])
  expect encoder.held[0] == 10
  encoder.held[0] = 14
  (first, second) = (start + encoder.send([12, 13]), encoder.send([20, 21, 22, 23]))
  expect decode(small_plan(), first, edit frame) fails :damaged
  expect decode(small_plan(), second, edit frame).number == 1 and frame == [20, 21, 22, 23]
}
