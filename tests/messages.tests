// The words in which each error is shown.
import bandpack { Plan }
import ./flights { flipped, seven_frames, small_plan }

fn message_of<T, E: Shown>(call: fn() -> T fails E) -> Text {
  _ = call() catch error { return "{error}" }
  panic("the call should have failed")
}

test "a frame's errors say what's wrong with it" {
  packed = bandpack.pack(small_plan(), seven_frames[0])
  expect message_of(() => bandpack.unpack(small_plan(), packed[..packed.size - 1]))
    == "the data ends inside a frame, or is damaged"
  expect message_of(() => bandpack.unpack(small_plan(), flipped(packed, 8 * packed.size - 1)))
    == "a frame is damaged, or was packed with another plan"
}

test "a saved plan's errors say what's wrong with it" {
  saved = small_plan().to_bytes()
  expect message_of(() => Plan.from_bytes(saved[..saved.size - 1], 2))
    == "the plan is incomplete or damaged"
  expect message_of(() => Plan.from_bytes(saved, 1))
    == "the plan needs more lines in memory than max_lines allows"
}

test "the errors of packing and training say what they need" {
  camera = small_plan().camera
  expect message_of(() => bandpack.pack(small_plan(), [10, 11, 12]))
    == "a strip's samples don't make a whole number of frames"
  expect message_of(() => bandpack.train(camera, [seven_frames[0]], 2))
    == "at least one sample strip has to have two frames"
  expect message_of(() => bandpack.train(camera, [seven_frames.flatten()], 1))
    == "max_lines has to leave room for a band's line and its parent's"
}
