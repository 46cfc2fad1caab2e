// A lossless coder for many-band satellite images.

pub module

import ./frames
import ./planning/schedule
import ./plans

pub type Camera = plans.Camera
pub type BandCount = plans.BandCount
pub type ColumnCount = plans.ColumnCount
pub type Plan = plans.Plan
pub type BadPlan = plans.BadPlan
pub type Schedule = schedule.Schedule
pub type Unfit = schedule.Unfit
pub type Encoder = frames.Encoder
pub type BadFrame = frames.BadFrame

// A strip is any number of frames, one after another.
pub type BadStrip = partial_frame

BadStrip is Shown {
  fn text(self) -> Text {
    match self {
      :partial_frame => "a strip's samples don't make a whole number of frames"
    }
  }
}

// Packs a strip that's already in memory. In flight, use an Encoder, which gives the same bytes.
pub fn pack(plan: Plan, strip: [u16]) -> List<u8> fails BadStrip {
  if strip.size % plan.camera.frame_size() != 0 { fail :partial_frame }

  var encoder = Encoder.new(plan), packed = List<u8>()
  var buffer = List.filled(encoder.buffer_size, u8(0))
  for line in strip.chunks(plan.camera.columns) {
    size = encoder.push(line, edit buffer)
    packed.extend(buffer[..size])
  }

  packed
}

// Restores a whole strip, which can take up to 128 times as much memory as `packed` does.
pub fn unpack(plan: Plan, packed: [u8]) -> List<u16> fails BadFrame {
  var strip = List<u16>(), at: Size = 0
  while at < packed.size {
    decreases packed.size - at

    start = strip.size
    strip.grow_by(plan.camera.frame_size(), 0)
    at += unpack_frame(plan, packed[at..], edit strip[start..])
  }

  strip
}

// Restores the frame at the start of `packed`, and returns how many bytes it took. If it fails,
// what it has left in `frame` means nothing.
pub fn unpack_frame(plan: Plan, packed: [u8], edit frame: [u16]) -> Size fails BadFrame {
  require frame.size == plan.camera.frame_size()

  frames.decode(plan, packed, edit frame)
}

// No packed frame has more bytes than this, so it's enough to read ahead for `unpack_frame`.
pub fn max_frame_bytes(plan: Plan) -> Int { frames.max_frame_bytes(plan) }
