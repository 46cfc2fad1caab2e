// A lossless coder for many-band satellite images.

pub module

import ./encoding
import ./frame_format { frame_count, frame_end, is_packed }
import ./frames
import ./ground/decoding
import ./ground/receiving
import ./ground/refusals
import ./ground/salvaging
import ./ground/unpacking
import ./planning/schedule
import ./planning/search
import ./plans
import ./survey { Survey }

pub type Camera = plans.Camera
pub type BandCount = plans.BandCount
pub type ColumnCount = plans.ColumnCount
pub type KeyInterval = plans.KeyInterval
pub type Format = plans.Format
pub type Plan = plans.Plan
pub type BadPlan = plans.BadPlan
pub type Schedule = schedule.Schedule
pub type Unfit = schedule.Unfit
pub type Encoder = encoding.Encoder
pub type Receiver = receiving.Receiver
pub type BadFrame = refusals.BadFrame
pub type Turn = refusals.Turn
pub type Stranded = refusals.Stranded
pub type Unpacked = decoding.Unpacked
pub type Salvaged = salvaging.Salvaged
pub type SalvagedFrame = salvaging.SalvagedFrame

// A strip is any number of whole frames, one after another.
pub data PartialFrame {}

PartialFrame is Shown {
  fn text(self) -> Text { "a strip's samples don't make a whole number of frames" }
}

pub type CannotTrain = too_few_frames | too_few_lines

CannotTrain is Shown {
  fn text(self) -> Text {
    match self {
      :too_few_frames => "at least one sample strip has to have two frames"
      :too_few_lines => "max_lines has to leave room for a band's line and its parent's"
    }
  }
}

// Makes a plan from sample strips, for an encoder that may hold up to `max_lines` lines. The time
// that it takes grows with the number of samples times the number of bands.
pub fn train(camera: Camera, strips: [List<u16>], max_lines: Int) -> Plan
    fails PartialFrame | CannotTrain {
  claim if succeeds {
    result.lines() <= max_lines and result.camera == camera and result.format is :v2
  }

  if max_lines < min(camera.bands, 2) { fail CannotTrain.too_few_lines }
  if strips.any(strip => strip.size % camera.frame_size() != 0) { fail PartialFrame {} }
  if strips.all(strip => strip.size < 2 * camera.frame_size()) { fail CannotTrain.too_few_frames }

  measured = Survey.of(camera, strips)
  chosen = search.choose(measured.costs, max_lines)
  var gains = List<i16>(), biases = List<u16>()
  for band, parent in chosen.parents {
    gains.push(measured.gain(parent, band))
    biases.append(measured.biases(strips, parent, band))
  }

  Plan.of_schedule(:v2, camera, chosen, gains, biases)
}

// Packs a strip that's already in memory. In flight, use an Encoder, which gives the same bytes.
pub fn pack(plan: Plan, strip: [u16]) -> List<u8> fails PartialFrame {
  claim fails == (strip.size % (plan.camera.bands * plan.camera.columns) != 0)
  claim if succeeds { is_packed(plan, result, strip) }
  claim if succeeds {
    result.size <= frame_count(plan, strip) * max_frame_bytes(plan)
  }

  claim never panics
  claim terminates

  if strip.size % plan.camera.frame_size() != 0 { fail PartialFrame {} }
  encoding.encode_all(plan, strip)
}

// Restores a whole strip, which can take up to 128 times as much memory as `packed` does. Except in
// format v1, its frames have to be numbered 0, 1, 2 and so on.
pub fn unpack(plan: Plan, packed: [u8]) -> List<u16> fails BadFrame {
  claim every sent: List<u16> {
    if is_packed(plan, packed, sent) { succeeds and result == sent }
  }

  // Whatever the bytes are, no part of them is skipped, and no frame gets past its checks.
  claim if succeeds {
    any cuts: List<Int> {
      frame_format.is_checked(plan, packed, result, cuts) and cuts.last() == packed.size
    }
  }

  // The first sound frame that's out of turn is reported as that, whatever follows it.
  claim every sent: List<u16> {
    every stray: frame_format.Stray {
      if frame_format.stray_number(plan, packed, sent, stray) is some(found) {
        fails BadFrame.out_of_turn(Turn { expected: u32.wrap(stray.place), found })
      }
    }
  }

  claim never panics
  claim terminates

  unpacking.unpack(plan, packed)
}

// Restores the frame at the start of `packed`, whatever its number, and returns how many bytes it
// took. If it fails, what it has left in `frame` means nothing. Under a following plan, only a key
// frame can be restored this way, and the others need a Receiver.
pub fn unpack_frame(plan: Plan, packed: [u8], edit frame: [u16]) -> Size fails BadFrame {
  require frame.size == plan.camera.frame_size()
  claim never allocates
  claim never panics
  claim terminates

  // Any key frame in the format is restored exactly, whatever follows it and whatever `frame` held.
  claim every sent: List<u16> {
    if frame_format.dependent_number(plan, packed) is none
        and frame_end(plan, plan.biases, packed, sent) is some(end) {
      succeeds and result == end and frame == sent
    }
  }

  // Nothing is accepted without the right checksums, of its bytes and of what was restored.
  claim if succeeds { frame_format.has_checksum(plan, packed, result) }
  claim if succeeds { frame_format.matches_samples(plan, packed, result, frame) }

  decoding.decode(plan, packed, edit frame).size
}

// Does the same as `unpack_frame`, and also returns the frame's number.
pub fn unpack_numbered_frame(plan: Plan, packed: [u8], edit frame: [u16]) -> Unpacked
    fails BadFrame {
  require frame.size == plan.camera.frame_size()
  claim never allocates
  claim never panics
  claim terminates
  claim every sent: List<u16> {
    if frame_format.dependent_number(plan, packed) is none
        and frame_end(plan, plan.biases, packed, sent) is some(end) {
      succeeds and result.size == end and frame == sent
    }
  }

  claim if succeeds { frame_format.has_checksum(plan, packed, result.size) }
  claim if succeeds {
    frame_format.matches_samples(plan, packed, result.size, frame)
  }

  claim if succeeds {
    result.number == frame_format.number_of(plan, packed, result.size)
  }

  decoding.decode(plan, packed, edit frame)
}

// Restores what it can from bytes that have parts damaged, missing, added or out of order. The
// result can take up to 128 times as much memory as `packed` does.
pub fn salvage(plan: Plan, packed: [u8]) -> Salvaged {
  claim never panics
  claim terminates
  claim result.frames.sum(frame => frame.size) + result.unused_bytes == packed.size
  claim every frame in result.frames {
    any start in 0..packed.size { salvaging.is_found_at(plan, packed[start..], frame) }
  }

  salvaging.salvage(plan, packed)
}

// No packed frame has more bytes than this, so it's enough to read ahead for `unpack_frame`.
pub fn max_frame_bytes(plan: Plan) -> Int {
  claim result
    == plan.camera.bands * 129 * ((plan.camera.columns + 63) / 64)
      + frame_format.header_size(plan)
      + frame_format.trailer_size(plan)

  frames.max_frame_bytes(plan)
}
