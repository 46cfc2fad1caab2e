// What it means for bytes to hold a frame, as the top of frames.stet describes one.
//
// It knows nothing of slots or of when a band is due. Each band is predicted from its parent's true
// line, so an encoder that had lost that line, or a decoder that didn't have it yet, couldn't meet
// it.
import crc
import ./coding/line_format { errors_of, line_end }
import ./plans { Plan }

// One of the lines, or frames, that are laid out one after another in `samples`.
pub spec fn line_of(samples: [u16], number: Int, columns: Int) -> [u16] {
  opaque

  require columns >= 0
  claim result.size == columns
  claim if 0 <= number and number * columns + columns <= samples.size {
    result == samples[number * columns..number * columns + columns]
  }

  range_list(0, columns).map(x => samples.get(number * columns + x) else 0)
}

// What's left of a band's samples after its prediction. The root has only its biases. Empty
// biases stand for zeros.
pub spec fn band_errors(plan: Plan, biases: [u16], frame: [u16], band: Int) -> [u16] {
  require 0 <= band < plan.camera.bands

  columns = plan.camera.columns
  line = line_of(frame, band, columns)
  line_biases = line_of(biases, band, columns)
  parent = plan.schedule.parents[band] else return errors_of(line, line, 0, line_biases)
  errors_of(line, line_of(frame, parent, columns), plan.gains[band], line_biases)
}

// What a bias becomes under a following plan, as the top of following.stet describes.
pub spec fn next_bias(bias: u16, error: u16, is_key: Bool) -> u16 {
  half = if error < 0x8000 { Int(error) / 2 } else { -((0x1_0000 - Int(error)) / 2) }
  if is_key { error } else { u16((bias + half).floor_mod(0x1_0000)) }
}

// The biases that a frame leaves for one band, if it was coded with these.
pub spec fn band_biases_after(
  plan: Plan,
  biases: [u16],
  frame: [u16],
  is_key: Bool,
  band: Int,
) -> [u16] {
  opaque

  require 0 <= band < plan.camera.bands
  claim result.size == plan.camera.columns

  (before, errors) =
    (line_of(biases, band, plan.camera.columns), band_errors(plan, biases, frame, band))
  range_list(0, plan.camera.columns).map(x => next_bias(before[x], errors[x], is_key))
}

// The same, for all the bands.
pub spec fn biases_after(plan: Plan, biases: [u16], frame: [u16], is_key: Bool) -> [u16] {
  opaque

  claim result.size == plan.camera.bands * plan.camera.columns

  columns = plan.camera.columns
  range_list(0, plan.camera.bands * columns)
    .map(i => band_biases_after(plan, biases, frame, is_key, i / columns)[i % columns])
}

// The frame that has this place in a flight, counting from 0, is a key frame.
pub spec fn is_key_place(plan: Plan, place: Int) -> Bool {
  plan.format is not :following or place % 0x1_0000_0000 % plan.key_interval == 0
}

// The biases for the frame after the one that has this place, and was coded with these.
pub spec fn next_biases(plan: Plan, biases: [u16], frame: [u16], place: Int) -> [u16] {
  if is_key_place(plan, place + 1) { return plan.biases }
  biases_after(plan, biases, frame, is_key_place(plan, place))
}

// The biases for the frame that has this place in a strip.
pub spec fn biases_at(plan: Plan, strip: [u16], place: Int) -> [u16] {
  claim if is_key_place(plan, place) { result == plan.biases }

  if place <= 0 { return plan.biases }
  earlier = line_of(strip, place - 1, plan.camera.bands * plan.camera.columns)
  next_biases(plan, biases_at(plan, strip, place - 1), earlier, place - 1)
}

// These biases are all that the ground needs for the frame that has this place in a strip.
pub spec fn is_in_step(plan: Plan, followed: [u16], strip: [u16], place: Int) -> Bool {
  is_key_place(plan, place) or followed == biases_at(plan, strip, place)
}

// If the bytes start with the header of a frame that isn't a key frame, returns its number.
pub spec fn dependent_number(plan: Plan, bytes: [u8]) -> u32? {
  number = try bytes.le32(4)
  if is_key_place(plan, number) { none } else { number }
}

// The bytes start with a key frame or with the frame of this number, if with any.
pub spec fn is_restorable(plan: Plan, bytes: [u8], expected: u32) -> Bool {
  (dependent_number(plan, bytes) else expected) == expected
}

// The biases for the frame that the bytes start with, if the one before it left `followed`.
pub spec fn biases_for(plan: Plan, followed: [u16], bytes: [u8]) -> [u16] {
  if dependent_number(plan, bytes) is none { plan.biases } else { followed }
}

// How many bytes come before a frame's lines.
pub spec fn header_size(plan: Plan) -> Int {
  if plan.format is :following { 8 } else { 0 }
}

// Only a following plan's frame needs one.
pub spec fn has_header(plan: Plan, bytes: [u8]) -> Bool {
  plan.format is not :following or bytes.size >= 8 and bytes.le32(0) == 0xe64b_50b9
}

// If the bytes start with a header and the first n lines of the plan's order, returns where those
// end.
pub spec fn lines_end(plan: Plan, biases: [u16], bytes: [u8], frame: [u16], n: Int) -> Int? {
  require n <= plan.camera.bands
  claim if result is some(end) {
    header_size(plan) <= end <= bytes.size and has_header(plan, bytes)
  }

  if n <= 0 {
    return if has_header(plan, bytes) { header_size(plan) } else { none }
  }

  at = try lines_end(plan, biases, bytes, frame, n - 1)
  at + try line_end(bytes[at..], band_errors(plan, biases, frame, plan.schedule.order[n - 1]))
}

// The last 4 of the first `end` bytes are the checksum of the others.
pub spec fn has_checksum(plan: Plan, bytes: [u8], end: Int) -> Bool {
  4 <= end <= bytes.size
    and bytes.load_le32(end - 4) == crc.crc32c_of(plan.fingerprint, bytes[..end - 4])
}

// How many bytes follow a frame's lines.
pub spec fn trailer_size(plan: Plan) -> Int {
  match plan.format {
    :v1 => 4
    :v2 => 12
    :following => 8
  }
}

// Each sample's two bytes, low byte first.
pub spec fn bytes_of(samples: [u16]) -> [u8] {
  opaque

  claim result.size == 2 * samples.size
  claim every i, byte in result {
    byte == if i % 2 == 0 { samples[i / 2] % 256 } else { samples[i / 2] / 256 }
  }

  range_list(0, 2 * samples.size)
    .map(i => u8(if i % 2 == 0 { samples[i / 2] % 256 } else { samples[i / 2] / 256 }))
}

// The frame that ends at `end` has the checksum of these samples. A v1 frame needs none.
pub spec fn matches_samples(plan: Plan, bytes: [u8], end: Int, frame: [u16]) -> Bool {
  plan.format is :v1 or bytes.le32(end - trailer_size(plan)) == crc.crc32c_of(0, bytes_of(frame))
}

// The number of the frame that ends at `end`. A v1 frame has none.
pub spec fn number_of(plan: Plan, bytes: [u8], end: Int) -> u32? {
  match plan.format {
    :v1 => none
    :v2 => bytes.le32(end - 8)
    :following => bytes.le32(4)
  }
}

// The frame that ends at `end` may have this place in a strip, counting from 0.
pub spec fn is_in_turn(plan: Plan, bytes: [u8], end: Int, place: Int) -> Bool {
  plan.format is :v1
    or number_of(plan, bytes, end) is some(found) and found == place % 0x1_0000_0000
}

// If the bytes start with this frame, under any number, returns where it ends.
pub spec fn frame_end(plan: Plan, biases: [u16], bytes: [u8], frame: [u16]) -> Int? {
  opaque

  claim if result is some(end) {
    end >= header_size(plan) + trailer_size(plan)
      and has_header(plan, bytes)
      and has_checksum(plan, bytes, end)
      and matches_samples(plan, bytes, end, frame)
      and frame.size == plan.camera.bands * plan.camera.columns
  }

  if frame.size != plan.camera.bands * plan.camera.columns { return none }
  end = (try lines_end(plan, biases, bytes, frame, plan.camera.bands)) + trailer_size(plan)
  if has_checksum(plan, bytes, end) and matches_samples(plan, bytes, end, frame) {
    end
  } else {
    none
  }
}

// If the bytes start with the frame that has this place in a strip, returns where it ends.
pub spec fn end_at_place(plan: Plan, bytes: [u8], strip: [u16], place: Int) -> Int? {
  frame = line_of(strip, place, plan.camera.bands * plan.camera.columns)
  size = try frame_end(plan, biases_at(plan, strip, place), bytes, frame)
  if is_in_turn(plan, bytes, size, place) { size } else { none }
}

// If the bytes start with the strip's first n frames, each in its turn, returns where those end.
pub spec fn frames_end(plan: Plan, bytes: [u8], strip: [u16], n: Int) -> Int? {
  claim if result is some(end) { 0 <= end <= bytes.size }

  if n <= 0 { return 0 }
  at = try frames_end(plan, bytes, strip, n - 1)
  at + try end_at_place(plan, bytes[at..], strip, n - 1)
}

// The bytes start with the strip's frame of this place, which `followed` is enough to restore.
pub spec fn is_next(plan: Plan, followed: [u16], bytes: [u8], strip: [u16], place: Int) -> Bool {
  frame = line_of(strip, place, plan.camera.bands * plan.camera.columns)
  frame_end(plan, biases_for(plan, followed, bytes), bytes, frame) is some(size)
    and is_in_turn(plan, bytes, size, place)
}

pub spec fn frame_count(plan: Plan, strip: [u16]) -> Int {
  strip.size / (plan.camera.bands * plan.camera.columns)
}

// The bytes are each of the strip's frames in turn, and nothing else.
pub spec fn is_packed(plan: Plan, bytes: [u8], strip: [u16]) -> Bool {
  count = frame_count(plan, strip)
  strip.size == count * (plan.camera.bands * plan.camera.columns)
    and frames_end(plan, bytes, strip, count) == bytes.size
}

// Where a frame that's out of turn is, and the biases that the frame before it in flight left.
pub data Stray { place: Size, followed: List<u16> }

// If the bytes have the strip's frames in turn up to that place, and then its next under the wrong
// number, returns that number.
pub spec fn stray_number(plan: Plan, bytes: [u8], strip: [u16], stray: Stray) -> u32? {
  place = stray.place
  rest = bytes[try frames_end(plan, bytes, strip, place)..]
  frame = line_of(strip, place, plan.camera.bands * plan.camera.columns)
  size = try frame_end(plan, biases_for(plan, stray.followed, rest), rest, frame)
  if is_in_turn(plan, rest, size, place) { none } else { number_of(plan, rest, size) }
}

// Cut at these places, the bytes have a piece for each of the strip's frames, with the right
// checksums and in its turn.
pub spec fn is_checked(plan: Plan, bytes: [u8], strip: [u16], cuts: [Int]) -> Bool {
  frame_size = plan.camera.bands * plan.camera.columns
  cuts.first() == 0
    and strip.size == (cuts.size - 1) * frame_size
    and every place in 0..cuts.size - 1 {
      (start, size) = (cuts[place], cuts[place + 1] - cuts[place])
      0 <= start <= bytes.size
        and has_checksum(plan, bytes[start..], size)
        and matches_samples(plan, bytes[start..], size, line_of(strip, place, frame_size))
        and is_in_turn(plan, bytes[start..], size, place)
    }
}

// Following each band's biases follows them all.
pub proof fn follows_every_band(
  plan: Plan,
  biases: [u16],
  frame: [u16],
  is_key: Bool,
  after: [u16],
) {
  columns = plan.camera.columns

  require after.size == plan.camera.bands * columns
  require every band in 0..plan.camera.bands {
    line_of(after, band, columns) == band_biases_after(plan, biases, frame, is_key, band)
  }

  claim after == biases_after(plan, biases, frame, is_key)
}

// Bytes that have all of a frame's lines have the first n of them.
pub proof fn has_earlier_lines(plan: Plan, biases: [u16], bytes: [u8], frame: [u16], n: Int) {
  require n <= plan.camera.bands,
    lines_end(plan, biases, bytes, frame, plan.camera.bands) is not none
  decreases plan.camera.bands - n
  claim lines_end(plan, biases, bytes, frame, n) is not none

  if n < plan.camera.bands { has_earlier_lines(plan, biases, bytes, frame, n + 1) }
}

// Each line takes at least a byte for each 64 columns, or part of 64.
pub proof fn lines_take_bytes(plan: Plan, biases: [u16], bytes: [u8], frame: [u16], n: Int) {
  require 0 <= n <= plan.camera.bands
  decreases n
  claim if lines_end(plan, biases, bytes, frame, n) is some(end) {
    end >= header_size(plan) + n * ((plan.camera.columns + 63) / 64)
  }

  if n > 0 and lines_end(plan, biases, bytes, frame, n - 1) is some(at) {
    lines_take_bytes(plan, biases, bytes, frame, n - 1)
    errors = band_errors(plan, biases, frame, plan.schedule.order[n - 1])
    line_format.line_takes_bytes(bytes[at..], errors)
  }
}

// The first n lines depend on no later bytes.
pub proof fn lines_stay(plan: Plan, biases: [u16], a: [u8], b: [u8], frame: [u16], n: Int) {
  require n <= plan.camera.bands,
    lines_end(plan, biases, a, frame, n) is some(end) and a[..end].is_prefix_of(b)
  decreases n
  claim lines_end(plan, biases, b, frame, n) == lines_end(plan, biases, a, frame, n)

  if n > 0 and lines_end(plan, biases, a, frame, n - 1) is some(at) {
    lines_stay(plan, biases, a, b, frame, n - 1)
    line_format.line_stays(
      a[at..],
      b[at..],
      band_errors(plan, biases, frame, plan.schedule.order[n - 1]),
    )
  }
}

pub proof fn frame_stays(plan: Plan, biases: [u16], a: [u8], b: [u8], frame: [u16]) {
  require frame_end(plan, biases, a, frame) is some(end) and a[..end].is_prefix_of(b)
  claim frame_end(plan, biases, b, frame) == frame_end(plan, biases, a, frame)

  lines_stay(plan, biases, a, b, frame, plan.camera.bands)
}

// The first n frames depend on no later bytes.
pub proof fn frames_stay(plan: Plan, a: [u8], b: [u8], strip: [u16], n: Int) {
  require frames_end(plan, a, strip, n) is not none, a.is_prefix_of(b)
  decreases n
  claim frames_end(plan, b, strip, n) == frames_end(plan, a, strip, n)

  if n > 0 and frames_end(plan, a, strip, n - 1) is some(at) {
    frames_stay(plan, a, b, strip, n - 1)
    frame_stays(
      plan,
      biases_at(plan, strip, n - 1),
      a[at..],
      b[at..],
      line_of(strip, n - 1, plan.camera.bands * plan.camera.columns),
    )
  }
}

// Bytes that have all of some frames have the first n of them, and those end sooner.
pub proof fn has_earlier_frames(plan: Plan, bytes: [u8], strip: [u16], n: Int, all: Int) {
  require 0 <= n <= all, frames_end(plan, bytes, strip, all) is not none
  decreases all - n
  claim frames_end(plan, bytes, strip, n) is some(at)
    and frames_end(plan, bytes, strip, all) is some(end)
    and at + (all - n) <= end

  if n < all { has_earlier_frames(plan, bytes, strip, n, all - 1) }
}
