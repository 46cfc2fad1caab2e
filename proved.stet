// Laws about several calls. This file has no `pub module` line, so users can't import it.
import crc
import ./bandpack { Plan }
import ./frame_format

// Every sample of any strip of whole frames is restored exactly, under any plan.
pub proof fn strip_is_restored(plan: Plan, strip: [u16]) {
  require strip.size % (plan.camera.bands * plan.camera.columns) == 0
  claim bandpack.unpack(plan, bandpack.pack(plan, strip)) == strip
}

// Reading `max_frame_bytes` ahead is enough to restore a frame, whatever follows it.
pub fn reads_far_enough(plan: Plan, frame: [u16], later: [u8], edit restored: [u16]) -> Bool {
  require frame.size == plan.camera.frame_size(), restored.size == frame.size
  claim succeeds and result

  reads_any_number(plan, bandpack.pack(plan, frame), frame, later, edit restored)
}

// That also holds of the bytes that `Encoder.next` returns for a key frame, whatever its number is.
pub fn reads_any_number(
  plan: Plan,
  packed: [u8],
  frame: [u16],
  later: [u8],
  edit restored: [u16],
) -> Bool {
  require restored.size == plan.camera.frame_size(), packed.size <= bandpack.max_frame_bytes(plan)
  proved require frame_format.frame_end(plan, plan.biases, packed, frame) == packed.size
  proved require frame_format.dependent_number(plan, packed) is none
  claim succeeds and result

  downlink = packed + later
  ahead = downlink.first_items(bandpack.max_frame_bytes(plan))
  proof frame_format.frame_stays(plan, plan.biases, packed, ahead, frame)
  bandpack.unpack_frame(plan, ahead, edit restored) == packed.size and restored == frame
}

// A frame with one byte changed never has the right checksum in the same place. Damage can also
// move where the frame seems to end, and then it's only very likely to be refused.
pub proof fn changed_frame_fails_its_checksum(plan: Plan, frame: [u8], at: Size, byte: u8) {
  require frame_format.has_checksum(plan, frame, frame.size), at < frame.size, frame[at] != byte
  claim not frame_format.has_checksum(plan, frame.with_item_at(at, byte), frame.size)

  change_shows(plan.fingerprint, frame, at, byte)
}

// A plan that's read from its own bytes is the same plan, on any computer with enough lines.
pub proof fn plan_reads_back(plan: Plan, max_lines: Int) {
  require plan.lines() <= max_lines
  claim Plan.from_bytes(plan.to_bytes(), max_lines) == plan
}

// A plan's bytes are refused if any one of them is changed.
pub proof fn changed_plan_is_refused(plan: Plan, at: Size, byte: u8, max_lines: Int) {
  bytes = plan.to_bytes()

  require at < bytes.size, bytes[at] != byte

  claim Plan.from_bytes(bytes.with_item_at(at, byte), max_lines) fails

  change_shows(0, bytes, at, byte)
}

spec fn ends_in_checksum(seed: u32, bytes: [u8]) -> Bool {
  end = bytes.size - 4
  end >= 0 and bytes.load_le32(end) == crc.crc32c_of(seed, bytes[..end])
}

proof fn change_shows(seed: u32, bytes: [u8], at: Int, byte: u8) {
  require ends_in_checksum(seed, bytes), 0 <= at < bytes.size, bytes[at] != byte
  claim not ends_in_checksum(seed, bytes.with_item_at(at, byte))

  end = bytes.size - 4
  if at < end { crc.crc32c_shows_change(seed, bytes[..end], at, byte) }
}
