// Lays out a frame's bytes, and writes and reads all of them but its lines.
//
// A coded frame has these parts, in each format:
//
//   v1         lines, checksum
//   v2         lines, samples' checksum, number, checksum
//   following  marker, number, lines, samples' checksum, checksum
//
// The root's line is first, and next is always that of the lowest band that isn't coded yet and
// whose parent is. What's before the lines is the header, and what's after them is the trailer.
// Those fields have 4 bytes each, low byte first:
//
//   marker             the bytes b9, 50, 4b and e6, in hex
//   number             counts from 0, modulo 2^32
//   samples' checksum  the CRC-32C of the samples in band order, each with its low byte first
//   checksum           the CRC-32C of the frame's earlier bytes, continued from the plan's
//                      fingerprint
//
// In v1 and v2, the biases are the plan's, and no frame depends on another. The top of
// following.stet says what they are under a following plan.
import crc
import ./coding/lines
import ./coding/rice { block_size }
import ./ground/refusals { BadFrame }
import ./plans { Format, Plan }

pub const checksum_size = 4
const number_size = 4
pub const marker_size = 4

// Its bytes all differ, so no run of one byte has it, and none of them can start a block.
pub const marker: u32 = 0xe64b_50b9

pub table header_size(format: Format) -> Size {
  :v1 or :v2 => 0
  :following => marker_size + number_size
}

pub table trailer_size(format: Format) -> Size {
  :v1        => checksum_size
  :v2        => checksum_size + number_size + checksum_size
  :following => checksum_size + checksum_size
}

// No coded frame has more bytes than this.
pub fn max_frame_bytes(plan: Plan) -> Int {
  header_size(plan.format)
    + plan.camera.bands * lines.max_size(plan.camera.columns)
    + trailer_size(plan.format)
}

// None has fewer than this, since each block takes a byte. So a frame's samples never need more
// than 128 times the memory of its bytes.
pub fn min_frame_bytes(plan: Plan) -> Int {
  header_size(plan.format) + block_count(plan) + trailer_size(plan.format)
}

pub fn block_count(plan: Plan) -> Size {
  plan.camera.bands * plan.camera.columns.ceil_div(block_size)
}

// How many bytes a frame took, and its number, which is none in format v1.
pub data Unpacked { size: Size, number: u32? }

// Returns where a frame's lines start.
pub inline fn read_header(plan: Plan, input: [u8]) -> Size fails BadFrame {
  size = header_size(plan.format)
  if input.size < size { fail BadFrame.truncated }
  if plan.format is :following and input.load_le32(0) != marker { fail BadFrame.damaged }
  size
}

// Checks the checksum of a frame whose lines end at `size`, and returns where the frame ends.
pub inline fn check_bytes(plan: Plan, input: [u8], size: Size) -> Size fails BadFrame {
  end = size + trailer_size(plan.format)
  checksum_at = end - checksum_size
  checksum = input.le32(checksum_at) else fail BadFrame.truncated
  if checksum != crc.crc32c(plan.fingerprint, input[..checksum_at]) { fail BadFrame.damaged }
  end
}
