// Lays out a frame's bytes, and writes and reads all of them but its lines.
//
// A coded frame has these parts, in each format:
//
//   v1         lines, checksum
//   v2         lines, samples' checksum, number, checksum
//   following  marker, number, lines, samples' checksum, checksum
//
// The root's line is first, and next is always that of the lowest band that isn't coded yet and
// whose parent is. What's before the lines is the header, and what's after them is the trailer.
// Those fields have 4 bytes each, low byte first:
//
//   marker             the bytes b9, 50, 4b and e6, in hex
//   number             counts from 0, modulo 2^32
//   samples' checksum  the CRC-32C of the samples in band order, each with its low byte first
//   checksum           the CRC-32C of the frame's earlier bytes, continued from the plan's
//                      fingerprint
//
// In v1 and v2, the biases are the plan's, and no frame depends on another. The top of
// following.stet says what they are under a following plan.
import crc
import ./coding/lines
import ./coding/rice { block_size }
import ./ground/refusals { BadFrame }
import ./plans { Format, Plan }

pub const checksum_size = 4

// Its bytes all differ, so no run of one byte has it, and none of them can start a block.
pub const marker: u32 = 0xe64b_50b9

// Where each field starts in a header or a trailer, if it's there. A trailer ends in the checksum.
data Header { size: Size, marker_at: Size? = none, number_at: Size? = none }
data Trailer { size: Size, samples_checksum_at: Size? = none, number_at: Size? = none }

table header_of(format: Format) -> Header {
  :v1 or :v2 => Header { size: 0 }
  :following => Header { size: 8, marker_at: 0, number_at: 4 }
}

table trailer_of(format: Format) -> Trailer {
  :v1        => Trailer { size: 4 }
  :v2        => Trailer { size: 12, samples_checksum_at: 0, number_at: 4 }
  :following => Trailer { size: 8, samples_checksum_at: 0 }
}

fn header_size(format: Format) -> Size { header_of(format).size }

pub fn trailer_size(format: Format) -> Size { trailer_of(format).size }

// No coded frame has more bytes than this.
pub fn max_frame_bytes(plan: Plan) -> Int {
  header_size(plan.format)
    + plan.camera.bands * lines.max_size(plan.camera.columns)
    + trailer_size(plan.format)
}

// None has fewer than this, since each block takes a byte. So a frame's samples never need more
// than 128 times the memory of its bytes.
pub fn min_frame_bytes(plan: Plan) -> Int {
  header_size(plan.format) + block_count(plan) + trailer_size(plan.format)
}

pub fn block_count(plan: Plan) -> Size {
  plan.camera.bands * plan.camera.columns.ceil_div(block_size)
}

// Returns how many bytes of `out` the header took.
pub inline fn write_header(format: Format, number: u32, edit out: [u8]) -> Size {
  require out.size >= header_size(format)

  header = header_of(format)
  if header.marker_at is some(at) { out.store_le32(at, marker) }
  if header.number_at is some(at) { out.store_le32(at, number) }
  header.size
}

// Returns how many bytes of `out` the trailer took. `earlier` is the checksum of the frame's bytes
// before it.
pub inline fn write_trailer(
  format: Format,
  number: u32,
  samples_checksum: u32,
  earlier: u32,
  edit out: [u8],
) -> Size {
  require out.size >= trailer_size(format)

  trailer = trailer_of(format)
  if trailer.samples_checksum_at is some(at) { out.store_le32(at, samples_checksum) }
  if trailer.number_at is some(at) { out.store_le32(at, number) }

  checksum_at = trailer.size - checksum_size
  out.store_le32(checksum_at, crc.crc32c(earlier, out[..checksum_at]))
  trailer.size
}

// Checks the header that `input` starts with, and returns where the frame's lines start.
pub inline fn read_header(format: Format, input: [u8]) -> Size fails BadFrame {
  header = header_of(format)
  if input.size < header.size { fail BadFrame.truncated }
  if header.marker_at is some(at) and input.load_le32(at) != marker { fail BadFrame.damaged }
  header.size
}

// The frame's number, if its header shows that it isn't a key frame.
pub inline fn number_unless_key(plan: Plan, input: [u8]) -> u32? {
  number = try number_in_header(plan.format, input)
  if plan.is_key_frame(number) { none } else { number }
}

inline fn number_in_header(format: Format, input: [u8]) -> u32? {
  field(input, header_of(format).number_at)
}

// What a frame says of itself. In v1 it has no number, and no checksum of its samples.
pub data Fields { size: Size, number: u32?, samples_checksum: u32? }

// Reads the fields of a frame whose lines end at `lines_end`, if its bytes have the right checksum.
pub inline fn read_fields(plan: Plan, input: [u8], lines_end: Size) -> Fields fails BadFrame {
  trailer = trailer_of(plan.format)
  size = lines_end + trailer.size
  checksum_at = size - checksum_size
  checksum = input.le32(checksum_at) else fail BadFrame.truncated
  if checksum != crc.crc32c(plan.fingerprint, input[..checksum_at]) { fail BadFrame.damaged }

  Fields {
    size,
    number: number_in_header(plan.format, input) else field(input[lines_end..], trailer.number_at),
    samples_checksum: field(input[lines_end..], trailer.samples_checksum_at),
  }
}

inline fn field(bytes: [u8], at: Size?) -> u32? { bytes.le32(try at) }
