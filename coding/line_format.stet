// What it means for bytes to hold a line, as the top of lines.stet describes one.
//
// It's in plain arithmetic, and uses none of the writer's or the reader's code or constants. It
// allows any header that fits the block, so it doesn't depend on how an encoder chooses one.
import ./block_format

pub spec fn error_of(sample: u16, parent: u16, gain: i16, bias: u16) -> u16 {
  u16((sample - (Int(parent) * gain).floor_div(4096) - bias).floor_mod(0x1_0000))
}

pub spec fn errors_of(line: [u16], parent: [u16], gain: i16, biases: [u16]) -> [u16] {
  opaque

  require parent.size == line.size, biases.size == line.size
  claim result.size == line.size
  claim every x, error in result { error == error_of(line[x], parent[x], gain, biases[x]) }

  range_list(0, line.size).map(x => error_of(line[x], parent[x], gain, biases[x]))
}

// The values 0, -1, 1, -2, 2…, modulo 2^16, are the numbers 0, 1, 2, 3, 4…
pub spec fn folded(value: u16) -> u16 {
  u16(if value < 0x8000 { 2 * value } else { 2 * (0x1_0000 - value) - 1 })
}

// Left of the first column, the error is 0.
pub spec fn error_at(errors: [u16], x: Int) -> u16 { errors.get(x) else 0 }

pub spec fn number_at(errors: [u16], x: Int, is_differenced: Bool) -> u16 {
  folded(error_at(errors, x) -% if is_differenced { error_at(errors, x - 1) } else { 0 })
}

// The numbers in one of a line's blocks, under this header.
pub spec fn numbers_of(errors: [u16], block: Int, header: u8) -> [u16] {
  opaque

  claim result.size == max(min(errors.size - 64 * block, 64), 0)
  claim every i, number in result { number == number_at(errors, 64 * block + i, header >= 32) }

  range_list(0, max(min(errors.size - 64 * block, 64), 0))
    .map(i => number_at(errors, 64 * block + i, header >= 32))
}

// If this block of the line is at `at`, with its header, returns where it ends.
pub spec fn block_end(bytes: [u8], at: Int, errors: [u16], block: Int) -> Int? {
  opaque

  claim if result is some(end) { 0 <= at < end <= bytes.size }

  header = try bytes.get(at)
  numbers = numbers_of(errors, block, header)
  if header >= 64 or not block_format.has_block(bytes[at + 1..], numbers, header % 32) {
    return none
  }

  at + 1 + block_format.size(numbers, header % 32)
}

// If the bytes start with the line's first n blocks, returns where those end.
pub spec fn blocks_end(bytes: [u8], errors: [u16], n: Int) -> Int? {
  claim if result is some(end) { 0 <= end <= bytes.size }

  if n <= 0 { return 0 }
  block_end(bytes, try blocks_end(bytes, errors, n - 1), errors, n - 1)
}

// If the bytes start with a line that has these errors, returns where it ends.
pub spec fn line_end(bytes: [u8], errors: [u16]) -> Int? {
  opaque

  claim if result is some(end) { 0 <= end <= bytes.size }

  blocks_end(bytes, errors, (errors.size + 63) / 64)
}

proof fn block_stays(a: [u8], b: [u8], at: Int, errors: [u16], block: Int) {
  require block_end(a, at, errors, block) is some(end) and a[..end].is_prefix_of(b)
  claim block_end(b, at, errors, block) == block_end(a, at, errors, block)

  block_format.block_stays(a[at + 1..], b[at + 1..], numbers_of(errors, block, a[at]), a[at] % 32)
}

// The first n blocks depend on no later bytes.
pub proof fn blocks_stay(a: [u8], b: [u8], errors: [u16], n: Int) {
  require blocks_end(a, errors, n) is some(end) and a[..end].is_prefix_of(b)
  decreases n
  claim blocks_end(b, errors, n) == blocks_end(a, errors, n)

  if n > 0 and blocks_end(a, errors, n - 1) is some(at) {
    blocks_stay(a, b, errors, n - 1)
    block_stays(a, b, at, errors, n - 1)
  }
}

pub proof fn line_stays(a: [u8], b: [u8], errors: [u16]) {
  require line_end(a, errors) is some(end) and a[..end].is_prefix_of(b)
  claim line_end(b, errors) == line_end(a, errors)

  blocks_stay(a, b, errors, (errors.size + 63) / 64)
}

// Bytes that have all of some blocks have the first n of them.
pub proof fn has_earlier_blocks(bytes: [u8], errors: [u16], n: Int, all: Int) {
  require n <= all, blocks_end(bytes, errors, all) is not none
  decreases all - n
  claim blocks_end(bytes, errors, n) is not none

  if n < all { has_earlier_blocks(bytes, errors, n, all - 1) }
}

proof fn blocks_take_bytes(bytes: [u8], errors: [u16], n: Int) {
  claim if blocks_end(bytes, errors, n) is some(end) { end >= n }
}

pub proof fn line_takes_bytes(bytes: [u8], errors: [u16]) {
  claim if line_end(bytes, errors) is some(end) { end >= (errors.size + 63) / 64 }

  blocks_take_bytes(bytes, errors, (errors.size + 63) / 64)
}
