// Codes one band's line, given its parent band's line.
//
// A sample's error is what's left after subtracting its column's bias and the parent's sample times
// the band's gain. That arithmetic is modulo 2^16, so any sample can be restored however poor the
// prediction was. Each 64 columns make a block, which starts with one byte:
//
//   bits 0 to 4  the shift of the Rice block that follows
//   bit 5        set if the block has each error less the one to its left, which is smaller where
//                the ground is unlike the samples. Left of the first column, the error is 0
//
// The values 0, -1, 1, -2, 2… are written as the numbers 0, 1, 2, 3, 4…
part proofs/lines

import ./block_format
import ./line_format as format { blocks_end, error_at, errors_of, line_end }
import ./rice { Block, Count, block_size }

// A gain is in units of 1/4096.
pub const gain_bits = 12

const differenced_flag = 32

// Choosing how to write several blocks before writing any lets the processor overlap the choices.
const group_blocks = 8
const group_size = group_blocks * block_size

pub type Unreadable = truncated | malformed

// The most bytes that a line is written in.
pub fn max_size(columns: Size) -> Int { columns.ceil_div(block_size) * (1 + rice.max_block_bytes) }

// The size of the buffer that `write` needs.
pub fn buffer_size(columns: Size) -> Int { max_size(columns) + rice.reach }

// The part of a sample that its parent's sample accounts for, rounded down.
pub inline fn scaled(parent: u16, gain: i16) -> i32 { (i32(parent) * i32(gain)) >> gain_bits }

inline fn predicted(parent: u16, gain: i16, bias: u16) -> u16 {
  claim every sample: u16 {
    sample -% result == format.error_of(sample, parent, gain, bias)
  }

  u16.wrap(scaled(parent, gain)) +% bias
}

inline fn fold_sign(error: u16) -> u16 {
  claim result == format.folded(error) by bits
  claim unfold_sign(result) == error by bits

  (error <<% 1) ^ u16.wrap(i16.wrap(error) >> 15)
}

inline fn unfold_sign(number: u16) -> u16 { (number >> 1) ^ (u16(0) -% (number & 1)) }

// Returns how many bytes of `out` the line took.
pub simd fn write(line: [u16], parent: [u16], gain: i16, biases: [u16], edit out: [u8]) -> Size {
  spec sent = errors_of(line, parent, gain, biases)
  require parent.size == line.size, biases.size == line.size, out.size >= buffer_size(line.size)
  claim line_end(out, sent) == result
  claim result <= max_size(line.size)
  claim never panics
  claim terminates

  // The first error is that of the column before the group.
  var errors = [u16(0); 1 + group_size]
  var blocks = [[u16(0); block_size]; group_blocks], headers = [u8(0); group_blocks]
  var at: Size = 0
  for start in 0..line.size by group_size {
    invariant at <= max_size(min(start, line.size))
    invariant blocks_end(out, sent, (min(start, line.size) + 63) / 64) == at
    invariant start >= line.size or errors[group_size] == error_at(sent, start - 1)

    size = min(line.size - start, group_size)
    errors[0] = errors[group_size]
    for i in 0..size {
      invariant every k in 0..i + 1 { errors[k] == error_at(sent, start + k - 1) }

      errors[1 + i] = line[start + i] -% predicted(parent[start + i], gain, biases[start + i])
    }

    for b in 0..size.ceil_div(block_size) {
      invariant every done in 0..b {
        is_block_of(blocks[done], headers[done], sent, start / block_size + done)
      }

      first = b * block_size
      count = min(size - first, block_size)
      headers[b] = choose_block(errors[first..first + 1 + block_size], count, edit blocks[b])
      proof chosen_is_block(
        blocks[b],
        headers[b],
        errors[first..first + 1 + block_size],
        count,
        sent,
        start / block_size + b,
      )
    }

    for b in 0..size.ceil_div(block_size) {
      invariant at <= max_size(start + b * block_size)
      invariant blocks_end(out, sent, start / block_size + b) == at

      count = min(size - b * block_size, block_size)
      spec before = out
      at = write_block(
        blocks[b],
        count,
        headers[b],
        at,
        edit out,
        proof_only(sent),
        proof_only(start / block_size + b),
      )
      proof format.blocks_stay(before, out, sent, start / block_size + b)
    }
  }

  at
}

// Writes a block and its header at `at`, and returns where they end.
inline fn write_block(
  block: Block,
  count: Count,
  header: u8,
  at: Size,
  edit out: [u8],
  errors: ProofOnly<List<u16>>,
  number: ProofOnly<Int>,
) -> Size {
  proved require at + 1 + rice.reach <= out.size
  proved require is_block_of(block, header, errors, number),
    count == min(errors.size - block_size * number, block_size)
  claim format.block_end(out, at, errors, number) == result
  claim result <= at + 1 + rice.max_block_bytes and out[..at] == (old out)[..at]
  claim never panics

  wanted = Int(header % differenced_flag)
  (shift, taken) = rice.write(block, count, wanted, edit out[at + 1..at + 1 + rice.reach])
  spec written = out[at + 1..at + 1 + rice.reach]
  out[at] = (header & differenced_flag) | u8(shift)
  prove out[at] < 64 and out[at] % 32 == shift and (out[at] >= 32) == (header >= 32)
  prove block[..count] == format.numbers_of(errors, number, out[at])
  proof block_format.block_stays(written, out[at + 1..], block[..count], shift)
  at + 1 + taken
}

// Fills a block with its errors or their differences, whichever are smaller, and returns its
// header. `errors` starts one column before the block.
inline fn choose_block(errors: [u16], count: Count, edit block: Block) -> u8 {
  require errors.size == 1 + block_size
  claim is_chosen(block, result, errors, count)

  var direct = [u16(0); block_size], differences = [u16(0); block_size]
  for i in 0..block_size {
    is_used = u16(i) < u16(count)
    direct[i] = if is_used { fold_sign(errors[i + 1]) } else { 0 }
    differences[i] = if is_used { fold_sign(errors[i + 1] -% errors[i]) } else { 0 }
  }

  direct_sum = rice.sum_of(direct)
  differences_sum = rice.sum_of(differences)
  is_differenced = differences_sum < direct_sum
  mask = u16(0) -% u16(Int(is_differenced))
  for i in 0..block_size { block[i] = (differences[i] & mask) | (direct[i] & ~mask) }

  shift = rice.shift_for(block, count, min(direct_sum, differences_sum))
  u8(shift + differenced_flag * Int(is_differenced))
}

// Restores the line at the start of `input`, and returns how many bytes it took.
pub simd fn read(input: [u8], parent: [u16], gain: i16, biases: [u16], edit line: [u16]) -> Size
    fails Unreadable {
  require parent.size == line.size, biases.size == line.size
  claim never panics
  claim terminates
  claim if succeeds { result <= input.size }

  var errors = [u16(0); block_size], padded = [u8(0); rice.reach], left = u16(0)
  var at: Size = 0
  for start in 0..line.size by block_size {
    count = min(line.size - start, block_size)
    header = input.get(at) else fail Unreadable.truncated
    shift = rice.Shift.of(Int(header & ~differenced_flag)) else fail Unreadable.malformed
    rest = input[at + 1..]

    // The padding is 1 bits, so a block that's cut short seems too long and not endless.
    if rest.size < rice.reach {
      padded.fill(0xff)
      padded[..rest.size].copy_from(rest)
    }

    bytes = if rest.size < rice.reach { padded[..] } else { rest }
    taken = rice.read(bytes, count, shift, edit errors) else fail Unreadable.malformed
    if taken > rest.size { fail Unreadable.truncated }
    at += 1 + taken

    for i in 0..block_size { errors[i] = unfold_sign(errors[i]) }
    if (header & differenced_flag) != 0 { add_up(left, edit errors) }
    left = errors[block_size - 1]
    for i in 0..count {
      line[start + i] = errors[i] +% predicted(parent[start + i], gain, biases[start + i])
    }
  }

  at
}

// Turns differences into running totals, in six vector steps and not 64 single ones.
inline fn add_up(first: u16, edit block: Block) {
  add_from_left(1, edit block)
  add_from_left(2, edit block)
  add_from_left(4, edit block)
  add_from_left(8, edit block)
  add_from_left(16, edit block)
  add_from_left(32, edit block)
  for i in 0..block_size { block[i] +%= first }
}

inline fn add_from_left(distance: Count, edit block: Block) {
  var moved = [u16(0); block_size]
  for i in 0..block_size {
    moved[i] = if i >= distance { block[i - distance] } else { 0 }
  }

  for i in 0..block_size { block[i] +%= moved[i] }
}
