// Codes one band's line, given its parent band's line.
//
// A sample's error is what's left after subtracting its column's bias and the parent's sample times
// the band's gain. That arithmetic is modulo 2^16, so any sample can be restored however poor the
// prediction was. Each 64 columns make a block, which starts with one byte:
//
//   bits 0 to 4  the shift of the Rice block that follows
//   bit 5        set if the block has each error less the one to its left, which is smaller where
//                the ground is unlike the samples. Left of the first column, the error is 0
//
// The values 0, -1, 1, -2, 2… are written as the numbers 0, 1, 2, 3, 4…
part proofs/lines

import ./block_format
import ./line_format as format { blocks_end, error_at, errors_of, line_end }
import ./rice { Block, Count, block_size }

// A gain is in units of 1/4096.
pub const gain_bits = 12

const differenced_flag = 32

// Choosing how to write several blocks before writing any lets the processor overlap the choices.
const group_blocks = 8
const group_size = group_blocks * block_size

pub type Unreadable = truncated | malformed

// The most bytes that a line is written in.
pub fn max_size(columns: Size) -> Int {
  claim result == 129 * ((columns + 63) / 64)

  columns.ceil_div(block_size) * (1 + rice.max_block_bytes)
}

// The size of the buffer that `write` needs.
pub fn buffer_size(columns: Size) -> Int { max_size(columns) + rice.reach }

// The part of a sample that its parent's sample accounts for, rounded down.
pub inline fn scaled(parent: u16, gain: i16) -> i32 { (i32(parent) * i32(gain)) >> gain_bits }

pub inline fn predicted(parent: u16, gain: i16, bias: u16) -> u16 {
  claim every sample: u16 {
    sample -% result == format.error_of(sample, parent, gain, bias)
  }

  u16.wrap(scaled(parent, gain)) +% bias
}

inline fn fold_sign(error: u16) -> u16 {
  claim result == format.folded(error) by bits
  claim unfold_sign(result) == error by bits

  (error <<% 1) ^ u16.wrap(i16.wrap(error) >> 15)
}

inline fn unfold_sign(number: u16) -> u16 {
  claim format.folded(result) == number by bits

  (number >> 1) ^ (u16(0) -% (number & 1))
}

// Returns how many bytes of `out` the line took.
pub simd fn write(line: [u16], parent: [u16], gain: i16, biases: [u16], edit out: [u8]) -> Size {
  spec sent = errors_of(line, parent, gain, biases)
  require parent.size == line.size, biases.size == line.size, out.size >= buffer_size(line.size)
  claim line_end(out, sent) == result
  claim result <= max_size(line.size)
  claim never panics
  claim terminates

  // The first error is that of the column before the group.
  var errors = [u16(0); 1 + group_size]
  var blocks = [[u16(0); block_size]; group_blocks], headers = [u8(0); group_blocks]
  var at: Size = 0
  for start in 0..line.size by group_size {
    invariant at <= max_size(min(start, line.size))
    invariant blocks_end(out, sent, (min(start, line.size) + 63) / 64) == at
    invariant start >= line.size or errors[group_size] == error_at(sent, start - 1)

    size = min(line.size - start, group_size)
    errors[0] = errors[group_size]
    for i in 0..size {
      invariant every k in 0..i + 1 { errors[k] == error_at(sent, start + k - 1) }

      errors[1 + i] = line[start + i] -% predicted(parent[start + i], gain, biases[start + i])
    }

    for b in 0..size.ceil_div(block_size) {
      invariant every done in 0..b {
        is_block_of(blocks[done], headers[done], sent, start / block_size + done)
      }

      first = b * block_size
      count = min(size - first, block_size)
      headers[b] = choose_block(errors[first..first + 1 + block_size], count, edit blocks[b])
      proof chosen_is_block(
        blocks[b],
        headers[b],
        errors[first..first + 1 + block_size],
        count,
        sent,
        start / block_size + b,
      )
    }

    for b in 0..size.ceil_div(block_size) {
      invariant at <= max_size(start + b * block_size)
      invariant blocks_end(out, sent, start / block_size + b) == at

      count = min(size - b * block_size, block_size)
      spec before = out
      at = write_block(
        blocks[b],
        count,
        headers[b],
        at,
        edit out,
        proof_only(sent),
        proof_only(start / block_size + b),
      )
      proof format.blocks_stay(before, out, sent, start / block_size + b)
    }
  }

  at
}

// Writes a block and its header at `at`, and returns where they end.
inline fn write_block(
  block: Block,
  count: Count,
  header: u8,
  at: Size,
  edit out: [u8],
  errors: ProofOnly<List<u16>>,
  number: ProofOnly<Int>,
) -> Size {
  proved require at + 1 + rice.reach <= out.size
  proved require is_block_of(block, header, errors, number),
    count == min(errors.size - block_size * number, block_size)
  claim format.block_end(out, at, errors, number) == result
  claim result <= at + 1 + rice.max_block_bytes and out[..at] == (old out)[..at]
  claim never panics

  wanted = Int(header % differenced_flag)
  (shift, taken) = rice.write(block, count, wanted, edit out[at + 1..at + 1 + rice.reach])
  spec written = out[at + 1..at + 1 + rice.reach]
  out[at] = (header & differenced_flag) | u8(shift)
  proof block_format.block_stays(written, out[at + 1..], block[..count], shift)
  at + 1 + taken
}

// Fills a block with its errors or their differences, whichever are smaller, and returns its
// header. `errors` starts one column before the block.
inline fn choose_block(errors: [u16], count: Count, edit block: Block) -> u8 {
  require errors.size == 1 + block_size
  claim is_chosen(block, result, errors, count)

  var direct = [u16(0); block_size], differences = [u16(0); block_size]
  for i in 0..block_size {
    is_used = u16(i) < u16(count)
    direct[i] = if is_used { fold_sign(errors[i + 1]) } else { 0 }
    differences[i] = if is_used { fold_sign(errors[i + 1] -% errors[i]) } else { 0 }
  }

  direct_sum = rice.sum_of(direct)
  differences_sum = rice.sum_of(differences)
  is_differenced = differences_sum < direct_sum
  mask = u16(0) -% u16(Int(is_differenced))
  for i in 0..block_size { block[i] = (differences[i] & mask) | (direct[i] & ~mask) }

  // The mask picks one form whole. Saying so makes the proof much quicker.
  prove every i in 0..block_size {
    block[i] == if is_differenced { differences[i] } else { direct[i] }
  }

  shift = rice.shift_for(block, count, min(direct_sum, differences_sum))
  u8(shift + differenced_flag * Int(is_differenced))
}

// The input starts with a line of this many columns, which has these errors.
pub spec fn is_sent(input: [u8], errors: [u16], columns: Int) -> Bool {
  errors.size == columns and line_end(input, errors) is not none
}

// The line's first n samples have these errors. An empty parent or biases stand for zeros.
pub spec fn has_errors(
  line: [u16],
  parent: [u16],
  gain: i16,
  biases: [u16],
  errors: [u16],
  n: Int,
) -> Bool {
  n <= min(line.size, errors.size) and every x in 0..n {
    format.error_of(line[x], parent.get(x) else 0, gain, biases.get(x) else 0) == errors[x]
  }
}

// Restores the line at the start of `input`, and returns how many bytes it took. An empty parent or
// biases stand for zeros, so that the caller needs no memory for those.
pub simd fn read(input: [u8], parent: [u16], gain: i16, biases: [u16], edit line: [u16]) -> Size
    fails Unreadable {
  require parent.is_empty() or parent.size == line.size
  require biases.is_empty() or biases.size == line.size
  claim never panics
  claim terminates
  claim if succeeds { result <= input.size }
  claim every sent: List<u16> {
    if is_sent(input, sent, old line.size) {
      succeeds
        and result == line_end(input, sent)
        and has_errors(line, parent, gain, biases, sent, line.size)
    }
  }

  var errors = [u16(0); block_size], padded = [u8(0); rice.reach], left = u16(0)
  var at: Size = 0
  for start in 0..line.size by block_size {
    invariant at <= input.size
    invariant every sent: List<u16> {
      if is_sent(input, sent, line.size) {
        blocks_end(input, sent, (min(start, line.size) + 63) / 64) == at
          and has_errors(line, parent, gain, biases, sent, min(start, line.size))
          and (start >= line.size or left == error_at(sent, start - 1))
      }
    }

    count = min(line.size - start, block_size)
    spec block = start / block_size
    prove every sent: List<u16> {
      if is_sent(input, sent, line.size) { is_block_at(input, at, sent, block, count) }
    } by {
      format.has_earlier_blocks(input, sent, block + 1, (line.size + 63) / 64)
    }

    header = input.get(at) else fail Unreadable.truncated
    spec from = at
    at += 1 + read_numbers(header, input[at + 1..], count, edit padded, edit errors)
    prove every sent: List<u16> {
      if is_sent(input, sent, line.size) {
        format.block_end(input, from, sent, block) == at
          and errors[..count] == format.numbers_of(sent, block, header)
      }
    }

    spec numbers = errors
    restore_errors(header, left, edit errors)
    prove every sent: List<u16> {
      if is_sent(input, sent, line.size) {
        every i in 0..count { errors[i] == sent[start + i] }
      }
    } by {
      errors_are_restored(numbers, errors, header, left, sent, block, count)
    }

    left = errors[block_size - 1]
    (parent_block, bias_block) = (block_of(parent, start, count), block_of(biases, start, count))
    for i in 0..count {
      line[start + i] = errors[i] +% predicted(parent_block[i], gain, bias_block[i])
    }
  }

  at
}

// Returns how many bytes the block at the start of `input` takes, or fails, just as `read` would.
pub simd fn measure_block(input: [u8], count: Count) -> Size fails Unreadable {
  claim if succeeds { 1 <= result <= input.size }
  claim never panics
  claim terminates

  header = input.first() else fail Unreadable.truncated
  var padded = [u8(0); rice.reach], numbers = [u16(0); block_size]
  1 + read_numbers(header, input[1..], count, edit padded, edit numbers)
}

const zero_block: Block = [0; block_size]

inline fn block_of(values: [u16], start: Size, count: Count) -> [u16] {
  require values.is_empty() or start + count <= values.size

  if values.is_empty() { zero_block[..count] } else { values[start..start + count] }
}

// Reads the Rice block that follows a header, and returns how many bytes it took. `padded` is
// scratch space.
inline fn read_numbers(
  header: u8,
  input: [u8],
  count: Count,
  edit padded: [u8; rice.reach],
  edit numbers: Block,
) -> Size fails Unreadable {
  claim never panics
  claim if succeeds { result <= input.size }
  claim every sent: List<u16> {
    if sent.size == count and header < 64 and block_format.has_block(input, sent, header % 32) {
      succeeds and result == block_format.size(sent, header % 32) and numbers[..count] == sent
    }
  }

  prove if header < 64 { header & ~differenced_flag == header % 32 }
  shift = rice.Shift.of(Int(header & ~differenced_flag)) else fail Unreadable.malformed

  // The padding is 1 bits, so a block that's cut short seems too long and not endless.
  if input.size < rice.reach {
    padded.fill(0xff)
    padded[..input.size].copy_from(input)
  }

  bytes = if input.size < rice.reach { padded[..] } else { input }
  prove every sent: List<u16> {
    if block_format.has_block(input, sent, shift) { block_format.has_block(bytes, sent, shift) }
  } by {
    block_format.block_stays(input, bytes, sent, shift)
  }

  taken = rice.read(bytes, count, shift, edit numbers) else fail Unreadable.malformed
  if taken > input.size { fail Unreadable.truncated }
  taken
}

// Turns a block's numbers into errors, given the error to the left of it.
inline fn restore_errors(header: u8, left: u16, edit block: Block) {
  claim if header < 64 { are_errors_of(old block, block, header, left) }

  for i in 0..block_size { block[i] = unfold_sign(block[i]) }
  if (header & differenced_flag) != 0 { add_up(left, edit block) }
}

// Turns differences into running totals, in six vector steps and not 64 single ones.
inline fn add_up(first: u16, edit block: Block) {
  claim every i in 0..block_size {
    block[i] -% (if i == 0 { first } else { block[i - 1] }) == (old block)[i]
  }

  spec values = block
  add_from_left(1, edit block, proof_only(values))
  add_from_left(2, edit block, proof_only(values))
  add_from_left(4, edit block, proof_only(values))
  add_from_left(8, edit block, proof_only(values))
  add_from_left(16, edit block, proof_only(values))
  add_from_left(32, edit block, proof_only(values))
  spec totals = block
  prove every i in 0..block_size { totals[i] == total(values, i + 1) }
  for i in 0..block_size { block[i] +%= first }
}

inline fn add_from_left(distance: Count, edit block: Block, values: ProofOnly<Block>) {
  proved require are_totals(block, values, distance)
  claim are_totals(block, values, 2 * distance)

  var moved = [u16(0); block_size]
  for i in 0..block_size {
    moved[i] = if i >= distance { block[i - distance] } else { 0 }
  }

  for i in 0..block_size { block[i] +%= moved[i] }
}
