// Rice codes for blocks of up to 64 numbers.
//
// A block has a shift, which splits each number into that many low bits and a quotient. The parts
// are kept apart, so that vector instructions can work on the whole block:
//
//   planes     for each low bit, lowest first, that bit of every number
//   quotients  for each number, as many 0 bits as its quotient, but at most 13, and then a 1 bit
//   escapes    each quotient of 13 or more, in two bytes, low byte first
//
// Bits fill a byte from its lowest. Each plane, and the quotients, are padded with zeros to a whole
// byte. A shift of 16 has planes alone, and `all_zero` stands for a block of zeros, with no bytes.
part proofs/rice

import masks
import ./block_format as format { code_bits, escape_bytes, plane_bit }

pub const block_size = 64

const raw_shift = 16
pub const all_zero = 17

// The codes of four quotients have to fit in a word beside seven pending bits.
const escape = 13
const max_quotient_words = escape + 1

// No block takes more than its sixteen planes would.
pub const max_block_bytes = 2 * block_size

// The bytes that `write` or `read` may touch: the longest form of each part, and one word more.
pub const reach = (raw_shift + max_quotient_words) * 8 + 2 * block_size + 8

pub type Block = [u16; block_size]
pub type Count = Int where 1 <= it <= block_size
pub type Shift = Int where 0 <= it <= all_zero

type Bytes64 = [u8; block_size]

pub inline fn sum_of(numbers: Block) -> u32 {
  claim every number in numbers { number <= result }

  var sum = u32(0)
  for i in 0..block_size { sum +%= u32(numbers[i]) }
  sum
}

// Returns the shift that suits a block with this sum. Numbers above eight times the mean are left
// to the escapes, so that one dead detector element doesn't lengthen the codes of its 63 neighbors.
pub inline fn shift_for(numbers: Block, count: Count, sum: u32) -> Shift {
  claim (result == all_zero) == (sum == 0)

  if sum == 0 { return all_zero }

  limit = u16(min(8 * Int(mean_of(sum, count)) + 8, 0xffff))
  var typical = [u16(0); block_size]
  for i in 0..block_size {
    typical[i] = if numbers[i] <= limit { numbers[i] } else { 0 }
  }

  min((mean_of(sum_of(typical), count) >> 1).bit_width(), raw_shift)
}

// A full block needs no division.
inline fn mean_of(sum: u32, count: Count) -> u32 {
  if count == block_size { sum / block_size } else { sum / u32(count) }
}

// The numbers after the first `count` are 0, and under `all_zero` so are the rest.
pub spec fn can_write(numbers: Block, count: Int, shift: Int) -> Bool {
  every i, number in numbers {
    if i >= count or shift == all_zero { number == 0 }
  }
}

// Writes the first `count` numbers, and returns the shift that it used and how many bytes it took.
// The shift is the one given, unless that would make the block grow.
pub inline fn write(numbers: Block, count: Count, shift: Shift, edit out: [u8]) -> (Shift, Size) {
  require out.size >= reach
  proved require can_write(numbers, count, shift)
  claim format.has_block(out, numbers[..count], result.0)
  claim result.1 == format.size(numbers[..count], result.0) and result.1 <= max_block_bytes
  claim never panics

  if shift == all_zero { return (all_zero, 0) }
  plane_size = (count + 7) / 8
  if shift < raw_shift {
    write_planes(numbers, shift, plane_size, edit out)
    size = write_quotients(numbers, count, shift, shift * plane_size, edit out)
    if size <= raw_shift * plane_size { return (shift, size) }
  }

  write_planes(numbers, raw_shift, plane_size, edit out)
  (raw_shift, raw_shift * plane_size)
}

// Planes are written eight at a time, which is faster than a loop whose length keeps changing. What
// follows the last one that's wanted overwrites the rest.
inline fn write_planes(numbers: Block, planes: Size, plane_size: Size, edit out: [u8]) {
  require plane_size <= 8, out.size >= reach
  claim every plane in 0..min(planes, raw_shift) {
    every i in 0..8 * plane_size {
      plane_bit(out, plane_size, plane, i) == has_bit(numbers[i], plane)
    }
  }

  var bytes = [u8(0); block_size]
  for i in 0..block_size { bytes[i] = u8.wrap(numbers[i]) }
  write_eight_planes(bytes, plane_size, edit out)
  if planes > 8 {
    for i in 0..block_size { bytes[i] = u8(numbers[i] >> 8) }
    write_eight_planes(bytes, plane_size, edit out[8 * plane_size..])
  }
}

inline fn write_eight_planes(bytes: Bytes64, plane_size: Size, edit out: [u8]) {
  require plane_size <= 8, out.size >= 64
  claim every plane in 0..8 {
    every i in 0..8 * plane_size {
      plane_bit(out, plane_size, plane, i) == has_bit(bytes[i], plane)
    }
  }

  for plane in 0..8 {
    invariant every done in 0..plane {
      every i in 0..8 * plane_size {
        plane_bit(out, plane_size, done, i) == has_bit(bytes[i], done)
      }
    }

    bit = u8(1) << plane
    out.store_le64(plane * plane_size, masks.bitmask_x64(i => (bytes[i] & bit) == bit))
  }
}

// Writes the quotients and the escapes at `start`, and returns where they end.
inline fn write_quotients(
  numbers: Block,
  count: Count,
  shift: Size,
  start: Size,
  edit out: [u8],
) -> Size {
  spec sent = numbers[..count]
  require shift < raw_shift, start <= raw_shift * 8, out.size >= reach
  proved require every i in count..block_size { numbers[i] == 0 }
  claim format.has_quotients(out, start, sent, shift)
  claim result == format.quotients_end(start, sent, shift)
  claim out[..start] == (old out)[..start]
  claim never panics

  var quotients = [u8(0); block_size]
  for i in 0..block_size { quotients[i] = u8(min(numbers[i] >> shift, escape)) }

  // Each zero that pads a short block adds a 1 bit, which is taken back here.
  bits = write_codes(quotients, start, edit out, proof_only(sent), proof_only(shift))
    - (block_size - count)
  prove every n in count..block_size + 1 {
    code_bits(sent, shift, n) == code_bits(sent, shift, count) + n - count
  }

  spec padded = out
  if count < block_size { clear_from(bits, edit out) }
  proof format.codes_stay(padded, out, start, sent, shift, count)

  spec with_codes = out
  end = write_escapes(numbers, count, quotients, shift, (bits + 7) >> 3, edit out)
  proof format.codes_stay(with_codes, out, start, sent, shift, count)
  end
}

// Writes all 64 codes at the byte `start`, and returns the bit at which they end.
inline fn write_codes(
  quotients: Bytes64,
  start: Size,
  edit out: [u8],
  numbers: ProofOnly<List<u16>>,
  shift: ProofOnly<Int>,
) -> Int {
  require start <= raw_shift * 8, out.size >= reach
  proved require are_clipped(quotients, numbers, shift)
  claim format.has_codes(out, start, numbers, shift, block_size)
  claim result == 8 * start + code_bits(numbers, shift, block_size)
  claim out[..start] == (old out)[..start]
  claim never panics

  (codes, lengths) = join_codes(quotients)
  var word = u64(0), pending = u32(0), at = start
  for i in 0..16 {
    invariant 8 * at + pending == 8 * start + code_bits(numbers, shift, 4 * i)

    // Each pass leaves all the codes so far in `out`, and those of its last byte in `word` too.
    invariant format.has_codes(out, start, numbers, shift, 4 * i)
      and holds_pending(out, at, word, pending)

    spec before = out
    append_bits(codes[i], lengths[i], edit word, edit pending, edit at, edit out)
    proof adds_four_codes(
      before,
      out,
      start,
      numbers,
      shift,
      quotients,
      4 * i,
      codes[i],
      lengths[i],
    )
  }

  8 * at + pending
}

// Each lane joins the codes of four quotients. The product's bytes say where their 1 bits go.
inline fn join_codes(quotients: Bytes64) -> ([u64; 16], [u32; 16]) {
  proved require every quotient in quotients { quotient <= escape }
  claim every i in 0..16 { is_joined(result.0[i], result.1[i], quotients, 4 * i) }

  var ends = [u32(0); 16], codes = [u64(0); 16]
  for i in 0..16 {
    ends[i] = (quotients.load_le32(4 * i) +% 0x0101_0100) *% 0x0101_0101
  }

  for i in 0..16 {
    end = u64(ends[i])
    codes[i] = bit_at(end) | bit_at(end >> 8) | bit_at(end >> 16) | bit_at(end >> 24)
  }

  var lengths = [u32(0); 16]
  for i in 0..16 { lengths[i] = ((ends[i] >> 24) & 63) + 1 }
  prove every i in 0..16 { is_joined(codes[i], lengths[i], quotients, 4 * i) } by {
    lane_is_joined(quotients, 4 * i, ends[i])
  }

  (codes, lengths)
}

// Writes `length` bits after the `pending` ones that the byte at `at` has, which `word` holds too.
inline fn append_bits(
  bits: u64,
  length: u32,
  edit word: u64,
  edit pending: u32,
  edit at: Size,
  edit out: [u8],
) {
  spec from = 8 * old at + old pending
  proved require pending < 8, length <= 56, at + 8 <= out.size
  proved require holds_pending(out, at, word, pending),
    every k in Int(length)..64 { not has_bit(bits, k) }
  claim pending < 8 and 8 * at + pending == from + length and holds_pending(out, at, word, pending)
  claim every position in 0..from + length {
    format.bit(out, position)
      == if position < from {
        format.bit(old out, position)
      } else {
        has_bit(bits, position - from)
      }
  }

  claim out[..old at] == (old out)[..old at]

  word |= bits <<% Int(pending)
  out.store_le64(at, word)
  prove every k in 0..64 { format.bit(out, 8 * at + k) == has_bit(word, k) }
  filled = pending + length
  at += filled >> 3
  word >>= Int(filled & 56)
  pending = filled & 7
}

// Clears this bit, and the rest of its byte.
inline fn clear_from(position: Int, edit out: [u8]) {
  proved require 0 <= position < 8 * out.size
  claim every earlier in 0..position { format.bit(out, earlier) == format.bit(old out, earlier) }
  claim out[..position / 8] == (old out)[..position / 8]

  out[position >> 3] &= (u8(1) << (position & 7)) - 1
}

// Writes the escapes at `start`, and returns where they end.
inline fn write_escapes(
  numbers: Block,
  count: Count,
  quotients: Bytes64,
  shift: Size,
  start: Int,
  edit out: [u8],
) -> Size {
  spec sent = numbers[..count]
  proved require shift < raw_shift, 0 <= start, start + 2 * block_size <= out.size
  proved require are_clipped(quotients, sent, shift)
  claim format.has_escapes(out, start, sent, shift, count)
  claim result == start + escape_bytes(sent, shift, count)
  claim out[..start] == (old out)[..start]
  claim never panics
  claim terminates

  var escapes = masks.bitmask_x64(i => quotients[i] == escape), at = start
  spec var done = 0
  while escapes != 0 {
    invariant 0 <= done <= count and at == start + escape_bytes(sent, shift, done)
    invariant format.has_escapes(out, start, sent, shift, done)
    decreases count - done

    spec next = masks.first_set_bit(escapes)
    proof next_escape(escapes, sent, shift, done)
    proof format.escapes_grow(sent, shift, next)
    out.store_le16(at, numbers[masks.first_set_bit(escapes)] >> shift)
    escapes = masks.clear_first_set_bit(escapes)
    at += 2
    spec done = next + 1
  }

  proof next_escape(escapes, sent, shift, done)
  at
}

// Returns a word with one bit set, whose position is in the lowest byte of `positions`.
inline fn bit_at(positions: u64) -> u64 { u64(1) << Int(positions & 63) }

// Reads `count` numbers, and returns how many bytes they took, or none if the quotients never end.
// The rest of `numbers` means nothing. Damage that gives other numbers is for a checksum to catch.
pub inline fn read(input: [u8], count: Count, shift: Shift, edit numbers: Block) -> Size? {
  require input.size >= reach
  claim every sent: List<u16> {
    if sent.size == count and format.has_block(input, sent, shift) {
      result == format.size(sent, shift) and numbers[..count] == sent
    }
  }

  claim never panics
  claim terminates

  if shift == all_zero {
    numbers.fill(0)
    return 0
  }

  plane_size = (count + 7) / 8
  read_low_bits(input, shift, plane_size, edit numbers)
  if shift == raw_shift {
    prove every sent: List<u16> {
      if are_low_bits(numbers, sent, shift) {
        every i, number in sent { numbers[i] == number }
      }
    } by {
      prove every i, number in sent { numbers[i] == number } by { joins(number, numbers[i], shift) }
    }

    return raw_shift * plane_size
  }

  read_quotients(input, count, shift, shift * plane_size, edit numbers)
}

inline fn read_low_bits(input: [u8], planes: Size, plane_size: Size, edit numbers: Block) {
  require planes <= raw_shift, plane_size <= 8, input.size >= reach
  claim every i in 0..block_size {
    every plane in 0..raw_shift {
      has_bit(numbers[i], plane) == (plane < planes and plane_bit(input, plane_size, plane, i))
    }
  }

  low = read_planes(input, 0, min(planes, 8), plane_size)
  for i in 0..block_size { numbers[i] = u16(low[i]) }
  if planes > 8 {
    high = read_planes(input, 8, planes, plane_size)
    for i in 0..block_size { numbers[i] |= u16(high[i]) << 8 }
  }
}

inline fn read_planes(input: [u8], first: Size, end: Size, plane_size: Size) -> Bytes64 {
  require end <= raw_shift, plane_size <= 8, input.size >= reach
  claim every i in 0..block_size {
    every k in 0..8 {
      has_bit(result[i], k) == (first + k < end and plane_bit(input, plane_size, first + k, i))
    }
  }

  var bytes = [u8(0); block_size]
  for plane in reverse first..end {
    invariant every i in 0..block_size {
      every k in 0..8 {
        has_bit(bytes[i], k) == (plane + k < end and plane_bit(input, plane_size, plane + k, i))
      }
    }

    shift_in(input, plane * plane_size, edit bytes)
  }

  bytes
}

// Doubles each byte, and adds its bit of the plane that's at `start`.
inline fn shift_in(input: [u8], start: Size, edit bytes: Bytes64) {
  require start + 8 <= input.size
  claim every i in 0..block_size {
    bytes[i] == (2 * (old bytes)[i] + Int(format.bit(input, 8 * start + i))) % 256
  }

  word = input.load_le64(start).le_bytes()
  for i in 0..block_size {
    bit = u8(1) << (i % 8)
    bytes[i] = bytes[i] +% bytes[i] -% (if (word[i / 8] & bit) == bit { 0xff } else { 0 })
  }
}

// For each byte, the positions of its 1 bits, a byte to each.
const one_positions: List<u64> = List.filled_by(256, byte => one_positions_of(u8(byte)))

// The build checks the whole table, for the proofs.
const are_positions_right: Bool = every byte in 0..256 { lists_ones(one_positions[byte], u8(byte)) }

fn lists_ones(positions: u64, byte: u8) -> Bool {
  positions & ~0x0707_0707_0707_0707 == 0 and every k in 0..8 {
    (byte >> k) & 1 == 0
      or (positions >> (8 * (byte & ((u8(1) << k) - 1)).count_ones())) & 0xff == k
  }
}

fn one_positions_of(byte: u8) -> u64 {
  var positions = u64(0)
  for bit in reverse 0..8 {
    if (byte >> bit) & 1 == 1 { positions = (positions <<% 8) | u64(bit) }
  }

  positions
}

// Adds the quotients at `start` to the low bits in `numbers`, and returns where the block ends.
inline fn read_quotients(
  input: [u8],
  count: Count,
  shift: Size,
  start: Size,
  edit numbers: Block,
) -> Size? {
  require shift < raw_shift, start <= raw_shift * 8, input.size >= reach
  claim every sent: List<u16> {
    if sent.size == count
        and format.has_quotients(input, start, sent, shift)
        and are_low_bits(old numbers, sent, shift) {
      result == format.quotients_end(start, sent, shift) and numbers[..count] == sent
    }
  }

  claim never panics
  claim terminates

  var ones = [u8(0xff); 1 + 2 * block_size]
  words = find_ones(input, count, start, edit ones)
  prove every sent: List<u16> {
    if sent.size == count and format.has_codes(input, start, sent, shift, count) {
      words == (code_bits(sent, shift, count) + 63) / 64 and are_code_ends(ones, sent, shift)
    }
  } by {
    ones_end_the_codes(input, start, sent, shift, ones, words)
  }

  at = start + 8 * ((try words) - 1) + Int(ones[count] % 64) / 8 + 1

  var quotients = [u8(0); block_size]
  for i in 0..block_size { quotients[i] = ones[i + 1] -% ones[i] -% 1 }
  prove every sent: List<u16> {
    if sent.size == count and format.has_codes(input, start, sent, shift, count) {
      at == format.escapes_start(start, sent, shift)
        and every i in 0..count { quotients[i] == format.zeros(sent, shift, i) }
    }
  }

  var escapes = masks.bitmask_x64(i => quotients[i] == escape)
  escapes &= u64.max_value() >> (block_size - count)
  for i in 0..block_size {
    numbers[i] |= u16(if quotients[i] == escape { 0 } else { quotients[i] }) <<% shift
  }

  prove every sent: List<u16> {
    if sent.size == count
        and format.has_codes(input, start, sent, shift, count)
        and are_low_bits(old numbers, sent, shift) {
      are_escapes_left(escapes, sent, shift, 0) and lacks_only_escapes(numbers, sent, shift, 0)
    }
  } by {
    prove every i in 0..count {
      if quotients[i] != escape { numbers[i] == sent[i] }
    } by {
      joins(sent[i], (old numbers)[i], shift)
    }
  }

  read_escapes(input, escapes, shift, at, edit numbers)
}

// Lists the 1 bits from `start` a word at a time, and returns how many words have `count` of them.
inline fn find_ones(
  input: [u8],
  count: Count,
  start: Size,
  edit ones: [u8; 1 + 2 * block_size],
) -> Size? {
  proved require start <= raw_shift * 8, input.size >= reach, ones[0] == 0xff
  claim if result is some(words) {
    1 <= words <= max_quotient_words
      and ones_in(input, start, 64 * (words - 1)) < count <= ones_in(input, start, 64 * words)
      and lists_positions(ones, input, start, 64 * words)
  } else {
    ones_in(input, start, 64 * max_quotient_words) < count
  }

  claim never panics
  claim terminates

  var found = 0, words = 0
  while found < count {
    invariant 0 <= words <= max_quotient_words and found == ones_in(input, start, 64 * words)
    decreases max_quotient_words - words

    if words == max_quotient_words { return none }
    offset = u64(words % 4) * 0x4040_4040_4040_4040
    for i in 0..8 {
      invariant found == ones_in(input, start, 64 * words + 8 * i) and found < count + 8 * i
      invariant lists_positions(ones, input, start, 64 * words + 8 * i)

      byte = input[start + 8 * words + i]
      spec before = ones
      ones.store_le64(1 + found, one_positions[byte] +% offset +% u64(i) * 0x0808_0808_0808_0808)
      proof lists_a_byte(before, ones, input, start, words, i)
      found += byte.count_ones()
    }

    words += 1
  }

  words
}

// Adds the escapes at `start` to the numbers that `mask` has bits for, and returns where they end.
inline fn read_escapes(
  input: [u8],
  mask: u64,
  shift: Size,
  start: Int,
  edit numbers: Block,
) -> Size {
  proved require shift < raw_shift, 0 <= start, start + 2 * block_size <= input.size
  claim every sent: List<u16> {
    if awaits_escapes(input, mask, shift, start, old numbers, sent) {
      result == start + escape_bytes(sent, shift, sent.size) and numbers[..sent.size] == sent
    }
  }

  claim never panics
  claim terminates

  var escapes = mask, at = start
  spec var done = 0
  while escapes != 0 {
    invariant 0 <= done <= 64 and start <= at <= start + 2 * done
    invariant every i in 0..done { not has_bit(escapes, i) }
    invariant every sent: List<u16> {
      if awaits_escapes(input, mask, shift, start, old numbers, sent) {
        done <= sent.size
          and at == start + escape_bytes(sent, shift, done)
          and are_escapes_left(escapes, sent, shift, done)
          and lacks_only_escapes(numbers, sent, shift, done)
      }
    }

    decreases 64 - done

    spec next = masks.first_set_bit(escapes)
    spec (before, left) = (numbers, escapes)
    numbers[masks.first_set_bit(escapes)] |= input.load_le16(at) <<% shift
    escapes = masks.clear_first_set_bit(escapes)
    prove every sent: List<u16> {
      if awaits_escapes(input, mask, shift, start, old numbers, sent) {
        next < sent.size
          and at + 2 == start + escape_bytes(sent, shift, next + 1)
          and are_escapes_left(escapes, sent, shift, next + 1)
          and lacks_only_escapes(numbers, sent, shift, next + 1)
      }
    } by {
      next_escape(left, sent, shift, done)
      prove input.load_le16(at) == sent[next] >> shift
      joins(sent[next], before[next], shift)
    }

    at += 2
    spec done = next + 1
  }

  prove every sent: List<u16> {
    if awaits_escapes(input, mask, shift, start, old numbers, sent) {
      at == start + escape_bytes(sent, shift, sent.size) and numbers[..sent.size] == sent
    }
  } by {
    next_escape(escapes, sent, shift, done)
  }

  at
}
