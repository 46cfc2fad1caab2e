// The lemmas for writing and reading a Rice block.
part of rice

proof fn lane_is_joined(quotients: Bytes64, first: Int, ends: u32) {
  require 0 <= first <= block_size - 4, every quotient in quotients { quotient <= escape }
  require ends == (quotients.load_le32(first) +% 0x0101_0100) *% 0x0101_0101

  end = u64(ends)
  claim is_joined(
    bit_at(end) | bit_at(end >> 8) | bit_at(end >> 16) | bit_at(end >> 24),
    ((ends >> 24) & 63) + 1,
    quotients,
    first,
  )

  product_adds_up(
    quotients[first],
    quotients[first + 1],
    quotients[first + 2],
    quotients[first + 3],
    quotients.load_le32(first),
    ends,
  )
}

proof fn product_adds_up(a: u8, b: u8, c: u8, d: u8, lane: u32, ends: u32) {
  require a <= escape, b <= escape, c <= escape, d <= escape
  require lane == a + 0x100 * b + 0x1_0000 * c + 0x100_0000 * d
  require ends == (lane +% 0x0101_0100) *% 0x0101_0101
  claim ends & 63 == a, (ends >> 8) & 63 == a + b + 1
  claim (ends >> 16) & 63 == a + b + c + 2, (ends >> 24) & 63 == a + b + c + d + 3
}

proof fn adds_four_codes(
  before: [u8],
  after: [u8],
  start: Int,
  numbers: [u16],
  shift: Int,
  quotients: Bytes64,
  first: Int,
  word: u64,
  length: Int,
) {
  from = 8 * start + code_bits(numbers, shift, first)

  require start >= 0,
    are_clipped(quotients, numbers, shift),
    is_joined(word, length, quotients, first)
  require format.has_codes(before, start, numbers, shift, first)
  require every position in 0..from + length {
    format.bit(after, position)
      == if position < from { format.bit(before, position) } else { has_bit(word, position - from) }
  }

  claim code_bits(numbers, shift, first + 4) == code_bits(numbers, shift, first) + length
  claim format.has_codes(after, start, numbers, shift, first + 4)

  format.codes_stay(before, after, start, numbers, shift, first)
  prove every i in first..first + 4 {
    code_bits(numbers, shift, i + 1) == code_bits(numbers, shift, i) + quotients[i] + 1
  }

  unfold code_bits(numbers, shift, first + 4) 4
  prove format.has_codes(after, start, numbers, shift, first + 1)
  prove format.has_codes(after, start, numbers, shift, first + 2)
  prove format.has_codes(after, start, numbers, shift, first + 3)
}

// The mask's lowest bit is the next escape, and the numbers before it have none.
proof fn next_escape(mask: u64, numbers: [u16], shift: Int, done: Int) {
  next = min(masks.first_set_bit(mask), numbers.size)

  require 0 <= done <= numbers.size <= block_size, are_escapes_left(mask, numbers, shift, done)

  claim done <= next and every i in done..next { format.quotient(numbers, shift, i) < escape }
  claim escape_bytes(numbers, shift, next) == escape_bytes(numbers, shift, done)
  claim if mask != 0 {
    next < numbers.size
      and format.quotient(numbers, shift, next) >= escape
      and escape_bytes(numbers, shift, next + 1) == escape_bytes(numbers, shift, done) + 2
      and are_escapes_left(masks.clear_first_set_bit(mask), numbers, shift, next + 1)
  }

  prove every i in done..next {
    not has_bit(mask, i) and format.quotient(numbers, shift, i) < escape
  }

  prove every i in done..next + 1 {
    escape_bytes(numbers, shift, i) == escape_bytes(numbers, shift, done)
  }
}
