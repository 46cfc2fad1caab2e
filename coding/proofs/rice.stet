// The lemmas for writing and reading a Rice block.
part of rice

spec fn are_clipped(quotients: Bytes64, numbers: [u16], shift: Int) -> Bool {
  every i in 0..block_size { quotients[i] == format.zeros(numbers, shift, i) }
}

// The word has the codes of the four quotients from `first`, and they take `length` bits.
spec fn is_joined(word: u64, length: Int, quotients: Bytes64, first: Int) -> Bool {
  if not (0 <= first <= block_size - 4) { return false }
  a = Int(quotients[first])
  b = a + 1 + quotients[first + 1]
  c = b + 1 + quotients[first + 2]
  d = c + 1 + quotients[first + 3]
  length == d + 1
    and every k in 0..64 { has_bit(word, k) == (k == a or k == b or k == c or k == d) }
}

proof fn lane_is_joined(quotients: Bytes64, first: Int, ends: u32) {
  require 0 <= first <= block_size - 4, every quotient in quotients { quotient <= escape }
  require ends == (quotients.load_le32(first) +% 0x0101_0100) *% 0x0101_0101

  end = u64(ends)
  claim is_joined(
    bit_at(end) | bit_at(end >> 8) | bit_at(end >> 16) | bit_at(end >> 24),
    ((ends >> 24) & 63) + 1,
    quotients,
    first,
  )
}

// The word is the first `pending` bits of the byte at `at`.
spec fn holds_pending(out: [u8], at: Int, word: u64, pending: Int) -> Bool {
  every k in 0..64 {
    has_bit(word, k) == (k < pending and format.bit(out, 8 * at + k))
  }
}

proof fn adds_four_codes(
  before: [u8],
  after: [u8],
  start: Int,
  numbers: [u16],
  shift: Int,
  quotients: Bytes64,
  first: Int,
  word: u64,
  length: Int,
) {
  from = 8 * start + code_bits(numbers, shift, first)

  require start >= 0,
    are_clipped(quotients, numbers, shift),
    is_joined(word, length, quotients, first)
  require format.has_codes(before, start, numbers, shift, first)
  require every position in 0..from + length {
    format.bit(after, position)
      == if position < from { format.bit(before, position) } else { has_bit(word, position - from) }
  }

  claim code_bits(numbers, shift, first + 4) == code_bits(numbers, shift, first) + length
  claim format.has_codes(after, start, numbers, shift, first + 4)

  format.codes_stay(before, after, start, numbers, shift, first)
}

// The mask has a bit for each escaped number after the first `done`.
spec fn are_escapes_left(mask: u64, numbers: [u16], shift: Int, done: Int) -> Bool {
  every i in 0..64 {
    has_bit(mask, i) == (i >= done and format.quotient(numbers, shift, i) >= 13)
  }
}

// The mask's lowest bit is the next escape, and the numbers before it have none.
proof fn next_escape(mask: u64, numbers: [u16], shift: Int, done: Int) {
  next = min(masks.first_set_bit(mask), numbers.size)

  require 0 <= done <= numbers.size <= block_size, are_escapes_left(mask, numbers, shift, done)

  claim done <= next and every i in done..next { format.quotient(numbers, shift, i) < escape }
  claim escape_bytes(numbers, shift, next) == escape_bytes(numbers, shift, done)
  claim if mask != 0 {
    next < numbers.size
      and format.quotient(numbers, shift, next) >= escape
      and escape_bytes(numbers, shift, next + 1) == escape_bytes(numbers, shift, done) + 2
      and are_escapes_left(masks.clear_first_set_bit(mask), numbers, shift, next + 1)
  }
}

// `low` is the number without its quotient.
spec fn is_low(low: u16, number: u16, shift: Int) -> Bool {
  every plane in 0..16 {
    has_bit(low, plane) == (plane < shift and has_bit(number, plane))
  }
}

spec fn are_low_bits(numbers: Block, sent: [u16], shift: Int) -> Bool {
  sent.size <= block_size and every i, number in sent { is_low(numbers[i], number, shift) }
}

// The numbers are right, except that each escaped one after the first `done` lacks its quotient.
spec fn lacks_only_escapes(numbers: Block, sent: [u16], shift: Int, done: Int) -> Bool {
  sent.size <= block_size and every i, number in sent {
    if i >= done and format.quotient(sent, shift, i) >= escape {
      is_low(numbers[i], number, shift)
    } else {
      numbers[i] == number
    }
  }
}

spec fn awaits_escapes(
  input: [u8],
  mask: u64,
  shift: Int,
  start: Int,
  numbers: Block,
  sent: [u16],
) -> Bool {
  lacks_only_escapes(numbers, sent, shift, 0)
    and are_escapes_left(mask, sent, shift, 0)
    and format.has_escapes(input, start, sent, shift, sent.size)
}

// A number is its low bits and its quotient.
proof fn joins(number: u16, low: u16, shift: Int) {
  require 0 <= shift <= 16, is_low(low, number, shift)
  claim if shift == 16 {
    low == number
  } else {
    low | ((number >> shift) <<% shift) == number
  } by bits
}

// How many of the first n bits from the byte `start` are 1.
spec fn ones_in(input: [u8], start: Int, n: Int) -> Int {
  claim if n >= 0 { 0 <= result <= n }

  if n <= 0 {
    0
  } else {
    ones_in(input, start, n - 1) + Int(format.bit(input, 8 * start + n - 1))
  }
}

// `ones` has the position of each 1 bit among the first n, modulo 256, after one that stands before
// the first.
spec fn lists_positions(ones: [u8], input: [u8], start: Int, n: Int) -> Bool {
  ones.get(0) == 0xff and every at in 0..n {
    if format.bit(input, 8 * start + at) {
      ones.get(1 + ones_in(input, start, at)) is some(listed) and listed == at % 256
    }
  }
}

proof fn ones_grow(input: [u8], start: Int, n: Int) {
  claim every at in 0..n {
    ones_in(input, start, at) + Int(format.bit(input, 8 * start + at)) <= ones_in(input, start, n)
  }
}

spec fn ones_below(byte: u8, k: Int) -> Int {
  require 0 <= k <= 8

  (byte & u8((1 << k) - 1)).count_ones()
}

proof fn counts_a_bit(byte: u8, k: Int) {
  require 0 <= k < 8
  claim ones_below(byte, k + 1) == ones_below(byte, k) + Int(has_bit(byte, k)) by bits
  claim ones_below(byte, 0) == 0,
    ones_below(byte, 8) == byte.count_ones(),
    0 <= ones_below(byte, k) <= k,
    byte.count_ones() <= 8 by bits
}

proof fn counts_a_byte(input: [u8], start: Int, n: Int, k: Int) {
  require 0 <= start, 0 <= n, start + n < input.size, 0 <= k <= 8
  decreases k
  claim ones_in(input, start, 8 * n + k)
    == ones_in(input, start, 8 * n) + ones_below(input[start + n], k)

  if k > 0 { counts_a_byte(input, start, n, k - 1) }
}

// No sum carries from one byte of the word into the next.
proof fn moves_positions(positions: u64, quarter: u64, i: u64, j: Int) {
  require positions & ~0x0707_0707_0707_0707 == 0, quarter < 4, i < 8, 0 <= j < 8

  word = positions +% u64(quarter * 0x4040_4040_4040_4040) +% u64(i * 0x0808_0808_0808_0808)
  claim (word >> (8 * j)) & 0xff == ((positions >> (8 * j)) & 0xff) + 64 * quarter + 8 * i by bits
}

proof fn loaded_byte(bytes: [u8], at: Int, j: Int) {
  require 0 <= at, at + 8 <= bytes.size, 0 <= j < 8
  claim bytes[at + j] == (bytes.load_le64(at) >> (8 * j)) & 0xff
}

proof fn lists_a_byte(before: [u8], after: [u8], input: [u8], start: Int, words: Int, i: Int) {
  n = 8 * words + i
  found = ones_in(input, start, 8 * n)

  require 0 <= start, 0 <= words, 0 <= i < 8, start + n < input.size
  require lists_positions(before, input, start, 8 * n)
  require after.size == before.size,
    found + 9 <= after.size,
    every j in 0..1 + found { after[j] == before[j] }
  require after.load_le64(1 + found)
    == one_positions[input[start + n]]
      +% u64((words % 4) * 0x4040_4040_4040_4040)
      +% u64(i * 0x0808_0808_0808_0808)

  claim ones_in(input, start, 8 * n + 8) == found + input[start + n].count_ones() <= found + 8
  claim lists_positions(after, input, start, 8 * n + 8)

  byte = input[start + n]
  prove are_positions_right
  prove lists_ones(one_positions[byte], byte)
  counts_a_bit(byte, 0)
  counts_a_byte(input, start, n, 8)
  ones_grow(input, start, 8 * n)
  prove every at in 8 * n..8 * n + 8 {
    if format.bit(input, 8 * start + at) {
      after.get(1 + ones_in(input, start, at)) is some(listed) and listed == at % 256
    }
  } by {
    k = at - 8 * n
    counts_a_byte(input, start, n, k)
    counts_a_bit(byte, k)
    prove has_bit(byte, k)
    prove (one_positions[byte] >> (8 * ones_below(byte, k))) & 0xff == k
    moves_positions(one_positions[byte], u64(words % 4), u64(i), ones_below(byte, k))
    loaded_byte(after, 1 + found, ones_below(byte, k))
  }
}

// Each code has one 1 bit, which is its last.
proof fn counts_codes(input: [u8], start: Int, numbers: [u16], shift: Int, n: Int) {
  require format.has_codes(input, start, numbers, shift, numbers.size), 0 <= n <= numbers.size
  decreases n

  end = code_bits(numbers, shift, n)
  claim ones_in(input, start, end) == n
  claim if n > 0 {
    ones_in(input, start, end - 1) == n - 1 and format.bit(input, 8 * start + end - 1)
  }

  if n > 0 {
    counts_codes(input, start, numbers, shift, n - 1)
    first = code_bits(numbers, shift, n - 1)
    prove every at in first..end { ones_in(input, start, at) == n - 1 }
  }
}

spec fn are_code_ends(ones: [u8], numbers: [u16], shift: Int) -> Bool {
  numbers.size < ones.size
    and every n in 0..numbers.size + 1 { ones[n] == (code_bits(numbers, shift, n) + 255) % 256 }
}

proof fn ones_end_the_codes(
  input: [u8],
  start: Int,
  numbers: [u16],
  shift: Int,
  ones: [u8],
  found_words: Size?,
) {
  count = numbers.size

  require 1 <= count <= block_size,
    count < ones.size,
    format.has_codes(input, start, numbers, shift, count)
  require if found_words is some(words) {
    1 <= words
      and ones_in(input, start, 64 * (words - 1)) < count <= ones_in(input, start, 64 * words)
      and lists_positions(ones, input, start, 64 * words)
  } else {
    ones_in(input, start, 64 * max_quotient_words) < count
  }

  claim found_words == (code_bits(numbers, shift, count) + 63) / 64
    and are_code_ends(ones, numbers, shift)

  end = code_bits(numbers, shift, count)
  counts_codes(input, start, numbers, shift, count)
  ones_grow(input, start, 64 * max_quotient_words)
  if found_words is some(words) {
    ones_grow(input, start, 64 * (words - 1))
    ones_grow(input, start, end - 1)
    prove every n in 1..count + 1 { ones[n] == (code_bits(numbers, shift, n) + 255) % 256 } by {
      counts_codes(input, start, numbers, shift, n)
    }
  }
}
