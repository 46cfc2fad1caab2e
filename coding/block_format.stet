// What it means for bytes to hold a Rice block, as the top of rice.stet describes one.
//
// The writer and the reader are each proved against this. It uses none of their code or constants,
// so neither can drift from the format. It says nothing of the padding, which a reader ignores.

// Bits fill a byte from its lowest.
pub spec fn bit(bytes: [u8], position: Int) -> Bool {
  0 <= position < 8 * bytes.size and has_bit(bytes[position / 8], position % 8)
}

pub spec fn plane_bit(bytes: [u8], plane_size: Int, plane: Int, i: Int) -> Bool {
  bit(bytes, 8 * plane * plane_size + i)
}

pub spec fn plane_size(numbers: [u16]) -> Int { (numbers.size + 7) / 8 }

pub spec fn has_planes(bytes: [u8], numbers: [u16], planes: Int) -> Bool {
  every plane in 0..planes {
    every i, number in numbers {
      plane_bit(bytes, plane_size(numbers), plane, i) == has_bit(number, plane)
    }
  }
}

// A short block is taken to go on with zeros.
pub spec fn quotient(numbers: [u16], shift: Int, i: Int) -> u16 {
  if 0 <= i < numbers.size and 0 <= shift < 16 { numbers[i] >> shift } else { 0 }
}

// How many 0 bits a number's code has.
pub spec fn zeros(numbers: [u16], shift: Int, i: Int) -> Int {
  min(quotient(numbers, shift, i), 13)
}

// How many bits the codes of the first n numbers take.
pub spec fn code_bits(numbers: [u16], shift: Int, n: Int) -> Int {
  claim if n >= 0 { n <= result <= 14 * n }

  if n <= 0 {
    0
  } else {
    code_bits(numbers, shift, n - 1) + zeros(numbers, shift, n - 1) + 1
  }
}

// The codes of the first n numbers begin at the byte `start`.
pub spec fn has_codes(bytes: [u8], start: Int, numbers: [u16], shift: Int, n: Int) -> Bool {
  every i in 0..n {
    every at in code_bits(numbers, shift, i)..code_bits(numbers, shift, i + 1) {
      bit(bytes, 8 * start + at) == (at + 1 == code_bits(numbers, shift, i + 1))
    }
  }
}

// How many bytes the escapes of the first n numbers take.
pub spec fn escape_bytes(numbers: [u16], shift: Int, n: Int) -> Int {
  claim if n >= 0 { 0 <= result <= 2 * n }

  if n <= 0 { return 0 }
  escape_bytes(numbers, shift, n - 1) + if quotient(numbers, shift, n - 1) >= 13 { 2 } else { 0 }
}

// The escapes of the first n numbers begin at the byte `start`.
pub spec fn has_escapes(bytes: [u8], start: Int, numbers: [u16], shift: Int, n: Int) -> Bool {
  every i in 0..n {
    if quotient(numbers, shift, i) >= 13 {
      bytes.le16(start + escape_bytes(numbers, shift, i)) == quotient(numbers, shift, i)
    }
  }
}

pub spec fn escapes_start(start: Int, numbers: [u16], shift: Int) -> Int {
  start + (code_bits(numbers, shift, numbers.size) + 7) / 8
}

pub spec fn quotients_end(start: Int, numbers: [u16], shift: Int) -> Int {
  escapes_start(start, numbers, shift) + escape_bytes(numbers, shift, numbers.size)
}

pub spec fn has_quotients(bytes: [u8], start: Int, numbers: [u16], shift: Int) -> Bool {
  has_codes(bytes, start, numbers, shift, numbers.size)
    and has_escapes(bytes, escapes_start(start, numbers, shift), numbers, shift, numbers.size)
}

// How many bytes the block takes.
pub spec fn size(numbers: [u16], shift: Int) -> Int {
  claim if shift >= 0 { result >= 0 }

  if shift == 17 { return 0 }
  planes_end = shift * plane_size(numbers)
  if shift == 16 { planes_end } else { quotients_end(planes_end, numbers, shift) }
}

// The bytes start with a block of these numbers.
pub spec fn has_block(bytes: [u8], numbers: [u16], shift: Int) -> Bool {
  opaque

  claim if result { 0 <= shift <= 17 and size(numbers, shift) <= bytes.size }

  if shift == 17 {
    return every number in numbers { number == 0 }
  }

  0 <= shift <= 16
    and size(numbers, shift) <= bytes.size
    and has_planes(bytes, numbers, shift)
    and (shift == 16 or has_quotients(bytes, shift * plane_size(numbers), numbers, shift))
}

pub proof fn escapes_grow(numbers: [u16], shift: Int, n: Int) {
  claim every i in 0..n + 1 {
    escape_bytes(numbers, shift, i) <= escape_bytes(numbers, shift, n)
  }

  claim every i in 0..n {
    if quotient(numbers, shift, i) >= 13 {
      escape_bytes(numbers, shift, i) + 2 <= escape_bytes(numbers, shift, n)
    }
  }
}

// The first n codes depend on no later bits.
pub proof fn codes_stay(a: [u8], b: [u8], start: Int, numbers: [u16], shift: Int, n: Int) {
  require has_codes(a, start, numbers, shift, n)
  require every at in 8 * start..8 * start + code_bits(numbers, shift, n) {
    bit(a, at) == bit(b, at)
  }

  claim has_codes(b, start, numbers, shift, n)
}

pub proof fn planes_stay(a: [u8], b: [u8], numbers: [u16], planes: Int) {
  end = planes * plane_size(numbers)

  require has_planes(a, numbers, planes),
    0 <= planes,
    end <= a.size,
    end <= b.size,
    a[..end] == b[..end]

  claim has_planes(b, numbers, planes)
}

// A block depends on no later bytes.
pub proof fn block_stays(a: [u8], b: [u8], numbers: [u16], shift: Int) {
  end = size(numbers, shift)

  require has_block(a, numbers, shift), 0 <= end <= a.size, a[..end].is_prefix_of(b)

  claim has_block(b, numbers, shift)

  unfold has_block(a, numbers, shift)
  unfold has_block(b, numbers, shift)
  if shift < 17 { planes_stay(a, b, numbers, shift) }
  if shift < 16 {
    codes_stay(a, b, shift * plane_size(numbers), numbers, shift, numbers.size)
  }
}
