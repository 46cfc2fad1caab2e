// Slow and obvious versions of the format, written from its description. They call nothing of the
// package's, so that a mistake can't be in both.

// Appends bits, lowest first, and pads them to a whole byte.
fn put_bits(bits: [Bool], edit out: List<u8>) {
  for i, bit in bits {
    if i % 8 == 0 { out.push(0) }
    if bit { out[out.size - 1] += u8(1) << (i % 8) }
  }
}

pub fn rice_block(numbers: [u16], shift: Int) -> List<u8> {
  var out = List<u8>()
  if shift == 17 { return out }
  for plane in 0..shift {
    put_bits(numbers.map(n => (Int(n) >> plane) % 2 == 1), edit out)
  }

  if shift == 16 { return out }

  quotients = numbers.map(n => Int(n) >> shift)
  put_bits(quotients.flat_map(q => List.filled(min(q, 13), false) + [true]), edit out)
  for quotient in quotients {
    if quotient >= 13 { out.put_le16(u16(quotient)) }
  }

  out
}
