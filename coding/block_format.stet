// What it means for bytes to hold a Rice block, as the top of rice.stet describes one.
//
// The writer and the reader are each proved against this. It uses none of their code or constants,
// so neither can drift from the format. It says nothing of the padding, which a reader ignores.

// Bits fill a byte from its lowest.
pub spec fn bit(bytes: [u8], position: Int) -> Bool {
  0 <= position < 8 * bytes.size and has_bit(bytes[position / 8], position % 8)
}

pub spec fn plane_bit(bytes: [u8], plane_size: Int, plane: Int, i: Int) -> Bool {
  bit(bytes, 8 * plane * plane_size + i)
}

pub spec fn plane_size(numbers: [u16]) -> Int { (numbers.size + 7) / 8 }

pub spec fn has_planes(bytes: [u8], numbers: [u16], planes: Int) -> Bool {
  every plane in 0..planes {
    every i, number in numbers {
      plane_bit(bytes, plane_size(numbers), plane, i) == has_bit(number, plane)
    }
  }
}
