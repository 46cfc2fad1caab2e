// What radiation, or a very long flight, does to an encoder's counts.

pub table Count | bits: Int {
  frames        | 32
  lines_pushed  | 64
  lines_coded   | 64
}

pub type Spare = Int where 0 <= it < 2

// Flips a bit of the count itself, or of one of its spares.
pub fn upset_count(edit encoder: Encoder, count: Count, bit: Size, spare: Spare? = none) {
  mask = Int.wrap(u64(1) << bit)
  match (count, spare) {
    (:frames, none) => encoder.frame_number ^= u32(mask)
    (:frames, some(at)) => encoder.frame_number_spares[at] ^= u32(mask)
    (:lines_pushed, none) => encoder.next_band ^= mask
    (:lines_pushed, some(at)) => encoder.next_band_spares[at] ^= mask
    (:lines_coded, none) => encoder.coded ^= mask
    (:lines_coded, some(at)) => encoder.coded_spares[at] ^= mask
  }
}

pub fn skip_to(edit encoder: Encoder, number: u32) {
  (encoder.frame_number, encoder.frame_number_spares) = (number, [number; 2])
}
