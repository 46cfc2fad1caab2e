// What radiation does to an encoder in memory.

pub table Count | bits: Int {
  frames        | 32
  lines_pushed  | 64
  lines_coded   | 64
}

pub fn upset_count(edit encoder: Encoder, count: Count, bit: Size) {
  match count {
    :frames => encoder.frame_number ^= u32(1) << bit
    :lines_pushed => encoder.next_band ^= Int.wrap(u64(1) << bit)
    :lines_coded => encoder.coded ^= Int.wrap(u64(1) << bit)
  }
}
