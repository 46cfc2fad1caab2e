// What radiation, or a very long flight, does to an encoder's counts.

pub table Count | bits: Int {
  frames        | 32
  lines_pushed  | 64
  lines_coded   | 64
}

pub type Spare = Int where 0 <= it < 2

// Flips a bit of the count itself, or of one of its spares.
pub fn upset_count(edit encoder: Encoder, count: Count, bit: Size, spare: Spare? = none) {
  if spare is some(at) {
    encoder.spares[at] = flipped(encoder.spares[at], count, bit)
  } else {
    Counts { frame_number, next_band, coded } = flipped(encoder.first_copy(), count, bit)
    encoder = Encoder { ..encoder, frame_number, next_band, coded }
  }
}

fn flipped(take all: Counts, count: Count, bit: Size) -> Counts {
  mask = Int.wrap(u64(1) << bit)
  match count {
    :frames => all.frame_number ^= u32(mask)
    :lines_pushed => all.next_band ^= mask
    :lines_coded => all.coded ^= mask
  }

  all
}

pub fn skip_to(edit encoder: Encoder, number: u32) {
  encoder.spares.fill(Counts { ..encoder.voted(), frame_number: number })
  encoder.mend_counts()
}
