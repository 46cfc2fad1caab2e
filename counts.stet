// An encoder's counts, which it keeps three times so that a flipped bit is outvoted.

// The frame's number, and how many of its lines have been pushed and have been coded.
pub data Counts { frame_number: u32 = 0, next_band: Int = 0, coded: Int = 0 }

pub type Spares = [Counts; 2]

// The three copies, as an encoder stores them. The first is taken apart, since callers read its
// counts as the encoder's own fields.
pub fn Counts.with_spares(self) -> (u32, Int, Int, Spares) {
  (@frame_number, @next_band, @coded, [self, self])
}

// Each count has its own vote, so flips in different counts don't add up.
pub fn Counts.voted_with(self, spares: Spares) -> Counts {
  Counts {
    frame_number: vote(@frame_number, spares[0].frame_number, spares[1].frame_number),
    next_band: vote(@next_band, spares[0].next_band, spares[1].next_band),
    coded: vote(@coded, spares[0].coded, spares[1].coded),
  }
}

fn vote<T: Equal + Copy>(count: T, spare: T, other_spare: T) -> T {
  if spare == other_spare { spare } else { count }
}
