// What radiation does to a plan in memory. Its fingerprint stays as it was.

pub fn upset_gain(edit plan: Plan, band: Size, bits: u16) { plan.gains[band] ^= i16.wrap(bits) }

pub fn upset_bias(edit plan: Plan, at: Size, bits: u16) { plan.biases[at] ^= bits }
