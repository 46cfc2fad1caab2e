// What radiation does to a plan in memory. Its fingerprint isn't worked out again.

pub fn upset_gain(edit plan: Plan, band: Size, bits: u16) { plan.gains[band] ^= i16.wrap(bits) }

pub fn upset_bias(edit plan: Plan, at: Size, bits: u16) { plan.biases[at] ^= bits }

// How many bits `upset_plan` can flip.
pub fn bit_count(plan: Plan) -> Int { 32 + 64 + 16 * (plan.gains.size + plan.biases.size) }

// Flips one bit of the fingerprint, the key interval, a gain or a bias.
pub fn upset_plan(edit plan: Plan, bit: Size) {
  (word, mask) = ((bit - 96) / 16, u16(1) << (bit % 16))
  if bit < 32 {
    plan.fingerprint ^= u32(1) << bit
  } else if bit < 96 {
    plan.key_interval ^= Int.wrap(u64(1) << (bit - 32))
  } else if word < plan.gains.size {
    upset_gain(edit plan, word, mask)
  } else {
    upset_bias(edit plan, word - plan.gains.size, mask)
  }
}

// The plan's parts in another format, for tests that try them all.
pub fn in_format(plan: Plan, format: Format, key_interval: KeyInterval = 3) -> Plan {
  if format is :following { return plan.following(key_interval) }
  Plan.new(plan.camera, plan.schedule.parents, plan.gains, plan.biases, plan.lines(), format)
}
