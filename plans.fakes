// What radiation does to a plan in memory. Its fingerprint stays as it was.

pub fn upset_gain(edit plan: Plan, band: Size, bits: u16) { plan.gains[band] ^= i16.wrap(bits) }

pub fn upset_bias(edit plan: Plan, at: Size, bits: u16) { plan.biases[at] ^= bits }

// The plan's parts in another format, for tests that try them all.
pub fn in_format(plan: Plan, format: Format, key_interval: KeyInterval = 3) -> Plan {
  if format is :following { return plan.following(key_interval) }
  Plan.new(plan.camera, plan.schedule.parents, plan.gains, plan.biases, plan.lines(), format)
}
