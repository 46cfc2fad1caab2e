// Random samples and plans.
import bandpack { BandCount, Camera, ColumnCount, Plan }
import random

// Lines of a few samples, of about a block, and of several groups of blocks.
pub const max_widths = [3, 70, 1200]

// Samples that use all 16 bits.
pub fn any_samples(size: Size, edit rng: random.Rng) -> List<u16> {
  List.filled_by(size, _ => u16.wrap(rng.next()))
}

// Samples that use any number of bits, from none to all.
pub fn noise(size: Size, edit rng: random.Rng) -> List<u16> {
  spread = 1 << rng.below(17)
  List.filled_by(size, _ => u16(rng.below(spread)))
}

pub fn any_plan(max_bands: BandCount, max_columns: ColumnCount, edit rng: random.Rng) -> Plan {
  bands = 1 + rng.below(max_bands)
  var order = List<Size>.filled_by(bands, band => band), parents = List<Size?>.filled(bands, none)
  rng.shuffle(edit order)
  for i in 1..bands { parents[order[i]] = order[rng.below(i)] }
  plan_for_tree(parents, 1 + rng.below(max_columns), edit rng)
}

// Just the gains and the biases are drawn.
pub fn plan_for_tree(parents: List<Size?>, columns: ColumnCount, edit rng: random.Rng) -> Plan {
  camera = Camera { bands: parents.size, columns }
  gains = List.filled_by(camera.bands, _ => i16.wrap(rng.next()))
  size = camera.frame_size()
  biases = if rng.chance(0.5) { any_samples(size, edit rng) } else { noise(size, edit rng) }
  Plan.new(camera, parents, gains, biases, camera.bands)
}
