// Finds a good tree in which each parent arrives before its children.
//
// Besides the line that's arriving, memory has max_lines - 1 spare slots. After each band, a slot
// either keeps what it has or takes that band's line. Given what the other slots hold, the best use
// of one slot is a shortest path. So slots are added one at a time, and each is planned again until
// none can do better. With one spare slot, the tree is the best of its kind.
import ./costs { Costs }
import ./schedule { Parents }

// For each band but the first, the earlier band that a slot holds when it arrives.
type Slot = List<Size>

pub fn forward_tree(costs: Costs, max_lines: Int) -> Parents {
  require max_lines >= 2

  var slots = [best_use(costs, [])].list()
  while slots.size < max_lines - 1 {
    before = total(costs, slots)
    slots.push(best_use(costs, slots))
    if total(costs, slots) == before { break }
    replan(costs, edit slots)
  }

  Parents.filled_by(costs.bands, band => if band == 0 {
    none
  } else {
    best_held(costs, slots, band)
  })
}

fn replan(costs: Costs, edit slots: List<Slot>) {
  loop {
    before = total(costs, slots)
    for _ in 0..slots.size {
      _ = slots.remove(0)
      slots.push(best_use(costs, slots))
    }

    if total(costs, slots) >= before { return }
  }
}

// The best parent for a band among those that the slots hold, or none if there are no slots.
fn best_held(costs: Costs, slots: [Slot], band: Size) -> Size? {
  slot = try slots.min_by(slot => costs.of(slot[band], band))
  slot[band]
}

fn total(costs: Costs, slots: [Slot]) -> Int {
  var sum = 0
  for band in 1..costs.bands { sum += costs.of(best_held(costs, slots, band), band) }
  sum
}

// Plans one more slot, so that the bands cost least with it and the others.
fn best_use(costs: Costs, others: [Slot]) -> Slot {
  without = List.filled_by(costs.bands, band => {
    if best_held(costs, others, band) is some(parent) {
      costs.of(parent, band)
    } else {
      Int.max_value()
    }
  })

  // For each band, the least that it and those before it can cost, and what the slot then holds.
  var least = List.filled(costs.bands, Int.max_value()), held = Slot.filled(costs.bands, 0)
  least[0] = 0
  for parent in 0..costs.bands {
    var cost = least[parent]
    for band in parent + 1..costs.bands {
      cost += min(without[band], costs.of(parent, band))
      if cost <= least[band] { (least[band], held[band]) = (cost, parent) }
    }
  }

  // Going back from the last band, each line on the path is held ever since it arrived.
  for band in reverse 2..costs.bands {
    if held[band] < band - 1 { held[band - 1] = held[band] }
  }

  held
}
