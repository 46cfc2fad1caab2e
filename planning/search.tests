import random
import ./small_trees

// Like a camera's costs: near bands are more alike, and a pair saves the same either way around.
fn spectral_costs(bands: Size, edit rng: random.Rng) -> Costs {
  alone = List.filled_by(bands, _ => 8000 + rng.below(2000))
  shared = List.filled_by(bands * bands, _ => rng.below(6000))
  Costs.new(bands, (parent, band) => {
    if parent == band { return u16(alone[band]) }
    likeness = shared[min(parent, band) * bands + max(parent, band)] / (parent - band).abs()
    u16(alone[band] - likeness)
  })
}

test "a band gets a later parent once there's a line for it to wait in" {
  // The ideal tree runs backward from band 3.
  costs = Costs.new(4, (parent, band) => {
    if parent == band + 1 { 1 } else if parent == band and band == 3 { 5 } else { 9 }
  })

  expect choose(costs, 4).parents == [1, 2, 3, none]
  expect costs.of_tree(choose(costs, 3).parents) == 9 + 1 + 1 + 9
  expect costs.of_tree(choose(costs, 2).parents) == 9 + 1 + 9 + 9
}

test "a move turns a run of ancestors over" {
  moved = after_move([none, 0, 1, 2, 3], 3, Move { parent: 0, turned: 2, saving: 1 })
  expect moved == [none, 2, 3, 0, 3]
}

test "each move makes a tree, and saves what it says" (seed: u32) {
  var rng = random.new(seed)
  costs = Costs.new(8, (_, _) => u16(rng.below(100)))
  tree = cheapest.cheapest_tree(Costs.new(8, (_, _) => u16(rng.below(100))))
  for band in 0..8 {
    for move in saving_moves(tree, band, costs, 8) {
      moved = after_move(tree, band, move)
      expect small_trees.is_tree(moved)
        and costs.of_tree(moved) == costs.of_tree(tree) - move.saving
    }
  }
}

test "the chosen tree fits, whatever the costs" (seed: u32) {
  var rng = random.new(seed)
  spread = 1 << rng.below(17)
  costs = Costs.new(1 + rng.below(20), (_, _) => u16(rng.below(spread)))
  for max_lines in [2, 3, 5, Int.max_value()] {
    tree = choose(costs, max_lines).parents
    expect small_trees.is_tree(tree) and small_trees.lines_needed(tree) <= max_lines
  }
}

test "over many small cameras, it's within 0.2% of the best trees that fit" {
  var rng = random.new(1), chosen = 0, best = 0
  max_lines = each(2, 3, 4)
  trees = small_trees.all_trees(5).filter(tree => small_trees.lines_needed(tree) <= max_lines)
  for _ in 0..200 {
    costs = spectral_costs(5, edit rng)
    chosen += costs.of_tree(choose(costs, max_lines).parents)
    best += trees.map(tree => costs.of_tree(tree)).min() else panic("a chain always fits")
  }

  expect best <= chosen <= best + best / 500
}

test "when the cheapest tree just fits, it's the one chosen" (seed: u32) {
  var rng = random.new(seed)
  costs = Costs.new(1 + rng.below(20), (_, _) => u16(rng.below(1000)))
  ideal = cheapest.cheapest_tree(costs)
  expect choose(costs, small_trees.lines_needed(ideal)).parents == ideal
}
