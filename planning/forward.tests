import random
import ./small_trees

fn is_forward(parents: [Size?]) -> Bool {
  for band, own_parent in parents {
    if own_parent is some(parent) and parent > band { return false }
  }

  true
}

test "alike neighbors make a chain, however much memory there is" {
  costs =
    Costs.new(5, (parent, band) => u16(if parent == band { 9 } else { (parent - band).abs() }))
  expect forward_tree(costs, each(2, 9)) == [none, 0, 1, 2, 3]
}

test "a line is held across a gap of noisy bands" {
  // Bands 2 and 3 are noise, and gain just a little from their neighbors.
  costs = Costs.new(6, (parent, band) => {
    is_noise = parent is 2 | 3 or band is 2 | 3
    distance = (parent - band).abs()
    u16(if distance == 0 { 99 } else if is_noise { 90 + distance } else { distance })
  })

  expect forward_tree(costs, 2) == [none, 0, 1, 1, 1, 4]
  expect forward_tree(costs, 3) == [none, 0, 1, 2, 1, 4]
}

test "odd and even bands that follow their own kind need a third line" {
  costs = Costs.new(6, (parent, band) => u16(if band - parent == 2 { 1 } else { 9 }))
  expect forward_tree(costs, 3) == [none, 0, 0, 1, 2, 3]
}

test "with two lines, no forward tree is cheaper" {
  var rng = random.new(1)
  trees =
    small_trees.all_trees(5).filter(it => is_forward(it) and small_trees.lines_needed(it) == 2)
  for _ in 0..200 {
    costs = Costs.new(5, (_, _) => u16(rng.below(20)))
    expect trees.map(tree => costs.of_tree(tree)).min() == costs.of_tree(forward_tree(costs, 2))
  }
}

test "the tree fits, and more lines never make it worse" (seed: u32) {
  var rng = random.new(seed), previous = Int.max_value()
  spread = 1 << rng.below(17)
  costs = Costs.new(1 + rng.below(25), (_, _) => u16(rng.below(spread)))
  for max_lines in 2..8 {
    tree = forward_tree(costs, max_lines)
    expect small_trees.is_tree(tree) and small_trees.lines_needed(tree) <= max_lines
    expect costs.of_tree(tree) <= previous
    previous = costs.of_tree(tree)
  }
}
