import random
import ./small_trees

test "a cycle of best parents is broken where that costs least" {
  // Bands 1 and 2 prefer each other. Giving 2 the parent 0 costs 3 more, and giving it to 1
  // costs 4.
  rows: [[u16; 3]; 3] = [[5, 5, 6], [9, 9, 3], [9, 1, 9]]
  expect cheapest_tree(Costs.new(3, (parent, band) => rows[parent][band])) == [none, 2, 0]
}

test "there's one root, even if every band would rather be one" {
  costs = Costs.new(4, (parent, band) => if parent == band { 0 } else { 0xffff })
  expect small_trees.is_tree(cheapest_tree(costs))
}

test "no tree of up to five bands is cheaper" {
  var rng = random.new(1)
  bands = each(1..=5)
  trees = small_trees.all_trees(bands)
  for _ in 0..200 {
    spread = 1 << rng.below(17)
    costs = Costs.new(bands, (_, _) => u16(rng.below(spread)))
    tree = cheapest_tree(costs)
    expect small_trees.is_tree(tree)
    expect trees.map(other => costs.of_tree(other)).min() == costs.of_tree(tree)
  }
}

test "it finds a tree that's hidden among 200 bands" (seed: u32) {
  var rng = random.new(seed), order = List<Size>.filled_by(200, band => band)
  var hidden = Parents.filled(200, none)
  rng.shuffle(edit order)
  for i in 1..200 { hidden[order[i]] = order[rng.below(i)] }

  // A pair costs the same both ways, so the tree's root is the band that's cheapest alone.
  costs = Costs.new(200, (parent, band) => {
    if hidden[band] == parent or hidden[parent] == band { return u16((parent + band) % 50) }
    if parent == band and hidden[band] is none { 60 } else { u16(100 + rng.below(100)) }
  })

  expect cheapest_tree(costs) == hidden
}
