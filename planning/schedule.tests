import random
import ./small_trees

test "a chain needs two lines" {
  schedule = Schedule.of([none, 0, 1, 2], 2)
  expect schedule.order == [0, 1, 2, 3] and schedule.slots == [0, 1, 0, 1]
  expect Schedule.of([none, 0, 1, 2], 1) fails :too_many_lines
}

test "a band waits for a parent that arrives after it" {
  schedule = Schedule.of([none, 2, 3, 0, 3], 4)
  expect schedule.order == [0, 3, 2, 1, 4] and schedule.due == [0, 3, 3, 3, 4]
  expect schedule.lines == 4
}

test "no bands, or a parent that doesn't exist, make no tree" {
  expect Schedule.of([], 9) fails :not_a_tree
  expect Schedule.of([none, 2], 9) fails :not_a_tree
}

test "every tree of up to five bands fits in just the lines that it needs, and nothing else fits" {
  for parents in small_trees.all_parent_lists(each(1..=5)) {
    if small_trees.is_tree(parents) {
      needed = small_trees.lines_needed(parents)
      expect Schedule.of(parents, needed).lines == needed
      expect Schedule.of(parents, needed - 1) fails :too_many_lines
    } else {
      expect Schedule.of(parents, 9) fails :not_a_tree
    }
  }
}

test "a larger tree fits in just the lines that it needs" (seed: u32) {
  var rng = random.new(seed)
  bands = 1 + rng.below(40)

  // A few swaps and a short reach make a tree that needs few lines, as a camera's does.
  var order = List<Size>.filled_by(bands, band => band), parents = Parents.filled(bands, none)
  for _ in 0..rng.below(1 << rng.below(7)) { order.swap(rng.below(bands), rng.below(bands)) }
  reach = 1 + rng.below(bands)
  for i in 1..bands { parents[order[i]] = order[i - 1 - rng.below(min(i, reach))] }

  needed = small_trees.lines_needed(parents)
  expect Schedule.of(parents, needed).lines == needed
  expect Schedule.of(parents, needed - 1) fails :too_many_lines
}

test "every tree of up to five bands is coded in the format's order" {
  for parents in small_trees.all_trees(each(1..=5)) {
    expect Schedule.of(parents, 5).order == small_trees.coding_order(parents)
  }
}

test "the most bands, each waiting for the next, are refused quickly" {
  parents = Parents.filled_by(0xffff, band => if band == 0xfffe { none } else { band + 1 })
  expect Schedule.of(parents, 4) fails :too_many_lines
}
