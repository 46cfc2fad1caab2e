// Why a tree has only one schedule, and why `coding_order` never gives up on one that fits.
part of schedule

// The rules leave no choice, so the work so far is the start of any schedule for the same tree.
proof fn follows(known: Schedule, order: [Size], due: [Size]) {
  require is_lowest_first(known.parents, order), is_prompt(order, due)
  decreases order.size
  claim order.size <= known.order.size and order == known.order[..order.size]
  claim every band in order { due[band] == known.due[band] }

  if order.last() is some(band) {
    before = order[..order.size - 1]
    follows(known, before, due)
    prove can_be_next(known.parents, before, band) and known.order.has(band)
  }
}

// Once no waiting band can be coded, the next in the order is still to arrive.
proof fn catches_up(
  known: Schedule,
  now: Size,
  order: [Size],
  due: [Size],
  waiting: [Size],
  is_coded: [Bool],
) {
  require is_under_way(known.parents, now, order, waiting, is_coded)
  require is_lowest_first(known.parents, order), is_prompt(order, due)
  require every band in waiting { not can_be_next(known.parents, order, band) }
  claim order.size <= known.order.size and order == known.order[..order.size]
  claim every band in order { due[band] == known.due[band] }
  claim if order.size < known.order.size { now <= known.order[order.size] < known.order.size }

  follows(known, order, due)
}

// The waiting bands and the arriving one each have a slot of their own.
proof fn waiting_bands_fit(
  known: Schedule,
  now: Size,
  order: [Size],
  due: [Size],
  waiting: [Size],
  is_coded: [Bool],
) {
  require now < known.parents.size, is_under_way(known.parents, now, order, waiting, is_coded)
  require is_lowest_first(known.parents, order), is_prompt(order, due)
  require every band in waiting { not can_be_next(known.parents, order, band) }
  claim waiting.size < known.lines

  catches_up(known, now, order, due, waiting, is_coded)
  prove every i in order.size..known.order.size { known.due[known.order[i]] >= now }
  prove every band in waiting { known.order.has(band) and known.due[band] >= now }
  pigeonhole_in_range(waiting + [now], band => known.slots[band], 0, known.lines)
}
