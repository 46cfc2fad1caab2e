// Works out when each band of a tree can be coded, and where its line is kept until then.
//
// A frame's lines arrive in band order, so a band's number also serves as a time. A band is due
// when it and all of its ancestors have arrived. Its line has a slot in memory from when it arrives
// until it and its children have been coded.
//
// The order is part of the format, since a plan's bytes hold only the tree. The root is first. Next
// is always the lowest band that isn't coded yet and whose parent is.

part proofs/schedule

// A tree gives each band's parent, or none for the root.
pub type Parents = List<Size?>

pub type Unfit = not_a_tree | too_many_lines

Unfit is Shown {
  fn text(self) -> Text {
    match self {
      :not_a_tree => "the bands don't form one tree"
      :too_many_lines => "the tree needs more lines in memory than max_lines allows"
    }
  }
}

pub type Schedule {
  pub readonly parents: Parents,
  // The bands in the order that they're coded and decoded.
  pub readonly order: List<Size>,
  // For each band, the band whose arrival lets it be coded.
  pub readonly due: List<Size>,
  // For each band, which of the `lines` in memory holds it.
  pub readonly slots: List<Size>,
  pub readonly lines: Size,
}
  claim @parents.size >= 1 and is_tree_order(@parents, @order)
  claim is_lowest_first(@parents, @order)
  claim is_timely(@parents, @order, @due)
  claim @slots.size == @parents.size and every slot in @slots { slot < @lines }
  claim @lines <= @parents.size
  claim keeps_lines(@parents, @due, @slots)
  // With the order, these leave a tree only one schedule.
  claim is_prompt(@order, @due)
  claim assign_slots(last_uses(@parents, @due)) == (@slots, @lines)

// The order has each band once, starts with the only root, and has each other band after its
// parent.
pub spec fn is_tree_order(parents: [Size?], order: [Size]) -> Bool {
  order.size == parents.size
    and (every band in 0..parents.size { order.has(band) })
    and every i, band in order {
      band < parents.size
        and (if parents[band] is some(parent) {
          parent != band and order[..i].has(parent)
        } else {
          i == 0
        })
    }
}

// Each band is the lowest of those that could come next.
pub spec fn is_lowest_first(parents: [Size?], order: [Size]) -> Bool {
  every i, band in order {
    can_be_next(parents, order[..i], band)
      and every lower in 0..band { not can_be_next(parents, order[..i], lower) }
  }
}

spec fn can_be_next(parents: [Size?], coded: [Size], band: Int) -> Bool {
  0 <= band < parents.size
    and not coded.has(band)
    and if parents[band] is some(parent) { coded.has(parent) } else { coded.is_empty() }
}

// Each band is due in its own frame and in its turn, once it and its parent have arrived.
spec fn is_timely(parents: [Size?], order: [Size], due: [Size]) -> Bool {
  due.size == parents.size
    and (every band, time in due {
      band <= time < due.size and (if parents[band] is some(parent) { parent <= time })
    })
    and (every band in order { band < due.size })
    and every i in 1..order.size { due[order[i - 1]] <= due[order[i]] }
}

// No band waits for more than its own line and its turn.
spec fn is_prompt(order: [Size], due: [Size]) -> Bool {
  (every band in order { band < due.size }) and every i, band in order {
    due[band] == if i == 0 { band } else { max(band, due[order[i - 1]]) }
  }
}

// No line that arrives by the time that a band is due overwrites that band's line or its parent's.
spec fn keeps_lines(parents: [Size?], due: [Size], slots: [Size]) -> Bool {
  due.size == parents.size and slots.size == parents.size and every band in 0..parents.size {
    every later in 0..parents.size {
      if later <= due[band] {
        (if band < later { slots[later] != slots[band] })
          and (if parents[band] is some(parent) and parent < later {
            slots[later] != slots[parent]
          })
      }
    }
  }
}

pub fn Schedule.of(take parents: Parents, max_lines: Int) -> Schedule fails Unfit {
  claim if succeeds { result.lines <= max_lines and result.parents == old parents }

  // A tree gets the same schedule under any limit that it fits.
  claim every known: Schedule {
    if known.parents == old parents and known.lines <= max_lines { succeeds and result == known }
  }

  (order, due) = coding_order(parents, max_lines)
  (slots, lines) = assign_slots(last_uses(parents, due))
  if lines > max_lines { fail Unfit.too_many_lines }
  Schedule { parents, order, due, slots, lines }
}

// Codes each band as soon as it can be, and returns the order and when each band is due.
fn coding_order(parents: [Size?], max_lines: Int) -> (List<Size>, List<Size>) fails Unfit {
  claim if succeeds {
    parents.size >= 1
      and is_tree_order(parents, result.0)
      and is_timely(parents, result.0, result.1)
  }

  claim if succeeds {
    is_lowest_first(parents, result.0) and is_prompt(result.0, result.1)
  }

  claim every known: Schedule {
    if known.parents == parents and known.lines <= max_lines {
      succeeds and result.0 == known.order and result.1 == known.due
    }
  }

  var order = List<Size>(), due = List<Size>.filled(parents.size, 0), waiting = List<Size>()
  var is_coded = List.filled(parents.size, false)
  for now, own_parent in parents {
    invariant is_under_way(parents, now, order, waiting, is_coded)
    invariant is_timely_so_far(parents, now, order, due)
    invariant is_lowest_first(parents, order) and is_prompt(order, due)
    invariant every band in waiting { not can_be_next(parents, order, band) }

    if own_parent is some(parent) and parent >= parents.size { fail Unfit.not_a_tree }
    prove every known: Schedule {
      if known.parents == parents { waiting.size < known.lines }
    } by {
      waiting_bands_fit(known, now, order, due, waiting, is_coded)
    }

    waiting.push(now)

    // Giving up early keeps a huge plan from tying up a small computer.
    if waiting.size > max_lines { fail Unfit.too_many_lines }

    // A second root waits forever, as do the bands of a cycle.
    loop {
      invariant is_under_way(parents, now + 1, order, waiting, is_coded)
      invariant is_timely_so_far(parents, now + 1, order, due)
      invariant is_lowest_first(parents, order) and is_prompt(order, due)
      invariant if not order.is_empty() and due[order[order.size - 1]] == now {
        true
      } else {
        every band in waiting { band == now or not can_be_next(parents, order, band) }
      }

      decreases waiting.size

      at = waiting.find_where(band => {
        if parents[band] is some(parent) { is_coded[parent] } else { order.is_empty() }
      }) else break

      band = waiting.remove(at)
      order.push(band)
      due[band] = now
      is_coded[band] = true
    }
  }

  prove every known: Schedule {
    if known.parents == parents {
      waiting.is_empty() and order == known.order and due == known.due
    }
  } by {
    catches_up(known, parents.size, order, due, waiting, is_coded)
  }

  if order.is_empty() or not waiting.is_empty() { fail Unfit.not_a_tree }
  (order, due)
}

// Each band that has arrived is either waiting or in the order, after its parent.
spec fn is_under_way(
  parents: [Size?],
  arrived: Int,
  order: [Size],
  waiting: [Size],
  is_coded: [Bool],
) -> Bool {
  is_coded.size == parents.size
    and arrived <= parents.size
    and order.size + waiting.size == arrived
    and (every band in 0..arrived { is_coded[band] or waiting.has(band) })
    and (every band in 0..arrived {
      if parents[band] is some(parent) { parent < parents.size }
    })
    and (every band, coded in is_coded { coded == order.has(band) })
    and (every band in waiting { band < arrived and not is_coded[band] })
    and (every i in 0..waiting.size {
      every j in 0..i { waiting[j] < waiting[i] }
    })
    and every i, band in order {
      band < arrived
        and (if parents[band] is some(parent) {
          parent != band and order[..i].has(parent)
        } else {
          i == 0
        })
    }
}

spec fn is_timely_so_far(parents: [Size?], arrived: Int, order: [Size], due: [Size]) -> Bool {
  due.size == parents.size
    and arrived <= parents.size
    and (every band in order {
      band < arrived
        and band <= due[band] < arrived
        and (if parents[band] is some(parent) { parent <= due[band] })
    })
    and every i in 1..order.size { due[order[i - 1]] <= due[order[i]] }
}

// Returns the last time at which each band's line is needed.
fn last_uses(parents: [Size?], due: [Size]) -> List<Size> {
  require due.size == parents.size
  proved require every own_parent in parents {
    if own_parent is some(parent) { parent < parents.size }
  }

  claim result.size == due.size and every band, time in due { time <= result[band] }
  claim every band, time in due {
    if parents[band] is some(parent) { parent < due.size and time <= result[parent] }
  }

  var last = copy due
  for band, own_parent in parents {
    if own_parent is some(parent) { last[parent] = max(last[parent], due[band]) }
  }

  last
}

// Returns each band's slot, and the number of slots. A slot is only added when all the others are
// in use, so no assignment has fewer.
fn assign_slots(last_use: [Size]) -> (List<Size>, Size) {
  claim result.0.size == last_use.size and every slot in result.0 { slot < result.1 }
  claim result.1 <= last_use.size
  claim reuses_only_when_free(result.0, last_use)

  var slots = List<Size>(), busy_until = List<Size>()
  for band, last in last_use {
    invariant slots.size == band and every slot in slots { slot < busy_until.size }
    invariant every done, slot in slots { last_use[done] <= max(busy_until[slot], band - 1) }

    if busy_until.find_where(time => time < band) is some(slot) {
      slots.push(slot)
      busy_until[slot] = last
    } else {
      slots.push(busy_until.size)
      busy_until.push(last)
    }
  }

  (slots, busy_until.size)
}

spec fn reuses_only_when_free(slots: [Size], last_use: [Size]) -> Bool {
  slots.size <= last_use.size and every later in 0..slots.size {
    every band in 0..later {
      if slots[band] == slots[later] { last_use[band] < later }
    }
  }
}
