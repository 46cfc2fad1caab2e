// The lemmas for encoding and decoding a frame.
part of frames

// The frame has the first n lines of the plan's order, as they were sent.
spec fn has_lines(plan: Plan, frame: [u16], sent: [u16], n: Int) -> Bool {
  n <= plan.camera.bands and every i in 0..n {
    band = plan.schedule.order[i]
    line_of(frame, band, plan.camera.columns) == line_of(sent, band, plan.camera.columns)
  }
}

// The input starts with this band's line, and its parent has been decoded.
spec fn is_readable(plan: Plan, input: [u8], band: Size, frame: [u16], sent: [u16]) -> Bool {
  band < plan.camera.bands
    and line_end(input, band_errors(plan, sent, band)) is not none
    and if plan.schedule.parents[band] is some(parent) {
      line_of(frame, parent, plan.camera.columns) == line_of(sent, parent, plan.camera.columns)
    }
}

// No band is left out.
proof fn has_every_line(plan: Plan, frame: [u16], sent: [u16]) {
  columns = plan.camera.columns

  require frame.size == plan.camera.bands * columns, sent.size == frame.size
  require has_lines(plan, frame, sent, plan.camera.bands)

  claim frame == sent

  prove every i in 0..frame.size { frame[i] == sent[i] } by {
    band = i / columns
    prove 0 <= band < plan.camera.bands and band * columns + columns <= frame.size
    prove plan.schedule.order.has(band)
    prove line_of(frame, band, columns)[i % columns] == line_of(sent, band, columns)[i % columns]
  }
}

// When the band that has this place in the order is due.
spec fn due_at(plan: Plan, place: Int) -> Int {
  if 0 <= place < plan.camera.bands { plan.schedule.due[plan.schedule.order[place]] } else { 0 }
}

proof fn due_rises(plan: Plan, place: Int) {
  require 0 <= place < plan.camera.bands
  claim every i in 0..place + 1 { due_at(plan, i) <= due_at(plan, place) }
  claim every i in place..plan.camera.bands { due_at(plan, place) <= due_at(plan, i) }
}

// The bands that have been coded are just those that were due before this one.
spec fn is_caught_up(plan: Plan, coded: Int, next_band: Int) -> Bool {
  0 <= coded <= plan.camera.bands
    and every i in 0..plan.camera.bands { (i < coded) == (due_at(plan, i) < next_band) }
}

// The buffer has room for any bands that are due together, and for the checksum.
spec fn has_room(plan: Plan, buffer_size: Int) -> Bool {
  columns = plan.camera.columns
  every last in 0..plan.camera.bands {
    every first in 0..last + 1 {
      if due_at(plan, first) == due_at(plan, last) {
        (last - first) * lines.max_size(columns) + lines.buffer_size(columns) + checksum_size
          <= buffer_size
      }
    }
  }
}
