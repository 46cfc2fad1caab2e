// The lemmas for decoding a frame.
part of decoding

// The frame has the first n lines of the plan's order, as they were sent.
spec fn has_lines(plan: Plan, frame: [u16], sent: [u16], n: Int) -> Bool {
  n <= plan.camera.bands and every i in 0..n {
    band = plan.schedule.order[i]
    line_of(frame, band, plan.camera.columns) == line_of(sent, band, plan.camera.columns)
  }
}

// The input starts with this band's line, and its parent has been decoded.
spec fn is_readable(
  plan: Plan,
  biases: [u16],
  input: [u8],
  band: Size,
  frame: [u16],
  sent: [u16],
) -> Bool {
  band < plan.camera.bands
    and line_end(input, band_errors(plan, biases, sent, band)) is not none
    and if plan.schedule.parents[band] is some(parent) {
      line_of(frame, parent, plan.camera.columns) == line_of(sent, parent, plan.camera.columns)
    }
}

// No band is left out.
proof fn has_every_line(plan: Plan, frame: [u16], sent: [u16]) {
  columns = plan.camera.columns

  require frame.size == plan.camera.bands * columns, sent.size == frame.size
  require has_lines(plan, frame, sent, plan.camera.bands)

  claim frame == sent

  prove every i in 0..frame.size { frame[i] == sent[i] } by {
    band = i / columns
    prove plan.schedule.order.has(band)
  }
}
