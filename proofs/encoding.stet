// The lemmas for encoding a frame.
part of encoding

// When the band that has this place in the order is due.
spec fn due_at(plan: Plan, place: Int) -> Int {
  if 0 <= place < plan.camera.bands { plan.schedule.due[plan.schedule.order[place]] } else { 0 }
}

proof fn due_rises(plan: Plan, place: Int) {
  require 0 <= place < plan.camera.bands
  claim every i in 0..place + 1 { due_at(plan, i) <= due_at(plan, place) }
  claim every i in place..plan.camera.bands { due_at(plan, place) <= due_at(plan, i) }
}

// No band is coded before it's due, or left uncoded once a later line has arrived.
spec fn is_on_time(plan: Plan, coded: Int, next_band: Int) -> Bool {
  0 <= coded <= plan.camera.bands
    and (every i in 0..coded { due_at(plan, i) < next_band })
    and every i in coded..plan.camera.bands { next_band <= due_at(plan, i) + 1 }
}

spec fn is_in_slot(plan: Plan, held: [u16], samples: [u16], band: Int) -> Bool {
  columns = plan.camera.columns
  0 <= band < plan.camera.bands
    and line_of(held, plan.schedule.slots[band], columns) == line_of(samples, band, columns)
}

// Each of the first n lines is still in its slot, unless a later one has been given that slot.
spec fn holds_lines(plan: Plan, held: [u16], samples: [u16], n: Int) -> Bool {
  slots = plan.schedule.slots
  n <= plan.camera.bands and every band in 0..n {
    is_in_slot(plan, held, samples, band)
      or any later in band + 1..n { slots[later] == slots[band] }
  }
}

// The band's line and its parent's are both in their slots.
spec fn can_code(plan: Plan, held: [u16], frame: [u16], band: Int) -> Bool {
  is_in_slot(plan, held, frame, band)
    and if plan.schedule.parents[band] is some(parent) { is_in_slot(plan, held, frame, parent) }
}

// The bytes are the first n lines of the plan's order, however the frame goes on.
spec fn has_sent(plan: Plan, biases: [u16], bytes: [u8], arrived: [u16], n: Int) -> Bool {
  n <= plan.camera.bands and every frame: List<u16> {
    if arrived.is_prefix_of(frame) { lines_end(plan, biases, bytes, frame, n) == bytes.size }
  }
}

// The first n bands of the plan's order have their biases for the next frame, however this one goes
// on. The others still have theirs for this frame, unless it's a key frame and needs none.
spec fn has_followed(
  plan: Plan,
  biases: [u16],
  is_key: Bool,
  held_biases: [u16],
  arrived: [u16],
  n: Int,
) -> Bool {
  (order, columns) = (plan.schedule.order, plan.camera.columns)
  0 <= n <= plan.camera.bands
    and (is_key or every i in n..plan.camera.bands {
      line_of(held_biases, order[i], columns) == line_of(biases, order[i], columns)
    })
    and every frame: List<u16> {
      if arrived.is_prefix_of(frame) {
        every i in 0..n {
          line_of(held_biases, order[i], columns)
            == frame_format.band_biases_after(plan, biases, frame, is_key, order[i])
        }
      }
    }
}

// This band's biases have been adjusted for the next frame, and no others have changed.
spec fn adjusts_band(
  plan: Plan,
  biases: [u16],
  is_key: Bool,
  before: [u16],
  after: [u16],
  held: [u16],
  band: Int,
) -> Bool {
  columns = plan.camera.columns
  (every other in 0..plan.camera.bands {
    other == band or line_of(after, other, columns) == line_of(before, other, columns)
  })
    and every frame: List<u16> {
      if can_code(plan, held, frame, band) {
        line_of(after, band, columns)
          == frame_format.band_biases_after(plan, biases, frame, is_key, band)
      }
    }
}

// The bytes are just this frame, numbered for this place in a strip.
spec fn is_whole(plan: Plan, biases: [u16], bytes: [u8], frame: [u16], place: Int) -> Bool {
  frame_end(plan, biases, bytes, frame) == bytes.size
    and frame_format.is_in_turn(plan, bytes, bytes.size, place)
}

proof fn holds_new_line(
  plan: Plan,
  before: [u16],
  after: [u16],
  arrived: [u16],
  line: [u16],
  band: Int,
) {
  columns = plan.camera.columns

  require 0 <= band < plan.camera.bands, arrived.size == band * columns, line.size == columns

  slot = plan.schedule.slots[band]

  require holds_lines(plan, before, arrived, band), line_of(after, slot, columns) == line
  require every other in 0..plan.schedule.lines {
    other == slot or line_of(after, other, columns) == line_of(before, other, columns)
  }

  claim holds_lines(plan, after, arrived + line, band + 1)
}

// When a band is due, neither its line nor its parent's has been overwritten.
proof fn due_lines_are_held(plan: Plan, held: [u16], samples: [u16], frame: [u16], band: Int) {
  require 0 <= band < plan.camera.bands

  arrived = plan.schedule.due[band] + 1

  require holds_lines(plan, held, samples, arrived),
    samples.size == arrived * plan.camera.columns,
    samples.is_prefix_of(frame)

  claim can_code(plan, held, frame, band)

  // The schedule gives neither slot to a line that has arrived since.
  prove is_in_slot(plan, held, samples, band)
    and if plan.schedule.parents[band] is some(parent) { is_in_slot(plan, held, samples, parent) }
}

proof fn sends_a_line(
  plan: Plan,
  biases: [u16],
  sent: [u8],
  out: [u8],
  size: Int,
  held: [u16],
  samples: [u16],
  place: Int,
) {
  require 0 <= place < plan.camera.bands,
    0 <= size <= out.size,
    has_sent(plan, biases, sent, samples, place)

  band = plan.schedule.order[place]
  arrived = plan.schedule.due[band] + 1

  require holds_lines(plan, held, samples, arrived), samples.size == arrived * plan.camera.columns
  require every frame: List<u16> {
    if can_code(plan, held, frame, band) {
      line_end(out, band_errors(plan, biases, frame, band)) == size
    }
  }

  claim has_sent(plan, biases, sent + out[..size], samples, place + 1)

  bytes = sent + out[..size]
  prove every frame: List<u16> {
    if samples.is_prefix_of(frame) {
      lines_end(plan, biases, bytes, frame, place + 1) == bytes.size
    }
  } by {
    due_lines_are_held(plan, held, samples, frame, band)
    frame_format.lines_stay(plan, biases, sent, bytes, frame, place)
    line_format.line_stays(out, bytes[sent.size..], band_errors(plan, biases, frame, band))
  }
}

proof fn ends_the_frame(plan: Plan, biases: [u16], sent: [u8], bytes: [u8], frame: [u16]) {
  require frame.size == plan.camera.bands * plan.camera.columns,
    has_sent(plan, biases, sent, frame, plan.camera.bands)
  require bytes.size == sent.size + frame_format.trailer_size(plan), sent.is_prefix_of(bytes)
  require frame_format.has_checksum(plan, bytes, bytes.size)
  require frame_format.matches_samples(plan, bytes, bytes.size, frame)
  claim frame_end(plan, biases, bytes, frame) == bytes.size

  frame_format.lines_stay(plan, biases, sent, bytes, frame, plan.camera.bands)
}

proof fn follows_a_band(
  plan: Plan,
  biases: [u16],
  is_key: Bool,
  before: [u16],
  after: [u16],
  held: [u16],
  samples: [u16],
  place: Int,
) {
  require 0 <= place < plan.camera.bands, has_followed(plan, biases, is_key, before, samples, place)

  band = plan.schedule.order[place]
  arrived = plan.schedule.due[band] + 1

  require holds_lines(plan, held, samples, arrived), samples.size == arrived * plan.camera.columns
  require adjusts_band(plan, biases, is_key, before, after, held, band)

  claim has_followed(plan, biases, is_key, after, samples, place + 1)

  prove every frame: List<u16> {
    if samples.is_prefix_of(frame) { can_code(plan, held, frame, band) }
  } by {
    // So the encoder follows the same lines that the ground will.
    due_lines_are_held(plan, held, samples, frame, band)
  }
}

proof fn follows_the_frame(plan: Plan, biases: [u16], is_key: Bool, after: [u16], frame: [u16]) {
  require after.size == plan.camera.bands * plan.camera.columns, frame.size == after.size
  require has_followed(plan, biases, is_key, after, frame, plan.camera.bands)
  claim after == frame_format.biases_after(plan, biases, frame, is_key)

  // The order leaves no band out, so each has been followed, and that covers every bias.
  frame_format.follows_every_band(plan, biases, frame, is_key, after)
}

// The encoder with each count and its spares set to their vote.
spec fn Encoder.mended(self) -> Encoder {
  (frame_number, next_band, coded, spares) = @voted().with_spares()
  Encoder { ..self, frame_number, next_band, coded, spares }
}

// Whatever the counts turn into after a call, the encoder keeps its type's claims and their votes.
// The calls' claims go by the votes alone, so they all still hold.
pub proof fn changed_counts_are_outvoted(sound: Encoder, next_band: Int, number: u32, coded: Int) {
  require sound.is_mended()
  claim identical(Encoder { ..sound, next_band, frame_number: number, coded }.mended(), sound)
}

// So it does if either spare of each count changes instead.
pub proof fn changed_spares_are_outvoted(sound: Encoder, changed: Counts) {
  require sound.is_mended()
  claim identical(Encoder { ..sound, spares: [changed, sound.spares[1]] }.mended(), sound)
  claim identical(Encoder { ..sound, spares: [sound.spares[0], changed] }.mended(), sound)
}
