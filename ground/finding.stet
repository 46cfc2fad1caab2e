// Finds where the next frame could start, after bytes that were refused.
//
// A following plan's frames have a marker. In v1 and v2, a place is only ruled out by reading up to
// a whole frame of blocks from it, and taking their checksum. That's quick enough for a little
// damage, or for noise. Once it has cost about as much as a sweep would, a sweep does it for a
// whole window of places at once, sharing the work between them.
import ../checksums { Ranges }
import ../coding/lines
import ../coding/rice { Count, block_size }
import ../frames
import ../plans { Plan }
import ./measuring

// Each call has to be given the same plan and bytes.
pub type Finder {
  // Where the last sweep began, and whether a frame could start at each place from there.
  swept_from: Size = 0,
  is_start: List<Bool> = [],
  // How many blocks have been read in vain since then.
  wasted: Size = 0,
}

pub fn Finder.new() -> Finder { Finder {} }

// The first place from this one where a frame could start, or else the end of the bytes.
pub fn Finder.next_start(edit self, plan: Plan, packed: [u8], from: Size) -> Size {
  require from <= packed.size
  claim from <= result <= packed.size
  claim never panics
  claim terminates

  if plan.format is :following {
    return from + (packed[from..].find_bytes(frames.marker.le_bytes()) else return packed.size)
  }

  for at in from..packed.size {
    if @is_start.get(at - @swept_from) else @try_place(plan, packed, at) { return at }
  }

  packed.size
}

// Whether a frame's blocks and their checksum start at a place that no sweep has covered.
fn Finder.try_place(edit self, plan: Plan, packed: [u8], at: Size) -> Bool {
  require at < packed.size

  window = packed[at..].first_items(2 * longest_frame(plan))
  if @wasted >= window.size {
    (@swept_from, @is_start, @wasted) = (at, sweep(plan, window), 0)

    // A frame that starts in the second half may end past the window.
    if at + window.size < packed.size { @is_start.truncate(window.size / 2) }
    return @is_start[0]
  }

  measured = measuring.measure(plan, window)
  if measured.size is none { @wasted += measured.blocks_read }
  measured.size is not none
}

// No frame that the decoder accepts is longer, even from an encoder that chooses poor shifts.
fn longest_frame(plan: Plan) -> Size {
  frames.block_count(plan) * (1 + rice.reach) + frames.trailer_size(plan.format)
}

// For each place, whether a frame's blocks and their checksum start there.
fn sweep(plan: Plan, bytes: [u8]) -> List<Bool> {
  claim result.size == bytes.size
  claim never panics
  claim terminates

  (ends, ranges) = (lines_ends(plan, bytes), Ranges.of(bytes))
  List.filled_by(bytes.size, start => {
    checksum_at = ends[start] + frames.trailer_size(plan.format) - frames.checksum_size
    bytes.le32(checksum_at) is some(checksum)
      and checksum == ranges.checksum(plan.fingerprint, start, checksum_at)
  })
}

// For each place in some bytes, and for their end, where something that starts there ends. If it's
// unreadable, that's the end of the bytes, which leaves no room for a trailer.
type Ends = List<Size>

spec fn goes_forward(ends: [Size]) -> Bool {
  every start, end in ends { start <= end < ends.size }
}

// Where all of a frame's lines end.
fn lines_ends(plan: Plan, bytes: [u8]) -> Ends {
  claim result.size == bytes.size + 1 and goes_forward(result)

  (full_blocks, rest) = (plan.camera.columns / block_size, plan.camera.columns % block_size)
  var ends =
    repeated(List.filled_by(bytes.size + 1, at => block_end(bytes, at, block_size)), full_blocks)
  if rest > 0 {
    for edit end in ends { end = block_end(bytes, end, rest) }
  }

  repeated(ends, plan.camera.bands)
}

fn block_end(bytes: [u8], start: Size, count: Count) -> Size {
  require start <= bytes.size
  claim start <= result <= bytes.size

  start + (lines.measure_block(bytes[start..], count) catch _ { return bytes.size })
}

// Where so many of those things in a row end. Each pass doubles how many a step covers.
fn repeated(take steps: Ends, times: Size) -> Ends {
  proved require goes_forward(steps)
  claim result.size == (old steps).size and goes_forward(result)

  var ends = Ends.filled_by(steps.size, start => start)
  for bit in 0..times.bit_width() {
    // This can be done in place, since each step only reads a later one.
    if bit > 0 {
      for start in 0..steps.size { steps[start] = steps[steps[start]] }
    }

    if (times >> bit) & 1 == 1 {
      for edit end in ends { end = steps[end] }
    }
  }

  ends
}
