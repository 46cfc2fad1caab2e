// Encodes frames a line at a time, and decodes them.
//
// A coded frame is its bands' coded lines, and then 4 bytes, low byte first: the CRC-32C of those
// lines, continued from the plan's fingerprint. No frame depends on another. The root's line is
// first, and next is always that of the lowest band that isn't coded yet and whose parent is.
part proofs/frames

import crc
import ./coding/line_format { line_end }
import ./coding/lines
import ./frame_format as format { band_errors, frame_end, line_of, lines_end }
import ./plans { BandCount, Plan }

const checksum_size = 4

pub type Encoder {
  plan: Plan,
  // The plan's few lines, one after another. They're the only samples that the encoder keeps.
  held: List<u16>,
  // The band whose line `push` expects.
  pub readonly next_band: Size = 0,
  // The smallest buffer that `push` accepts.
  pub readonly buffer_size: Size,
  // How many of this frame's bands have been coded, and the checksum of their bytes.
  coded: Size = 0,
  checksum: u32,
  // For proofs alone: this frame's lines so far, and the bytes that `push` has returned for them.
  pub readonly arrived: ProofOnly<List<u16>> = proof_only([]),
  pub readonly sent: ProofOnly<List<u8>> = proof_only([]),
}
  // It holds just the plan's number of lines.
  claim @held.size == @plan.schedule.lines * @plan.camera.columns
  // Whatever the tree is, the buffer is for one coded line, with a few bytes to spare.
  claim @buffer_size <= 129 * ((@plan.camera.columns + 63) / 64) + 380
  claim has_room(@plan, @buffer_size)
  claim @next_band < @plan.camera.bands and is_caught_up(@plan, @coded, @next_band)
  // A line stays in its slot until the schedule gives that slot to another.
  claim @arrived.size == @next_band * @plan.camera.columns
  claim holds_lines(@plan, @held, @arrived, @next_band)
  // What has been sent is the start of the frame, in the format's order.
  claim has_sent(@plan, @sent, @arrived, @coded)
  claim @sent.size <= @coded * lines.max_size(@plan.camera.columns)
  claim @checksum == crc.crc32c_of(@plan.fingerprint, @sent)

// Allocates all the memory that the encoder will ever use.
pub fn Encoder.new(take plan: Plan) -> Encoder {
  claim result.plan == plan and result.next_band == 0 and result.sent == []
  claim never panics

  columns = plan.camera.columns
  buffer_size = (most_due_together(plan) - 1) * lines.max_size(columns)
    + lines.buffer_size(columns)
    + checksum_size
  held = List.filled(plan.lines() * columns, u16(0))
  checksum = plan.fingerprint
  Encoder { plan, held, buffer_size, checksum }
}

// The most bands that one line's arrival makes due. They're neighbors in the order.
fn most_due_together(plan: Plan) -> BandCount {
  claim every last in 0..plan.camera.bands {
    every first in 0..last + 1 {
      if due_at(plan, first) == due_at(plan, last) { last - first < result }
    }
  }

  var most = 1, run_start = 0
  for i, band in plan.schedule.order {
    invariant 1 <= most <= plan.camera.bands and 0 <= run_start <= max(i - 1, 0)
    invariant every earlier in 0..run_start { due_at(plan, earlier) < due_at(plan, run_start) }
    invariant every j in run_start..i { due_at(plan, j) == due_at(plan, run_start) }

    proof due_rises(plan, i)
    if plan.schedule.due[band] != plan.schedule.due[plan.schedule.order[run_start]] {
      run_start = i
    }

    most = max(most, i + 1 - run_start)
  }

  most
}

// Takes the next line from the camera, and returns how many bytes at the start of `buffer` are
// ready to send. That's 0 if the band has to wait for its parent. The rest of `buffer` is scratch
// space.
pub fn Encoder.push(edit self, line: [u16], edit buffer: [u8]) -> Size {
  require line.size == @plan.camera.columns, buffer.size >= @buffer_size
  claim never allocates
  claim never frees
  claim never panics
  claim terminates
  claim result <= @buffer_size
  claim @plan == old @plan and @buffer_size == old @buffer_size
  claim @next_band == (old @next_band + 1) % @plan.camera.bands

  // Once a frame's last line is in, the bytes that were returned for it hold just that frame.
  spec samples = old @arrived + line
  claim if @next_band == 0 {
    bytes = old @sent + buffer[..result]
    frame_end(@plan, bytes, samples) == bytes.size
      and bytes.size <= max_frame_bytes(@plan)
      and @sent == []
  } else {
    @arrived == samples and @sent == old @sent + buffer[..result]
  }

  columns = line.size
  @held.chunk(@plan.schedule.slots[@next_band], columns).copy_from(line)
  proof holds_new_line(@plan, old @held, @held, @arrived, line, @next_band)
  prove has_sent(@plan, @sent + buffer[..0], samples, @coded)

  var size: Size = 0
  while @plan.schedule.order.get(@coded) is some(band) and @plan.schedule.due[band] == @next_band {
    invariant old @coded <= @coded <= @plan.camera.bands
    invariant every i in old @coded..@coded { due_at(@plan, i) == @next_band }
    invariant size <= (@coded - old @coded) * lines.max_size(columns)
    invariant has_sent(@plan, @sent + buffer[..size], samples, @coded)
    decreases @plan.camera.bands - @coded

    prove due_at(@plan, old @coded) == due_at(@plan, @coded)
    spec (before, start) = (buffer[..size], size)
    size += write_band(@plan, @held, band, edit buffer[size..])
    prove (@sent + buffer[..size]) == (@sent + before) + buffer[start..size]
    proof sends_a_line(@plan, @sent + before, buffer[start..], size - start, @held, samples, @coded)
    @coded += 1
  }

  prove size + checksum_size <= @buffer_size by {
    if @coded > old @coded { prove due_at(@plan, old @coded) == due_at(@plan, @coded - 1) }
  }

  proof if @coded < @plan.camera.bands { due_rises(@plan, @coded) }
  @checksum = crc.crc32c(@checksum, buffer[..size])
  proof checksum_continues(@plan.fingerprint, @sent, buffer[..size])
  (@arrived, @sent) = (proof_only(samples), proof_only(@sent + buffer[..size]))
  @next_band += 1
  if @next_band == @plan.camera.bands {
    buffer.store_le32(size, @checksum)
    size += checksum_size
    proof ends_the_frame(@plan, @sent, old @sent + buffer[..size], samples)
    (@next_band, @coded, @checksum) = (0, 0, @plan.fingerprint)
    (@arrived, @sent) = (proof_only([]), proof_only([]))
  }

  size
}

fn write_band(plan: Plan, held: [u16], band: Size, edit out: [u8]) -> Size {
  proved require band < plan.camera.bands, held.size == plan.schedule.lines * plan.camera.columns
  proved require out.size >= lines.buffer_size(plan.camera.columns)
  claim result <= lines.max_size(plan.camera.columns)
  claim every frame: List<u16> {
    if can_code(plan, held, frame, band) { line_end(out, band_errors(plan, frame, band)) == result }
  }

  claim never panics

  columns = plan.camera.columns
  line = held.chunk(plan.schedule.slots[band], columns)
  biases = plan.biases.chunk(band, columns)
  parent = plan.parent(band) else return lines.write(line, line, 0, biases, edit out)
  parent_line = held.chunk(plan.schedule.slots[parent], columns)
  lines.write(line, parent_line, plan.gains[band], biases, edit out)
}

// Codes whole frames that are already in memory.
pub fn encode_all(plan: Plan, strip: [u16]) -> List<u8> {
  require strip.size % plan.camera.frame_size() == 0
  claim format.is_packed(plan, result, strip)
  claim result.size <= format.frame_count(plan, strip) * max_frame_bytes(plan)
  claim never panics
  claim terminates

  var encoder = Encoder.new(plan), packed = List<u8>()
  var buffer = List.filled(encoder.buffer_size, u8(0))
  for number in 0..strip.size / plan.camera.frame_size() {
    invariant encoder.next_band == 0 and encoder.sent == []
    invariant format.frames_end(plan, packed, strip, number) == packed.size
    invariant packed.size <= number * max_frame_bytes(plan)

    frame = strip.chunk(number, plan.camera.frame_size())
    spec before = packed
    for band in 0..plan.camera.bands {
      invariant band < plan.camera.bands or packed.size - before.size <= max_frame_bytes(plan)
      invariant if band < plan.camera.bands {
        encoder.next_band == band
          and encoder.sent == packed[before.size..]
          and encoder.arrived == frame[..band * plan.camera.columns]
      } else {
        encoder.next_band == 0
          and encoder.sent == []
          and frame_end(plan, packed[before.size..], frame) == packed.size - before.size
      }

      size = encoder.push(frame.chunk(band, plan.camera.columns), edit buffer)
      packed.extend(buffer[..size])
    }

    proof format.frames_stay(plan, before, packed, strip, number)
  }

  packed
}

// No coded frame has more bytes than this.
pub fn max_frame_bytes(plan: Plan) -> Int {
  plan.camera.bands * lines.max_size(plan.camera.columns) + checksum_size
}

// A wrong plan looks like damage, so it can give either of these.
pub type BadFrame = truncated | damaged

BadFrame is Shown {
  fn text(self) -> Text {
    match self {
      :truncated => "the data ends inside a frame, or is damaged"
      :damaged => "a frame is damaged, or was packed with another plan"
    }
  }
}

// Restores the frame at the start of `input`, and returns how many bytes it took. If it fails, what
// it has left in `frame` means nothing.
pub fn decode(plan: Plan, input: [u8], edit frame: [u16]) -> Size fails BadFrame {
  require frame.size == plan.camera.frame_size()
  claim never allocates
  claim never panics
  claim terminates
  claim if succeeds { format.has_checksum(plan, input, result) }

  // Whatever the bytes are, a band is only decoded once its parent has been.
  claim before read_band(_, _, band, _) {
    if plan.schedule.parents.get(band) is some(some(parent)) { read_band(band: parent) returned _ }
  }

  claim every sent: List<u16> {
    if frame_end(plan, input, sent) is some(end) { succeeds and result == end and frame == sent }
  }

  var size: Size = 0
  for done, band in plan.schedule.order {
    invariant size <= input.size
    invariant every i in 0..done { read_band(band: plan.schedule.order[i]) returned _ }
    invariant every sent: List<u16> {
      if frame_end(plan, input, sent) is not none {
        lines_end(plan, input, sent, done) == size and has_lines(plan, frame, sent, done)
      }
    }

    prove every sent: List<u16> {
      if frame_end(plan, input, sent) is not none {
        is_readable(plan, input[size..], band, frame, sent)
      }
    } by {
      format.has_earlier_lines(plan, input, sent, done + 1)
    }

    size += read_band(plan, input[size..], band, edit frame) catch unreadable {
      fail match unreadable {
        :truncated => BadFrame.truncated
        :malformed => BadFrame.damaged
      }
    }
  }

  prove every sent: List<u16> {
    if frame_end(plan, input, sent) is not none { frame == sent }
  } by {
    has_every_line(plan, frame, sent)
  }

  checksum = input.le32(size) else fail BadFrame.truncated
  if checksum != crc.crc32c(plan.fingerprint, input[..size]) { fail BadFrame.damaged }
  size + checksum_size
}

fn read_band(plan: Plan, input: [u8], band: Size, edit frame: [u16]) -> Size {
  spec width = plan.camera.columns
  require band < plan.camera.bands, frame.size == plan.camera.frame_size()
  claim never panics
  claim if succeeds { result <= input.size }
  claim if succeeds {
    every other in 0..plan.camera.bands {
      other == band or line_of(frame, other, width) == line_of(old frame, other, width)
    }
  }

  claim every sent: List<u16> {
    if is_readable(plan, input, band, old frame, sent) {
      succeeds
        and result == line_end(input, band_errors(plan, sent, band))
        and line_of(frame, band, width) == line_of(sent, band, width)
    }
  }

  columns = plan.camera.columns
  biases = plan.biases.chunk(band, columns)
  parent = plan.parent(band)
    else return lines.read(input, biases, 0, biases, edit frame.chunk(band, columns))

  gain = plan.gains[band]
  frame.edit_split(max(band, parent) * columns, (edit before, edit after) => {
    if parent < band {
      lines.read(input, before.chunk(parent, columns), gain, biases, edit after[..columns])
    } else {
      lines.read(input, after[..columns], gain, biases, edit before.chunk(band, columns))
    }
  })
}
