// Encodes frames a line at a time, in memory that's fixed before the first line arrives.
part proofs/encoding

import crc
import ./checksums
import ./coding/line_format { line_end }
import ./coding/lines
import ./counts { Counts, Spares }
import ./following
import ./frame_format { band_errors, frame_end, line_of, lines_end }
import ./frames { max_frame_bytes }
import ./plans { Plan }

pub type Encoder {
  internal readonly plan: Plan,
  // The plan's few lines, one after another. They're the only samples that the encoder keeps.
  held: List<u16>,
  // Under a following plan, the biases, laid out as a frame is. Any other plan has its own.
  biases: List<u16>,
  // The number of the frame that's being packed. It isn't sent in format v1.
  pub readonly frame_number: u32 = 0,
  // The band whose line `push` expects. After a frame's last line, it's the number of bands until
  // `next` has returned all of that frame.
  pub readonly next_band: Int = 0,
  coded: Int = 0,
  // Two more copies of those three counts, which are only ever set along with them. No claim below
  // says that the copies agree, or limits any one of them, so the proofs hold after a flip too.
  spares: Spares = [Counts {}; 2],
  // The smallest buffer that `next` accepts.
  pub readonly buffer_size: Size,
  owes_header: Bool,
  // The checksum of this frame's bytes so far.
  checksum: u32,
  // Except in format v1, the checksum of this frame's samples so far.
  samples_checksum: u32 = 0,
  // For proofs alone: this frame's lines so far, and the bytes that `next` has returned for them.
  pub readonly arrived: ProofOnly<List<u16>> = proof_only([]),
  pub readonly sent: ProofOnly<List<u8>> = proof_only([]),
  // Also for proofs alone: the biases that the format gives this frame.
  pub readonly frame_biases: ProofOnly<List<u16>>,
}
  // It and its plan hold one set of biases between them.
  claim @biases.size + @plan.biases.size == @plan.camera.bands * @plan.camera.columns
  // It holds just the plan's number of lines.
  claim @held.size == @plan.schedule.lines * @plan.camera.columns
  // Whatever the tree is, the buffer is for one coded line, with a few bytes to spare.
  claim @buffer_size == 129 * ((@plan.camera.columns + 63) / 64) + 376
  claim 0 <= @voted_next_band() <= @plan.camera.bands
    and is_on_time(@plan, @voted().coded, @voted_next_band())
  // A line stays in its slot until the schedule gives that slot to another.
  claim @arrived.size == @voted_next_band() * @plan.camera.columns
  claim holds_lines(@plan, @held, @arrived, @voted_next_band())
  // What has been sent is the start of the frame, in the format's order.
  claim if @owes_header {
    @plan.format is :following and @voted().coded == 0 and @sent == []
  } else {
    has_sent(@plan, @frame_biases, @sent, @arrived, @voted().coded)
      and (@plan.format is not :following or @sent.le32(4) == @voted_frame_number())
  }
  claim @frame_biases.size <= @plan.camera.bands * @plan.camera.columns
  claim if frame_format.is_key_place(@plan, @voted_frame_number()) { @frame_biases == @plan.biases }
  claim if @plan.format is :following {
    is_key = frame_format.is_key_place(@plan, @voted_frame_number())
    has_followed(@plan, @frame_biases, is_key, @biases, @arrived, @voted().coded)
  }
  claim @sent.size
    <= frame_format.header_size(@plan) + @voted().coded * lines.max_size(@plan.camera.columns)
  claim @checksum == crc.crc32c_of(@plan.fingerprint, @sent)
  claim @plan.format is :v1
    or @samples_checksum == crc.crc32c_of(0, frame_format.bytes_of(@arrived))

// Allocates all the memory that the encoder will ever use.
pub fn Encoder.new(take plan: Plan) -> Encoder {
  claim result.plan == plan and result.next_band == 0 and result.sent == []
  claim not result.has_output() and result.frame_number == 0 and result.is_mended()
  claim never panics

  buffer_size = lines.buffer_size(plan.camera.columns)
  held = List.filled(plan.lines() * plan.camera.columns, u16(0))
  checksum = plan.fingerprint
  biases = following.new_biases(plan)
  owes_header = plan.format is :following
  spec first_biases = plan.biases
  Encoder {
    plan,
    held,
    biases,
    buffer_size,
    owes_header,
    checksum,
    frame_biases: proof_only(first_biases),
  }
}

// These are right at any moment. A flipped bit shows in the fields `next_band` and `frame_number`
// until the next call of `push`, `next` or `abandon`.
pub fn Encoder.voted_next_band(self) -> Int { @voted().next_band }

pub fn Encoder.voted_frame_number(self) -> u32 { @voted().frame_number }

fn Encoder.voted(self) -> Counts { @first_copy().voted_with(@spares) }

fn Encoder.first_copy(self) -> Counts {
  Counts { frame_number: @frame_number, next_band: @next_band, coded: @coded }
}

// Each count agrees with both of its spares.
pub spec fn Encoder.is_mended(self) -> Bool { @spares == [@first_copy(); 2] }

// Undoes any flip, so that the next one is outvoted too.
fn Encoder.mend_counts(edit self) {
  (@frame_number, @next_band, @coded, @spares) = @voted().with_spares()
}

// Whether `next` has bytes to return, which are a band that's due or else the frame's trailer. A
// header waits until the first band is due.
pub fn Encoder.has_output(self) -> Bool {
  band = @plan.schedule.order.get(@voted().coded) else return true
  @plan.schedule.due[band] < @voted_next_band()
}

// Whether the plan's gains, biases, fingerprint and key interval are still as they were loaded. It
// reads the whole plan, and can be asked between any two calls.
pub fn Encoder.is_plan_unchanged(self) -> Bool {
  claim never allocates
  claim never panics
  claim terminates

  @plan.matches_fingerprint()
}

// Takes the next line from the camera. It may overwrite a line that's due, so call `next` until
// that returns none before you push another.
pub fn Encoder.push(edit self, line: [u16]) {
  require line.size == @plan.camera.columns, not @has_output()
  claim never allocates
  claim never frees
  claim never panics
  claim terminates
  claim @plan == old @plan and @next_band == (old self).voted_next_band() + 1
  claim @frame_number == (old self).voted_frame_number() and @frame_biases == old @frame_biases
  claim @arrived == old @arrived + line and @sent == old @sent and @is_mended()

  before = @voted()

  // This reads the caller's line and not the held one, so the ground sees any later change to that.
  if @plan.format is not :v1 {
    @samples_checksum = checksums.of_samples(@samples_checksum, line)
  }

  proof checksums.continues_over_samples(0, @arrived, line)

  proof due_rises(@plan, before.coded)
  @held.chunk(@plan.schedule.slots[before.next_band], line.size).copy_from(line)
  proof holds_new_line(@plan, old @held, @held, @arrived, line, before.next_band)
  @arrived = proof_only(@arrived + line)
  after = Counts { ..before, next_band: before.next_band + 1 }
  (@frame_number, @next_band, @coded, @spares) = after.with_spares()
}

// Writes a coded line, or a frame's header or trailer, and returns how many bytes at the start
// of `buffer` to send. The rest of it is scratch space. Returns none if it needs another line.
pub fn Encoder.next(edit self, edit buffer: [u8]) -> Size? {
  require buffer.size >= @buffer_size
  claim never allocates
  claim never frees
  claim never panics
  claim terminates
  claim @plan == old @plan and @is_mended()
  claim (result is not none) == (old self).has_output()
  claim if result is none {
    identical(self, (old self).mended()) and @next_band < @plan.camera.bands
  }

  claim if result is some(size) { size <= @buffer_size }

  // Once a frame has ended, the bytes that were returned for it hold just that frame.
  claim if result is some(size) {
    bytes = old @sent + buffer[..size]
    if @next_band == 0 {
      (old self).voted_next_band() == @plan.camera.bands
        and frame_end(@plan, old @frame_biases, bytes, old @arrived) == bytes.size
        and frame_format.is_in_turn(@plan, bytes, bytes.size, (old self).voted_frame_number())
        and bytes.size <= max_frame_bytes(@plan)
        and @frame_number == (old self).voted_frame_number() +% 1
        and @frame_biases == frame_format.next_biases(
          @plan,
          old @frame_biases,
          old @arrived,
          (old self).voted_frame_number(),
        )
        and @sent == []
        and not @has_output()
    } else {
      @next_band == (old self).voted_next_band()
        and @frame_number == (old self).voted_frame_number()
        and @frame_biases == old @frame_biases
        and not @owes_header
        and @coded == (old self).voted().coded + Int(not old @owes_header)
        and @arrived == old @arrived
        and @sent == bytes
    }
  }

  @mend_counts()
  if not @has_output() { return none }
  if @owes_header { return @send_header(edit buffer) }
  if @coded < @plan.camera.bands { return @send_line(edit buffer) }
  @send_trailer(edit buffer)
}

inline fn Encoder.send_header(edit self, edit buffer: [u8]) -> Size {
  proved require buffer.size >= @buffer_size, @is_mended(), @owes_header

  size = frames.write_header(@plan.format, @frame_number, edit buffer)
  @checksum = crc.crc32c(@checksum, buffer[..size])
  proof checksums.continues(@plan.fingerprint, @sent, buffer[..size])
  @sent = proof_only(@sent + buffer[..size])
  @owes_header = false
  size
}

// Codes the next band of the plan's order, which is due.
inline fn Encoder.send_line(edit self, edit buffer: [u8]) -> Size {
  proved require buffer.size >= @buffer_size, @is_mended(), @has_output()
  proved require not @owes_header, @coded < @plan.camera.bands

  band = @plan.schedule.order[@coded]
  after = Counts { ..@first_copy(), coded: @coded + 1 }
  size = if @plan.format is :following {
    write_and_follow(@plan, @frame_number, @held, band, edit @biases, edit buffer, @frame_biases)
  } else {
    write_band(@plan, @plan.biases, @held, band, edit buffer)
  }

  proof sends_a_line(@plan, @frame_biases, @sent, buffer, size, @held, @arrived, @coded)
  spec is_key = frame_format.is_key_place(@plan, @frame_number)
  prove if @plan.format is :following {
    has_followed(@plan, @frame_biases, is_key, @biases, @arrived, @coded + 1)
  } by {
    follows_a_band(@plan, @frame_biases, is_key, old @biases, @biases, @held, @arrived, @coded)
  }

  @checksum = crc.crc32c(@checksum, buffer[..size])
  proof checksums.continues(@plan.fingerprint, @sent, buffer[..size])
  @sent = proof_only(@sent + buffer[..size])
  (@frame_number, @next_band, @coded, @spares) = after.with_spares()
  size
}

// Ends the frame, and starts the next.
inline fn Encoder.send_trailer(edit self, edit buffer: [u8]) -> Size {
  proved require buffer.size >= @buffer_size, @is_mended(), @coded == @plan.camera.bands

  prove @plan.schedule.order.has(@plan.camera.bands - 1) and @next_band == @plan.camera.bands
  size =
    frames.write_trailer(@plan.format, @frame_number, @samples_checksum, @checksum, edit buffer)
  proof checksums.continues(@plan.fingerprint, @sent, buffer[..size - frames.checksum_size])
  proof ends_the_frame(@plan, @frame_biases, @sent, @sent + buffer[..size], @arrived)
  spec is_key = frame_format.is_key_place(@plan, @frame_number)
  prove if @plan.format is :following {
    @biases == frame_format.biases_after(@plan, @frame_biases, @arrived, is_key)
  } by {
    follows_the_frame(@plan, @frame_biases, is_key, @biases, @arrived)
  }

  spec next_biases = frame_format.next_biases(@plan, @frame_biases, @arrived, @frame_number)
  @start_frame(@frame_number +% 1, proof_only(next_biases))
  size
}

// Gives up the first frame whose last bytes haven't been taken, even if it has no lines yet, and
// returns the next frame's number. That's a key frame, since any other would need the one that was
// given up. The next line to push is its band 0.
pub fn Encoder.abandon(edit self) -> u32 {
  claim never allocates
  claim never frees
  claim never panics
  claim terminates
  claim @plan == old @plan and @frame_number == result
  claim @next_band == 0 and @sent == [] and not @has_output() and @is_mended()

  // It moves on to a key frame, and passes over none. A place of 2^32 has the number 0.
  spec place = if result == 0 { 0x1_0000_0000 } else { Int(result) }
  claim place > (old self).voted_frame_number() and frame_format.is_key_place(@plan, place)
  claim every skipped in Int((old self).voted_frame_number()) + 1..place {
    not frame_format.is_key_place(@plan, skipped)
  }

  // A key frame uses none of the biases or lines that are left over, so those can stay.
  @start_frame(@plan.key_frame_after(@voted_frame_number()), proof_only(@plan.biases))
  @frame_number
}

fn Encoder.start_frame(edit self, number: u32, frame_biases: ProofOnly<List<u16>>) {
  proved require if frame_format.is_key_place(@plan, number) {
    frame_biases == @plan.biases
  } else {
    frame_biases == @biases
  }

  (@frame_number, @next_band, @coded, @spares) = Counts { frame_number: number }.with_spares()
  @owes_header = @plan.format is :following
  (@checksum, @samples_checksum) = (@plan.fingerprint, 0)
  (@arrived, @sent, @frame_biases) = (proof_only([]), proof_only([]), frame_biases)
}

fn write_band(plan: Plan, biases: [u16], held: [u16], band: Size, edit out: [u8]) -> Size {
  proved require band < plan.camera.bands, held.size == plan.schedule.lines * plan.camera.columns
  proved require out.size >= lines.buffer_size(plan.camera.columns)
  proved require biases.size == plan.camera.frame_size()
  claim result <= lines.max_size(plan.camera.columns)
  claim every frame: List<u16> {
    if can_code(plan, held, frame, band) {
      line_end(out, band_errors(plan, biases, frame, band)) == result
    }
  }

  claim never panics

  columns = plan.camera.columns
  (source, gain) = plan.predictor(band)
  line = held.chunk(plan.schedule.slots[band], columns)
  source_line = held.chunk(plan.schedule.slots[source], columns)
  lines.write(line, source_line, gain, biases.chunk(band, columns), edit out)
}

// Codes a band, and then adjusts its biases in place for the next frame.
fn write_and_follow(
  plan: Plan,
  number: u32,
  held: [u16],
  band: Size,
  edit biases: [u16],
  edit out: [u8],
  frame_biases: ProofOnly<List<u16>>,
) -> Size {
  spec width = plan.camera.columns
  spec was_key = frame_format.is_key_place(plan, number)
  proved require band < plan.camera.bands, held.size == plan.schedule.lines * width
  proved require out.size >= lines.buffer_size(width), biases.size == plan.camera.frame_size()
  proved require if was_key {
    frame_biases == []
  } else {
    line_of(frame_biases, band, width) == line_of(biases, band, width)
  }

  claim result <= lines.max_size(width)
  claim every frame: List<u16> {
    if can_code(plan, held, frame, band) {
      line_end(out, band_errors(plan, frame_biases, frame, band)) == result
    }
  }

  claim adjusts_band(plan, frame_biases, was_key, old biases, biases, held, band)
  claim never panics

  (columns, is_key) = (plan.camera.columns, plan.is_key_frame(number))

  // They're cleared as late as they can be, so that no earlier flip can spoil a key frame.
  if is_key { biases.chunk(band, columns).fill(0) }
  size = write_band(plan, biases, held, band, edit out)

  (source, gain) = plan.predictor(band)
  line = held.chunk(plan.schedule.slots[band], columns)
  source_line = held.chunk(plan.schedule.slots[source], columns)
  following.follow_line(line, source_line, gain, is_key, edit biases.chunk(band, columns))
  size
}

// Codes whole frames that are already in memory.
pub fn encode_all(plan: Plan, strip: [u16]) -> List<u8> {
  require strip.size % plan.camera.frame_size() == 0
  claim frame_format.is_packed(plan, result, strip)
  claim result.size <= frame_format.frame_count(plan, strip) * max_frame_bytes(plan)
  claim never panics
  claim terminates

  var encoder = Encoder.new(plan), packed = List<u8>()
  var buffer = List.filled(encoder.buffer_size, u8(0))
  for number in 0..strip.size / plan.camera.frame_size() {
    invariant encoder.next_band == 0 and encoder.sent == [] and not encoder.has_output()
    invariant encoder.frame_number == number % 0x1_0000_0000 and encoder.is_mended()
    invariant encoder.frame_biases == frame_format.biases_at(plan, strip, number)
    invariant frame_format.frames_end(plan, packed, strip, number) == packed.size
    invariant packed.size <= number * max_frame_bytes(plan)

    frame = strip.chunk(number, plan.camera.frame_size())
    spec before = packed
    spec biases = frame_format.biases_at(plan, strip, number)
    spec next_biases = frame_format.next_biases(plan, biases, frame, number)
    for band in 0..plan.camera.bands {
      invariant encoder.is_mended()
      invariant band < plan.camera.bands or packed.size - before.size <= max_frame_bytes(plan)
      invariant if band < plan.camera.bands {
        encoder.next_band == band
          and encoder.frame_biases == biases
          and encoder.frame_number == number % 0x1_0000_0000
          and encoder.sent == packed[before.size..]
          and encoder.arrived == frame[..band * plan.camera.columns]
      } else {
        encoder.next_band == 0
          and encoder.sent == []
          and encoder.frame_number == (number + 1) % 0x1_0000_0000
          and encoder.frame_biases == next_biases
          and is_whole(plan, biases, packed[before.size..], frame, number)
      }

      encoder.push(frame.chunk(band, plan.camera.columns))
      while encoder.next(edit buffer) is some(size) {
        invariant encoder.is_mended()
        invariant if encoder.next_band > 0 {
          encoder.next_band == band + 1
            and encoder.frame_biases == biases
            and encoder.frame_number == number % 0x1_0000_0000
            and encoder.sent == packed[before.size..]
            and encoder.arrived == frame[..(band + 1) * plan.camera.columns]
        } else {
          band + 1 == plan.camera.bands
            and encoder.sent == []
            and not encoder.has_output()
            and encoder.frame_number == (number + 1) % 0x1_0000_0000
            and encoder.frame_biases == next_biases
            and is_whole(plan, biases, packed[before.size..], frame, number)
            and packed.size - before.size <= max_frame_bytes(plan)
        }

        decreases if encoder.next_band > 0 {
          plan.camera.bands + 1 - encoder.voted().coded + Int(encoder.owes_header)
        } else {
          0
        }

        packed.extend(buffer[..size])
      }
    }

    proof frame_format.frames_stay(plan, before, packed, strip, number)
  }

  packed
}
