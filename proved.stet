// Laws about several calls. This file has no `pub module` line, so users can't import it.
import crc
import ./bandpack { Encoder, Plan }
import ./frame_format

// Every sample of any strip of whole frames is restored exactly, under any plan.
pub proof fn strip_is_restored(plan: Plan, strip: [u16]) {
  require strip.size % (plan.camera.bands * plan.camera.columns) == 0
  claim bandpack.unpack(plan, bandpack.pack(plan, strip)) == strip
}

// Reading `max_frame_bytes` ahead is enough to restore a frame, whatever follows it.
pub fn reads_far_enough(plan: Plan, frame: [u16], later: [u8], edit restored: [u16]) -> Bool {
  require frame.size == plan.camera.frame_size(), restored.size == frame.size
  claim succeeds and result

  reads_any_number(plan, bandpack.pack(plan, frame), frame, later, edit restored)
}

// That also holds of the bytes that `Encoder.next` returns for a key frame, whatever its number is.
pub fn reads_any_number(
  plan: Plan,
  packed: [u8],
  frame: [u16],
  later: [u8],
  edit restored: [u16],
) -> Bool {
  require restored.size == plan.camera.frame_size(), packed.size <= bandpack.max_frame_bytes(plan)
  proved require frame_format.frame_end(plan, plan.biases, packed, frame) == packed.size
  proved require frame_format.dependent_number(plan, packed) is none
  claim succeeds and result

  downlink = packed + later
  ahead = downlink.first_items(bandpack.max_frame_bytes(plan))
  proof frame_format.frame_stays(plan, plan.biases, packed, ahead, frame)
  bandpack.unpack_frame(plan, ahead, edit restored) == packed.size and restored == frame
}

// Whatever an encoder was doing when it abandoned a frame, the next frame's bytes are restored
// alone, as just its own lines and with the number that abandoning gave.
pub fn carries_on_after_abandoning(
  edit encoder: Encoder,
  frame: [u16],
  edit restored: [u16],
) -> Bool {
  require frame.size == encoder.plan.camera.frame_size(), restored.size == frame.size
  claim succeeds and result
  claim never panics

  (plan, number) = (copy encoder.plan, encoder.abandon())
  var buffer = List.filled(encoder.buffer_size, u8(0)), sent = List<u8>()
  for band in 0..plan.camera.bands {
    invariant if band < plan.camera.bands {
      encoder.next_band == band and is_sending(encoder, plan, number, sent, frame)
    } else {
      is_sent(plan, number, sent, frame)
    }

    encoder.push(frame.chunk(band, plan.camera.columns))
    while encoder.next(edit buffer) is some(size) {
      invariant if encoder.next_band > 0 {
        encoder.next_band == band + 1 and is_sending(encoder, plan, number, sent, frame)
      } else {
        band + 1 == plan.camera.bands
          and not encoder.has_output()
          and is_sent(plan, number, sent, frame)
      }

      sent.extend(buffer[..size])
    }
  }

  unpacked = bandpack.unpack_numbered_frame(plan, sent, edit restored)
  restored == frame
    and unpacked.size == sent.size
    and (plan.format is :v1 or unpacked.number == number)
}

spec fn is_sending(encoder: Encoder, plan: Plan, number: u32, sent: [u8], frame: [u16]) -> Bool {
  encoder.is_mended()
    and encoder.frame_number == number
    and encoder.frame_biases == plan.biases
    and encoder.sent == sent
    and encoder.arrived.is_prefix_of(frame)
}

spec fn is_sent(plan: Plan, number: u32, sent: [u8], frame: [u16]) -> Bool {
  frame_format.frame_end(plan, plan.biases, sent, frame) == sent.size
    and frame_format.is_in_turn(plan, sent, sent.size, number)
}

// A frame with one byte changed never has the right checksum in the same place. Damage can also
// move where the frame seems to end, and then it's only very likely to be refused.
pub proof fn changed_frame_fails_its_checksum(plan: Plan, frame: [u8], at: Size, byte: u8) {
  require frame_format.has_checksum(plan, frame, frame.size), at < frame.size, frame[at] != byte
  claim not frame_format.has_checksum(plan, frame.with_item_at(at, byte), frame.size)

  change_shows(plan.fingerprint, frame, at, byte)
}

// A plan that's read from its own bytes is the same plan, on any computer with enough lines.
pub proof fn plan_reads_back(plan: Plan, max_lines: Int) {
  require plan.lines() <= max_lines
  claim Plan.from_bytes(plan.to_bytes(), max_lines) == plan
}

// An encoder never gives a false alarm about its plan, whatever it has done.
pub proof fn sound_plan_is_unchanged(encoder: Encoder) { claim encoder.is_plan_unchanged() }

// A plan's bytes are refused if any one of them is changed.
pub proof fn changed_plan_is_refused(plan: Plan, at: Size, byte: u8, max_lines: Int) {
  bytes = plan.to_bytes()

  require at < bytes.size, bytes[at] != byte

  claim Plan.from_bytes(bytes.with_item_at(at, byte), max_lines) fails

  change_shows(0, bytes, at, byte)
}

spec fn ends_in_checksum(seed: u32, bytes: [u8]) -> Bool {
  end = bytes.size - 4
  end >= 0 and bytes.load_le32(end) == crc.crc32c_of(seed, bytes[..end])
}

proof fn change_shows(seed: u32, bytes: [u8], at: Int, byte: u8) {
  require ends_in_checksum(seed, bytes), 0 <= at < bytes.size, bytes[at] != byte
  claim not ends_in_checksum(seed, bytes.with_item_at(at, byte))

  end = bytes.size - 4
  if at < end { crc.crc32c_shows_change(seed, bytes[..end], at, byte) }
}
