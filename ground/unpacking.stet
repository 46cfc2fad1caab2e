// Restores a whole strip, whose frames all have to be sound and in their turn.
part proofs/unpacking

import ../frame_format { Stray, frame_count, frame_end, frames_end, is_packed, stray_number }
import ../frames
import ../plans { Plan }
import ./measuring
import ./refusals { BadFrame, Turn }
import ./tracking { Track }

pub fn unpack(plan: Plan, packed: [u8]) -> List<u16> fails BadFrame {
  claim every sent: List<u16> {
    if is_packed(plan, packed, sent) { succeeds and result == sent }
  }

  claim if succeeds {
    any cuts: List<Int> {
      frame_format.is_checked(plan, packed, result, cuts) and cuts.last() == packed.size
    }
  }

  claim every sent: List<u16> {
    every stray: Stray {
      if stray_number(plan, packed, sent, stray) is some(found) {
        fails BadFrame.out_of_turn(Turn { expected: u32.wrap(stray.place), found })
      }
    }
  }

  claim never panics
  claim terminates

  spec var done = 0
  spec var cuts: List<Int> = [0]
  if packed.is_empty() {
    prove frame_format.is_checked(plan, packed, [], cuts)
    proof has_no_more_frames(plan, packed, 0)
    return []
  }

  proof has_first_frame(plan, packed)
  check_length(plan, packed)
  var track = Track.new(plan), strip = List<u16>(), at: Size = 0
  while at < packed.size {
    invariant at <= packed.size and is_on_track(plan, packed, track, strip, at, done)
    invariant frame_format.is_checked(plan, packed, strip, cuts)
    invariant cuts.last() == at and cuts.size == done + 1 and 4 * done <= at
    decreases packed.size - at

    proof has_next_frame(plan, packed, track, strip, at, done)
    check_length(plan, packed[at..])
    start = strip.size
    strip.grow_by(plan.camera.frame_size(), 0)
    at += restore_in_turn(plan, packed[at..], edit track, edit strip[start..])
    spec done += 1
    spec cuts = cuts + [at]
  }

  proof has_no_more_frames(plan, packed, done)
  strip
}

// A following plan is small however large its camera is, so the bytes have to be long enough for a
// frame before any memory is taken for one.
inline fn check_length(plan: Plan, input: [u8]) fails BadFrame {
  claim succeeds == (input.size >= frames.min_frame_bytes(plan))
  claim every used: List<u16> {
    every sent: List<u16> {
      if frame_end(plan, used, input, sent) is not none { succeeds }
    }
  }

  proof frames_take_bytes(plan, input)
  if input.size < frames.min_frame_bytes(plan) { fail measuring.refusal_of_short(plan, input) }
}

// Restores the frame that's expected and no other, even a key frame. Returns its size.
inline fn restore_in_turn(plan: Plan, input: [u8], edit track: Track, edit frame: [u16]) -> Size
    fails BadFrame {
  proved require track.suits(plan), frame.size == plan.camera.frame_size()

  expected = track.expected
  unpacked = track.restore(plan, input, edit frame) catch :needs_previous(stranded) {
    fail BadFrame.out_of_turn(Turn { expected, found: stranded.number })
  }

  if unpacked.number is some(found) and found != expected {
    fail BadFrame.out_of_turn(Turn { expected, found })
  }

  track.follow(plan, unpacked.number, frame)
  unpacked.size
}
