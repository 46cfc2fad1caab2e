// The lemmas for unpacking a strip.
part of unpacking

// So many frames are done, and end at `at`. If the bytes are a packed strip, or are one as far as a
// stray frame, those are its first frames, and the track is ready for its next.
spec fn is_on_track(
  plan: Plan,
  packed: [u8],
  track: Track,
  strip: [u16],
  at: Int,
  done: Int,
) -> Bool {
  done >= 0
    and strip.size == done * (plan.camera.bands * plan.camera.columns)
    and track.suits(plan)
    and (plan.format is :v1 or track.expected == done % 0x1_0000_0000)
    and (every sent: List<u16> {
      if is_packed(plan, packed, sent) {
        done <= frame_count(plan, sent)
          and frames_end(plan, packed, sent, done) == at
          and strip.is_prefix_of(sent)
          and frame_format.is_in_step(plan, track.biases, sent, done)
      }
    })
    and every sent: List<u16> {
      every stray: Stray {
        if stray_number(plan, packed, sent, stray) is not none {
          done <= stray.place
            and frames_end(plan, packed, sent, done) == at
            and frame_format.is_in_step(plan, track.biases, sent, done)
        }
      }
    }
}

// Any bytes of a packed strip, or of one with a stray frame, are enough for a frame.
proof fn has_first_frame(plan: Plan, packed: [u8]) {
  require not packed.is_empty()
  claim every sent: List<u16> {
    if is_packed(plan, packed, sent) { packed.size >= frames.min_frame_bytes(plan) }
  } by {
    frame_format.has_earlier_frames(plan, packed, sent, 1, frame_count(plan, sent))
    frames_take_bytes(plan, packed)
  }

  claim every sent: List<u16> {
    every stray: Stray {
      if stray_number(plan, packed, sent, stray) is not none {
        packed.size >= frames.min_frame_bytes(plan)
      }
    }
  }
}

// If any bytes are left, they start with the strip's next frame, unless that's the stray one.
proof fn has_next_frame(plan: Plan, packed: [u8], track: Track, strip: [u16], at: Int, done: Int) {
  require 0 <= at < packed.size, is_on_track(plan, packed, track, strip, at, done)
  claim every sent: List<u16> {
    if is_packed(plan, packed, sent) {
      done < frame_count(plan, sent)
        and frame_format.is_next(plan, track.biases, packed[at..], sent, done)
    }
  } by {
    frame_format.has_earlier_frames(plan, packed, sent, done + 1, frame_count(plan, sent))
  }

  claim every sent: List<u16> {
    every stray: Stray {
      if stray_number(plan, packed, sent, stray) is not none and done < stray.place {
        frame_format.is_next(plan, track.biases, packed[at..], sent, done)
      }
    }
  } by {
    frame_format.has_earlier_frames(plan, packed, sent, done + 1, stray.place)
  }
}

// If so many of a strip's frames take all the bytes, it has no more, and no stray one is later.
proof fn has_no_more_frames(plan: Plan, packed: [u8], done: Int) {
  require done >= 0
  claim every sent: List<u16> {
    if is_packed(plan, packed, sent)
        and done <= frame_count(plan, sent)
        and frames_end(plan, packed, sent, done) == packed.size {
      done == frame_count(plan, sent)
    }
  } by {
    frame_format.has_earlier_frames(plan, packed, sent, done, frame_count(plan, sent))
  }

  claim every sent: List<u16> {
    every stray: Stray {
      if stray_number(plan, packed, sent, stray) is not none
          and done <= stray.place
          and frames_end(plan, packed, sent, done) == packed.size {
        done == stray.place
      }
    }
  } by {
    frame_format.has_earlier_frames(plan, packed, sent, done, stray.place)
  }
}

// No sound frame is shorter than `min_frame_bytes`.
proof fn frames_take_bytes(plan: Plan, input: [u8]) {
  claim every used: List<u16> {
    every sent: List<u16> {
      if frame_end(plan, used, input, sent) is not none {
        input.size >= frames.min_frame_bytes(plan)
      }
    }
  } by {
    frame_format.lines_take_bytes(plan, used, input, sent, plan.camera.bands)
  }
}
