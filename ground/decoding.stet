// Restores one frame from its bytes.
part proofs/decoding

import ../checksums
import ../coding/line_format { line_end }
import ../coding/lines
import ../frame_format { band_errors, frame_end, line_of, lines_end }
import ../frames
import ../plans { Plan }
import ./refusals { BadFrame, Stranded, refusal_for }

// How many bytes a frame took, and its number, which is none in format v1.
pub data Unpacked { size: Size, number: u32? }

// Restores the frame at the start of `input`. If it fails, what it has left in `frame` means
// nothing. `followed` has the biases for the frame numbered `expected`. Frame 0 is always a key
// frame and needs none, so the defaults restore a frame alone.
pub fn decode(
  plan: Plan,
  input: [u8],
  edit frame: [u16],
  expected: u32 = 0,
  followed: [u16] = [],
) -> Unpacked fails BadFrame {
  require frame.size == plan.camera.frame_size(), followed.is_empty() or followed.size == frame.size
  claim never allocates
  claim never panics
  claim terminates
  claim if succeeds { frame_format.has_checksum(plan, input, result.size) }
  claim if succeeds {
    frame_format.matches_samples(plan, input, result.size, frame)
  }

  claim if succeeds {
    result.size >= frame_format.trailer_size(plan)
      and result.number == frame_format.number_of(plan, input, result.size)
  }

  // Whatever the bytes are, a band is only decoded once its parent has been.
  claim before read_band(_, _, _, band, _) {
    if plan.schedule.parents.get(band) is some(some(parent)) { read_band(band: parent) returned _ }
  }

  claim every sent: List<u16> {
    if frame_format.is_restorable(plan, input, expected)
        and frame_end(plan, frame_format.biases_for(plan, followed, input), input, sent)
          is some(end) {
      succeeds and result.size == end and frame == sent
    }
  }

  claim if succeeds { frame_format.is_restorable(plan, input, expected) }
  claim every used: List<u16> {
    every sent: List<u16> {
      if not frame_format.is_restorable(plan, input, expected)
          and frame_end(plan, used, input, sent) is some(end) {
        fails :needs_previous(stranded) and stranded.size == end
      }
    }
  }

  claim if fails :needs_previous(stranded) {
    frame_format.has_checksum(plan, input, stranded.size)
      and frame_format.dependent_number(plan, input) == stranded.number
      and stranded.number != expected
  }

  var size = frames.read_header(plan.format, input)

  // A frame that lacks its biases is still read, since where its lines end doesn't depend on them.
  dependent = frames.number_unless_key(plan, input)
  biases = if dependent is none { plan.biases[..] } else { followed }
  for done, band in plan.schedule.order {
    invariant every i in 0..done { read_band(band: plan.schedule.order[i]) returned _ }
    invariant every sent: List<u16> {
      if frame_end(plan, biases, input, sent) is not none {
        lines_end(plan, biases, input, sent, done) == size and has_lines(plan, frame, sent, done)
      }
    }

    invariant every used: List<u16> {
      every sent: List<u16> {
        if frame_end(plan, used, input, sent) is not none {
          lines_end(plan, used, input, sent, done) == size
        }
      }
    }

    prove every used: List<u16> {
      every sent: List<u16> {
        if frame_end(plan, used, input, sent) is not none {
          line_end(input[size..], band_errors(plan, used, sent, band)) is not none
        }
      }
    } by {
      frame_format.has_earlier_lines(plan, used, input, sent, done + 1)
    }

    prove every sent: List<u16> {
      if frame_end(plan, biases, input, sent) is not none {
        is_readable(plan, biases, input[size..], band, frame, sent)
      }
    } by {
      frame_format.has_earlier_lines(plan, biases, input, sent, done + 1)
    }

    size += read_band(plan, biases, input[size..], band, edit frame) catch unreadable {
      fail refusal_for(unreadable)
    }
  }

  prove every sent: List<u16> {
    if frame_end(plan, biases, input, sent) is not none { frame == sent }
  } by {
    has_every_line(plan, frame, sent)
  }

  fields = frames.read_fields(plan, input, size)
  if dependent is some(number) and number != expected {
    fail BadFrame.needs_previous(Stranded { number, size: fields.size })
  }

  if fields.samples_checksum is some(checksum) and checksum != checksums.of_samples(0, frame) {
    fail BadFrame.damaged
  }

  Unpacked { size: fields.size, number: fields.number }
}

// Empty biases stand for zeros.
fn read_band(plan: Plan, biases: [u16], input: [u8], band: Size, edit frame: [u16]) -> Size {
  spec width = plan.camera.columns
  require band < plan.camera.bands, frame.size == plan.camera.frame_size()
  require biases.is_empty() or biases.size == frame.size
  claim never panics
  claim if succeeds { result <= input.size }
  claim every errors: List<u16> {
    if lines.is_sent(input, errors, width) { succeeds and result == line_end(input, errors) }
  }

  claim if succeeds {
    every other in 0..plan.camera.bands {
      other == band or line_of(frame, other, width) == line_of(old frame, other, width)
    }
  }

  claim every sent: List<u16> {
    if is_readable(plan, biases, input, band, old frame, sent) {
      succeeds
        and result == line_end(input, band_errors(plan, biases, sent, band))
        and line_of(frame, band, width) == line_of(sent, band, width)
    }
  }

  columns = plan.camera.columns
  line_biases = if biases.is_empty() { biases } else { biases.chunk(band, columns) }
  (source, gain) = plan.predictor(band)
  frame.edit_split(max(band, source) * columns, (edit before, edit after) => {
    if source <= band {
      // This is empty if the band is its own source, and `read` takes that for zeros.
      source_line = before[source * columns..].first_items(columns)
      lines.read(input, source_line, gain, line_biases, edit after[..columns])
    } else {
      lines.read(input, after[..columns], gain, line_biases, edit before.chunk(band, columns))
    }
  })
}
