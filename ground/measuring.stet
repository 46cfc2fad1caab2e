// Finds where a frame ends without restoring it, which needs no memory for its samples.
import ../coding/lines
import ../coding/rice { block_size }
import ../frame_format { frame_end }
import ../frames { min_frame_bytes }
import ../plans { Plan }
import ./refusals { BadFrame, refusal_for }

// Returns the size of the frame at the start of `input`, and needs no memory for its samples. It
// fails as `decode` does, if the frame's bytes are damaged. `blocks` counts those that it read.
pub fn measure(plan: Plan, input: [u8], edit blocks: Size) -> Size fails BadFrame {
  claim blocks <= input.size
  claim if succeeds { min_frame_bytes(plan) <= result <= input.size }
  claim never allocates
  claim never panics
  claim terminates

  blocks = 0
  var size = frames.read_header(plan.format, input)
  per_line = plan.camera.columns.ceil_div(block_size)
  for band in 0..plan.camera.bands {
    invariant blocks == band * per_line

    for block in 0..per_line {
      invariant blocks == band * per_line + block

      count = min(plan.camera.columns - block * block_size, block_size)
      size += lines.measure_block(input[size..], count) catch unreadable {
        fail refusal_for(unreadable)
      }

      blocks += 1
    }
  }

  frames.read_fields(plan, input, size).size
}

// Fails as `decode` would, if the input is too short to be worth the memory for a frame.
pub fn refuse_if_short(plan: Plan, input: [u8]) fails BadFrame {
  claim succeeds == (input.size >= min_frame_bytes(plan))
  claim every used: List<u16> {
    every sent: List<u16> {
      if frame_end(plan, used, input, sent) is not none { succeeds }
    }
  }

  prove every used: List<u16> {
    every sent: List<u16> {
      if frame_end(plan, used, input, sent) is not none { input.size >= min_frame_bytes(plan) }
    }
  } by {
    frame_format.lines_take_bytes(plan, used, input, sent, plan.camera.bands)
  }

  if input.size < min_frame_bytes(plan) {
    var blocks: Size = 0
    _ = measure(plan, input, edit blocks)
  }
}
