// Finds where a frame ends without restoring it, which needs no memory for its samples.
import ../coding/lines
import ../coding/rice { block_size }
import ../frames { min_frame_bytes }
import ../plans { Plan }
import ./refusals { BadFrame, refusal_for }

// The size is none unless the bytes start with a frame whose bytes are undamaged.
pub data Measured { size: Size?, blocks_read: Size }

pub fn measure(plan: Plan, input: [u8]) -> Measured {
  claim result.blocks_read <= input.size
  claim if result.size is some(size) { min_frame_bytes(plan) <= size <= input.size }
  claim never allocates
  claim never panics
  claim terminates

  (ending, blocks_read) = skip_lines(plan, input)
  no_frame = Measured { size: none, blocks_read }
  :whole(lines_end) = ending else return no_frame
  fields = frames.read_fields(plan, input, lines_end) catch _ { return no_frame }
  Measured { size: fields.size, blocks_read }
}

// What `decode` would say of bytes that are too few for any frame.
pub fn refusal_of_short(plan: Plan, input: [u8]) -> BadFrame {
  require input.size < min_frame_bytes(plan)

  match skip_lines(plan, input).0 {
    :broken(refusal) => refusal
    :whole(_) => :truncated  // That leaves no room for the trailer.
  }
}

// Where a frame's lines end, or why they don't.
type Ending = whole(Size) | broken(BadFrame)

// Steps over a frame's header and lines, and also returns how many blocks it read.
inline fn skip_lines(plan: Plan, input: [u8]) -> (Ending, Size) {
  var blocks: Size = 0
  var size = frames.read_header(plan.format, input) catch refusal { return (:broken(refusal), 0) }
  per_line = plan.camera.columns.ceil_div(block_size)
  for band in 0..plan.camera.bands {
    invariant blocks == band * per_line

    for block in 0..per_line {
      count = min(plan.camera.columns - block * block_size, block_size)
      size += lines.measure_block(input[size..], count) catch unreadable {
        return (:broken(refusal_for(unreadable)), blocks)
      }

      blocks += 1
    }
  }

  (:whole(size), blocks)
}
