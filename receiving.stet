// Restores frames on the ground as they arrive, and picks up again after a loss.
import ./following
import ./frames { BadFrame, Unpacked }
import ./plans { Plan }

pub type Receiver {
  plan: Plan,
  // One more than the number of the last frame that was restored, and the biases that it left. At
  // first it's 0, which is always a key frame's. Only a following plan needs either.
  expected: u32 = 0,
  biases: List<u16>,
}

// Allocates all the memory that the receiver will ever use.
pub fn Receiver.new(take plan: Plan) -> Receiver {
  biases = following.new_biases(plan)
  Receiver { plan, biases }
}

// Restores the frame at the start of `packed`, if it's a key frame or follows the last one that
// was restored. If it fails, the receiver is as it was, and what's left in `frame` means nothing.
pub fn Receiver.receive(edit self, packed: [u8], edit frame: [u16]) -> Unpacked fails BadFrame {
  require frame.size == @plan.camera.frame_size()

  unpacked = frames.decode(@plan, packed, edit frame, @expected, @biases)
  if @plan.format is :following and unpacked.number is some(number) {
    following.follow_frame(@plan, number, frame, edit @biases)
    @expected = number +% 1
  }

  unpacked
}
