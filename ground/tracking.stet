// How the ground follows a flight from frame to frame, for unpacking, receiving and salvage alike.
import ../following
import ../plans { Plan }
import ./decoding { Unpacked }
import ./refusals { BadFrame }

// What the last frame that was restored leaves for the next. Each call has to be given the same
// plan, which a track doesn't hold, so that there can be many for the memory of one plan.
pub type Track {
  // One more than that frame's number. At first it's 0, which is always a key frame's.
  pub readonly expected: u32 = 0,
  // Only a following plan has any.
  pub readonly biases: List<u16>,
}

pub fn Track.new(plan: Plan) -> Track { Track { biases: following.new_biases(plan) } }

// It and the plan hold one set of biases between them.
pub spec fn Track.suits(self, plan: Plan) -> Bool {
  @biases.size + plan.biases.size == plan.camera.bands * plan.camera.columns
}

// Restores the frame at the start of `input`, if it's a key frame or the one that's expected.
pub inline fn Track.restore(self, plan: Plan, input: [u8], edit frame: [u16]) -> Unpacked
    fails BadFrame {
  proved require @suits(plan), frame.size == plan.camera.frame_size()

  decoding.decode(plan, input, edit frame, @expected, @biases)
}

// Moves on past a frame that has been restored. A v1 frame has no number, and changes nothing.
pub inline fn Track.follow(edit self, plan: Plan, number: u32?, frame: [u16]) {
  proved require @suits(plan), frame.size == plan.camera.frame_size()

  last = number else return
  if plan.format is :following { following.follow_frame(plan, last, frame, edit @biases) }
  @expected = last +% 1
}
