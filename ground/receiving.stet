// Restores frames on the ground as they arrive, and picks up again after a loss.
import ../frame_format { frame_end, line_of }
import ../plans { Plan }
import ./decoding { Unpacked }
import ./refusals { BadFrame }
import ./tracking { Track }

pub type Receiver { plan: Plan, track: Track }
  claim @track.suits(@plan)

// It can restore the frame that has this place in a strip. For a key frame, any receiver can.
spec fn Receiver.is_ready_for(self, strip: [u16], place: Int) -> Bool {
  frame_format.is_key_place(@plan, place)
    or (@track.expected == place % 0x1_0000_0000
      and @track.biases == frame_format.biases_at(@plan, strip, place))
}

// Allocates all the memory that the receiver will ever use.
pub fn Receiver.new(take plan: Plan) -> Receiver {
  claim result.plan == plan and result.track.expected == 0
  claim never panics

  track = Track.new(plan)
  Receiver { plan, track }
}

// Restores the frame at the start of `packed`, if it's a key frame or follows the last one that
// was restored. If it fails, the receiver is as it was, and what's left in `frame` means nothing.
pub fn Receiver.receive(edit self, packed: [u8], edit frame: [u16]) -> Unpacked fails BadFrame {
  require frame.size == @plan.camera.frame_size()
  claim never allocates
  claim never frees
  claim never panics
  claim terminates
  claim @plan == old @plan
  claim if fails { identical(self, old self) }

  // It picks up at any key frame, whatever came before, and each frame readies it for the next.
  claim every strip: List<u16> {
    every place: Size {
      if (old self).is_ready_for(strip, place)
          and frame_format.end_at_place(@plan, packed, strip, place) is some(end) {
        succeeds
          and result.size == end
          and frame == line_of(strip, place, frame.size)
          and @is_ready_for(strip, place + 1)
      }
    }
  }

  // Nothing is accepted without the right checksums, or out of turn unless it's a key frame.
  claim if succeeds {
    frame_format.has_checksum(@plan, packed, result.size)
      and frame_format.matches_samples(@plan, packed, result.size, frame)
      and result.number == frame_format.number_of(@plan, packed, result.size)
      and frame_format.is_restorable(@plan, packed, old @track.expected)
  }

  claim if succeeds and @plan.format is :following { result.number == @track.expected -% 1 }

  // Any other sound frame can be stepped over, and a damaged one is never taken for that.
  claim every used: List<u16> {
    every sent: List<u16> {
      if not frame_format.is_restorable(@plan, packed, old @track.expected)
          and frame_end(@plan, used, packed, sent) is some(end) {
        fails :needs_previous(stranded) and stranded.size == end
      }
    }
  }

  claim if fails :needs_previous(stranded) {
    frame_format.has_checksum(@plan, packed, stranded.size)
      and frame_format.dependent_number(@plan, packed) == stranded.number
  }

  unpacked = @track.restore(@plan, packed, edit frame)
  @track.follow(@plan, unpacked.number, frame)
  unpacked
}
