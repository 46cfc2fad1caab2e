// Why the ground refuses a frame.
import ../coding/lines

// A wrong plan looks like damage, so it can give either of the first two. Only a whole strip can
// give the third, for a frame that's sound but isn't the next. Only a single frame can give the
// last, if its bytes are sound but it isn't a key frame.
pub type BadFrame = truncated | damaged | out_of_turn(Turn) | needs_previous(Stranded)

// The number that a frame should have had, and the one that it has.
pub data Turn { expected: u32, found: u32 }

// A frame's number, and how many bytes to step over to reach what follows it.
pub data Stranded { number: u32, size: Size }

BadFrame is Shown {
  fn text(self) -> Text {
    match self {
      :truncated => "the data ends inside a frame, or is damaged"
      :damaged => "a frame is damaged, or was packed with another plan"
      :out_of_turn(turn) => "expected frame {turn.expected}, but found frame {turn.found}"
      :needs_previous(frame) => "frame {frame.number} can't be restored without the frame before it"
    }
  }
}

pub table refusal_for(unreadable: lines.Unreadable) -> BadFrame {
  :truncated => :truncated
  :malformed => :damaged
}
